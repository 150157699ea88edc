#!/usr/bin/env python3
"""Runs the built program on many vessels, and compares what it makes with a plain model's."""
import collections
import csv
import itertools
import math
import random
import re
import statistics

from reading import MONOSPACE, SERIF, SVG, columns, draw_finds, named, origin, points, saved_plates

EVEN, GAPPED = [step / 6 for step in range(7)], [0, 0.1, 0.2, 0.3, 1]

# The rim's points are at `steps` along an exact arc of diameter d.
Sherd = collections.namedtuple("Sherd", "catalog vessel shape d degrees steps reach depth")
Pot = collections.namedtuple("Pot", "sherds diameter margin")


def margin(sherd):
    bulges = [math.cos(math.radians(sherd.degrees * (step - 0.5))) for step in EVEN]
    return 0.8 * math.sqrt((1 + statistics.fmean(bulges) ** 2 / statistics.pvariance(bulges)) / 7)


def is_usable(sherd):
    return sherd.steps is EVEN and sherd.degrees >= 18 and 2 * sherd.reach <= sherd.d + margin(sherd)


def percent(sherds, diameter):
    return sum(sherd.degrees / 3.6 * sherd.d / diameter for sherd in sherds)


def pooled(sherds):
    weights = [sherd.d**4 / margin(sherd) ** 2 for sherd in sherds]
    diameter = sum(weights) / sum(weight / sherd.d for weight, sherd in zip(weights, sherds))
    return Pot(sherds, diameter, diameter**2 / math.sqrt(sum(weights)))


def obstacle(pot):
    if pot.margin > pot.diameter / 10:
        return "diameter uncertain"
    if any(abs(s.d - pot.diameter) > max(2 * margin(s), pot.diameter / 10) for s in pot.sherds):
        return "diameters differ"
    if percent(pot.sherds, pot.diameter) > 105:
        return "too much rim"
    if any(sherd.reach > (pot.diameter + pot.margin) / 2 for sherd in pot.sherds):
        return "wall crosses axis"
    return None


random.seed(1)
numbers = iter(random.sample(range(10_000), 10_000))
vessels = collections.defaultdict(list)


def add(vessel, shape, pattern, d, degrees, steps=EVEN, reach=11, depth=30):
    catalog = pattern.format(next(numbers))
    vessels[vessel].append(Sherd(catalog, vessel, shape, d, degrees, steps, reach, depth))


for number in range(600):
    size = random.uniform(90, 400)
    for _ in range(random.randint(1, 5)):
        add(
            f"V{number}",
            "Bowls",
            random.choice(["{}", "Π {}/β", '<{}> + "a", b']),
            size * random.choice([1, 1, 1, 1.2]) * random.uniform(0.97, 1.03),
            random.choice([9, 20, 25, 30, 70, 170]) * random.uniform(1, 1.1),
            random.choice([EVEN] * 9 + [GAPPED]),
            random.choice([11] * 9 + [size * 0.58]),
            random.choice([30, 30.1, 60]),
        )

# Twenty sherds, under labels of every length. The last pot is reduced for its caption's sake.
for length, depth in [(0, 50), (3, 50), (12, 50), (40, 50), (60, 50), (84, 675)]:
    for _ in range(20):
        pattern = random.choice(["W" * length, "陶" * (length // 2)]) + "{}"
        add("T" * (1 + 2 * length), "Urns", pattern, 300, 18.5, depth=depth)

# A chip's share shrinks when it's joined, so a caption can have far more than twenty numbers.
add("crushed", "Cups", "{}", 110, 90)
for _ in range(400):
    add("crushed", "Cups", "chip {}", 4, 18.5)


def write_finds(with_vessels):
    with open("finds.csv", "w", newline="", encoding="utf-8") as file:
        rows = csv.writer(file)
        rows.writerow(["catalog", "Vessel", "shape", "part", "x", "y"])
        for sherd in itertools.chain(*vessels.values()):
            angles = [math.radians(sherd.degrees * step) for step in sherd.steps]
            parts = {
                "rim": [(sherd.d / 2 * math.cos(a), sherd.d / 2 * math.sin(a)) for a in angles],
                "outer": [(0, 0), (6 - sherd.reach, sherd.depth)],
                "inner": [(-6, 0), (-sherd.reach, sherd.depth)],
            }
            labels = [sherd.catalog, sherd.vessel if with_vessels else "", sherd.shape]
            dx, dy = random.uniform(-900, 900), random.uniform(-900, 900)
            for part, line in parts.items():
                rows.writerows([*labels, part, x + dx, y + dy] for x, y in line)


def run(with_vessels):
    """The rest of each catalog number's row in the index, in its order, and the warnings."""
    write_finds(with_vessels)
    done = draw_finds()
    rows = [re.split(" {2,}", line) for line in done.stdout.splitlines()[1:]]
    assert len(rows) == sum(map(len, vessels.values()))
    return {row[0]: row[2:] for row in rows}, done.stderr.splitlines()


def text_box(text):
    assert text.get("text-anchor") == "middle"
    x, y, size = float(text.get("x", 0)), float(text.get("y")), float(text.get("font-size", 2.9))
    advance = MONOSPACE if text.get("font-family") == "monospace" else SERIF
    half = columns("".join(text.itertext())) * size * advance / 2
    assert size >= 1.7
    return x - half, y - 0.9 * size, x + half, y + 0.25 * size


def check_apart(boxes):
    """Each is to the left of every later one, or above it."""
    for a, b in itertools.combinations(boxes, 2):
        assert a[2] + 1 < b[0] or a[3] < b[1]


def box(figure):
    """What a figure covers on the page, once its parts are found to be in order and apart."""
    middle, top = origin(figure)
    xs, ys = zip(*(p for child in figure for p in points(child)))
    parts = [(min(xs), min(ys), max(xs), max(ys)), *map(text_box, figure.findall(SVG + "text"))]
    check_apart(parts)
    lefts, tops, rights, bottoms = zip(*parts)
    return middle + min(lefts), top + min(tops), middle + max(rights), top + max(bottoms)


def check_joined(figure, pot, scale):
    lead = max(pot.sherds, key=lambda sherd: sherd.depth)
    share = min(100, round(percent(pot.sherds, pot.diameter)))
    assert [text.text for text in figure.findall(SVG + "text") if text.get("class") != "dot"] == [
        lead.catalog,
        *(sherd.catalog for sherd in pot.sherds if sherd is not lead),
        f"vessel {lead.vessel}",
        f"Ø {round(pot.diameter) / 10} cm · {share}%",
    ]
    if len(pot.sherds) <= 20:
        assert {label.get("font-size") for label in named(figure, "catalog")} == {"3.28"}

    wall = [(lead.reach, lead.depth), (6, 0), (0, 0), (lead.reach - 6, lead.depth)]
    for drawn, (inward, y) in zip(points(named(figure, "section")[0]), wall, strict=True):
        assert math.dist(drawn, ((inward - pot.diameter / 2) / scale, y / scale)) < 0.01
    assert math.dist(points(named(figure, "outline")[0])[0], (pot.diameter / 2 / scale, 0)) < 0.01
    assert all(line.get("stroke-dasharray") for line in figure.findall(SVG + "polyline"))


alone, _ = run(with_vessels=False)
index, warnings = run(with_vessels=True)
order = list(alone)
assert list(index) == order

pots, obstacles = {}, {}
for name, sherds in vessels.items():
    usable = sorted(filter(is_usable, sherds), key=lambda sherd: order.index(sherd.catalog))
    if len(usable) >= 2:
        pot = pooled(usable)
        if obstacle(pot):
            obstacles[name] = obstacle(pot)
        else:
            pots.update((sherd.catalog, pot) for sherd in usable)

    for sherd in sherds:
        _, diameter, share, *note = alone[sherd.catalog]
        if pot := pots.get(sherd.catalog):
            diameter = f"{round(pot.diameter)} ± {math.ceil(pot.margin)}"
            share, note = f"{round(percent([sherd], pot.diameter))}%", [f"vessel {name}"]
        elif len(sherds) > 1:
            note = ["; ".join([*note, f"apart from vessel {name}"])]
        assert index[sherd.catalog][1:] == [diameter, share, *note]

assert len(set(obstacles.values())) == 4 and len(pots) > 1000
tall = next(catalog for catalog in order if catalog in pots and pots[catalog].sherds[0].depth == 675)
assert warnings == [
    *(f"plates: vessel {name} is not joined: {reason}" for name, reason in obstacles.items()),
    f"plates: Urns is drawn at 1:5 to fit {tall} on the page",
]

captioned = []
for number, plate in saved_plates():
    for figure in named(plate, "fragment"):
        catalogs = [label.text for label in named(figure, "catalog")]
        captioned += [(catalog, number) for catalog in catalogs]
        if pot := pots.get(catalogs[0]):
            check_joined(figure, pot, int(named(plate, "scale")[0].text[len("1:"):]))
        else:
            assert len(figure.findall(SVG + "text")) == 2
            assert bool(named(figure, "outline")) == (alone[catalogs[0]][1] != "-")

    boxes = [box(figure) for figure in named(plate, "fragment")]
    check_apart(boxes)
    for left, top, right, bottom in boxes:
        assert 10 <= left and right <= 200 and 27 <= top and bottom <= 270

assert sorted(captioned) == sorted((catalog, row[0]) for catalog, row in index.items())
