#!/usr/bin/env python3
"""Runs the built program on a large season's finds, and measures the plates as a reader would."""
import collections
import csv
import itertools
import math
import random
import re

from reading import MONOSPACE, SERIF, SVG, columns, draw_finds, named, origin, points, saved_plates

Pot = collections.namedtuple("Pot", "shape radius degrees outer inner has_slip", defaults=[False])


def smooth(depth, steps=20):
    outer = [(15 * math.sin(5 * step / steps), depth * step / steps) for step in range(steps + 1)]
    return outer, [(x - 6, y) for x, y in outer]


def awkward_wall(radius, depth):
    """An outer and an inner face of the kinds that give rings, hidden parts or a level edge."""
    return random.choice([
        # Carinated
        ([(0, 0), (25, depth / 2), (-10, depth)], [(-5, 0), (20, depth / 2), (-15, depth)]),
        # A hooked rim
        ([(0, 0), (9, 4), (9, 12), (6, 12), (5, 6), (0, 6), (0, depth)], [(-5, 0), (-5, depth)]),
        # A rounded lip that rises above the first outer point
        ([(0, 0), (-8, depth)], [(-1, -3), (-5, -3), (-6, 0), (-14, depth + 9)]),
        # A base that reaches the axis
        (
            [(0, 0), (-10, depth), (-radius, depth)],
            [(-5, 0), (-14, depth - 5), (-radius, depth - 5)],
        ),
        # A flat lid
        ([(0, 0), (10, 0)], [(0, 5), (10, 5)]),
        # A chip that's shorter than a dash
        ([(0, 0), (0, 1)], [(-1, 0), (-1, 1)]),
    ])


random.seed(1)
pots = {
    random.choice(["{:05}", "Π {}/β", '<{}>  & "a", b']).format(number): Pot(
        random.choice(["Bowls", "Jars & jugs", "Cups"]),
        random.uniform(40, 200),
        random.choice([8, 60, 120, 200]),
        *smooth(random.uniform(20, 150)),
    )
    for number in range(2000)
}
pots["scanned pithos"] = Pot("Pithoi", 450, 70, *smooth(900, 20000))
for radius in range(100, 200):
    pots[f"mistyped {radius}"] = Pot("Bowls", radius, 40, *smooth(50), has_slip=True)
for number in range(600):
    radius = random.uniform(40, 140)
    catalog = random.choice(["W", "陶"]) * random.choice([1, 6, 20, 45, 120, 4600]) + str(number)
    wall = awkward_wall(radius, random.uniform(20, 150))
    pots[catalog] = Pot(random.choice(["Dishes", "Urns"]), radius, random.choice([8, 90]), *wall)

# Drawn whole, this would reduce its plate at any of the scales that are tried.
pots["rejected vat"] = Pot("Urns", 2000, 8, *smooth(50))

with open("finds.csv", "w", newline="", encoding="utf-8") as file:
    rows = csv.writer(file)
    rows.writerow(["catalog", "shape", "part", "x", "y"])
    for catalog, pot in pots.items():
        for step in range(9):
            angle = math.radians(pot.degrees * step / 8)
            x, y = pot.radius * math.cos(angle), pot.radius * math.sin(angle)
            if pot.has_slip and step == 4:
                x *= 10
            rows.writerow([catalog, pot.shape, "rim", x, y])
        rows.writerows([catalog, pot.shape, "outer", x, y] for x, y in pot.outer)
        rows.writerows([catalog, pot.shape, "inner", x, y] for x, y in pot.inner)


def is_alone(pot):
    return pot.degrees == 8 or pot.has_slip


def real_section(pot):
    """The section at life size, to the left of the axis or else centered on it."""
    surface = pot.inner[::-1] + pot.outer
    xs = [x for x, _ in surface]
    lip = -(min(xs) + max(xs)) / 2 if is_alone(pot) else pot.radius
    top = min(y for _, y in surface)
    return [(-(lip + x), y - top) for x, y in surface]


def expected_scale(group, wanted):
    drawn = [p for pot in group for p in real_section(pot)]
    return next(
        scale
        for scale in [wanted] + [smaller for smaller in [2, 3, 4, 5, 6, 8, 10] if smaller > wanted]
        if all(2 * abs(x) <= 184 * scale and y <= 227 * scale for x, y in drawn)
    )


def check_dashes(line):
    dash, gap = map(float, line.get("stroke-dasharray").split())
    length = sum(map(math.dist, points(line), points(line)[1:]))
    assert line.get("stroke") == "black" and line.get("fill") == "none"
    assert dash > 0 and gap >= dash / 3
    assert dash + gap < length or length < 0.05


def check_figure(figure, pot, scale):
    [section] = named(figure, "section")
    real = real_section(pot)
    assert len(points(section)) == len(real)
    for drawn, (x, y) in zip(points(section), real):
        assert math.dist(drawn, (x / scale, y / scale)) < 0.01

    # Nothing else can set a stroke, close the gaps in one or change a size.
    allowed = {"class", "points", "fill"}
    assert set(figure.keys()) == {"class", "transform"} and set(section.keys()) <= allowed
    others = [child for child in figure if child is not section and child.tag != SVG + "text"]
    if is_alone(pot):
        assert not others and "Ø" not in "".join(figure.itertext())
        reason = "".join(named(figure, "note")[0].itertext())
        assert reason == ("gap in rim points" if pot.has_slip else "rim too short")
        return

    [tint] = named(figure, "outside")
    assert set(tint.keys()) == allowed
    for line in others:
        if line is not tint:
            assert set(line.keys()) == allowed | {"stroke", "stroke-width", "stroke-dasharray"}
            check_dashes(line)

    # The reconstructed lines are at the section's scale.
    [outline], [axis] = named(figure, "outline"), named(figure, "axis")
    left, bottom = min(x for x, _ in real), max(y for _, y in real)
    assert math.dist(points(axis)[-1], (0, bottom / scale)) < 0.01
    assert abs(max(x for x, _ in points(outline)) + left / scale) < 0.01
    mouth = min(x for x, y in real if y == 0)
    assert math.dist(points(outline)[0], (-mouth / scale, 0)) < 0.01
    assert points(named(figure, "ring")[0]) == [points(outline)[0], (0, 0)]

    diameter, share = re.fullmatch(r"Ø (.*) cm · (.*)%", named(figure, "note")[0].text).groups()
    assert abs(float(diameter) - pot.radius / 5) < 0.051 and int(share) == round(pot.degrees / 3.6)


def box(figure):
    """What the drawing and both lines of its caption cover on the page."""
    middle, top = origin(figure)
    xs, ys = zip(*(p for child in figure for p in points(child)))
    [label], [note] = named(figure, "catalog"), named(figure, "note")
    assert label.get("text-anchor") == note.get("text-anchor") == "middle"

    size = float(label.get("font-size"))
    assert 0 < size and max(ys) < float(label.get("y")) - size
    assert float(label.get("y")) < float(note.get("y")) - 2.9
    half = max(columns(label.text) * size * MONOSPACE, len("".join(note.itertext())) * 2.9 * SERIF) / 2
    left, right = middle + min(*xs, -half), middle + max(*xs, half)
    return left, top + min(ys), right, top + float(note.get("y")) + 1


def check_plate(plate, scale):
    assert (plate.get("width"), plate.get("height")) == ("210mm", "297mm")
    assert plate.get("viewBox") == "0 0 210 297"
    assert not {"stroke", "stroke-linecap", "style", "transform"} & set(plate.keys())
    assert not plate.findall(f".//{SVG}style")
    assert [text.text for text in named(plate, "scale")] == [f"1:{scale}"]
    bar_mm = 10 * int(named(plate, "bar-length")[0].text.split()[0])
    assert abs(float(named(plate, "bar")[0].get("width")) - bar_mm / scale) < 0.01

    figures = named(plate, "fragment")
    assert figures and figures == plate.findall("*[@class='fragment']")
    for figure in figures:
        [label] = named(figure, "catalog")
        assert named(plate, "shape")[0].text == pots[label.text].shape
        check_figure(figure, pots[label.text], scale)

    boxes = [box(figure) for figure in figures]
    for left, top, right, bottom in boxes:
        assert 10 <= left and right <= 200 and 27 <= top and bottom <= 270
    for a, b in itertools.combinations(boxes, 2):
        assert a[2] < b[0] or a[3] < b[1]


def check_run(wanted, options):
    run = draw_finds(*options)
    scales = {
        shape: expected_scale([pot for pot in pots.values() if pot.shape == shape], wanted)
        for shape in {pot.shape for pot in pots.values()}
    }

    drawn = []
    for number, plate in saved_plates():
        shape = named(plate, "shape")[0].text
        check_plate(plate, scales[shape])
        assert f"Plate {number}" in plate.itertext()
        drawn += [(label.text, shape, number) for label in named(plate, "catalog")]
    assert sorted(catalog for catalog, _, _ in drawn) == sorted(pots)

    # The index sends the reader to the right plate for each one.
    line_start = re.compile(r"(.*?\S) {2,}(%s) +(\d+) +(\S+)" % "|".join(scales))
    listed = [line_start.match(line).groups() for line in run.stdout.splitlines()[1:]]
    assert sorted(row[:3] for row in listed) == sorted(drawn)
    for catalog, _, _, diameter in listed:
        pot = pots[catalog]
        assert diameter == ("-" if is_alone(pot) else str(round(2 * pot.radius)))

    # Each reduced shape's warning names the first in the index that needs its scale.
    warnings = {}
    for catalog, shape, _, _ in listed:
        scale = expected_scale([pots[catalog]], wanted)
        if scale == scales[shape] != wanted:
            warning = f"plates: {shape} is drawn at 1:{scale} to fit {catalog} on the page"
            warnings.setdefault(shape, warning)
    assert sorted(run.stderr.splitlines()) == sorted(warnings.values())
    return scales


# Each run has fewer plates than the one before, so a leftover would show its fragments twice.
check_run(1, ["--scale", "1"])
scales = check_run(3, [])
assert all(scale == (6 if shape == "Pithoi" else 3) for shape, scale in scales.items())
check_run(7, ["--scale", "7"])
