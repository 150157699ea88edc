#!/usr/bin/env python3
"""Runs the built program on a large season's finds, and measures the plates as a reader would."""
import collections
import csv
import glob
import itertools
import math
import os
import random
import subprocess
from xml.etree import ElementTree

SVG = "{http://www.w3.org/2000/svg}"
Pot = collections.namedtuple("Pot", "shape radius degrees depth wall_points has_slip", defaults=[False])

random.seed(1)
pots = {
    random.choice(["{:05}", "Π {}/β", '<{}>  & "a", b']).format(number): Pot(
        shape=random.choice(["Bowls", "Jars & jugs", "Cups"]),
        radius=random.uniform(40, 200),
        degrees=random.choice([8, 60, 120, 200]),
        depth=random.uniform(20, 150),
        wall_points=20,
    )
    for number in range(2000)
}
pots["scanned pithos"] = Pot("Pithoi", 450, 70, 900, 20000)
for radius in range(100, 200):
    pots[f"mistyped {radius}"] = Pot("Bowls", radius, 40, 50, 20, has_slip=True)

with open("finds.csv", "w", newline="", encoding="utf-8") as file:
    rows = csv.writer(file)
    rows.writerow(["catalog", "shape", "part", "x", "y"])
    for catalog, pot in pots.items():
        for step in range(9):
            angle = math.radians(pot.degrees * step / 8)
            x, y = pot.radius * math.cos(angle), pot.radius * math.sin(angle)
            if pot.has_slip and step == 4:
                x *= 10
            rows.writerow([catalog, pot.shape, "rim", x, y])
        for part, offset in [("outer", 0), ("inner", -6)]:
            for step in range(pot.wall_points + 1):
                along = step / pot.wall_points
                x, y = offset + 15 * math.sin(5 * along), pot.depth * along
                rows.writerow([catalog, pot.shape, part, x, y])

subprocess.run([os.environ["PROGRAM"], "finds.csv", "out"], check=True, capture_output=True)


def named(element, name):
    return element.findall(f".//*[@class='{name}']")


def points(element):
    return [tuple(map(float, pair.split(","))) for pair in element.get("points", "").split()]


def check_figure(figure, pot, scale):
    [section] = named(figure, "section")
    assert abs(max(y for _, y in points(section)) - pot.depth / scale) < 0.01
    others = [child for child in figure if child is not section and child.tag != SVG + "text"]
    if pot.degrees == 8 or pot.has_slip:
        assert not others and "Ø" not in "".join(figure.itertext())
        reason = "".join(named(figure, "note")[0].itertext())
        assert reason == ("gap in rim points" if pot.has_slip else "rim too short")
        return

    for line in others:
        if line.get("stroke"):
            assert min(map(float, line.get("stroke-dasharray").split())) > 0
    [outline] = named(figure, "outline")
    assert outline.get("stroke")
    assert abs(points(outline)[0][0] - pot.radius / scale) < 0.01
    assert all(x < 0 for x, _ in points(section))


def box(figure):
    left, top = map(float, figure.get("transform")[len("translate("):-1].split())
    xs = [x for child in figure for x, _ in points(child)]
    return left + min(xs), top, left + max(xs), top + float(named(figure, "note")[0].get("y"))


drawn = []
for path in glob.glob("out/*.svg"):
    plate = ElementTree.parse(path).getroot()
    scale = int(named(plate, "scale")[0].text[len("1:"):])
    assert scale == (6 if named(plate, "shape")[0].text == "Pithoi" else 3), path
    bar_mm = 10 * int(named(plate, "bar-length")[0].text.split()[0])
    assert abs(float(named(plate, "bar")[0].get("width")) - bar_mm / scale) < 0.01

    figures = named(plate, "fragment")
    for figure in figures:
        [label] = named(figure, "catalog")
        drawn.append(label.text)
        assert named(plate, "shape")[0].text == pots[label.text].shape
        check_figure(figure, pots[label.text], scale)

    boxes = [box(figure) for figure in figures]
    for left, top, right, bottom in boxes:
        assert 10 <= left and right <= 200 and 27 <= top and bottom <= 270, path
    for a, b in itertools.combinations(boxes, 2):
        assert a[2] < b[0] or a[3] < b[1], path

assert sorted(drawn) == sorted(pots)
