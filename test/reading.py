"""What the scripts share for running the built program, and reading its plates."""
import glob
import os
import re
import subprocess
import unicodedata
from xml.etree import ElementTree

SVG = "{http://www.w3.org/2000/svg}"

# The width of a character as a fraction of the font size. DejaVu Sans Mono's is 0.602, and a note
# in Liberation Serif averages under 0.5.
MONOSPACE, SERIF = 0.603, 0.55


def draw_finds(*options):
    """Draws finds.csv into out/, which has to succeed."""
    command = [os.environ["PROGRAM"], "finds.csv", "out", *options]
    return subprocess.run(command, check=True, capture_output=True, encoding="utf-8")


def saved_plates():
    """Each plate in out/, with the number in its file's name as the index would give it."""
    for path in glob.glob("out/*.svg"):
        yield str(int(path[len("out/plate-"):-len(".svg")])), ElementTree.parse(path).getroot()


def named(element, name):
    return element.findall(f".//*[@class='{name}']")


def points(element):
    return [tuple(map(float, pair.split(","))) for pair in element.get("points", "").split()]


def origin(figure):
    """Where the middle of a figure's top edge is on the page."""
    return map(float, re.fullmatch(r"translate\((.*)\)", figure.get("transform"))[1].split())


def columns(text):
    return sum(2 if unicodedata.east_asian_width(c) == "W" else 1 for c in text)
