"""Reads a printed plate, for the scripts in test/. Positions are on the page, after every
transform, and an element has the fill and the stroke that it inherits."""
import cmath
import math
import os
import re
import subprocess
import xml.etree.ElementTree as ElementTree
from collections import namedtuple

MM = 4  # units of the page to a millimetre of A3. A4 has the same units, and so more to a millimetre.

# The sides are in millimetres.
Paper = namedtuple("Paper", "name width height")
A3, A4 = Paper("a3", 420, 297), Paper("a4", 297, 210)
ON_A4 = ["--paper", A4.name]


def printed(*arguments):
    svg = subprocess.run([os.environ["PROGRAM"], *arguments], check=True, capture_output=True).stdout
    assert b"NaN" not in svg
    return svg


def plate(*arguments):
    """The plate for this command line, which has to be on the paper that was asked for."""
    sheet = ElementTree.fromstring(printed(*arguments))
    paper = A4 if A4.name in arguments else A3
    assert (sheet.get("width"), sheet.get("height")) == (f"{paper.width}mm", f"{paper.height}mm")
    assert sheet.get("viewBox") == f"0 0 {A3.width * MM} {A3.height * MM}"
    assert sheet.get("preserveAspectRatio") is None  # so a viewer neither stretches nor crops it
    place_on_page(sheet, 0, 1, paper)
    return sheet


def place_on_page(node, offset, factor, paper):
    """Records a node's paper, and where its points go. As complex numbers, that's `offset + factor * point`."""
    for kind, arguments in re.findall(r"(\w+)\((.*?)\)", node.get("transform", "")):
        if kind == "translate":
            offset += factor * complex(*numbers(arguments))
        else:
            [amount] = numbers(arguments)
            factor *= {"scale": amount, "rotate": cmath.rect(1, math.radians(amount))}[kind]
    node.set("placing", (offset, factor, paper))
    for child in node:
        for paint in ["fill", "stroke"]:
            child.attrib.setdefault(paint, node.get(paint))
        place_on_page(child, offset, factor, paper)


def numbers(text):
    return [float(number) for number in re.findall(r"-?[\d.]+", text)]


def tagged(node, tag):
    return node.findall(".//{*}" + tag)


def classed(node, name):
    return node.findall(f".//*[@class='{name}']")


def find_map(sheet):
    [drawn] = [group for group in sheet if classed(group, "habitat")]
    return drawn


def words(node):
    return [text.text for text in tagged(node, "text")]


def on_page(node, x, y):
    offset, factor, _ = node.get("placing")
    spot = offset + factor * complex(x, y)
    return spot.real, spot.imag


def position(node):
    """A text's anchor, a rectangle's top left corner, a circle's center or a group's origin."""
    return on_page(node, *(float(node.get(axis, node.get("c" + axis, 0))) for axis in "xy"))


def length(node, name):
    return float(node.get(name)) * abs(node.get("placing")[1])


def paper_of(node):
    return node.get("placing")[2]


def units_per_mm(node):
    paper = paper_of(node)
    return max(A3.width * MM / paper.width, A3.height * MM / paper.height)


def millimetres(node, name):
    """A length on the printed sheet. A4's millimetre isn't a round number of units, so there it's to a hundredth."""
    exact = length(node, name) / units_per_mm(node)
    return exact if paper_of(node) == A3 else round(exact, 2)


def points(path):
    """The points of a path that has only absolute pairs of coordinates."""
    assert re.fullmatch(r"[MLQZ\d. -]+", path.get("d"))
    coordinates = numbers(path.get("d"))
    return [on_page(path, x, y) for x, y in zip(coordinates[::2], coordinates[1::2])]


def strokes(path):
    """The same points, in a list for each time that the pen is put down."""
    rest = iter(points(path))
    return [[next(rest) for _ in numbers(part)[::2]] for part in path.get("d").split("M")[1:]]


def ink_along(line):
    """Points on a line, no more than a unit apart."""
    for (ax, ay), (bx, by) in zip(line, line[1:]):
        steps = math.ceil(math.dist((ax, ay), (bx, by)))
        yield from ((ax + (bx - ax) * i / steps, ay + (by - ay) * i / steps) for i in range(steps))
    yield line[-1]


def corners(rect):
    (x, y), width, height = position(rect), length(rect, "width"), length(rect, "height")
    return [(x, y), (x + width, y), (x + width, y + height), (x, y + height)]


def is_inside(spot, polygon):
    x, y = spot
    sides = zip(polygon, polygon[1:] + polygon[:1])
    return sum((ay > y) != (by > y) and x < ax + (bx - ax) * (y - ay) / (by - ay)
               for (ax, ay), (bx, by) in sides) % 2 == 1


def lettering_box(text):
    """The left, top, right and bottom of a label's ink, in either face. DejaVu Serif is the taller."""
    (x, baseline), size = position(text), length(text, "font-size")
    width = length(text, "textLength")
    tails = 0.23 if re.search("[fgjpqyJQ,]", text.text) else 0
    left = x - width * {"start": 0, "middle": 0.5, "end": 1}[text.get("text-anchor")]
    return left, baseline - 0.76 * size, left + width, baseline + tails * size


def box_of(rect):
    (left, top), _, (right, bottom), _ = corners(rect)
    return left, top, right, bottom


def gap_between(box, other):
    """From edge to edge. A point's box is `2 * point`."""
    return math.hypot(*(max(box[axis] - other[axis + 2], 0, other[axis] - box[axis + 2]) for axis in (0, 1)))


def is_clear_of(box, spots, gap):
    left, top, right, bottom = box
    near = [(x, y) for x, y in spots if left - gap < x < right + gap and top - gap < y < bottom + gap]
    return all(math.hypot(max(left - x, 0, x - right), max(top - y, 0, y - bottom)) >= gap for x, y in near)


def nearest(nodes, spot):
    return min(nodes, key=lambda node: math.dist(position(node), spot))


def channels(color):
    assert re.fullmatch(r"#[0-9a-f]{6}", color), f"{color} isn't a solid color"
    return bytes.fromhex(color[1:])


def weighted(red, green, blue):
    return 0.2126 * red + 0.7152 * green + 0.0722 * blue


def gray(color):
    return weighted(*channels(color))


def contrast(ink, ground):
    """How many times as much light the ground reflects as the ink, by WCAG's formula."""
    def light(color):
        levels = [channel / 255 for channel in channels(color)]
        return weighted(*(v / 12.92 if v <= 0.04045 else ((v + 0.055) / 1.055) ** 2.4 for v in levels))

    return (light(ground) + 0.05) / (light(ink) + 0.05)
