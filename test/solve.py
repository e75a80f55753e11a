#!/usr/bin/env python3
"""Solves plate I from what's printed on it, as a reader with a gray printout would, and checks
plate II against that. It knows the plate's instructions, and none of the program's data."""
import math
import os
import re
import subprocess
import xml.etree.ElementTree as ElementTree

SEEDS = [*range(150), -1, -2**63, 2**63 - 1]


def plate(*arguments):
    printed = subprocess.run([os.environ["PROGRAM"], *arguments], check=True, capture_output=True)
    assert b"NaN" not in printed.stdout
    return ElementTree.fromstring(printed.stdout)


def tagged(node, tag):
    return node.findall(".//{*}" + tag)


def classed(node, name):
    return node.findall(f".//*[@class='{name}']")


def words(node):
    return [text.text for text in tagged(node, "text")]


def points(path):
    numbers = [float(number) for number in re.findall(r"-?[\d.]+", path.get("d"))]
    return list(zip(numbers[::2], numbers[1::2]))


def position(node):
    return float(node.get("x")), float(node.get("y"))


def is_inside(spot, polygon):
    x, y = spot
    sides = zip(polygon, polygon[1:] + polygon[:1])
    return sum((ay > y) != (by > y) and x < ax + (bx - ax) * (y - ay) / (by - ay)
               for (ax, ay), (bx, by) in sides) % 2 == 1


def read_specimen(card):
    [quadrat] = classed(card, "quadrat")
    color = tagged(quadrat, "rect")[0].get("fill")
    red, green, blue = bytes.fromhex(color[1:])
    specks = len(tagged(quadrat, "circle"))
    assert len(tagged(tagged(card, "pattern")[0], "circle")) == specks
    assert any(path.get("fill") == color for path in tagged(card, "path"))

    texts = words(card)
    notes = dict(zip(texts, texts[1:]))
    return {
        "number": texts[0].rstrip("."),
        "specks": specks,
        "gray": 0.2126 * red + 0.7152 * green + 0.0722 * blue,
        "machines": [notes["Washed in"], notes["Dried in"]],
        "before": {notes["Came in"], notes["Folded at"]},
        "after": {notes["Folded at"], notes["Left in"]},
    }


def read_map(sheet):
    """Returns the hiding place and the outline of each basket's or table's habitat."""
    [drawn] = [group for group in sheet if classed(group, "habitat")]
    habitats = {}
    for border in classed(drawn, "habitat"):
        outline = points(border)
        [place] = [text.text for text in tagged(drawn, "text")
                   if re.fullmatch(r"(Basket|Table) \w", text.text)
                   and is_inside(position(text), outline)]
        [cover] = [" ".join(words(caption)) for caption in classed(drawn, "cover")
                   if all(is_inside(position(line), outline) for line in tagged(caption, "text"))]
        habitats[place] = (cover, outline)
    assert len({cover for cover, _ in habitats.values()}) == 8
    return habitats


def find_crossings(specimens):
    crossings = []
    for earlier, later in zip(specimens, specimens[1:]):
        assert later["specks"] < earlier["specks"] and later["gray"] >= earlier["gray"] + 15
        [place] = (earlier["before"] | earlier["after"]) & (later["before"] | later["after"])
        assert place in earlier["after"] and place in later["before"]
        crossings.append(place)
    return crossings


def check_life_size(answer):
    mm_per_unit = float(answer.get("width").removesuffix("mm")) / float(answer.get("viewBox").split()[2])
    assert float(classed(answer, "ruler")[0].get("width")) * mm_per_unit == 100

    [group] = answer.findall(".//*[@class='sock']/..")
    scale = float(re.fullmatch(r"scale\((.*)\)", group.get("transform"))[1])
    outline = points(classed(group, "sock")[0])
    heel, toe = max(outline), min(outline)
    stated = int(re.search(r"(\d+) mm from heel to toe", " ".join(words(answer)))[1])
    assert abs(math.dist(heel, toe) * scale * mm_per_unit - stated) < 3


def check(seed):
    puzzle, answer = plate(str(seed)), plate(str(seed), "--answer")
    specimens = sorted(map(read_specimen, classed(puzzle, "specimen")), key=lambda s: -s["specks"])
    habitats = read_map(puzzle)
    crossings = find_crossings(specimens)
    assert all(place in habitats for s in specimens for place in s["before"] | s["after"])
    [undisturbed] = set(habitats) - set(crossings)
    cover, outline = habitats[undisturbed]

    assert read_map(answer) == habitats
    assert words(answer)[1] == cover.upper()
    x, y = position(tagged(classed(answer, "roost")[0], "rect")[0])
    assert is_inside((x + 86, y + 34), outline)

    # Each arrow but the last two ends at a crossing: in its habitat, or just short of it.
    legs = [points(leg) for leg in classed(answer, "leg")]
    assert len(legs) == 9
    for leg, place in zip(legs, crossings + [None, undisturbed]):
        if place:
            border = habitats[place][1]
            assert is_inside(leg[-1], border) or min(math.dist(leg[-1], p) for p in border) < 12

    cells = words(classed(answer, "itinerary")[0])[5:-1]
    rows = [cells[at:at + 6] for at in range(0, len(cells), 6)]
    assert [row[0] for row in rows] == [s["number"] for s in specimens]
    assert [row[3:5] for row in rows] == [s["machines"] for s in specimens]
    assert [row[5] for row in rows[:-1]] == [f"changed loads at {place}" for place in crossings]
    check_life_size(answer)
    return cover


covers = set()
for seed in SEEDS:
    try:
        covers.add(check(seed))
    except Exception:
        print(f"seed {seed} failed")
        raise
assert len(covers) == 10, f"only these hiding places came up: {covers}"
