#!/usr/bin/env python3
"""Checks that each square centimetre of cloth stands clear of what's around it: of its garment's picture,
for every kind of garment on both papers, and of all the lettering on A4. The picture takes in the
garment's seams, strings and shadow."""
import cmath
import math
import re

from helpers.cases import check_each
from helpers.plates import (ON_A4, box_of, classed, gap_between, is_inside, length, lettering_box, numbers, on_page,
                            plate, tagged, units_per_mm, words)
from helpers.seeds import A4_SEEDS, a4_levels

GARMENT_SEEDS = range(8)
KINDS_OF_GARMENT = 14
STEPS = 200  # to each line or curve, which puts their points less than a unit apart
LEAST_MM = 0.25  # more than could hide between two of those points


def bezier(controls, t):
    while len(controls) > 1:
        controls = [a + (b - a) * t for a, b in zip(controls, controls[1:])]
    return controls[0]


def trace(path):
    """Points all along a path, on the page. Until then they're complex numbers."""
    spots, controls, start = [], [0j], 0j
    for command, rest in re.findall(r"([A-Za-z])([^A-Za-z]*)", path.get("d")):
        kind, given, pen = command.upper(), numbers(rest), controls[-1]
        assert len(given) == {"M": 2, "L": 2, "H": 1, "V": 1, "Q": 4, "C": 6, "S": 4, "A": 7, "Z": 0}[kind]
        origin = pen if command.islower() else 0j
        pairs = [origin + complex(x, y) for x, y in zip(given[::2], given[1::2])]
        if kind == "M":
            controls, start = pairs, pairs[0]
        elif kind == "H":
            controls = [pen, complex(origin.real + given[0], pen.imag)]
        elif kind == "V":
            controls = [pen, complex(pen.real, origin.imag + given[0])]
        elif kind == "S":
            controls = [pen, 2 * pen - controls[-2] if len(controls) == 4 else pen, *pairs]
        elif kind == "A":
            # The only arcs are the halves of a button, so this goes all the way around.
            end = origin + complex(*given[5:])
            assert given[0] == given[1] == abs(end - pen) / 2
            spots += [(pen + end) / 2 + cmath.rect(given[0], math.tau * i / STEPS) for i in range(STEPS)]
            controls = [end]
        else:
            controls = [pen, *(pairs or [start])]
        spots += [bezier(controls, i / STEPS) for i in range(STEPS + 1)]
    return [on_page(path, spot.real, spot.imag) for spot in spots]


def half_stroke(shape):
    return 0 if shape.get("stroke") == "none" else length(shape, "stroke-width") / 2


def find_picture(card):
    [picture] = [group for group in card if tagged(group, "pattern")]
    return picture


def clearance(card, leftward=0):
    """The bare paper between the square's ink and the picture's, in millimetres, if the square were moved."""
    [quadrat] = classed(card, "quadrat")
    [square] = tagged(quadrat, "rect")
    left, top, right, bottom = box_of(square)
    shift = leftward * units_per_mm(card)
    box = (left - shift, top, right - shift, bottom)

    gaps = []
    for path in tagged(find_picture(card), "path"):
        ink = trace(path)
        is_on_cloth = path.get("fill") != "none" and is_inside(box[:2], ink)
        gap = 0 if is_on_cloth else min(gap_between(box, 2 * spot) for spot in ink)
        gaps.append(gap - half_stroke(path) - half_stroke(square))
    return min(gaps) / units_per_mm(card)


def check_clear_of_garments(*paper):
    outlines = set()
    for seed in GARMENT_SEEDS:
        for card in classed(plate(str(seed), *paper), "specimen"):
            assert clearance(card) >= LEAST_MM, f"{seed} {' '.join(paper)}: the square isn't clear of {words(card)[2]}"
            outlines.add(tagged(find_picture(card), "path")[0].get("d"))
    assert len(outlines) == KINDS_OF_GARMENT, f"{len(outlines)} kinds of garment came up"


def check_the_measure():
    """It has to notice a square that's out of place. 7 mm to the left, they hide part of these three."""
    cards = classed(plate("7", *ON_A4), "specimen")
    covered = " ".join(words(card)[2] for card in cards if clearance(card, leftward=7) < 0)
    assert all(garment in covered for garment in ["underpants", "jumper", "pillowcase"]), covered


def check_clear_of_lettering(seed):
    """On A4 the squares haven't shrunk with the rest, and they mustn't crowd any lettering."""
    for level in a4_levels(seed):
        puzzle = plate(str(seed), "--level", level, *ON_A4)
        for quadrat in classed(puzzle, "quadrat"):
            square = box_of(tagged(quadrat, "rect")[0])
            assert all(gap_between(square, lettering_box(text)) >= 2 for text in tagged(puzzle, "text"))


check_clear_of_garments()
check_clear_of_garments(*ON_A4)
check_the_measure()
check_each(A4_SEEDS, check_clear_of_lettering)
