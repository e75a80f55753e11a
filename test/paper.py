#!/usr/bin/env python3
"""Solves the A4 plates as solve.py and blots.py solve the A3 ones, measuring the specks and the sock on
the smaller sheet. It also checks that each is the same puzzle as on A3, with nothing left out."""
import math
from collections import Counter

from helpers import restoring, solving
from helpers.cases import check_each
from helpers.plates import ON_A4, classed, plate, points, tagged, units_per_mm, words
from helpers.seeds import A4_HARDER, A4_SEEDS, a4_levels


def check_nothing_left_out(a3, a4):
    """Both have the same words in the same order, and as many of each kind of shape."""
    assert " ".join(words(a4)) == " ".join(words(a3)).replace("printed on A3", "printed on A4")
    for tag in ["path", "rect", "circle", "pattern"]:
        kinds = [Counter(shape.get("class") for shape in tagged(sheet, tag)) for sheet in (a3, a4)]
        assert kinds[0] == kinds[1]


def sock_in_mm(answer):
    """How far each point of its outline is from two others, which a tilt doesn't change."""
    outline = points(classed(answer, "sock")[0])
    return [math.dist(start, spot) / units_per_mm(answer) for start in (outline[0], outline[99]) for spot in outline]


def check(seed):
    for level in a4_levels(seed):
        for option in [[], ["--answer"]]:
            arguments = [str(seed), "--level", level, *option]
            a3, a4 = plate(*arguments), plate(*arguments, *ON_A4)
            check_nothing_left_out(a3, a4)
            assert solving.map_marks(a4) == solving.map_marks(a3)
            if option:
                assert all(abs(a - b) < 0.01 for a, b in zip(sock_in_mm(a3), sock_in_mm(a4), strict=True))
            else:
                for card, a3_card in zip(classed(a4, "specimen"), classed(a3, "specimen"), strict=True):
                    assert solving.read_specimen(card, a4) == solving.read_specimen(a3_card, a3)

    if seed in A4_HARDER:
        restoring.check(seed, *ON_A4)
    return solving.check(seed, *ON_A4)


# Each hiding place has its own words to fit around the sock.
solving.check_every_cover_came_up(check_each(A4_SEEDS, check))
