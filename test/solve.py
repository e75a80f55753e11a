#!/usr/bin/env python3
"""Solves easy plates on A3 from what's printed on them, and checks their answers."""
from helpers import solving
from helpers.cases import check_each
from helpers.seeds import CROWDED, FULL, GRAZED, TIGHT

SEEDS = [*range(150), *CROWDED, *FULL, *TIGHT, *GRAZED, 2027, -1, -2**63, 2**63 - 1]

solving.check_every_cover_came_up(check_each(SEEDS, solving.check))
