#!/usr/bin/env python3
"""Restores the blots on medium and hard plates on A3, and checks their answers and their hints."""
from helpers import restoring
from helpers.cases import check_each
from helpers.seeds import SLOW

SEEDS = [*range(30), *SLOW, 2027, -1, -2**63, 2**63 - 1]

check_each(SEEDS, restoring.check)
