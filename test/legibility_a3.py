#!/usr/bin/env python3
"""Checks that the A3 plates can be read in gray, as Chromium draws them in Times and in DejaVu Serif."""
from helpers import legibility

# The command lines whose pixels are looked at, and more whose labels are only measured.
DRAWN = [*([str(seed)] for seed in [0, 1, 7, 2027, 2846, -2**63]),
         *([str(seed), "--answer"] for seed in [4, 6, 7, 2027, 4954]),
         ["7", "--level", "medium"], ["2027", "--level", "hard"], ["2027", "--level", "hard", "--answer"]]
MEASURED = [[str(seed), *option] for seed in [*range(30), -2**63] for option in [[], ["--answer"]]]
MEASURED += [[str(seed), "--level", level, *option] for seed in [*range(6), -2**63]
             for level in ["medium", "hard"] for option in [[], ["--answer"]]]

legibility.check_plates(DRAWN, MEASURED)
