#!/usr/bin/env python3
"""Checks that the A4 plates can be read in gray, as legibility_a3.py does, with as many pixels to the inch."""
from helpers import legibility
from helpers.plates import ON_A4

# These have each of the three socks.
DRAWN = [["7"], ["48", "--level", "medium"], ["2027", "--level", "hard"], ["6", "--answer"],
         ["4", "--level", "hard", "--answer"], ["2027", "--level", "medium", "--answer"]]
MEASURED = [[str(seed), "--level", level, *option] for seed in [*range(10), -2**63]
            for level in ["easy", "hard"] for option in [[], ["--answer"]]]

legibility.check_plates([arguments + ON_A4 for arguments in DRAWN], [arguments + ON_A4 for arguments in MEASURED])
