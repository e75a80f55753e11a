#!/usr/bin/env python3
"""Prints from Chromium's own dialog, which doesn't treat margins as printing.py's requests do."""
from helpers.cases import case
from helpers.chromium import print_from_dialog
from helpers.plates import ON_A4, plate
from helpers.printouts import check, save

# The default margins are 1 cm. Custom ones are in points, and overrule those in the file. They leave room
# for the browser's own header and footer, whose words aren't the plate's.
DEFAULT, NONE = {"marginsType": 0}, {"marginsType": 1}
CUSTOM = {"marginsType": 3, "isHeaderFooterEnabled": False,
          "customMargins": {f"margin{side}": 28 for side in ["Top", "Right", "Bottom", "Left"]}}

# Whether the reader chose landscape, the margins, and the millimetres of them that no file can remove.
WAYS = [(True, NONE, 0), (True, DEFAULT, 0), (False, DEFAULT, 0), (True, CUSTOM, 10), (False, CUSTOM, 10)]

for arguments in [["2027", "--level", "hard", "--answer", *ON_A4], ["2027", "--answer"]]:
    for is_landscape, margins, forced in WAYS:
        settings = {"isLandscapeEnabled": is_landscape, **margins}
        with case(f"{' '.join(arguments)} with {settings}"):
            check(print_from_dialog(save(arguments), settings), plate(*arguments), forced)
