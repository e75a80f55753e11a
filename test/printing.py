#!/usr/bin/env python3
"""Has Chromium print the plates to PDF at 100%, and measures what comes out."""
from concurrent.futures import ThreadPoolExecutor

from helpers.cases import case
from helpers.chromium import new_tab
from helpers.plates import A3, A4, plate
from helpers.printouts import check, save

PLATES = [["2027", "--level", level, *option] for level in ["easy", "medium", "hard"] for option in [[], ["--answer"]]]
PLATES += [["-7422982538029278823", "--answer"]]

# Whether the reader chose landscape, and the margins in millimetres.
WAYS = [(True, 0), (True, 10), (False, 10)]


def check_on(paper):
    with new_tab("--headless", f"--user-data-dir={paper.name}") as tab:
        for arguments in ([*each, "--paper", paper.name] for each in PLATES):
            tab.open(save(arguments))
            for way in WAYS:
                with case(f"{' '.join(arguments)} with {way}"):
                    check(tab.print_to_pdf(paper, *way), plate(*arguments))


list(ThreadPoolExecutor().map(check_on, [A3, A4]))
