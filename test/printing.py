#!/usr/bin/env python3
"""Has Chromium print the plates to PDF at 100%, and measures what comes out."""
import signal
from concurrent.futures import ThreadPoolExecutor

from helpers.cases import case
from helpers.chromium import new_tab, read_sheets
from helpers.plates import plate, printed, tagged

PLATES = [["2027", "--level", level, *option] for level in ["easy", "medium", "hard"] for option in [[], ["--answer"]]]
PLATES += [["-7422982538029278823", "--answer"]]

# Whether the reader chose landscape, and the margins in millimetres.
WAYS = [(True, 0), (True, 10), (False, 10)]


def size_of(box):
    left, bottom, right, top = box
    return right - left, top - bottom


def paper_for(arguments):
    return (297, 210) if "a4" in arguments else (420, 297)


def check(pdf, arguments, margin=0):
    """It has to be one sheet of the plate's paper, plus `margin`, with the whole plate on it at full size."""
    sheets = read_sheets(pdf)
    assert len(sheets) == 1, f"it isn't one sheet: {sheets}"
    [sheet] = sheets
    for box, extra in [(sheet.plate, 0), (sheet.paper, 2 * margin)]:
        errors = [abs(found - extra - stated) for found, stated in zip(size_of(box), paper_for(arguments))]
        assert max(errors) <= 1, f"it's the wrong size: {sheet}"

    # Chromium rounds the plate and the page to its pixels, which are a quarter of a millimetre.
    for box in [sheet.paper, sheet.window]:
        overhangs = [outward * (edge - limit) for outward, edge, limit in zip([-1, -1, 1, 1], sheet.plate, box)]
        assert max(overhangs) <= 0.25, f"it's cut off: {sheet}"
    assert sheet.label_count == len(tagged(plate(*arguments), "text")), f"some words are missing: {sheet}"


def save(arguments):
    with open(f"plate {' '.join(arguments)}.svg", "wb") as file:
        file.write(printed(*arguments))
    return file.name


def check_on(paper):
    with new_tab("--headless", f"--user-data-dir={paper}") as tab:
        for arguments in ([*each, "--paper", paper] for each in PLATES):
            tab.open(save(arguments))
            for way in WAYS:
                with case(f"{' '.join(arguments)} with {way}"):
                    check(tab.print_to_pdf(paper_for(arguments), *way), arguments)


if __name__ == "__main__":
    signal.alarm(900)  # in case Chromium never answers
    list(ThreadPoolExecutor().map(check_on, ["a3", "a4"]))
