#!/usr/bin/env python3
"""Has Chromium print the plates to PDF at 100%, and measures what comes out."""
import signal

from chromium import new_tab, read_sheets
from plates import A4, plate, printed, tagged

PLATES = [["2027", "--level", "hard", *A4], ["2027", "--answer"]]

# Whether the reader chose landscape, and the margins in millimetres.
WAYS = [(True, 0), (True, 10), (False, 10)]


def size_of(box):
    left, bottom, right, top = box
    return right - left, top - bottom


def paper_for(arguments):
    return (297, 210) if "a4" in arguments else (420, 297)


def check(pdf, arguments):
    """It has to be one sheet of the plate's paper, with the whole plate on it at full size."""
    sheets = read_sheets(pdf)
    assert len(sheets) == 1, f"it isn't one sheet: {sheets}"
    [sheet] = sheets
    for box in [sheet.paper, sheet.plate]:
        assert all(abs(a - b) <= 1 for a, b in zip(size_of(box), paper_for(arguments))), f"the wrong size: {sheet}"

    # Chromium rounds the plate and the page to its pixels, which are a quarter of a millimetre.
    for box in [sheet.paper, sheet.window]:
        overhangs = [outward * (edge - limit) for outward, edge, limit in zip([-1, -1, 1, 1], sheet.plate, box)]
        assert max(overhangs) <= 0.25, f"it's cut off: {sheet}"
    assert sheet.label_count == len(tagged(plate(*arguments), "text")), f"some words are missing: {sheet}"


def save(arguments):
    with open("plate.svg", "wb") as file:
        file.write(printed(*arguments))
    return file.name


signal.alarm(600)  # in case Chromium never answers
with new_tab("--headless", "--user-data-dir=headless") as tab:
    for arguments in PLATES:
        tab.open(save(arguments))
        for way in WAYS:
            print(*arguments, way)
            check(tab.print_to_pdf(paper_for(arguments), *way), arguments)
