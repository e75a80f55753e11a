"""Measures the PDFs that Chromium prints of a plate."""
import re
import zlib
from collections import namedtuple

from .chromium import MM_PER_INCH
from .plates import numbers, paper_of, printed, tagged

# A printed sheet. `paper`, `plate` and `window` are each a left, bottom, right and top in millimetres.
# Nothing shows outside the window.
Sheet = namedtuple("Sheet", "paper plate window label_count")


def read_sheets(pdf):
    """Chromium begins each page by clipping it to a rectangle, and then fills the plate's background."""
    def in_mm(rectangle, *matrices):
        x, y, width, height = numbers(rectangle)
        across, up = [x, x + width], [y, y + height]
        for matrix in reversed(matrices):
            x_scale, y_skew, x_skew, y_scale, right, rise = numbers(matrix)
            assert x_skew == y_skew == 0
            across, up = [x_scale * x + right for x in across], [y_scale * y + rise for y in up]
        return [round(points * MM_PER_INCH / 72, 2) for points in (min(across), min(up), max(across), max(up))]

    sheets = []
    for paper, contents in re.findall(rb"/Type /Page\n.*?/MediaBox \[(.*?)\].*?/Contents (\d+) 0 R", pdf, re.S):
        stream = re.search(rb"\n%s 0 obj.*?stream\n(.*?)\nendstream" % contents, pdf, re.S)[1]
        drawing = zlib.decompress(stream).decode()
        opening = re.match(r"(.*) cm\nq\n(.*) re\nW\* n\nq\n(.*) cm\n.* rg\n.* gs\n(0 0 1680 1188) re\nf\n", drawing)
        assert opening, f"this page doesn't begin with a plate: {drawing[:300]!r}"
        page, window, placing, background = opening.groups()
        sheets.append(Sheet(in_mm(paper.decode()), in_mm(background, page, placing), in_mm(window, page),
                            drawing.count("\nBT\n")))
    return sheets


def size_of(box):
    left, bottom, right, top = box
    return right - left, top - bottom


def check(pdf, plate, margin=0):
    """It has to be one sheet of the plate's paper, plus `margin`, with the whole plate on it at full size."""
    sheets = read_sheets(pdf)
    assert len(sheets) == 1, f"it isn't one sheet: {sheets}"
    [sheet], paper = sheets, paper_of(plate)
    for box, extra in [(sheet.plate, 0), (sheet.paper, 2 * margin)]:
        errors = [abs(found - extra - stated) for found, stated in zip(size_of(box), [paper.width, paper.height])]
        assert max(errors) <= 1, f"it's the wrong size: {sheet}"

    # Chromium rounds the plate and the page to its pixels, which are a quarter of a millimetre.
    for box in [sheet.paper, sheet.window]:
        overhangs = [outward * (edge - limit) for outward, edge, limit in zip([-1, -1, 1, 1], sheet.plate, box)]
        assert max(overhangs) <= 0.25, f"it's cut off: {sheet}"
    assert sheet.label_count == len(tagged(plate, "text")), f"some words are missing: {sheet}"


def save(arguments):
    with open(f"plate {' '.join(arguments)}.svg", "wb") as file:
        file.write(printed(*arguments))
    return file.name
