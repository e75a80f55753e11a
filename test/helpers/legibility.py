"""Looks at both plates as Chromium draws them, in gray, in Times and in DejaVu Serif. Markup can be
right and still not show, because it's transparent, covered or off the page, so this goes by the
pixels, and by the room that the browser gives each label."""
import itertools
import json
import math
import re
import statistics
import subprocess
from concurrent.futures import ThreadPoolExecutor

from .cases import case
from .chromium import new_tab, skip
from .plates import (A4, MM, box_of, classed, find_map, ink_along, is_clear_of, is_inside, paper_of, plate, points,
                     position, printed, strokes, tagged, units_per_mm)

FACES = ["Times New Roman", "DejaVu Serif"]
PIXELS_PER_MM = 12  # about 300 to the inch
RIM_MM = 4  # what a home printer can't reach

# For a plate, `look` reports each label's box. For one that's drawn, it adds the gray pixels of the
# squares and the spots that it's asked for, how much of each label shows, and how much of it has some
# other mark behind it or over it. A label's pixels are those that it would ink on a blank page. It also
# gives the darkest gray in the sheet's rim.
SCRIPT = """
const [zoom, rim] = %s;

async function draw(svg) {
  const image = new Image();
  image.src = "data:image/svg+xml," + encodeURIComponent(new XMLSerializer().serializeToString(svg));
  await new Promise(loaded => image.onload = loaded);
  const size = [1680, 1188].map(units => Math.ceil(units * zoom));
  const canvas = new OffscreenCanvas(...size).getContext("2d", {willReadFrequently: true});
  canvas.fillStyle = "white";
  canvas.fillRect(0, 0, ...size);
  canvas.drawImage(image, 0, 0, 1680 * zoom, 1188 * zoom);
  return (...box) => {
    const rgba = canvas.getImageData(...box.map(units => Math.round(units * zoom))).data;
    return Array.from({length: rgba.length / 4}, (_, i) =>
      Math.round(0.299 * rgba[4 * i] + 0.587 * rgba[4 * i + 1] + 0.114 * rgba[4 * i + 2]));
  };
}

function without(svg, selector) {
  const copy = svg.cloneNode(true);
  copy.querySelectorAll(selector).forEach(node => node.remove());
  return copy;
}

function measure(svg) {
  const shown = document.body.appendChild(svg.cloneNode(true));
  shown.setAttribute("style", "position: absolute; left: 0; top: 0; width: 1680px; height: 1188px");
  const labels = [...shown.querySelectorAll("text")].map(text => {
    const {x, y, width, height} = text.getBoundingClientRect();
    return {words: text.textContent, box: [x, y, width, height]};
  });
  shown.remove();
  return labels;
}

async function look({source, squares, spots, is_drawn}) {
  const svg = new DOMParser().parseFromString(source, "image/svg+xml").documentElement;
  const labels = measure(svg);
  if (!is_drawn) return {labels};

  // Some numbers are white, and plate II paints each washer again, number and all.
  const letters = without(svg, "path, rect, circle"), boxes = labels.map(label => `${label.box}`);
  letters.querySelectorAll("text").forEach((text, i) =>
    text.setAttribute("fill", boxes.lastIndexOf(boxes[i]) == i ? "#2b2420" : "none"));

  const [whole, ground, lettering] = [await draw(svg), await draw(without(svg, "text")), await draw(letters)];
  for (const label of labels) {
    const [seen, behind] = [whole(...label.box), ground(...label.box)];
    const inked = lettering(...label.box).flatMap((level, i) => level < 64 ? [i] : []);
    const paper = inked.map(i => behind[i]).sort((a, b) => a - b)[inked.length >> 1];
    label.inked = inked.length;
    label.clear = inked.filter(i => Math.abs(behind[i] - seen[i]) >= 96).length;
    label.struck = inked.filter(i => Math.abs(behind[i] - paper) >= 48).length;
  }
  const pixel = ([x, y]) => whole(x - 0.5 / zoom, y - 0.5 / zoom, 1 / zoom, 1 / zoom)[0];
  const edges = [[0, 0, 1680, rim], [0, 1188 - rim, 1680, rim], [0, 0, rim, 1188], [1680 - rim, 0, rim, 1188]];
  const darkest = edges.flatMap(box => whole(...box)).reduce((a, b) => Math.min(a, b));
  return {labels, squares: squares.map(box => whole(...box)), spots: spots.map(pixel), rim: darkest};
}
"""


def look_at(requests, per_mm, face):
    with new_tab("--headless", f"--user-data-dir={face.split()[0]}") as tab:
        tab.evaluate(SCRIPT % json.dumps([PIXELS_PER_MM / per_mm, RIM_MM * per_mm]))
        return [tab.evaluate(f"look({json.dumps(request)})") for request in requests]


def read_square(pixels):
    """Returns the gray of a square of cloth, and the number of dark blots on it."""
    width = math.isqrt(len(pixels))
    cloth = statistics.median(pixels)
    dark = {divmod(at, width) for at, level in enumerate(pixels) if level <= cloth - 48}
    blots = 0
    while dark:
        blots += 1
        edge = [dark.pop()]
        while edge:
            row, column = edge.pop()
            touching = dark & {(row + down, column + right) for down in (-1, 0, 1) for right in (-1, 0, 1)}
            dark -= touching
            edge += touching
    return cloth, blots


def check_shades(quadrats, squares):
    seen = [read_square(pixels) for pixels in squares]
    assert [blots for _, blots in seen] == [len(tagged(quadrat, "circle")) for quadrat in quadrats]

    # Each shade is there twice, on its specimen and on the scale.
    shades = sorted(set(seen))
    assert len(shades) == 8 and all(seen.count(shade) == 2 for shade in shades), seen
    for (darker, more), (paler, fewer) in zip(shades, shades[1:]):
        assert paler >= darker + 15 and 0 < fewer < more, shades


def check_showing(labels):
    for label in labels:
        assert label["inked"] >= 50 and label["clear"] >= 0.95 * label["inked"], f"hard to see: {label}"
        assert label["struck"] == 0, f"struck through: {label}"


def check_apart(labels):
    # A label's box has blank space above and below its letters, which two lines can share.
    for one, other in itertools.combinations(labels, 2):
        (ax, ay, aw, ah), (bx, by, bw, bh) = one["box"], other["box"]
        across, down = min(ax + aw, bx + bw) - max(ax, bx), min(ay + ah, by + bh) - max(ay, by)
        assert across <= 0 or down < 0.2 * min(ah, bh), f"run together: {one}, {other}"


def rooms(sheet):
    """Yields each label with each outline that it has to stay in: the frame, and its card, its column
    or its habitat. The sheet's ruled frame is 32 units in."""
    def box(left, right, top=32, bottom=1156):
        return [(left, top), (right, top), (right, bottom), (left, bottom)]

    def columns(texts, starts, end):
        for left, right in zip(starts, [*starts[1:], end]):
            yield from ((text, box(left, right)) for text in texts if left <= position(text)[0] < right)

    yield from ((text, box(32, 1648)) for text in tagged(sheet, "text"))
    for card in classed(sheet, "specimen"):
        x, y = position(card)
        yield from ((text, box(x, x + 336, y, y + 274)) for text in tagged(card, "text"))

    # The instructions and the itinerary each have a row of headings, and are as wide as the map.
    drawn = find_map(sheet)
    left = position(drawn)[0] - 10
    for group in [group for group in sheet if position(group)[1] > 800 and position(group)[0] == left]:
        texts = tagged(group, "text")
        top = min(position(text)[1] for text in texts)
        starts = [position(text)[0] for text in texts if text.text.isupper() and position(text)[1] == top]
        assert len(starts) == (5 if classed(group, "tag") else 4 if classed(group, "census") else 3)
        yield from ((text, box(left, left + 860)) for text in texts)
        yield from columns([text for text in texts if position(text)[0] in starts], starts, left + 860)

    # On A4 the itinerary is narrower, with its headings two deep. Its legend runs on below the sock's toe.
    for table in classed(sheet, "itinerary") if paper_of(sheet) == A4 else []:
        *cells, _ = table.findall("{*}text")
        starts = sorted({position(text)[0] for text in cells})
        assert len(starts) == 3
        yield from columns(cells, starts, position(drawn)[0] + 522)

    captions = [*drawn.findall("{*}text"), *(line for cover in classed(drawn, "cover") for line in cover)]
    for outline in map(points, classed(drawn, "habitat")):
        yield from ((text, outline) for text in captions if is_inside(position(text), outline))


def check_rooms(sheet, labels):
    """A card's or a column's lines start at its very edge, where an italic's serif overhangs by up to a
    unit, and the browser rounds its box outward by another."""
    for text, outline in rooms(sheet):
        x, y, width, height = labels[text]["box"]
        slack = 0 if outline[0] == (32, 32) else 2
        ends = itertools.product([x + slack, x + width - slack], [y, y + height])
        assert all(is_inside(end, outline) for end in ends), f"out of its place: {labels[text]}"


def along_arrows(sheet):
    """For each arrow, spots on its line, but not under a tag."""
    drawn = find_map(sheet)
    tags = list(map(box_of, classed(drawn, "tag")))
    return [[spot for piece in strokes(arrow) for spot in list(ink_along(piece))[::2]
             if all(is_clear_of(tag, [spot], 2) for tag in tags)]
            for arrow in classed(drawn, "leg")]


def across_sock(sheet):
    """Spots a centimetre apart, all over the sock, even where it's off the sheet."""
    for outline in map(points, classed(sheet, "sock")):
        across, down = (range(int(min(axis)), int(max(axis)), 10 * MM) for axis in zip(*outline))
        yield from (spot for spot in itertools.product(across, down) if is_inside(spot, outline))


def spots_on(sheet):
    return [*itertools.chain(*along_arrows(sheet)), *across_sock(sheet)]


def check_sock(sheet, gray_at):
    """None of it is bare paper or off the canvas, and all but a band or a darn is dark."""
    levels = [gray_at[spot] for spot in across_sock(sheet)]
    assert len(levels) > 100 and all(0 < level < 240 for level in levels), "part of the sock doesn't show"
    assert sum(level < 128 for level in levels) >= 0.85 * len(levels), "the sock is faint"


def check_route(sheet, gray_at):
    """The route's red is a gray of 68. The last arrow is dotted, so it inks about half of its line."""
    for line, least in zip(along_arrows(sheet), [0.95] * 8 + [0.4], strict=True):
        assert sum(abs(gray_at[spot] - 68) <= 12 for spot in line) >= least * len(line) > 0, "an arrow doesn't show"


def check(sheet, report):
    texts = tagged(sheet, "text")
    labels = dict(zip(texts, report["labels"], strict=True))
    check_rooms(sheet, labels)

    # Plate II paints each washer again, and only the later of its two numbers shows.
    showing = list({(text.text, position(text)): labels[text] for text in texts}.values())
    check_apart(showing)
    if "squares" in report:
        assert report["rim"] == 245, f"there's a gray of {report['rim']} near an edge, and not bare paper"
        check_showing(showing)
        if classed(sheet, "specimen"):
            check_shades(classed(sheet, "quadrat"), report["squares"])
        else:
            gray_at = dict(zip(spots_on(sheet), report["spots"], strict=True))
            check_route(sheet, gray_at)
            check_sock(sheet, gray_at)


def inside_frame(quadrat):
    x, y = position(quadrat)
    side = 10 * units_per_mm(quadrat)
    return [x + 1, y + 1, side - 2, side - 2]


def set_in(face, svg):
    """The plate as it's shown by a viewer that has only this face."""
    source, count = re.subn(r"font-family='[^']*'", f"font-family='{face}'", svg.decode())
    assert count == 1
    return source


def check_plates(drawn, measured):
    """Takes the command lines of plates on one paper: some to look at, and more whose labels are only measured."""
    installed = subprocess.run("fc-list : family", shell=True, capture_output=True, text=True).stdout.split("\n")
    if "DejaVu Serif" not in installed or not {"Times New Roman", "Liberation Serif"} & set(installed):
        skip("it needs DejaVu Serif, and Times New Roman or Liberation Serif")

    cases = [(arguments, printed(*arguments), plate(*arguments)) for arguments in drawn + measured]
    [per_mm] = {units_per_mm(sheet) for _, _, sheet in cases}

    def reports_in(face):
        requests = [{"source": set_in(face, svg), "is_drawn": i < len(drawn),
                     "spots": spots_on(sheet) if i < len(drawn) else [],
                     "squares": list(map(inside_frame, classed(sheet, "quadrat")))}
                    for i, (_, svg, sheet) in enumerate(cases)]
        return look_at(requests, per_mm, face)

    for face, reports in zip(FACES, ThreadPoolExecutor().map(reports_in, FACES)):
        for (arguments, _, sheet), report in zip(cases, reports, strict=True):
            with case(f"{' '.join(arguments)} in {face}"):
                check(sheet, report)
