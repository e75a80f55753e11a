#!/usr/bin/env python3
"""Looks at plate I as Chromium draws it, in gray. Markup can be right and still not show, because
it's transparent, covered or off the page, so this goes by the pixels. Like the plates, it needs
Times or a face with its widths."""
import html
import itertools
import json
import math
import os
import re
import shutil
import statistics
import subprocess
import sys

from plates import MM, classed, plate, position, printed, tagged

SEEDS = [0, 1, 7, 2846, -2**63]
FACES = ["Times New Roman", "DejaVu Serif"]
CASES = [(seed, FACES[0]) for seed in SEEDS] + [(2027, FACES[1])]
ZOOM = 3  # pixels to a unit, which is about 300 to the inch

# For each plate, this reports the gray pixels of the squares that it's asked for, and how much of
# each label shows. A label's pixels are those that it would ink on a blank page.
PAGE = """<!doctype html><meta charset=utf-8><body><script>
const [plates, zoom] = %s;

async function draw(svg) {
  const image = new Image();
  image.src = "data:image/svg+xml," + encodeURIComponent(new XMLSerializer().serializeToString(svg));
  await new Promise(loaded => image.onload = loaded);
  const canvas = new OffscreenCanvas(1680 * zoom, 1188 * zoom).getContext("2d", {willReadFrequently: true});
  canvas.fillStyle = "white";
  canvas.fillRect(0, 0, 1680 * zoom, 1188 * zoom);
  canvas.drawImage(image, 0, 0, 1680 * zoom, 1188 * zoom);
  return (...box) => {
    const rgba = canvas.getImageData(...box.map(units => Math.round(units * zoom))).data;
    return Array.from({length: rgba.length / 4}, (_, i) =>
      Math.round(0.299 * rgba[4 * i] + 0.587 * rgba[4 * i + 1] + 0.114 * rgba[4 * i + 2]));
  };
}

function without(svg, selector) {
  const copy = svg.cloneNode(true);
  copy.querySelectorAll(selector).forEach(node => node.remove());
  return copy;
}

async function look({source, squares}) {
  const svg = new DOMParser().parseFromString(source, "image/svg+xml").documentElement;
  const [whole, ground, lettering] = [
    await draw(svg), await draw(without(svg, "text")), await draw(without(svg, "path, rect, circle"))];

  svg.setAttribute("style", "position: absolute; left: 0; top: 0; width: 1680px; height: 1188px");
  document.body.append(svg);
  const labels = [...svg.querySelectorAll("text")].map(text => {
    const {x, y, width, height} = text.getBoundingClientRect(), box = [x, y, width, height];
    const [seen, behind] = [whole(...box), ground(...box)];
    const inked = lettering(...box).flatMap((level, i) => level < 64 ? [behind[i] - seen[i]] : []);
    return {words: text.textContent, box, inked: inked.length, clear: inked.filter(step => step >= 96).length};
  });
  svg.remove();
  return {labels, squares: squares.map(box => whole(...box))};
}

(async () => {
  const reports = [];
  for (const plate of plates) reports.push(await look(plate));
  document.body.innerHTML = "<pre></pre>";
  document.querySelector("pre").textContent = JSON.stringify(reports);
})();
</script>"""

def look_at(browser, requests):
    with open("look.html", "w", encoding="utf-8") as page:
        page.write(PAGE % json.dumps([requests, ZOOM]).replace("</", "<\\/"))

    # Chromium refuses to start its sandbox as root. The page is our own.
    flags = ["--headless", "--disable-gpu", "--user-data-dir=profile", "--virtual-time-budget=600000"]
    flags += ["--no-sandbox"] if os.geteuid() == 0 else []
    dumped = subprocess.run([browser, *flags, "--dump-dom", "file://" + os.path.abspath("look.html")],
                            check=True, capture_output=True, encoding="utf-8", timeout=300).stdout
    return json.loads(html.unescape(re.search(r"<body><pre>(.*)</pre>", dumped)[1]))


def read_square(pixels):
    """Returns the gray of a square of cloth, and the number of dark blots on it."""
    width = math.isqrt(len(pixels))
    cloth = statistics.median(pixels)
    dark = {divmod(at, width) for at, level in enumerate(pixels) if level <= cloth - 48}
    blots = 0
    while dark:
        blots += 1
        edge = [dark.pop()]
        while edge:
            row, column = edge.pop()
            touching = dark & {(row + down, column + right) for down in (-1, 0, 1) for right in (-1, 0, 1)}
            dark -= touching
            edge += touching
    return cloth, blots


def check_shades(quadrats, squares):
    seen = [read_square(pixels) for pixels in squares]
    assert [blots for _, blots in seen] == [len(tagged(quadrat, "circle")) for quadrat in quadrats]

    # Each shade is there twice, on its specimen and on the scale.
    shades = sorted(set(seen))
    assert len(shades) == 8 and all(seen.count(shade) == 2 for shade in shades), seen
    for (darker, more), (paler, fewer) in zip(shades, shades[1:]):
        assert paler >= darker + 15 and 0 < fewer < more, shades


def check_labels(labels):
    for label in labels:
        x, y, width, height = label["box"]
        assert 32 < x and x + width < 1648 and 32 < y and y + height < 1156, f"off the plate: {label}"
        assert label["inked"] >= 50 and label["clear"] >= 0.95 * label["inked"], f"hard to see: {label}"

    # A label's box has blank space above and below its letters, which two lines can share.
    for one, other in itertools.combinations(labels, 2):
        (ax, ay, aw, ah), (bx, by, bw, bh) = one["box"], other["box"]
        across, down = min(ax + aw, bx + bw) - max(ax, bx), min(ay + ah, by + bh) - max(ay, by)
        assert across <= 0 or down < 0.2 * min(ah, bh), f"run together: {one}, {other}"


def inside_frame(quadrat):
    x, y = position(quadrat)
    return [x + 1, y + 1, 10 * MM - 2, 10 * MM - 2]


def set_in(face, svg):
    """The plate as it's shown by a viewer that has only this face."""
    source, count = re.subn(r"font-family='[^']*'", f"font-family='{face}'", svg.decode())
    assert count == 1
    return source


def skip(reason):
    with open(os.environ["SKIP_FILE"], "w") as note:
        note.write(reason)
    sys.exit(0)


browser = shutil.which("chromium") or shutil.which("google-chrome") or skip("it needs Chromium")
quadrats = {seed: classed(plate(str(seed)), "quadrat") for seed, _ in CASES}
requests = [{"source": set_in(face, printed(str(seed))), "squares": list(map(inside_frame, quadrats[seed]))}
            for seed, face in CASES]
reports = look_at(browser, requests)
assert len(reports) == len(CASES)
for (seed, face), report in zip(CASES, reports):
    print(f"seed {seed}, in {face}")
    check_shades(quadrats[seed], report["squares"])
    check_labels(report["labels"])
