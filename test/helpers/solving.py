"""Solves plate I from what's printed on it, as a reader with a gray printout would, and checks
plate II against that. It knows the plate's instructions, and none of the program's data."""
import itertools
import math
import re
from collections import namedtuple

from .plates import (A4, MM, box_of, classed, contrast, corners, find_map, gap_between, gray, ink_along, is_clear_of,
                     is_inside, length, lettering_box, millimetres, nearest, numbers, paper_of, plate, points,
                     position, strokes, tagged, units_per_mm, words)

# What this module goes by. Under each heading, plate I has to tell a reader the same.
RULES = {
    "ORDER THE SPECIMENS": [
        "One red sock has been through them all, bleeding a little less with every wash.",
        "Match each to the scale below, by its pink or by its specks,",
    ],
    "TRACE THE MIGRATION": [
        "Each load shared just one basket or table with the next one paler, and there the sock crossed over.",
        "(It never crosses inside a machine.)",
    ],
    "NAME THE ROOST": [
        "will not settle in a habitat where it has changed loads, though it may pass through any.",
        "That leaves one of the eight undisturbed. It is in the hiding place there now.",
    ],
}

Habitat = namedtuple("Habitat", "name outline cover place_picture cover_picture")


def is_place(text):
    return re.fullmatch(r"(Basket|Table) \w", text.text)


def count_specks(cloth, color):
    """Each speck has to be big enough to see, dark against the cloth, and apart from the rest."""
    specks = tagged(cloth, "circle")
    for speck in specks:
        assert 2 * length(speck, "r") >= 0.5 * units_per_mm(speck)
        assert contrast(speck.get("fill"), color) >= 3  # what WCAG asks of a graphic
    discs = [(position(speck), length(speck, "r")) for speck in specks]
    for (a, a_radius), (b, b_radius) in itertools.combinations(discs, 2):
        assert math.dist(a, b) > a_radius + b_radius
    return len(specks)


def read_quadrat(quadrat):
    """Returns the color of a square centimetre of cloth, and its number of specks."""
    [square] = tagged(quadrat, "rect")
    assert millimetres(square, "width") == millimetres(square, "height") == 10
    assert all(is_inside(position(speck), corners(square)) for speck in tagged(quadrat, "circle"))
    return square.get("fill"), count_specks(quadrat, square.get("fill"))


def read_specimen(card, sheet):
    [quadrat] = classed(card, "quadrat")
    color, specks = read_quadrat(quadrat)

    # The garment is dyed to match, and then stippled. A pattern's id counts across the whole sheet.
    [dyed] = [path for path in tagged(card, "path") if path.get("fill") == color]
    [stippled] = [path for path in tagged(card, "path") if path.get("fill").startswith("url(")]
    [pattern] = [each for each in tagged(sheet, "pattern")
                 if stippled.get("fill") == f"url(#{each.get('id')})"]
    assert stippled.get("d") == dyed.get("d") and count_specks(pattern, color) == specks
    assert millimetres(pattern, "width") == millimetres(pattern, "height") == 10

    texts = words(card)
    notes = dict(zip(texts, texts[1:]))

    # The notes are in the order of events, from the top down, and a reader knows no more than that.
    [wash] = [position(text)[1] for text in tagged(card, "text") if text.text == "Washed in"]
    visits = [(position(text)[1], text.text) for text in tagged(card, "text") if is_place(text)]
    return {
        "title": "No. " + texts[0].rstrip("."),
        "name": texts[2],
        "specks": specks,
        "color": color,
        "machines": [notes["Washed in"], notes["Dried in"]],
        "before": {place for y, place in visits if y < wash},
        "after": {place for y, place in visits if y > wash},
    }


def find_key(sheet):
    [key] = [group for group in sheet if "ORDER THE SPECIMENS" in words(group)]
    return key


def check_instructions(sheet, rules=RULES):
    texts = sorted(find_key(sheet).findall("{*}text"), key=position)
    headings = [text for text in texts if text.text.isupper()]
    assert [heading.text for heading in headings] == list(rules)
    for heading in headings:
        column = " ".join(text.text for text in texts if position(text)[0] == position(heading)[0])
        for rule in rules[heading.text]:
            assert rule in column, f"plate I doesn't say: {rule}"


def check_scale(sheet, specimens):
    """The scale runs from left to right as the washes did. Returns the names above its squares."""
    key = find_key(sheet)
    squares = sorted(classed(key, "quadrat"), key=position)
    assert list(map(read_quadrat, squares)) == [(s["color"], s["specks"]) for s in specimens]

    tops = [(x + 5 * units_per_mm(sheet), y) for x, y in map(position, squares)]
    names = [nearest(tagged(key, "text"), top).text for top in tops]
    assert names[0] == "Shocking rose" and names[-1] == "Faintest blush" and len(set(names)) == 8
    return names


def map_marks(sheet):
    """All that's drawn on the map, in order, wherever the map is on its page."""
    return [(node.tag, (node.text or "").strip(), {**node.attrib, "placing": None})
            for node in find_map(sheet).iter()][1:]


def pictures(drawn):
    """The machines, baskets, tables and hiding places on a map, in the order they're drawn."""
    return [group for group in drawn if group.get("transform") and group.findall("{*}path")]


def read_machines(sheet):
    """Returns each washer's and dryer's picture. Its kind is that of the nearest bank or upland."""
    drawn = find_map(sheet)
    regions = [text for text in tagged(drawn, "text")
               if text.text.endswith("Washer Bank") or text.text == "DRYER UPLANDS"]
    machines = {}
    for picture in pictures(drawn):
        if re.fullmatch(r"\d", "".join(words(picture))):
            is_washer = "Washer" in nearest(regions, position(picture)).text
            name = f"{'Washer' if is_washer else 'Dryer'} {words(picture)[0]}"

            # Plate II paints each washer again, over itself.
            assert position(machines.get(name, picture)) == position(picture), f"{name} is there twice"
            machines[name] = picture

    assert set(machines) == {*(f"Washer {n}" for n in range(1, 9)), *(f"Dryer {n}" for n in range(1, 7))}
    assert len(set(map(position, machines.values()))) == len(machines)
    return machines


def check_borders(drawn, outline):
    """A habitat's tint may not print, so it needs a dashed line or a wall all the way around."""
    [dashed] = [path for path in drawn.findall("{*}path") if path.get("stroke-dasharray") == "8 4 0.1 4"]
    assert contrast(dashed.get("stroke"), "#ffffff") >= 3 and length(dashed, "stroke-width") >= 1
    inked = set(points(dashed))
    left, top = position(drawn)
    assert all((x, y) in inked or x - left in (0, 840) or y - top in (0, 600) for x, y in outline)


def read_map(sheet):
    """Returns each basket's or table's habitat."""
    drawn = find_map(sheet)
    habitats = {}
    for tint in classed(drawn, "habitat"):
        outline = points(tint)
        check_borders(drawn, outline)
        captions = [text for text in drawn.findall("{*}text") if is_inside(position(text), outline)]
        [name] = [text.text for text in captions if text.text.isupper()]
        [place] = [text for text in captions if is_place(text)]
        [cover] = [caption for caption in classed(drawn, "cover")
                   if all(is_inside(position(line), outline) for line in caption)]

        here = [picture for picture in pictures(drawn) if is_inside(position(picture), outline)]
        place_picture, cover_picture = nearest(here, position(place)), nearest(here, position(cover[0]))
        assert len(here) == 2 and place_picture is not cover_picture
        habitats[place.text] = Habitat(name, outline, " ".join(words(cover)), place_picture, cover_picture)

    assert len({habitat.cover for habitat in habitats.values()}) == 8
    assert len({habitat.name for habitat in habitats.values()}) == 8
    return habitats


def find_crossings(specimens):
    crossings = []
    for earlier, later in zip(specimens, specimens[1:]):
        assert later["specks"] < earlier["specks"]
        assert gray(later["color"]) >= gray(earlier["color"]) + 15
        [place] = (earlier["before"] | earlier["after"]) & (later["before"] | later["after"])
        assert place in earlier["after"] and place in later["before"]
        crossings.append(place)
    return crossings


def find_suspects(trail, rest, unvisited):
    """The places that a reader could be left with, who tried the specimens in every order."""
    if not rest:
        return unvisited
    suspects = set()
    for specimen in rest:
        shared = set()
        if trail:
            last = trail[-1]
            shared = (last["before"] | last["after"]) & (specimen["before"] | specimen["after"])
            if len(shared) != 1 or not shared <= last["after"] & specimen["before"] & unvisited:
                continue
        others = [other for other in rest if other is not specimen]
        suspects |= find_suspects(trail + [specimen], others, unvisited - shared)
    return suspects


def check_life_size(answer):
    assert millimetres(classed(answer, "ruler")[0], "width") == 100
    assert f"10 cm, when printed on {paper_of(answer).name.upper()} at full size" in words(answer)

    outline = points(classed(answer, "sock")[0])

    # They're its farthest points to the right and the left, when it's held upright.
    upright = numbers(classed(answer, "sock")[0].get("d"))[::2]
    (_, heel), (_, toe) = max(zip(upright, outline)), min(zip(upright, outline))
    stated = int(re.search(r"(\d+) mm from heel to toe", " ".join(words(answer)))[1])
    assert abs(math.dist(heel, toe) / units_per_mm(answer) - stated) < 3


def check_whole_sock(answer):
    """The sock is inside the frame, clear of the map, and under no lettering. On A3 it's all to the right
    of the map and the table, and on A4 its foot passes below the map."""
    outline = points(classed(answer, "sock")[0])
    map_x, map_y = position(find_map(answer))
    left = 32 if paper_of(answer) == A4 else map_x + 850
    assert all(left < x < 1648 and 32 < y < 1156 for x, y in outline), "part of the sock is out of sight"
    assert is_clear_of((map_x - 10, map_y - 10, map_x + 850, map_y + 640), outline, 2), "the sock is on the map"
    for text in tagged(answer, "text"):
        if position(text)[0] > left:
            assert is_clear_of(lettering_box(text), outline, 2) and not is_inside(position(text), outline)


def check_opaque(answer):
    """The colors that are read on the map are what a reader sees, as nothing thins or hides them."""
    for node in [answer, *find_map(answer).iter()]:
        veils = [name for name in node.attrib if re.search("opacity|visibility|display|^style|clip|mask|filter", name)]
        assert not veils, f"part of the map has {veils}"


def points_at(behind, end, picture):
    """Whether a line is heading for a picture, and stops just short of it."""
    gap = math.dist(end, position(picture))
    return gap < 45 and gap < math.dist(behind, position(picture))


def check_arrows(answer, stops):
    """Each arrow leaves one stop's picture and points at the next. Returns each one's points."""
    drawn = find_map(answer)
    arrows = classed(drawn, "leg")
    assert len(arrows) == len(stops) - 1
    assert [arrow.get("stroke-dasharray") != "none" for arrow in arrows] == [False] * 8 + [True]

    for arrow, start, end in zip(arrows, stops, stops[1:]):
        assert contrast(arrow.get("stroke"), "#ffffff") >= 3 and length(arrow, "stroke-width") >= 2
        line = points(arrow)
        assert points_at(line[1], line[0], start) and points_at(line[-2], line[-1], end)

        head = drawn[list(drawn).index(arrow) + 1]
        tip, *barbs = points(head)
        neck = [sum(axis) / 2 for axis in zip(*barbs)]
        assert head.get("fill") == arrow.get("stroke") and tip == line[-1] and points_at(neck, tip, end)
    return list(map(points, arrows))


def read_arrows(drawn):
    """Returns the points that each arrow inks, along its line and around its head."""
    arrows = []
    for arrow in classed(drawn, "leg"):
        head = points(drawn[list(drawn).index(arrow) + 1])
        arrows.append([spot for line in [*strokes(arrow), head + head[:1]] for spot in ink_along(line)])
    return arrows


def find_badges(drawn):
    return [group for group in drawn if classed(group, "tag")]


def find_frames(drawn):
    return [rect for rect in tagged(drawn, "rect") if rect.get("class") != "tag"]


def read_lettering(drawn):
    """Returns the box around every word and number on the map, but for those on the route's tags."""
    on_tags = [text for badge in find_badges(drawn) for text in tagged(badge, "text")]
    return {lettering_box(text): text.text for text in tagged(drawn, "text") if text not in on_tags}


def check_lettering_is_clear(answer):
    drawn = find_map(answer)
    ink = [spot for arrow in read_arrows(drawn) for spot in arrow]
    frames = [spot for frame in map(corners, find_frames(drawn)) for spot in ink_along(frame + frame[:1])]
    for box, wording in read_lettering(drawn).items():
        assert is_clear_of(box, ink, 2), f"an arrow runs over {wording}"
        assert is_clear_of(box, frames, 2), f"a frame runs over {wording}"


def check_breaks(answer):
    """An arrow only breaks off to pass another's number, and the eye has to be able to pick it up again."""
    drawn = find_map(answer)
    tags = list(map(box_of, classed(drawn, "tag")))
    for pieces in map(strokes, classed(drawn, "leg")):
        assert all(sum(map(math.dist, piece, piece[1:])) >= 1.5 * MM for piece in pieces), "a piece is a speck"
        for before, after in zip(pieces, pieces[1:]):
            ends = [before[-1], after[0]]
            assert any(all(gap_between(tag, 2 * end) <= 4.5 * MM for end in ends) for tag in tags), "a stray break"


def check_badges(answer, legs, specimens):
    """Each ride bears its load's number, on a tag of its shade."""
    badges = find_badges(find_map(answer))
    assert len(badges) == len(specimens)
    for specimen, leg in zip(specimens, legs):
        [badge] = [badge for badge in badges if words(badge) == [specimen["title"]]]
        assert badge[0].get("fill") == specimen["color"]
        assert min(math.dist(position(badge), step) for step in leg) < 0.2

    # A tag on a second arrow could belong to either. Nor may it hide a head or any lettering.
    drawn = find_map(answer)
    arrows, boxes = read_arrows(drawn), read_lettering(drawn)
    for specimen, leg, own in zip(specimens, legs, arrows):
        [badge] = [badge for badge in badges if words(badge) == [specimen["title"]]]
        tag = box_of(badge[0])
        others = [spot for arrow in arrows if arrow is not own for spot in arrow]
        assert is_clear_of(tag, others, MM), "a tag is on two arrows"
        assert is_clear_of(tag, [leg[-1]], 10), "a tag hides its own arrow's head"
        assert all(gap_between(tag, box) >= 2 for box in boxes), "a tag hides lettering"
        assert all(gap_between(tag, box_of(other[0])) >= 2 for other in badges if other is not badge)


def check_route(answer, specimens, crossings, undisturbed):
    habitats, machines = read_map(answer), read_machines(answer)
    first_washer = machines[specimens[0]["machines"][0]]
    last_dryer = machines[specimens[-1]["machines"][1]]
    roost = habitats[undisturbed].cover_picture
    stops = [first_washer, *(habitats[place].place_picture for place in crossings), last_dryer, roost]
    legs = check_arrows(answer, stops)
    check_badges(answer, legs, specimens)
    check_lettering_is_clear(answer)
    check_breaks(answer)

    # An arrow to a crossing or to the roost ends in that habitat, or just short of it.
    for leg, place in zip(legs, crossings + [None, undisturbed]):
        if place:
            border = habitats[place].outline
            assert is_inside(leg[-1], border) or min(math.dist(leg[-1], p) for p in border) < 12

    # Those two machines and the hiding place are framed, and nothing else is.
    drawn = find_map(answer)
    spots = set(map(position, pictures(drawn)))
    framed = [{spot for spot in spots if is_inside(spot, corners(frame))}
              for frame in find_frames(drawn)]
    assert framed == [{position(stop)} for stop in [first_washer, last_dryer, roost]]

    for specimen in specimens:
        porthole = tagged(machines[specimen["machines"][0]], "path")[-1]
        assert porthole.get("fill") == specimen["color"]


def check_itinerary(answer, specimens, shades, crossings):
    [table] = classed(answer, "itinerary")
    cells = words(table)[5:-1]
    rows = [cells[at:at + 6] for at in range(0, len(cells), 6)]
    moves = [f"changed loads at {place}" for place in crossings] + ["slipped out, and went to roost"]
    assert rows == [[s["title"], shade, s["name"], *s["machines"], move]
                    for s, shade, move in zip(specimens, shades, moves)]
    assert [tag.get("fill") for tag in classed(table, "tag")] == [s["color"] for s in specimens]


def check_numbers_in_gray(answer):
    """Each number stands out from its tag or porthole, as far as legibility.py asks of plate I's labels."""
    badges = find_badges(find_map(answer)) + find_badges(classed(answer, "itinerary")[0])
    assert len(badges) == 16
    for *shapes, number in [*badges, *read_machines(answer).values()]:
        ground = [shape for shape in shapes if shape.get("fill") != "none"][-1]
        assert abs(gray(number.get("fill")) - gray(ground.get("fill"))) >= 96, "a number is faint in gray"


def check_kinds_of_number(answer):
    """Without color, a specimen's number is known by its "No." and its oblong. A bare one is a machine's."""
    assert all(length(tag, "width") >= 1.5 * length(tag, "height") for tag in classed(answer, "tag"))
    on_machines = {position(tagged(machine, "text")[0]) for machine in read_machines(answer).values()}
    assert {position(text) for text in tagged(answer, "text") if re.fullmatch(r"\d", text.text)} == on_machines


def check_story(answer, undisturbed, habitat):
    _, title, subtitle, *rest = words(answer)
    assert title == habitat.cover.upper() and f"Taken alive {habitat.cover.lower()}." in rest
    told = re.fullmatch(r"The sock never changed loads at (.*), and so it settled in (.*)\.", subtitle)
    assert told[1] == undisturbed and told[2].upper() == habitat.name


def check(seed, *paper):
    """Solves a seed's easy plate, checks its answer, and returns the hiding place."""
    puzzle, answer = plate(str(seed), *paper), plate(str(seed), "--answer", *paper)
    assert f"PLATE I · SURVEY NO. {seed}" in words(puzzle)
    assert f"PLATE II · SURVEY NO. {seed}" in words(answer)

    check_instructions(puzzle)
    specimens = [read_specimen(card, puzzle) for card in classed(puzzle, "specimen")]
    specimens.sort(key=lambda s: -s["specks"])
    shades = check_scale(puzzle, specimens)
    habitats, machines = read_map(puzzle), read_machines(puzzle)
    assert all(place in habitats for s in specimens for place in s["before"] | s["after"])
    assert all(machine in machines for s in specimens for machine in s["machines"])
    crossings = find_crossings(specimens)
    [undisturbed] = set(habitats) - set(crossings)
    assert len(find_suspects([], specimens, set(habitats))) >= 3

    # Plate II has the same map, though at another place on its page.
    marks = map_marks(puzzle)
    assert map_marks(answer)[:len(marks)] == marks
    check_story(answer, undisturbed, habitats[undisturbed])
    check_opaque(answer)
    check_route(answer, specimens, crossings, undisturbed)
    check_itinerary(answer, specimens, shades, crossings)
    check_numbers_in_gray(answer)
    check_kinds_of_number(answer)
    check_life_size(answer)
    check_whole_sock(answer)
    return habitats[undisturbed].cover


def check_every_cover_came_up(covers):
    assert len(set(covers)) == 10, f"only these hiding places came up: {set(covers)}"
