"""Solves medium and hard plates from what's printed on them, by trying every filling, and checks
plate II and the hints against that. solving.py checks the easy plates, so these are compared
with those too."""
import re
import resource
from collections import namedtuple
from statistics import mean

from . import solving
from .plates import (MM, box_of, classed, find_map, gap_between, lettering_box, plate, points, position, printed,
                     tagged, words)

Level = namedtuple("Level", "name blots sightings habitats")
LEVELS = [Level("medium", 6, 0, 4), Level("hard", 12, 3, 6)]

# An entry is a specimen's number and one of these, and a filling gives each entry a place.
CAME, USED, LEFT = VERBS = ["came in", "used", "left in"]
LINES = {"Came in": CAME, "Sorted at": USED, "Folded at": USED, "Left in": LEFT}

RULES = {
    "ORDER THE SPECIMENS": solving.RULES["ORDER THE SPECIMENS"],
    "TRACE THE MIGRATION": [
        "Each load shared just one basket or table with the next one paler, and there the sock crossed over.",
        "Loads meet after the earlier one’s wash and before the later one’s, never inside a machine.",
        "The sock never changes loads twice at one place.",
    ],
    "RESTORE THE BLOTS": [
        "A load is sorted and folded at one table.",
        "No load leaves in the basket it came in.",
        "The census says how many of the eight loads used each place, blotted or not.",
    ],
    "NAME THE ROOST": solving.RULES["NAME THE ROOST"],
}

# `order` has the specimens' numbers from the darkest, and `sightings` what each says and allows.
Puzzle = namedtuple("Puzzle", "order known census sightings")


def choices(entry):
    return [f"Table {c}" for c in "XYZ"] if entry[1] == USED else [f"Basket {c}" for c in "ABCDE"]


def blots_of(puzzle):
    return [(number, verb) for number in puzzle.order for verb in VERBS if (number, verb) not in puzzle.known]


def number_of(card):
    return int(words(card)[0].rstrip("."))


def check_blot(card, word):
    """A blot stands where the letter would, and beside it is a clear box to write in."""
    _, top, right, bottom = lettering_box(word)
    [blot] = [edge for edge in map(points, classed(card, "blot")) if top < mean(y for _, y in edge) < bottom]
    [blank] = [box for box in map(box_of, classed(card, "blank")) if box[1] < position(word)[1] < box[3]]
    assert all(right < x < blank[0] for x, _ in blot)
    assert min(blank[2] - blank[0], blank[3] - blank[1]) >= 4 * MM
    assert all(gap_between(blank, lettering_box(text)) > 0 for text in tagged(card, "text"))


def read_notes(card):
    """Returns the entries that can be read. Both of a table's lines have to say the same."""
    texts, seen = tagged(card, "text"), {}
    for event, value in zip(texts, texts[1:]):
        if event.text in LINES:
            entry = number_of(card), LINES[event.text]
            assert seen.setdefault(entry, value.text) == value.text
            if value.text not in choices(entry):
                assert value.text == choices(entry)[0].split()[0]
                check_blot(card, value)
    return {entry: place for entry, place in seen.items() if place in choices(entry)}


def walls_of(outline, drawn):
    left, top = position(drawn)
    lines = {"north": (1, top), "south": (1, top + 600), "west": (0, left), "east": (0, left + 840)}
    return {wall for wall, (axis, at) in lines.items() if any(spot[axis] == at for spot in outline)}


def read_sightings(sheet):
    walls = {place: walls_of(habitat.outline, find_map(sheet)) for place, habitat in solving.read_map(sheet).items()}
    sightings = {}
    for card in classed(sheet, "specimen"):
        if "Sighting:" in (told := " ".join(words(card))):
            number, verb, kind, said, wall = re.search(
                r"Sighting: No\. (\d) (came in|used|left in) a (\w+) whose habitat "
                r"((?:touches|does not touch) the (\w+) wall)\.$", told).groups()
            entry = int(number), verb
            assert entry[0] == number_of(card) and choices(entry)[0].lower().startswith(kind)
            sightings[entry] = said, [p for p in choices(entry) if (wall in walls[p]) == said.startswith("touches")]
    return sightings


def read_puzzle(sheet):
    cards = sorted(classed(sheet, "specimen"), key=lambda card: -solving.read_specimen(card, sheet)["specks"])
    known = {entry: place for card in cards for entry, place in read_notes(card).items()}
    [census] = classed(sheet, "census")
    figures = {place: int(figure) for place, figure in (cell.split(": ") for cell in words(census)[1:])}
    return Puzzle(list(map(number_of, cards)), known, figures, read_sightings(sheet))


def places(known, number, verbs=VERBS):
    return {known[number, verb] for verb in verbs if (number, verb) in known}


def shares(known, order):
    return [places(known, a) & places(known, b) for a, b in zip(order, order[1:])]


def fits(puzzle, known):
    """Judges the loads from the darkest, as far as they're filled in."""
    order = [number for number in puzzle.order if all((number, verb) in known for verb in VERBS)]
    order = [number for number, expected in zip(order, puzzle.order) if number == expected]
    met = shares(known, order)
    used = [place for number in order for place in places(known, number)]
    return (all(len(places(known, number)) == 3 for number in order)
            and all(len(shared) == 1 and shared <= places(known, a, [USED, LEFT]) & places(known, b, [CAME, USED])
                    for shared, a, b in zip(met, order, order[1:]))
            and len(set().union(*met)) == len(met)
            and all(known[entry] in allowed for entry, (_, allowed) in puzzle.sightings.items() if entry in known)
            and (len(order) < 8 or all(used.count(place) == figure for place, figure in puzzle.census.items())))


def fillings(puzzle):
    found = [puzzle.known]
    for blot in blots_of(puzzle):
        found = [known for known in ({**before, blot: place} for before in found for place in choices(blot))
                 if fits(puzzle, known)]
    return found


def check_puzzle(puzzle, level):
    """Returns the one filling."""
    blots = blots_of(puzzle)
    assert len(blots) == level.blots and all(places(puzzle.known, number) for number in puzzle.order)
    assert len(puzzle.census) == 8 and len(puzzle.sightings) == level.sightings
    for entry, (_, allowed) in puzzle.sightings.items():
        assert entry in blots and len(allowed) < len(choices(entry))
    assert 8 - len(set().union(*shares(puzzle.known, puzzle.order))) >= level.habitats
    assert len(fillings(puzzle._replace(census={}))) > 1
    assert not puzzle.sightings or len(fillings(puzzle._replace(sightings={}))) > 1
    [filling] = fillings(puzzle)
    return filling


def is_sound(reason, puzzle, known, blot, place):
    """Whether a hint's reason is true, and rules out this place, for a reader who knows only `known`."""
    tried = {**known, blot: place}
    named = [int(number) for number in re.findall(r"No\. (\d)", reason)]
    if reason == f"it would come and leave in {place}":
        return tried.get((blot[0], CAME)) == tried.get((blot[0], LEFT)) == place
    if told := re.fullmatch(r"the sighting says that the habitat (.*)", reason):
        said, allowed = puzzle.sightings[blot]
        return told[1] == said and place not in allowed
    if told := re.fullmatch(rf"the census gives {place} (\d) loads, and .* already used it", reason):
        users = sorted(number for number in puzzle.order if place in places(known, number))
        return named == users and blot[0] not in users and len(users) == puzzle.census[place] == int(told[1])

    # The other reasons are about neighbors.
    pairs = list(zip(named[::2], named[1::2], strict=True))
    assert blot[0] in named and set(pairs) <= set(zip(puzzle.order, puzzle.order[1:]))
    shared = [places(tried, a) & places(tried, b) for a, b in pairs]
    if reason.startswith(f"the sock would change loads twice at {place}, between "):
        return len(set(pairs)) == 2 and all(place in each for each in shared)

    [(a, b)] = pairs
    after, before = places(tried, a, [USED, LEFT]), places(tried, b, [CAME, USED])
    claim = reason.removeprefix(f"No. {a} and No. {b} would ")
    if told := re.fullmatch(r"share both (Table \w) and (Basket \w)", claim):
        return set(told.groups()) <= shared[0]
    if claim == f"share {place}, but not between their washes":
        return place in shared[0] and place not in after & before
    return claim == "have nowhere to meet between their washes" and len(after | before) == 4


def check_hints(hints, puzzle, filling):
    """Follows the hints with a pencil. Each blot has to be forced by the letters known so far."""
    order, known = puzzle.order, dict(puzzle.known)
    assert hints[0] == f"Darkest to palest: {', '.join(map(str, order))}."
    for hint in hints[1:-7]:
        number, verb, place, rest = re.fullmatch(r"No\. (\d) (came in|used|left in) (\w+ \w): (.*)\.", hint).groups()
        blot, failed = (int(number), verb), []
        for clause in rest.split("; "):
            letters, reason = re.fullmatch(r"not (.*?), since (.*)", clause).groups()
            for letter in re.findall("[A-Z]", letters):
                failed.append(place[:-1] + letter)
                assert is_sound(reason, puzzle, known, blot, failed[-1]), hint
        assert blot not in known and sorted(failed + [place]) == choices(blot)
        known[blot] = place

    assert known == filling
    assert hints[-7:] == [f"No. {a} passed the sock to No. {b} at {place}."
                          for a, b, [place] in zip(order, order[1:], shares(filling, order))]


def marks_at_every_level(answer):
    """All that's on plate II, but for what depends on the level: the file's title and the survey line, which
    name it, and the list of restored blots."""
    [survey_line] = [text for text in answer.findall("{*}text") if text.text.startswith("PLATE II · SURVEY NO. ")]
    left_out = [answer.find("{*}title"), survey_line, *classed(answer, "restored")]
    return [[(each.tag, each.text, each.attrib) for each in part.iter()] for part in answer if part not in left_out]


def check_answer(answer, easy_answer, puzzle, filling):
    """Plate II restores each blot, and is otherwise easy's."""
    [restored] = classed(answer, "restored")
    assert sorted(words(restored)[1:]) == sorted(f"No. {n} {verb} {filling[n, verb]}" for n, verb in blots_of(puzzle))
    solving.check_whole_sock(answer)
    assert not classed(easy_answer, "restored")
    assert marks_at_every_level(answer) == marks_at_every_level(easy_answer)


def timed(*arguments):
    """It goes by the processor's time, which a busy machine doesn't stretch."""
    before = resource.getrusage(resource.RUSAGE_CHILDREN)
    sheet = plate(*arguments)
    after = resource.getrusage(resource.RUSAGE_CHILDREN)
    assert after.ru_utime + after.ru_stime - before.ru_utime - before.ru_stime < 1
    return sheet


def check(seed, *paper):
    easy, easy_answer = plate(str(seed), *paper), plate(str(seed), "--answer", *paper)
    truth = {entry: place for card in classed(easy, "specimen") for entry, place in read_notes(card).items()}
    for level in LEVELS:
        arguments = [str(seed), "--level", level.name, *paper]
        sheet, answer = timed(*arguments), timed(*arguments, "--answer")
        assert f"PLATE I · SURVEY NO. {seed} · {level.name.upper()}" in words(sheet)
        assert f"PLATE II · SURVEY NO. {seed} · {level.name.upper()}" in words(answer)
        solving.check_instructions(sheet, RULES)
        assert solving.map_marks(sheet) == solving.map_marks(easy)
        for card, easy_card in zip(classed(sheet, "specimen"), classed(easy, "specimen"), strict=True):
            specimen, same = solving.read_specimen(card, sheet), solving.read_specimen(easy_card, easy)
            assert all(specimen[fact] == same[fact] for fact in ["title", "name", "specks", "color", "machines"])

        puzzle = read_puzzle(sheet)
        filling = check_puzzle(puzzle, level)
        assert filling == truth
        check_answer(answer, easy_answer, puzzle, filling)
        check_hints(printed(*arguments, "--hint", "99").decode().splitlines(), puzzle, filling)
