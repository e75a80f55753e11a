# Range of the Red Sock

This program makes puzzles to print, and to solve with a pencil. Each is a plate from a field guide,
with the map of an invented launderette, surveyed like a wetland. Around the map are eight specimens
of formerly white laundry, each a little paler than the last. One red sock did it all, and your job
is to find where it now hides. Plate I is the puzzle, and plate II reveals the sock and its route.

## Making a puzzle
Run these commands in the project's folder. They build the program, save a puzzle and its answer for
a home printer, and ask for two hints.

    stet build
    tmp/main 7 --paper a4 --out puzzle.svg
    tmp/main 7 --paper a4 --answer --out answer.svg
    tmp/main 7 --hint 2

The last one prints:

    Darkest to palest: 1, 7, 3, 2, 5, 6, 8, 4.
    No. 1 passed the sock to No. 7 at Basket D.

The 7 is the seed, which can be any whole number from -2^63 to 2^63 - 1. A seed always gives the same
puzzle, so you can make its answer later. Use the same level for a puzzle, its answer and its hints.

| Option | What it does |
|-|-|
| `--level LEVEL` | It chooses `easy`, `medium` or `hard`. The default is easy. |
| `--paper PAPER` | It chooses `a3` or `a4`. The default is A3. The paper never changes the puzzle or its hints. |
| `--answer` | It draws plate II in place of plate I. |
| `--hint N` | It gives the first N hints in place of a plate, or all of them if there are fewer. It can't be used with `--answer`. |
| `-o FILE`, `--out FILE` | It saves to a file in place of standard output. It replaces a file that's already there, and doesn't make a missing folder. |

The exit code is 2 for a wrong command line, and 1 if a plate or the hints can't be saved.

## Printing it
Each plate is one SVG file, whose words are text. Open it in Chromium and print it, in color or in
gray. The file asks for one landscape sheet of its own size, but three choices are left to you.

- **Choose the plate's own paper,** if it's going to a printer.
- **Choose a scale of 100%, and not "fit to page".** That goes for printing a saved PDF too.
- **Choose Default margins, or None.** Custom margins overrule the file. A PDF then still has the
  whole plate at full size on one page, but that page is larger by the margins, so a printer may
  shrink it.

The 10 cm ruler on plate II shows whether it came out right, and the sock is then life size on
either paper. On A4, all but the background stays at least 4 mm from the edges, for a home printer.
Only Chromium's PDFs have been tested, and no other browser or real printer.

The plates are lettered in Times. A viewer that lacks it narrows its own face to the same widths, so
long as it obeys SVG's `textLength`, as browsers do. One that has no Times and ignores those widths
isn't supported.

## Solving it
1. Order the specimens from shocking rose to faintest blush, by color or by their specks.
2. Each load shared just one basket or table with the next one paler, after its own wash and before
   the other's. The sock changed loads there. Join those seven places on the map.
3. Each basket or table stands in a habitat with one hiding place, and the sock won't settle in a
   habitat where it changed loads. That leaves one, and the sock is in its hiding place.

At medium, ink blots hide six of the letters in the specimens' notes, and at hard they hide twelve.
Restore them from the rules on the plate, its census of the loads that used each basket and table,
and at hard three sightings. You never have to guess, as there's always a blot where every letter but
one would at once break a rule or a clue.

If you're stuck, the hints give the order of the shades, then each blot with why its other letters
fail, and then the places where the sock changed loads. None of them names a hiding place.

Plate II names the hiding place, lists any restored letters, and draws the route as arrows. Each ride
bears the number of its load on an oblong tag, such as "No. 7", while a bare number in a circle is a
machine's. A tag belongs to the one arrow that touches it. Where the map has no clear spot for a tag,
any other arrow breaks off short of it, and carries on beyond.

## What's proved
These things are proved of the puzzle that any seed makes, before it's drawn.

- There's one specimen of each of the eight shades, and it has the load from that shade's wash. No
  two have as many specks, and every load has a washer to itself.
- Each shade is at least 15 levels of 255 lighter in gray than the one before, and has at least a
  quarter fewer specks. None is white or unspeckled.
- In order of their specks, each specimen shares exactly one basket or table with the next, the
  earlier load after its wash and the later before its own. The sock changes loads there. A load
  counts as using its table both before and after its wash.
- Each basket and table has exactly one habitat, and no two habitats have the same hiding place. One
  of those is behind the soap machine. There are eight washers and six dryers.
- A reader who strikes off the shared places is left with exactly one habitat, and so one hiding
  place. That's the one that plate II is given to draw.
- At every level, each letter that can be read, each census figure and each sighting is true. Which
  walls a habitat touches is only tested.
- Once the shades are ordered, the true letters are the only way of filling the blots that fits the
  rules and those clues. The reasoning behind the hints never rules out a letter that could be right.
- Medium and hard have a census, and easy has none. Every seed has the number of blots and sightings
  that's set for its level. That those are the numbers given above is only tested.

Some of these hold because they're checked on every call. The program invents loads until they leave
just one hiding place, and then tries blots until there are enough and it can deduce them all.

One rule of the drawing is checked on every call too. The program lays out plate II's route again
until, by its own measure, every tag is a millimetre from the other arrows on A3, and the same in
proportion on A4. It's proved that no route skips that check.

## What's only tested
Nothing else is proved about the plates, where things stand on the map, or the words of the
instructions and hints. Tests check the following for a sample of seeds.

- **The program finishes.** Its search for a puzzle succeeds within a second, and one of its twenty
  tries at a route succeeds. It would panic if none did.
- **The plates show the puzzle faithfully.** Scripts solve plate I from what's printed on it, at each
  level and on both papers, and compare plate II with their own answer.
- **The puzzle is fair, and keeps its secret.** No blot needs a guess, and every hint is true. The
  harder levels need their census and sightings, and a blot betrays nothing of its letter. Without
  the shades, the notes fit at least three hiding places, which is also checked on every call. The
  specimens' numbers don't follow the shades, and each basket or table is the answer about as often.
- **The plates can be read, in gray and with or without Times.** No lettering is faint, covered or
  out of its place, and the specks can be counted. Each square of cloth stands clear of its garment,
  and each basket, table and hiding place stands inside its habitat. The arrows keep off the
  lettering, and the tags as they're drawn do keep their millimetre.
- **A plate prints whole, at full size,** with the specks and the sock as large on A4 as on A3.
- **A seed keeps its puzzle and its plates from one release to the next.**

`stet prove --thorough` checks the proofs, and `stet test --thorough --scripts` runs the tests. The
scripts need python3. Those that use Chromium are skipped without it, and test/print_dialog.py needs
its build for Linux. The two legibility scripts are also skipped unless they find DejaVu Serif, and
either Times New Roman or Liberation Serif.

## Where things are
SPEC.md is the owner's brief, and NOTES.md has the rules that a change has to keep. The program is in
src/, where a module's tests are at its foot or in the .tests file beside it.

| To change | Look in src/ at |
|-|-|
| The command line | main |
| The puzzle's rules, and the proof that a reader can solve it | clues, shades and solving |
| What a seed decides | survey, which calls on inventing, specimens, floor_plan and lattice |
| The levels and the hints | blotting, sightings, evidence, deducing and hints |
| Plate I | puzzle_plate, cards, garments, stipple and key |
| Plate II | answer_plate, sock and route_drawing |
| Where the arrows and their tags go | route, pathfinder, tagging and legs, with the rule on a tag's millimetre in crowding |
| The map and its lettering | map, terrain and furniture |
| The papers, and what's laid out differently on A4 | papers and layouts |
| What both plates are drawn with | ink, titles, times and geometry |

The scripts in test/ run the built program, and each begins by saying what it checks. None imports
another. What they share is in test/helpers/, which solves and measures the plates without any of the
program's own code.
