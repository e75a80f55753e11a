# Range of the Red Sock

Draws a field guide plate of an invented launderette, surveyed like a wetland. Around the map are
eight specimens of formerly white laundry, each a little paler than the last. One red sock did it
all, and you can track it down with a pencil. A second plate reveals its route, and the sock itself.

    stet build                                  # builds tmp/main
    tmp/main 7 > puzzle.svg                     # plate I, for seed 7
    tmp/main 7 --answer --out answer.svg        # plate II
    tmp/main 7 --level hard > puzzle.svg        # or medium; the default is easy
    tmp/main 7 --paper a4 > puzzle.svg          # for a home printer; the default is a3
    tmp/main 7 --level hard --hint 3            # the first three hints for that plate

The seed is any whole number from -2^63 to 2^63 - 1. The exit code is 2 for a wrong command line,
and 1 if a plate or the hints can't be saved. `--out` replaces a file that's already there, and
doesn't make a missing folder. Each plate is one SVG file, whose words are text.

Both plates are landscape, on A3 or with `--paper a4` on one A4 sheet, where all but the background
stays at least 4 mm from the edges. At full size, the sock is life size on either paper, and the
specks are just as large. The map and the lettering are smaller on A4, and plate II is rearranged
around the sock. The paper never changes the puzzle or its hints, so a plate II on one answers a
plate I on the other.

The plates are lettered in Times. A viewer that lacks it narrows its own face to the same widths, so
long as it obeys SVG's `textLength`, as browsers do. One that has no Times and ignores those widths
isn't supported.

## Printing
Open a plate in Chromium and print it. The file asks for one landscape sheet of its own size, with no
margins. You still have to choose:
- **The plate's own paper,** if it's going to a printer.
- **A scale of 100%, and not "fit to page".** That goes for printing a saved PDF too.
- **Default margins, or None.** Custom margins overrule the file. A PDF then still has the whole plate
  at full size on one page, but that page is larger by the margins, so a printer may shrink it.

The 10 cm ruler on plate II shows whether it came out right. Only Chromium's PDFs have been tested,
and no other browser or real printer.

## How to play
1. Order the specimens from shocking rose to faintest blush, by color or by their specks.
2. Each load shared one basket or table with the next one paler, and the sock changed loads there.
   Join those seven places on the map.
3. The sock won't settle in a habitat where it changed loads. That leaves one, with one hiding place.

At medium, ink blots hide six of the letters in the notes, and at hard twelve. Restore them from the
rules on the plate, its census of the loads that used each basket and table, and at hard three
sightings. There's always a blot where every letter but one would at once break a rule or a clue.
Plate II lists the restored letters.

`--hint N` prints the first N hints in place of a plate, or all of them if there are fewer. They give
the order of the shades, then each blot with why its other letters fail, and then the crossings.
None names a hiding place, and they can't be asked for along with `--answer`.

On plate II, each arrow bears the number of its load, on an oblong tag such as "No. 7". A bare number
in a circle is a machine's. **A number belongs to the one arrow that touches its tag.** Every other
arrow keeps at least 1 mm from it on A3, and the same in proportion on A4. Where the map has no clear
spot for it, any other arrow breaks off short of the tag, and carries on beyond.

## What's proved
The proofs are about the puzzle that a seed makes, before it's drawn. But for one rule on the tags,
nothing is proved about the plates on either paper, where things stand on the map, or the words of
the instructions and hints.

- There's one specimen of each of the eight shades, and it has the load from that shade's wash. No
  two have as many specks, and every load has a washer to itself.
- In order of their specks, each specimen shares exactly one basket or table with the next, the
  earlier load after its wash and the later before its own. The sock changes loads there. A load
  counts as using its table both before and after its wash.
- Each basket and table has exactly one habitat, and no two habitats have the same hiding place. One
  of those is behind the soap machine. There are eight washers and six dryers.
- A reader who strikes off the shared places is left with exactly one habitat, and so one hiding
  place. That's the roost that plate II is given to draw.
- Each shade is at least 15 levels of 255 lighter in gray than the one before, and has at least a
  quarter fewer specks. None is white or unspeckled.
- At every level, each letter that can be read, each census figure and each sighting is true.
  Which walls a habitat touches is only tested.
- Once the shades are ordered, the true letters are the only way of filling the blots that fits the
  rules and those clues. The reasoning behind the hints never rules out a letter that could be
  right. That a reader can follow it without guessing is only tested.
- Medium and hard have a census, and easy has none. Every seed has the number of blots and sightings
  that's set for its level. That those are none at easy, six blots at medium, and twelve blots and
  three sightings at hard is only tested.

Some of these hold because they're checked on every call. The program invents loads until they meet
as they should and leave just one place. Then it tries blots until there are enough, and it can
deduce them all. That it always succeeds, within a second and without a panic, is only tested. The
slowest of 400,000 seeds took 0.1 s to blot.

The millimetre between a tag and any other arrow is checked on every call too. The program lays out
the route again until its own measure finds no tag crowded, and it's proved that no route skips that
check. That the measure is right, that the plate shows that route, and that one of twenty tries
always succeeds, are only tested. Of 40,000 seeds, 53 needed a second try, and none a third.

## What's only tested
- **That the plates show the survey faithfully.** For 174 seeds, test/solve.py solves plate I from
  its printed specks, notes and borders, by rules that it has to find in the instructions. It checks
  the specks' size and contrast, the order of the scale, and that every machine is on the map. It
  then compares plate II with its own answer: both ends of each arrow and the number on it, the
  frames, the portholes, the table and the lines that name the roost. It also measures the sock, and
  checks that all of it is inside the frame.
- **That the harder plates are fair, and as hard as they should be.** For 36 seeds, test/blots.py
  reads plate I at both levels, finds the walls on its map, and tries every filling. One has to fit,
  and more than one without the census or the sightings. It checks that no specimen is all blots,
  that enough habitats are left, that there's room to write, and that plate II restores each blot.
- **That the hints are true, and no blot needs a guess.** The same script checks every reason in
  every hint, from plate I and the earlier hints alone.
- **That a blot betrays nothing.** Plate I is the same, byte for byte, whatever is under its blots.
- **That plate II's route can be read.** For solve.py's seeds, no arrow, tag or frame touches a word
  or a number on the map, each tag is on one arrow and a millimetre from the others, and each number
  stands out in gray. That goes by the SVG's shapes and colors.
- **That the lettering keeps its place.** test/render.py has Chromium set both plates of 31 seeds, and
  of seven at each harder level, in Times and in DejaVu Serif. No label may run into another, or
  leave the frame or its card, column or habitat.
- **That both plates can be read in gray.** For fourteen plates, in both faces, it checks from the
  pixels that no label is faint, covered or struck through, and counts the specks in each square.
  Each arrow has to show along its length, and so does the whole sock. No other viewer is checked,
  and nor is a real printer.
- **That A4 has the same puzzle, and all of it.** For 33 seeds, five of them at every level,
  test/paper.py solves the A4 plates as above, and measures the specks, the ruler and the sock in
  millimetres. It checks that they have the same words, map and specimens as on A3, and as many
  shapes. test/render_a4.py checks the lettering for eleven seeds, and looks at six plates in gray
  at 300 pixels to the inch, where the outer 4 mm have to be bare.
- **That a square of cloth stands clear of its garment.** test/squares.py measures the gap to the
  picture's outline, seams, strings and shadow, for all fourteen kinds of garment on both papers.
- **That a plate prints whole, at full size.** test/printing.py has Chromium print both plates to PDF
  at 100%, on both papers and at every level: landscape with no margins, and landscape and portrait
  with 1 cm. Each has to be one landscape sheet of its paper, with the plate at its size to within
  1 mm, and nothing cut off. test/print_dialog.py prints plate II on both papers from the browser's
  own dialog, with margins of Default, None and a Custom 1 cm.
- **That the shades are needed:** without them, the notes fit at least three hiding places. This is
  checked on every call too.
- That specimen numbers don't follow the shades, and that each basket or table is the answer about
  as often.
- That a habitat's basket or table and its hiding place stand inside it, clear of its borders, and
  that the soap machine is against the back wall.
- **That a seed keeps its puzzle from one release to the next.** src/survey.tests pins the
  specimens, the map and the roost of 400 seeds, and src/blotting.tests their blots and clues.
  test/reprint.sh pins the plates of 102 on both papers, byte for byte, so that they're never
  redrawn by accident.

`stet prove --thorough` checks the proofs, and `stet test --thorough --scripts` runs the tests. The
scripts need python3. Those that use Chromium are skipped without it, and test/print_dialog.py needs
its build for Linux. test/render.py and test/render_a4.py are also skipped unless they find DejaVu
Serif, and either Times New Roman or Liberation Serif.

## Where things are
In src/, clues.stet and shades.stet have the rules. survey.stet turns a seed into a migration
(inventing), its specimens and a floor plan, and solving.stet proves that a reader can solve it.
blotting.stet chooses a level's blots and sightings, evidence.stet holds what's left for a reader to
see, and deducing.stet restores it. hints.stet puts that into words.
puzzle_plate.stet and answer_plate.stet draw the plates, with the other modules as their pens.
papers.stet has the sheets' sizes, and route.stet draws the arrows, along ways that pathfinder.stet
finds.
