# Range of the Red Sock

Draws a field guide plate of an invented launderette, surveyed like a wetland. Around the map are
eight specimens of formerly white laundry, each a little paler than the last. One red sock did it
all, and you can track it down with a pencil. A second plate reveals its route, and the sock itself.

    stet build                                  # builds tmp/main
    tmp/main 7 > puzzle.svg                     # plate I, for seed 7
    tmp/main 7 --answer --out answer.svg        # plate II

The seed is any 64-bit whole number. Both plates are A3 landscape, and the sock is life size when
they're printed at full size. The exit code is 2 for a wrong command line, and 1 if a plate can't be
saved.

## How to play
1. Order the specimens from shocking rose to faintest blush, by color or by their specks.
2. Each load shared one basket or table with the next one paler, and the sock changed loads there.
   Join those seven places on the map.
3. The sock won't settle in a habitat where it changed loads. That leaves one, with one hiding place.

## What's proved
- In every migration, each load shares exactly one basket or table with the next, the earlier load
  after its wash and the later before its own. The sock changes loads there.
- Striking off those places leaves exactly one, which is the migration's roost.
- Each shade is at least 15 levels of 255 lighter in gray than the one before, and has at least a
  quarter fewer specks. None is white or unspeckled.

The first two hold because the rules are checked on every call: the program invents loads until some
pass that check. That it always finds some is only tested.

## What's only tested
- That the plates show the migration faithfully. For 153 seeds, test/solve.py solves plate I from its
  printed specks, notes and borders, and compares plate II with that. It also measures the sock.
- That the shades are needed: without them, the notes fit at least three hiding places. This is
  checked on every call too.
- That specimen numbers don't follow the shades, and that each basket or table is the answer about
  as often.
- That each habitat holds one basket or table and one hiding place, clear of its borders.
- That a seed always gives the same plates.

## Where things are
In src/, clues.stet and shades.stet have the rules. survey.stet turns a seed into a migration
(inventing), its specimens and a floor plan. puzzle_plate.stet and answer_plate.stet draw those, with
the other modules as their pens.
