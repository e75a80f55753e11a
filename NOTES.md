# Notes

## Open questions about the spec
None.

## Rules that must always hold
1. The clues lead to exactly one hiding place, and it's the one that the second plate shows.
2. The sock changes loads only at a basket or table that both loads used, and I'm never left to
   choose between two.
3. Each wash is visibly paler than the last, and I can still order them on a gray printout.
4. The first plate doesn't give the answer away: I have to order the specimens to get it.
5. Everything that a note names is on the map, where I can read it and tell its habitat.
6. A seed always gives the same two plates, so I can print the answer later. A new release may mend
   how they're drawn, but every seed keeps its specimens, map and roost, so a new plate II answers a
   plate I that I've already printed.
7. The sock on the second plate is life size.
8. I can read every word on both plates, in color or in gray, with or without Times.

## Other rules that a user would notice
- The roost is the one habitat where the sock never changed loads. Each basket and table stands in a
  habitat with one hiding place. Plate I gives this rule.
- Loads meet at a shared basket or table, the earlier one after its wash and the later one before
  its own. So the notes have "Sorted at" as well as "Folded at". They give no times, since those
  would give away the order of the washes.
- Plate II's arrows join the crossings, from the first washer to the last dryer, and needn't visit
  every machine. The others are in its table, and each washer's porthole shows the shade of its wash.
- In Times or in DejaVu Serif, no lettering overlaps other lettering, or leaves its column, its card
  or the frame. Words stay text, and each plate stays one file.
- Every pink is the sock's, and every load has a washer to itself. Dryers are shared, but the sock
  never changes loads in one.
- The soap machine is on every map, against the back wall. The other seven hiding places vary.
- No word or number on the map is struck through or covered, in either face. The arrows go around
  them all, though they may cross a picture.
- `--out` replaces a file that's already there, and doesn't make a missing folder.
