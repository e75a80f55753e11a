# Notes

## Rules that must always hold
1. At every level and on either paper, plate I alone leads me, without guessing, to exactly one
   letter for each blot and one hiding place, and plate II shows those. I never have to argue that a
   census figure can't be reached: a letter fails "at once" only if, with it written in, the known
   letters themselves break a rule, leave two neighbors no way to meet, go against a sighting, or
   put a place over its census figure.
2. The sock changes loads only at a basket or table that both loads used, and I'm never left to
   choose between two.
3. Each wash is visibly paler than the last, and I can count each specimen's specks and order them
   on a gray printout. Its square centimetre stands clear of its garment's picture, on either paper.
4. The first plate doesn't give the answer away: I have to order the specimens to get it.
5. I can read every word on both plates, in color or in gray, with or without Times, unless a viewer
   both lacks Times and ignores the widths given for the lettering. Everything that a note names is
   on the map, where I can tell its habitat.
6. A seed, level and paper always give the same two plates, so I can print the answer later. A new
   release may mend how they're drawn, but every seed keeps its specimens, map and roost, which are
   the same at every level, and a seed and level keep their blots and clues, on either paper. So a
   new plate II, and later hints, fit a plate I that I've already printed.
7. Printed from Chromium on its own paper at 100%, a plate is one whole landscape sheet, with nothing
   stretched, cut off or left out. It's at its full size to within 1 mm, so the sock is life size on
   either paper. That's so whether I choose landscape or portrait, and no margins or 1 cm, though
   Custom margins make the page larger. On A4, all but the background stays at least 4 mm from the
   edges.
8. Every census figure, sighting and hint is true.
9. On every seed's plate II, a tag is at least 1 mm from any other arrow's line or head on A3, and
   the same in proportion on A4. That's measured from the tag's edge to the middle of the line, and
   to the outline of the head.

## Other rules that a user would notice
- A load is sorted and folded at one table, so the notes have "Sorted at" as well as "Folded at".
  They give no times, since those would give away the order of the washes.
- Every pink is the sock's. Dryers are shared, but the sock never changes loads in one.
- The soap machine is against the back wall, and the other seven hiding places vary.
- No specimen has all three entries blotted, and a blotted table is blotted on both its lines. A blot
  has a box beside it to pencil in, and neither its look nor the file's text tells its letter.
- What neighbors visibly share leaves at least four habitats at medium, and six at hard. More than
  one filling fits without the census, and at hard without the sightings.
- Hard's three sightings are of blots on three different specimens, and each takes the place of its
  specimen's remark. One says that a habitat does or doesn't touch a wall. North is the back wall,
  at the top of the map. A sighting rules out a letter that nothing else on the plate does at once,
  but alone it leaves at least two.
- Every seed has all three levels, each made within a second. A plate names its level unless it's easy.
- Where a letter fails in several ways, a hint gives one. Letters that fail alike go together.
- Plate II's arrows join the crossings, from the first washer to the last dryer, and needn't visit
  every machine. The others are in its table, and each washer's porthole shows the shade of its wash.
- An arrow that has no room for its tag bows out until it has.
- In Times or in DejaVu Serif, no lettering overlaps other lettering, or leaves its column, its card
  or the frame. No word or number on the map is struck through or covered: the arrows go around them
  all, though they may cross a picture.
- On A4, the map, the lettering and the boxes to pencil in are about 70% of their size on A3. What
  has a real size keeps it: the specks, each square centimetre of cloth, the sock and its ruler. To
  make room for the sock, plate II tilts it, has its heading below the map, and gives each wash two
  lines of the table.
