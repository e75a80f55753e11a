# Notes

## Open question
- **Is a larger page acceptable when I set Custom margins in Chromium's dialog?** Those overrule the
  file, and a plate that fills its paper can't also fit inside them. So the plate stays whole and at
  full size on one page, and the PDF's page grows by the margins: with 1 cm, A4 becomes 317 by 230 mm.
  The other choices are to shrink the plate, or to cut off its frame. The dialog's Default margins,
  which are 1 cm too, give a page of the plate's own size.

## Rules that must always hold
1. At every level and on either paper, plate I alone leads me, without guessing, to exactly one
   letter for each blot and one hiding place, and plate II shows those.
2. The sock changes loads only at a basket or table that both loads used, and I'm never left to
   choose between two.
3. Each wash is visibly paler than the last, and I can still count each specimen's specks and order
   them on a gray printout, on either paper.
4. The first plate doesn't give the answer away: I have to order the specimens to get it.
5. Everything that a note names is on the map, where I can read it and tell its habitat.
6. A seed, level and paper always give the same two plates, so I can print the answer later. A new
   release may mend how they're drawn, but every seed keeps its specimens, map and roost, which are
   the same at every level, and a seed and level keep their blots and clues. The paper changes none
   of those. So a new plate II, and later hints, fit a plate I that I've already printed.
7. The sock on the second plate is life size, on either paper.
8. I can read every word on both plates, in color or in gray, with or without Times. A viewer that
   both lacks Times and ignores the widths given for the lettering doesn't have to work.
9. Every census figure, sighting and hint is true.
10. I never have to argue that a census figure can't be reached. A letter breaks a rule or a clue
    "at once" only if, with it written in, the known letters themselves break a rule, leave two
    neighbors no way to meet, go against a sighting, or put a place over its census figure.
11. On A4, a plate is one sheet, with nothing stretched, cut off or left out. All but the background
    stays at least 4 mm from the edges.
12. Printed from Chromium on its own paper at 100%, a plate is one whole landscape sheet, at its full
    size to within 1 mm, so the sock is life size. That's so whether I choose landscape or portrait,
    and no margins or 1 cm. With Custom margins the page is larger, as the open question says.
13. On every seed's plate II, a tag is at least 1 mm from any other arrow's line or head on A3, and
    the same in proportion on A4. That's measured from the tag's edge to the middle of the line, and
    to the outline of the head.
14. Each specimen's square centimetre stands clear of its garment's picture, on either paper.

## Other rules that a user would notice
- The roost is the one habitat where the sock never changed loads. Each basket and table stands in a
  habitat with one hiding place. Plate I gives this rule.
- Loads meet at a shared basket or table, the earlier one after its wash and the later one before
  its own. So the notes have "Sorted at" as well as "Folded at". They give no times, since those
  would give away the order of the washes.
- Plate II's arrows join the crossings, from the first washer to the last dryer, and needn't visit
  every machine. The others are in its table, and each washer's porthole shows the shade of its wash.
- An arrow that has no room for its tag bows out until it has.
- No specimen has all three entries blotted, and a blotted table is blotted on both its lines. A blot
  has a box beside it to pencil in, and neither its look nor the file's text tells its letter.
- What neighbors visibly share leaves at least four habitats at medium, and six at hard. More than
  one filling fits without the census, and at hard without the sightings.
- Hard's three sightings are of blots on three different specimens, and each takes the place of its
  specimen's remark. One says that a habitat does or doesn't touch a wall. North is the back wall,
  at the top of the map. A sighting rules out a letter that nothing else on the plate does at once,
  but alone it leaves at least two.
- Every seed has all three levels, each made within a second. Easy's plate I doesn't name its level.
- Where a letter fails in several ways, a hint gives one. Letters that fail alike go together.
- In Times or in DejaVu Serif, no lettering overlaps other lettering, or leaves its column, its card
  or the frame. Words stay text, and each plate stays one file.
- Every pink is the sock's, and every load has a washer to itself. Dryers are shared, but the sock
  never changes loads in one.
- The soap machine is on every map, against the back wall. The other seven hiding places vary.
- No word or number on the map is struck through or covered, in either face. The arrows go around
  them all, though they may cross a picture.
- `--out` replaces a file that's already there, and doesn't make a missing folder.
- On A4, the map, the lettering and the boxes to pencil in are about 70% of their size on A3. What
  has a real size keeps it: the specks, each square centimetre of cloth, the sock and its ruler.
- To make room for the sock on A4, plate II tilts it, has its heading below the map, and gives each
  wash two lines of the table.
