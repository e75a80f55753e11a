# Notes

## Open questions about the spec
- **How does the migration name a hiding place?** The spec doesn't say. If the sock just lay beside
  its last load, the palest specimen would give it away and nobody would need a pencil. So the sock
  is shy: each basket and table stands in a habitat with one hiding place, and the sock roosts in
  the only habitat where it never changed loads. Plate I says so.
- **When have two loads "really met"?** Here, when they used the same basket or table, the earlier
  one after its wash and the later one before its own. So each load is sorted at its table before
  the wash and folded there after it, and its notes say both. They give no times, since those would
  give away the order of the washes.
- **Must the plates work without Times?** The lettering is laid out for Times, or a face with its
  widths, which the viewer has to supply. In a wider one, such as DejaVu Serif, the three columns of
  instructions run into each other and some remarks run off the sheet. The cure is to embed a font,
  or to stretch each line to a set width, and either would change the lettering for everyone.
- **Should plate II's arrows visit every machine?** They join the crossings, from the first washer
  to the last dryer. The machines in between are in its table, and each washer's porthole shows the
  shade of its wash. Visiting them all would take over twice as many arrows on a crowded map.

## Rules that must always hold
1. The clues lead to exactly one hiding place, and it's the one that the second plate shows.
2. The sock changes loads only at a basket or table that both loads used, and I'm never left to
   choose between two.
3. Each wash is visibly paler than the last, and I can still order them on a gray printout.
4. The first plate doesn't give the answer away: I have to order the specimens to get it.
5. Everything that a note names is on the map, where I can read it and tell its habitat.
6. A seed always gives the same two plates, so I can print the answer later.
7. The sock on the second plate is life size.

## Other rules that a user would notice
- Every pink is the sock's, and every load has a washer to itself. Dryers are shared, but the sock
  never changes loads in one.
- The soap machine is on every map, against the back wall. The other seven hiding places vary.
- Arrows and their numbers keep off the name of each basket and table, the number of each machine,
  and the other arrows' numbers. They may cross a picture or another caption. If a map ever leaves
  no such way, plate II is still drawn, with the overlap.
- A new release may mend how a plate is drawn. It keeps each seed's specimens, map and roost, so its
  plate II still answers an old plate I.
- `--out` replaces a file that's already there, and doesn't make a missing folder.
