# Reviews

## 2027-01-07, after `--paper`
**No bug found.**

### What was tried
- Solved about 10,900 new seeds from their plates with test/solve.py's checks, most of them on A4,
  and half from the whole 64-bit range. About 1,100 went through test/blots.py's checks as well.
- Asked for the hints of 135,000 more seeds at medium or hard, and drew both hard A4 plates of
  24,000. None failed, and the slowest run took 0.14 s.
- Measured the tags on plate II for 73,000 seeds. Each touches its own arrow, and no other.
- Had Chromium draw the A4 plates that have the longest names, headings and remarks on the roost,
  in gray and in both faces, and measured the lettering of 120 more seeds.
- Gave `--paper` twice, empty, in capitals and before other options, and tried odd seeds. Pointed
  `--out` at links, a pipe, a folder and a full device, and at one file from six runs at once.

### For the owner to decide
1. **A browser can shrink a plate and split it over two sheets, even at 100%.** Open either plate of
   `2027 --level hard --paper a4` in Chromium, and print it to PDF on A4 at 100%:

   | Settings | What comes out |
   |-|-|
   | Landscape, no margins | One sheet at full size, as it should be |
   | Landscape, 1 cm margins | 93% of full size, with the foot of the frame on a second sheet |
   | Portrait, 1 cm margins | One sheet, at 67% |

   The 165 mm sock is then 154 or 110 mm long. The file gives its size as the ticket asks, so this
   isn't counted as a bug. But README.md says only to print at full size, and a reader who does can
   still get either of the last two. Should that just work, or is it enough to tell the reader to
   choose landscape and no margins? No real printer was tried.
2. **A viewer that has no Times and ignores `textLength` spoils plate I.** README.md names this gap.
   To imitate one, that same plate I was set in DejaVu Serif with the attribute removed. The
   instructions overprint, the census runs together, and all three sightings run off the sheet,
   taking their "does" or "does not" with them. Do such viewers have to work?

### For whoever next widens the tests
test/solve.py wants a millimetre of A3 between a tag and the middle of any other arrow. Seven of
those 10,900 seeds leave less, on either paper. The closest is -7422982538029278823, at tag No. 2.
The two don't touch, so README.md's rule holds.

## 2027-01-07, a second look
**No bug found,** and no new question. The two above still stand.

### What was tried
- **Plates printed by older releases.** Built the first release (b3d754d), the last before the levels
  (a83e11e) and the last before `--paper` (8c6f579), and compared 1,500 seeds with today's, half of
  them from the whole 64-bit range. Specimens, map and roost match the first two. Both A3 plates and
  the hints match the third byte for byte, at a level picked at random for each seed.
- **A seed that can't be blotted.** A scratch caller counted the tries for a million more seeds, at
  medium and at hard. None panicked or needed over 1,500 tries, which would take about 0.2 s.
- **Plate II's arrows, rather than its tags.** Searched 80,000 more routes for an arrow near a word,
  a long break, a stub, or two arrows that run together. All that it flagged pass test/solve.py's
  checks. In four seeds, such as 1020703, two arrows run together for a short way. That one can
  still be followed, and no rule forbids it.
- **Guessing without the shades.** Over 4,000 easy plates, the least used basket or table is the
  answer one time in five, against one in eight by chance. That doesn't give it away.
- **A black-and-white laser printer.** In an imitation of its halftone at 600 dots to the inch, the
  specks of the three darkest shades on A4 can still be counted. No real printer was tried.
- **Saving and hints.** A save that runs out of room exits with 1 and keeps the old file, and a
  closed or full standard output exits with 1. Also tried a 254-letter name, one that isn't UTF-8,
  `--out -`, `--out /dev/stdout` into a log, a private file, and negative and huge hint counts.
