// Draws a specimen with its names and notes.
import markup
import ./clues
import ./garments
import ./geometry { point }
import ./ink { label }
import ./specimens { Specimen }
import ./stipple
import ./survey

pub const width = 336.0
pub const height = 274.0

const remark_size = 14.5

// The origin is the card's top left corner.
pub fn draw(specimen: Specimen) -> Html {
  parts = [
    label(point(0.0, 28.0), "{specimen.number}.", 25.0, :bold),
    label(point(28.0, 27.0), specimen.latin_name, 20.0, :italic),
    label(point(28.0, 46.0), specimen.common_name(), 14.5),
    ink.placed(point(4.0, 59.0), [garments.draw(specimen.garment, specimen.shade)]),
    stipple.quadrat(point(186.0, 66.0), specimen.shade),
    label(point(236.0, 83.0), "1 cm² of the cloth,", 13.0, :italic),
    label(point(236.0, 98.0), "with its specks", 13.0, :italic),
    notes(specimen.load),
    ink.paragraph(point(0.0, 240.0), specimen.remark, width, remark_size, :italic),
  ]
  "<g class='specimen'>\n{parts}</g>\n"
}

// The notes are in the order of events, so a table is there twice: the sock can join a load at the
// sorting, and leave it at the folding. The places where loads can meet are in bold, since a reader
// compares those.
fn notes(load: clues.Load) -> Html {
  rows: List<(Text, Text, ink.Face)> = [
    ("Came in", load.came_in.title(), :bold),
    ("Sorted at", load.folded_at.title(), :bold),
    ("Washed in", "Washer {load.washer}", :roman),
    ("Dried in", "Dryer {load.dryer}", :roman),
    ("Folded at", load.folded_at.title(), :bold),
    ("Left in", load.left_in.title(), :bold),
  ]
  var parts = List<Html>()
  for i, (event, place, face) in rows {
    at = point(186.0, 126.0 + 18.0 * F64(i))
    parts.push(label(at, event, 15.0, :italic))
    parts.push(label(at.moved(74.0, 0.0), place, 15.5, face))
  }

  Html.join(parts)
}

test "every remark fits on the two lines at the foot of a card" {
  for remark in specimens.remarks_on(each(specimens.Garment.all)) {
    expect ink.wrap(remark, width, remark_size, :italic).size <= 2
  }
}

test "a load that gained the sock at a table was there before its wash, by its own notes" {
  surveyed = survey.of_seed(7)
  expect surveyed.migration.crossings[3] == :table_z

  dyed = specimens.in_wash_order(surveyed.specimens)[4]
  expect draw(dyed).text().cut_text(">Washed in<").0.contains(">Table Z<")
}
