// Draws a specimen with its names and notes.
import markup
import math { tau }
import random
import ./evidence { Evidence, Notes, Topic }
import ./garments
import ./geometry { Point, jitter, point }
import ./ink { label }
import ./layouts
import ./papers { Paper }
import ./specimens { Specimen }
import ./stipple
import ./survey

pub const width = 336.0
pub const height = 274.0

const remark_size = 14.5
const note_size = 15.5

// The origin is the card's top left corner. Its baskets and tables come from `printed`, and never
// from the specimen's load, which has the blotted letters too.
pub fn draw(specimen: Specimen, printed: Evidence, paper: Paper) -> Html {
  wash = Int(specimen.shade)
  parts = [
    label(point(0.0, 28.0), "{specimen.number}.", 25.0, :bold),
    label(point(28.0, 27.0), specimen.latin_name, 20.0, :italic),
    label(point(28.0, 46.0), specimen.common_name(), 14.5),
    ink.placed(point(4.0, 59.0), [garments.draw(specimen.garment, specimen.shade, paper)]),
    stipple.quadrat(layouts.on(paper).card_square, specimen.shade, paper),
    label(point(236.0, 83.0), "1 cm² of the cloth,", 13.0, :italic),
    label(point(236.0, 98.0), "with its specks", 13.0, :italic),
    notes(specimen, printed.notes[wash]),
    if printed.sightings.first_where(each => each.blot.wash == wash) is some(sighting) {
      footnote("Sighting: {sighting.sentence(specimen)}", :bold)
    } else {
      footnote(specimen.remark, :italic)
    },
  ]
  "<g class='specimen'>\n{parts}</g>\n"
}

fn footnote(words: Str, face: ink.Face) -> Html {
  ink.paragraph(point(0.0, 240.0), words, width, remark_size, face)
}

type Whereabouts = place(Topic) | machine(Text)

// The notes are in the order of events, so a table is there twice: the sock can join a load at the
// sorting, and leave it at the folding. The places where loads can meet are in bold, since a reader
// compares those.
fn notes(specimen: Specimen, legible: Notes) -> Html {
  rows: List<(Text, Whereabouts)> = [
    ("Came in", :place(:came_in)),
    ("Sorted at", :place(:folded_at)),
    ("Washed in", :machine("Washer {specimen.load.washer}")),
    ("Dried in", :machine("Dryer {specimen.load.dryer}")),
    ("Folded at", :place(:folded_at)),
    ("Left in", :place(:left_in)),
  ]
  var parts = List<Html>()
  for i, (event, whereabouts) in rows {
    at = point(186.0, 126.0 + 18.0 * F64(i))
    parts.push(label(at, event, 15.0, :italic))
    beside = at.moved(74.0, 0.0)
    parts.push(match whereabouts {
      :machine(name) => label(beside, name, note_size)
      :place(topic) => if legible.on(topic) is some(place) {
        label(beside, place.title(), note_size, :bold)
      } else {
        blotted(beside, topic, specimen.number * rows.size + i)
      }
    })
  }

  Html.join(parts)
}

// A note with a blot for its letter, and a box to pencil the letter in. The blot's shape comes from
// `line`, which only says where it is on the plate.
fn blotted(at: Point, topic: Topic, line: Int) -> Html {
  kind = topic.kind.title
  center = at.moved(ink.text_width(kind, note_size, :bold) + 8.5, -5.0)
  var rng = random.new(line), edge = List<Point>()
  for i in 0..14 {
    reach = (if i % 2 == 0 { 7.0 } else { 5.0 }) + jitter(edit rng, 1.4)
    angle = tau * F64(i) / 14.0
    edge.push(center.moved(0.92 * reach * angle.cos(), 1.15 * reach * angle.sin()))
  }

  box = at.moved(62.0, -13.5)
  """
    {label(at, kind, note_size, :bold)}<path class='blot' d='{ink.ring(edge)}' fill='{ink.black}' stroke='none'/>
    <rect class='blank' x='{box.x}' y='{box.y}' width='19' height='17' fill='#ffffff' stroke-width='0.7'/>

    """
}

test "every remark fits on the two lines at the foot of a card" {
  for remark in specimens.remarks_on(each(specimens.Garment.all)) {
    expect ink.wrap(remark, width, remark_size, :italic).size <= 2
  }
}

test "a load that gained the sock at a table was there before its wash, by its own notes" {
  surveyed = survey.of_seed(7)
  expect surveyed.migration.crossings[3] == :table_z

  dyed = specimens.in_wash_order(surveyed.specimens)[4]
  printed = evidence.unblotted(surveyed.migration.loads)
  expect draw(dyed, printed, each(Paper.all)).text().cut_text(">Washed in<").0.contains(">Table Z<")
}

test "a blotted table is blotted on both its lines, and its letter is nowhere on the card" {
  surveyed = survey.of_seed(7)
  specimen = surveyed.specimens[0]
  var printed = evidence.unblotted(surveyed.migration.loads)
  printed.write(evidence.Entry { wash: Int(specimen.shade), topic: :folded_at }, none)
  card = draw(specimen, printed, each(Paper.all)).into_text()
  expect card.count(">Table<") == 2 and not card.contains(">Table ")
  expect card.count("class='blot'") == 2 and card.count("class='blank'") == 2
}
