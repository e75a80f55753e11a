// The foot of plate I: how to track the sock, and a scale of shades to pencil the trail on. It's
// the same for every seed.
import markup
import ./geometry { point }
import ./ink { label, stroke }
import ./shades { Shade }
import ./stipple

const width = 860.0
const column_width = 270.0
const text_size = 15.0

const steps: List<(Text, Text)> = [
  (
    "Order the specimens",
    "All eight were white, and each is from a different load. One red sock has been through them "
      + "all, bleeding a little less with every wash. Match each to the scale below, by its pink "
      + "or by its specks, and write its number in the box.",
  ),
  (
    "Trace the migration",
    "Each load shared just one basket or table with the next one paler, and there the sock crossed "
      + "over. (It never crosses inside a machine.) Write the seven letters in the rings, and "
      + "join those places on the map with a pencil.",
  ),
  (
    "Name the roost",
    "The sock is shy, and will not settle in a habitat where it has changed loads, though it may "
      + "pass through any. That leaves one of the eight undisturbed. It is in the hiding place "
      + "there now. Approach quietly, in slippers.",
  ),
]

// The origin is the top left corner.
pub fn draw() -> Html {
  var parts = List.filled(1, stroke("M0 0h{width}M0 3h{width}", 0.5))
  for i, (title, instruction) in steps {
    at = point(F64(i) * (width - column_width) / 2.0, 27.0)
    parts.push(label(at, title, 14.0, :capitals))
    parts.push(ink.paragraph(at.moved(0.0, 22.0), instruction, column_width, text_size))
  }

  parts.push(ink.placed(point(0.0, 180.0), [scale()]))
  parts.push(label(point(150.0, 312.0), "The sock now roosts", 18.0, :italic))
  parts.push("<path d='M306 313h400' stroke-dasharray='0.1 5' stroke-width='1.2'/>\n")
  Html.join(parts)
}

// Each shade has a box for a specimen's number, with a ring on the way to the next for a crossing.
fn scale() -> Html {
  pitch = width / F64(Shade.all.size)
  var parts = List<Html>()
  for i, shade in Shade.all {
    x = pitch * (F64(i) + 0.5)
    parts.push(label(point(x, 0.0), shade.title, 14.0, :italic, :middle))
    parts.push(stipple.quadrat(point(x - 20.0, 9.0), shade))
    parts.push(ink.shape("M{x - 20.0} 55h40v38h-40z", "#ffffff", 0.9))
    parts.push(label(point(x - 17.0, 65.0), "No.", 9.0, :italic))
    if i > 0 {
      ring = x - pitch / 2.0
      parts.push(stroke("M{x - pitch + 23.0} 74H{x - 23.0}m-5-3l5 3l-5 3", 0.8))
      parts.push(ink.shape("M{ring - 16.0} 74a16 16 0 1 0 32 0a16 16 0 1 0-32 0", "#ffffff", 0.9))
    }
  }

  Html.join(parts)
}

test "the instructions fit above the scale" {
  for (_, instruction) in steps {
    expect ink.wrap(instruction, column_width, text_size, :roman).size <= 6
  }
}

test "the scale has a square of each shade" {
  expect scale().text().count("fill='{each(Shade.all).color()}'") == 1
}

test "each square on the scale comes with its own name, from the first wash to the last" {
  cells = scale().text().split_text("<g class='quadrat'").map(cell => Text(cell))
  for i, shade in Shade.all {
    expect cells[i].contains(">{shade.title}<") and cells[i + 1].contains("fill='{shade.color()}'")
  }
}
