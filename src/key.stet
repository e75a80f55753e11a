// The foot of plate I: how to track the sock, and a scale of shades to pencil the trail on. Where
// notes are blotted, it has more rules, and the census.
import markup
import ./clues { Place }
import ./evidence { Census, Evidence }
import ./geometry { point }
import ./ink { label, stroke }
import ./layouts { ScaleLayout }
import ./papers { Paper }
import ./shades { Shade }
import ./stipple

const width = 860.0

// The last four are baselines, measured down from the top of the key.
data Layout {
  column_width: F64,
  text_size: F64,
  heading: F64,
  first_line: F64,
  shade_names: F64,
  last_line: F64,
}

const easy_layout = Layout {
  column_width: 270.0,
  text_size: 15.0,
  heading: 27.0,
  first_line: 49.0,
  shade_names: 180.0,
  last_line: 312.0,
}

// Blotted notes need a fourth column of instructions, and a line for the census.
const blotted_layout = Layout {
  column_width: 204.0,
  text_size: 13.5,
  heading: 21.0,
  first_line: 39.0,
  shade_names: 210.0,
  last_line: 328.0,
}

// One column of the instructions.
data Step { title: Text, words: Text }

const order_step = Step {
  title: "Order the specimens",
  words: "All eight were white, and each is from a different load. One red sock has been through "
    + "them all, bleeding a little less with every wash. Match each to the scale below, by its "
    + "pink or by its specks, and write its number in the box.",
}

const easy_trace_step = Step {
  title: "Trace the migration",
  words: "Each load shared just one basket or table with the next one paler, and there the sock "
    + "crossed over. (It never crosses inside a machine.) Write the seven letters in the rings, "
    + "and join those places on the map with a pencil.",
}

// This has more of the rules, since a reader needs them all for the blots.
const blotted_trace_step = Step {
  ..easy_trace_step,
  words: "Each load shared just one basket or table with the next one paler, and there the sock "
    + "crossed over. Loads meet after the earlier one’s wash and before the later one’s, never "
    + "inside a machine. The sock never changes loads twice at one place. Write the letters "
    + "in the rings.",
}

fn restore_step(has_sightings: Bool) -> Step {
  sightings = if has_sightings { " Each sighting is true." } else { "" }
  Step {
    title: "Restore the blots",
    words: "Each blot hides one letter. A load is sorted and folded at one table. No load leaves "
      + "in the basket it came in. The census says how many of the eight loads used each place, "
      + "blotted or not.{sightings} Never guess: at some blot, every letter but one breaks a rule "
      + "or a clue.",
  }
}

const roost_step = Step {
  title: "Name the roost",
  words: "The sock is shy, and will not settle in a habitat where it has changed loads, though it "
    + "may pass through any. That leaves one of the eight undisturbed. It is in the hiding place "
    + "there now. Approach quietly, in slippers.",
}

const easy_steps: List<Step> = [order_step, easy_trace_step, roost_step]

fn blotted_steps(has_sightings: Bool) -> List<Step> {
  [order_step, blotted_trace_step, restore_step(has_sightings), roost_step]
}

// The origin is the top left corner.
pub fn draw(printed: Evidence, paper: Paper) -> Html {
  census = printed.census
    else return Html.join([instructions(easy_steps, easy_layout), worksheet(easy_layout, paper)])

  Html.join([
    instructions(blotted_steps(not printed.sightings.is_empty()), blotted_layout),
    ink.placed(point(0.0, 184.0), [figures(census)]),
    worksheet(blotted_layout, paper),
  ])
}

// A column for each step, under a double rule.
fn instructions(steps: [Step], layout: Layout) -> Html {
  Layout { column_width, text_size, .. } = layout
  var parts = List.filled(1, stroke("M0 0h{width}M0 3h{width}", 0.5))
  for i, step in steps {
    x = F64(i) * (width - column_width) / F64(steps.size - 1)
    parts.push(label(point(x, layout.heading), step.title, text_size - 1.0, :capitals))
    parts.push(ink.paragraph(point(x, layout.first_line), step.words, column_width, text_size))
  }

  Html.join(parts)
}

// What the reader fills in: the scale, and a line for the answer.
fn worksheet(layout: Layout, paper: Paper) -> Html {
  Html.join([
    ink.placed(point(0.0, layout.shade_names), [scale(paper)]),
    label(point(150.0, layout.last_line), "The sock now roosts", 18.0, :italic),
    "<path d='M306 {layout.last_line + 1.0}h400' stroke-dasharray='0.1 5' stroke-width='1.2'/>\n",
  ])
}

// One line between two rules, with its baseline at the origin.
fn figures(census: Census) -> Html {
  var parts = List.filled(1, stroke("M0-17h{width}M0 8h{width}", 0.5))
  parts.push(label(point(0.0, 0.0), "Census of loads", 12.5, :capitals))
  for i, place in Place.all {
    at = point(152.0 + 91.0 * F64(i), 0.0)
    parts.push(label(at, "{place.title()}: {census.at(place)}", 14.5, :bold))
  }

  "<g class='census'>\n{parts}</g>\n"
}

// Each shade has a box for a specimen's number, with a ring on the way to the next for a crossing.
fn scale(paper: Paper) -> Html {
  ScaleLayout { square_top, box_top, box_height, prompt_size } = layouts.on(paper).scale
  middle = box_top + box_height / 2.0
  pitch = width / F64(Shade.all.size)
  var parts = List<Html>()
  for i, shade in Shade.all {
    x = pitch * (F64(i) + 0.5)
    parts.push(label(point(x, 0.0), shade.title, 14.0, :italic, :middle))
    parts.push(stipple.quadrat(point(x - paper.units_per_cm() / 2.0, square_top), shade, paper))
    parts.push(ink.shape("M{x - 20.0} {box_top}h40v{box_height}h-40z", "#ffffff", 0.9))
    parts.push(label(point(x - 17.0, box_top + 10.0), "No.", prompt_size, :italic))
    if i > 0 {
      ring = x - pitch / 2.0
      parts.push(stroke("M{x - pitch + 23.0} {middle}H{x - 23.0}m-5-3l5 3l-5 3", 0.8))
      parts.push(
        ink.shape("M{ring - 16.0} {middle}a16 16 0 1 0 32 0a16 16 0 1 0-32 0", "#ffffff", 0.9)
      )
    }
  }

  Html.join(parts)
}

test "the instructions fit above the scale" {
  for step in easy_steps {
    expect ink.wrap(step.words, easy_layout.column_width, easy_layout.text_size, :roman).size <= 6
  }
}

test "the instructions for blotted notes fit above the census" {
  for step in blotted_steps(each(false, true)) {
    expect ink.wrap(step.words, blotted_layout.column_width, blotted_layout.text_size, :roman).size
      <= 8
  }
}

test "the scale has a square of each shade" {
  expect scale(each(Paper.all)).text().count("fill='{each(Shade.all).color()}'") == 1
}

test "each square on the scale comes with its own name, from the first wash to the last" {
  cells = scale(each(Paper.all)).text().split_text("<g class='quadrat'").map(cell => Text(cell))
  for i, shade in Shade.all {
    expect cells[i].contains(">{shade.title}<") and cells[i + 1].contains("fill='{shade.color()}'")
  }
}
