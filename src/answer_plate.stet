// Plate II, the answer.
import markup
import ./blotting { Level }
import ./clues { Migration }
import ./evidence { Entry, Evidence }
import ./floor_plan { Cover }
import ./geometry { point }
import ./ink { label }
import ./layouts { AnswerLayout }
import ./map
import ./papers { Paper }
import ./route_drawing
import ./sock
import ./specimens { Specimen }
import ./survey { Survey }
import ./titles { Title }

pub fn draw(survey: Survey, level: Level, printed: Evidence, paper: Paper) -> Text {
  Survey { seed, migration, plan, .. } = survey
  washed = specimens.in_wash_order(survey.specimens)
  roost = survey.roost()
  layout = layouts.on(paper).answer
  title = Title { numeral: "II", seed, level }
  ink.sheet(title.of_file(), paper, [
    title.survey_line(layout.heading[0]),
    label(layout.heading[1], roost.cover.title, layout.title_size, :capitals, :middle),
    label(
      layout.heading[2],
      "The sock never changed loads at {roost.place.title()}, and so it settled in {roost.name}.",
      20.0,
      :italic,
      :middle,
    ),
    ink.placed(layout.map, [map.draw(plan, seed), route_drawing.draw(plan, migration, washed)]),
    ink.placed(layout.itinerary, [itinerary(migration, washed, layout)]),
    portrait(survey.variety, roost.cover, paper),
    restorations(printed.blots(), washed, layout),
  ])
}

// The sock itself, with its description in the space above its foot and a ruler below.
fn portrait(variety: sock.Variety, cover: Cover, paper: Paper) -> Html {
  layout = layouts.on(paper).answer
  description = "Adult, somewhat shrunk; {sock.foot_length().to_fixed(0)} mm from heel to toe. "
    + "Known by {variety.mark}. Solitary, though it cannot always have been. Feeds on warm water "
    + "and other people’s afternoons. Voice, none; that of the customers carries well."
  Html.join([
    label(layout.species, "Soccus ruber {variety.epithet}", 34.0, :italic, :middle),
    label(layout.species.moved(0.0, 29.0), "The Red Sock, life size", 14.0, :capitals, :middle),
    ink.paragraph(
      layout.description, description, layout.description_width, layout.description_size,
    ),
    ink.placed(layout.sock, [sock.draw(variety, paper)]),
    ink.placed(layout.ruler, [ruler(paper)]),
    label(layout.finding, "Taken alive {cover.title.lower_ascii()}.", 18.0, :roman, :middle),
    label(layout.finding.moved(0.0, 25.0), cover.finding, 18.0, :italic, :middle),
  ])
}

// What was under each blot, in the order of plate I's cards. It goes below the sock's description.
fn restorations(blots: [Entry], washed: [Specimen], layout: AnswerLayout) -> Html {
  if blots.is_empty() { return "" }

  at = layout.restorations
  var parts = List.filled(1, label(at, "The blots, restored", 14.0, :capitals))
  for i, blot in blots.sorted_by(blot => washed[blot.wash].number) {
    specimen = washed[blot.wash]
    line = blot.statement(specimen, blot.topic.of(specimen.load))
    parts.push(label(at.moved(0.0, 26.0 + 21.0 * F64(i)), line, layout.list_size))
  }

  "<g class='restored'>\n{parts}</g>\n"
}

// Ten centimetres, so that a reader can check the printout.
fn ruler(paper: Paper) -> Html {
  cm = paper.units_per_cm().round_to(2)
  var filled = ""
  for mark in 0..10 by 2 {
    filled.add("M{(F64(mark) * cm).round_to(2)} 0h{cm}v7h-{cm}z")
  }

  Html.join([
    "<rect class='ruler' width='{(10.0 * cm).round_to(2)}' height='7' stroke-width='0.8'/>\n",
    ink.shape(filled, ink.black, 0.0),
    label(
      point(5.0 * cm, 26.0),
      "10 cm, when printed on {paper.title} at full size",
      14.0,
      :italic,
      :middle,
    ),
  ])
}

// A table with a row for each wash.
fn itinerary(migration: Migration, washed: [Specimen], layout: AnswerLayout) -> Html {
  grid = layout.grid
  var parts =
    List.filled(1, ink.stroke("M0 0h{grid.width}M0 3h{grid.width}M0 {grid.rule}h{grid.width}", 0.5))
  for i, title in ["Shade", "Travelling with", "Washed", "Dried", "And then"] {
    parts.push(label(grid.cells[i].moved(0.0, grid.headings), title, 12.5, :capitals))
  }

  for wash, specimen in washed {
    y = grid.first_row + grid.row_height * F64(wash)
    next = if migration.crossings.get(wash) is some(place) {
      "changed loads at {place.title()}"
    } else {
      "slipped out, and went to roost"
    }

    cells = [
      Text(specimen.shade.title),
      specimen.common_name(),
      "Washer {specimen.load.washer}",
      "Dryer {specimen.load.dryer}",
      next,
    ]
    parts.push(route_drawing.badge(point(20.0, y - 5.5), specimen))
    for i, cell in cells {
      face: ink.Face = if i == 0 { :italic } else { :roman }
      parts.push(label(grid.cells[i].moved(0.0, y), cell, layout.list_size, face))
    }
  }

  legend = "Each arrow on the map is a ride in the load whose number it bears. The dotted one was made on foot."
  parts.push(label(grid.legend, legend, 14.5, :italic, :middle))
  "<g class='itinerary'>\n{parts}</g>\n"
}

test "the plate names the roost, and lists the crossings in order" {
  surveyed = survey.of_seed(each(0..5))
  level = each(Level.all)
  plate = draw(surveyed, level, blotting.blot(surveyed, level), each(Paper.all))
  roost = surveyed.plan.habitat_of(surveyed.migration.roost)
  expect plate.contains(">{roost.cover.title.upper_ascii()}<")

  listed = plate.split_text(">changed loads at ").map(rest => Text(rest.cut('<').0))
  expect listed[1..] == surveyed.migration.crossings.map(place => place.title())
}

test "the plate names a harder level, and restores each of its blots" {
  surveyed = survey.of_seed(2027)
  plate = draw(surveyed, :hard, blotting.blot(surveyed, :hard), each(Paper.all))
  expect plate.contains(">PLATE II · SURVEY NO. 2027 · HARD<")

  list = plate.cut_text("class='restored'").1 else panic("nothing is restored")
  expect list.count(">No. ") == 12
  expect list.contains(
    each(">No. 5 came in Basket D<", ">No. 2 used Table X<", ">No. 1 left in Basket D<")
  )
}

test "the ruler is ten centimetres on the paper that it names" {
  // A3 has 1188 units to 297 mm, and A4 to 210.
  (paper, title, units) = each((Paper.a3, "A3", "400"), (Paper.a4, "A4", "565.7"))
  drawn = ruler(paper).into_text()
  expect drawn.contains("class='ruler' width='{units}'") and drawn.contains("on {title} at full")
}
