// Plate II, the answer.
import markup
import ./blotting { Level }
import ./clues { Migration }
import ./evidence { Entry, Evidence }
import ./floor_plan { Cover }
import ./geometry { point }
import ./ink { label }
import ./map
import ./route
import ./sock
import ./specimens { Specimen }
import ./survey { Survey }

const middle = 490.0

pub fn draw(survey: Survey, level: Level, printed: Evidence) -> Text {
  Survey { seed, migration, plan, .. } = survey
  washed = specimens.in_wash_order(survey.specimens)
  roost = survey.roost()
  ink.sheet("Range of the Red Sock, survey {seed}{level.suffix(", ")}, plate II", :a3, [
    label(
      point(middle, 64.0),
      "Plate II · Survey No. {seed}{level.suffix(" · ")}",
      13.0,
      :capitals,
      :middle,
    ),
    label(point(middle, 110.0), roost.cover.title, 36.0, :capitals, :middle),
    label(
      point(middle, 139.0),
      "The sock never changed loads at {roost.place.title()}, and so it settled in {roost.name}.",
      20.0,
      :italic,
      :middle,
    ),
    ink.placed(point(70.0, 168.0), [map.draw(plan, seed), route.draw(plan, migration, washed)]),
    ink.placed(point(60.0, 815.0), [itinerary(migration, washed)]),
    portrait(survey.variety, roost.cover),
    restorations(printed.blots(), washed),
  ])
}

// The sock itself, with its description in the space above its foot and a ruler below.
fn portrait(variety: sock.Variety, cover: Cover) -> Html {
  description = "Adult, somewhat shrunk; {sock.foot_length().to_fixed(0)} mm from heel to toe. "
    + "Known by {variety.mark}. Solitary, though it cannot always have been. Feeds on warm water "
    + "and other people’s afternoons. Voice, none; that of the customers carries well."
  Html.join([
    label(point(1290.0, 92.0), "Soccus ruber {variety.epithet}", 34.0, :italic, :middle),
    label(point(1290.0, 121.0), "The Red Sock, life size", 14.0, :capitals, :middle),
    ink.paragraph(point(970.0, 200.0), description, 270.0, 18.0),
    ink.placed(point(950.0, 160.0), [sock.draw(variety)]),
    ink.placed(point(1090.0, 1040.0), [ruler()]),
    label(point(1290.0, 1108.0), "Taken alive {cover.title.lower_ascii()}.", 18.0, :roman, :middle),
    label(point(1290.0, 1133.0), cover.finding, 18.0, :italic, :middle),
  ])
}

// What was under each blot, in the order of plate I's cards. It goes below the sock's description.
fn restorations(blots: [Entry], washed: [Specimen]) -> Html {
  if blots.is_empty() { return "" }

  var parts = List.filled(1, label(point(970.0, 420.0), "The blots, restored", 14.0, :capitals))
  for i, blot in blots.sorted_by(blot => washed[blot.wash].number) {
    specimen = washed[blot.wash]
    line = blot.statement(specimen, blot.topic.of(specimen.load))
    parts.push(label(point(970.0, 446.0 + 21.0 * F64(i)), line, 16.0))
  }

  "<g class='restored'>\n{parts}</g>\n"
}

// Ten centimetres, so that a reader can check the printout.
fn ruler() -> Html {
  cm = geometry.units_per_cm
  var filled = ""
  for mark in 0..10 by 2 { filled.add("M{mark * cm} 0h{cm}v7h-{cm}z") }
  Html.join([
    "<rect class='ruler' width='{10 * cm}' height='7' stroke-width='0.8'/>\n",
    ink.shape(filled, ink.black, 0.0),
    label(
      point(F64(5 * cm), 26.0),
      "10 cm, when printed on A3 at full size",
      14.0,
      :italic,
      :middle,
    ),
  ])
}

// A table with a row for each wash.
fn itinerary(migration: Migration, washed: [Specimen]) -> Html {
  columns = [46.0, 170.0, 452.0, 556.0, 650.0]
  var parts = List.filled(1, ink.stroke("M0 0h860M0 3h860M0 35h860", 0.5))
  for i, title in ["Shade", "Travelling with", "Washed", "Dried", "And then"] {
    parts.push(label(point(columns[i], 24.0), title, 12.5, :capitals))
  }

  for wash, specimen in washed {
    y = 62.0 + 32.0 * F64(wash)
    next = if migration.crossings.get(wash) is some(place) {
      "changed loads at {place.title()}"
    } else {
      "slipped out, and went to roost"
    }

    cells = [
      Text(specimen.shade.title),
      specimen.common_name(),
      "Washer {specimen.load.washer}",
      "Dryer {specimen.load.dryer}",
      next,
    ]
    parts.push(route.badge(point(20.0, y - 5.5), specimen))
    for i, cell in cells {
      parts.push(label(point(columns[i], y), cell, 16.0, if i == 0 { :italic } else { :roman }))
    }
  }

  legend = "Each arrow on the map is a ride in the load whose number it bears. The dotted one was made on foot."
  parts.push(label(point(430.0, 318.0), legend, 14.5, :italic, :middle))
  "<g class='itinerary'>\n{parts}</g>\n"
}

test "the plate names the roost, and lists the crossings in order" {
  surveyed = survey.of_seed(each(0..5))
  level = each(Level.all)
  plate = draw(surveyed, level, blotting.blot(surveyed, level))
  roost = surveyed.plan.habitat_of(surveyed.migration.roost)
  expect plate.contains(">{roost.cover.title.upper_ascii()}<")

  listed = plate.split_text(">changed loads at ").map(rest => Text(rest.cut('<').0))
  expect listed[1..] == surveyed.migration.crossings.map(place => place.title())
}

test "the plate names a harder level, and restores each of its blots" {
  surveyed = survey.of_seed(2027)
  plate = draw(surveyed, :hard, blotting.blot(surveyed, :hard))
  expect plate.contains(">PLATE II · SURVEY NO. 2027 · HARD<")

  list = plate.cut_text("class='restored'").1 else panic("nothing is restored")
  expect list.count(">No. ") == 12
  expect list.contains(
    each(">No. 5 came in Basket D<", ">No. 2 used Table X<", ">No. 1 left in Basket D<")
  )
}
