// Plate I, the puzzle.
import markup
import ./blotting { Level }
import ./cards
import ./clues
import ./evidence { Evidence }
import ./geometry { point }
import ./ink { label }
import ./key
import ./map
import ./papers { Paper }
import ./specimens { Specimen }
import ./survey { Survey }
import ./titles { Title }

const middle = 840.0

pub fn draw(survey: Survey, level: Level, printed: Evidence, paper: Paper) -> Text {
  title = Title { numeral: "I", seed: survey.seed, level }

  // The migration is the answer, so nothing on this plate is drawn from it.
  ink.sheet(title.of_file(), paper, [
    heading(title, survey.launderette),
    specimen_columns(survey.specimens, printed, paper),
    ink.placed(point(420.0, 168.0), [map.draw(survey.plan, survey.seed)]),
    ink.placed(point(410.0, 815.0), [key.draw(printed, paper)]),
  ])
}

fn heading(title: Title, launderette: Str) -> Html {
  Html.join([
    title.survey_line(point(middle, 64.0)),
    label(point(middle, 110.0), "Range of the Red Sock", 42.0, :capitals, :middle),
    label(
      point(middle, 139.0),
      "as observed in the wetlands of {launderette}",
      20.0,
      :italic,
      :middle,
    ),
  ])
}

// Four specimens go down each side of the map.
fn specimen_columns(specimens: [Specimen], printed: Evidence, paper: Paper) -> Html {
  var parts = List<Html>()
  for i, specimen in specimens {
    corner = point(if i < 4 { 52.0 } else { 1292.0 }, 46.0 + cards.height * F64(i % 4))
    if i % 4 > 0 { parts.push(ink.stroke("M{corner}h{cards.width}", 0.5)) }
    parts.push(ink.placed(corner, [cards.draw(specimen, printed, paper)]))
  }

  Html.join(parts)
}

test "the plate shows nothing of the migration but what the specimens say" {
  honest = survey.of_seed(each(0..4))
  other = survey.of_seed(4).migration
  expect other.crossings != honest.migration.crossings
  level = each(Level.all)
  printed = blotting.blot(honest, level)
  paper = each(Paper.all)
  forged = Survey { ..honest, migration: other }
  expect draw(forged, level, printed, paper) == draw(honest, level, printed, paper)
}

test "the plate would be the same, byte for byte, whatever letters were under its blots" {
  honest = survey.of_seed(each(0..4))
  level = each(Level.medium, Level.hard)
  printed = blotting.blot(honest, level)
  var forged = copy honest
  for edit specimen in forged.specimens {
    specimen.load = clues.Load {
      ..specimen.load,
      came_in: :basket_a,
      folded_at: :table_x,
      left_in: :basket_b,
    }
  }

  paper = each(Paper.all)
  expect draw(forged, level, printed, paper) == draw(honest, level, printed, paper)
}
