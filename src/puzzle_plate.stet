// Plate I, the puzzle.
import markup
import ./cards
import ./geometry { point }
import ./ink { label }
import ./key
import ./map
import ./specimens { Specimen }
import ./survey { Survey }

const middle = 840.0

pub fn draw(survey: Survey) -> Text {
  // The migration is the answer, so nothing on this plate is drawn from it.
  ink.sheet("Range of the Red Sock, survey {survey.seed}, plate I", [
    heading(survey.seed, survey.launderette),
    specimen_columns(survey.specimens),
    ink.placed(point(420.0, 168.0), [map.draw(survey.plan, survey.seed)]),
    ink.placed(point(410.0, 815.0), [key.draw()]),
  ])
}

fn heading(seed: Int, launderette: Str) -> Html {
  Html.join([
    label(point(middle, 64.0), "Plate I · Survey No. {seed}", 13.0, :capitals, :middle),
    label(point(middle, 110.0), "Range of the Red Sock", 42.0, :capitals, :middle),
    label(
      point(middle, 139.0),
      "as observed in the wetlands of {launderette}",
      20.0,
      :italic,
      :middle,
    ),
  ])
}

// Four specimens go down each side of the map.
fn specimen_columns(specimens: [Specimen]) -> Html {
  var parts = List<Html>()
  for i, specimen in specimens {
    corner = point(if i < 4 { 52.0 } else { 1292.0 }, 46.0 + cards.height * F64(i % 4))
    if i % 4 > 0 { parts.push(ink.stroke("M{corner}h{cards.width}", 0.5)) }
    parts.push(ink.placed(corner, [cards.draw(specimen)]))
  }

  Html.join(parts)
}

test "the plate shows nothing of the migration but what the specimens say" {
  honest = survey.of_seed(each(0..4))
  other = survey.of_seed(4).migration
  expect other.crossings != honest.migration.crossings
  expect draw(Survey { ..honest, migration: other }) == draw(honest)
}
