// Hints for a reader who's stuck, in the order that the work is done. None names a hiding place.
import ./specimens
import ./survey { Survey }

pub fn all(survey: Survey) -> List<Text> {
  washed = specimens.in_wash_order(survey.specimens)
  numbers = washed.map(specimen => "{specimen.number}")
  var lines = List.filled(1, "Darkest to palest: {numbers.join(", ")}.")
  for wash, place in survey.migration.crossings {
    (earlier, later) = (washed[wash].title(), washed[wash + 1].title())
    lines.push("{earlier} passed the sock to {later} at {place.title()}.")
  }

  lines
}
