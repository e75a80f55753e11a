// Hints for a reader who's stuck, in the order that the work is done. None names a hiding place.
import ./clues { Wash }
import ./deducing { Objection, Step }
import ./evidence { Evidence }
import ./specimens { Specimen }
import ./survey { Survey }

pub fn all(survey: Survey, printed: Evidence) -> List<Text> {
  washed = specimens.in_wash_order(survey.specimens)
  numbers = washed.map(specimen => "{specimen.number}")
  var lines = List.filled(1, "Darkest to palest: {numbers.join(", ")}.")

  var known = copy printed
  for step in deducing.deduce(printed) else panic("the plate needs a guess") {
    lines.push(explain(known, step, washed))
    known.write(step.blot, step.letter)
  }

  for wash, place in survey.migration.crossings {
    (earlier, later) = (washed[wash].title(), washed[wash + 1].title())
    lines.push("{earlier} passed the sock to {later} at {place.title()}.")
  }

  lines
}

// Restores a blot, and says why each other letter fails. Those that fail alike go together.
fn explain(known: Evidence, step: Step, washed: [Specimen]) -> Text {
  Step { blot, letter } = step
  var failures = Map<Text, List<Text>>()
  for other in blot.letters().filter(each => each != letter) {
    objection = deducing.objection(known, blot, other) else panic("the step was a guess")
    why = reason(known, Step { blot, letter: other }, objection, washed)
    failures.get_or_insert(why, []).push(other.letter)
  }

  clauses = failures.map((why, letters) => "not {listed(letters, "or")}, since {why}")
  "{blot.statement(washed[blot.wash], letter)}: {clauses.join("; ")}."
}

// Puts the objection to a wrong step into words.
fn reason(known: Evidence, wrong: Step, objection: Objection, washed: [Specimen]) -> Text {
  place = wrong.letter.title()
  var tried = copy known
  tried.write(wrong.blot, wrong.letter)
  match objection {
    :same_basket => "it would come and leave in {place}"
    :sighted(i) => "the sighting says that the habitat {known.sightings[i].description()}"
    :wrong_time(pair) => "{both(washed, pair)} would share {place}, but not between their washes"
    :met_twice(pair) => {
      earlier = tried.notes[pair]
      shared_places = [earlier.folded_at, earlier.left_in].filter_map(each => each?.title())
      "{both(washed, pair)} would share both {listed(shared_places, "and")}"
    }
    :never_met(pair) => "{both(washed, pair)} would have nowhere to meet between their washes"
    :crossed_twice(pair, other) => {
      "the sock would change loads twice at {place}, between {both(washed, min(pair, other))} "
        + "and between {both(washed, max(pair, other))}"
    }
    :over_census => {
      users = washed.filter(each => known.notes[Int(each.shade)].names(wrong.letter))
      titles = users.sorted_by(each => each.number).map(each => each.title())
      "the census gives {place} {users.size} loads, and {listed(titles, "and")} already used it"
    }
  }
}

fn both(washed: [Specimen], pair: Wash) -> Text {
  "{washed[pair].title()} and {washed[pair + 1].title()}"
}

// As in "A, B or C".
fn listed(items: [Text], conjunction: Str) -> Text {
  last = items.size - 1
  if last == 0 { items[0] } else { "{items[..last].join(", ")} {conjunction} {items[last]}" }
}
