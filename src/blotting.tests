import ./evidence { Notes }

fn letters(notes: Notes) -> Text {
  Topic.all.map(topic => Text(notes.on(topic)?.letter else "?")).join("")
}

test "easy has every letter, and no other clue" (seed: Int) {
  surveyed = survey.of_seed(seed)
  printed = blot(surveyed, :easy)
  expect printed.blots().is_empty() and printed.census is none
}

test "deduction restores six blots at medium and twelve at hard, to the true letters" (seed: Int) {
  surveyed = survey.of_seed(seed)
  for (level, count) in [(Level.medium, 6), (Level.hard, 12)] {
    var known = blot(surveyed, level)
    expect known.blots().size == count and known.notes.all(notes => letters(notes) != "???")

    for step in deducing.deduce(known) else panic("it needs a guess") {
      known.write(step.blot, step.letter)
    }

    expect known.notes == evidence.unblotted(surveyed.migration.loads).notes
  }
}

test "medium hides at least three crossings and hard five, and both need the census" (seed: Int) {
  surveyed = survey.of_seed(seed)
  for (level, hidden) in [(Level.medium, 3), (Level.hard, 5)] {
    printed = blot(surveyed, level)
    seen = List.filled_by(7, i => deducing.meeting(printed.notes[i], printed.notes[i + 1]))
    expect seen.count(place => place is none) >= hidden
    expect deducing.is_ambiguous(Evidence { ..printed, census: none })
  }
}

test "hard needs its three sightings, each of a blot on a different specimen" (seed: Int) {
  printed = blot(survey.of_seed(seed), :hard)
  expect printed.sightings.size == 3
    and Set.of(printed.sightings.map(each => each.blot.wash)).size == 3
  expect deducing.is_ambiguous(Evidence { ..printed, sightings: [] })
  for sighting in printed.sightings {
    choices = sighting.blot.letters()
    expect printed.letter(sighting.blot) is none
    expect 2 <= choices.count(letter => sighting.places.has(letter)) < choices.size
  }
}
