import ./evidence { Notes }

fn letters(notes: Notes) -> Text {
  Topic.all.map(topic => Text(notes.on(topic)?.letter else "?")).join("")
}

test "easy has every letter, and no other clue" (seed: Int) {
  surveyed = survey.of_seed(seed)
  printed = blot(surveyed, :easy)
  expect printed.blots().is_empty() and printed.census is none
}

test "medium has six blots, which deduction restores to the true letters" (seed: Int) {
  surveyed = survey.of_seed(seed)
  var known = blot(surveyed, :medium)
  expect known.blots().size == 6 and known.notes.all(notes => letters(notes) != "???")

  for step in deducing.deduce(known) else panic("it needs a guess") {
    known.write(step.blot, step.letter)
  }

  expect known.notes == evidence.unblotted(surveyed.migration.loads).notes
}

test "medium hides three crossings or more, and needs its census" (seed: Int) {
  printed = blot(survey.of_seed(seed), :medium)
  seen = List.filled_by(7, i => deducing.meeting(printed.notes[i], printed.notes[i + 1]))
  expect seen.count(place => place is none) >= 3
    and deducing.is_ambiguous(Evidence { ..printed, census: none })
}
