import crc
import ./evidence { Notes }

fn letters(notes: Notes) -> Text {
  Topic.all.map(topic => Text(notes.on(topic)?.letter else "?")).join("")
}

test "easy has every letter, and no other clue" (seed: Int) {
  surveyed = survey.of_seed(seed)
  printed = blot(surveyed, :easy)
  expect printed.blots().is_empty() and printed.census is none
}

test "deduction restores six blots at medium and twelve at hard, to the true letters" (seed: Int) {
  surveyed = survey.of_seed(seed)
  for (level, count) in [(Level.medium, 6), (Level.hard, 12)] {
    var known = blot(surveyed, level)
    expect known.blots().size == count and known.notes.all(notes => letters(notes) != "???")

    for step in deducing.deduce(known) else panic("it needs a guess") {
      known.write(step.blot, step.letter)
    }

    expect known.notes == evidence.unblotted(surveyed.migration.loads).notes
  }
}

test "medium hides at least three crossings and hard five, and both need the census" (seed: Int) {
  surveyed = survey.of_seed(seed)
  for (level, hidden) in [(Level.medium, 3), (Level.hard, 5)] {
    printed = blot(surveyed, level)
    seen = List.filled_by(7, i => deducing.meeting(printed.notes[i], printed.notes[i + 1]))
    expect seen.count(place => place is none) >= hidden
    expect deducing.is_ambiguous(Evidence { ..printed, census: none })
  }
}

test "hard needs its three sightings, each of a blot on a different specimen" (seed: Int) {
  printed = blot(survey.of_seed(seed), :hard)
  expect printed.sightings.size == 3
    and Set.of(printed.sightings.map(each => each.blot.wash)).size == 3
  expect deducing.is_ambiguous(Evidence { ..printed, sightings: [] })
  for sighting in printed.sightings {
    choices = sighting.blot.letters()
    expect printed.letter(sighting.blot) is none
    expect 2 <= choices.count(letter => sighting.places.has(letter)) < choices.size
  }
}

// The notes from the pinkest to the palest, the census and the sightings.
fn record(seed: Int, level: Level) -> Text {
  printed = blot(survey.of_seed(seed), level)
  census = printed.census else panic("no census")
  parts = printed.notes.map(notes => letters(notes))
    + [Place.all.map(place => "{census.at(place)}").join("")]
    + printed.sightings.map(each => {
      "{each.blot.wash}{each.blot.topic.name[..1]}{if each.touches { "+" } else { "-" }}{each.wall.name}"
    })

  parts.join(" ")
}

// A plate that was printed by an earlier release needs its hints from this one. So if either of
// these tests fails, mend the code, and don't record the new blots.
test "seed 2027 keeps its blots and clues" {
  expect record(2027, :medium) == "DZA AXC EXD DZC ??B BZ? EY? C?? 23443323"
  expect record(2027, :hard) == "?ZA A?? E?? ?Z? ??B ?ZE ?Y? CYB 23443323 1l-west 2l-east 3c-north"
}

test "four hundred seeds, and those at both ends of the range, keep their blots and clues" {
  var checksum: u32 = 0
  for seed in List.filled_by(400, i => i - 100) + [Int.min_value(), Int.max_value()] {
    checksum = crc.crc32(checksum, "{record(seed, :medium)}\n{record(seed, :hard)}\n")
  }

  expect checksum == 3_840_745_938
}
