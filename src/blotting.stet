// Makes a survey harder, by blotting its notes and adding clues.
//
// Careful: plates that are already printed need the same blots from every release. Any change to
// the order of the random draws here, or to what `deducing` can deduce, would move them.
import random { Rng }
import ./clues { Place, wash_count }
import ./deducing
import ./evidence { Census, Entry, Evidence, Topic }
import ./survey { Survey }

// Striking off what neighbors visibly share leaves at least `min_habitats`.
pub table Level | blots: Size | min_habitats: Size {
  easy          | 0           | 1
  medium        | 6           | 4
}

// Returns what plate I shows at this level.
pub fn blot(survey: Survey, level: Level) -> Evidence {
  loads = survey.migration.loads
  whole = evidence.unblotted(loads)
  if level is :easy { return whole }

  var rng = random.stream(survey.seed, Int(level))
  loop {
    proposed = propose(edit rng, Evidence { ..whole, census: Census(loads) }, level)
    if is_puzzle(proposed, level) { return proposed }
  }
}

// Blots entries in a random order, passing over any that would make a reader guess. It can run out
// of entries before it has enough.
fn propose(edit rng: Rng, whole: Evidence, level: Level) -> Evidence {
  var entries = evidence.all_entries(), printed = copy whole
  rng.shuffle(edit entries)
  for entry in entries {
    if printed.blots().size == level.blots { break }

    var harder = copy printed
    harder.write(entry, none)
    if not harder.notes[entry.wash].is_blank() and deducing.deduce(harder) is not none {
      printed = harder
    }
  }

  printed
}

fn is_puzzle(printed: Evidence, level: Level) -> Bool {
  printed.blots().size == level.blots
    and habitats_left(printed) >= level.min_habitats
    and deducing.is_ambiguous(Evidence { ..printed, census: none })
}

// How many habitats are left after striking off what neighbors visibly share.
fn habitats_left(printed: Evidence) -> Int {
  var left = copy Place.all[..]
  for wash in 1..wash_count {
    left.retain(
      place => not (printed.notes[wash - 1].names(place) and printed.notes[wash].names(place))
    )
  }

  left.size
}
