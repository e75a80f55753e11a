// Makes a survey harder, by blotting its notes and adding clues.
//
// Careful: plates that are already printed need the same blots from every release. Any change to
// the order of the random draws here, or to what `deducing` can deduce, would move them.
import random { Rng }
import ./clues { Load, Place, wash_count }
import ./deducing
import ./evidence { Census, Entry, Evidence, Topic, fits }
import ./floor_plan { FloorPlan, Wall }
import ./sightings { Sighting }
import ./survey { Survey }

// Striking off what neighbors visibly share leaves at least `min_habitats`.
pub table Level | blots: Size | sightings: Size | min_habitats: Size {
  easy          | 0           | 0               | 1
  medium        | 6           | 0               | 4
  hard          | 12          | 3               | 6
}

// Returns what plate I shows at this level.
pub fn blot(survey: Survey, level: Level) -> Evidence {
  // Every letter, census figure and sighting is true.
  claim fits(survey.migration.loads, result)
  claim every sighting in result.sightings { sighting.reads_the_map(survey.plan) }

  // No other way of filling the blots fits.
  claim deducing.fits_only(survey.migration.loads, result)

  claim result.blots().size == level.blots and result.sightings.size == level.sightings
  claim (result.census is none) == (level == :easy)

  loads = survey.migration.loads
  whole = evidence.unblotted(loads)
  if level is :easy { return whole }

  var rng = random.stream(survey.seed, Int(level))
  loop {
    var proposed = Evidence { ..whole, census: Census(loads) }, entries = evidence.all_entries()
    rng.shuffle(edit entries)
    add_sightings(edit rng, edit proposed, entries, survey.plan, level.sightings)
    add_blots(edit proposed, entries, level.blots)
    steps = deducing.deduce(proposed) else continue
    proof deducing.one_filling(steps, proposed, loads)
    if is_puzzle(proposed, level) { return proposed }
  }
}

// Blots one entry on each of `count` specimens, and gives it a sighting that doesn't settle it
// alone.
fn add_sightings(
  edit rng: Rng,
  edit printed: Evidence,
  entries: [Entry],
  plan: FloorPlan,
  count: Size,
) {
  claim every loads: List<Load> {
    if fits(loads, old printed) { fits(loads, printed) }
  }

  claim every sighting in printed.sightings {
    (old printed.sightings).has(sighting) or sighting.reads_the_map(plan)
  }

  claim printed.census == old printed.census

  for blot in entries {
    if printed.sightings.size == count { break }
    if printed.sightings.any(other => other.blot.wash == blot.wash) { continue }

    truth = printed.letter(blot) else panic("only sighted entries are blotted so far")
    sighting = Sighting(plan, blot, truth, Wall.all[rng.below(Wall.all.size)])
    letters = blot.letters()
    if 2 <= letters.count(letter => sighting.places.has(letter)) < letters.size {
      printed.write(blot, none)
      printed.sightings.push(sighting)
    }
  }
}

// Blots entries in turn until there are `count` blots, passing over any that would make a reader
// guess. It can run out of entries first.
fn add_blots(edit printed: Evidence, entries: [Entry], count: Size) {
  claim every loads: List<Load> {
    if fits(loads, old printed) { fits(loads, printed) }
  }

  claim printed.sightings == old printed.sightings and printed.census == old printed.census

  for entry in entries {
    if printed.blots().size == count { break }

    var harder = copy printed
    harder.write(entry, none)
    if not harder.notes[entry.wash].is_blank() and deducing.deduce(harder) is not none {
      printed = harder
    }
  }
}

fn is_puzzle(printed: Evidence, level: Level) -> Bool {
  printed.blots().size == level.blots
    and printed.sightings.size == level.sightings
    and habitats_left(printed) >= level.min_habitats
    and deducing.is_ambiguous(Evidence { ..printed, census: none })
    and (printed.sightings.is_empty() or needs_its_sightings(printed))
}

// Each sighting rules out a letter that nothing else on the plate does at once, and more than one
// filling fits without them.
fn needs_its_sightings(printed: Evidence) -> Bool {
  unsighted = Evidence { ..printed, sightings: [] }
  printed.sightings.all(sighting => {
    deducing.open_letters(unsighted, sighting.blot).any(letter => not sighting.places.has(letter))
  }) and deducing.is_ambiguous(unsighted)
}

// How many habitats are left after striking off what neighbors visibly share.
fn habitats_left(printed: Evidence) -> Int {
  var left = copy Place.all[..]
  for wash in 1..wash_count {
    left.retain(
      place => not (printed.notes[wash - 1].names(place) and printed.notes[wash].names(place))
    )
  }

  left.size
}
