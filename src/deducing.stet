// How a reader restores the blots without guessing: by finding one where every letter but one would
// at once break a rule or a clue. Only the letters that are known so far count against a letter.
import ./clues { Load, Place, Wash, wash_count }
import ./evidence { Entry, Evidence, Notes, agree, fits, is_letter_of }

// What a letter would break. A `pair` is the load of that wash and the next one, and a `sighting`
// is a position in the evidence's list.
pub type Objection =
  | same_basket
  | sighted(sighting: Int)
  | wrong_time(pair: Wash)
  | met_twice(pair: Wash)
  | never_met(pair: Wash)
  | crossed_twice(pair: Wash, other_pair: Wash)
  | over_census

fn are_same(a: Place?, b: Place?) -> Bool { a is not none and a == b }

fn are_different(a: Place?, b: Place?) -> Bool { a is not none and b is not none and a != b }

// Where two neighbors can be seen to have met between their washes.
pub fn meeting(earlier: Notes, later: Notes) -> Place? {
  if are_same(earlier.folded_at, later.folded_at) { return earlier.folded_at }
  if are_same(earlier.left_in, later.came_in) { earlier.left_in } else { none }
}

fn objection_to_pair(notes: [Notes], pair: Wash) -> Objection? {
  require notes.size == wash_count and pair < wash_count - 1
  claim every loads: List<Load> {
    if clues.obey_the_rules(loads) and every i in 0..wash_count { agree(notes[i], loads[i]) } {
      result is none
    }
  }

  (earlier, later) = (notes[pair], notes[pair + 1])
  is_mistimed = are_same(earlier.came_in, later.came_in)
    or are_same(earlier.came_in, later.left_in)
    or are_same(earlier.left_in, later.left_in)
  if is_mistimed { return :wrong_time(pair) }

  if are_same(earlier.folded_at, later.folded_at) and are_same(earlier.left_in, later.came_in) {
    return :met_twice(pair)
  }

  if are_different(earlier.folded_at, later.folded_at)
      and are_different(earlier.left_in, later.came_in) {
    return :never_met(pair)
  }

  place = try meeting(earlier, later)
  for other in 0..wash_count - 1 {
    if other != pair and meeting(notes[other], notes[other + 1]) == place {
      return :crossed_twice(pair, other)
    }
  }

  none
}

// Returns what would be broken at once, if this letter were written in this blot.
pub fn objection(known: Evidence, blot: Entry, letter: Place) -> Objection? {
  // A letter is never ruled out if some filling that fits has it.
  claim every loads: List<Load> {
    if fits(loads, known) and is_letter_of(loads, blot, letter) { result is none }
  }

  wash = blot.wash
  var notes = known.notes
  notes[wash] = notes[wash].with_letter(blot.topic, letter)

  if are_same(notes[wash].came_in, notes[wash].left_in) { return :same_basket }
  for i, sighting in known.sightings {
    if sighting.blot == blot and not sighting.places.has(letter) { return :sighted(i) }
  }

  if wash > 0 and objection_to_pair(notes, wash - 1) is some(found) { return found }
  if wash < wash_count - 1 and objection_to_pair(notes, wash) is some(found) { return found }
  if known.census is some(census) and notes.count(each => each.names(letter)) > census.at(letter) {
    return :over_census
  }

  none
}

// The letters that nothing rules out yet.
pub fn open_letters(known: Evidence, blot: Entry) -> List<Place> {
  claim every loads: List<Load> {
    every letter: Place {
      if fits(loads, known) and is_letter_of(loads, blot, letter) { result.has(letter) }
    }
  }

  blot.letters().filter(letter => objection(known, blot, letter) is none)
}

pub data Step { blot: Entry, letter: Place }

fn next_step(known: Evidence) -> Step? {
  claim if result is some(step) {
    every loads: List<Load> {
      if fits(loads, known) { is_letter_of(loads, step.blot, step.letter) }
    }
  }

  for blot in known.blots() {
    if open_letters(known, blot) is [letter] { return Step { blot, letter } }
  }

  none
}

// There's a step for every blot, and every filling that fits has each step's letter.
pub spec fn settle(steps: [Step], printed: Evidence) -> Bool {
  (every entry: Entry {
    printed.letter(entry) is not none or any step in steps { step.blot == entry }
  })
    and every loads: List<Load> {
      if fits(loads, printed) {
        every step in steps { is_letter_of(loads, step.blot, step.letter) }
      }
    }
}

spec fn have_same_places(one: [Load], other: [Load]) -> Bool {
  one.size == other.size and every wash, load in one {
    load.came_in == other[wash].came_in
      and load.folded_at == other[wash].folded_at
      and load.left_in == other[wash].left_in
  }
}

// Any filling that fits has these loads' baskets and tables.
pub spec fn fits_only(loads: [Load], printed: Evidence) -> Bool {
  every filling: List<Load> {
    if fits(filling, printed) { have_same_places(filling, loads) }
  }
}

pub proof fn one_filling(steps: [Step], printed: Evidence, loads: List<Load>) {
  require settle(steps, printed) and fits(loads, printed)
  claim fits_only(loads, printed)

  prove every filling: List<Load> {
    every wash in 0..wash_count {
      if fits(filling, printed) {
        is_letter_of(filling, Entry { wash, topic: :came_in }, loads[wash].came_in)
          and is_letter_of(filling, Entry { wash, topic: :folded_at }, loads[wash].folded_at)
          and is_letter_of(filling, Entry { wash, topic: :left_in }, loads[wash].left_in)
      }
    }
  }
}

// Returns a step for each blot, in an order that needs no guessing, or none if there's no such
// order.
pub fn deduce(printed: Evidence) -> List<Step>? {
  claim if result is some(found) { settle(found, printed) }

  var known = printed, steps = List<Step>()
  while next_step(known) is some(step) {
    invariant every entry: Entry {
      known.letter(entry) == printed.letter(entry) or any done in steps { done.blot == entry }
    }

    invariant every loads: List<Load> {
      if fits(loads, printed) {
        fits(loads, known) and every done in steps { is_letter_of(loads, done.blot, done.letter) }
      }
    }

    known.write(step.blot, step.letter)
    steps.push(step)
  }

  if known.blots().is_empty() { steps } else { none }
}

// Whether more than one way of filling the blots fits, even for a reader who tries them all.
pub fn is_ambiguous(printed: Evidence) -> Bool { count_fillings(printed, 2) == 2 }

// Stops counting at `limit`.
fn count_fillings(known: Evidence, limit: Int) -> Int {
  blot = known.blots().first() else return 1
  var guessed = copy known, count = 0
  for letter in open_letters(known, blot) {
    guessed.write(blot, letter)
    count += count_fillings(guessed, limit - count)
    if count == limit { break }
  }

  count
}
