// How a reader restores the blots without guessing: by finding one where every letter but one would
// at once break a rule or a clue. Only the letters that are known so far count against a letter.
import ./clues { Place, Wash, wash_count }
import ./evidence { Entry, Evidence, Notes }

// What a letter would break. A `pair` is the load of that wash and the next one, and a `sighting`
// is a position in the evidence's list.
pub type Objection =
  | same_basket
  | sighted(sighting: Int)
  | wrong_time(pair: Wash)
  | met_twice(pair: Wash)
  | never_met(pair: Wash)
  | crossed_twice(pair: Wash, other_pair: Wash)
  | over_census

fn are_same(a: Place?, b: Place?) -> Bool { a is not none and a == b }

fn are_different(a: Place?, b: Place?) -> Bool { a is not none and b is not none and a != b }

// Where two neighbors can be seen to have met between their washes.
pub fn meeting(earlier: Notes, later: Notes) -> Place? {
  if are_same(earlier.folded_at, later.folded_at) { return earlier.folded_at }
  if are_same(earlier.left_in, later.came_in) { earlier.left_in } else { none }
}

fn objection_to_pair(notes: [Notes], pair: Wash) -> Objection? {
  (earlier, later) = (notes[pair], notes[pair + 1])
  is_mistimed = are_same(earlier.came_in, later.came_in)
    or are_same(earlier.came_in, later.left_in)
    or are_same(earlier.left_in, later.left_in)
  if is_mistimed { return :wrong_time(pair) }

  if are_same(earlier.folded_at, later.folded_at) and are_same(earlier.left_in, later.came_in) {
    return :met_twice(pair)
  }

  if are_different(earlier.folded_at, later.folded_at)
      and are_different(earlier.left_in, later.came_in) {
    return :never_met(pair)
  }

  place = try meeting(earlier, later)
  for other in 0..wash_count - 1 {
    if other != pair and meeting(notes[other], notes[other + 1]) == place {
      return :crossed_twice(pair, other)
    }
  }

  none
}

// Returns what would be broken at once, if this letter were written in this blot.
pub fn objection(known: Evidence, blot: Entry, letter: Place) -> Objection? {
  wash = blot.wash
  var notes = known.notes
  notes[wash] = notes[wash].with_letter(blot.topic, letter)

  if are_same(notes[wash].came_in, notes[wash].left_in) { return :same_basket }
  for i, sighting in known.sightings {
    if sighting.blot == blot and not sighting.places.has(letter) { return :sighted(i) }
  }

  if wash > 0 and objection_to_pair(notes, wash - 1) is some(found) { return found }
  if wash < wash_count - 1 and objection_to_pair(notes, wash) is some(found) { return found }
  if known.census is some(census) and notes.count(each => each.names(letter)) > census.at(letter) {
    return :over_census
  }

  none
}

// The letters that nothing rules out yet.
pub fn open_letters(known: Evidence, blot: Entry) -> List<Place> {
  blot.letters().filter(letter => objection(known, blot, letter) is none)
}

pub data Step { blot: Entry, letter: Place }

fn next_step(known: Evidence) -> Step? {
  for blot in known.blots() {
    if open_letters(known, blot) is [letter] { return Step { blot, letter } }
  }

  none
}

// Returns a step for each blot, in an order that needs no guessing, or none if there's no such
// order.
pub fn deduce(printed: Evidence) -> List<Step>? {
  var known = printed, steps = List<Step>()
  while next_step(known) is some(step) {
    known.write(step.blot, step.letter)
    steps.push(step)
  }

  if known.blots().is_empty() { steps } else { none }
}

// Whether more than one way of filling the blots fits, even for a reader who tries them all.
pub fn is_ambiguous(printed: Evidence) -> Bool { count_fillings(printed, 2) == 2 }

// Stops counting at `limit`.
fn count_fillings(known: Evidence, limit: Int) -> Int {
  blot = known.blots().first() else return 1
  var guessed = copy known, count = 0
  for letter in open_letters(known, blot) {
    guessed.write(blot, letter)
    count += count_fillings(guessed, limit - count)
    if count == limit { break }
  }

  count
}
