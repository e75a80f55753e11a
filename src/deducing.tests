import ./clues { Load }
import ./evidence { Census, Topic }
import ./sightings { Sighting }
import ./survey

// The sock crosses at A, Y, D, B, X, C and Z.
const solved = "EXA AYB CYD DZB BXE AXC CZD AZB"

fn place(letter: u8) -> Place? { Place.all.first_where(each => each.letter[0] == letter) }

// Reads notes such as "EXA A?B", in which a question mark is a blot.
fn bare(notes: Str) -> Evidence {
  var parsed = [Notes { came_in: none, folded_at: none, left_in: none }; wash_count]
  for wash, word in notes.words().list() {
    parsed[wash] = Notes {
      came_in: place(word[0]),
      folded_at: place(word[1]),
      left_in: place(word[2]),
    }
  }

  Evidence { notes: parsed }
}

fn loads_in(filled: Evidence) -> List<Load> {
  filled.notes.filter_map(notes => {
    (came_in, folded_at, left_in) = (try notes.came_in, try notes.folded_at, try notes.left_in)
    if came_in == left_in {
      none
    } else {
      Load { came_in, washer: 1, dryer: 1, folded_at, left_in }
    }
  })
}

fn with_census(notes: Str) -> Evidence {
  Evidence { ..bare(notes), census: Census(loads_in(bare(solved))) }
}

// Tries a letter in the first blot.
fn try_letter(known: Evidence, letter: u8) -> Objection? {
  objection(known, known.blots()[0], place(letter) else panic("no such letter"))
}

test "no load leaves in the basket it came in" {
  expect try_letter(bare("?XA AYB CYD DZB BXE AXC CZD AZB"), 'A') == :same_basket
}

test "neighbors can't share a basket before the first wash, or after the second" {
  expect try_letter(bare("?XA AYB CYD DZB BXE AXC CZD AZB"), 'B') == :wrong_time(0)
  expect try_letter(bare("EXA AYB ?YD DZB BXE AXC CZD AZB"), 'A') == :wrong_time(1)
  expect try_letter(bare("EXA AYB CYD DZB BXE AXC CZD AZ?"), 'D') == :wrong_time(6)
}

test "neighbors share just one place" {
  known = bare("E?A AYB CYD DZB BXE AXC CZD AZB")
  expect try_letter(known, 'Y') == :met_twice(0)
  expect try_letter(bare("EX? AYB CYD DZB BXE AXC CZD AZB"), 'C') == :never_met(0)
}

test "neighbors can still meet while one of their tables is blotted" {
  expect try_letter(bare("EX? A?B CYD DZB BXE AXC CZD AZB"), 'C') is none
}

test "the sock never changes loads twice at one place" {
  expect try_letter(bare("EX? DYB CYD DZB BXE AXC CZD AZB"), 'D') == :crossed_twice(0, 2)
}

test "a place can't have more loads than the census gives it" {
  known = with_census("?XA AYB CYD DZB BXE AXC CZD AZB")
  expect try_letter(known, 'C') == :over_census and try_letter(known, 'E') is none
}

test "a sighting rules out letters of its own blot, and of no other" {
  // On this map, Basket E touches the south wall, and Basket C doesn't.
  plan = survey.of_seed(2027).plan
  var known = bare("?XA AYB CYD DZB BXE AXC ?ZD AZB")
  known.sightings.push(Sighting(plan, known.blots()[0], :basket_e, :south))
  expect try_letter(known, 'C') == :sighted(0) and try_letter(known, 'E') is none
  expect objection(known, known.blots()[1], :basket_c) is none
}

test "a blot that has to wait for another comes after it" {
  steps = deduce(with_census("?XA AYB CYD DZB BXE AXC ?ZD AZB")) else panic("stuck")
  expect steps.map(step => (step.blot.wash, step.letter)) == [(6, :basket_c), (0, :basket_e)]
}

test "without the census, the same notes have several fillings, and can't be deduced" {
  notes = "?XA AYB CYD DZB BXE AXC ?ZD AZB"
  expect is_ambiguous(bare(notes)) and deduce(bare(notes)) is none
  expect not is_ambiguous(with_census(notes))
}

// Writes every letter in every blot, and keeps what `clues.follow` and the census accept.
fn fillings_by_trial(printed: Evidence) -> List<List<Load>> {
  var sheets = List.filled(1, printed)
  for blot in printed.blots() {
    sheets = sheets.flat_map(sheet => blot.letters().map(letter => {
      var filled = copy sheet
      filled.write(blot, letter)
      filled
    }))
  }

  sheets.map(sheet => loads_in(sheet)).filter(loads => {
    clues.follow(loads) is not none and (printed.census is none or printed.census == Census(loads))
  })
}

test "deducing and counting agree with trying every filling" (blots: [Entry; 5], has_census: Bool) {
  var printed = if has_census { with_census(solved) } else { bare(solved) }
  for blot in blots { printed.write(blot, none) }
  fillings = fillings_by_trial(printed)
  expect count_fillings(printed, 10_000) == fillings.size
  if deduce(printed) is some(steps) {
    expect fillings.size == 1 and steps.size == printed.blots().size
    expect steps.all(step => bare(solved).letter(step.blot) == step.letter)
  }
}
