// Makes a load from the letters of its basket, its table and its second basket, as in "AXB".
fn load(letters: Str) -> Load {
  places =
    letters.bytes.filter_map(letter => Place.all.first_where(place => place.letter[0] == letter))
  Load { came_in: places[0], washer: 1, dryer: 1, folded_at: places[1], left_in: places[2] }
}

fn follow_notes(notes: Str) -> Migration? { follow(notes.words().map(letters => load(letters))) }

test "the sock crosses at the one basket or table that two loads shared" {
  expect crossing(load("AXB"), load("BYC")) == :basket_b
  expect crossing(load("AXB"), load("CXD")) == :table_x
}

test "loads that only shared a washer and a dryer never met" {
  expect crossing(load("AXB"), load("CYD")) is none
}

test "two shared places would leave the reader a choice" {
  expect crossing(load("AXB"), load("BXC")) is none
}

test "the sock can't leave before its wash, or arrive after the next" {
  expect crossing(load("AXB"), load("AYC")) is none
  expect crossing(load("AXB"), load("CYB")) is none
}

test "the sock roosts by the one place where it never changed loads" {
  some(solved) = follow_notes("EXA AYB CYD DZB BXE AXC CZD AZB") else panic("no answer")
  expect solved.crossings.map(place => place.letter).join("") == "AYDBXCZ"
  expect solved.roost == :basket_e
}

test "a trail that crosses twice at one place leaves two hiding places, and is refused" {
  expect follow_notes("EXA AYB CYD DZB BXE DXA AZD CZB") is none
}

test "a trail with a gap after its sixth load is refused" {
  expect follow_notes("EXA AYB CYD DZB BXE CXD AZE EYC") is none
}

test "a trail with a wash missing is refused" {
  expect follow_notes("") is none
  expect follow_notes("EXA AYB CYD DZB BXE AXC CZD") is none
}
