// What plate I tells a reader who has ordered the shades. It never holds a blotted letter, so
// nothing that's drawn or deduced from it can give one away.
import ./clues { Kind, Load, Place, Wash, wash_count }
import ./sightings { Sighting }
import ./specimens { Specimen }

// The three things that a specimen's notes say about baskets and tables.
pub table Topic | kind: Kind | verb: Str {
  came_in       | :basket    | "came in"
  folded_at     | :table     | "used"
  left_in       | :basket    | "left in"
}

pub fn Topic.of(self, load: Load) -> Place {
  match self {
    :came_in => load.came_in
    :folded_at => load.folded_at
    :left_in => load.left_in
  }
}

pub data Entry { wash: Wash, topic: Topic }

// The places that this entry could name, before any rule is thought of.
pub fn Entry.letters(self) -> [Place] {
  match @topic.kind {
    :basket => clues.baskets
    :table => clues.tables
  }
}

// As in "No. 5 came in Basket D".
pub fn Entry.statement(self, specimen: Specimen, letter: Place) -> Text {
  "{specimen.title()} {@topic.verb} {letter.title()}"
}

// A load's entries. Each is none while it's blotted.
pub data Notes { came_in: Place?, folded_at: Place?, left_in: Place? }

pub fn notes_of(load: Load) -> Notes {
  Notes { came_in: load.came_in, folded_at: load.folded_at, left_in: load.left_in }
}

pub fn Notes.on(self, topic: Topic) -> Place? {
  match topic {
    :came_in => @came_in
    :folded_at => @folded_at
    :left_in => @left_in
  }
}

pub fn Notes.with_letter(self, topic: Topic, letter: Place?) -> Notes {
  match topic {
    :came_in => Notes { ..self, came_in: letter }
    :folded_at => Notes { ..self, folded_at: letter }
    :left_in => Notes { ..self, left_in: letter }
  }
}

pub fn Notes.names(self, place: Place) -> Bool {
  @came_in == place or @folded_at == place or @left_in == place
}

pub fn Notes.is_blank(self) -> Bool { @came_in is none and @folded_at is none and @left_in is none }

pub spec fn users(loads: [Load], place: Place) -> Int {
  loads.count(load => load.came_in == place or load.folded_at == place or load.left_in == place)
}

// How many loads used each basket and table.
pub type Census { figures: List<Int> }
  claim @figures.size == Place.all.size

pub fn Census.new(loads: [Load]) -> Census {
  claim every place: Place { result.at(place) == users(loads, place) }

  Census { figures: Place.all.map(place => loads.count(load => load.used(place))) }
}

pub fn Census.at(self, place: Place) -> Int { @figures[Int(place)] }

// `notes` is in the order of washing.
pub data Evidence {
  notes: [Notes; wash_count],
  census: Census? = none,
  sightings: List<Sighting> = [],
}

// Each letter that can be read is the load's.
pub spec fn agree(notes: Notes, load: Load) -> Bool {
  (notes.came_in is none or notes.came_in == load.came_in)
    and (notes.folded_at is none or notes.folded_at == load.folded_at)
    and (notes.left_in is none or notes.left_in == load.left_in)
}

pub spec fn is_letter_of(loads: [Load], entry: Entry, letter: Place) -> Bool {
  loads.get(entry.wash) is some(load) and match entry.topic {
    :came_in => load.came_in == letter
    :folded_at => load.folded_at == letter
    :left_in => load.left_in == letter
  }
}

// These loads are a way of filling the blots that fits every rule, letter and clue on the plate.
pub spec fn fits(loads: [Load], printed: Evidence) -> Bool {
  clues.obey_the_rules(loads)
    and (every wash in 0..wash_count { agree(printed.notes[wash], loads[wash]) })
    and (if printed.census is some(census) {
      every place: Place { census.at(place) == users(loads, place) }
    })
    and every sighting in printed.sightings {
      every place: Place {
        if is_letter_of(loads, sighting.blot, place) { sighting.places.has(place) }
      }
    }
}

// The notes in full, with no other clue.
pub fn unblotted(loads: [Load]) -> Evidence {
  claim every wash in 0..wash_count { result.notes[wash] == notes_of(loads[wash]) }
  claim result.census is none and result.sightings.is_empty()

  var notes = [notes_of(loads[0]); wash_count]
  for wash in 1..wash_count { notes[wash] = notes_of(loads[wash]) }
  Evidence { notes }
}

pub fn Evidence.letter(self, entry: Entry) -> Place? { @notes[entry.wash].on(entry.topic) }

// Pencils a letter in, or blots one out.
pub fn Evidence.write(edit self, entry: Entry, letter: Place?) {
  @notes[entry.wash] = @notes[entry.wash].with_letter(entry.topic, letter)
}

pub fn all_entries() -> List<Entry> {
  List.filled_by(3 * wash_count, i => Entry { wash: i / 3, topic: Topic.all[i % 3] })
}

pub fn Evidence.blots(self) -> List<Entry> { all_entries().filter(entry => @letter(entry) is none) }
