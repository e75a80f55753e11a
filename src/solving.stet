// How a reader solves plate I, and the proof that it works. The reader has only the specimens'
// specks and notes, and doesn't know the migration.
import ./clues { Migration, Place, both_name, met_only_at }
import ./specimens { Specimen, are_from }

// Counting the specks puts `later` straight after `earlier`.
spec fn comes_next(cards: [Specimen], earlier: Specimen, later: Specimen) -> Bool {
  later.shade.specks < earlier.shade.specks and every other in cards {
    not (later.shade.specks < other.shade.specks < earlier.shade.specks)
  }
}

// Some specimen shares this place with the next one.
pub spec fn is_struck_off(cards: [Specimen], place: Place) -> Bool {
  any earlier in cards {
    any later in cards {
      comes_next(cards, earlier, later) and both_name(earlier.load, later.load, place)
    }
  }
}

// No two specimens tie, and each met the next at just one place, where the sock changed loads.
pub spec fn show_the_crossings(cards: [Specimen], crossings: [Place]) -> Bool {
  cards.all_distinct(card => card.shade.specks) and every earlier in cards {
    every later in cards {
      if comes_next(cards, earlier, later) {
        crossings.get(Int(earlier.shade)) is some(place)
          and met_only_at(earlier.load, later.load, place)
      }
    }
  }
}

pub proof fn reader_follows(cards: [Specimen], migration: Migration) {
  require are_from(cards, migration)
  claim show_the_crossings(cards, migration.crossings)
  claim every place: Place { is_struck_off(cards, place) == (place != migration.roost) }

  // Every shade has its specimen, so the next by specks is from the very next wash.
  pigeonhole_in_range(cards, card => Int(card.shade), 0, 8)
  prove every earlier in cards {
    every later in cards {
      comes_next(cards, earlier, later) == (Int(later.shade) == Int(earlier.shade) + 1)
    }
  }

  // The reader compares each two loads that were washed in turn.
  prove every place: Place {
    every i in 1..8 {
      if both_name(migration.loads[i - 1], migration.loads[i], place) {
        is_struck_off(cards, place)
      }
    }
  } by {
    if cards.first_where(card => Int(card.shade) == i - 1) is some(earlier) {
      if cards.first_where(card => Int(card.shade) == i) is some(later) {
        prove comes_next(cards, earlier, later)
      }
    }
  }
}
