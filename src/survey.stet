// All that a seed decides. Both plates are drawn from one survey, so they can't disagree.
import random
import ./clues { Migration }
import ./floor_plan { FloorPlan, Habitat }
import ./inventing
import ./sock
import ./solving
import ./specimens { Specimen }

pub data Survey {
  seed: Int,
  launderette: Text,
  migration: Migration,
  specimens: List<Specimen>,
  plan: FloorPlan,
  variety: sock.Variety,
}

// The habitat whose hiding place the second plate shows.
pub fn Survey.roost(self) -> read Habitat { @plan.habitat_of(@migration.roost) }

const launderettes: List<Text> = [
  "the Wash & Wander",
  "the Spin Inn",
  "the Empress Washeteria",
  "Sudbury’s Coin-Op",
  "the Bubble & Squeak",
  "the Lost Button",
  "the Daily Rinse",
  "the Mangle & Trumpet",
  "the Snow White",
  "Lather & Sons",
  "the Clean Slate",
  "the Merry Tumbler",
]

const streets: List<Text> = [
  "Gasworks Lane", "Inkerman Road", "Fuller’s Row", "Station Approach", "Tenter Street",
  "Balaclava Parade", "Cold Bath Road", "Nether Wringing", "Drapers’ Passage", "Canal Side",
]

pub fn of_seed(seed: Int) -> Survey {
  claim result.seed == seed and specimens.are_from(result.specimens, result.migration)
  claim solving.show_the_crossings(result.specimens, result.migration.crossings)
  claim result.migration.loads.all_distinct(load => load.washer)

  // The reader is left with one habitat, and it's the only one with the answer's hiding place.
  claim any habitat in result.plan.habitats { identical(habitat, result.roost()) }
  claim every habitat in result.plan.habitats {
    solving.is_struck_off(result.specimens, habitat.place)
      == (habitat.cover != result.roost().cover)
  }

  var rng = random.new(seed)
  name = launderettes[rng.below(launderettes.size)]
  street = streets[rng.below(streets.size)]
  migration = inventing.invent(edit rng)
  collected = specimens.collect(edit rng, migration)
  proof solving.reader_follows(collected, migration)
  plan = floor_plan.lay_out(edit rng)
  variety = sock.Variety.all[rng.below(sock.Variety.all.size)]
  Survey { seed, launderette: "{name}, {street}", migration, specimens: collected, plan, variety }
}

// This one was solved by hand. If it changes, plates that are already printed lose their answers.
test "seed 1 keeps its puzzle from one release to the next" {
  Survey { migration, specimens: collected, plan, .. } = of_seed(1)
  washed = collected.sorted_by(specimen => Int(specimen.shade))
  expect washed.map(specimen => specimen.number) == [7, 1, 6, 4, 3, 2, 5, 8]
  expect migration.crossings.map(place => place.letter).join("") == "YBZDACX"
  expect plan.habitat_of(migration.roost).cover == :lost_property
}
