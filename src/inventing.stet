// Invents migrations. This only proposes loads, and `clues.follow` decides whether they're a
// puzzle.
import random { Rng }
import ./clues { Load, Migration, Place, wash_count }

// A reader who ignores the shades is still left with at least this many hiding places.
const min_suspects = 3

pub fn invent(edit rng: Rng) -> Migration {
  claim result.loads.all_distinct(load => load.washer)

  // The roost is chosen once, outside the loop, so that each is equally likely.
  roost = Place.all[rng.below(Place.all.size)]
  var crossings = Place.all.filter(place => place != roost)
  loop {
    rng.shuffle(edit crossings)
    loads = propose_loads(edit rng, crossings) else continue
    migration = clues.follow(loads) else continue
    if needs_its_shades(loads) { return migration }
  }
}

// Returns loads that pass the sock on at each of `crossings` in turn, or none at a dead end.
fn propose_loads(edit rng: Rng, crossings: [Place]) -> List<Load>? {
  claim if result is some(proposed) { proposed.all_distinct(load => load.washer) }

  var washers = List.filled_by(clues.washer_count, i => i + 1)
  rng.shuffle(edit washers)

  var loads = List<Load>()
  for wash in 0..wash_count {
    invariant loads.size == wash and every i, load in loads { load.washer == washers[i] }

    dryer = rng.between(1, clues.dryer_count)
    fitting = possible_loads(washers[wash], dryer).filter(load => {
      gains_sock = wash == 0 or clues.crossing(loads[wash - 1], load) == crossings[wash - 1]
      gains_sock and (wash == wash_count - 1 or load.could_lose_sock_at(crossings[wash]))
    })

    loads.push(try rng.choice(fitting))
  }

  loads
}

fn possible_loads(washer: clues.Washer, dryer: clues.Dryer) -> List<Load> {
  claim every load in result { load.washer == washer }

  var loads = List<Load>()
  for folded_at in clues.tables {
    for came_in in clues.baskets {
      for left_in in clues.baskets {
        if left_in != came_in {
          loads.push(Load { came_in, washer, dryer, folded_at, left_in })
        }
      }
    }
  }

  loads
}

// Whether the notes alone keep the secret. No place stands out as too little used to be a
// crossing, and other orders of the same loads lead to other hiding places.
fn needs_its_shades(loads: [Load]) -> Bool {
  if Place.all.any(place => loads.count(load => load.used(place)) < 2) { return false }

  var suspects = Set<Place>()
  add_suspects([], loads, edit suspects)
  suspects.size >= min_suspects
}

// Adds the roost of each migration that begins with `trail` and goes on through all of `rest`.
fn add_suspects(trail: [Load], rest: [Load], edit suspects: Set<Place>) {
  if clues.follow(trail) is some(migration) { suspects.add(migration.roost) }
  for i, next in rest {
    if trail.last() is some(last) and clues.crossing(last, next) is none { continue }
    add_suspects(trail + [next], rest[..i] + rest[i + 1..], edit suspects)
  }
}
