fn migration_for(seed: Int) -> Migration {
  var rng = random.new(seed)
  invent(edit rng)
}

test "any seed gives a migration, with a washer for each wash" (seed: Int) {
  loads = migration_for(seed).loads
  expect Set.of(loads.map(load => load.washer)).size == wash_count
  expect Place.all.all(place => loads.count(load => load.used(place)) >= 2)
}

test "the sock roosts by every basket and table about as often" {
  roosts = List.filled_by(240, seed => migration_for(seed).roost)
  for place in Place.all { expect 15 <= roosts.count(roost => roost == place) <= 45 }
}

// Returns the ordering with this number, of the 8! that there are.
fn ordering(loads: [Load], number: Int) -> List<Load> {
  var left = copy loads, ordered = List<Load>(), digits = number
  while not left.is_empty() {
    base = left.size
    ordered.push(left.remove(digits % base))
    digits /= base
  }

  ordered
}

test "without the shades, a reader who tries every order still has three suspects" {
  loads = migration_for(each(0..5)).loads
  var suspects = Set<Place>()
  for number in 0..40_320 {
    if clues.follow(ordering(loads, number)) is some(migration) { suspects.add(migration.roost) }
  }

  expect suspects.size >= 3
}
