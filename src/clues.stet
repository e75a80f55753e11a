// The rules of the puzzle: where two loads met, and which hiding place a migration leads to.

pub const wash_count = 8
pub const washer_count = 8
pub const dryer_count = 6

pub table Kind | title: Str {
  basket       | "Basket"
  table        | "Table"
}

// The places where loads can meet. Each stands in a habitat of its own, with one hiding place.
pub table Place | kind: Kind | letter: Str {
  basket_a      | :basket    | "A"
  basket_b      | :basket    | "B"
  basket_c      | :basket    | "C"
  basket_d      | :basket    | "D"
  basket_e      | :basket    | "E"
  table_x       | :table     | "X"
  table_y       | :table     | "Y"
  table_z       | :table     | "Z"
}

pub fn Place.title(self) -> Text { "{@kind.title} {@letter}" }

pub const baskets: List<Place> = Place.all.filter(place => place.kind is :basket)
pub const tables: List<Place> = Place.all.filter(place => place.kind is :table)

// A load's position in the order of washing.
pub type Wash = Int where 0 <= it < wash_count

pub type Washer = Int where 1 <= it <= washer_count
pub type Dryer = Int where 1 <= it <= dryer_count

// One customer's washing. It's sorted before its wash at the table where it's folded afterward.
pub data Load { came_in: Place, washer: Washer, dryer: Dryer, folded_at: Place, left_in: Place }
  where came_in.kind is :basket
    and folded_at.kind is :table
    and left_in.kind is :basket
    and left_in != came_in

pub fn Load.could_gain_sock_at(self, place: Place) -> Bool {
  place == @came_in or place == @folded_at
}

pub fn Load.could_lose_sock_at(self, place: Place) -> Bool {
  place == @folded_at or place == @left_in
}

pub fn Load.used(self, place: Place) -> Bool {
  @could_gain_sock_at(place) or @could_lose_sock_at(place)
}

// What a reader sees: both specimens' notes name this place.
pub spec fn both_name(a: Load, b: Load, place: Place) -> Bool {
  (a.came_in == place or a.folded_at == place or a.left_in == place)
    and (b.came_in == place or b.folded_at == place or b.left_in == place)
}

// The loads share this place and no other. `earlier` was there after its wash, and `later` before.
pub spec fn met_only_at(earlier: Load, later: Load, place: Place) -> Bool {
  (earlier.folded_at == place or earlier.left_in == place)
    and (later.came_in == place or later.folded_at == place)
    and every other: Place {
      if both_name(earlier, later, other) { other == place }
    }
}

// Returns where the sock went from one load to the next. It's none if it couldn't have, or if the
// notes would leave a choice.
pub fn crossing(earlier: Load, later: Load) -> Place? {
  claim every place: Place { (result == place) == met_only_at(earlier, later, place) }

  var shared_place: Place? = none
  for place in [earlier.came_in, earlier.folded_at, earlier.left_in] {
    if not later.used(place) { continue }
    if shared_place is some(other) and other != place { return none }
    shared_place = place
  }

  place = try shared_place
  if earlier.could_lose_sock_at(place) and later.could_gain_sock_at(place) { place } else { none }
}

// The rules that plate I prints: each load met the next at just one place, and never at the same
// place as another two.
pub spec fn obey_the_rules(loads: [Load]) -> Bool {
  loads.size == wash_count
    and (every i in 0..wash_count - 1 {
      any place: Place { met_only_at(loads[i], loads[i + 1], place) }
    })
    and every i in 0..wash_count - 1 {
      every j in 0..i {
        every place: Place {
          not (both_name(loads[i], loads[i + 1], place)
            and both_name(loads[j], loads[j + 1], place))
        }
      }
    }
}

// A solved puzzle. `loads` is in the order of washing, and the sock left `loads[i]` at
// `crossings[i]`. It hides in the habitat of `roost`.
pub type Migration {
  pub readonly loads: List<Load>,
  pub readonly crossings: List<Place>,
  pub readonly roost: Place,
}
  claim @loads.size == wash_count and @crossings.size == wash_count - 1
  // The sock changes loads only where they really met.
  claim every i in 0..@crossings.size { met_only_at(@loads[i], @loads[i + 1], @crossings[i]) }
  claim obey_the_rules(@loads)
  // A reader who strikes off whatever neighboring shades share is left with the roost alone.
  claim every place: Place {
    (place == @roost)
      == every i in 1..@loads.size { not both_name(@loads[i - 1], @loads[i], place) }
  }

// Solves the puzzle as a reader would. It's none unless the loads lead to exactly one hiding place.
pub fn follow(loads: [Load]) -> Migration? {
  claim if result is some(migration) { migration.loads == loads }

  if loads.size != wash_count { return none }

  var crossings = List<Place>()
  for i in 0..wash_count - 1 {
    invariant crossings.size == i
    invariant every j in 0..i { met_only_at(loads[j], loads[j + 1], crossings[j]) }
    invariant crossings.all_distinct(place => place)

    place = try crossing(loads[i], loads[i + 1])
    if crossings.has(place) { return none }
    crossings.push(place)
  }

  [roost] = Place.all.filter(place => not crossings.has(place)) else return none
  Migration { loads, crossings, roost }
}
