// Decides where everything stands in the launderette. It knows nothing of the sock, so the map
// can't give it away. Points are measured from the room's top left corner.
import random { Rng }
import ./clues { Place }
import ./geometry { Area, Point, Side, jitter, point }
import ./lattice { Cell, Lattice }

// The hiding places. `finding` is what the naturalist says on discovering the sock there.
pub table Cover  | title: Str                | finding: Str {
  soap_machine   | "Behind the soap machine" | "It had lined the gap with lint, and smelt powerfully of Alpine Meadow."
  change_machine | "Under the coin machine"  | "It was sitting on a clutch of three foreign coins, none of which hatched."
  rubber_plant   | "In the rubber plant"     | "It had been passing for a flower, and had twice been watered."
  bench          | "Beneath the long bench"  | "The author had been sitting above it for nine days, with binoculars."
  lost_property  | "In the lost property"    | "Nobody had thought to look there. Nobody ever has."
  mop_bucket     | "Behind the mop bucket"   | "It appeared to be courting the mop, without encouragement."
  radiator       | "Down the radiator"       | "It was warm, stiff and entirely without remorse."
  magazines      | "Among the old magazines" | "It was marking a page on how to keep whites white."
  cat            | "Under the sleeping cat"  | "The specimen was recovered at some cost to the author’s wrist."
  umbrellas      | "In the umbrella stand"   | "It would otherwise have emerged at the next funeral."
}

const habitat_names: List<Text> = [
  "Lint Marshes", "Bleach Flats", "Softener Fen", "Static Heath", "Button Shoals", "Starch Levels",
  "Linoleum Moor", "Peg Meadows", "Tepid Slough", "Gusset Bottom", "Fluff Common", "Crease Mire",
  "Damp Reach", "Hem Saltings",
]

const bank_names: List<Text> = ["Great Washer Bank", "Lesser Washer Bank"]

// The ground around one basket or table. `place_area` and `cover_area` each hold a picture and its
// caption. The cover's picture is on `cover_side` of its area, and the place's on the opposite
// side of its own.
pub data Habitat {
  name: Text,
  cell: Cell,
  outline: List<Point>,
  name_area: Area,
  place: Place,
  place_area: Area,
  cover: Cover,
  cover_area: Area,
  cover_side: Side,
}

pub fn Habitat.areas(self) -> [Area; 3] { [@name_area, @place_area, @cover_area] }

pub fn Habitat.cover_at(self) -> Point { @cover_area.center.beside(@cover_side, 48.0) }

pub fn Habitat.place_at(self) -> Point { @place_area.center.beside(@cover_side.opposite(), 34.0) }

// The back wall is the north one, at the top of the map.
pub type Wall = north | south | east | west

pub fn Habitat.touches(self, wall: Wall) -> Bool {
  match wall {
    :north => @cell.row == 0
    :south => @cell.row == lattice.rows - 1
    :east => @cell.column == lattice.columns - 1
    :west => @cell.column == 0
  }
}

// A row of washers in a pool of their own making, and the stream that drains it to the door.
pub data Bank { name: Text, center: Point, stream: List<Point> }

// `washers` and `dryers` have the middle of each machine, in the order of their numbers.
pub type FloorPlan {
  pub readonly habitats: List<Habitat>,
  pub readonly borders: List<List<Point>>,
  pub readonly banks: List<Bank>,
  pub readonly washers: List<Point>,
  pub readonly uplands: Area,
  pub readonly dryers: List<Point>,
  pub readonly door: Point,
}
  claim is_settled(@habitats)
  // Every machine that a note can name has a position.
  claim @washers.size == clues.washer_count and @dryers.size == clues.dryer_count

// Each basket and table has exactly one habitat, and no two habitats have the same hiding place.
// One of the hiding places is the soap machine.
spec fn is_settled(habitats: [Habitat]) -> Bool {
  (every place: Place {
    any habitat in habitats { habitat.place == place }
  })
    and habitats.all_distinct(habitat => habitat.place)
    and habitats.all_distinct(habitat => habitat.cover)
    and any habitat in habitats { habitat.cover == :soap_machine }
}

pub fn FloorPlan.habitat_of(self, place: Place) -> read Habitat {
  claim never panics
  claim result.place == place and any habitat in @habitats { identical(habitat, result) }

  @habitats.first_where(habitat => habitat.place == place) else panic("every place has a habitat")
}

// Everything on the map that a line shouldn't be drawn across.
pub fn FloorPlan.landmarks(self) -> List<Area> {
  @habitats.flat_map(habitat => habitat.areas())
    + (@washers + @dryers).map(center => Area { center, width: 44.0, height: 58.0 })
    + @banks.map(bank => bank.name_area())
    + [@uplands_name_area()]
}

pub fn Bank.name_area(self) -> Area {
  Area { center: @center.moved(0.0, 27.0), width: 124.0, height: 16.0 }
}

pub fn FloorPlan.uplands_name_area(self) -> Area {
  down = if @uplands.width > @uplands.height { 47.0 } else { -11.0 }
  Area { center: @uplands.center.moved(0.0, down), width: 148.0, height: 20.0 }
}

pub fn lay_out(edit rng: Rng) -> FloorPlan {
  ground = Lattice(edit rng)
  Zones { hills, pools, wild } = divide(edit rng)
  door = Cell { column: rng.between(1, lattice.columns - 1), row: lattice.rows }

  var banks = List<Bank>()
  for i, pool in pools {
    stream = [pool.center()] + ground.trail(downstream(pool, door))
    banks.push(Bank { name: bank_names[i], center: pool.center(), stream })
  }

  is_wide = hills[0].row == hills[1].row
  FloorPlan {
    habitats: settle(edit rng, ground, wild),
    borders: ground.borders_of(wild),
    washers: pools.flat_map(
      pool => [-63.0, -21.0, 21.0, 63.0].map(x => pool.center().moved(x, -14.0))
    ),
    banks,
    uplands: Area {
      center: hills[0].center().toward(hills[1].center(), 0.5),
      width: if is_wide { 396.0 } else { 188.0 },
      height: if is_wide { 176.0 } else { 372.0 },
    },
    dryers: hills.flat_map(hill => {
      [(-52.0, 2.0), (0.0, -20.0), (52.0, 2.0)].map(((x, y)) => hill.center().moved(x, y))
    }),
    door: ground.corner(door),
  }
}

// The cells for the dryers, the washers and the habitats.
data Zones { hills: List<Cell>, pools: List<Cell>, wild: List<Cell> }

fn divide(edit rng: Rng) -> Zones {
  claim result.hills.size == 2 and result.pools.size == 2 and result.wild.size == Place.all.size

  hills = upland_cells(edit rng)
  lowland = without(lattice.all_cells(), hills)

  // The washers keep off the back wall, which leaves room there for the soap machine.
  sites = lowland.filter(cell => cell.row > 0)

  // The hills never reach the front row, so there's room for both pools.
  spec front = [Cell { column: 0, row: 2 }, Cell { column: 1, row: 2 }]
  prove lowland.has(front[0]) and lowland.has(front[1])
  pools = rng.sample(sites, bank_names.size)
  wild = without(lowland, pools)
  Zones { hills, pools, wild }
}

spec fn is_pair_of(pair: [Cell], cells: [Cell]) -> Bool {
  pair.size == 2 and pair[0] != pair[1] and cells.has(pair[0]) and cells.has(pair[1])
}

fn without(cells: [Cell], pair: [Cell]) -> List<Cell> {
  proved require cells.all_distinct(cell => cell) and is_pair_of(pair, cells)
  claim result.size == cells.size - 2 and result.all_distinct(cell => cell)
  claim every cell in cells { pair.has(cell) or result.has(cell) }

  cells.filter(cell => not pair.has(cell))
}

// The dryers take two cells, along the back wall or down from one of its ends.
fn upland_cells(edit rng: Rng) -> List<Cell> {
  claim result.size == 2 and result[0] != result[1]
  claim every cell in result { 0 <= cell.column < lattice.columns and 0 <= cell.row <= 1 }

  first = Cell { column: rng.below(lattice.columns), row: 0 }
  goes_down = first.column == lattice.columns - 1 or (first.column == 0 and rng.chance(0.5))
  [first, if goes_down { first.moved(0, 1) } else { first.moved(1, 0) }]
}

// Returns the corners that water passes between a pool and the door, keeping away from the walls.
fn downstream(pool: Cell, door: Cell) -> List<Cell> {
  var at = Cell {
    column: if pool.column < door.column { pool.column + 1 } else { pool.column },
    row: pool.row,
  }

  var corners = List.filled(1, at)
  while at != door {
    at = if at.column != door.column {
      at.moved((door.column - at.column).sign(), 0)
    } else {
      at.moved(0, 1)
    }

    corners.push(at)
  }

  corners
}

// Gives each cell a name, a basket or table, and a cover. The first cell is against the back wall.
fn settle(edit rng: Rng, ground: Lattice, cells: [Cell]) -> List<Habitat> {
  proved require cells.size == Place.all.size
  claim is_settled(result)

  names = rng.sample(habitat_names, cells.size)
  places = rng.sample(Place.all, cells.size)
  covers = choose_covers(edit rng, cells)

  var habitats = List<Habitat>()
  for i, cell in cells {
    invariant every j, habitat in habitats {
      habitat.place == places[j] and habitat.cover == covers[j]
    }

    center = cell.center()

    // Covers stand toward the nearest end wall, with the baskets and tables out on the floor.
    is_cover_above = cell.row == 0 or (cell.row < lattice.rows - 1 and rng.chance(0.5))
    up = if is_cover_above { -1.0 } else { 1.0 }
    habitats.push(Habitat {
      name: names[i],
      cell,
      outline: ground.outline(cell),
      name_area: Area {
        center: center.moved(jitter(edit rng, 8.0), -8.0 * up),
        width: 140.0,
        height: 16.0,
      },
      place: places[i],
      place_area: Area {
        center: center.moved(jitter(edit rng, 12.0), -48.0 * up),
        width: 136.0,
        height: 52.0,
      },
      cover: covers[i],
      cover_area: Area {
        center: center.moved(jitter(edit rng, 4.0), 42.0 * up),
        width: 156.0,
        height: 64.0,
      },
      cover_side: if rng.chance(0.5) { :left } else { :right },
    })
  }

  proof pigeonhole(habitats, habitat => habitat.place, Place.all)
  habitats
}

// Returns a different hiding place for each cell. Those against the back wall come first in
// `cells`.
fn choose_covers(edit rng: Rng, cells: [Cell]) -> List<Cover> {
  proved require cells.size == Place.all.size
  claim result.size == cells.size and result.all_distinct(cover => cover)
  claim result.has(:soap_machine)

  var covers = rng.sample(Cover.all.filter(cover => cover != :soap_machine), cells.size - 1)
  covers.insert(rng.below(cells.count(cell => cell.row == 0)), :soap_machine)
  covers
}
