// Finds a smooth way across the map's floor, around whatever is drawn on it.
import graph
import ./geometry { Area, Point, point }
import ./lattice { room_height, room_width }

// The search steps between the pegs of a grid, which stops two pegs short of the walls.
const pitch = 5.0
const margin = 2.0 * pitch
const columns = pegs_in(room_width - 2.0 * margin) + 1
const rows = pegs_in(room_height - 2.0 * margin) + 1

// A king's moves and a knight's, each with ten times its length.
const moves: List<(Int, Int, Int)> = [(1, 0, 10), (1, 1, 14), (2, 1, 22), (1, 2, 22)].flat_map(
  ((x, y, length)) => [(x, y, length), (-y, x, length), (-x, -y, length), (y, -x, length)]
)

// What a peg costs. Any detour is cheaper than one that's fenced off.
const open_cost = 10
const fenced_cost = 1_000_000

// What's added to the pegs around something: `cost` on it, fading to nothing at `reach` from it.
pub data Toll { cost: F64, reach: F64 }

// How far a way's points keep from what's fenced off. The toll keeps them a little farther if it
// can, to leave room for rounding the corners.
const clearance = 10.0
const near_fence = Toll { cost: 20.0, reach: 2.0 * clearance }

// A way stops this far short of each end, to leave room for the picture there.
const stand_off = 26.0

const smoothing_passes = 70
const finishing_passes = 10

// `costs` has the cost of each peg, row by row.
pub type Floor { costs: List<Int>, fences: List<Area> }

pub fn Floor.new() -> Floor {
  Floor { costs: List.filled(columns * rows, open_cost), fences: [] }
}

fn pegs_in(distance: F64) -> Int {
  (distance / pitch).round().to_int() else panic("not a distance")
}

fn peg_at(peg: Int) -> Point {
  point(margin + pitch * F64(peg % columns), margin + pitch * F64(peg / columns))
}

fn nearest_peg(spot: Point) -> Int {
  pegs_in(spot.y - margin) * columns + pegs_in(spot.x - margin)
}

// Returns the pegs within `reach` of an area, each with its distance from it.
fn pegs_near(area: Area, reach: F64) -> List<(Int, F64)> {
  corners = area.grown(reach).corners()
  (first, last) = (corners[0].moved(-margin, -margin), corners[2].moved(-margin, -margin))
  var near = List<(Int, F64)>()
  for row in max(pegs_in(first.y), 0)..min(pegs_in(last.y) + 1, rows) {
    for column in max(pegs_in(first.x), 0)..min(pegs_in(last.x) + 1, columns) {
      peg = row * columns + column
      distance = area.distance(peg_at(peg))
      if distance < reach { near.push((peg, distance)) }
    }
  }

  near
}

// Makes it dearer to cross an area, or to pass near it.
pub fn Floor.discourage(edit self, area: Area, toll: Toll) {
  Toll { cost, reach } = toll
  for (peg, distance) in pegs_near(area, reach) {
    @costs[peg] += (cost * (1.0 - distance / reach)).to_int() else panic("not a cost")
  }
}

pub fn Floor.discourage_around(edit self, spots: [Point], toll: Toll) {
  for spot in spots { @discourage(spot.area(), toll) }
}

// Keeps every later way `clearance` from an area.
pub fn Floor.fence_off(edit self, area: Area) {
  @discourage(area, near_fence)
  for (peg, _) in pegs_near(area, clearance) { @costs[peg] = fenced_cost }
  @fences.push(area)
}

// Returns points along the cheapest way from one picture to another.
pub fn Floor.way(self, from: Point, to: Point) -> List<Point> {
  ends = [from, to]
  pegs = @cheapest_pegs(from, to)
  var line = pegs.map(peg => peg_at(peg))

  // Each point is drawn toward its neighbors, but never over a fence. It keeps off much dearer
  // ground too, so that two ways don't slide together, until the last passes take out the kinks.
  for pass in 0..smoothing_passes + finishing_passes {
    for i in 1..line.size - 1 {
      eased = line[i].toward(line[i - 1].toward(line[i + 1], 0.5), 0.5)
      is_dear = @costs[nearest_peg(eased)] > @costs[pegs[i]] + 2 * open_cost
      is_barred = (is_dear and pass < smoothing_passes) or @is_fenced(eased)
      if is_at_an_end(eased, ends) or not is_barred { line[i] = eased }
    }
  }

  line.filter(step => not is_at_an_end(step, ends))
}

fn is_at_an_end(spot: Point, ends: [Point]) -> Bool {
  ends.any(end => end.distance(spot) < stand_off)
}

fn Floor.is_fenced(self, spot: Point) -> Bool {
  @fences.any(area => area.grown(clearance).holds(spot) and area.distance(spot) < clearance)
}

fn Floor.cheapest_pegs(self, from: Point, to: Point) -> List<Int> {
  // The ends of a way aren't drawn, so they can cross anything, such as a machine's own number.
  var costs = @costs
  for center in [from, to] {
    for (peg, _) in pegs_near(center.area(), stand_off) { costs[peg] = open_cost }
  }

  goal = nearest_peg(to)
  var search = graph.Search.new(columns * rows)

  // allow(slow-guard): there is only one start to check.
  search.start([graph.Step { to: nearest_peg(from), cost: 0 }])
  while search.next() is some((at, _)) and at != goal {
    for (right, down, length) in moves {
      (column, row) = (at % columns + right, at / columns + down)
      if not (0 <= column < columns and 0 <= row < rows) { continue }
      next = row * columns + column
      _ = search.relax(graph.Step { to: next, cost: u32(length * costs[next]) })
    }
  }

  path = search.paths.path(goal) else panic("every peg can be reached")
  path.nodes.map(peg => Int(peg))
}

test "across an empty floor, a way is straight, and stops short of its ends" {
  (from, to) = (point(100.0, 100.0), point(300.0, 100.0))
  way = Floor().way(from, to)
  expect way.all(step => step.y == 100.0) and way[0].x == 130.0 and way[way.size - 1].x == 270.0
}

test "a way goes around a fence, even one that reaches the wall" {
  fence = Area { center: point(400.0, each(200.0, 300.0, 400.0)), width: 10.0, height: 400.0 }
  var floor = Floor()
  floor.fence_off(fence)
  way = floor.way(point(300.0, 300.0), point(500.0, 300.0))
  expect way[0].x < 400.0 < way[way.size - 1].x
  for i in 1..way.size {
    expect way[i].distance(way[i - 1]) < 12.0 and fence.distance(way[i]) >= clearance
  }
}
