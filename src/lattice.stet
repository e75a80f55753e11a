// Divides the floor into a grid of cells whose borders meander, as if a surveyor had paced them.
import math { pi }
import random { Rng }
import ./geometry { Point, jitter, point }

pub const columns = 4
pub const rows = 3
pub const room_width = 840.0
pub const room_height = 600.0

const steps_per_border = 16

// A cell, or the corner at its top left.
pub data Cell { column: Int, row: Int }

pub fn Cell.moved(self, right: Int, down: Int) -> Cell {
  Cell { column: @column + right, row: @row + down }
}

pub fn Cell.center(self) -> Point { grid_point(self).toward(grid_point(@moved(1, 1)), 0.5) }

pub fn all_cells() -> List<Cell> {
  claim result.size == columns * rows and result.all_distinct(cell => cell)
  claim every cell: Cell {
    result.has(cell) == (0 <= cell.column < columns and 0 <= cell.row < rows)
  }

  List.filled_by(columns * rows, i => Cell { column: i % columns, row: i / columns })
}

fn grid_point(corner: Cell) -> Point {
  point(room_width * F64(corner.column) / F64(columns), room_height * F64(corner.row) / F64(rows))
}

fn is_side_wall(corner: Cell) -> Bool { corner.column == 0 or corner.column == columns }
fn is_end_wall(corner: Cell) -> Bool { corner.row == 0 or corner.row == rows }

// Each border is kept once, running right or down, so the cells on its two sides fit exactly.
pub type Lattice { corners: Map<Cell, Point>, borders: Map<(Cell, Cell), List<Point>> }

pub fn Lattice.new(edit rng: Rng) -> Lattice {
  var corners = Map<Cell, Point>()
  for row in 0..=rows {
    for column in 0..=columns {
      corner = Cell { column, row }
      right = if is_side_wall(corner) { 0.0 } else { jitter(edit rng, 11.0) }
      down = if is_end_wall(corner) { 0.0 } else { jitter(edit rng, 14.0) }
      corners[corner] = grid_point(corner).moved(right, down)
    }
  }

  var borders = Map<(Cell, Cell), List<Point>>()
  for from, start in corners {
    for (to, is_wall) in [
      (from.moved(1, 0), is_end_wall(from)),
      (from.moved(0, 1), is_side_wall(from)),
    ] {
      end = corners.get(to) else continue
      borders[(from, to)] = meander(edit rng, start, end, if is_wall { 0.0 } else { 9.0 })
    }
  }

  Lattice { corners, borders }
}

// Returns a line that strays from the straight one by no more than `reach`.
fn meander(edit rng: Rng, start: Point, end: Point, reach: F64) -> List<Point> {
  bends = F64(rng.between(2, 3))
  sway = if rng.chance(0.5) { 0.75 * reach } else { -0.75 * reach }
  ripple = jitter(edit rng, 0.25 * reach)
  List.filled_by(steps_per_border + 1, step => {
    along = F64(step) / F64(steps_per_border)
    stray = sway * (bends * pi * along).sin() + ripple * (5.0 * pi * along).sin()
    start.aside(end, stray).moved((end.x - start.x) * along, (end.y - start.y) * along)
  })
}

pub fn Lattice.corner(self, at: Cell) -> Point { @corners.get(at) else panic("outside the room") }

// Follows the borders through these corners, each of which is next to the one before.
pub fn Lattice.trail(self, corners: [Cell]) -> List<Point> {
  var points = List.filled(1, @corner(corners[0]))
  for i in 1..corners.size {
    (from, to) = (corners[i - 1], corners[i])
    if @borders.get((from, to)) is some(border) {
      points.extend(border[1..])
    } else {
      border = @borders.get((to, from)) else panic("the corners aren't neighbors")
      points.extend(border.reversed()[1..])
    }
  }

  points
}

pub fn Lattice.outline(self, cell: Cell) -> List<Point> {
  @trail([cell, cell.moved(1, 0), cell.moved(1, 1), cell.moved(0, 1), cell])
}

// Returns each border of these cells once.
pub fn Lattice.borders_of(self, cells: [Cell]) -> List<List<Point>> {
  @borders.filter_map(((from, to), border) => {
    other_side = if from.row == to.row { from.moved(0, -1) } else { from.moved(-1, 0) }
    if cells.has(from) or cells.has(other_side) { border } else { none }
  })
}

test "every spot on the floor is in exactly one cell" (seed: Int) {
  var rng = random.new(seed)
  lattice = Lattice(edit rng)
  outlines = all_cells().map(cell => lattice.outline(cell))
  for _ in 0..50 {
    spot = point(room_width * rng.float(), room_height * rng.float())
    expect outlines.count(outline => spot.is_inside(outline)) == 1
  }
}

test "two cells side by side have seven borders" {
  var rng = random.new(1)
  expect Lattice(edit rng).borders_of(all_cells()[..2]).size == 7
}
