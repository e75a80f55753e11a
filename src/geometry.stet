// Points and boxes on a plate. On A3 a unit is a quarter of a millimetre. y runs down the page.
import random { Rng }

pub data Point { x: F64, y: F64 }

pub fn point(x: F64, y: F64) -> Point { Point { x, y } }

pub fn Point.moved(self, right: F64, down: F64) -> Point { point(@x + right, @y + down) }

pub fn Point.distance(self, other: Point) -> F64 { (other.x - @x).hypot(other.y - @y) }

// Returns the point that's this fraction of the way to `other`.
pub fn Point.toward(self, other: Point, fraction: F64) -> Point {
  @moved((other.x - @x) * fraction, (other.y - @y) * fraction)
}

// Steps at right angles to the way to `other`.
pub fn Point.aside(self, other: Point, step: F64) -> Point {
  scale = step / @distance(other)
  @moved((@y - other.y) * scale, (other.x - @x) * scale)
}

pub table Side | sign: F64 {
  left         | -1.0
  right        | 1.0
}

pub table Side.opposite(self) -> Side {
  :left  => :right
  :right => :left
}

pub fn Point.beside(self, side: Side, distance: F64) -> Point { @moved(side.sign * distance, 0.0) }

// The form that SVG's paths and transforms take.
pub Point is Shown {
  fn text(self) -> Text { "{@x.round_to(1)} {@y.round_to(1)}" }
}

pub data Area { center: Point, width: F64, height: F64 }

// The area that's just this point.
pub fn Point.area(self) -> Area { Area { center: self, width: 0.0, height: 0.0 } }

pub fn Area.corners(self) -> List<Point> {
  [(-0.5, -0.5), (0.5, -0.5), (0.5, 0.5), (-0.5, 0.5)].map(((across, down)) => {
    @center.moved(across * @width, down * @height)
  })
}

pub fn Area.grown(self, margin: F64) -> Area {
  Area { center: @center, width: @width + 2.0 * margin, height: @height + 2.0 * margin }
}

pub fn Area.holds(self, spot: Point) -> Bool {
  (spot.x - @center.x).abs() <= @width / 2.0 and (spot.y - @center.y).abs() <= @height / 2.0
}

// This is 0 for a point inside the area.
pub fn Area.distance(self, to: Point) -> F64 {
  across = max((to.x - @center.x).abs() - @width / 2.0, 0.0)
  across.hypot(max((to.y - @center.y).abs() - @height / 2.0, 0.0))
}

// This is 0 for areas that touch or overlap.
pub fn Area.gap(self, other: Area) -> F64 {
  Area { ..self, width: @width + other.width, height: @height + other.height }.distance(
    other.center
  )
}

// Whether all of the straight line between two points is at least `blank` away. It may say no of a
// line that's clear by less than a hundredth of a unit.
pub fn Area.is_clear_of(self, from: Point, to: Point, blank: F64) -> Bool {
  middle = from.toward(to, 0.5)
  (spare, reach) = (@distance(middle) - blank, middle.distance(to))
  if spare >= reach { return true }
  spare >= 0.01 and @is_clear_of(from, middle, blank) and @is_clear_of(middle, to, blank)
}

// A point is inside a polygon if a ray from it crosses an odd number of sides.
pub fn Point.is_inside(self, polygon: [Point]) -> Bool {
  var is_odd = false
  for i, a in polygon {
    b = polygon[(i + 1) % polygon.size]
    if (a.y > @y) != (b.y > @y) and @x < a.toward(b, (@y - a.y) / (b.y - a.y)).x {
      is_odd = not is_odd
    }
  }

  is_odd
}

// Returns points along the cubic Bézier curve with these control points, including both ends.
pub fn bezier(controls: [Point; 4], steps: Size) -> List<Point> {
  [start, near, far, end] = controls
  List.filled_by(steps + 1, step => {
    t = F64(step) / F64(steps)
    (a, b, c) = (start.toward(near, t), near.toward(far, t), far.toward(end, t))
    a.toward(b, t).toward(b.toward(c, t), t)
  })
}

// Returns a number between `-limit` and `limit`.
pub fn jitter(edit rng: Rng, limit: F64) -> F64 { limit * (2.0 * rng.float() - 1.0) }

expect "{point(1.26, -3.0)}" == "1.3 -3"
expect point(1.0, 1.0).distance(point(4.0, 5.0)) == 5.0
expect point(5.0, 1.0).beside(Side.right.opposite(), 2.0) == point(3.0, 1.0)
expect point(0.0, 0.0).aside(point(9.0, 0.0), 2.0) == point(0.0, 2.0)

test "an area holds its center, and not a point beside it" {
  area = Area { center: point(0.0, 0.0), width: 4.0, height: 2.0 }
  expect area.center.is_inside(area.corners()) and area.distance(area.center) == 0.0
  expect not point(-3.0, 0.0).is_inside(area.corners()) and area.distance(point(5.0, 5.0)) == 5.0
  expect area.holds(point(2.0, -1.0)) and not area.holds(each(point(-3.0, 0.0), point(0.0, 1.5)))
  expect area.grown(1.0).corners()[0] == point(-3.0, -2.0)
}

test "the gap between two areas is from edge to edge" {
  area = Area { center: point(0.0, 0.0), width: 4.0, height: 2.0 }
  expect area.gap(Area { ..area, center: point(7.0, -6.0) }) == 5.0
  expect area.gap(Area { ..area, center: point(3.0, 1.0) }) == 0.0
}

test "a line can be too near an area, though both its ends are far enough" {
  area = Area { center: point(0.0, 0.0), width: 4.0, height: 2.0 }
  (from, to, nearest) = each(
    (point(-9.0, 4.0), point(30.0, 4.0), 3.0),  // along a side
    (point(1.0, 8.0), point(13.0, -1.0), 5.0),  // past a corner
    (point(5.0, 5.0), point(5.0, 5.0), 5.0),
  )
  expect area.is_clear_of(from, to, nearest - 0.02)
  expect not area.is_clear_of(from, to, nearest + 0.001)
  expect not area.is_clear_of(point(0.0, -9.0), point(0.0, 30.0), 1.0)
}
