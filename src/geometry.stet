// Points and boxes on a plate. A unit is a quarter of a millimetre, and y runs down the page.

pub const units_per_cm = 40

pub data Point { x: F64, y: F64 }

pub fn point(x: F64, y: F64) -> Point { Point { x, y } }

pub fn Point.moved(self, right: F64, down: F64) -> Point { point(@x + right, @y + down) }

pub fn Point.distance(self, other: Point) -> F64 { (other.x - @x).hypot(other.y - @y) }

// The form that SVG's paths and transforms take.
pub Point is Shown {
  fn text(self) -> Text { "{@x.round_to(1)} {@y.round_to(1)}" }
}

expect "{point(1.26, -3.0)}" == "1.3 -3"
expect point(1.0, 1.0).distance(point(4.0, 5.0)) == 5.0
