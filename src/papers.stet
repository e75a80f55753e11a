// The sheets that a plate can be printed on. Both are landscape.

pub table Paper | title: Str | width_mm: Int | height_mm: Int {
  a3            | "A3"       | 420           | 297
  a4            | "A4"       | 297           | 210
}

// A plate is this many units across and down on either paper, so a unit is smaller on A4.
pub const sheet_width = 1680
pub const sheet_height = 1188

// For what has to print at its real size. A4 is a hair wider than the plate, so the height decides.
pub fn Paper.units_per_cm(self) -> F64 { F64(10 * sheet_height) / F64(@height_mm) }

expect Paper.a3.units_per_cm() == 40.0

test "the plate fills the sheet's width to within a tenth of a millimetre" (paper: Paper) {
  spare_mm = F64(paper.width_mm) - F64(10 * sheet_width) / paper.units_per_cm()
  expect 0.0 <= spare_mm < 0.1
}
