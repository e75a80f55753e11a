// Draws the sock life size, stitch by stitch. Its measurements are in millimetres.
import markup
import ./geometry { Point, bezier, point }
import ./ink { shape, stroke }
import ./layouts
import ./papers { Paper }

pub table Variety | epithet: Str | mark: Str {
  banded          | "torquatus"  | "the two pale bands at the throat"
  hooped          | "annulatus"  | "the dark hoops, which break up its outline in a wash"
  darned          | "sartus"     | "an old wound, darned by someone who loved it"
}

const scarlet = "#cf1f2a"
const crimson = "#9c1420"
const cream = "#f3e4cd"

// The knitting is a grid of rows from the cuff to the toe, and wales from the front to the back.
const wales = 24
const cuff_rows = 12
const leg_rows = 38
const heel_rows = 26
const foot_rows = 26
const toe_rows = 16
const last_row = leg_rows + heel_rows + foot_rows + toe_rows

const front: List<Point> = edge(point(88.0, 5.0), [
  [point(89.0, 28.0), point(93.0, 55.0), point(90.0, 82.0)],
  [point(88.0, 98.0), point(83.0, 107.0), point(70.0, 119.0)],
  [point(56.0, 132.0), point(42.0, 143.0), point(27.0, 157.0)],
  [point(10.0, 173.0), point(3.0, 188.0), point(14.0, 201.0)],
])

const back: List<Point> = edge(point(156.0, 2.0), [
  [point(156.0, 28.0), point(153.0, 60.0), point(157.0, 92.0)],
  [point(160.0, 116.0), point(181.0, 149.0), point(126.0, 164.0)],
  [point(108.0, 169.0), point(90.0, 182.0), point(70.0, 197.0)],
  [point(48.0, 213.0), point(25.0, 214.0), point(14.0, 201.0)],
])

// Returns where each row ends, along Bézier curves for the leg, the heel, the foot and the toe.
fn edge(start: Point, curves: [[Point; 3]; 4]) -> List<Point> {
  var ends = List.filled(1, start)
  for i, rows in [leg_rows, heel_rows, foot_rows, toe_rows] {
    [near, far, end] = curves[i]
    ends.extend(bezier([ends[ends.size - 1], near, far, end], rows)[1..])
  }

  ends
}

// Returns the point that's this fraction of the way along a row, which sags as cloth on a leg does.
fn on_row(row: Int, across: F64) -> Point {
  if row == last_row { return front[row] }
  sag = 0.16 * across * (1.0 - across) * front[row].distance(back[row])
  front[row].toward(back[row], across).aside(front[row].toward(back[row], 2.0), sag)
}

fn whole_row(row: Int) -> List<Point> {
  List.filled_by(wales + 1, wale => on_row(row, F64(wale) / F64(wales)))
}

// The outline of the knitting between two rows.
fn band(top: Int, bottom: Int) -> Text {
  ink.polygon(
    whole_row(top)
      + back[top..=bottom]
      + whole_row(bottom).reversed()
      + front[top..=bottom].reversed()
  )
}

fn heel() -> Text {
  inner = List.filled_by(heel_rows + 1, i => {
    from_middle = 2.0 * F64(i) / F64(heel_rows) - 1.0
    on_row(leg_rows + i, 0.56 + 0.44 * from_middle.abs().pow(1.6))
  })

  ink.polygon(inner + back[leg_rows..=leg_rows + heel_rows].reversed())
}

fn stitches() -> Html {
  var ribs = "", vees = ""
  half = 0.4 / F64(wales)
  for wale in 0..wales {
    across = (F64(wale) + 0.5) / F64(wales)
    ribs.add(ink.curve([0, cuff_rows / 2, cuff_rows].map(row => on_row(row, across))))
    for row in cuff_rows..last_row - 1 {
      vees.add(
        "M{on_row(row, across - half)}L{on_row(row + 1, across)} {on_row(row, across + half)}"
      )
    }
  }

  "<g opacity='0.5'>{stroke(ribs, 0.8, "#55060e")}{stroke(vees, 0.22, "#55060e")}</g>\n"
}

// A patch of weaving on the ball of the foot.
fn darn() -> Html {
  var threads = ""
  for i in -5..=5 {
    (offset, reach) = (1.9 * F64(i), 12.5 - 0.2 * F64(i * i) + F64(i.floor_mod(2)))
    threads.add(
      "M{point(offset, -reach)}V{reach.round_to(1)}M{point(-reach, offset)}H{reach.round_to(1)}"
    )
  }

  "<g transform='translate({on_row(82, 0.6)}) rotate(-32)'>{stroke(threads, 1.3, ink.black)}{stroke(threads, 0.9, "#d9c38f")}</g>\n"
}

// Draws it in the plate's own units. Before any tilt, the top left of its bounds is at the origin.
pub fn draw(variety: Variety, paper: Paper) -> Html {
  outline = band(0, last_row)
  markings = match variety {
    :banded => shape(band(15, 18) + band(21, 24), cream, 0.0)
    :hooped => shape([16, 24, 32, 67, 75, 83].map(row => band(row, row + 3)).join(""), crimson, 0.0)
    :darned => Html.join([])
  }

  parts: List<Html> = [
    "<path d='{outline}' transform='translate(2 2)' fill='#ddd4bf' stroke='none'/>\n",
    shape(
      ink.curve([front[0], front[0].toward(back[0], 0.5).moved(0.0, -9.0), back[0]]) + "v6h-68z",
      "#4d0a10",
      0.45,
    ),
    shape(outline, scarlet, 0.0),
    markings,
    shape(heel() + band(last_row - toe_rows + 2, last_row), crimson, 0.2),
    stitches(),
    stroke(
      ink.curve(whole_row(cuff_rows)) + "M88 95q9 3 17 11M84 104q7 4 12 12M78 111q4 3 6 8",
      0.35,
    ),
    if variety is :darned { darn() } else { Html.join([]) },
    "<path class='sock' d='{outline}' stroke-width='0.5'/>\n",
    stroke("M88.5 17c-8 1-10 9-5 12s5-6-1-4s-7 10-3 16", 0.55, scarlet),
  ]
  scale = (paper.units_per_cm() / 10.0).round_to(4)
  tilt = layouts.on(paper).sock_tilt.map(degrees => " rotate({degrees})") else ""
  "<g transform='scale({scale}){tilt}'>\n{parts}</g>\n"
}

// From the back of the heel to the tip of the toe.
pub fn foot_length() -> F64 { back[leg_rows + heel_rows / 2].distance(back[last_row]) }

test "the sock is the size of a real one that has shrunk" {
  expect 160.0 < foot_length() < 180.0
  expect 65.0 < front[0].distance(back[0]) < 80.0
}

test "every variety is drawn at as many units to the millimetre as the sheet is" {
  (paper, transform) = each((Paper.a3, "scale(4)"), (Paper.a4, "scale(5.6571) rotate(12)"))
  drawn = draw(each(Variety.all), paper).into_text()
  expect drawn.starts_with("<g transform='{transform}'>") and not drawn.contains("NaN")
}
