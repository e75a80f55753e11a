// Shows a shade twice over: as a color, and as specks that can be counted on a gray printout.
import markup
import random
import ./geometry { Point, point }
import ./ink
import ./papers { Paper }
import ./shades { Shade }

// The specks are laid out in A3's units, and print at the same size on either paper.
const side = Paper.a3.units_per_cm()
const speck_radius = 1.05

// Each shade takes its specks from the front of this list, so a paler one only ever loses specks.
const scatter: List<Point> = scatter_evenly(Shade.shocking_rose.specks)

// Each point is the one of many candidates that's farthest from those before it, so that the points
// are evenly spread however many are taken.
fn scatter_evenly(count: Size) -> List<Point> {
  var rng = random.new(3), points = List.filled(1, point(12.0, 13.0))
  while points.size < count {
    // The first few keep well clear of the frame, where a reader could miss one of only two.
    margin = max(9.0 - 0.6 * F64(points.size), 2.0)
    span = side - 2.0 * margin
    candidates =
      List.filled_by(30, _ => point(margin + span * rng.float(), margin + span * rng.float()))
    best = candidates.max_by(candidate => clearance(candidate, points)) else panic("no candidates")
    points.push(best)
  }

  points
}

// The distance to the nearest of `points`, when the square is repeated as a tile.
fn clearance(from: Point, points: [Point]) -> F64 {
  var nearest = F64.infinity()
  for other in points {
    across = (from.x - other.x).abs()
    down = (from.y - other.y).abs()
    nearest = min(nearest, min(across, side - across).hypot(min(down, side - down)))
  }

  nearest
}

fn specks(shade: Shade, paper: Paper) -> Html {
  scale = paper.units_per_cm() / side
  radius = (scale * speck_radius).round_to(2)
  var dots = List<Html>()
  for at in scatter[..shade.specks] {
    (x, y) = (scale * at.x, scale * at.y)
    dots.push("<circle cx='{x.round_to(1)}' cy='{y.round_to(1)}' r='{radius}'/>")
  }

  "<g fill='{ink.black}' stroke='none'>{dots}</g>"
}

// A square centimetre of the shade, with its top left corner at `at`.
pub fn quadrat(at: Point, shade: Shade, paper: Paper) -> Html {
  cm = paper.units_per_cm().round_to(2)
  """
    <g class='quadrat' transform='translate({at})'><rect width='{cm}' height='{cm}' fill='{shade.color()}' stroke-width='0.9'/>{specks(shade, paper)}</g>

    """
}

// Fills SVG path data with the shade. It defines a pattern, so a plate may dye in each shade once.
pub fn dyed(path: Str, shade: Shade, paper: Paper) -> Html {
  cm = paper.units_per_cm().round_to(2)
  """
    <pattern id='specks{shade.specks}' width='{cm}' height='{cm}' patternUnits='userSpaceOnUse'>{specks(shade, paper)}</pattern>
    {ink.shape(path, shade.color(), 1.5)}<path d='{path}' fill='url(#specks{shade.specks})' stroke='none'/>

    """
}

test "a quadrat has as many specks as its shade says" (shade: Shade, paper: Paper) {
  expect quadrat(point(0.0, 0.0), shade, paper).text().count("<circle") == shade.specks
}

test "on A4, the square is still a centimetre, and a speck is still half a millimetre across" {
  // A millimetre is 1188 / 210 units.
  at = point(0.0, 0.0)
  drawn = each(quadrat(at, :prawn, :a4).into_text(), dyed("M0 0", :prawn, :a4).into_text())
  expect drawn.contains("width='56.57' height='56.57'") and drawn.count("r='1.49'") == 12
}

test "no two specks run together" {
  for i, speck in scatter { expect clearance(speck, scatter[..i]) >= 3.0 * speck_radius }
}
