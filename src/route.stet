// Draws the sock's route over the map, as a careful reader would have pencilled it.
import markup
import ./clues { Migration }
import ./floor_plan { FloorPlan }
import ./furniture
import ./geometry { Area, Point, point }
import ./ink
import ./lattice { room_height, room_width }
import ./specimens { Specimen }

const badge_radius = 12.0
const steps_per_leg = 64

// How far an arrow's ink reaches to each side, along its line and at its head.
const line_reach = 2.0
const head_reach = 5.5
const head_length = 13.0

// The blank that's left around anything that has to be read.
const gap = 2.0

// From a number's middle to the points of another leg, allowing for the ink between two of them.
const disc_to_other_leg = badge_radius + gap + head_reach + 2.5

const floor = Area {
  center: point(room_width / 2.0, room_height / 2.0),
  width: room_width - 16.0,
  height: room_height - 16.0,
}

// In degrees, from the straight way between two stops.
const headings: List<F64> = [-90.0, -70.0, -50.0, -30.0, -10.0, 10.0, 30.0, 50.0, 70.0, 90.0]

// How far a curve holds its heading, as a fraction of the way between its stops. The fine ones
// make six times as many curves, so they're only tried where the usual ones find no way
// through.
const usual_sweeps: List<F64> = [0.15, 0.45]
const fine_sweeps: List<F64> = [0.05, 0.15, 0.25, 0.35, 0.45]

// An arrow, and the spot on it for its load's number. The sock makes the last leg on its own, so
// that one has no number.
data Leg { line: List<Point>, disc: Point? = none }

// The first washer, each crossing, the last dryer and the roost.
fn stops(plan: FloorPlan, migration: Migration) -> List<Point> {
  loads = migration.loads
  [plan.washers[loads[0].washer - 1]]
    + migration.crossings.map(place => plan.habitat_of(place).place_at())
    + [plan.dryers[loads[loads.size - 1].dryer - 1], plan.habitat_of(migration.roost).cover_at()]
}

// `washed` has the specimens in the order of their washes.
pub fn draw(plan: FloorPlan, migration: Migration, washed: [Specimen]) -> Html {
  var under = List<Html>(), over = List<Html>()
  for specimen in washed {
    washer = specimen.load.washer
    under.push(ink.placed(plan.washers[washer - 1], [
      furniture.washer(washer, specimen.shade.color(), specimen.shade.lettering()),
    ]))
  }

  points = stops(plan, migration)
  for i, leg in find_legs(points, plan) {
    under.push(arrow(leg.line, is_dotted: leg.disc is none))
    if leg.disc is some(at) { over.push(badge(at, washed[i])) }
  }

  for machine in [points[0], points[points.size - 2]] {
    under.push(frame(Area { center: machine.moved(0.0, -1.0), width: 46.0, height: 64.0 }, 1.6))
  }

  cover = plan.habitat_of(migration.roost).cover_area
  roost = frame(Area { ..cover, width: cover.width + 16.0, height: cover.height + 4.0 }, 3.0)
  under.push("<g class='roost'>{roost}</g>\n")
  Html.join(under + over)
}

fn frame(area: Area, thickness: F64) -> Html {
  corner = area.corners()[0]
  """
    <rect x='{corner.x.round_to(1)}' y='{corner.y.round_to(1)}' width='{area.width}' height='{area.height}' rx='9' stroke='{ink.red}' stroke-width='{thickness}'/>
    """
}

// A specimen's number on a disc of its shade.
pub fn badge(at: Point, specimen: Specimen) -> Html {
  disc: Html = "<circle r='{badge_radius}' fill='{specimen.shade.color()}' stroke-width='1.2'/>"
  lettering = specimen.shade.lettering()
  number = ink.label(point(0.0, 5.5), "{specimen.number}", 16.0, :bold, :middle, lettering)
  ink.placed(at, [disc, number])
}

// Joins each stop to the next by whichever curve hides least of the map and of the other legs. The
// short legs go first, as they have the fewest places for a number, and the rest keep off those.
fn find_legs(points: [Point], plan: FloorPlan) -> List<Leg> {
  var names = plan.names(), obstacles = plan.landmarks(), drawn = List<Point>()
  var legs = List.filled(points.size - 1, Leg { line: [] })
  for i in List.filled_by(legs.size, n => n).sorted_by(n => points[n].distance(points[n + 1])) {
    curves = ways_between(points[i], points[i + 1], names)
      .map(curve => (nuisance(curve, obstacles, drawn), curve))
      .sorted_by(scored => scored.0)
      .map(scored => scored.1)
    legs[i] = if i == legs.size - 1 {
      Leg { line: curves[0] }
    } else {
      numbered(curves, names, obstacles, drawn)
    }

    drawn.extend(legs[i].line)
    if legs[i].disc is some(center) {
      disc = Area { center, width: 2.0 * badge_radius, height: 2.0 * badge_radius }
      names.push(disc)
      obstacles.push(disc)
    }
  }

  legs
}

// Takes the first curve that has room for a number, or if none has, the very first.
fn numbered(curves: [List<Point>], names: [Area], obstacles: [Area], drawn: [Point]) -> Leg {
  for line in curves {
    spots = middle_of(line).filter(spot => {
      spot.distance(line[line.size - 1]) > badge_radius + head_length
        and names.all(name => name.distance(spot) > badge_radius + gap + 1.0)
        and drawn.all(step => step.distance(spot) > disc_to_other_leg)
    })

    if not spots.is_empty() {
      return Leg { line, disc: clearest_spot(spots, obstacles, drawn) }
    }
  }

  Leg { line: curves[0], disc: clearest_spot(middle_of(curves[0]), obstacles, drawn) }
}

fn middle_of(line: [Point]) -> [Point] { line[line.size / 5..line.size - line.size / 4] }

fn ways_between(from: Point, to: Point, names: [Area]) -> List<List<Point>> {
  usual = least_harmful(curves_between(from, to, usual_sweeps), names)
  if smudges(usual[0], names) == 0 { return usual }
  least_harmful(curves_between(from, to, fine_sweeps), names)
}

// Returns a curve for each way of heading out from one stop and in to the other.
fn curves_between(from: Point, to: Point, sweeps: [F64]) -> List<List<Point>> {
  var curves = List<List<Point>>()
  for near in pulls(from, to, sweeps) {
    for far in pulls(to, from, sweeps) {
      curve = geometry.bezier([from, near, far, to], steps_per_leg)

      // It stops short of the picture at each end.
      curves.push(curve.filter(step => step.distance(from) > 24.0 and step.distance(to) > 28.0))
    }
  }

  curves
}

// Returns the control points that make a curve leave `from` on each heading, tightly or widely.
fn pulls(from: Point, to: Point, sweeps: [F64]) -> List<Point> {
  sweeps.flat_map(sweep => headings.map(heading => {
    reach = 50.0 + sweep * from.distance(to)
    angle = (to.y - from.y).atan2(to.x - from.x) + heading.to_radians()
    from.moved(reach * angle.cos(), reach * angle.sin())
  }))
}

// Keeps the curves that stay indoors and touch none of `names`. A smudged plate is better than no
// plate, so if there are none, it keeps the ones that come nearest.
fn least_harmful(curves: [List<Point>], names: [Area]) -> List<List<Point>> {
  harms = curves.map(curve => {
    (curve.any(step => not floor.holds(step)), smudges(curve, names))
  })

  least = harms.min()
  var kept = List<List<Point>>()
  for i, curve in curves {
    if harms[i] == least { kept.push(curve) }
  }

  kept
}

// Counts the steps of a line where its arrow could ink one of these areas.
fn smudges(line: [Point], areas: [Area]) -> Int {
  tip = line[line.size - 1]
  var count = 0
  for i in 1..line.size {
    (from, to) = (line[i - 1], line[i])
    reach = if to.distance(tip) <= head_length { head_reach } else { line_reach }
    (middle, margin) = (from.toward(to, 0.5), from.distance(to) / 2.0 + reach + gap)
    if areas.any(area => area.grown(margin).holds(middle)) { count += 1 }
  }

  count
}

// The curve's length, with the parts that are in the way counted many times over.
fn nuisance(curve: [Point], obstacles: [Area], drawn: [Point]) -> F64 {
  var total = 0.0
  for i in 1..curve.size {
    step = curve[i]
    var weight = 1.0
    if obstacles.any(area => area.holds(step)) { weight += 12.0 }
    if drawn.any(other => (other.x - step.x).abs() + (other.y - step.y).abs() < 16.0) {
      weight += 5.0
    }

    total += weight * step.distance(curve[i - 1])
  }

  total
}

// Returns the spot that's farthest from everything else.
fn clearest_spot(spots: [Point], obstacles: [Area], other_legs: [Point]) -> Point {
  clearest = spots.max_by(step => {
    gaps =
      obstacles.map(area => area.distance(step)) + other_legs.map(other => other.distance(step))
    gaps.min_by(each => each) else panic("the map is empty")
  })

  clearest else panic("the leg is empty")
}

fn arrow(leg: [Point], is_dotted: Bool) -> Html {
  (before, tip) = (leg[leg.size - 3], leg[leg.size - 1])
  neck = tip.toward(before, head_length / tip.distance(before))
  head = "M{tip}L{neck.aside(tip, head_reach)}L{neck.aside(tip, -head_reach)}Z"
  thickness = if is_dotted { 4.0 } else { 2.4 }
  dashes: Literal = if is_dotted { "0.1 7" } else { "none" }
  """
    <path class='leg' d='{ink.curve(leg)}' stroke='{ink.red}' stroke-width='{thickness}' stroke-dasharray='{dashes}'/>
    <path d='{head}' fill='{ink.red}' stroke='{ink.red}'/>

    """
}
