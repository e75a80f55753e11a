// Draws the sock's route over the map, as a careful reader would have pencilled it.
import markup
import ./clues { Migration }
import ./floor_plan { FloorPlan }
import ./furniture
import ./geometry { Area, Point, point }
import ./ink
import ./lattice { room_width }
import ./map
import ./pathfinder { Floor }
import ./specimens { Specimen }

const tag_width = 34.0
const tag_height = 17.0

// How far an arrow's head reaches to each side of its line, and back along it.
const head_reach = 5.5
const head_length = 13.0

// The blank that's left around anything that has to be read.
const gap = 2.0

// From a number's tag to the middle of any other arrow's line, and to its head. That's a millimetre
// of A3, and enough for rounding both to a tenth of a unit.
const tag_to_other_arrow = 4.2

// From a number's tag to the points of another leg, allowing for the ink between two of them.
const tag_to_other_leg = gap + head_reach + 2.5

// Another arrow that would come nearer than this to a number's tag breaks off there. That
// mustn't be so near its tail or its tip that it loses one.
const tag_to_break = 6.0
const tag_to_other_end = tag_to_break + 2.0 * head_length

// How many other ways an arrow may try, if it has no room for its tag.
const max_detours = 12

// How many times the whole route may be laid out, to find one that crowds no tag.
const max_layouts = 20

// An arrow, and the tag on it for its load's number. The sock makes the last leg on its own, so
// that one has no number.
data Leg { line: List<Point>, tag: Area? = none }

// The line breaks off short of the other tags, so that a number only ever touches its own arrow.
fn Leg.pieces(self, legs: [Leg]) -> List<List<Point>> {
  other_tags = legs.filter_map(other => other.tag).filter(tag => tag != @tag)
  @line
    .split_where(step => other_tags.any(tag => tag.distance(step) < tag_to_break))
    .filter(piece => piece.size > 1)
    .map(piece => copy piece)
}

// The tip, and the two barbs.
fn Leg.head(self) -> List<Point> {
  (before, tip) = (@line[@line.size - 3], @line[@line.size - 1])
  neck = tip.toward(before, head_length / tip.distance(before))
  [tip, neck.aside(tip, head_reach), neck.aside(tip, -head_reach)]
}

// The tags that another arrow comes too near, as it's drawn.
fn crowded_tags(legs: [Leg]) -> List<Area> {
  var crowded = List<Area>()
  for i, leg in legs {
    head = leg.head()
    strokes = leg.pieces(legs) + [head + [head[0]]]
    for j, other in legs {
      tag = other.tag else continue
      if i != j and strokes.any(stroke => is_too_near(stroke, tag)) { crowded.push(tag) }
    }
  }

  crowded
}

fn is_too_near(stroke: [Point], tag: Area) -> Bool {
  for i in 1..stroke.size {
    if not tag.is_clear_of(stroke[i - 1], stroke[i], tag_to_other_arrow) { return true }
  }

  false
}

// The first washer, each crossing, the last dryer and the roost.
fn stops(plan: FloorPlan, migration: Migration) -> List<Point> {
  loads = migration.loads
  [plan.washers[loads[0].washer - 1]]
    + migration.crossings.map(place => plan.habitat_of(place).place_at())
    + [plan.dryers[loads[loads.size - 1].dryer - 1], plan.habitat_of(migration.roost).cover_at()]
}

// `washed` has the specimens in the order of their washes.
pub fn draw(plan: FloorPlan, migration: Migration, washed: [Specimen]) -> Html {
  var under = List<Html>(), over = List<Html>()
  for specimen in washed {
    washer = specimen.load.washer
    under.push(ink.placed(plan.washers[washer - 1], [
      furniture.washer(washer, specimen.shade.color(), specimen.shade.lettering()),
    ]))
  }

  legs = find_legs(plan, migration)
  for i, leg in legs {
    under.push(arrow(leg, legs))
    if leg.tag is some(tag) { over.push(badge(tag.center, washed[i])) }
  }

  points = stops(plan, migration)
  for machine in [points[0], points[points.size - 2]] {
    under.push(frame(Area { center: machine.moved(0.0, -1.0), width: 46.0, height: 64.0 }, 1.6))
  }

  under.push("<g class='roost'>{frame(roost_area(plan, migration), 3.0)}</g>\n")
  Html.join(under + over)
}

fn roost_area(plan: FloorPlan, migration: Migration) -> Area {
  cover = plan.habitat_of(migration.roost).cover_area
  Area { ..cover, width: cover.width + 16.0, height: cover.height + 4.0 }
}

fn frame(area: Area, thickness: F64) -> Html {
  corner = area.corners()[0]
  """
    <rect x='{corner.x.round_to(1)}' y='{corner.y.round_to(1)}' width='{area.width}' height='{area.height}' rx='9' stroke='{ink.red}' stroke-width='{thickness}'/>
    """
}

fn tag_at(center: Point) -> Area { Area { center, width: tag_width, height: tag_height } }

// A specimen's number on a tag of its shade. It's oblong, and says "No.", so that it can't be taken
// for a washer's porthole.
pub fn badge(at: Point, specimen: Specimen) -> Html {
  tag: Html = """
    <rect class='tag' x='{-tag_width / 2.0}' y='{-tag_height / 2.0}' width='{tag_width}' height='{tag_height}' fill='{specimen.shade.color()}' stroke-width='1'/>
    """
  lettering = specimen.shade.lettering()
  number = ink.label(point(0.0, 4.5), specimen.title(), 13.0, :bold, :middle, lettering)
  ink.placed(at, [tag, number])
}

// Lays out the route until no arrow crowds another's tag. Each try keeps the tags off the spots
// where one was crowded before.
fn find_legs(plan: FloorPlan, migration: Migration) -> List<Leg> {
  claim crowded_tags(result).is_empty()

  var bad_spots = List<Point>()
  for _ in 0..max_layouts {
    legs = lay_out_legs(plan, migration, bad_spots)
    crowded = crowded_tags(legs)
    if crowded.is_empty() { return legs }
    bad_spots.append(crowded.map(tag => tag.center))
  }

  panic("every layout crowds a tag")
}

// Joins each stop to the next by a way that touches no lettering, and hides least of the pictures
// and of the other legs. The short legs go first, as they have the fewest places for a number, and
// the rest keep off those.
fn lay_out_legs(plan: FloorPlan, migration: Migration, bad_spots: [Point]) -> List<Leg> {
  points = stops(plan, migration)
  lettering = map.lettering(plan)
  var obstacles = plan.landmarks()
  obstacles.push(roost_area(plan, migration).grown(4.0))
  var floor = Floor()
  for area in obstacles { floor.discourage(area, 8.0, 20.0) }
  for area in lettering { floor.fence_off(area) }
  var off_limits = lettering + bad_spots.map(spot => spot.area())

  var legs = List.filled(points.size - 1, Leg { line: [] }), lines = List<List<Point>>()
  for i in List.filled_by(legs.size, n => n).sorted_by(n => points[n].distance(points[n + 1])) {
    (from, to) = (points[i], points[i + 1])
    legs[i] = if i < legs.size - 1 {
      tagged_leg(floor, from, to, off_limits, obstacles, lines)
    } else {
      Leg { line: floor.way(from, to) }
    }

    if legs[i].tag is some(tag) {
      floor.fence_off(tag)
      off_limits.push(tag)
      obstacles.push(tag)
    }

    line = legs[i].line
    for step in line { floor.discourage(step.area(), 16.0, 14.0) }
    for end in [line[0], line[line.size - 1]] { floor.discourage(end.area(), 24.0, 80.0) }
    lines.push(line)
  }

  legs
}

// A way can be too short or too hemmed in for a tag. The arrow then bows out until there's room.
fn tagged_leg(
  floor: Floor,
  from: Point,
  to: Point,
  off_limits: [Area],
  obstacles: [Area],
  others: [List<Point>],
) -> Leg {
  var trodden = copy floor, detours = 0
  loop {
    line = trodden.way(from, to)
    (tag, hides_nothing) = place_tag(line, off_limits, obstacles, others)
    if hides_nothing or detours == max_detours { return Leg { line, tag } }

    for step in line { trodden.discourage(step.area(), 16.0, 14.0) }
    detours += 1
  }
}

// Returns the best spot on a line for its tag, and whether the tag hides nothing there, which
// matters most. Next it has to keep off the other lines. Then it should be toward the middle, and
// as far as it can be from everything.
fn place_tag(
  line: [Point],
  off_limits: [Area],
  obstacles: [Area],
  others: [List<Point>],
) -> (Area, Bool) {
  (tail, tip) = (line[0], line[line.size - 1])
  ends = others.flat_map(other => [other[0], other[other.size - 1]])
  steps = others.flat_map(other => other)
  middle = line[line.size / 5..line.size - line.size / 4]
  rated = line.map(spot => {
    tag = tag_at(spot)
    is_alone = steps.all(step => tag.distance(step) > tag_to_other_leg)
    hides_nothing = tag.distance(tip) > head_length
      and not tag.holds(tail)
      and tag.corners().all(corner => 0.0 < corner.x < room_width)
      and off_limits.all(area => area.gap(tag) > gap + 1.0)
      and (is_alone or ends.all(end => tag.distance(end) > tag_to_other_end))
    gaps = obstacles.map(area => area.gap(tag)) + steps.map(step => tag.distance(step))
    room = gaps.min_by(each => each) else panic("the map is empty")
    (tag, (hides_nothing, is_alone, middle.has(spot), room))
  })

  (tag, merits) = rated.max_by(each => each.1) else panic("the leg is empty")
  (tag, merits.0)
}

fn arrow(leg: Leg, legs: [Leg]) -> Html {
  (pieces, head) = (leg.pieces(legs), ink.polygon(leg.head()))
  is_dotted = leg.tag is none
  thickness = if is_dotted { 4.0 } else { 2.4 }
  dashes: Literal = if is_dotted { "0.1 7" } else { "none" }
  """
    <path class='leg' d='{pieces.map(piece => ink.curve(piece)).join("")}' stroke='{ink.red}' stroke-width='{thickness}' stroke-dasharray='{dashes}'/>
    <path d='{head}' fill='{ink.red}' stroke='{ink.red}'/>

    """
}
