// Lays out the sock's route over the map, with a leg from each of its stops to the next.
import ./clues { Migration }
import ./crowding { crowded_tags }
import ./floor_plan { FloorPlan }
import ./geometry { Area, Point }
import ./legs { Leg }
import ./map
import ./pathfinder { Floor, Toll }
import ./tagging { Surroundings }

// What a way pays for passing a picture or a caption, a line that's already been tried or drawn,
// and the tail or the tip of another arrow.
const near_obstacle = Toll { cost: 20.0, reach: 8.0 }
const near_line = Toll { cost: 14.0, reach: 16.0 }
const near_end = Toll { cost: 80.0, reach: 24.0 }

// How many other ways an arrow may try, if it has no room for its tag.
const max_detours = 12

// How many times the whole route may be laid out, to find one that crowds no tag.
const max_layouts = 20

// The first washer, each crossing, the last dryer and the roost.
pub fn stops(plan: FloorPlan, migration: Migration) -> List<Point> {
  loads = migration.loads
  [plan.washers[loads[0].washer - 1]]
    + migration.crossings.map(place => plan.habitat_of(place).place_at())
    + [plan.dryers[loads[loads.size - 1].dryer - 1], plan.habitat_of(migration.roost).cover_at()]
}

// What's framed around the hiding place.
pub fn roost_area(plan: FloorPlan, migration: Migration) -> Area {
  cover = plan.habitat_of(migration.roost).cover_area
  Area { ..cover, width: cover.width + 16.0, height: cover.height + 4.0 }
}

// Lays out the route until no arrow crowds another's tag. Each try keeps the tags off the spots
// where one was crowded before.
pub fn find_legs(plan: FloorPlan, migration: Migration) -> List<Leg> {
  claim crowded_tags(result).is_empty()

  var bad_spots = List<Point>()
  for _ in 0..max_layouts {
    legs = lay_out_legs(plan, migration, bad_spots)
    crowded = crowded_tags(legs)
    if crowded.is_empty() { return legs }
    bad_spots.append(crowded.map(tag => tag.center))
  }

  panic("every layout crowds a tag")
}

// Joins each stop to the next by a way that touches no lettering, and hides least of the pictures
// and of the other legs. The short legs go first, as they have the fewest places for a number, and
// the rest keep off those.
fn lay_out_legs(plan: FloorPlan, migration: Migration, bad_spots: [Point]) -> List<Leg> {
  points = stops(plan, migration)
  lettering = map.lettering(plan)
  obstacles = plan.landmarks() + [roost_area(plan, migration).grown(4.0)]
  var floor = Floor()
  for area in obstacles { floor.discourage(area, near_obstacle) }
  for area in lettering { floor.fence_off(area) }
  var surroundings = Surroundings(lettering + bad_spots.map(spot => spot.area()), obstacles)

  var legs = List.filled(points.size - 1, Leg { line: [] })
  for i in List.filled_by(legs.size, n => n).sorted_by(n => points[n].distance(points[n + 1])) {
    (from, to) = (points[i], points[i + 1])
    leg = if i < legs.size - 1 {
      tagged_leg(floor, from, to, surroundings)
    } else {
      Leg { line: floor.way(from, to) }
    }

    if leg.tag is some(tag) { floor.fence_off(tag) }
    floor.discourage_around(leg.line, near_line)
    floor.discourage_around(leg.ends(), near_end)
    surroundings.add(leg)
    legs[i] = leg
  }

  legs
}

// A way can be too short or too hemmed in for a tag. The arrow then bows out until there's room.
fn tagged_leg(floor: Floor, from: Point, to: Point, surroundings: Surroundings) -> Leg {
  var trodden = copy floor, detours = 0
  loop {
    line = trodden.way(from, to)
    spot = surroundings.best_spot_on(line)
    if spot.merits.hides_nothing or detours == max_detours { return Leg { line, tag: spot.tag } }

    trodden.discourage_around(line, near_line)
    detours += 1
  }
}
