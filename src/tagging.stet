// Chooses where on its arrow a tag goes. The distances here are only aims, which leave more room
// than the rule in crowding.stet asks for. A spot can miss them, and that rule has the last word.
import ./geometry { Area, Point }
import ./lattice { room_width }
import ./legs { Leg, break_distance, head_length, head_reach, tag_at }

// From a tag to any lettering, or to another tag.
const lettering_margin = 3.0

// From a tag to the points of another leg. It allows for that leg's head, and for the ink between
// two of its points.
const line_margin = head_reach + 4.5

// A leg that comes nearer than that may have to break off. This keeps the break far enough from its
// tail and its tip that it loses neither.
const end_margin = break_distance + 2.0 * head_length

// All that's on the map so far. A tag mustn't hide what's `off_limits`, and would rather be far
// from `obstacles`. `steps` has every point of the other legs, and `ends` their tails and tips.
pub type Surroundings {
  off_limits: List<Area>,
  obstacles: List<Area>,
  steps: List<Point>,
  ends: List<Point>,
}

pub fn Surroundings.new(take off_limits: List<Area>, take obstacles: List<Area>) -> Surroundings {
  Surroundings { off_limits, obstacles, steps: [], ends: [] }
}

pub fn Surroundings.add(edit self, leg: Leg) {
  @steps.extend(leg.line)
  @ends.extend(leg.ends())
  if leg.tag is some(tag) {
    @off_limits.push(tag)
    @obstacles.push(tag)
  }
}

// How good a spot is for a tag. Merits are compared field by field, so the first matters most.
// `room` is the distance to the nearest obstacle or other leg.
pub data Merits { hides_nothing: Bool, is_off_other_legs: Bool, is_central: Bool, room: F64 }

Merits is Ordered

pub data Spot { tag: Area, merits: Merits }

pub fn Surroundings.best_spot_on(self, line: [Point]) -> Spot {
  spots = line.map(center => Spot { tag: tag_at(center), merits: @merits_of(center, line) })
  spots.max_by(spot => spot.merits) else panic("the leg is empty")
}

fn Surroundings.merits_of(self, center: Point, line: [Point]) -> Merits {
  tag = tag_at(center)
  (tail, tip) = (line[0], line[line.size - 1])
  is_off_other_legs = @steps.all(step => tag.distance(step) > line_margin)
  hides_nothing = tag.distance(tip) > head_length
    and not tag.holds(tail)
    and tag.corners().all(corner => 0.0 < corner.x < room_width)
    and @off_limits.all(area => area.gap(tag) > lettering_margin)
    and (is_off_other_legs or @ends.all(end => tag.distance(end) > end_margin))
  is_central = line[line.size / 5..line.size - line.size / 4].has(center)
  gaps = @obstacles.map(area => area.gap(tag)) + @steps.map(step => tag.distance(step))
  room = gaps.min_by(each => each) else panic("the map is empty")
  Merits { hides_nothing, is_off_other_legs, is_central, room }
}

test "each merit outweighs all those after it" {
  worst = Merits { hides_nothing: false, is_off_other_legs: false, is_central: false, room: 0.0 }
  ranked = [
    worst,
    Merits { ..worst, room: 99.0 },
    Merits { ..worst, is_central: true },
    Merits { ..worst, is_central: true, room: 99.0 },
    Merits { ..worst, is_off_other_legs: true },
    Merits { ..worst, is_off_other_legs: true, is_central: true, room: 99.0 },
    Merits { ..worst, hides_nothing: true },
  ]
  for i in 1..ranked.size { expect ranked[i - 1] < ranked[i] }
}
