// Chooses where on its arrow a tag goes. It aims for more room than crowding.stet's rule asks, but
// it can miss, so that module has the last word.
import ./geometry { Area, Point }
import ./lattice { room_width }
import ./legs { break_distance, head_length, head_reach, tag_at }

// The blank that's left around anything that has to be read.
const gap = 2.0

// From a tag to the points of another leg, allowing for the ink between two of them.
const tag_to_other_leg = gap + head_reach + 2.5

// Another arrow mustn't break off so near its tail or its tip that it loses one.
const tag_to_other_end = break_distance + 2.0 * head_length

// Returns the best spot on a line for its tag, and whether the tag hides nothing there, which
// matters most. Next it has to keep off the other lines. Then it should be toward the middle, and
// as far as it can be from everything.
pub fn place_tag(
  line: [Point],
  off_limits: [Area],
  obstacles: [Area],
  others: [List<Point>],
) -> (Area, Bool) {
  (tail, tip) = (line[0], line[line.size - 1])
  ends = others.flat_map(other => [other[0], other[other.size - 1]])
  steps = others.flat_map(other => other)
  middle = line[line.size / 5..line.size - line.size / 4]
  rated = line.map(spot => {
    tag = tag_at(spot)
    is_alone = steps.all(step => tag.distance(step) > tag_to_other_leg)
    hides_nothing = tag.distance(tip) > head_length
      and not tag.holds(tail)
      and tag.corners().all(corner => 0.0 < corner.x < room_width)
      and off_limits.all(area => area.gap(tag) > gap + 1.0)
      and (is_alone or ends.all(end => tag.distance(end) > tag_to_other_end))
    gaps = obstacles.map(area => area.gap(tag)) + steps.map(step => tag.distance(step))
    room = gaps.min_by(each => each) else panic("the map is empty")
    (tag, (hides_nothing, is_alone, middle.has(spot), room))
  })

  (tag, merits) = rated.max_by(each => each.1) else panic("the leg is empty")
  (tag, merits.0)
}
