// The shape of one leg of the sock's route: an arrow, and the tag on it.
import ./geometry { Area, Point }

const tag_width = 34.0
const tag_height = 17.0

// How far an arrow's head reaches to each side of its line, and back along it.
pub const head_reach = 5.5
pub const head_length = 13.0

// An arrow that would come nearer than this to another's tag breaks off there.
pub const break_distance = 6.0

// `tag` is where the load's number goes. The sock makes the last leg on its own, so that one has
// no number.
pub data Leg { line: List<Point>, tag: Area? = none }

pub fn tag_at(center: Point) -> Area { Area { center, width: tag_width, height: tag_height } }

// The tail and the tip.
pub fn Leg.ends(self) -> [Point; 2] { [@line[0], @line[@line.size - 1]] }

// The line breaks off short of the other tags, so that a number only ever touches its own arrow.
pub fn Leg.pieces(self, legs: [Leg]) -> List<List<Point>> {
  other_tags = legs.filter_map(other => other.tag).filter(tag => tag != @tag)
  @line
    .split_where(step => other_tags.any(tag => tag.distance(step) < break_distance))
    .filter(piece => piece.size > 1)
    .map(piece => copy piece)
}

// The tip, and the two barbs.
pub fn Leg.head(self) -> List<Point> {
  (before, tip) = (@line[@line.size - 3], @line[@line.size - 1])
  neck = tip.toward(before, head_length / tip.distance(before))
  [tip, neck.aside(tip, head_reach), neck.aside(tip, -head_reach)]
}
