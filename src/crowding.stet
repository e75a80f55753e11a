// The rule that a tag keeps a millimetre from every other arrow. This only judges a route, and
// knows nothing of how one is laid out.
import ./geometry { Area, Point }
import ./legs { Leg }

// From a tag's edge to the middle of any other arrow's line, and to its head. That's a millimetre
// of A3, and enough for rounding both to a tenth of a unit.
const min_clearance = 4.2

// The tags that another arrow comes too near, as it's drawn.
pub fn crowded_tags(legs: [Leg]) -> List<Area> {
  var crowded = List<Area>()
  for i, leg in legs {
    head = leg.head()
    strokes = leg.pieces(legs) + [head + [head[0]]]
    for j, other in legs {
      tag = other.tag else continue
      if i != j and strokes.any(stroke => is_too_near(stroke, tag)) { crowded.push(tag) }
    }
  }

  crowded
}

fn is_too_near(stroke: [Point], tag: Area) -> Bool {
  for i in 1..stroke.size {
    if not tag.is_clear_of(stroke[i - 1], stroke[i], min_clearance) { return true }
  }

  false
}
