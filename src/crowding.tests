import ./geometry { point }
import ./legs { tag_at }

fn is_crowded_by(line: [(F64, F64)]) -> Bool {
  tag = tag_at(point(100.0, 100.0))
  own = Leg { line: [80.0, 100.0, 120.0, 140.0].map(y => point(100.0, y)), tag }
  crowded_tags([own, Leg { line: line.map(((x, y)) => point(x, y)) }]) == [tag]
}

test "a tag is crowded by another arrow's tip or barb, or by its line between two points" {
  // The tag is from 83 to 117 across, and from 91.5 to 108.5 down.
  (near, far) = each(
    ([(50.0, 100.0), (60.0, 100.0), (79.1, 100.0)], [(50.0, 100.0), (60.0, 100.0), (78.7, 100.0)]),
    ([(80.0, 82.1), (90.0, 82.1), (100.0, 82.1)], [(80.0, 81.7), (90.0, 81.7), (100.0, 81.7)]),
    ([(70.0, 87.6), (130.0, 87.6), (190.0, 87.6)], [(70.0, 87.2), (130.0, 87.2), (190.0, 87.2)]),
  )
  expect is_crowded_by(near) and not is_crowded_by(far)
}
