import ./lattice { room_height, room_width }
import ./legs { head_length }
import ./survey

// What has to be left bare around anything that's read.
const min_blank = 2.0

fn lines_for(seed: Int) -> List<List<Point>> {
  surveyed = survey.of_seed(seed)
  find_legs(surveyed.plan, surveyed.migration).map(leg => leg.line)
}

test "the route stays indoors, and each leg runs from its stop to the next" {
  surveyed = survey.of_seed(each(0..30))
  points = stops(surveyed.plan, surveyed.migration)
  legs = find_legs(surveyed.plan, surveyed.migration).map(leg => leg.line)
  expect legs.size == 9
  for i, leg in legs {
    expect leg[0].distance(points[i]) < 50.0 and leg[leg.size - 1].distance(points[i + 1]) < 55.0
    expect leg.all(step => 0.0 < step.x < room_width and 0.0 < step.y < room_height)
  }
}

test "no arrow strikes out the letter of Basket D, in seed 15725" {
  letter = survey.of_seed(15_725).plan.habitat_of(:basket_d).place_at().moved(-41.0, 3.0)
  expect lines_for(15_725).all(line => line.all(step => step.distance(letter) > 8.0))
}

test "no arrow strikes out the number of Washer 8, in seed 20675" {
  number = survey.of_seed(20_675).plan.washers[7].moved(0.0, 3.0)
  expect lines_for(20_675).all(line => line.all(step => step.distance(number) > 8.0))
}

test "an arrow with no room for its tag bows out, so that the tag hides nothing and stays indoors" {
  surveyed = survey.of_seed(each(7, 364, 918, 1262, 3174))
  for leg in find_legs(surveyed.plan, surveyed.migration) {
    tag = leg.tag else continue
    expect not tag.holds(leg.line[0]) and tag.distance(leg.line[leg.line.size - 1]) > head_length
    expect map.lettering(surveyed.plan).all(area => area.gap(tag) > min_blank)
    expect tag.corners().all(corner => 0.0 < corner.x < room_width and 0.0 < corner.y < room_height)
  }
}
