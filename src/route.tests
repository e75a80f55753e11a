import ./lattice { room_height }
import ./specimens
import ./survey

test "the route stays indoors, and each leg runs from its stop to the next" {
  surveyed = survey.of_seed(each(0..30))
  points = stops(surveyed.plan, surveyed.migration)
  legs = find_legs(surveyed.plan, surveyed.migration).map(leg => leg.line)
  expect legs.size == 9
  for i, leg in legs {
    expect leg[0].distance(points[i]) < 50.0 and leg[leg.size - 1].distance(points[i + 1]) < 55.0
    expect leg.all(step => 0.0 < step.x < room_width and 0.0 < step.y < room_height)
  }
}

fn lines_for(seed: Int) -> List<List<Point>> {
  surveyed = survey.of_seed(seed)
  find_legs(surveyed.plan, surveyed.migration).map(leg => leg.line)
}

test "no arrow strikes out the letter of Basket D, in seed 15725" {
  letter = survey.of_seed(15_725).plan.habitat_of(:basket_d).place_at().moved(-41.0, 3.0)
  expect lines_for(15_725).all(line => line.all(step => step.distance(letter) > 8.0))
}

test "no arrow strikes out the number of Washer 8, in seed 20675" {
  number = survey.of_seed(20_675).plan.washers[7].moved(0.0, 3.0)
  expect lines_for(20_675).all(line => line.all(step => step.distance(number) > 8.0))
}

fn drawn_for(seed: Int) -> Text {
  surveyed = survey.of_seed(seed)
  draw(surveyed.plan, surveyed.migration, specimens.in_wash_order(surveyed.specimens)).into_text()
}

// Where the arrows' numbers are drawn, in the order of the legs.
fn tags_for(seed: Int) -> List<Area> {
  drawn_for(seed).split_text("translate(").filter_map(group => {
    (origin, contents) = group.cut_text(")'>\n")
    if not (try contents).starts_with("<rect class='tag'") { return none }
    (x, y) = origin.cut(' ')
    tag_at(point(try x.to_float(), try (try y).to_float()))
  })
}

// Whether each number is on its own arrow, with a millimetre between it and any other's line or
// head.
fn has_one_arrow_to_a_number(seed: Int) -> Bool {
  (tags, lines) = (tags_for(seed), inked_for(seed))
  for i, tag in tags {
    if tags[..i].any(other => other.gap(tag) == 0.0) { return false }
    for j, line in lines {
      if line.any(step => tag.distance(step) < 4.0) != (i == j) { return false }
    }
  }

  tags.size == 8 and lines.size == 9
}

test "on these crowded maps, each number is on its own arrow and no other" {
  expect has_one_arrow_to_a_number(each(14, 15, 17, 25, 28, 4954, 12_663, 14_523, 30_756))
}

test "even where a map has no clear spot for it, a number is on its own arrow and no other" {
  expect has_one_arrow_to_a_number(each(223, 1532, 1572, 2023, 3918, 4599, 4853))
}

test "a number keeps a millimetre from the head of another arrow, as well as from its line" {
  expect has_one_arrow_to_a_number(each(-7_422_982_538_029_278_823, 7692, 8304, 28_395, 40_373))
}

fn is_crowded_by(line: [(F64, F64)]) -> Bool {
  tag = tag_at(point(100.0, 100.0))
  own = Leg { line: [80.0, 100.0, 120.0, 140.0].map(y => point(100.0, y)), tag }
  crowded_tags([own, Leg { line: line.map(((x, y)) => point(x, y)) }]) == [tag]
}

test "a tag is crowded by another arrow's tip or barb, or by its line between two points" {
  // The tag is from 83 to 117 across, and from 91.5 to 108.5 down.
  (near, far) = each(
    ([(50.0, 100.0), (60.0, 100.0), (79.1, 100.0)], [(50.0, 100.0), (60.0, 100.0), (78.7, 100.0)]),
    ([(80.0, 82.1), (90.0, 82.1), (100.0, 82.1)], [(80.0, 81.7), (90.0, 81.7), (100.0, 81.7)]),
    ([(70.0, 87.6), (130.0, 87.6), (190.0, 87.6)], [(70.0, 87.2), (130.0, 87.2), (190.0, 87.2)]),
  )
  expect is_crowded_by(near) and not is_crowded_by(far)
}

test "in seed 2023, two arrows break off to pass a tag" {
  paths =
    drawn_for(2023).split_text("class='leg' d='").list()[1..].map(rest => Text(rest.cut('\'').0))
  expect paths.count(path => path.count("M") > 1) == 2
}

test "an arrow with no room for its tag bows out, so that the tag hides nothing and stays indoors" {
  surveyed = survey.of_seed(each(7, 364, 918, 1262, 3174))
  for leg in find_legs(surveyed.plan, surveyed.migration) {
    tag = leg.tag else continue
    expect not tag.holds(leg.line[0]) and tag.distance(leg.line[leg.line.size - 1]) > head_length
    expect map.lettering(surveyed.plan).all(area => area.gap(tag) > gap)
    expect tag.corners().all(corner => 0.0 < corner.x < room_width and 0.0 < corner.y < room_height)
  }
}

test "on any map, each number is on its own arrow and no other" (seed: Int) {
  set_time_limit(120s)
  expect has_one_arrow_to_a_number(seed)
}

test "the first load's number isn't black on the darkest shade" {
  first = specimens.in_wash_order(survey.of_seed(7).specimens)[0]
  expect not badge(point(0.0, 0.0), first).text().contains("fill='{ink.black}'")
}

// Points all along each arrow's line and around its head, as they're drawn.
fn inked_for(seed: Int) -> List<List<Point>> {
  drawn_for(seed).split_text("class='leg' d='").list()[1..].map(rest => {
    head = (rest.cut_text("<path d='").1 else panic("the arrow has no head")).cut('\'').0
    along(rest.cut('\'').0) + along("{head} {head.cut('L').0[1..]}")
  })
}

// Twenty points to each step of some path data, but none where the pen is lifted.
fn along(path: Str) -> List<Point> {
  var spots = List<Point>()
  for piece in path.split('M') {
    numbers = piece.split_in(ascii_set("LQZ ")).filter_map(word => word.to_float())
    steps = numbers.chunks(2).map(pair => point(pair[0], pair[1]))
    for i in 1..steps.size {
      for part in 0..=20 { spots.push(steps[i - 1].toward(steps[i], F64(part) / 20.0)) }
    }
  }

  spots
}

test "no arrow crosses out the roost's caption, in seeds 4 and 2027" {
  seed = each(4, 2027)
  roost = survey.of_seed(seed).roost()
  center = roost.cover_at().moved(if roost.is_cover_left { 68.0 } else { -68.0 }, 4.0)
  caption = Area { center, width: 68.0, height: 28.0 }
  expect inked_for(seed).all(line => not line.any(step => caption.holds(step)))
}
