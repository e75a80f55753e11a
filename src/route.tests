import ./lattice { room_height }
import ./specimens
import ./survey

test "the route stays indoors, and each leg runs from its stop to the next" {
  surveyed = survey.of_seed(each(0..30))
  points = stops(surveyed.plan, surveyed.migration)
  legs = find_legs(surveyed.plan, surveyed.migration).map(leg => leg.line)
  expect legs.size == 9
  for i, leg in legs {
    expect leg[0].distance(points[i]) < 50.0 and leg[leg.size - 1].distance(points[i + 1]) < 55.0
    expect leg.all(step => 0.0 < step.x < room_width and 0.0 < step.y < room_height)
  }
}

fn lines_for(seed: Int) -> List<List<Point>> {
  surveyed = survey.of_seed(seed)
  find_legs(surveyed.plan, surveyed.migration).map(leg => leg.line)
}

test "no arrow strikes out the letter of Basket D, in seed 15725" {
  letter = survey.of_seed(15_725).plan.habitat_of(:basket_d).place_at().moved(-41.0, 3.0)
  expect lines_for(15_725).all(line => line.all(step => step.distance(letter) > 8.0))
}

test "no arrow strikes out the number of Washer 8, in seed 20675" {
  number = survey.of_seed(20_675).plan.washers[7].moved(0.0, 3.0)
  expect lines_for(20_675).all(line => line.all(step => step.distance(number) > 8.0))
}

fn drawn_for(seed: Int) -> Text {
  surveyed = survey.of_seed(seed)
  draw(surveyed.plan, surveyed.migration, specimens.in_wash_order(surveyed.specimens)).into_text()
}

// Where the arrows' numbers are drawn, in the order of the legs.
fn tags_for(seed: Int) -> List<Area> {
  drawn_for(seed).split_text("translate(").filter_map(group => {
    (origin, contents) = group.cut_text(")'>\n")
    if not (try contents).starts_with("<rect class='tag'") { return none }
    (x, y) = origin.cut(' ')
    tag_at(point(try x.to_float(), try (try y).to_float()))
  })
}

// Whether each number is on its own arrow, with a millimetre of blank between it and any other.
fn has_one_arrow_to_a_number(seed: Int) -> Bool {
  (tags, lines) = (tags_for(seed), inked_for(seed))
  for i, tag in tags {
    if tags[..i].any(other => other.gap(tag) == 0.0) { return false }
    for j, line in lines {
      if line.any(step => tag.distance(step) < 4.0) != (i == j) { return false }
    }
  }

  tags.size == 8 and lines.size == 9
}

test "on these crowded maps, each number is on its own arrow and no other" {
  expect has_one_arrow_to_a_number(each(14, 15, 17, 25, 28, 4954, 12_663, 14_523, 30_756))
}

test "even where a map has no clear spot for it, a number is on its own arrow and no other" {
  expect has_one_arrow_to_a_number(each(223, 1532, 1572, 2023, 3918, 4599, 4853))
}

test "in seed 2023, two arrows break off to pass a tag" {
  paths =
    drawn_for(2023).split_text("class='leg' d='").list()[1..].map(rest => Text(rest.cut('\'').0))
  expect paths.count(path => path.count("M") > 1) == 2
}

test "an arrow with no room for its tag bows out, so that the tag hides nothing and stays indoors" {
  surveyed = survey.of_seed(each(7, 364, 918, 1262, 3174))
  for leg in find_legs(surveyed.plan, surveyed.migration) {
    tag = leg.tag else continue
    expect not tag.holds(leg.line[0]) and tag.distance(leg.line[leg.line.size - 1]) > head_length
    expect map.lettering(surveyed.plan).all(area => area.gap(tag) > gap)
    expect tag.corners().all(corner => 0.0 < corner.x < room_width and 0.0 < corner.y < room_height)
  }
}

test "on any map, each number is on its own arrow and no other" (seed: Int) {
  set_time_limit(120s)
  expect has_one_arrow_to_a_number(seed)
}

test "the first load's number isn't black on the darkest shade" {
  first = specimens.in_wash_order(survey.of_seed(7).specimens)[0]
  expect not badge(point(0.0, 0.0), first).text().contains("fill='{ink.black}'")
}

// The points of each arrow's line, as it's drawn.
fn inked_for(seed: Int) -> List<List<Point>> {
  drawn_for(seed).split_text("class='leg' d='").list()[1..].map(rest => {
    numbers = rest.cut('\'').0.split_in(ascii_set("MLQ ")).filter_map(word => word.to_float())
    numbers.chunks(2).map(pair => point(pair[0], pair[1]))
  })
}

test "no arrow crosses out the roost's caption, in seeds 4 and 2027" {
  seed = each(4, 2027)
  roost = survey.of_seed(seed).roost()
  center = roost.cover_at().moved(if roost.is_cover_left { 68.0 } else { -68.0 }, 4.0)
  caption = Area { center, width: 68.0, height: 28.0 }
  expect inked_for(seed).all(line => not line.any(step => caption.holds(step)))
}
