// These tests read the route back from the SVG that's drawn for it.
import ./specimens
import ./survey

fn drawn_for(seed: Int) -> Text {
  surveyed = survey.of_seed(seed)
  draw(surveyed.plan, surveyed.migration, specimens.in_wash_order(surveyed.specimens)).into_text()
}

// Where the arrows' numbers are drawn, in the order of the legs.
fn tags_for(seed: Int) -> List<Area> {
  drawn_for(seed).split_text("translate(").filter_map(group => {
    (origin, contents) = group.cut_text(")'>\n")
    if not (try contents).starts_with("<rect class='tag'") { return none }
    (x, y) = origin.cut(' ')
    tag_at(point(try x.to_float(), try (try y).to_float()))
  })
}

// The SVG of each leg, from the start of its line's path data.
fn legs_for(seed: Int) -> List<Text> {
  drawn_for(seed).split_text("class='leg' d='").list()[1..].map(leg => Text(leg))
}

// The path data that some SVG begins with.
fn path_data(svg: Str) -> Str { svg.cut('\'').0 }

// Twenty points to each step of some path data, but none where the pen is lifted.
fn along(path: Str) -> List<Point> {
  var spots = List<Point>()
  for piece in path.split('M') {
    numbers = piece.split_in(ascii_set("LQZ ")).filter_map(word => word.to_float())
    steps = numbers.chunks(2).map(pair => point(pair[0], pair[1]))
    for i in 1..steps.size {
      for part in 0..=20 { spots.push(steps[i - 1].toward(steps[i], F64(part) / 20.0)) }
    }
  }

  spots
}

// Points all along each arrow's line and around its head, as they're drawn.
fn inked_for(seed: Int) -> List<List<Point>> {
  legs_for(seed).map(leg => {
    head = path_data(leg.cut_text("<path d='").1 else panic("the arrow has no head"))
    along(path_data(leg)) + along("{head} {head.cut('L').0[1..]}")
  })
}

// Whether each number is on its own arrow, with a millimetre between it and any other's line or
// head.
fn has_one_arrow_to_a_number(seed: Int) -> Bool {
  (tags, lines) = (tags_for(seed), inked_for(seed))
  for i, tag in tags {
    if tags[..i].any(other => other.gap(tag) == 0.0) { return false }
    for j, line in lines {
      if line.any(step => tag.distance(step) < 4.0) != (i == j) { return false }
    }
  }

  tags.size == 8 and lines.size == 9
}

test "on these crowded maps, each number is on its own arrow and no other" {
  expect has_one_arrow_to_a_number(each(14, 15, 17, 25, 28, 4954, 12_663, 14_523, 30_756))
}

test "even where a map has no clear spot for it, a number is on its own arrow and no other" {
  expect has_one_arrow_to_a_number(each(223, 1532, 1572, 2023, 3918, 4599, 4853))
}

test "a number keeps a millimetre from the head of another arrow, as well as from its line" {
  expect has_one_arrow_to_a_number(each(-7_422_982_538_029_278_823, 7692, 8304, 28_395, 40_373))
}

test "on any map, each number is on its own arrow and no other" (seed: Int) {
  set_time_limit(120s)
  expect has_one_arrow_to_a_number(seed)
}

test "in seed 2023, two arrows break off to pass a tag" {
  expect legs_for(2023).count(leg => path_data(leg).count("M") > 1) == 2
}

test "no arrow crosses out the roost's caption, in seeds 4 and 2027" {
  seed = each(4, 2027)
  roost = survey.of_seed(seed).roost()
  center = roost.cover_at().moved(if roost.cover_side is :left { 68.0 } else { -68.0 }, 4.0)
  caption = Area { center, width: 68.0, height: 28.0 }
  expect inked_for(seed).all(line => not line.any(step => caption.holds(step)))
}

test "the first load's number isn't black on the darkest shade" {
  first = specimens.in_wash_order(survey.of_seed(7).specimens)[0]
  expect not badge(point(0.0, 0.0), first).text().contains("fill='{ink.black}'")
}
