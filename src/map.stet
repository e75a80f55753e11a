// Draws the map of the launderette, with its origin at the room's top left corner.
import markup
import random
import ./floor_plan { Bank, FloorPlan, Habitat }
import ./furniture
import ./geometry { Area, point }
import ./ink { Extent, Label, label, placed }
import ./lattice { room_height, room_width }
import ./terrain

const caption_size = 14.0
const caption_width = 90.0

pub fn draw(plan: FloorPlan, seed: Int) -> Html {
  Html.join([
    terrain.draw(plan, seed, lettering(plan)),
    machines(plan),
    Html.join(plan.habitats.map(habitat => furnishings(habitat))),
    marginalia(plan),
  ])
}

// Where every word and number on the floor is. The pathfinder's costs depend on this order.
pub fn lettering(plan: FloorPlan) -> List<Area> {
  var labels = plan.banks.map(bank => bank_name(bank))
  labels.push(uplands_name(plan))
  for habitat in plan.habitats {
    labels.push(habitat_name(habitat))
    labels.append(cover_caption(habitat))
    if furniture.sign(habitat.cover) is some(sign) { labels.push(sign.placed(habitat.cover_at())) }
  }

  for habitat in plan.habitats { labels.push(place_name(habitat)) }
  for i, at in plan.washers { labels.push(furniture.washer_number(i + 1).placed(at)) }
  for i, at in plan.dryers { labels.push(furniture.dryer_number(i + 1).placed(at)) }
  labels.map(each => each.area())
}

fn bank_name(bank: Bank) -> Label {
  at = bank.name_area().center.moved(0.0, 5.0)
  Label { at, words: bank.name, size: 15.0, face: :italic, anchor: :middle }
}

fn uplands_name(plan: FloorPlan) -> Label {
  at = plan.uplands_name_area().center.moved(0.0, 5.0)
  Label { at, words: "Dryer Uplands", size: 13.5, face: :capitals, anchor: :middle }
}

fn habitat_name(habitat: Habitat) -> Label {
  at = habitat.name_area.center.moved(0.0, 4.5)
  Label { at, words: habitat.name, size: 12.5, face: :capitals, anchor: :middle }
}

// Each caption is on the inner side of its picture.
fn cover_caption(habitat: Habitat) -> List<Label> {
  side = habitat.cover_side.opposite()
  at = habitat.cover_at().beside(side, 34.0)
  ink.lines(at, habitat.cover.title, caption_width, caption_size, :italic, ink.running_to(side))
}

// The extent is measured by hand, and fits the longest name. It steers the arrows, so changing it
// would redraw plates.
fn place_name(habitat: Habitat) -> Label {
  side = habitat.cover_side
  Label {
    at: habitat.place_at().beside(side, 35.0).moved(0.0, 9.0),
    words: habitat.place.title(),
    size: 17.0,
    face: :bold,
    anchor: ink.running_to(side),
    extent: Extent { width: 68.0, rise: 13.0, drop: 0.0 },
  }
}

fn machines(plan: FloorPlan) -> Html {
  var parts = List<Html>()
  for i, at in plan.washers { parts.push(placed(at, [furniture.washer(i + 1, "#e3eff0")])) }
  for bank in plan.banks { parts.push(bank_name(bank).draw()) }
  parts.push(placed(plan.banks[0].center.moved(-14.0, -60.0), [furniture.duck()]))
  for i, at in plan.dryers { parts.push(placed(at, [furniture.dryer(i + 1)])) }
  title = uplands_name(plan)
  parts.push(
    ink.shape("M{title.at.moved(-74.0, -15.0)}h148l-5 10l5 10h-148l5-10z", ink.background, 0.7)
  )
  parts.push(title.draw())
  Html.join(parts)
}

fn furnishings(habitat: Habitat) -> Html {
  (place_at, cover_at) = (habitat.place_at(), habitat.cover_at())
  picture = match habitat.place.kind {
    :basket => furniture.basket()
    :table => furniture.folding_table()
  }

  Html.join([
    habitat_name(habitat).draw(),
    placed(cover_at, [furniture.cover(habitat.cover)]),
    "<g class='cover'>{cover_caption(habitat).map(line => line.draw())}</g>\n",
    placed(place_at, [picture]),
    place_name(habitat).draw(),
  ])
}

// The strip below the front wall has a scale, a north point and the name of the doorway.
fn marginalia(plan: FloorPlan) -> Html {
  y = room_height + 29.0
  Html.join([
    ink.shape("M0 {y - 6.0}h80v5h-80z", ink.background, 0.7),
    ink.shape("M0 {y - 6.0}h20v5h-20zm40 0h20v5h-20z", ink.black, 0.0),
    label(point(86.0, y), "4 socks", 13.0, :italic),
    label(
      plan.door.moved(if plan.door.x < 500.0 { 108.0 } else { -108.0 }, 29.0),
      "Mouth of the Rinse",
      13.0,
      :italic,
      :middle,
    ),
    ink.shape("M{room_width - 8.0} {y - 15.0}l6 20l-6-5l-6 5z", ink.black, 0.5),
    label(point(room_width - 20.0, y), "North, roughly", 13.0, :italic, :end),
  ])
}

test "the map names every basket, table and habitat" (seed: Int) {
  var rng = random.new(seed)
  plan = floor_plan.lay_out(edit rng)
  drawn = Html.join(plan.habitats.map(habitat => furnishings(habitat))).into_text()
  for habitat in plan.habitats {
    expect drawn.count(">{habitat.place.title()}<") == 1
    expect drawn.count(">{habitat.name.upper_ascii()}<") == 1
  }
}

test "the map numbers eight washers and six dryers, each in its own place" (seed: Int) {
  var rng = random.new(seed)
  plan = floor_plan.lay_out(edit rng)
  drawn = machines(plan).into_text()
  for row in [plan.washers, plan.dryers] {
    for i, at in row {
      (_, some(rest)) = drawn.cut_text("translate({at})") else panic("nothing stands there")
      expect rest.cut_text("</g>").0.contains(">{i + 1}</text>")
    }
  }
}

test "the names of baskets and tables, and the machines' numbers, keep their boxes" (seed: Int) {
  var rng = random.new(seed)
  plan = floor_plan.lay_out(edit rng)
  areas = lettering(plan)
  for habitat in plan.habitats {
    center = habitat.place_at().moved(if habitat.cover_side is :left { -69.0 } else { 69.0 }, 2.5)
    expect areas.has(Area { center, width: 68.0, height: 13.0 })
  }

  for (row, down) in [(plan.washers, 3.0), (plan.dryers, -4.0)] {
    expect row.all(at => areas.has(Area { center: at.moved(0.0, down), width: 8.0, height: 13.0 }))
  }
}

test "every cover's caption fits on two lines" {
  expect ink.wrap(each(floor_plan.Cover.all).title, caption_width, caption_size, :italic).size <= 2
}

test "no border or stream runs through a word" (seed: Int) {
  var rng = random.new(seed)
  plan = floor_plan.lay_out(edit rng)
  water = plan.banks.flat_map(bank => copy bank.stream[1..])
  for area in lettering(plan) {
    expect plan.borders.all(border => border.all(step => area.distance(step) > 1.0))
    expect water.all(step => area.distance(step) > 6.0)
  }
}
