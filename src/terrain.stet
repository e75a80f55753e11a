// Draws the ground of the map: its tints, borders, water, hills, reeds and walls.
import markup
import math { tau }
import random { Rng }
import ./floor_plan { Bank, FloorPlan }
import ./geometry { Area, Point, jitter, point }
import ./ink { stroke }
import ./lattice { room_height, room_width }

// None of these is pink, which is kept for clues.
const tints: List<Text> = [
  "#e9ecd0", "#f4e9c6", "#e0e9d8", "#efe8d6", "#e4e6c2", "#f6efd5", "#dde8cf", "#eee4c4",
]

const hill_tints: List<Text> = ["#efe2c0", "#ead8ae", "#e4cd9d", "#dec28c", "#d8b87e"]
const mud = "#f3eedd"
const water = "#d3e5e6"
const blue_ink = "#4c7585"
const brown_ink = "#86683f"
const green_ink = "#5f7048"

// The seed only steers the pen, so that both plates of a survey have the same reeds and shores.
// `lettering` is where words will go.
pub fn draw(plan: FloorPlan, seed: Int, lettering: [Area]) -> Html {
  var rng = random.stream(seed, 1)
  var parts = List.filled(1, ink.shape("M0 0H{room_width}V{room_height}H0Z", mud, 0.0))
  for i, habitat in plan.habitats {
    outline = ink.polygon(habitat.outline)
    parts.push("<path class='habitat' d='{outline}' fill='{tints[i]}' stroke='none'/>\n")
  }

  parts.push(vegetation(edit rng, plan, lettering))
  parts.push(hills(edit rng, plan.uplands))
  parts.push(waters(edit rng, plan.banks))
  borders = plan.borders.map(border => ink.curve(border)).join("")
  parts.push("<path d='{borders}' stroke-width='1.3' stroke-dasharray='8 4 0.1 4'/>\n")
  parts.push(walls(plan.door))
  Html.join(parts)
}

// Returns an uneven loop that fits in the area, between an oval and a box in shape.
fn shore(edit rng: Rng, area: Area, steps: Size) -> List<Point> {
  phases = List.filled_by(3, _ => tau * rng.float())
  List.filled_by(steps, step => {
    angle = tau * F64(step) / F64(steps)
    (across, down) = (angle.cos(), angle.sin())
    waves = (3.0 * angle + phases[0]).sin()
      + (5.0 * angle + phases[1]).sin()
      + 0.5 * (9.0 * angle + phases[2]).sin()
    reach = (0.94 + 0.024 * waves) / (across.abs().powi(3) + down.abs().powi(3)).cbrt()
    area.center.moved(reach * across * area.width / 2.0, reach * down * area.height / 2.0)
  })
}

fn shrunk(points: [Point], center: Point, by: F64) -> List<Point> {
  points.map(each => each.toward(center, by))
}

// Contours, with hachures running down the slope from each.
fn hills(edit rng: Rng, uplands: Area) -> Html {
  var parts = List<Html>()
  foot = shore(edit rng, uplands, 180)
  for level, tint in hill_tints {
    rise = 0.05 + 0.16 * F64(level)
    contour = shrunk(foot, uplands.center, rise)
    var hachures = ""
    for i in 0..contour.size by 1 + level / 2 {
      fall = 0.035 + 0.04 * rng.float()
      hachures.add("M{contour[i]}L{foot[i].toward(uplands.center, rise - fall)}")
    }

    parts.push(
      "<path d='{ink.ring(contour)}' fill='{tint}' stroke='{brown_ink}' stroke-width='0.7'/>\n"
    )
    parts.push(stroke(hachures, 0.5, brown_ink))
  }

  Html.join(parts)
}

// All the shores are inked before any water is laid over them, so that pools and streams join up.
fn waters(edit rng: Rng, banks: [Bank]) -> Html {
  var pools = "", streams = "", details = List<Html>()
  for bank in banks {
    pool = shore(edit rng, Area { center: bank.center, width: 204.0, height: 180.0 }, 48)
    pools.add(ink.ring(pool))
    streams.add(ink.curve(bank.stream))
    for inset in [0.04, 0.1, 0.18] {
      details.push(stroke(ink.ring(shrunk(pool, bank.center, inset)), 0.55 - 1.6 * inset, blue_ink))
    }

    details.push(sandbank(edit rng, bank.center.moved(0.0, 14.0)))
  }

  Html.join([
    stroke(pools, 1.8, blue_ink),
    stroke(streams, 12.0, blue_ink),
    stroke(streams, 10.2, water),
    ink.shape(pools, water, 0.0),
    Html.join(details),
  ])
}

fn sandbank(edit rng: Rng, center: Point) -> Html {
  edge = shore(edit rng, Area { center, width: 190.0, height: 84.0 }, 40)
  var grains = ""
  for _ in 0..150 {
    at = rng.below(edge.size)
    along = edge[at].toward(edge[(at + 1) % edge.size], rng.float())
    grains.add("M{along.toward(center, 0.03 + 0.17 * rng.float())}h0.1")
  }

  Html.join([ink.shape(ink.ring(edge), "#f5ebc8", 0.6), stroke(grains, 0.9, brown_ink)])
}

// The signs of a survey map, for reeds, rough grass, bog and lint.
const growths: List<Text> = [
  "m-7 3h14m-7 0v-9m0 0v-2m-2.5 11l-2-7m7 7l2-7m-7 9.5h5",
  "m-4 3l-2-4m4 4l-1-6m3 6v-7m2 7l1-6m1 6l2-4",
  "m-7-2h9m-5 2.5h10m-12 2.5h7",
  "m-5 2c-2-5 5-7 5-3s-4 2-2-1s8-2 6 2s-4 1-1-1",
]

// Scatters signs over the floor, wherever they won't crowd a picture or a caption.
fn vegetation(edit rng: Rng, plan: FloorPlan, lettering: [Area]) -> Html {
  taken = plan.habitats.flat_map(habitat => habitat.areas())
  var path = "", planted = List<Point>()
  for _ in 0..1500 {
    spot = point(room_width / 2.0, room_height / 2.0)
      .moved(jitter(edit rng, room_width / 2.0 - 12.0), jitter(edit rng, room_height / 2.0 - 12.0))
    if taken.any(area => area.distance(spot) < 5.0) { continue }
    if planted.any(other => other.distance(spot) < 19.0) { continue }
    if plan.borders.any(border => border.any(step => step.distance(spot) < 11.0)) { continue }

    home = plan.habitats.find_where(habitat => spot.is_inside(habitat.outline))
    growth = if home is some(i) and rng.chance(0.75) { i % growths.size } else { 0 }
    planted.push(spot)

    // One that could touch a word is planted but not inked, so the pen goes on as it always has,
    // and old plates keep their shores.
    if not lettering.any(area => area.grown(9.0).holds(spot)) {
      path.add("M{spot}{growths[growth]}")
    }
  }

  stroke(path, 0.6, green_ink)
}

// Hatched walls, with the doors standing open where the streams run out into the street.
fn walls(door: Point) -> Html {
  (left, right) = (door.x - 30.0, door.x + 30.0)
  (far, near) = (room_width + 9.0, room_height + 9.0)
  masonry =
    "M{left} {room_height}H0V0H{room_width}V{room_height}H{right}V{near}H{far}V-9H-9V{near}H{left}Z"
  outfall = "M-5-3Q-6 12-22 22Q0 32 22 22Q6 12 5-3"
  """
    <pattern id='masonry' width='4' height='4' patternUnits='userSpaceOnUse'><path d='M-1 5L5-1' stroke='{ink.black}' stroke-width='0.7'/></pattern>
    <path d='{outfall}' transform='translate({door})' fill='{water}' stroke='{blue_ink}' stroke-width='0.9'/>
    <path d='{masonry}' fill='url(#masonry)' stroke-width='1.4' stroke-linejoin='miter'/>
    {stroke("M{left} {near}l-20 20M{right} {near}l20 20", 2.6)}
    """
}
