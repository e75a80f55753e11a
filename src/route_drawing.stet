// Draws the sock's route over the map, as a careful reader would have pencilled it.
import markup
import ./clues { Migration }
import ./floor_plan { FloorPlan }
import ./furniture
import ./geometry { Area, Point, point }
import ./ink
import ./legs { Leg, tag_at }
import ./route
import ./specimens { Specimen }

// `washed` has the specimens in the order of their washes.
pub fn draw(plan: FloorPlan, migration: Migration, washed: [Specimen]) -> Html {
  var under = List<Html>(), over = List<Html>()
  for specimen in washed {
    washer = specimen.load.washer
    under.push(ink.placed(plan.washers[washer - 1], [
      furniture.washer(washer, specimen.shade.color(), specimen.shade.lettering()),
    ]))
  }

  legs = route.find_legs(plan, migration)
  for i, leg in legs {
    under.push(arrow(leg, legs))
    if leg.tag is some(tag) { over.push(badge(tag.center, washed[i])) }
  }

  points = route.stops(plan, migration)
  for machine in [points[0], points[points.size - 2]] {
    under.push(frame(Area { center: machine.moved(0.0, -1.0), width: 46.0, height: 64.0 }, 1.6))
  }

  under.push("<g class='roost'>{frame(route.roost_area(plan, migration), 3.0)}</g>\n")
  Html.join(under + over)
}

fn arrow(leg: Leg, legs: [Leg]) -> Html {
  (pieces, head) = (leg.pieces(legs), ink.polygon(leg.head()))
  is_dotted = leg.tag is none
  thickness = if is_dotted { 4.0 } else { 2.4 }
  dashes: Literal = if is_dotted { "0.1 7" } else { "none" }
  """
    <path class='leg' d='{pieces.map(piece => ink.curve(piece)).join("")}' stroke='{ink.red}' stroke-width='{thickness}' stroke-dasharray='{dashes}'/>
    <path d='{head}' fill='{ink.red}' stroke='{ink.red}'/>

    """
}

fn frame(area: Area, thickness: F64) -> Html {
  corner = area.corners()[0]
  """
    <rect x='{corner.x.round_to(1)}' y='{corner.y.round_to(1)}' width='{area.width}' height='{area.height}' rx='9' stroke='{ink.red}' stroke-width='{thickness}'/>
    """
}

// A specimen's number on a tag of its shade. It's oblong, and says "No.", so that it can't be taken
// for a washer's porthole.
pub fn badge(at: Point, specimen: Specimen) -> Html {
  Area { width, height, .. } = tag_at(at)
  tag: Html = """
    <rect class='tag' x='{-width / 2.0}' y='{-height / 2.0}' width='{width}' height='{height}' fill='{specimen.shade.color()}' stroke-width='1'/>
    """
  lettering = specimen.shade.lettering()
  number = ink.label(point(0.0, 4.5), specimen.title(), 13.0, :bold, :middle, lettering)
  ink.placed(at, [tag, number])
}
