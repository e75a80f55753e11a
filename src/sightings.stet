// A sighting tells of a blot, by whether its basket's or table's habitat touches a wall.
import ./clues { Place }
import ./evidence { Entry }
import ./floor_plan { FloorPlan, Wall }
import ./specimens { Specimen }

// `places` has what a reader finds on the map: every basket and table that answers the description.
pub type Sighting {
  pub readonly blot: Entry,
  pub readonly wall: Wall,
  pub readonly touches: Bool,
  pub readonly places: List<Place>,
}

// The places that it leaves are just those whose habitats are as it says.
pub spec fn Sighting.reads_the_map(self, plan: FloorPlan) -> Bool {
  every place: Place {
    @places.has(place) == (plan.habitat_of(place).touches(@wall) == @touches)
  }
}

// Describes `truth`, which is the letter under the blot.
pub fn Sighting.new(plan: FloorPlan, blot: Entry, truth: Place, wall: Wall) -> Sighting {
  claim result.blot == blot and result.places.has(truth) and result.reads_the_map(plan)

  touches = plan.habitat_of(truth).touches(wall)
  places = Place.all.filter(place => plan.habitat_of(place).touches(wall) == touches)
  Sighting { blot, wall, touches, places }
}

// What's said of the habitat.
pub fn Sighting.description(self) -> Text {
  "{if @touches { "touches" } else { "does not touch" }} the {@wall.name} wall"
}

pub fn Sighting.sentence(self, specimen: Specimen) -> Text {
  topic = @blot.topic
  "{specimen.title()} {topic.verb} a {topic.kind.name} whose habitat {@description()}."
}
