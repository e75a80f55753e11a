// A plate that was printed by an earlier release needs its answer from this one. So if a test of
// what a seed keeps fails, mend the code, and don't record the new puzzle.
import crc
import ./floor_plan { Habitat }

// A specimen's number and its notes, as in "7:D13YE".
fn notes(specimen: Specimen) -> Text {
  load = specimen.load
  places = "{load.folded_at.letter}{load.left_in.letter}"
  "{specimen.number}:{load.came_in.letter}{load.washer}{load.dryer}{places}"
}

// The specimens' notes from the pinkest to the palest, and the hiding place.
fn solution(seed: Int) -> Text {
  survey = of_seed(seed)
  washed = survey.specimens.sorted_by(specimen => Int(specimen.shade))
  cover = survey.plan.habitat_of(survey.migration.roost).cover
  "{washed.map(specimen => notes(specimen)).join(" ")} {cover.name}"
}

test solution {
  0               => "8:A83YB 1:B63ZC 4:C73YA 6:E56YD 2:D45XC 3:B36XE 5:E24ZA 7:B13ZC radiator"
  1               => "7:D13YE 1:C45YB 6:B36ZA 4:C76ZD 3:D26YA 2:A56ZC 5:C62XD 8:E81XB lost_property"
  7               => "1:C71YD 7:D53ZE 3:E61YA 2:A41ZB 5:E23ZC 6:C36XA 8:E84XB 4:B14YC rubber_plant"
  -1              => "8:E11ZC 7:B21ZA 1:A54XE 4:B84XC 5:C45YE 2:A62YD 3:D34XB 6:B73YE soap_machine"
  Int.min_value() => "8:C62ZE 6:B42ZA 4:A71XE 5:C21XD 3:D54ZE 7:E14XB 2:B35YA 1:D84YC cat"
  Int.max_value() => "3:E21XD 4:C11XA 8:A34ZE 7:D53ZC 5:C65YA 6:D75YE 1:E45ZB 2:B86XC radiator"
}

fn whereabouts(habitat: Habitat) -> Text {
  place = "{habitat.place.title()} at {habitat.place_at()}"
  "{habitat.name}: {place}, {habitat.cover.name} at {habitat.cover_at()}"
}

// All that a reader would compare between an old plate I and a new plate II.
fn record(seed: Int) -> Text {
  survey = of_seed(seed)
  named = survey.specimens.map(specimen => {
    "{notes(specimen)} {specimen.shade.name} {specimen.common_name()}"
  })

  machines = (survey.plan.washers + survey.plan.dryers).map(at => "{at}")
  habitats = survey.plan.habitats.map(habitat => whereabouts(habitat))
  "{(named + machines + habitats).join("\n")}\n{survey.migration.roost.title()}\n"
}

test "four hundred seeds keep their specimens, their maps and their roosts" {
  var checksum: u32 = 0
  for seed in -100..300 { checksum = crc.crc32(checksum, record(seed)) }
  expect checksum == 1_848_518_079
}
