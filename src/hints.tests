import ./blotting { Level }
import ./floor_plan { Cover }

fn hints_for(seed: Int, level: Level) -> List<Text> {
  surveyed = survey.of_seed(seed)
  all(surveyed, blotting.blot(surveyed, level))
}

test "each level has easy's hints, with a line for each blot after the first" (
  seed: Int,
  level: Level,
) {
  lines = hints_for(seed, level)
  expect lines[..1] + lines[1 + level.blots..] == hints_for(seed, :easy)
}

test "no hint names a hiding place, or a habitat" (seed: Int, level: Level) {
  told = hints_for(seed, level).join("\n").lower_ascii()
  expect not Cover.all.any(
    cover => told.contains(cover.title.lower_ascii().cut_text("the ").1 else "")
  )
  expect not survey.of_seed(seed).plan.habitats.any(each => told.contains(each.name.lower_ascii()))
}

// These were checked by hand against plate I.
test "a blot's hint says why each other letter fails" {
  lines = hints_for(2027, :hard)
  expect lines[1]
    == "No. 8 used Table X: "
      + "not Y, since the census gives Table Y 2 loads, and No. 1 and No. 4 already used it; "
      + "not Z, since No. 5 and No. 8 would share both Table Z and Basket A."
  expect lines[4]
    == "No. 7 left in Basket D: "
      + "not A, since No. 8 and No. 7 would share Basket A, but not between their washes; "
      + "not B, since No. 7 and No. 6 would have nowhere to meet between their washes; "
      + "not C, since the sighting says that the habitat does not touch the east wall; "
      + "not E, since it would come and leave in Basket E."
}

test "letters that fail for the same reason go together" {
  expect hints_for(7, :medium)[1].starts_with("No. 1 left in Basket D: not A, B or C, since ")
}
