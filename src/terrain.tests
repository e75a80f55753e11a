import ./map

test "the ground is the same each time, and has a tinted outline for each habitat" {
  seed = each(0..5)
  var rng = random.new(seed)
  plan = floor_plan.lay_out(edit rng)
  drawn = draw(plan, seed, map.lettering(plan)).into_text()
  expect drawn == draw(plan, seed, map.lettering(plan)).text()
  expect drawn.count("class='habitat'") == 8 and not drawn.contains("NaN")
}
