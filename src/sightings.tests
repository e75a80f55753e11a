import ./survey { Survey }

// In seed 2027, Baskets A and C are against the back wall, and no table is.
test "a sighting describes the true letter, and leaves every place that answers to it" {
  Survey { plan, specimens: collected, .. } = survey.of_seed(2027)
  basket = Sighting(plan, Entry { wash: 0, topic: :left_in }, :basket_a, :north)
  expect basket.places == [:basket_a, :basket_c]
  expect basket.sentence(collected[4])
    == "No. 5 left in a basket whose habitat touches the north wall."

  folding = Sighting(plan, Entry { wash: 0, topic: :folded_at }, :table_z, :east)
  expect folding.places.has(:table_y) and not folding.places.has(:table_x)
  expect folding.sentence(collected[4])
    == "No. 5 used a table whose habitat does not touch the east wall."
}
