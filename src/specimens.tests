import ./inventing

fn collected(seed: Int) -> (Migration, List<Specimen>) {
  var rng = random.new(seed)
  migration = inventing.invent(edit rng)
  specimens = collect(edit rng, migration)
  (migration, specimens)
}

test "ordering the specimens by their specks gives back the migration" (seed: Int) {
  (migration, specimens) = collected(seed)
  expect specimens.sorted_by(each => -each.shade.specks).map(each => each.load) == migration.loads
}

test "no two specimens can be mistaken for each other" (seed: Int) {
  (_, specimens) = collected(seed)
  expect specimens.map(each => each.number) == [1, 2, 3, 4, 5, 6, 7, 8]
  expect Set.of(specimens.map(each => each.garment)).size == 8
  expect Set.of(specimens.map(each => each.owner)).size == 8
}

test "a specimen's number says nothing about its shade" {
  var seen = Set<(Int, Shade)>()
  for seed in 0..80 {
    for specimen in collected(seed).1 { seen.add((specimen.number, specimen.shade)) }
  }

  expect seen.size == 64
}
