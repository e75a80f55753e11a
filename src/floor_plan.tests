fn plan_for(seed: Int) -> FloorPlan {
  var rng = random.new(seed)
  lay_out(edit rng)
}

test "everything that a note can name is there once" (seed: Int) {
  plan = plan_for(seed)
  for place in Place.all {
    expect plan.habitats.count(habitat => habitat.place == place) == 1
  }

  expect plan.washers.size == clues.washer_count and plan.dryers.size == clues.dryer_count
}

test "each habitat has a cover of its own, and the soap machine is by the back wall" (seed: Int) {
  habitats = plan_for(seed).habitats
  expect Set.of(habitats.map(habitat => habitat.cover)).size == Place.all.size
  expect habitats.any(habitat => habitat.cover == :soap_machine and habitat.cover_at().y < 60.0)
}

test "no border runs through a basket, a table, a cover or a name" (seed: Int) {
  for habitat in plan_for(seed).habitats {
    for area in [habitat.name_area, habitat.place_area, habitat.cover_area] {
      expect area.corners().all(corner => corner.is_inside(habitat.outline))
      expect habitat.outline.all(step => area.distance(step) > 0.0)
    }
  }
}

test "machines stand apart, and in no habitat" (seed: Int) {
  plan = plan_for(seed)
  machines = plan.washers + plan.dryers
  for i, machine in machines {
    expect machines[..i].all(other => other.distance(machine) >= 42.0)
    expect not plan.habitats.any(habitat => machine.is_inside(habitat.outline))
  }
}

test "every stream reaches the door" (seed: Int) {
  plan = plan_for(seed)
  for bank in plan.banks {
    expect bank.stream[bank.stream.size - 1].distance(plan.door) < 0.01
  }
}

test "a habitat runs along each wall that it touches, and keeps well away from the rest" (
  seed: Int,
) {
  for habitat in plan_for(seed).habitats {
    for wall in Wall.all {
      gaps = habitat.outline.map(step => match wall {
        :north => step.y
        :south => lattice.room_height - step.y
        :east => lattice.room_width - step.x
        :west => step.x
      })

      expect if habitat.touches(wall) {
        gaps.count(gap => gap < 0.01) > 10
      } else {
        gaps.all(gap => gap > 150.0)
      }
    }
  }
}
