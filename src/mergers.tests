import ./fate { survives }
import ./vector { Vector }

// A remnant on the x axis, which moves along it.
data Sketch {
  mass: F64 = 1.0,
  x: F64 = 0.0,
  radius: F64 = 1.0,
  speed: F64 = 0.0,
  spread: F64 = 1.0,
}

// The number of the survivor that each galaxy is, or is part of.
fn hosts_of(sketches: [Sketch]) -> List<Int> {
  var profiles = List.filled_by(sketches.size, number => {
    Sketch { mass, x, radius, speed, spread } = sketches[number]
    (center, velocity) = (Vector(x, 0.0, 0.0), Vector(speed, 0.0, 0.0))
    Profile { number, mass, spread, fate: Fate { status: survives, center, radius, velocity } }
  })

  survivors = merge(edit profiles)
  expect profiles[..survivors].is_sorted_by(each => each.number)
  expect profiles[..survivors].all(each => each.fate.status == survives)
  expect profiles[survivors..].all(each => each.fate.status == merged and each.fate.radius == 0.0)
  profiles
    .sorted_by(each => each.number)
    .map(each => if each.fate.status == merged { each.fate.merged_into } else { each.number })
}

test "the lighter merges into the heavier, or in a tie into the lower number" {
  expect hosts_of([Sketch {}, Sketch { mass: 2.0 }]) == [1, 1]
  expect hosts_of(List.filled(50, Sketch {})) == List.filled(50, 0)
  expect hosts_of([]).is_empty()
}

test "centers have to be within the smaller radius, edge included" {
  wide = Sketch { mass: each(0.5, 2.0), radius: 9.0 }
  expect Set.of(hosts_of([wide, Sketch { x: 1.0 }])).size == 1
  expect hosts_of([wide, Sketch { x: 1.0 + 1e-12 }]) == [0, 1]
}

test "velocities have to be within half of the smaller spread, edge included" {
  hot = Sketch { mass: each(0.5, 2.0), spread: 9.0 }
  expect Set.of(hosts_of([hot, Sketch { speed: 0.5 }])).size == 1
  expect hosts_of([hot, Sketch { speed: 0.5 + 1e-12 }]) == [0, 1]
  expect hosts_of(List.filled(2, Sketch { radius: 0.0, spread: 0.0 })) == [0, 0]
}

test "a remnant merges into the heaviest survivor that it matches, and not the nearest" {
  expect hosts_of([Sketch { mass: 2.0, x: -0.5 }, Sketch {}, Sketch { mass: 3.0, x: 0.9 }])
    == [0, 2, 2]
}

test "nothing merges into a remnant that has merged" {
  expect hosts_of([Sketch { mass: 3.0 }, Sketch { mass: 2.0, x: 0.8 }, Sketch { x: 1.6 }])
    == [0, 0, 2]
}
