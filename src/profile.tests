import random
import ./dirty { dirty_cubes, dirty_pulls }
import ./fate { no_star }
import ./samples { Star, bodies_of, jack, moved, packed, view }

fn profile_of(stars: [Star]) -> Profile {
  numbers = packed(stars)
  var bodies = bodies_of(stars).reversed()
  var pulls = dirty_pulls(stars.size), cubes = dirty_cubes(2 * stars.size)
  settings = Settings { gravitational_constant: 1.0, softening: 0.0, opening_angle: 0.0 }
  Profile.of(0, no_star, view(numbers), settings, edit bodies, edit pulls, edit cubes)
}

fn at_x(x: F64, mass: F64) -> Star { Star { position: Vector(x, 0.0, 0.0), mass } }

test "a jack is centered on its middle star, with a radius of 1" {
  (center, velocity) = (Vector(100.0, 0.0, 0.0), Vector(5.0, 0.0, 0.0))
  profile = profile_of(moved(jack(0.25), center, velocity))
  expect profile.fate == Fate { status: survives, center_star: 0, center, radius: 1.0, velocity }
  expect profile.mass == 1.75 and profile.spread == 0.0
}

test "a lone star is its own center" {
  profile = profile_of([at_x(3.0, 2.0)])
  expect profile.fate.center.x == 3.0 and profile.fate.radius == 0.0 and profile.spread == 0.0
}

test "the center is the deepest star with mass, and not a tracer or the heaviest" {
  expect profile_of([at_x(0.1, 0.0), at_x(0.0, 5.0), at_x(2.0, 1.0)]).fate.center.x == 2.0
}

test "a tight pair is the center, however far out it is" {
  fate = profile_of(jack(1.0) + [at_x(20.0, 1.0), at_x(20.001, 1.0)]).fate
  expect fate.center.x == 20.0 and fate.radius > 20.0
}

test "the lowest index wins a tie for the center, however the sums round" (seed: Int) {
  var rng = random.new(seed)
  (x, y, z, mass) = (0.1 + rng.float(), 0.1 + rng.float(), 0.1 + rng.float(), 0.1 + rng.float())
  var corners = List.filled_by(8, k => Star {
    position: Vector(F64(k % 2) * x, F64(k / 2 % 2) * y, F64(k / 4) * z),
    mass,
  })

  rng.shuffle(edit corners)
  fate = profile_of(corners).fate
  expect fate.center_star == 0 and fate.center == corners[0].position
}

test "just half of the mass is enough for the radius, however the sums round" (seed: Int) {
  var rng = random.new(seed)
  masses = List.filled_by(5, _ => 1.0 + rng.float())
  near = List.filled_by(5, k => at_x(F64(k), masses[k]))
  far = List.filled_by(5, k => at_x(100.0 * F64(k + 1), masses[4 - k]))
  Fate { center, radius, .. } = profile_of(near + far).fate
  expect radius == max(center.x, 4.0 - center.x)

  expect profile_of(near + far + [at_x(1e3, 1e-9)]).fate.radius == 100.0 - center.x
}

test "the spread is weighted by mass, and seen from the remnant's velocity" {
  profile = profile_of([
    Star { ..at_x(0.0, 3.0), velocity: Vector(0.0, 9.0, 0.0) },
    Star { ..at_x(1.0, 1.0), velocity: Vector(0.0, 13.0, 0.0) },
    Star { ..at_x(2.0, 0.0), velocity: Vector(50.0, 0.0, 0.0) },
  ])
  expect profile.fate.velocity == Vector(0.0, 10.0, 0.0) and profile.spread == F64(3.0).sqrt()
}
