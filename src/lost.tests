import random
import ./direct { direct_sum }
import ./dirty { dirty_cubes }
import ./parts { min_part_size }
import ./samples { Shape, Star, bodies_of, direction, packed, scatter, view }
import ./tree
import ./vector { zero }

const frame = Vector(5.0, 0.0, 0.0)

// The stars have dropped tracers at one place, which have these shares of the kinetic energy that
// they need to escape.
fn holds_a_tracer(held: [Star], place: Vector, shares: [F64], settings: Settings) -> Bool {
  depth = -direct_sum(held + [Star { position: place }], held.size, settings).potential
  stars = held.map(star => Star { ..star, velocity: frame }) + shares.map(share => Star {
    position: place,
    velocity: frame.plus(Vector(0.0, (2.0 * share * depth).sqrt(), 0.0)),
    mass: 0.0,
  })

  numbers = packed(stars)
  var bodies = bodies_of(stars)
  var cubes = dirty_cubes(2 * held.size)
  _ = tree.build(edit bodies[..held.size], edit cubes, settings.opening_angle)
  holds_any(view(numbers), settings, bodies[..held.size], cubes, bodies[held.size..])
}

test "a star that's clearly held is found, and a borderline one isn't" (
  shape: Shape,
  count: u8,
  seed: Int,
) {
  var rng = random.new(seed)
  held = scatter(shape, count, seed) + [Star { position: zero }]
  place = direction(edit rng).times(F64(10.0).pow(4.0 * rng.float() - 2.0))
  settings = Settings {
    gravitational_constant: each(1e-3, 1e3),
    softening: each(0.0, 0.05, 3.0),
    opening_angle: each(0.0, 0.5),
  }

  // One mass in place of two at a cube's far corners is off by up to about 3 angle^2 / 4.
  error = 0.05 + 0.75 * settings.opening_angle.powi(2)
  expect holds_a_tracer(held, place, [50.0, 0.9 - error], settings)
  expect not holds_a_tracer(held, place, [50.0, 0.9 + error], settings)
}

test "a star that's held is found in any part" {
  var shares = List.filled(each(3, 100) * min_part_size + 1, 2.0)
  shares[each(0, shares.size / 2, shares.size - 1)] = 0.5
  settings = Settings { gravitational_constant: 1.0, softening: 0.0, opening_angle: 0.5 }
  expect holds_a_tracer([Star { position: zero }], Vector(1.0, 0.0, 0.0), shares, settings)
}
