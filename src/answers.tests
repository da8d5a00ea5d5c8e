import random
import ./dirty { dirty_cubes, dirty_pulls }
import ./places { lanes }
import ./plain
import ./samples { Shape, Star, bodies_of, packed, scatter, view }
import ./tree
import ./vector { zero }

test "each star is written its own body's answers, however the threads share them" {
  count = each(0, 1, stars_per_task + 1, writers * stars_per_task + 3)
  var stars = List.filled_by(count, star => star), rng = random.new(1)
  numbers =
    packed(stars.map(star => Star { position: zero, velocity: Vector(2.0 * F64(star), 0.0, 0.0) }))
  rng.shuffle(edit stars)
  bodies = stars.map(star => {
    answered(star, Pull { acceleration: Vector(1.0, F64(star), 0.0), potential: -F64(star) })
  })

  var accelerations = List.filled(count, zero)
  var energies = List.filled(count, Energy { kinetic: -1.0, potential: 1.0 })
  write(view(numbers), bodies, edit accelerations, edit energies)
  for star in 0..count {
    expect accelerations[star] == Vector(1.0, F64(star), 0.0)
    expect energies[star] == Energy { kinetic: F64(2 * star * star), potential: -F64(star) }
  }
}

fn expect_plain_answers(stars: [Star], settings: Settings, window: Size) {
  numbers = packed(stars)
  var bodies = bodies_of(stars)
  var pulls = dirty_pulls(stars.size), cubes = dirty_cubes(2 * stars.size)
  _ = tree.build(edit bodies, edit cubes, settings.opening_angle)
  expected = plain.pulls(bodies, cubes, settings)

  var total = Energy { kinetic: 0.0, potential: 0.0 }
  for at, body in bodies {
    total.kinetic += body.mass * (stars[body.star].velocity.length_squared() / 2.0)
    total.potential += body.mass * expected[at].potential / 2.0
  }

  found = find(view(numbers), settings, edit bodies, edit pulls, cubes, window)
  expect found == total and bodies.map(answer_of) == expected
}

test "the answers are exactly the plain ones, whatever the window" (
  shape: Shape,
  count: u8,
  window: u8,
  seed: Int,
) {
  settings = Settings { gravitational_constant: 3.0, softening: 0.01, opening_angle: 0.5 }
  expect_plain_answers(scatter(shape, count, seed), settings, lanes * (1 + Int(window % 8)))
}

test "stars that meet are named ahead of an energy that overflows in an earlier window" {
  var stars = List.filled_by(64, star => Star { position: Vector(F64(min(star, 62)), 0.0, 0.0) })
  stars[0].velocity.x = 1e200
  settings = Settings { gravitational_constant: 1.0, softening: 0.0, opening_angle: 0.5 }
  expect expect_plain_answers(stars, settings, lanes) fails :infinite_result(star) and star >= 62
  expect expect_plain_answers(stars[..63], settings, lanes) fails :infinite_result(0)
}
