// What `accelerate` gives.

import /src/direct { direct_sum }
import /src/energy { Energy }
import /src/samples { Shape, Star, scatter }
import /src/settings { Settings }
import /src/vector { Vector, zero }
import ./caller { Caller, exact, old_energy, old_vector, softened_exact }

test "two stars follow Newton's law" {
  var caller = Caller.in_turns([
    Star { position: Vector(0.0, 2.0, 0.0), velocity: Vector(3.0, 0.0, 4.0), mass: 1.0 },
    Star { position: zero, mass: 8.0 },
  ])
  total = caller.accelerate(exact)
  expect caller.accelerations[0].minus(Vector(0.0, -2.0, 0.0)).length() < 1e-14
  expect caller.accelerations[1].minus(Vector(0.0, 0.25, 0.0)).length() < 1e-14
  expect caller.energies[0].kinetic == 12.5 and caller.energies[0].potential.is_near(-4.0, 1e-14)
  expect total.kinetic == 12.5 and total.potential.is_near(-4.0, 1e-14)
}

test "galaxies can be measured in meters and kilograms" {
  var caller = Caller.in_turns([
    Star { position: zero, mass: 2e42 },
    Star { position: Vector(2e22, 0.0, 0.0), mass: 4e42 },
  ])
  total = caller.accelerate(Settings { ..exact, gravitational_constant: 6.674e-11 })
  expect (caller.accelerations[0].x / 6.674e-13).is_near(1.0, 1e-14)
  expect (total.potential / -2.6696e52).is_near(1.0, 1e-14)
}

test "each star gets its own answers" (shape: Shape, count: u8, seed: Int) {
  stars = scatter(shape, count / 2, seed)
  var caller = Caller.in_turns(stars)
  _ = caller.accelerate()
  for index, star in stars {
    sum = direct_sum(stars, index, softened_exact)
    expect caller.accelerations[index].minus(sum.acceleration).length() <= 1e-13 * sum.scale
    expect caller.energies[index].potential.is_near(sum.potential, 1e-10)
    expect caller.energies[index].kinetic == star.velocity.length_squared() / 2.0
  }
}

test "the system's energy is the sum over its stars and its pairs" (
  shape: Shape,
  count: u8,
  seed: Int,
) {
  stars = scatter(shape, count / 2, seed)
  var kinetic = 0.0, potential = 0.0
  for index, star in stars {
    kinetic += star.mass * star.velocity.length_squared() / 2.0
    for other in stars[..index] {
      distance = other.position.minus(star.position).length().hypot(softened_exact.softening)
      potential -= star.mass * other.mass / distance
    }
  }

  var caller = Caller.in_turns(stars)
  total = caller.accelerate()
  expect total.kinetic.is_near(kinetic, 1e-12 * kinetic)
  expect total.potential.is_near(potential, -1e-12 * potential)
}

test "no stars have no energy" {
  var caller = Caller.in_turns([])
  expect caller.accelerate() == Energy { kinetic: 0.0, potential: 0.0 }
}

test "a lone star feels nothing, and the outputs past it are left alone" {
  var caller = Caller.in_turns(scatter(:ball, 2, 1))
  caller.stars = [Star { position: old_vector }]
  expect caller.accelerate(each(softened_exact, exact)) == Energy { kinetic: 0.0, potential: 0.0 }
  expect caller.accelerations == [zero, old_vector] and caller.energies[1] == old_energy
}
