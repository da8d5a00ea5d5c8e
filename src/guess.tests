import ./dirty { dirty_cubes, dirty_pulls }
import ./samples { Shape, Star, bodies_of, cloud, moved, packed, plummer, scatter, view }
import ./vector { Vector }

const unsoftened = Settings { gravitational_constant: 1.0, softening: 0.0, opening_angle: 0.5 }

fn guess_among(stars: [Star], mass: F64) -> Center {
  numbers = packed(stars)
  var bodies = bodies_of(stars)
  var pulls = dirty_pulls(stars.size), cubes = dirty_cubes(2 * stars.size)
  guess_core(view(numbers), unsoftened, mass, edit bodies, edit pulls, edit cubes)
}

test "a guess lands in the core, and not on a denser clump or a heavier star" {
  var rng = random.new(each(1..=5))
  (place, motion) = (Vector(30.0, 0.0, 0.0), Vector(0.0, 10.0, 0.0))
  stars = moved(plummer(200, 0.005, 1.0, edit rng), place, motion)
    + plummer(40, 0.005, 0.001, edit rng)
    + [Star { position: place.times(-1.0), velocity: motion.times(-5.0), mass: 3.0 }]
    + cloud(2000, 0.005, 100.0, 3.0, edit rng)
  guess = guess_among(stars, 0.25)
  expect guess.position.minus(place).length() < 2.0
  expect guess.velocity.minus(motion).length() < 0.3
  expect 0.5 < guess.mass < 1.0
}

test "tracers give no guess" {
  expect guess_among(List.filled(each(0, 20), Star { position: zero, mass: 0.0 }), 1.0) == Center {}
}

test "the best candidate is the one that's found by scoring each in turn" (
  shape: Shape,
  count: u8,
  angle: u8,
  mass: u8,
  units: i8,
  seed: Int,
) {
  // Lengths and speeds are scaled far enough for their squares to underflow.
  (length, speed) = (F64(2.0).powi(4 * Int(units) - 30), F64(0.5).powi(2 * Int(units) + 280))
  (scale, pace) = each((1.0, 1.0), (length, speed), (speed, length))
  stars = scatter(shape, count, seed).map(star => Star {
    position: star.position.times(scale),
    velocity: star.velocity.times(pace),
    mass: star.mass,
  })

  numbers = packed(stars)
  settings = Settings {
    gravitational_constant: scale * pace * pace,
    softening: each(0.0, 0.1 * scale),
    opening_angle: 0.5,
  }

  var bodies = bodies_of(stars)
  var pulls = dirty_pulls(stars.size), cubes = dirty_cubes(2 * stars.size)
  _ = tree.build(edit bodies, edit cubes, F64(angle) / 64.0)
  sought_mass = 0.01 + F64(mass) / 32.0
  scores = List.filled_by(stars.size, candidate => {
    companions(view(numbers), settings, sought_mass, candidate, bodies, cubes).mass
  })

  expect best_candidate(view(numbers), settings, sought_mass, bodies, edit pulls, cubes)
    == scores.find_max_by(score => score)
}
