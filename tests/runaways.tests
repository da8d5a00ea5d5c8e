// A galaxy that's mostly whole keeps its stars, though fast ones that it has lost make them seem to
// be escaping.

import random
import /src/direct { direct_sum }
import /src/samples { Star, between, cloud, direction, moved, plummer }
import /src/settings { Settings }
import /src/vector { Vector, zero }
import ./caller { softened_exact }
import ./stripping { any_galaxy, expect_holds_as_alone, one_galaxy }

test "one fast, heavy star that was lost doesn't cost a galaxy its other stars" {
  var rng = random.new(1)
  runaway = Star { position: Vector(100.0, 0.0, 0.0), velocity: Vector(10.0, 0.0, 0.0), mass: 0.1 }
  caller = one_galaxy(plummer(1000, 0.001, 1.0, edit rng) + [runaway], each(0.0, 0.5), 0.05)
  expect caller.remnants[0].star_count == 1000 and not caller.is_bound[1000]
}

test "a fast, heavy star in the middle doesn't cost a galaxy its stars" {
  set_time_limit(120s)
  var rng = random.new(each(1..=2))
  passer = Star { position: zero, velocity: Vector(5.0, 0.0, 0.0), mass: each(0.3, 0.2) }
  caller = one_galaxy(plummer(2000, 5e-4, 1.0, edit rng) + [passer], each(0.0, 0.5), 0.01)
  expect caller.remnants[0].star_count >= 1990 and not caller.is_bound[2000]
}

test "tracers don't cost a galaxy its stars" {
  var rng = random.new(1)
  tail =
    moved(cloud(20, 0.01, 20.0, 0.3, edit rng), Vector(100.0, 0.0, 0.0), Vector(10.0, 0.0, 0.0))
  whole = plummer(100, 0.01, 1.0, edit rng)
  tracers = plummer(each(0, 5000), 0.0002, 1.0, edit rng).map(star => Star { ..star, mass: 0.0 })
  expect one_galaxy(whole + tail + tracers, 0.5, 0.05).is_bound[..120].count(is_held => is_held)
    == 100
}

// What's lost weighs less than the galaxy, which has a mass of 1. It's in a few heavy stars or many
// light ones, is passing through or far away, and is far too fast to be held.
fn runaways(edit rng: random.Rng) -> List<Star> {
  (count, mass) =
    (1 + rng.below(if rng.chance(0.6) { 4 } else { 200 }), between(0.02, 0.5, edit rng))
  speed = between(8.0, 300.0, edit rng)
  stars = cloud(count, mass / F64(count), between(1.0, 30.0, edit rng), speed / 20.0, edit rng)
  place = direction(edit rng).times(between(0.1, 1000.0, edit rng))
  moved(stars, place, direction(edit rng).times(speed))
}

test "a galaxy that's mostly whole holds what it would without the stars it has lost" (seed: Int) {
  set_time_limit(120s)
  var rng = random.new(seed)
  count = 100 + rng.below(300)
  tracers = plummer(if rng.chance(0.3) { 500 } else { 0 }, 0.002, 1.0, edit rng)
  galaxy = plummer(count, 1.0 / F64(count), 1.0, edit rng)
    + tracers.map(star => Star { ..star, mass: 0.0 })

  (angle, softening) = (each(0.0, 0.5), if rng.chance(0.3) { 0.0 } else { 0.05 })
  expect expect_holds_as_alone(galaxy, galaxy + runaways(edit rng), angle, softening).lost
    .is_empty()
}

test "a galaxy holds what it would without its lost stars, however near they are" (seed: Int) {
  set_time_limit(120s)
  var rng = random.new(seed)
  galaxy = any_galaxy(edit rng)
  (count, mass) =
    (if rng.chance(0.6) { 1 } else { 2 + rng.below(3) }, between(0.02, 0.95, edit rng))
  (angle, softening) = (each(0.0, 0.5), 0.01)

  // Each is at over 2.5 times its escape speed, which the ones before it add to.
  var stars = copy galaxy
  for _ in 0..count {
    position = direction(edit rng).times(between(1e-4, 3.0, edit rng))
    depth = -direct_sum(stars + [Star { position }], stars.size, Settings {
      ..softened_exact,
      softening,
    }).potential

    speed = between(2.5, 25.0, edit rng) * (2.0 * depth).sqrt()
    stars.push(Star {
      position,
      velocity: direction(edit rng).times(speed),
      mass: mass / F64(count),
    })
  }

  expect expect_holds_as_alone(galaxy, stars, angle, softening).lost.is_empty()
}
