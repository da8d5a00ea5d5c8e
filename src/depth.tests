import random
import ./dirty { dirty_cubes }
import ./plain
import ./samples { Shape, Star, bodies_of, knots, moved, plummer, scatter }
import ./settings { Settings }
import ./tree
import ./vector { zero }

// Returns each body's bound, and its depth by the plain walk. G is 1, so that's its bare depth too.
fn bounds_and_depths(stars: [Star], settings: Settings, needed: F64) -> List<(F64, F64)> {
  var bodies = bodies_of(stars)
  var cubes = dirty_cubes(2 * stars.size)
  _ = tree.build(edit bodies, edit cubes, settings.opening_angle)
  pulls = plain.pulls(bodies, cubes, settings)
  size = 2.0 * (stars.map(star => star.position.length()).max() else 0.0)

  var pairs = List<(F64, F64)>()
  for first in 0..bodies.size by lanes * lanes {
    bounds = Bounds.of(bodies, cubes, first, [needed; lanes], settings.softening, size)
    for at in first..min(first + lanes * lanes, bodies.size) {
      pairs.push(
        (bounds.bare_depth_at((at - first) / lanes, bodies[at].position), -pulls[at].potential)
      )
    }
  }

  pairs
}

test "no bound is deeper than the walk's potential" (
  shape: Shape,
  count: u8,
  angle: u8,
  softening: u8,
  needed: u8,
  distance: u8,
  seed: Int,
) {
  stars = moved(scatter(shape, 2 * Int(count), seed), Vector(F64(distance).powi(6), 0.0, 0.0), zero)
  settings = Settings {
    gravitational_constant: 1.0,
    softening: 100.0 * F64(0.5).powi(softening % 64),
    opening_angle: F64(angle) / 64.0,
  }

  for (bound, depth) in bounds_and_depths(stars, settings, F64(needed).powi(3)) {
    expect bound <= depth
  }
}

// Far from the origin, a cube's center rounds by much of its distance from the tracers.
test "no bound is deeper than the walk's potential, where it's nearly as deep" (seed: Int) {
  var rng = random.new(seed)
  offset = if rng.chance(0.5) { 0.0 } else { F64(10.0).pow(9.0 + 6.0 * rng.float()) }
  stars = moved(knots(edit rng), Vector(offset, 0.0, 0.0), zero)
  settings = Settings {
    gravitational_constant: 1.0,
    softening: F64(10.0).pow(-4.0 * rng.float()),
    opening_angle: if rng.chance(0.3) { 0.0 } else { 2.0 * rng.float() },
  }

  for (bound, depth) in bounds_and_depths(stars, settings, each(0.0, 1e9)) { expect bound <= depth }
}

// The guess at 1 / sqrt(x) is exact for some x from 1 to 1.5. Only the margin is left there.
test "a bound keeps its margin where its tangent touches" {
  var low = 1.0, high = 1.5
  for _ in 0..60 {
    middle = (low + high) / 2.0
    if rough_inverse_sqrt(middle) * middle.sqrt() < 1.0 { low = middle } else { high = middle }
  }

  stars = List.filled(lanes, Star { position: zero, mass: 0.0 })
    + List.filled(lanes, Star { position: Vector(low.sqrt(), 0.0, 0.0) })
  settings = Settings { gravitational_constant: 1.0, softening: 1e-9, opening_angle: 0.5 }
  (bound, depth) = bounds_and_depths(stars, settings, 0.0)[0]
  expect 5e-6 < 1.0 - bound / depth < 2e-5
}

test "most bounds in a small galaxy are within a tenth of the potential" {
  var rng = random.new(1)
  settings = Settings { gravitational_constant: 1.0, softening: 0.05, opening_angle: 0.5 }
  pairs = bounds_and_depths(plummer(4000, 0.00025, 1.0, edit rng), settings, 0.5)
  expect pairs.all(((bound, depth)) => bound <= depth)
  expect pairs.count(((bound, depth)) => bound > 0.9 * depth) > pairs.size / 2
}
