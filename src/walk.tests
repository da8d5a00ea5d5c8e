import random
import ./direct { direct_sum }
import ./dirty { dirty_cubes, dirty_pulls }
import ./plain
import ./samples { Shape, Star, bodies_of, plummer, scatter }
import ./tree
import ./vector { Vector, zero }

// Returns the pulls in the stars' own order.
fn pulls_on(stars: [Star], settings: Settings) -> List<Pull> {
  var bodies = bodies_of(stars)
  var pulls = dirty_pulls(stars.size), cubes = dirty_cubes(2 * stars.size)
  _ = tree.build(edit bodies, edit cubes, settings.opening_angle)
  walk_tree(bodies, edit pulls, cubes, settings)

  var ordered = copy pulls
  for at, body in bodies { ordered[body.star] = pulls[at] }
  ordered
}

fn expect_direct_sums(stars: [Star], opening_angle: F64, tolerance: F64) {
  settings = Settings { gravitational_constant: 3.0, softening: 0.01, opening_angle }
  for star, pull in pulls_on(stars, settings) {
    exact = direct_sum(stars, star, settings)
    expect pull.acceleration.minus(exact.acceleration).length() <= tolerance * exact.scale
    expect (pull.potential - exact.potential).abs() <= tolerance * -exact.potential
  }
}

type Count = Int where 0 <= it <= 150

test "an opening angle of 0 gives the direct sum" (shape: Shape, count: Count, seed: Int) {
  expect_direct_sums(scatter(shape, count, seed), 0.0, 1e-13)
}

// A single mass leaves out the cube's quadrupole, which for an even square is angle^2 / 8.
test "the error falls with the square of the opening angle" {
  angle = each(0.125, 0.25, 0.5)
  expect_direct_sums(scatter(each(Shape.all), 500, 1), angle, angle * angle / 8.0)
}

// With a softening that dwarfs every distance, the potential is just the mass that was counted.
test "each star feels every other star once, and never itself" (
  shape: Shape,
  count: Count,
  seed: Int,
) {
  stars = scatter(shape, count, seed)
  settings = Settings { gravitational_constant: 1e9, softening: 1e9, opening_angle: each(0.7, 1e6) }
  var total = 0.0
  for star in stars { total += star.mass }

  for star, pull in pulls_on(stars, settings) {
    expect pull.potential.is_near(stars[star].mass - total, 1e-9)
  }
}

// The light stars fill a group, so far from the root's center of mass that distance wouldn't open
// it.
test "a cube that contains the star is opened at any angle" {
  stars = List.filled(lanes, Star { position: Vector(2.0, 0.0, 0.0) })
    + List.filled(lanes, Star { position: zero, mass: 1000.0 })
  settings = Settings { gravitational_constant: 1.0, softening: 1.5, opening_angle: 1e6 }
  expect pulls_on(stars, settings)[0].potential.is_near(-16_000.0 / 2.5 - 15.0 / 1.5, 1e-10)
}

test "a distant cube counts as one mass" {
  stars = List.filled(lanes, Star { position: zero, mass: 0.0 })
    + [Star { position: Vector(9.0, 0.0, 0.0) }, Star { position: Vector(11.0, 0.0, 0.0) }]
  settings = Settings { gravitational_constant: 1.0, softening: 0.0, opening_angle: 0.21 }
  expect pulls_on(stars, settings)[0].potential.is_near(-2.0 / 10.0, 1e-15)

  narrower = Settings { ..settings, opening_angle: 0.19 }
  expect pulls_on(stars, narrower)[0].potential.is_near(-1.0 / 9.0 - 1.0 / 11.0, 1e-15)
}

test "two piles that are a rounding error apart aren't summed pair by pair" {
  place = each(1.0, 0.3, -7e20)
  next = place.nextafter(F64.infinity())
  var bodies = bodies_of(List.filled_by(4096, star => Star {
    position: Vector(if star % 2 == 0 { place } else { next }, 0.0, 0.0),
  }))

  var cubes = dirty_cubes(2 * bodies.size)
  _ = tree.build(edit bodies, edit cubes, 0.5)
  expect plain.walk(bodies, cubes, 0, lanes).size <= 2 * lanes
}

fn expect_plain_pulls(stars: [Star], settings: Settings) {
  var bodies = bodies_of(stars)
  var pulls = dirty_pulls(stars.size), cubes = dirty_cubes(2 * stars.size)
  _ = tree.build(edit bodies, edit cubes, settings.opening_angle)
  walk_tree(bodies, edit pulls, cubes, settings)
  expect pulls == plain.pulls(bodies, cubes, settings)
}

test "each pull is exactly the plain walk's" (shape: Shape, count: u8, angle: u8, seed: Int) {
  settings = Settings {
    gravitational_constant: 3.0,
    softening: 0.01,
    opening_angle: F64(angle) / 64.0,
  }

  expect_plain_pulls(scatter(shape, count, seed), settings)
}

test "each pull in a galaxy of several teams is exactly the plain walk's" {
  var rng = random.new(1)
  settings = Settings { gravitational_constant: 1.0, softening: 0.0, opening_angle: each(0.5, 1.5) }
  expect_plain_pulls(plummer(1500, 0.001, 1.0, edit rng), settings)
}
