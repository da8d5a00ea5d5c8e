import ./direct { direct_sum }
import ./dirty { dirty_cubes, dirty_pulls }
import ./samples { Shape, Star, as_one, bodies_of, packed, scatter, view }
import ./tree

const radius = 2.9

fn shells_of(stars: [Star], star: Int, settings: Settings) -> [Sum; shell_count] {
  (numbers, frame) = (packed(stars), Vector(1.0, 2.0, 3.0))
  var bodies = bodies_of(stars)
  var pulls = dirty_pulls(stars.size), cubes = dirty_cubes(2 * stars.size)
  used = tree.build(edit bodies, edit cubes, settings.opening_angle)
  sum_momenta(view(numbers), frame, bodies, edit pulls)

  at = bodies.find_where(body => body.star == star) else panic("the tree lost a star")
  Crowd(bodies, pulls, cubes[..used], frame).shells(view(numbers), settings, bodies[at], at, radius)
}

test "each star is in the shell of its distance, and the shells add up to them all" (
  shape: Shape,
  count: u8,
  seed: Int,
) {
  stars = scatter(shape, count, seed) + scatter(:ball, 9, seed)
  settings = Settings { gravitational_constant: 3.0, softening: 0.1, opening_angle: each(0.0, 0.5) }
  star = seed.floor_mod(stars.size)
  (own, whole, shells) = (stars[star], as_one(stars), shells_of(stars, star, settings))
  sum = Sum.of(shells)
  expect shells[0] == Sum { mass: own.mass } and sum.mass.is_near(whole.mass, 1e-10)
  expect sum.position().plus(own.position).minus(whole.position).length() < 1e-10
  expect sum.velocity().plus(own.velocity).minus(whole.velocity).length() < 1e-10

  depth = -direct_sum(stars, star, settings).potential

  // The walk's own angle is then about 0.83, and a cube of two piles is a poor point. A clump's
  // escape energy has a margin of 44%, and this may use half of it.
  expect sum.depth.is_near(depth, depth * if settings.opening_angle == 0.0 { 1e-12 } else { 0.22 })
  if settings.opening_angle > 0.0 { return }

  for shell in 1..shell_count - 1 {
    inside =
      stars.filter(other => other.position.minus(own.position).length() < edge_of(shell, radius))
    expect Sum.of(shells[..shell + 1]).mass.is_near(inside.sum(other => other.mass), 1e-10)
  }
}

test "a star's partner is found, even in the far corner of a lopsided cube" (angle: u8) {
  // The root is cut at 1, between the two, and the partner's cube has its mass at 0.
  stars =
    ([1.0, 1.0 - 1e-9, 2.0] + List.filled(100, 0.0)).map(x => Star { position: Vector(x, x, x) })
  settings = Settings {
    gravitational_constant: 1.0,
    softening: 0.0,
    opening_angle: F64(angle) / 64.0,
  }

  expect Sum.of(shells_of(stars, 0, settings)[..shell_count - 20]).mass == 2.0
}
