import ./direct { direct_sum }
import ./samples { Shape, as_one, bodies_of, packed, scatter, view }
import ./tree

test "each star is in the shell of its distance, and the shells add up to them all" (
  shape: Shape,
  count: u8,
  seed: Int,
) {
  stars = scatter(shape, count, seed) + scatter(:ball, 9, seed)
  numbers = packed(stars)
  settings = Settings { gravitational_constant: 3.0, softening: 0.1, opening_angle: each(0.0, 0.5) }
  (frame, radius) = (Vector(1.0, 2.0, 3.0), 2.9)
  var bodies = bodies_of(stars)
  var pulls = List.filled(stars.size, Pull { acceleration: zero, potential: F64.nan() })
  var cubes = List.filled(2 * stars.size, Cube { first: -1, end: -1, next: -1 })
  used = tree.build(edit bodies, edit cubes, settings.opening_angle)
  sum_momenta(view(numbers), frame, bodies, edit pulls)

  at = seed.floor_mod(stars.size)
  (own, whole) = (stars[bodies[at].star], as_one(stars))
  shells = Crowd(bodies, pulls, cubes[..used], frame)
    .shells(view(numbers), settings, bodies[at], at, radius)
  sum = Sum.of(shells)
  expect shells[0] == Sum { mass: own.mass } and sum.mass.is_near(whole.mass, 1e-10)
  expect sum.position().plus(own.position).minus(whole.position).length() < 1e-10
  expect sum.velocity().plus(own.velocity).minus(whole.velocity).length() < 1e-10

  depth = -direct_sum(stars, bodies[at].star, settings).potential
  expect sum.depth.is_near(depth, depth * (1e-12 + 0.1 * settings.opening_angle))
  if settings.opening_angle > 0.0 { return }

  for shell in 1..shell_count - 1 {
    inside =
      stars.filter(star => star.position.minus(own.position).length() < edge_of(shell, radius))
    expect Sum.of(shells[..shell + 1]).mass.is_near(inside.sum(star => star.mass), 1e-10)
  }
}
