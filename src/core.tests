import ./direct { direct_energy }
import ./samples { Shape, Star, bodies_of, packed, scatter, view }
import ./vector { zero }

test "a galaxy that's mostly whole holds what stripping leaves, unless that holds a dropped star" (
  shape: Shape,
  count: u8,
  seed: Int,
) {
  stars = scatter(shape, count, seed)
  numbers = packed(stars)
  warm = Settings {
    gravitational_constant: 12.0 / F64(stars.size + 1),
    softening: 1.0,
    opening_angle: 0.5,
  }

  var stripped = bodies_of(stars), searched = bodies_of(stars)
  var pulls = List.filled(stars.size, Pull { acceleration: zero, potential: F64.nan() })
  var cubes = List.filled(2 * stars.size, Cube { first: -1, end: -1, next: -1 })
  left = strip(view(numbers), warm, edit stripped, edit pulls, edit cubes)
  held = find_core(view(numbers), warm, edit searched, edit pulls, edit cubes)
  if mass_of(stripped[..left]) <= mass_of(stripped[left..]) { return }

  // A borderline star, which a twentieth less pull wouldn't hold, is no reason to search.
  weaker = Settings { ..warm, gravitational_constant: 0.95 * warm.gravitational_constant }
  rest = stripped[..left].map(body => stars[body.star])
  expect searched[..held] == stripped[..left] or stripped[left..].any(body => {
    direct_energy(rest + [Star { ..stars[body.star], mass: 0.0 }], left, weaker) < 0.0
  })
}
