import random
import ./direct { direct_energy }
import ./samples {
  ClumpKind, Shape, Star, between, bodies_of, far_clump, packed, plummer, scatter, view,
}
import ./vector { zero }

// The bodies as plain stripping leaves them and how many it holds, and then the same of
// `find_core`.
fn strip_and_search(stars: [Star], settings: Settings) -> (List<Body>, Int, List<Body>, Int) {
  numbers = packed(stars)
  var stripped = bodies_of(stars), searched = bodies_of(stars)
  var pulls = List.filled(stars.size, Pull { acceleration: zero, potential: F64.nan() })
  var cubes = List.filled(2 * stars.size, Cube { first: -1, end: -1, next: -1 })
  left = strip(view(numbers), settings, edit stripped, edit pulls, edit cubes)
  held = find_core(view(numbers), settings, edit searched, edit pulls, edit cubes)
  (stripped, left, searched, held)
}

test "a galaxy that's mostly whole holds what stripping leaves, unless that holds a dropped star" (
  shape: Shape,
  count: u8,
  seed: Int,
) {
  stars = scatter(shape, count, seed)
  warm = Settings {
    gravitational_constant: 12.0 / F64(stars.size + 1),
    softening: 1.0,
    opening_angle: 0.5,
  }

  (stripped, left, searched, held) = strip_and_search(stars, warm)
  if mass_of(stripped[..left]) <= mass_of(stripped[left..]) { return }

  // A borderline star, which a twentieth less pull wouldn't hold, is no reason to search.
  weaker = Settings { ..warm, gravitational_constant: 0.95 * warm.gravitational_constant }
  rest = stripped[..left].map(body => stars[body.star])
  expect searched[..held] == stripped[..left] or stripped[left..].any(body => {
    direct_energy(rest + [Star { ..stars[body.star], mass: 0.0 }], left, weaker) < 0.0
  })
}

test "a far clump below its escape speed keeps what stripping leaves it" (
  kind: ClumpKind,
  seed: Int,
) {
  set_time_limit(120s)
  var rng = random.new(seed)
  galaxy = plummer(200, 0.005, 1.0, edit rng)
  pace = if rng.chance(0.5) { 0.999 } else { rng.float() }
  stars = galaxy + far_clump(galaxy, kind, between(1e-3, 0.9, edit rng), pace, edit rng)
  (stripped, left, searched, held) = strip_and_search(stars, Settings {
    gravitational_constant: 1.0,
    softening: 0.0,
    opening_angle: each(0.0, 0.5),
  })

  expect stripped[..left].all(body => searched[..held].has(body))
}
