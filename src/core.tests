import random
import ./direct { direct_energy, direct_sum }
import ./dirty { dirty_cubes, dirty_pulls }
import ./samples {
  ClumpKind, Shape, Star, as_one, between, bodies_of, far_clump, packed, plummer, scatter, view,
}

// The bodies as plain stripping leaves them and how many it holds, and then the same of
// `find_core`.
fn strip_and_search(stars: [Star], settings: Settings) -> (List<Body>, Int, List<Body>, Int) {
  numbers = packed(stars)
  var stripped = bodies_of(stars), searched = bodies_of(stars)
  var pulls = dirty_pulls(stars.size), cubes = dirty_cubes(2 * stars.size)
  left = strip(view(numbers), settings, edit stripped, edit pulls, edit cubes)
  held = find_core(view(numbers), settings, edit searched, edit pulls, edit cubes)
  (stripped, left, searched, held)
}

// Whether the stars within some distance of a held one pull on it harder than the other held stars
// do, and are at about 1.2 times their escape speed or more. They may include the dropped stars.
fn has_fast_clump(held: [Star], dropped: [Star], settings: Settings) -> Bool {
  for at, own in held {
    others = held[..at] + held[at + 1..]
    distance = (others + dropped).map(star => star.position.minus(own.position).length())
    for radius in distance {
      near = others.filter(star => star.position.minus(own.position).length() <= radius)
      rest = others.filter(star => star.position.minus(own.position).length() > radius)
      passing = dropped.filter(star => star.position.minus(own.position).length() <= radius)
      for members in [[own] + near, [own] + near + passing] {
        (clump, galaxy) = (as_one(members), as_one(rest))
        depth = -direct_sum([own] + rest, 0, settings).potential
        kinetic = clump.velocity.minus(galaxy.velocity).length_squared() / 2.0
        if -direct_sum(members, 0, settings).potential > depth
            and kinetic > 1.4 * depth * (1.0 + clump.mass / galaxy.mass) {
          return true
        }
      }
    }
  }

  false
}

test "a mostly whole galaxy holds what stripping leaves, but for a held star or a fast clump" (
  shape: Shape,
  count: u8,
  seed: Int,
) {
  stars = scatter(shape, count, seed)
  warm = Settings {
    gravitational_constant: 12.0 / F64(stars.size + 1),
    softening: 1.0,
    opening_angle: 0.5,
  }

  (stripped, left, searched, held) = strip_and_search(stars, warm)
  if mass_of(stripped[..left]) <= mass_of(stripped[left..]) { return }

  // A borderline star, which a twentieth less pull wouldn't hold, is no reason to search.
  weaker = Settings { ..warm, gravitational_constant: 0.95 * warm.gravitational_constant }
  rest = stripped[..left].map(body => stars[body.star])
  dropped = stripped[left..].map(body => stars[body.star])
  expect searched[..held] == stripped[..left]
    or dropped.any(star => direct_energy(rest + [Star { ..star, mass: 0.0 }], left, weaker) < 0.0)
    or has_fast_clump(rest, dropped, warm)
}

fn expect_slow_clump_is_kept(kind: ClumpKind, seed: Int) {
  var rng = random.new(seed)
  galaxy = plummer(200, 0.005, 1.0, edit rng)
  pace = if rng.chance(0.5) { 0.999 } else { rng.float() }
  stars = galaxy + far_clump(galaxy, kind, between(1e-3, 0.9, edit rng), pace, edit rng)
  (stripped, left, searched, held) = strip_and_search(stars, Settings {
    gravitational_constant: 1.0,
    softening: 0.0,
    opening_angle: each(0.0, 0.5),
  })

  expect stripped[..left].all(body => searched[..held].has(body))
}

test "a far clump below its escape speed keeps what stripping leaves it" (
  kind: ClumpKind,
  seed: Int,
) {
  set_time_limit(120s)
  expect_slow_clump_is_kept(kind, seed)
}

test "a slow pair of pairs keeps its faster pair" {
  expect_slow_clump_is_kept(:pair_of_pairs, 262196)
}
