// Measures a remnant for the census: its center, its radius and its spread.

import ./body { Body, has_star, rounding }
import ./fate { Fate, Totals, survives }
import ./problem { Problem }
import ./pull { Pull }
import ./remnant { Remnant }
import ./settings { Settings }
import ./stars { Stars }
import ./tree { Cube }
import ./vector { Vector }
import ./walk { walk_tree }

// A captured star pulls if it's within this many radii of its captor's center.
const pulling_radii = 5.0

// A census's scratch space for one galaxy.
pub data Profile {
  number: Int,
  // Its remnant's mass, and the root mean square speed of that mass.
  mass: F64,
  spread: F64,
  fate: Fate,
  plot: Plot = Plot {},
}

// A galaxy's pulling stars are bodies[first..end], and their tree is cubes[first_cube..end_cube].
pub data Plot { first: Int = 0, end: Int = 0, first_cube: Int = 0, end_cube: Int = 0 }

// Whether the body would pull, if this survivor captured it.
pub inline fn Profile.is_near(self, body: Body) -> Bool {
  body.position.is_within(pulling_radii * @fate.radius, @fate.center)
}

// It survives, and has yet to be given any stars.
pub spec fn Profile.is_new(self) -> Bool {
  @fate.is_survivors() and identical(@fate.held, Totals {})
}

pub spec fn are_new(profiles: [Profile]) -> Bool {
  every profile in profiles { profile.is_new() }
}

pub spec fn have_distinct_numbers(profiles: [Profile]) -> Bool {
  profiles.all_distinct(profile => profile.number)
}

// Each has a galaxy's number, and a plot within this many bodies.
pub spec fn are_listed(profiles: [Profile], galaxy_count: Int, body_count: Int) -> Bool {
  profiles.size <= 1 << 31 and every profile in profiles {
    0 <= profile.number < galaxy_count and 0 <= profile.plot.first <= profile.plot.end <= body_count
  }
}

// They differ only in their plots.
pub spec fn are_same_galaxies(profiles: [Profile], others: [Profile]) -> Bool {
  profiles.size == others.size and every at, profile in profiles {
    profile.number == others[at].number and identical(profile.fate, others[at].fate)
  }
}

// Measures a remnant that has mass, and may reorder its bodies. It survives until it's found to
// merge. It's centered on `nucleus` if that's one of its stars.
pub fn Profile.of(
  number: Int,
  nucleus: Int,
  stars: Stars,
  settings: Settings,
  edit bodies: [Body],
  edit pulls: [Pull],
  edit cubes: [Cube],
) -> Profile fails Problem {
  proved require stars.has_all(bodies) and pulls.size == bodies.size and not bodies.is_empty()
  claim is_permutation(bodies, old bodies)
  claim if succeeds { result.number == number and result.is_new() }
  claim if succeeds {
    star = result.fate.center_star
    identical(result.fate.center, stars.body_for(star).position)
      and has_star(bodies, star)
      and (star == nucleus or not has_star(old bodies, nucleus))
  }

  claim if cubes.size >= 2 * bodies.size { never (fails :out_of_scratch) }

  // This comes first, since it has to add them up in the order that stripping left.
  Remnant { mass, velocity, .. } = Remnant.of(stars, bodies)

  central = if bodies.find_where(body => body.star == nucleus) is some(at) {
    bodies[at]
  } else {
    used = tree.build(edit bodies, edit cubes, settings.opening_angle)
    walk_tree(bodies, edit pulls, cubes[..used], settings)
    deepest(bodies, pulls)
  }

  center = central.position
  radius = half_mass_radius(bodies, center, mass)
  spread = spread_of(stars, bodies, velocity, mass)
  fate = Fate { status: survives, center_star: central.star, center, radius, velocity }
  if not (fate.is_finite() and spread.is_finite()) { fail :infinite_result(central.star) }

  Profile { number, mass, spread, fate }
}

// The body with mass whose potential is lowest. Of those that tie, it's the lowest star's.
fn deepest(bodies: [Body], pulls: [Pull]) -> Body {
  proved require pulls.size == bodies.size and not bodies.is_empty()
  claim any body in bodies { identical(result, body) }

  var best = bodies[0], lowest = F64.infinity()
  for at, body in bodies {
    if body.mass > 0.0 and pulls[at].potential < lowest {
      (best, lowest) = (body, pulls[at].potential)
    }
  }

  // Like stars add up the same terms in different orders.
  tie = lowest * (1.0 - rounding(bodies.size))
  for at, body in bodies {
    if body.mass > 0.0 and pulls[at].potential <= tie and body.star < best.star { best = body }
  }

  best
}

// The least distance from the center that takes in half of the mass. Doubles from 0 up are in the
// order of their bits, so a search by halves finds its square exactly, in 63 steps.
fn half_mass_radius(bodies: [Body], center: Vector, mass: F64) -> F64 {
  enough = mass * (1.0 - rounding(bodies.size))
  var low: u64 = 0, high = F64.infinity().bits()
  while low < high {
    middle = low + (high - low) / 2
    inside = bodies.sum(body => {
      is_inside = body.position.minus(center).length_squared() <= F64.from_bits(middle)
      if is_inside { body.mass } else { 0.0 }
    })

    if 2.0 * inside >= enough { high = middle } else { low = middle + 1 }
  }

  F64.from_bits(low).sqrt()
}

fn spread_of(stars: Stars, bodies: [Body], frame: Vector, mass: F64) -> F64 {
  proved require stars.has_all(bodies)

  var mean_square = 0.0
  for at, body in bodies {
    stars.prefetch_velocity(bodies, at)
    mean_square += body.mass / mass * stars.velocities.at(body.star).minus(frame).length_squared()
  }

  mean_square.sqrt()
}
