// Sorts the stars by their home galaxies, so that each galaxy can be stripped by itself.

part proofs/galaxies

import ./body { Body, have_distinct_stars, have_same_stars, max_bodies, stars_of }
import ./core { find_core }
import ./problem { Problem }
import ./pull { Pull }
import ./remnant { Remnant, are_bound, remnant_of }
import ./settings { Settings }
import ./stars { Stars, Strided, are_restored, are_still_known, stars_per_task }
import ./tree { Cube, Order }

// The number of the galaxy that each star began in.
pub type Homes = Strided<i32>

// The stars that are marked are the members of the remnants, and in some order each galaxy's hold
// each other.
pub spec fn are_remnants(
  is_bound: [Bool],
  remnants: [Remnant],
  stars: Stars,
  homes: Homes,
  settings: Settings,
) -> Bool {
  any order: Order {
    bound = order.bodies
    are_marked(is_bound, stars, bound)
      and are_held(bound, stars, homes, settings)
      and every galaxy, remnant in remnants {
        identical(remnant, remnant_of(stars, members(galaxy, bound, homes)))
      }
  }
}

pub spec fn are_marked(is_bound: [Bool], stars: Stars, bound: [Body]) -> Bool {
  stars.count <= is_bound.size
    and every star in 0..stars.count { is_bound[star] == bound.any(body => body.star == star) }
}

// They're true copies of different stars. Each galaxy's are bound, and leave a finite remnant.
pub spec fn are_held(bound: [Body], stars: Stars, homes: Homes, settings: Settings) -> Bool {
  stars.has_all(bound)
    and have_distinct_stars(bound)
    and every galaxy: Int { is_held(members(galaxy, bound, homes), stars, settings) }
}

spec fn is_held(members: [Body], stars: Stars, settings: Settings) -> Bool {
  are_bound(members, stars, settings) and remnant_of(stars, members).is_finite()
}

pub spec fn members(galaxy: Int, bodies: [Body], homes: Homes) -> [Body] {
  opaque

  bodies.filter(body => home_of(homes, body.star) == galaxy)
}

pub fn validate(homes: Homes, star_count: Int, galaxy_count: Int) fails Problem {
  if not homes.covers(star_count) { fail :bad_layout }

  for star in 0..star_count {
    if not 0 <= homes.at(star) < galaxy_count { fail :unknown_galaxy(star) }
  }
}

// Moves the bound bodies to the front, galaxy by galaxy, and returns how many those are.
pub fn strip_each(
  stars: Stars,
  homes: Homes,
  settings: Settings,
  edit bodies: [Body],
  edit pulls: [Pull],
  edit cubes: [Cube],
) -> Int fails Problem {
  proved require stars.has_all(bodies) and pulls.size == bodies.size
  proved require homes.covers(stars.count) and have_distinct_stars(bodies)
  claim if succeeds {
    0 <= result <= bodies.size
      and are_held(bodies[..result], stars, homes, settings)
      and are_sorted(bodies[..result], homes)
  }

  claim if cubes.size >= 2 * bodies.size { never (fails :out_of_scratch) }

  sort_by_home(stars, homes, edit bodies)
  proof permutation_distinct(bodies, old bodies, body => body.star)

  spec sorted = bodies
  var first = 0, bound = 0
  while first < bodies.size {
    invariant 0 <= bound <= first <= bodies.size and identical(bodies[first..], sorted[first..])
    invariant are_held(bodies[..bound], stars, homes, settings)
      and are_sorted(bodies[..bound], homes)
    invariant first == bodies.size
      or are_before(bodies[..bound], home_of(homes, sorted[first].star), homes)

    end = first + galaxy_size(homes, bodies[first..])
    spec (kept, home) = (bodies[..bound], home_of(homes, sorted[first].star))
    held =
      strip_galaxy(stars, settings, edit bodies[first..end], edit pulls[..end - first], edit cubes)
    spec core = bodies[first..first + held]
    proof keeps_members(bodies[first..end], sorted[first..end], held, home, homes)
    proof holds_another(kept, core, home, stars, homes, settings)
    bodies.copy_items(first, bound, held)
    (first, bound) = (end, bound + held)
  }

  bound
}

// Moves what one galaxy holds to the front, and fails unless its remnant is finite.
fn strip_galaxy(
  stars: Stars,
  settings: Settings,
  edit bodies: [Body],
  edit pulls: [Pull],
  edit cubes: [Cube],
) -> Int fails Problem {
  proved require stars.has_all(bodies) and pulls.size == bodies.size and not bodies.is_empty()
  claim is_permutation(bodies, old bodies)
  claim if succeeds {
    0 <= result <= bodies.size
      and stars.has_all(bodies)
      and is_held(bodies[..result], stars, settings)
  }

  claim if cubes.size >= 2 * bodies.size { never (fails :out_of_scratch) }

  held = find_core(stars, settings, edit bodies, edit pulls, edit cubes)
  if not Remnant.of(stars, bodies[..held]).is_finite() { fail :infinite_result(bodies[0].star) }
  held
}

// Sums up the bodies that `strip_each` kept.
pub fn summarize(stars: Stars, homes: Homes, bound: [Body], edit remnants: [Remnant]) {
  proved require stars.has_all(bound) and homes.covers(stars.count) and are_sorted(bound, homes)
  proved require every star in 0..stars.count { 0 <= homes.at(star) < remnants.size }
  claim every galaxy, remnant in remnants {
    identical(remnant, remnant_of(stars, members(galaxy, bound, homes)))
  }

  remnants.fill(Remnant {})

  var first = 0
  while first < bound.size {
    invariant every galaxy, remnant in remnants {
      identical(remnant, remnant_of(stars, members(galaxy, bound[..first], homes)))
    }

    end = first + galaxy_size(homes, bound[first..])
    home = homes.at(bound[first].star)
    remnants[home] = Remnant.of(stars, bound[first..end])
    proof adds_galaxy(bound[..first], bound[first..end], home, homes)
    first = end
  }
}

pub spec fn home_of(homes: Homes, star: Int) -> i32 {
  opaque

  at = star * homes.stride
  if 0 <= at < homes.values.size { homes.values[at] } else { -1 }
}

pub spec fn are_sorted(bodies: [Body], homes: Homes) -> Bool {
  every later in 0..bodies.size {
    every earlier in 0..later {
      home_of(homes, bodies[earlier].star) <= home_of(homes, bodies[later].star)
    }
  }
}

// This is Shell's sort, with Knuth's gaps, since it needs neither a heap nor a stack.
pub fn sort_by_home(stars: Stars, homes: Homes, edit bodies: [Body]) {
  proved require stars.has_all(bodies) and homes.covers(stars.count)
  claim stars.has_all(bodies) and is_permutation(bodies, old bodies) and are_sorted(bodies, homes)

  if is_in_order(bodies, homes) { return }

  // Looking up a home would miss the cache, so while they're sorted, a body's mass holds it.
  bodies.parallel_chunks(stars_per_task, (_, edit chunk) => store_homes(homes, edit chunk))

  prove identical(stars_of(bodies), stars_of(old bodies))
  var gap = 1
  while gap < bodies.size / 3 {
    invariant leads_to_one(gap) and gap <= bodies.size + 1

    gap = 3 * gap + 1
  }

  while gap > 0 {
    invariant hold_homes(bodies, homes) and is_permutation(stars_of(bodies), stars_of(old bodies))
    invariant 0 <= gap <= bodies.size + 1
      and if gap == 0 { are_sorted(bodies, homes) } else { leads_to_one(gap) }

    for next in gap..max(gap, bodies.size) {
      invariant hold_homes(bodies, homes) and is_permutation(stars_of(bodies), stars_of(old bodies))
      invariant gap > 1 or are_sorted(bodies[..min(next, bodies.size)], homes)

      bodies.prefetch(next + 64)
      insert(edit bodies, next, gap, proof_only(homes))
    }

    gap /= 3
  }

  proof are_still_known(stars, bodies, old bodies)
  spec sorted = bodies
  bodies.parallel_chunks(stars_per_task, (_, edit chunk) => reload(stars, edit chunk))
  prove identical(stars_of(bodies), stars_of(sorted))
  proof are_restored(stars, bodies, old bodies)
}

inline fn is_in_order(bodies: [Body], homes: Homes) -> Bool {
  proved require have_homes(bodies, homes)
  claim if result { are_sorted(bodies, homes) }

  for at in 1..max(1, bodies.size) {
    if homes.at(bodies[at].star) < homes.at(bodies[at - 1].star) { return false }
  }

  true
}

fn reload(stars: Stars, edit bodies: [Body]) {
  proved require stars.knows_all(bodies) and stars.count <= max_bodies
  claim stars.has_all(bodies) and have_same_stars(bodies, old bodies)

  for edit body in bodies { body = stars.body(body.star) }
}

fn store_homes(homes: Homes, edit bodies: [Body]) {
  proved require have_homes(bodies, homes)
  claim hold_homes(bodies, homes) and have_same_stars(bodies, old bodies)

  for edit body in bodies { body.mass = F64(homes.at(body.star)) }
}

proof fn keeps_order(a: i32, b: i32) { claim (F64(a) < F64(b)) == (a < b) }

spec fn leads_to_one(gap: Int) -> Bool { gap == 1 or (gap >= 3 and leads_to_one(gap / 3)) }

spec fn hold_homes(bodies: [Body], homes: Homes) -> Bool {
  every body in bodies { identical(body.mass, F64(home_of(homes, body.star))) }
}

// Moves bodies[next] back, `gap` places at a time, past those with later homes.
inline fn insert(edit bodies: [Body], next: Int, gap: Int, homes: ProofOnly<Homes>) {
  require 0 < gap <= next < bodies.size
  proved require hold_homes(bodies, homes)
  spec is_last_round = gap == 1 and are_sorted((old bodies)[..next], homes)
  claim hold_homes(bodies, homes) and is_permutation(stars_of(bodies), stars_of(old bodies))
  claim if is_last_round { are_sorted(bodies[..next + 1], homes) }

  (home, star) = (bodies[next].mass, bodies[next].star)
  proof keeps_order(home_of(homes, star), home_of(homes, bodies[next - gap].star))
  if not home < bodies[next - gap].mass { return }

  var at = next
  while at >= gap and home < bodies[at - gap].mass {
    invariant 0 <= at <= next and hold_homes(bodies, homes)
    invariant is_permutation(stars_of(bodies).with_item_at(at, star), stars_of(old bodies))
    invariant if gap == 1 {
      (every k in 0..at { bodies[k].star == (old bodies)[k].star })
        and every k in at + 1..next + 1 {
          bodies[k].star == (old bodies)[k - 1].star
            and home_of(homes, star) < home_of(homes, bodies[k].star)
        }
    }

    (bodies[at].mass, bodies[at].star) = (bodies[at - gap].mass, bodies[at - gap].star)
    at -= gap
  }

  proof if at >= gap {
    keeps_order(home_of(homes, star), home_of(homes, bodies[at - gap].star))
  }

  (bodies[at].mass, bodies[at].star) = (home, star)
}

// Returns how many of the bodies share a home with the first.
pub fn galaxy_size(homes: Homes, bodies: [Body]) -> Int {
  proved require have_homes(bodies, homes) and are_sorted(bodies, homes) and not bodies.is_empty()
  spec first_home = home_of(homes, bodies[0].star)
  claim 0 < result <= bodies.size and are_from(bodies[..result], first_home, homes)
  claim result == bodies.size or first_home < home_of(homes, bodies[result].star)

  home = homes.at(bodies[0].star)
  1 + bodies[1..].partition_point(body => homes.at(body.star) == home)
}

spec fn have_homes(bodies: [Body], homes: Homes) -> Bool {
  every body in bodies { homes.has(body.star) }
}
