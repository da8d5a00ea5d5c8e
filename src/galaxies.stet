// Sorts the stars by their home galaxies, so that each galaxy can be stripped by itself.

import ./body { Body }
import ./core { find_core }
import ./group { Pull }
import ./problem { Problem }
import ./remnant { Remnant }
import ./settings { Settings }
import ./stars { Stars, Strided, stars_per_task }
import ./tree { Cube }

// The number of the galaxy that each star began in.
pub type Homes = Strided<i32>

pub fn validate(homes: Homes, star_count: Int, galaxy_count: Int) fails Problem {
  if not homes.covers(star_count) { fail :bad_layout }

  for star in 0..star_count {
    if not 0 <= homes.at(star) < galaxy_count { fail :unknown_galaxy(star) }
  }
}

// Moves the bound bodies to the front, galaxy by galaxy, and returns how many those are.
pub fn strip_each(
  stars: Stars,
  homes: Homes,
  settings: Settings,
  edit bodies: [Body],
  edit pulls: [Pull],
  edit cubes: [Cube],
) -> Int fails Problem {
  proved require stars.has_all(bodies) and pulls.size == bodies.size
  proved require homes.covers(stars.count)
  claim if succeeds { 0 <= result <= bodies.size and stars.has_all(bodies) }

  sort_by_home(stars, homes, edit bodies)

  var first = 0, bound = 0
  while first < bodies.size {
    invariant 0 <= bound <= first <= bodies.size and stars.has_all(bodies)

    end = galaxy_end(homes, bodies, first)
    held =
      find_core(stars, settings, edit bodies[first..end], edit pulls[..end - first], edit cubes)
    bodies.copy_items(first, bound, held)
    (first, bound) = (end, bound + held)
  }

  bound
}

// Sums up the bodies that `strip_each` kept.
pub fn summarize(stars: Stars, homes: Homes, bound: [Body], edit remnants: [Remnant]) {
  proved require stars.has_all(bound) and homes.covers(stars.count)
  proved require every star in 0..stars.count { 0 <= homes.at(star) < remnants.size }

  remnants.fill(Remnant {})

  var first = 0
  while first < bound.size {
    end = galaxy_end(homes, bound, first)
    remnants[homes.at(bound[first].star)] = Remnant.of(stars, bound[first..end])
    first = end
  }
}

// This is Shell's sort, with Knuth's gaps, since it needs neither a heap nor a stack.
fn sort_by_home(stars: Stars, homes: Homes, edit bodies: [Body]) {
  proved require stars.has_all(bodies) and homes.covers(stars.count)
  claim stars.has_all(bodies)

  if bodies.is_sorted_by(body => homes.at(body.star)) { return }

  // Looking up a home would miss the cache, so while they're sorted, a body's mass holds it.
  bodies.parallel_chunks(stars_per_task, (_, edit chunk) => {
    for edit body in chunk { body.mass = F64(homes.at(body.star)) }
  })

  var gap = 1
  while gap < bodies.size / 3 { gap = 3 * gap + 1 }

  while gap > 0 {
    for next in gap..bodies.size {
      bodies.prefetch(next + 64)
      (home, star) = (bodies[next].mass, bodies[next].star)
      if not home < bodies[next - gap].mass { continue }

      var at = next
      while at >= gap and home < bodies[at - gap].mass {
        (bodies[at].mass, bodies[at].star) = (bodies[at - gap].mass, bodies[at - gap].star)
        at -= gap
      }

      (bodies[at].mass, bodies[at].star) = (home, star)
    }

    gap /= 3
  }

  bodies.parallel_chunks(stars_per_task, (_, edit chunk) => {
    for edit body in chunk { body = stars.body(body.star) }
  })
}

// Returns where the bodies that share a home with bodies[first] end.
fn galaxy_end(homes: Homes, bodies: [Body], first: Int) -> Int {
  proved require have_homes(bodies, homes) and 0 <= first < bodies.size
  claim first < result <= bodies.size

  home = homes.at(bodies[first].star)
  first + 1 + bodies[first + 1..].partition_point(body => homes.at(body.star) == home)
}

spec fn have_homes(bodies: [Body], homes: Homes) -> Bool {
  every body in bodies { 0 <= body.star * homes.stride < homes.values.size }
}
