// Sorts the stars by their home galaxies, so that each galaxy can be stripped by itself.

import sorted
import ./body { Body }
import ./group { Pull }
import ./problem { Problem }
import ./remnant { Remnant, strip }
import ./settings { Settings }
import ./stars { Stars, Strided }
import ./tree { Cube }

// The number of the galaxy that each star began in.
pub type Homes = Strided<i32>

pub fn validate(homes: Homes, star_count: Int, galaxy_count: Int) fails Problem {
  if not homes.covers(star_count) { fail :bad_layout }

  for star in 0..star_count {
    if not 0 <= homes.at(star) < galaxy_count { fail :unknown_galaxy(star) }
  }
}

// Moves the bound bodies to the front, galaxy by galaxy, and returns how many those are.
pub fn strip_each(
  stars: Stars,
  homes: Homes,
  settings: Settings,
  edit bodies: [Body],
  edit pulls: [Pull],
  edit cubes: [Cube],
) -> Int fails Problem {
  sorted.sort_unstable(edit bodies, (a, b) => homes.at(a.star) < homes.at(b.star))

  var first = 0, bound = 0
  while first < bodies.size {
    end = galaxy_end(homes, bodies, first)
    held = strip(stars, settings, edit bodies[first..end], edit pulls[first..end], edit cubes)
    bodies.copy_items(first, bound, held)
    (first, bound) = (end, bound + held)
  }

  bound
}

// Sums up the bodies that `strip_each` kept.
pub fn summarize(stars: Stars, homes: Homes, bound: [Body], edit remnants: [Remnant]) {
  remnants.fill(Remnant {})

  var first = 0
  while first < bound.size {
    end = galaxy_end(homes, bound, first)
    remnants[homes.at(bound[first].star)] = Remnant.of(stars, bound[first..end])
    first = end
  }
}

// Returns where the bodies that share a home with bodies[first] end.
fn galaxy_end(homes: Homes, bodies: [Body], first: Int) -> Int {
  home = homes.at(bodies[first].star)
  var end = first + 1
  while end < bodies.size and homes.at(bodies[end].star) == home { end += 1 }
  end
}
