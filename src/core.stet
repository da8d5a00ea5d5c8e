// Finds what one galaxy still holds, even if it has lost most of its stars.
//
// Every galaxy is stripped first. The steps that follow have the numbers that they do in
// README.md's "How the core is found":
// 1. A galaxy that's mostly whole keeps what stripping has left.
// 2. Otherwise, a star that has most of the mass is the galaxy.
// 3. Any other galaxy is searched for its core.
// 4. If that core may only be a clump that has left, the other stars are tried as its rival.

import ./body { Body, mass_of }
import ./lost { holds_any }
import ./portion { Portion, is_most, most_share }
import ./problem { Problem }
import ./pull { Pull }
import ./region { Region }
import ./remnant { are_bound, strip }
import ./search { search }
import ./settings { Settings }
import ./settle { settle }
import ./stars { Stars }
import ./tree { Cube }

// A core is taken for the group that stripping left, if it has at most this many times that mass.
const max_growth = 2.0

// Moves the heaviest group that's found to hold itself to the front, and returns its size.
pub fn find_core(
  stars: Stars,
  settings: Settings,
  edit bodies: [Body],
  edit pulls: [Pull],
  edit cubes: [Cube],
) -> Int fails Problem {
  proved require stars.has_all(bodies) and pulls.size == bodies.size
  claim if succeeds { 0 <= result <= bodies.size and stars.has_all(bodies) }
  claim if succeeds { are_bound(bodies[..result], stars, settings) }
  claim is_permutation(bodies, old bodies)
  claim if cubes.size >= 2 * bodies.size { never (fails :out_of_scratch) }

  total = mass_of(bodies)
  stripped = strip(stars, settings, edit bodies, edit pulls, edit cubes)

  // Tracers alone hold nothing.
  if total == 0.0 { return stripped }

  // A group that holds a star which was dropped is only part of the core, however heavy it is.
  is_mostly_whole = is_most(mass_of(bodies[..stripped]), total)
    and not holds_any(stars, settings, bodies[..stripped], cubes, bodies[stripped..])
  remaining = if is_mostly_whole {
    settle(stars, settings, stripped, edit bodies, edit pulls, edit cubes)
  } else {
    stripped
  }

  // Step 1 stands only if the clumps that have left didn't take too much with them.
  if is_mostly_whole and is_most(mass_of(bodies[..remaining]), total) {
    remaining
  } else if bodies.find_where(body => is_most(body.mass, total)) is some(at) {
    build_on_star(stars, settings, at, edit bodies, edit pulls, edit cubes)
  } else {
    search_and_check(stars, settings, total, remaining, edit bodies, edit pulls, edit cubes)
  }
}

// Step 2. The search only finds groups, so bodies[at] starts alone and takes back what it holds.
fn build_on_star(
  stars: Stars,
  settings: Settings,
  at: Int,
  edit bodies: [Body],
  edit pulls: [Pull],
  edit cubes: [Cube],
) -> Int fails Problem {
  proved require stars.has_all(bodies) and pulls.size == bodies.size
  proved require 0 <= at < bodies.size
  claim if succeeds { 0 <= result <= bodies.size and stars.has_all(bodies) }
  claim if succeeds { are_bound(bodies[..result], stars, settings) }
  claim is_permutation(bodies, old bodies)
  claim if cubes.size >= 2 * bodies.size { never (fails :out_of_scratch) }

  bodies.swap(0, at)
  alone = strip(stars, settings, edit bodies[..1], edit pulls[..1], edit cubes)
  settle(stars, settings, alone, edit bodies, edit pulls, edit cubes, may_lack_some: true)
}

// Steps 3 and 4. The galaxy's mass is `total`, and stripping has left the first `stripped` bodies.
fn search_and_check(
  stars: Stars,
  settings: Settings,
  total: F64,
  stripped: Int,
  edit bodies: [Body],
  edit pulls: [Pull],
  edit cubes: [Cube],
) -> Int fails Problem {
  proved require stars.has_all(bodies) and pulls.size == bodies.size
  proved require 0 <= stripped <= bodies.size
  claim if succeeds { 0 <= result <= bodies.size and stars.has_all(bodies) }
  claim if succeeds { are_bound(bodies[..result], stars, settings) }
  claim is_permutation(bodies, old bodies)
  claim if cubes.size >= 2 * bodies.size { never (fails :out_of_scratch) }

  stripped_mass = mass_of(bodies[..stripped])
  found = search(stars, settings, stripped, edit bodies, edit pulls, edit cubes)

  // The search can't keep out a lost star that's in the middle, and it passes over the bound clumps
  // of a galaxy that's mostly whole.
  may_lack_some = Portion.of(mass_of(bodies[..found]), total) is not :minor
    or holds_any(stars, settings, bodies[..found], cubes, bodies[found..])
  core = settle(stars, settings, found, edit bodies, edit pulls, edit cubes, may_lack_some)

  to_beat = mass_to_beat(stars, settings, total, stripped_mass, core, bodies) else return core
  try_the_rest(stars, settings, core, to_beat, edit bodies, edit pulls, edit cubes)
}

// The mass that a rival has to beat to replace the first `core` bodies, or none if they're beyond
// doubt.
fn mass_to_beat(
  stars: Stars,
  settings: Settings,
  total: F64,
  stripped_mass: F64,
  core: Int,
  bodies: [Body],
) -> F64? {
  proved require stars.has_all(bodies) and 0 <= core <= bodies.size

  mass = mass_of(bodies[..core])
  match Portion.of(mass, total) {
    :most => none

    // The search can take a tight clump for the galaxy that it has left, if that isn't much
    // heavier.
    :main_part => mass

    // A lighter one can do that to a galaxy that's mostly whole, if it's fast and stripping kept
    // it.
    :minor => {
      may_hide_galaxy = mass <= max_growth * stripped_mass
        and Region.of(stars, bodies[core..]).is_dragged(stars, settings, bodies)
      if may_hide_galaxy { most_share * total } else { none }
    }
  }
}

// The first `core` bodies hold each other. If the others hold a group that's heavier than
// `to_beat`, that takes their place. Returns how many are then at the front.
fn try_the_rest(
  stars: Stars,
  settings: Settings,
  core: Int,
  to_beat: F64,
  edit bodies: [Body],
  edit pulls: [Pull],
  edit cubes: [Cube],
) -> Int fails Problem {
  proved require stars.has_all(bodies) and pulls.size == bodies.size
  proved require 0 <= core <= bodies.size and are_bound(bodies[..core], stars, settings)
  claim if succeeds { 0 <= result <= bodies.size and stars.has_all(bodies) }
  claim if succeeds { are_bound(bodies[..result], stars, settings) }
  claim is_permutation(bodies, old bodies)
  claim if cubes.size >= 2 * bodies.size { never (fails :out_of_scratch) }

  stripped = strip(stars, settings, edit bodies[core..], edit pulls[core..], edit cubes)
  rival = settle(stars, settings, stripped, edit bodies[core..], edit pulls[core..], edit cubes)
  if rival < 2 or mass_of(bodies[core..core + rival]) <= to_beat { return core }

  bodies.rotate_left(core)
  rival
}
