// Searches a galaxy for its heaviest group of stars that hold each other. This is step 3 of
// README.md's "How the core is found".
//
// Stripping judges each star by the mean velocity of those that remain. Where lost stars set that
// mean, it strips the core. So here it's tried on just the stars around each of a few guesses.

import ./body { Body, mass_of, partition }
import ./center { Center }
import ./guess { guess_core }
import ./portion { is_most }
import ./problem { Problem }
import ./pull { Pull }
import ./region { Region }
import ./remnant { are_bound, strip }
import ./settings { Settings }
import ./stars { Stars }
import ./tree { Cube, has_tree }

// Each guess seeks a mass that's this many times less than the last one did.
const mass_step = 4

// A guess is rough, so it's given this many times its mass before a star is ruled out.
const mass_allowance = 4.0

// The heaviest group so far of two or more stars that hold each other, or nothing if its mass is 0.
// Scratch space has no room for a list of them, so this keeps what it takes to find them again.
data Best { region: Region, lead: Lead }

// What led to a group.
type Lead = plain_stripping | guess(Center)

fn Best.mass(self) -> F64 { @region.center.mass }

// Moves the group to the front, and returns its size. The one to beat is the first `stripped`
// bodies, which plain stripping has left.
pub fn search(
  stars: Stars,
  settings: Settings,
  stripped: Int,
  edit bodies: [Body],
  edit pulls: [Pull],
  edit cubes: [Cube],
) -> Int fails Problem {
  proved require stars.has_all(bodies) and pulls.size == bodies.size
  proved require 0 <= stripped <= bodies.size
  claim if succeeds { 0 <= result <= bodies.size and stars.has_all(bodies) }
  claim if succeeds {
    are_bound(bodies[..result], stars, settings) and has_tree(cubes, result)
  }

  claim is_permutation(bodies, old bodies)
  claim if cubes.size >= 2 * bodies.size { never (fails :out_of_scratch) }

  total = mass_of(bodies)
  kept = drop_strays(stars, settings, edit bodies[..stripped], edit pulls[..stripped], edit cubes)
  var best = Best { region: Region.of(stars, bodies[..kept]), lead: :plain_stripping }
  best.try_guesses(stars, settings, total, edit bodies, edit pulls, edit cubes)

  // With no group, all that the galaxy can hold is a lone star.
  if best.mass() == 0.0 {
    return strip(stars, settings, edit bodies, edit pulls, edit cubes)
  }

  // The group's own center is a better guess than the one that led to it.
  best.try_guess(stars, settings, best.region.center, edit bodies, edit pulls, edit cubes)

  if best.hidden_galaxy(stars, settings, total, bodies) is some(wide) {
    center = best.region.center
    whole = strip_around(stars, settings, center, edit bodies, edit pulls, edit cubes, wide.radius)
    if is_most(mass_of(bodies[..whole]), total) { return whole }
  }

  best.gather(stars, settings, edit bodies, edit pulls, edit cubes)
}

// Tries a guess at a core with a quarter of the `total` mass, then with a sixteenth, and so on.
// It's inline because a frame of its own would add to the stack that a call needs.
inline fn Best.try_guesses(
  edit self,
  stars: Stars,
  settings: Settings,
  total: F64,
  edit bodies: [Body],
  edit pulls: [Pull],
  edit cubes: [Cube],
) fails Problem {
  proved require stars.has_all(bodies) and pulls.size == bodies.size
  claim if succeeds { stars.has_all(bodies) }
  claim is_permutation(bodies, old bodies)
  claim if cubes.size >= 2 * bodies.size { never (fails :out_of_scratch) }

  // A core stands out at about a quarter of its mass, so this stops where only a lighter one would.
  var parts = mass_step
  while parts <= mass_step * bodies.size {
    sought = total / F64(parts)
    if sought < @mass() / F64(mass_step) { break }
    parts *= mass_step

    guess = guess_core(stars, settings, sought, edit bodies, edit pulls, edit cubes)
    if guess.mass > @mass() {
      @try_guess(stars, settings, guess, edit bodies, edit pulls, edit cubes)
    }
  }
}

// Replaces this group with the one around the guess, if that's heavier.
fn Best.try_guess(
  edit self,
  stars: Stars,
  settings: Settings,
  guess: Center,
  edit bodies: [Body],
  edit pulls: [Pull],
  edit cubes: [Cube],
) fails Problem {
  proved require stars.has_all(bodies) and pulls.size == bodies.size
  claim if succeeds { stars.has_all(bodies) }
  claim is_permutation(bodies, old bodies)
  claim if cubes.size >= 2 * bodies.size { never (fails :out_of_scratch) }

  found = strip_around(stars, settings, guess, edit bodies, edit pulls, edit cubes)
  region = Region.of(stars, bodies[..found])
  if region.center.mass > @mass() { self = Best { region, lead: :guess(guess) } }
}

// A guess takes stars that move alike, which are just one side of a galaxy that rotates. This is
// the region around the group, if that has most of the mass and lost stars may have misled
// stripping.
fn Best.hidden_galaxy(
  self,
  stars: Stars,
  settings: Settings,
  total: F64,
  bodies: [Body],
) -> Region? {
  proved require stars.has_all(bodies)

  if is_most(@mass(), total) { return none }

  wide = @region.widened(stars, bodies)
  if is_most(wide.center.mass, total) and wide.is_dragged(stars, settings, bodies) {
    wide
  } else {
    none
  }
}

// Moves this group to the front, and returns its size.
fn Best.gather(
  self,
  stars: Stars,
  settings: Settings,
  edit bodies: [Body],
  edit pulls: [Pull],
  edit cubes: [Cube],
) -> Int fails Problem {
  proved require stars.has_all(bodies) and pulls.size == bodies.size
  claim if succeeds { 0 <= result <= bodies.size and stars.has_all(bodies) }
  claim if succeeds {
    are_bound(bodies[..result], stars, settings) and has_tree(cubes, result)
  }

  claim is_permutation(bodies, old bodies)
  claim if cubes.size >= 2 * bodies.size { never (fails :out_of_scratch) }

  // The stars of a tight pair move too fast to have been let in, so try all those in the region.
  Region { center, radius } = @region
  inside = strip_around(stars, settings, center, edit bodies, edit pulls, edit cubes, radius)
  if mass_of(bodies[..inside]) >= @mass() { return inside }

  // That let in stars that are passing through, so find the group again as it was found before.
  match @lead {
    :guess(guess) => strip_around(stars, settings, guess, edit bodies, edit pulls, edit cubes)
    :plain_stripping => {
      stripped = strip(stars, settings, edit bodies, edit pulls, edit cubes)
      drop_strays(stars, settings, edit bodies[..stripped], edit pulls[..stripped], edit cubes)
    }
  }
}

// Stripping keeps a tight clump however far away it is, since that's bound in any frame. This drops
// those that the rest couldn't hold, and returns how many bodies remain.
fn drop_strays(
  stars: Stars,
  settings: Settings,
  edit bodies: [Body],
  edit pulls: [Pull],
  edit cubes: [Cube],
) -> Int fails Problem {
  proved require stars.has_all(bodies) and pulls.size == bodies.size
  claim if succeeds { 0 <= result <= bodies.size and stars.has_all(bodies) }
  claim if succeeds {
    are_bound(bodies[..result], stars, settings) and has_tree(cubes, result)
  }

  claim is_permutation(bodies, old bodies)
  claim if cubes.size >= 2 * bodies.size { never (fails :out_of_scratch) }

  strip_around(stars, settings, Center.of(stars, bodies), edit bodies, edit pulls, edit cubes)
}

// Strips just the bodies that the guess might hold, and any others within `radius` of it. Returns
// how many hold each other, which are at the front.
fn strip_around(
  stars: Stars,
  settings: Settings,
  guess: Center,
  edit bodies: [Body],
  edit pulls: [Pull],
  edit cubes: [Cube],
  radius: F64 = 0.0,
) -> Int fails Problem {
  proved require stars.has_all(bodies) and pulls.size == bodies.size
  claim if succeeds { 0 <= result <= bodies.size and stars.has_all(bodies) }
  claim if succeeds {
    are_bound(bodies[..result], stars, settings) and has_tree(cubes, result)
  }

  claim is_permutation(bodies, old bodies)
  claim if cubes.size >= 2 * bodies.size { never (fails :out_of_scratch) }

  generous = Center { ..guess, mass: mass_allowance * guess.mass }
  near = partition(edit bodies, 0, bodies.size, body => {
    generous.would_hold(stars, settings, body)
      or body.position.minus(guess.position).length() < radius
  })

  strip(stars, settings, edit bodies[..near], edit pulls[..near], edit cubes)
}
