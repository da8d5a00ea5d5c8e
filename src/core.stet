// Finds what one galaxy still holds, even if it has lost most of its stars.
//
// Stripping judges each star by the mean velocity of those that remain. Where lost stars set that
// mean, it strips the core. So it's then tried on just the stars around each of a few guesses.

import ./body { Body, partition }
import ./center { Center }
import ./energy { kinetic_energy }
import ./group { Pull }
import ./guess { guess_core }
import ./lost { holds_any }
import ./problem { Problem }
import ./remnant { are_bound, strip }
import ./settings { Settings }
import ./settle { settle }
import ./shells { Sum }
import ./stars { Stars }
import ./tree { Cube, has_tree }

// Each guess seeks a mass that's this many times less than the last one did.
const mass_step = 4

// A guess is rough, so it's given this many times its mass before a star is ruled out.
const mass_allowance = 4.0

// One side of a ring reaches the other within this many times its radius.
const widening = 4.0

// A mean velocity misleads stripping if it's off by this share of the energy that it takes to
// escape.
const misleading_drag = 0.1

// Two or more stars that hold each other, or nothing if its mass is 0. Scratch space has no room
// for a list of them.
data Clump {
  center: Center = Center {},
  // Twice its stars' mean distance from the center, which takes in most of its mass.
  radius: F64 = 0.0,
  // The guess that led to it, or none if stripping the whole galaxy did.
  source: Center? = none,
}

fn Clump.of(stars: Stars, bodies: [Body]) -> Clump {
  proved require stars.has_all(bodies)

  if bodies.size < 2 { return Clump {} }

  center = Center.of(stars, bodies)
  mean_distance = bodies.sum(body => {
    body.mass / center.mass * body.position.minus(center.position).length()
  })

  Clump { center, radius: 2.0 * mean_distance }
}

// Whether the rest of these bodies drag their mean velocity far enough to mislead stripping.
fn Clump.is_dragged(self, stars: Stars, settings: Settings, bodies: [Body]) -> Bool {
  proved require stars.has_all(bodies)

  drag = kinetic_energy(Center.of(stars, bodies).velocity.minus(@center.velocity))
  drag * @radius > misleading_drag * settings.gravitational_constant * @center.mass
}

// The bodies around it, whether or not they hold each other.
fn Clump.widened(self, stars: Stars, bodies: [Body]) -> Clump {
  proved require stars.has_all(bodies)

  radius = widening * @radius
  var near = Sum {}
  for body in bodies {
    if not body.position.is_within(radius, @center.position) { continue }

    near.mass += body.mass
    near.momentum = near.momentum.plus(stars.velocities.at(body.star).times(body.mass))
  }

  Clump { center: Center { ..@center, velocity: near.velocity(), mass: near.mass }, radius }
}

// Moves the heaviest group that's found to hold itself to the front, and returns its size.
pub fn find_core(
  stars: Stars,
  settings: Settings,
  edit bodies: [Body],
  edit pulls: [Pull],
  edit cubes: [Cube],
) -> Int fails Problem {
  proved require stars.has_all(bodies) and pulls.size == bodies.size
  claim if succeeds { 0 <= result <= bodies.size and stars.has_all(bodies) }
  claim if succeeds { are_bound(bodies[..result], stars, settings) }
  claim is_permutation(bodies, old bodies)
  claim if cubes.size >= 2 * bodies.size { never (fails :out_of_scratch) }

  total = mass_of(bodies)
  var held = strip(stars, settings, edit bodies, edit pulls, edit cubes)
  if total == 0.0 { return held }

  // Nothing can far outweigh a group that has most of the mass. But if it holds a star that was
  // dropped, it's only part of the core.
  is_mostly_whole = mass_of(bodies[..held]) > total / 2.0
    and not holds_any(stars, settings, bodies[..held], cubes, bodies[held..])
  if is_mostly_whole {
    held = settle(stars, settings, held, edit bodies, edit pulls, edit cubes)
    if mass_of(bodies[..held]) > total / 2.0 { return held }
  }

  // A star that has most of the mass is the galaxy, and the search only finds groups.
  if bodies.find_where(body => body.mass > total / 2.0) is some(at) {
    bodies.swap(0, at)
    held = strip(stars, settings, edit bodies[..1], edit pulls[..1], edit cubes)
    return settle(stars, settings, held, edit bodies, edit pulls, edit cubes, may_lack_some: true)
  }

  // The search can't keep out a lost star that's in the middle, and it passes over the bound clumps
  // of a galaxy that's mostly whole. The main part of such a galaxy has over a quarter of the mass.
  stripped_mass = mass_of(bodies[..held])
  held = search(stars, settings, held, edit bodies, edit pulls, edit cubes)
  may_lack_some = mass_of(bodies[..held]) > total / 4.0
    or holds_any(stars, settings, bodies[..held], cubes, bodies[held..])
  held = settle(stars, settings, held, edit bodies, edit pulls, edit cubes, may_lack_some)

  // The search can take a tight clump for the galaxy that it has left, if that isn't much heavier.
  mass = mass_of(bodies[..held])
  if total / 4.0 < mass <= total / 2.0 {
    return try_the_rest(stars, settings, held, mass, edit bodies, edit pulls, edit cubes)
  }

  // A lighter one can do that to a galaxy that's mostly whole, if it's fast and stripping kept it.
  if mass <= min(total / 4.0, 2.0 * stripped_mass)
      and Clump.of(stars, bodies[held..]).is_dragged(stars, settings, bodies) {
    return try_the_rest(stars, settings, held, total / 2.0, edit bodies, edit pulls, edit cubes)
  }

  held
}

// The first `held` bodies hold each other. If the others hold a group that's heavier than
// `to_beat`, that takes their place. Returns how many are then at the front.
fn try_the_rest(
  stars: Stars,
  settings: Settings,
  held: Int,
  to_beat: F64,
  edit bodies: [Body],
  edit pulls: [Pull],
  edit cubes: [Cube],
) -> Int fails Problem {
  proved require stars.has_all(bodies) and pulls.size == bodies.size
  proved require 0 <= held <= bodies.size and are_bound(bodies[..held], stars, settings)
  claim if succeeds { 0 <= result <= bodies.size and stars.has_all(bodies) }
  claim if succeeds { are_bound(bodies[..result], stars, settings) }
  claim is_permutation(bodies, old bodies)
  claim if cubes.size >= 2 * bodies.size { never (fails :out_of_scratch) }

  var rival = strip(stars, settings, edit bodies[held..], edit pulls[held..], edit cubes)
  rival = settle(stars, settings, rival, edit bodies[held..], edit pulls[held..], edit cubes)
  if rival < 2 or mass_of(bodies[held..held + rival]) <= to_beat { return held }

  bodies.rotate_left(held)
  rival
}

// Looks for a heavier group than the first `stripped` bodies, which hold each other.
fn search(
  stars: Stars,
  settings: Settings,
  stripped: Int,
  edit bodies: [Body],
  edit pulls: [Pull],
  edit cubes: [Cube],
) -> Int fails Problem {
  proved require stars.has_all(bodies)
    and pulls.size == bodies.size
    and 0 <= stripped <= bodies.size
  claim if succeeds { 0 <= result <= bodies.size and stars.has_all(bodies) }
  claim if succeeds {
    are_bound(bodies[..result], stars, settings) and has_tree(cubes, result)
  }

  claim is_permutation(bodies, old bodies)
  claim if cubes.size >= 2 * bodies.size { never (fails :out_of_scratch) }

  total = mass_of(bodies)
  var held =
    drop_strays(stars, settings, edit bodies[..stripped], edit pulls[..stripped], edit cubes)
  var best = Clump.of(stars, bodies[..held])

  // A core stands out at about a quarter of its mass, so this stops where only a lighter one would.
  var parts = mass_step
  while parts <= mass_step * bodies.size {
    invariant stars.has_all(bodies) and is_permutation(bodies, old bodies)

    mass = total / F64(parts)
    if mass < best.center.mass / F64(mass_step) { break }
    parts *= mass_step

    guess = guess_core(stars, settings, mass, edit bodies, edit pulls, edit cubes)
    if guess.mass > best.center.mass {
      best.try_guess(stars, settings, guess, edit bodies, edit pulls, edit cubes)
    }
  }

  // With no clump, all that the galaxy can hold is a lone star.
  if best.center.mass == 0.0 {
    return strip(stars, settings, edit bodies, edit pulls, edit cubes)
  }

  // The clump's own center is a better guess than the one that led to it.
  best.try_guess(stars, settings, best.center, edit bodies, edit pulls, edit cubes)

  // A guess takes stars that move alike, which are just one side of a galaxy that rotates.
  if best.center.mass <= total / 2.0 {
    wide = best.widened(stars, bodies)
    if wide.center.mass > total / 2.0 and wide.is_dragged(stars, settings, bodies) {
      held =
        strip_around(stars, settings, best.center, edit bodies, edit pulls, edit cubes, wide.radius)
      if mass_of(bodies[..held]) > total / 2.0 { return held }
    }
  }

  // The stars of a tight pair move too fast to have been let in, so try all those inside the clump.
  held =
    strip_around(stars, settings, best.center, edit bodies, edit pulls, edit cubes, best.radius)
  if mass_of(bodies[..held]) >= best.center.mass { return held }

  // That let in stars that are passing through, so find the clump again as it was found before.
  if best.source is some(guess) {
    return strip_around(stars, settings, guess, edit bodies, edit pulls, edit cubes)
  }

  held = strip(stars, settings, edit bodies, edit pulls, edit cubes)
  prove is_permutation(bodies, old bodies)
  drop_strays(stars, settings, edit bodies[..held], edit pulls[..held], edit cubes)
}

// Replaces this clump with the one around the guess, if that's heavier.
fn Clump.try_guess(
  edit self,
  stars: Stars,
  settings: Settings,
  guess: Center,
  edit bodies: [Body],
  edit pulls: [Pull],
  edit cubes: [Cube],
) fails Problem {
  proved require stars.has_all(bodies) and pulls.size == bodies.size
  claim if succeeds { stars.has_all(bodies) }
  claim is_permutation(bodies, old bodies)
  claim if cubes.size >= 2 * bodies.size { never (fails :out_of_scratch) }

  held = strip_around(stars, settings, guess, edit bodies, edit pulls, edit cubes)
  found = Clump.of(stars, bodies[..held])
  if found.center.mass > @center.mass { self = Clump { ..found, source: guess } }
}

// Stripping keeps a tight clump however far away it is, since that's bound in any frame. This drops
// those that the rest couldn't hold, and returns how many bodies remain.
fn drop_strays(
  stars: Stars,
  settings: Settings,
  edit bodies: [Body],
  edit pulls: [Pull],
  edit cubes: [Cube],
) -> Int fails Problem {
  proved require stars.has_all(bodies) and pulls.size == bodies.size
  claim if succeeds { 0 <= result <= bodies.size and stars.has_all(bodies) }
  claim if succeeds {
    are_bound(bodies[..result], stars, settings) and has_tree(cubes, result)
  }

  claim is_permutation(bodies, old bodies)
  claim if cubes.size >= 2 * bodies.size { never (fails :out_of_scratch) }

  strip_around(stars, settings, Center.of(stars, bodies), edit bodies, edit pulls, edit cubes)
}

// Strips just the bodies that the guess might hold, and any others within `radius` of it. Returns
// how many hold each other, which are at the front.
fn strip_around(
  stars: Stars,
  settings: Settings,
  guess: Center,
  edit bodies: [Body],
  edit pulls: [Pull],
  edit cubes: [Cube],
  radius: F64 = 0.0,
) -> Int fails Problem {
  proved require stars.has_all(bodies) and pulls.size == bodies.size
  claim if succeeds { 0 <= result <= bodies.size and stars.has_all(bodies) }
  claim if succeeds {
    are_bound(bodies[..result], stars, settings) and has_tree(cubes, result)
  }

  claim is_permutation(bodies, old bodies)
  claim if cubes.size >= 2 * bodies.size { never (fails :out_of_scratch) }

  generous = Center { ..guess, mass: mass_allowance * guess.mass }
  near = partition(edit bodies, 0, bodies.size, body => {
    generous.would_hold(stars, settings, body)
      or body.position.minus(guess.position).length() < radius
  })

  strip(stars, settings, edit bodies[..near], edit pulls[..near], edit cubes)
}

fn mass_of(bodies: [Body]) -> F64 { bodies.sum(body => body.mass) }
