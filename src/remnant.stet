// Strips the escaping stars from one galaxy, to find what it still holds.

import ./body { Body, Extent }
import ./energy { Energy }
import ./group { Pull }
import ./problem { Problem }
import ./settings { Settings }
import ./shortcut { try_round }
import ./stars { Stars }
import ./tree { Cube, is_tree_of }
import ./vector { Vector, zero }
import ./walk { walk_tree }

// With fewer, finding every potential is as quick as bounding them.
const min_bodies_for_shortcut = 256

// What a galaxy still holds. Everything is 0 if it holds nothing.
pub data Remnant {
  star_count: Int = 0,
  mass: F64 = 0.0,
  // Where its center of mass is, and how that moves.
  position: Vector = zero,
  velocity: Vector = zero,
}

pub fn Remnant.of(stars: Stars, bodies: [Body]) -> Remnant {
  proved require stars.has_all(bodies)

  massive = bodies.first_where(body => body.mass > 0.0) else return Remnant {}

  // Measuring from one of the stars leaves a lone mass exactly at rest. With a rounding error, it
  // would escape from itself and lose its tracers.
  origin = stars.velocities.at(massive.star)
  var momentum = zero
  for at, body in bodies {
    stars.prefetch_velocity(bodies, at)
    momentum = momentum.plus(stars.velocities.at(body.star).minus(origin).times(body.mass))
  }

  extent = Extent.of(bodies)
  Remnant {
    star_count: bodies.size,
    mass: extent.mass,
    position: extent.center_of_mass,
    velocity: origin.plus(momentum.divided_by(extent.mass)),
  }
}

fn Remnant.is_finite(self) -> Bool {
  @mass.is_finite() and @position.is_finite() and @velocity.is_finite()
}

// Moves the bodies that hold each other to the front, and returns how many those are.
pub fn strip(
  stars: Stars,
  settings: Settings,
  edit bodies: [Body],
  edit pulls: [Pull],
  edit cubes: [Cube],
) -> Int fails Problem {
  proved require stars.has_all(bodies) and pulls.size == bodies.size
  claim if succeeds { 0 <= result <= bodies.size and stars.has_all(bodies) }
  claim is_permutation(bodies, old bodies)
  claim if cubes.size >= 2 * bodies.size { never (fails :out_of_scratch) }

  var held = bodies.size
  loop {
    decreases held

    used = tree.build(edit bodies[..held], edit cubes, settings.opening_angle)
    remaining = strip_once(stars, settings, edit bodies[..held], edit pulls[..held], cubes[..used])
    if remaining == held { return held }
    held = remaining
  }
}

// Drops the bodies that escape from this tree's potentials, and returns how many remain.
fn strip_once(
  stars: Stars,
  settings: Settings,
  edit bodies: [Body],
  edit pulls: [Pull],
  cubes: [Cube],
) -> Int fails Problem {
  proved require stars.has_all(bodies) and pulls.size == bodies.size and is_tree_of(cubes, bodies)
  claim if succeeds { 0 <= result <= bodies.size and stars.has_all(bodies) }
  claim is_permutation(bodies, old bodies)
  claim never (fails :out_of_scratch)

  if bodies.size >= min_bodies_for_shortcut {
    if try_round(stars, settings, edit bodies, edit pulls, cubes) is some(held) { return held }
  }

  walk_tree(bodies, edit pulls, cubes, settings)
  drop_escapers(stars, edit bodies, edit pulls)
}

// Drops the bodies that escape from these potentials, and returns how many remain.
//
// A fast tail drags the mean velocity with it, which can make the core seem to escape too. So the
// worst go first, and the rest are judged again.
fn drop_escapers(stars: Stars, edit bodies: [Body], edit pulls: [Pull]) -> Int fails Problem {
  proved require stars.has_all(bodies) and pulls.size == bodies.size
  claim if succeeds { 0 <= result <= bodies.size and stars.has_all(bodies) }
  claim is_permutation(bodies, old bodies)
  claim never (fails :out_of_scratch)

  var held = bodies.size
  loop {
    decreases held

    remaining = drop_worst(stars, edit bodies[..held], edit pulls[..held])
    if remaining == held { return held }
    held = remaining
  }
}

// Drops the escapers whose energy is at least their average, and returns how many bodies remain.
fn drop_worst(stars: Stars, edit bodies: [Body], edit pulls: [Pull]) -> Int fails Problem {
  proved require stars.has_all(bodies) and pulls.size == bodies.size
  claim if succeeds { 0 <= result <= bodies.size and stars.has_all(bodies) }
  claim is_permutation(bodies, old bodies)
  claim never (fails :out_of_scratch)

  remnant = Remnant.of(stars, bodies)
  if remnant.star_count == 0 { return 0 }
  if not remnant.is_finite() { fail :infinite_result(bodies[0].star) }

  cutoff = mean_escape_energy(stars, bodies, pulls, remnant.velocity) else return bodies.size
  var kept = 0
  for at in 0..bodies.size {
    if orbital_energy(stars, bodies[at], pulls[at], remnant.velocity) < cutoff {
      bodies.swap(kept, at)
      pulls[kept] = pulls[at]
      kept += 1
    }
  }

  kept
}

// Returns none if no body escapes.
fn mean_escape_energy(stars: Stars, bodies: [Body], pulls: [Pull], frame: Vector) -> F64?
    fails Problem {
  proved require stars.has_all(bodies) and pulls.size == bodies.size

  var count = 0, sum = 0.0, highest = 0.0
  for at, body in bodies {
    excess = orbital_energy(stars, body, pulls[at], frame)
    if not excess.is_finite() { fail :infinite_result(body.star) }
    if excess > 0.0 {
      (count, sum, highest) = (count + 1, sum + excess, max(highest, excess))
    }
  }

  // Rounding can put the mean above them all, and then none would be dropped.
  if count == 0 { none } else { min(sum / F64(count), highest) }
}

// A body's energy per unit mass, seen from a galaxy that moves at `frame`. Above 0, it escapes.
inline fn orbital_energy(stars: Stars, body: Body, pull: Pull, frame: Vector) -> F64 {
  own = Energy.of_star(stars.velocities.at(body.star).minus(frame), pull)
  own.kinetic + own.potential
}
