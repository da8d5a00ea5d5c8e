// Strips the escaping stars from one galaxy, to find what it still holds.

import ./body { Body, Extent, center_of_mass, max_bodies, total_mass }
import ./energy { Energy }
import ./problem { Problem }
import ./pull { Pull }
import ./rules { is_pull_on }
import ./settings { Settings }
import ./shortcut { try_round }
import ./stars { Stars }
import ./tree { Cube, has_tree, is_tree_of }
import ./vector { Vector, zero }
import ./walk { walk_tree }

// With fewer, finding every potential is as quick as bounding them.
const min_bodies_for_shortcut = 256

// What a galaxy still holds. Everything is 0 if it holds nothing.
pub data Remnant {
  star_count: Int = 0,
  mass: F64 = 0.0,
  // Where its center of mass is, and how that moves.
  position: Vector = zero,
  velocity: Vector = zero,
}

// Their number, their mass, and where their center of mass is and how it moves.
pub spec fn remnant_of(stars: Stars, bodies: [Body]) -> Remnant {
  opaque

  massive = bodies.first_where(body => body.mass > 0.0) else return Remnant {}
  origin = stars.velocities.vector_for(massive.star)
  Remnant {
    star_count: min(bodies.size, max_bodies),
    mass: total_mass(bodies),
    position: center_of_mass(bodies),
    velocity: origin.plus(momentum_about(origin, stars, bodies).divided_by(total_mass(bodies))),
  }
}

spec fn momentum_about(origin: Vector, stars: Stars, bodies: [Body]) -> Vector {
  last = bodies.last() else return zero
  momentum_about(origin, stars, bodies[..bodies.size - 1])
    .plus(stars.velocities.vector_for(last.star).minus(origin).times(last.mass))
}

// Seen from their center of mass, no body's energy is above 0, with the potential of just these.
pub spec fn hold_each_other(bodies: [Body], stars: Stars, settings: Settings) -> Bool {
  every at, body in bodies {
    any pull: Pull {
      is_pull_on(pull, at, bodies, settings)
        and energy_in(remnant_of(stars, bodies).velocity, stars, body, pull) <= 0.0
    }
  }
}

spec fn energy_in(frame: Vector, stars: Stars, body: Body, pull: Pull) -> F64 {
  opaque

  stars.velocities.vector_for(body.star).minus(frame).length_squared() / 2.0 + pull.potential
}

// They hold each other, or else the shortcut may have judged them, and then that's only tested.
pub spec fn are_bound(bodies: [Body], stars: Stars, settings: Settings) -> Bool {
  opaque

  (bodies.size >= min_bodies_for_shortcut and settings.softening > 0.0)
    or hold_each_other(bodies, stars, settings)
}

spec fn none_escapes(bodies: [Body], pulls: [Pull], stars: Stars, frame: Vector) -> Bool {
  pulls.size == bodies.size
    and every at, body in bodies { energy_in(frame, stars, body, pulls[at]) <= 0.0 }
}

// No body or pull has changed, and none escapes.
spec fn are_all_kept(
  bodies: [Body],
  pulls: [Pull],
  old_bodies: [Body],
  old_pulls: [Pull],
  stars: Stars,
) -> Bool {
  identical(bodies, old_bodies)
    and identical(pulls, old_pulls)
    and none_escapes(bodies, pulls, stars, remnant_of(stars, bodies).velocity)
}

pub fn Remnant.of(stars: Stars, bodies: [Body]) -> Remnant {
  proved require stars.has_all(bodies)
  claim identical(result, remnant_of(stars, bodies))

  massive = bodies.first_where(body => body.mass > 0.0) else return Remnant {}

  // Measuring from one of the stars leaves a lone mass exactly at rest. With a rounding error, it
  // would escape from itself and lose its tracers.
  origin = stars.velocities.at(massive.star)
  var momentum = zero
  for at, body in bodies {
    invariant identical(momentum, momentum_about(origin, stars, bodies[..at]))

    stars.prefetch_velocity(bodies, at)
    momentum = momentum.plus(stars.velocities.at(body.star).minus(origin).times(body.mass))
  }

  extent = Extent.of(bodies)
  Remnant {
    star_count: bodies.size,
    mass: extent.mass,
    position: extent.center_of_mass,
    velocity: origin.plus(momentum.divided_by(extent.mass)),
  }
}

pub fn Remnant.is_finite(self) -> Bool {
  @mass.is_finite() and @position.is_finite() and @velocity.is_finite()
}

// Moves the bodies that hold each other to the front, and returns how many those are. Their tree is
// left in `cubes`.
pub fn strip(
  stars: Stars,
  settings: Settings,
  edit bodies: [Body],
  edit pulls: [Pull],
  edit cubes: [Cube],
) -> Int fails Problem {
  proved require stars.has_all(bodies) and pulls.size == bodies.size
  claim if succeeds { 0 <= result <= bodies.size and stars.has_all(bodies) }
  claim is_permutation(bodies, old bodies)
  claim if succeeds {
    are_bound(bodies[..result], stars, settings) and has_tree(cubes, result)
  }

  claim if cubes.size >= 2 * bodies.size { never (fails :out_of_scratch) }

  var held = bodies.size
  loop {
    decreases held

    used = tree.build(edit bodies[..held], edit cubes, settings.opening_angle)
    remaining = strip_once(stars, settings, edit bodies[..held], edit pulls[..held], cubes[..used])
    if remaining == held { return held }
    held = remaining
  }
}

// Drops the bodies that escape from this tree's potentials, and returns how many remain.
fn strip_once(
  stars: Stars,
  settings: Settings,
  edit bodies: [Body],
  edit pulls: [Pull],
  cubes: [Cube],
) -> Int fails Problem {
  proved require stars.has_all(bodies) and pulls.size == bodies.size and is_tree_of(cubes, bodies)
  claim if succeeds { 0 <= result <= bodies.size and stars.has_all(bodies) }
  claim is_permutation(bodies, old bodies)
  claim if succeeds and result == bodies.size { are_bound(bodies, stars, settings) }
  claim never (fails :out_of_scratch)

  if bodies.size >= min_bodies_for_shortcut {
    if try_round(stars, settings, edit bodies, edit pulls, cubes) is some(held) { return held }
  }

  walk_tree(bodies, edit pulls, cubes, settings)
  drop_escapers(stars, edit bodies, edit pulls)
}

// Drops the bodies that escape from these potentials, and returns how many remain.
//
// A fast tail drags the mean velocity with it, which can make the core seem to escape too. So the
// worst go first, and the rest are judged again.
fn drop_escapers(stars: Stars, edit bodies: [Body], edit pulls: [Pull]) -> Int fails Problem {
  proved require stars.has_all(bodies) and pulls.size == bodies.size
  claim if succeeds { 0 <= result <= bodies.size and stars.has_all(bodies) }
  claim is_permutation(bodies, old bodies)
  claim if succeeds and result == bodies.size {
    are_all_kept(bodies, pulls, old bodies, old pulls, stars)
  }

  claim never (fails :out_of_scratch)

  var held = bodies.size
  loop {
    decreases held

    remaining = drop_worst(stars, edit bodies[..held], edit pulls[..held])
    if remaining == held { return held }
    held = remaining
  }
}

// Drops the escapers whose energy is at least their average, and returns how many bodies remain.
fn drop_worst(stars: Stars, edit bodies: [Body], edit pulls: [Pull]) -> Int fails Problem {
  proved require stars.has_all(bodies) and pulls.size == bodies.size
  claim if succeeds { 0 <= result <= bodies.size and stars.has_all(bodies) }
  claim is_permutation(bodies, old bodies)
  claim if succeeds and result == bodies.size {
    are_all_kept(bodies, pulls, old bodies, old pulls, stars)
  }

  claim never (fails :out_of_scratch)

  remnant = Remnant.of(stars, bodies)
  if remnant.star_count == 0 { return 0 }
  if not remnant.is_finite() { fail :infinite_result(bodies[0].star) }

  cutoff = mean_escape_energy(stars, bodies, pulls, remnant.velocity) else return bodies.size
  var kept = 0
  for at in 0..bodies.size {
    invariant 0 <= kept <= at
      and identical(bodies[at..], (old bodies)[at..])
      and identical(pulls[at..], (old pulls)[at..])
    invariant kept < at or every k in 0..at {
      energy_in(remnant.velocity, stars, (old bodies)[k], (old pulls)[k]) < cutoff
    }

    if orbital_energy(stars, bodies[at], pulls[at], remnant.velocity) < cutoff {
      bodies.swap(kept, at)
      pulls[kept] = pulls[at]
      kept += 1
    }
  }

  kept
}

// Returns none if no body escapes.
fn mean_escape_energy(stars: Stars, bodies: [Body], pulls: [Pull], frame: Vector) -> F64?
    fails Problem {
  proved require stars.has_all(bodies) and pulls.size == bodies.size
  claim if succeeds {
    if result is some(cutoff) {
      any at, body in bodies { not energy_in(frame, stars, body, pulls[at]) < cutoff }
    } else {
      none_escapes(bodies, pulls, stars, frame)
    }
  }

  var count = 0, sum = 0.0, highest = 0.0
  for at, body in bodies {
    invariant 0 <= count <= at
      and if count == 0 {
        identical(highest, 0.0) and none_escapes(bodies[..at], pulls[..at], stars, frame)
      } else {
        highest > 0.0 and any k in 0..at {
          identical(energy_in(frame, stars, bodies[k], pulls[k]), highest)
        }
      }

    excess = orbital_energy(stars, body, pulls[at], frame)
    if not excess.is_finite() { fail :infinite_result(body.star) }
    if excess > 0.0 {
      (count, sum, highest) = (count + 1, sum + excess, max(highest, excess))
    }
  }

  // Rounding can put the mean above them all, and then none would be dropped.
  if count == 0 { none } else { min(sum / F64(count), highest) }
}

// A body's energy per unit mass, seen from a galaxy that moves at `frame`. Above 0, it escapes.
inline fn orbital_energy(stars: Stars, body: Body, pull: Pull, frame: Vector) -> F64 {
  own = Energy.of_star(stars.velocities.at(body.star).minus(frame), pull)
  own.kinetic + own.potential
}
