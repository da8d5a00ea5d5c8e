// Whether one part of a galaxy is leaving another. Each part is a `Sum`, so it's seen from one
// star.

import ./energy { kinetic_energy }
import ./settings { Settings }
import ./shells { Sum, shell_count }
import ./vector { Vector }

// A part is leaving if it moves at over this many times its escape speed.
const leaving_pace = 1.2

// Half of the rest's mass is within 1.1 times a far clump's distance. So taking them as one mass
// overstates their potential by at most this factor.
const max_overstatement = 2.2

// How an inner part moves away from an outer one. It escapes with a kinetic energy of the outer
// one's `depth` times `mass_factor`, which depends on where the velocity is seen from.
pub type Flight { velocity: Vector, depth: F64, mass_factor: F64 }

// Seen from the outer part. Each falls toward the other, so their escape speed depends on both
// masses.
pub fn Flight.between(inner: Sum, outer: Sum, depth: F64) -> Flight {
  velocity = inner.velocity().minus(outer.velocity())
  Flight { velocity, depth, mass_factor: 1.0 + inner.mass / outer.mass }
}

// Seen from the center of mass of both, if the inner part had this velocity.
pub fn Flight.from_center(velocity: Vector, inner: Sum, outer: Sum, depth: F64) -> Flight {
  whole = inner.plus(outer)
  Flight { velocity: velocity.minus(whole.velocity()), depth, mass_factor: outer.mass / whole.mass }
}

// This is the one test for leaving. It asks for `margin` times the usual energy.
pub fn Flight.is_leaving(self, margin: F64 = 1.0) -> Bool {
  kinetic_energy(@velocity) > leaving_pace * leaving_pace * (margin * @depth) * @mass_factor
}

// If a sum has overflowed, a flight that isn't leaving needn't be slow.
pub fn Flight.is_finite(self) -> Bool { @velocity.is_finite() and @mass_factor.is_finite() }

// The rest count as one mass if that holds a clump better, except in their midst.
pub fn depth_to_escape(clump: Sum, rest: Sum, settings: Settings) -> F64 {
  distance = clump.position().minus(rest.position()).length()
  as_one_mass = settings.gravitational_constant * rest.mass / distance
  if rest.depth < as_one_mass <= max_overstatement * rest.depth { as_one_mass } else { rest.depth }
}

// How many shells the widest ball has that keeps together.
pub fn widest_together(shells: [Sum; shell_count]) -> Int {
  claim 0 < result <= shell_count

  for end in reverse 2..=shell_count {
    if shells[end - 1].mass > 0.0 and keep_together(shells[..end]) { return end }
  }

  1
}

// Whether no inner part is parting from the shells around it.
pub inline fn keep_together(shells: [Sum]) -> Bool {
  for cut in 1..max(1, shells.size) {
    if shells[cut].mass > 0.0 and are_parting(Sum.of(shells[..cut]), Sum.of(shells[cut..])) {
      return false
    }
  }

  true
}

// Whether the lighter is leaving, as it's seen from their center of mass. Slower parts have to be
// judged as one clump, since each could hide the other's escape from the galaxy.
fn are_parting(inner: Sum, outer: Sum) -> Bool {
  margin = (inner.mass + outer.mass) / max(inner.mass, outer.mass)
  Flight.between(inner, outer, outer.depth).is_leaving(margin)
}

// Whether they're below their escape speed, at the distance of the farther. Stars that are only
// passing through a clump would drag its mean velocity.
pub fn move_together(held: Sum, dropped: Sum) -> Bool {
  if held.mass == 0.0 or dropped.mass == 0.0 { return false }

  // If the star is the only one that's held, there's just the one distance.
  nearness = if held.depth == 0.0 { F64.infinity() } else { held.depth / held.mass }
  depth = (held.mass + dropped.mass) * min(nearness, dropped.depth / dropped.mass)
  kinetic_energy(held.velocity().minus(dropped.velocity())) < depth
}
