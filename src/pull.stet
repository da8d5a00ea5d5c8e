// The pull on one star, and what else its scratch space holds.
//
// A walk of the tree leaves a real pull, which is read by its fields. Between walks, other steps
// keep their own data in the same four numbers, so that the caller has no more to lend. Each of
// those uses has its own methods here, and two can share a pull if they take different fields. A
// `Removal` and a `Verdict` each take the whole pull, and are packed by removal.stet and
// capture.stet.

import ./body { Body }
import ./mark { Mark }
import ./vector { Vector }

// Scratch space for what all the other stars do to one.
pub data Pull { acceleration: Vector, potential: F64 }

pub fn Pull.times(self, factor: F64) -> Pull {
  Pull { acceleration: @acceleration.times(factor), potential: @potential * factor }
}

// Two bodies that meet with no softening show up in the acceleration, and not in the potential.
pub fn Pull.is_finite(self) -> Bool { @acceleration.is_finite() and @potential.is_finite() }

// What's kept in place of the acceleration.

// For the shortcut and for a guess, its body's velocity. Reading that from the stars each time
// would miss the cache.
pub inline fn Pull.velocity(self) -> Vector { @acceleration }

pub inline fn Pull.set_velocity(edit self, velocity: Vector) { @acceleration = velocity }

// In a crowd, the momentum of all the bodies up to its own. So a cube's is the difference of two.
pub inline fn Pull.running_momentum(self) -> Vector { @acceleration }

pub inline fn Pull.set_running_momentum(edit self, momentum: Vector) { @acceleration = momentum }

// For lining up nuclei, its body's x and star. A double holds any index exactly.
pub inline fn Pull.sort_key(self) -> (F64, F64) { (@acceleration.x, @acceleration.y) }

pub inline fn Pull.set_sort_key(edit self, body: Body) {
  @acceleration = Vector(body.position.x, F64(body.star), 0.0)
}

// What's kept in place of the potential.

// For the shortcut, a depth that its body is sure to reach. That's above 0, where no potential is.
pub inline fn Pull.estimate(self) -> F64 { @potential }

pub inline fn Pull.set_estimate(edit self, depth: F64) {
  @potential = max(depth, F64.smallest_normal())
}

pub inline fn Pull.has_estimate(self) -> Bool { @potential > 0.0 }

// The estimate, or the real depth once the potential has replaced that.
pub inline fn Pull.least_depth(self) -> F64 { @potential.abs() }

// For settling, whether its body belongs in the galaxy.
pub inline fn Pull.mark(self) -> Mark { Mark { code: @potential } }

pub inline fn Pull.set_mark(edit self, mark: Mark) { @potential = mark.code }

// In a census, its body's energy toward its holder, or else its lowest toward any survivor.
pub inline fn Pull.energy(self) -> F64 { @potential }

pub inline fn Pull.set_energy(edit self, energy: F64) { @potential = energy }
