// Adds up the pulls on a group of neighboring bodies, with one body in each vector lane. Nearly all
// of the time that `accelerate` takes is spent here.

import ./batch { Batch, Groups, Source }
import ./body { Body }
import ./places { Gaps, Places, Row, lanes }
import ./vector { Vector }

const no_lane = -1

// Scratch space for what all the other stars do to one.
pub data Pull { acceleration: Vector, potential: F64 }

pub fn Pull.times(self, factor: F64) -> Pull {
  Pull { acceleration: @acceleration.times(factor), potential: @potential * factor }
}

// Two bodies that meet with no softening show up in the acceleration, and not in the potential.
pub fn Pull.is_finite(self) -> Bool { @acceleration.is_finite() and @potential.is_finite() }

// A pull for each member of a group, without the factor G.
pub data Sums { acceleration: Places = Places {}, potential: Row = [0.0; lanes] }

pub inline fn Sums.at(self, lane: Int) -> Pull {
  Pull { acceleration: @acceleration.at(lane), potential: @potential[lane] }
}

// Adds what a batch does to one of a team's groups, which begins at body `first`.
pub simd fn Sums.add_batch(
  edit self,
  batch: Batch,
  group: Groups,
  first: Int,
  members: Places,
  softening_squared: F64,
) {
  require first >= 0

  // A copy that's made a lane at a time stays in registers.
  var sums = Sums {}
  for lane in 0..lanes { sums.set(lane, @at(lane)) }

  // Each source is added a step late, so that its long chain of arithmetic overlaps the next one's.
  var gaps = Gaps {}, last = Source {}
  batch.each_for(group, (source, _) => {
    next = Gaps.of(source.position, members, softening_squared)
    sums.add(gaps.offset, gaps.nearness(), last, first)
    (gaps, last) = (next, source)
  })

  sums.add(gaps.offset, gaps.nearness(), last, first)
  for lane in 0..lanes { @set(lane, sums.at(lane)) }
}

// What up to a group of bodies do to each other.
pub simd fn Sums.of_lone_group(bodies: [Body], softening_squared: F64) -> Sums {
  require 0 < bodies.size <= lanes

  members = Places.of(bodies, 0)
  var sums = Sums {}
  for at, body in bodies {
    if body.mass == 0.0 { continue }

    gaps = Gaps.of(body.position, members, softening_squared)
    sums.add_mass(gaps.offset, gaps.nearness(), body.mass, skipped_lane: at)
  }

  sums
}

inline fn Sums.set(edit self, lane: Int, pull: Pull) {
  @acceleration.set(lane, pull.acceleration)
  @potential[lane] = pull.potential
}

// A body pulls on every member but itself.
inline fn Sums.add(edit self, offsets: Places, nearness: Row, source: Source, first: Int) {
  // Most sources aren't members, and their copy of the loop needs no mask.
  if source.first >= first and source.first - first < lanes {
    @add_mass(offsets, nearness, source.mass, skipped_lane: source.first - first)
  } else {
    @add_mass(offsets, nearness, source.mass, skipped_lane: no_lane)
  }
}

// This is Newton's law, softened.
inline fn Sums.add_mass(edit self, offsets: Places, nearness: Row, mass: F64, skipped_lane: Int) {
  for lane in 0..lanes {
    (before, offset) = (@at(lane), offsets.at(lane))
    depth = mass * nearness[lane]
    strength = depth * (nearness[lane] * nearness[lane])
    x = strength.mul_add(offset.x, before.acceleration.x)
    y = strength.mul_add(offset.y, before.acceleration.y)
    z = strength.mul_add(offset.z, before.acceleration.z)
    is_skipped = lane == skipped_lane
    @acceleration.x[lane] = if is_skipped { before.acceleration.x } else { x }
    @acceleration.y[lane] = if is_skipped { before.acceleration.y } else { y }
    @acceleration.z[lane] = if is_skipped { before.acceleration.z } else { z }
    @potential[lane] = if is_skipped { before.potential } else { before.potential - depth }
  }
}
