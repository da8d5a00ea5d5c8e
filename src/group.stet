// Adds up the pulls on a group of neighboring bodies, with one body in each vector lane. Nearly all
// of a call's time is spent here.

import ./body { Body }
import ./tree { Cube }
import ./vector { Vector }

// 16 was faster than 24 or 32, with both AVX2 and AVX-512.
pub const lanes = 16

const no_lane = -1

type Row = [F64; lanes]

// Scratch space for what all the other stars do to one.
pub data Pull { acceleration: Vector, potential: F64 }

pub fn Pull.times(self, factor: F64) -> Pull {
  Pull { acceleration: @acceleration.times(factor), potential: @potential * factor }
}

// Two bodies that meet with no softening show up in the acceleration, and not in the potential.
pub fn Pull.is_finite(self) -> Bool { @acceleration.is_finite() and @potential.is_finite() }

// Lane k has bodies[first + k]. The sums leave out the factor G.
pub type Group {
  pub readonly first: Int,
  pub readonly end: Int,
  softening_squared: F64,
  x: Row = [0.0; lanes],
  y: Row = [0.0; lanes],
  z: Row = [0.0; lanes],
  pull_x: Row = [0.0; lanes],
  pull_y: Row = [0.0; lanes],
  pull_z: Row = [0.0; lanes],
  potential: Row = [0.0; lanes],
  // The index of each body that's in the sums, as often as it was added.
  pub readonly sources: ProofOnly<List<Int>> = proof_only([]),
}

pub inline fn Group.new(bodies: [Body], first: Int, end: Int, softening: F64) -> Group {
  claim result.first == first and result.end == end and result.sources == []

  var group = Group { first, end, softening_squared: softening * softening }
  for lane in 0..lanes {
    // Spare lanes repeat the last body, so they don't make the group open any more cubes.
    position = bodies[min(first + lane, end - 1)].position
    (group.x[lane], group.y[lane], group.z[lane]) = (position.x, position.y, position.z)
  }

  group
}

pub inline fn Group.has_member_in(self, cube: Cube) -> Bool {
  cube.first < @end and @first < cube.end
}

// Whether every member is beyond the cube's reach.
pub inline fn Group.is_far_from(self, cube: Cube) -> Bool {
  var near: u64 = 0
  for lane in 0..lanes {
    offset = @offset(lane, cube.point.position)
    near |= if square_plus(offset, 0.0) >= cube.point.reach_squared { 0 } else { 1 }
  }

  near == 0
}

// Adds all of a cube's bodies, as one mass.
pub inline fn Group.add_cube(edit self, cube: Cube) {
  // A cube that contains a member is never taken whole.
  proved require every member in @first..@end { not cube.first <= member < cube.end }
  claim @has_added(old self, cube.point.position, cube.point.mass, no_lane)

  @add_mass(cube.point.position, cube.point.mass, skipped_lane: no_lane)
  @sources = proof_only(@sources + range_list(cube.first, cube.end))
}

pub inline fn Group.add_body(edit self, bodies: [Body], at: Int) {
  proved require 0 <= at < bodies.size

  // A body pulls on every member but itself.
  claim @has_added(old self, bodies[at].position, bodies[at].mass, at - @first)

  // Most bodies aren't members, and their copy of the loop needs no mask.
  body = bodies[at]
  if 0 <= at - @first < lanes {
    @add_mass(body.position, body.mass, skipped_lane: at - @first)
  } else {
    @add_mass(body.position, body.mass, skipped_lane: no_lane)
  }

  @sources = proof_only(@sources + [at])
}

pub inline fn Group.sums(self, lane: Int) -> Pull {
  Pull {
    acceleration: Vector(@pull_x[lane], @pull_y[lane], @pull_z[lane]),
    potential: @potential[lane],
  }
}

// One lane is as it was before, and each of the others has gained this mass's pull, if it has any.
spec fn Group.has_added(
  self,
  before: Group,
  position: Vector,
  mass: F64,
  skipped_lane: Int,
) -> Bool {
  every lane in 0..lanes {
    if lane == skipped_lane or mass == 0.0 {
      identical(@sums(lane), before.sums(lane))
    } else {
      identical(@sums(lane), before.sums_with(lane, position, mass))
    }
  }
}

inline fn Group.add_mass(edit self, position: Vector, mass: F64, skipped_lane: Int) {
  claim @has_added(old self, position, mass, skipped_lane)

  // A tracer adds nothing, even at no distance, where the formula would give a NaN.
  if mass == 0.0 { return }

  for lane in 0..lanes {
    added = @sums_with(lane, position, mass)
    is_skipped = lane == skipped_lane
    @pull_x[lane] = if is_skipped { @pull_x[lane] } else { added.acceleration.x }
    @pull_y[lane] = if is_skipped { @pull_y[lane] } else { added.acceleration.y }
    @pull_z[lane] = if is_skipped { @pull_z[lane] } else { added.acceleration.z }
    @potential[lane] = if is_skipped { @potential[lane] } else { added.potential }
  }
}

// A lane's sums with one more mass. This is Newton's law, softened.
inline fn Group.sums_with(self, lane: Int, position: Vector, mass: F64) -> Pull {
  offset = @offset(lane, position)
  nearness = inverse_sqrt(square_plus(offset, @softening_squared))
  depth = mass * nearness
  strength = depth * (nearness * nearness)
  Pull {
    acceleration: Vector(
      strength.mul_add(offset.x, @pull_x[lane]),
      strength.mul_add(offset.y, @pull_y[lane]),
      strength.mul_add(offset.z, @pull_z[lane]),
    ),
    potential: @potential[lane] - depth,
  }
}

inline fn Group.offset(self, lane: Int, to: Vector) -> Vector {
  to.minus(Vector(@x[lane], @y[lane], @z[lane]))
}

inline fn square_plus(v: Vector, extra: F64) -> F64 {
  v.x.mul_add(v.x, v.y.mul_add(v.y, v.z.mul_add(v.z, extra)))
}

// Returns 1 / sqrt(x), to about 15 digits. With AVX-512 this makes a walk 1.7 times as fast as a
// square root and a division do. For 0 it's so large that its square is infinite.
inline fn inverse_sqrt(x: F64) -> F64 {
  // Halving and negating the exponent comes within 3.5%.
  guess = F64.from_bits(0x5fe6_eb50_c7b5_37a9 -% (x.bits() >> 1))

  // If e = 1 - x y^2, the answer is y (1 + e/2 + 3e^2/8 + 5e^3/16 + ...).
  error = (-x * guess).mul_add(guess, 1.0)
  better = (guess * error).mul_add(error.mul_add(0.3125, 0.375).mul_add(error, 0.5), guess)
  rest = (-x * better).mul_add(better, 1.0)
  (better * rest).mul_add(rest.mul_add(0.375, 0.5), better)
}

test "inverse_sqrt agrees with a square root and a division" (fraction: u16, exponent: i8) {
  x = (1.0 + 3.0 * F64(fraction) / 65536.0).ldexp(7 * Int(exponent))
  expect (inverse_sqrt(x) * x.sqrt()).is_near(1.0, 2e-15)
}

expect inverse_sqrt(0.0) * inverse_sqrt(0.0) == F64.infinity()
