// Positions in vector lanes, and the arithmetic that's done on them.

import masks { bitmask_x16 }
import ./body { Body }
import ./tree { PointMass }
import ./vector { Vector, zero }

// This many bodies make a group, which opens a cube if any of them has to.
pub const lanes = 16

pub type Row = [F64; lanes]

pub data Places { x: Row = [0.0; lanes], y: Row = [0.0; lanes], z: Row = [0.0; lanes] }

// The places of the group that begins at bodies[first].
pub inline fn Places.of(bodies: [Body], first: Size) -> Places {
  require not bodies.is_empty()
  claim every lane in 0..lanes {
    if 0 <= first + lane < bodies.size { identical(result.at(lane), bodies[first + lane].position) }
  }

  var places = Places {}

  // Spare lanes repeat the last body, so they don't make the group open any more cubes.
  for lane in 0..lanes {
    places.set(lane, bodies[min(first + lane, bodies.size - 1)].position)
  }

  places
}

pub inline fn Places.at(self, lane: Int) -> Vector { Vector(@x[lane], @y[lane], @z[lane]) }

pub inline fn Places.set(edit self, lane: Int, place: Vector) {
  (@x[lane], @y[lane], @z[lane]) = (place.x, place.y, place.z)
}

// The lowest and highest corners of the box around them.
pub inline fn Places.box(self) -> (Vector, Vector) {
  var low = @at(0), high = @at(0)
  for lane in 1..lanes {
    (low, high) = (low.lowest(@at(lane)), high.highest(@at(lane)))
  }

  (low, high)
}

// Has a bit for each lane that's too close to take the point as one mass.
pub inline fn Places.within_reach(self, point: PointMass) -> u16 {
  bitmask_x16(lane => is_within_reach(@at(lane), point))
}

pub inline fn is_within_reach(place: Vector, point: PointMass) -> Bool {
  not square_plus(point.position.minus(place), 0.0) >= point.reach_squared
}

// How far a mass is from each lane.
pub data Gaps {
  offset: Places = Places {},
  // The softened distance squared, and a guess at 1 over its root.
  square: Row = [1.0; lanes],
  guess: Row = [1.0; lanes],
}

pub spec fn Gaps.are_between(
  self,
  position: Vector,
  places: Places,
  softening_squared: F64,
) -> Bool {
  every lane in 0..lanes {
    identical(@offset.at(lane), position.minus(places.at(lane)))
      and identical(@square[lane], square_plus(@offset.at(lane), softening_squared))
      and identical(@guess[lane], rough_inverse_sqrt(@square[lane]))
  }
}

pub inline fn Gaps.of(position: Vector, places: Places, softening_squared: F64) -> Gaps {
  claim result.are_between(position, places, softening_squared)

  var gaps = Gaps {}
  for lane in 0..lanes {
    offset = position.minus(places.at(lane))
    gaps.offset.set(lane, offset)
    gaps.square[lane] = square_plus(offset, softening_squared)
  }

  for lane in 0..lanes { gaps.guess[lane] = rough_inverse_sqrt(gaps.square[lane]) }
  gaps
}

// 1 over each softened distance, to about 15 digits. With AVX-512 this makes a walk 1.7 times as
// fast as a square root and a division do. For 0 it's so large that its square is infinite.
pub inline fn Gaps.nearness(self) -> Row {
  claim every lane in 0..lanes {
    identical(result[lane], refined(@square[lane], @guess[lane]))
  }

  // If e = 1 - x y^2, then 1 / sqrt(x) is y (1 + e/2 + 3e^2/8 + 5e^3/16 + ...).
  var y = copy @guess, e = [0.0; lanes]
  for k in 0..lanes { e[k] = shortfall(@square[k], y[k]) }
  for k in 0..lanes {
    y[k] = (y[k] * e[k]).mul_add(e[k].mul_add(0.3125, 0.375).mul_add(e[k], 0.5), y[k])
  }

  for k in 0..lanes { e[k] = shortfall(@square[k], y[k]) }
  for k in 0..lanes { y[k] = (y[k] * e[k]).mul_add(e[k].mul_add(0.375, 0.5), y[k]) }
  y
}

// What `nearness` makes of a guess at 1 / sqrt(x). How close that comes is only tested.
pub spec fn refined(x: F64, guess: F64) -> F64 {
  opaque

  error = shortfall(x, guess)
  better = (guess * error).mul_add(error.mul_add(0.3125, 0.375).mul_add(error, 0.5), guess)
  rest = shortfall(x, better)
  (better * rest).mul_add(rest.mul_add(0.375, 0.5), better)
}

inline fn shortfall(x: F64, y: F64) -> F64 { (-(x * y)).mul_add(y, 1.0) }

pub inline fn square_plus(v: Vector, extra: F64) -> F64 {
  v.x.mul_add(v.x, v.y.mul_add(v.y, v.z.mul_add(v.z, extra)))
}

// Returns 1 / sqrt(x) to within 3.5%, by halving and negating the exponent.
pub inline fn rough_inverse_sqrt(x: F64) -> F64 {
  // Ruling out a NaN takes one instruction, and saves `bits` two.
  number = if x > 0.0 { x } else { 0.0 }
  F64.from_bits(0x5fe6_eb50_c7b5_37a9 -% (number.bits() >> 1))
}

test "nearness agrees with a square root and a division" (fraction: u16, exponent: i8) {
  x = (1.0 + 3.0 * F64(fraction) / 65536.0).ldexp(7 * Int(exponent))
  expect (Gaps.of(zero, Places {}, x).nearness()[0] * x.sqrt()).is_near(1.0, 2e-15)
}

expect Gaps.of(zero, Places {}, 0.0).nearness()[0].powi(2) == F64.infinity()
