// The library's working copy of the stars, and how it's measured and sorted into octants.

import ./vector { Vector, zero }

// No array has more items than this.
pub const max_bodies = 1 << 48

// Scratch space for one star, which the library is free to reorder.
pub data Body {
  position: Vector,
  mass: F64,
  // Its index in the simulator's arrays.
  star: Int,
}

pub spec fn stars_of(bodies: [Body]) -> [Int] { bodies.map(body => body.star) }

pub spec fn has_star(bodies: [Body], star: Int) -> Bool { bodies.any(body => body.star == star) }

pub spec fn have_same_stars(bodies: [Body], others: [Body]) -> Bool {
  bodies.size == others.size and every at, body in bodies { body.star == others[at].star }
}

pub spec fn have_distinct_stars(bodies: [Body]) -> Bool { bodies.all_distinct(body => body.star) }

pub fn mass_of(bodies: [Body]) -> F64 { bodies.sum(body => body.mass) }

// Where some bodies are, and what they weigh. `low` and `high` are the corners of their box.
pub data Extent {
  low: Vector,
  high: Vector,
  mass: F64,
  center_of_mass: Vector,
  // Their mean square distance from that center, by mass. It's never too low, even after rounding.
  spread: F64,
}

pub spec fn total_mass(bodies: [Body]) -> F64 {
  last = bodies.last() else return 0.0
  total_mass(bodies[..bodies.size - 1]) + last.mass
}

spec fn moment_about(origin: Vector, bodies: [Body]) -> Vector {
  last = bodies.last() else return zero
  moment_about(origin, bodies[..bodies.size - 1]).plus(last.position.minus(origin).times(last.mass))
}

// Bodies with no mass are taken to be where the first of them is.
pub spec fn center_of_mass(bodies: [Body]) -> Vector {
  first = bodies.first() else return zero
  if total_mass(bodies) == 0.0 { return first.position }
  first.position.plus(moment_about(first.position, bodies).divided_by(total_mass(bodies)))
}

pub inline fn Extent.of(bodies: [Body]) -> Extent {
  require not bodies.is_empty()
  claim identical(result.mass, total_mass(bodies))
  claim identical(result.center_of_mass, center_of_mass(bodies))

  // Measuring from one of the bodies gives an exact center to those that share a position. The
  // fourth lane makes each row a whole vector.
  origin = bodies[0].position
  start = [origin.x, origin.y, origin.z, 0.0]
  var low = copy start, high = copy start, moment = [0.0; 4], second = [0.0; 4], mass = 0.0
  for at, body in bodies {
    invariant identical(Vector(moment[0], moment[1], moment[2]), moment_about(origin, bodies[..at]))

    bodies.prefetch(at + 32)
    row = [body.position.x, body.position.y, body.position.z, body.mass]
    mass += body.mass
    for k in 0..4 {
      low[k] = if low[k] < row[k] { low[k] } else { row[k] }
      high[k] = if high[k] > row[k] { high[k] } else { row[k] }
      offset = row[k] - start[k]
      moment[k] += offset * body.mass
      second[k] += offset * body.mass * offset
    }
  }

  shift = Vector(moment[0], moment[1], moment[2]).divided_by(mass)
  mean_square = (second[0] + second[1] + second[2]) / mass * (1.0 + rounding(bodies.size))
  Extent {
    low: Vector(low[0], low[1], low[2]),
    high: Vector(high[0], high[1], high[2]),
    mass,
    center_of_mass: if mass == 0.0 { origin } else { origin.plus(shift) },
    spread: if mass == 0.0 { 0.0 } else { mean_square - shift.length_squared() },
  }
}

// More than the relative error in a mean of this many weighted numbers, or in two such means.
pub fn rounding(count: Int) -> F64 { 4.0 * F64.epsilon() * (F64(count) + 4.0) }

// The side of the smallest cube that holds the bodies.
pub fn Extent.side(self) -> F64 {
  edges = @high.minus(@low)
  max(edges.x, max(edges.y, edges.z))
}

// The middle of that cube. Its corner is at `low`, so that a thin disk isn't cut into two layers.
pub fn Extent.middle(self) -> Vector {
  half = @side() / 2.0
  Vector(
    cut_at(@low.x, @high.x, half),
    cut_at(@low.y, @high.y, half),
    cut_at(@low.z, @high.z, half),
  )
}

// Between two neighboring doubles the sum may round down to `low`, which would part nothing.
fn cut_at(low: F64, high: F64, half: F64) -> F64 {
  if low + half > low { low + half } else { high }
}

// Part k of some bodies is those in cuts[k]..cuts[k + 1], and may be empty.
pub type Cuts = [Int; 9]

// The parts share out `size` bodies, and no part has all of them.
pub spec fn divides(cuts: Cuts, size: Int) -> Bool {
  cuts[0] == 0 and cuts[8] == size and cuts.is_sorted() and cuts.any(cut => 0 < cut < size)
}

// Sorts the bodies into the eight octants around `middle`.
pub inline fn split(edit bodies: [Body], middle: Vector) -> Cuts {
  require bodies.size >= 2
  claim is_permutation(bodies, old bodies)
  claim divides(result, bodies.size)

  size = bodies.size
  half = partition(edit bodies, 0, size, body => body.position.x < middle.x)
  (a, b, c) = quarter(edit bodies, 0, half, middle)
  (d, e, f) = quarter(edit bodies, half, size, middle)
  cuts = [0, a, b, c, half, d, e, f, size]
  if cuts.any(cut => 0 < cut < size) { return cuts }

  // No plane comes between bodies that share a position. Halving them by number keeps the tree
  // shallow, and spares them from being summed pair by pair.
  [0, size / 2, size, size, size, size, size, size, size]
}

// Sorts bodies[first..end] into four quadrants by y and z, and returns the cuts between those.
inline fn quarter(edit bodies: [Body], first: Int, end: Int, middle: Vector) -> (Int, Int, Int) {
  require 0 <= first <= end <= bodies.size
  claim is_permutation(bodies, old bodies)
  claim first <= result.0 <= result.1 <= result.2 <= end

  half = partition(edit bodies, first, end, body => body.position.y < middle.y)
  lower = partition(edit bodies, first, half, body => body.position.z < middle.z)
  upper = partition(edit bodies, half, end, body => body.position.z < middle.z)
  (lower, half, upper)
}

// Moves the low ones of bodies[first..end] ahead of the others, and returns where they end.
pub inline fn partition(
  edit bodies: [Body],
  first: Int,
  end: Int,
  is_low: fn(Body) -> Bool,
) -> Int {
  require 0 <= first <= end <= bodies.size
  claim is_permutation(bodies, old bodies)
  claim first <= result <= end

  var cut = first
  for at in first..end {
    // Swapping every body is cheaper than a branch that can't be predicted.
    step = Int(is_low(bodies[at]))
    bodies.swap(at, cut)
    cut += step
  }

  cut
}
