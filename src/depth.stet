// Finds a depth that each body's potential is sure to reach, in a small part of the time that the
// potential itself would take. A star that's held by that much needs no more work.
//
// The bounds are bare depths, which leave out the factor G. 1 / sqrt(x) is convex, which gives two:
// - However a walk divides a cube, the parts are no shallower than one mass at the cube's mean
//   square distance. So a cube needn't be opened, but may only be if the real walk would open it.
// - 1 / sqrt(x) is above each of its tangents. Those add up to one quadratic for a whole group.

import masks { bitmask_x16 }
import ./batch { Groups }
import ./body { Body, rounding }
import ./places { Places, Row, lanes, rough_inverse_sqrt, square_plus }
import ./team { groups_in }
import ./tree { Cube, is_linked, no_cube }
import ./vector { Vector }

// A cube is opened if taking it whole would lose more than this share of the depth that's needed.
const max_loss = 2e-4

// The bounds give up this share of their depth, to cover rounding in the cubes' centers.
const margin = 1e-5

// A bound for each of sixteen groups. At an offset d from its anchor, which is one of its members,
// a group's bare depth is at least `bare_depth + slope . d - curve * |d|^2 / 2`.
pub data Bounds {
  anchor: Places = Places {},
  bare_depth: Row = [0.0; lanes],
  slope: Places = Places {},
  curve: Row = [0.0; lanes],
}

pub inline fn Bounds.bare_depth_at(self, group: Int, position: Vector) -> F64 {
  (offset, slope) = (position.minus(@anchor.at(group)), @slope.at(group))
  rise = slope.x * offset.x + slope.y * offset.y + slope.z * offset.z
  @bare_depth[group] + rise - @curve[group] * offset.length_squared() / 2.0
}

// Bounds the groups from bodies[first] on. They're tight for group k if its bare depth is about
// needed[k]. No coordinate or side of the tree is larger than `size`.
pub simd fn Bounds.of(
  bodies: [Body],
  cubes: [Cube],
  first: Size,
  needed: Row,
  softening: F64,
  size: F64,
) -> Bounds {
  require first < bodies.size
  proved require is_linked(cubes, bodies.size)

  var anchor = Places {}, radius = [0.0; lanes], firsts = [0; lanes], ends = [0; lanes]
  var done = [0; lanes]
  for group in 0..lanes {
    (firsts[group], ends[group]) = (first + group * lanes, first + group * lanes + lanes)
    done[group] = if firsts[group] < bodies.size { 0 } else { Int.max_value() }
    (center, farthest) = center_of(Places.of(bodies, firsts[group]))
    anchor.set(group, center)
    radius[group] = farthest
  }

  // Rounding moves a cube's center by less than `slip`, and (r + slip)^2 is below
  // (r^2 + slip^2 / margin) (1 + margin).
  slip = 2.0 * rounding(bodies.size) * size
  blur = softening * softening + slip * slip / margin

  // The tangents are taken at about the members' mean square distance.
  var aside = [0.0; lanes], reserve = [0.0; lanes], bar = [0.0; lanes], places = Places {}
  for k in 0..lanes {
    (aside[k], reserve[k]) = (radius[k] * radius[k] / 2.0, radius[k] * (1.0 + margin))
    bar[k] = needed[k] * (2.0 * max_loss)
    places.set(k, anchor.at(k))
  }

  var weights = [0.0; lanes], excess = [0.0; lanes], slope = Places {}, curve = [0.0; lanes]
  var at = 0
  loop {
    decreases (bodies.size - cubes[at].first, cubes.size - at)

    cube = cubes[at]
    point = cube.point
    reach = point.reach_squared.sqrt() * (1.0 + margin)

    var offset = Places {}, apart = [0.0; lanes], square = [0.0; lanes], guess = [0.0; lanes]
    for k in 0..lanes {
      offset.set(k, point.position.minus(places.at(k)))
      apart[k] = square_plus(offset.at(k), 0.0)

      // Where the real walk is sure to take the cube as one mass, its spread doesn't count.
      limit = reach + reserve[k]
      square[k] = apart[k] + if apart[k] > limit * limit { blur } else { blur + point.spread }
      guess[k] = rough_inverse_sqrt(square[k] + aside[k])
    }

    var weight = [0.0; lanes], bend = [0.0; lanes]
    for k in 0..lanes {
      weight[k] = point.mass * guess[k]
      bend[k] = weight[k] * (guess[k] * guess[k])
    }

    var opening: Groups = 0
    if cube.child != no_cube {
      opening =
        bitmask_x16(k => (apart[k] < point.reach_squared) & (bend[k] * point.spread > bar[k]))
    }

    if cube.first < first + lanes * lanes and first < cube.end {
      opening |= groups_in(cube, firsts, ends)
    }

    waiting = bitmask_x16(k => done[k] <= cube.first)
    taking = waiting & ~opening
    for k in 0..lanes {
      is_taken = (taking >> k) & 1 != 0
      pull = if is_taken { bend[k] } else { 0.0 }
      weights[k] += if is_taken { weight[k] } else { 0.0 }
      excess[k] = pull.mul_add(square[k], excess[k])
      slope.x[k] = pull.mul_add(offset.x[k], slope.x[k])
      slope.y[k] = pull.mul_add(offset.y[k], slope.y[k])
      slope.z[k] = pull.mul_add(offset.z[k], slope.z[k])
      curve[k] += pull
    }

    // A leaf that has a member is left out, which only lowers the bound.
    at = cube.next
    if taking != waiting and cube.child != no_cube {
      for k in 0..lanes {
        done[k] = if (taking >> k) & 1 != 0 { cube.end } else { done[k] }
      }

      at = cube.child
    }

    if at == no_cube { break }
  }

  share = 1.0 - margin - 16.0 * rounding(bodies.size)
  var bounds = Bounds { anchor }
  for k in 0..lanes {
    (bounds.bare_depth[k], bounds.curve[k]) =
      ((1.5 * weights[k] - 0.5 * excess[k]) * share, curve[k] * share)
    bounds.slope.set(k, slope.at(k).times(share))
  }

  bounds
}

// Returns the member that's nearest to the middle of their box, and how far the farthest is from
// it.
inline fn center_of(members: Places) -> (Vector, F64) {
  (low, high) = members.box()
  middle = low.plus(high).times(0.5)
  var center = members.at(0), least = F64.infinity(), most = 0.0
  for lane in 0..lanes {
    square = members.at(lane).minus(middle).length_squared()
    if square < least { (center, least) = (members.at(lane), square) }
  }

  for lane in 0..lanes {
    square = members.at(lane).minus(center).length_squared()
    most = if square > most { square } else { most }
  }

  (center, most.sqrt())
}
