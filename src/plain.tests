// The library without its tuning. The fast code has to give the same answers, to the last bit.

import ./body { Body }
import ./pull { Pull }
import ./settings { Settings }
import ./tree { Cube, PointMass, no_cube }
import ./vector { Vector, zero }

const leaf_size = 12
const group_size = 16

// Sorts the bodies into cubes, one cube at a time. It leaves out their spreads.
pub fn build(edit bodies: [Body], opening_angle: F64) -> List<Cube> {
  var cubes = List<Cube>(), at = 0
  if not bodies.is_empty() {
    cubes.push(Cube { first: 0, end: bodies.size, next: no_cube })
  }

  while at < cubes.size {
    Cube { first, end, next, .. } = cubes[at]
    (point, middle) = measure(bodies[first..end], opening_angle)
    cubes[at].point = point
    if end - first > leaf_size {
      cubes[at].child = cubes.size
      cuts = split(edit bodies, first, end, middle)
      for part in 1..cuts.size {
        link = if cuts[part] == end { next } else { cubes.size + 1 }
        cubes.push(Cube { first: cuts[part - 1], end: cuts[part], next: link })
      }
    }

    at += 1
  }

  cubes
}

// Returns what the bodies look like from far away, and the middle of their cube.
fn measure(bodies: [Body], opening_angle: F64) -> (PointMass, Vector) {
  origin = bodies[0].position
  var low = origin, high = origin, mass = 0.0, moment = zero
  for body in bodies {
    low = low.lowest(body.position)
    high = high.highest(body.position)
    mass += body.mass
    moment = moment.plus(body.position.minus(origin).times(body.mass))
  }

  position = if mass == 0.0 { origin } else { origin.plus(moment.divided_by(mass)) }
  side = max(high.x - low.x, max(high.y - low.y, high.z - low.z))
  offset = low.plus(high).times(0.5).minus(position).length()
  reach = if side == 0.0 or mass == 0.0 { 0.0 } else { side / opening_angle + offset }
  var middle = low.plus(Vector(side / 2.0, side / 2.0, side / 2.0))
  if middle.x == low.x { middle.x = high.x }
  if middle.y == low.y { middle.y = high.y }
  if middle.z == low.z { middle.z = high.z }
  (PointMass { position, mass, reach_squared: reach * reach, spread: 0.0 }, middle)
}

// Sorts bodies[first..end] into octants, and returns the bounds of those that aren't empty.
fn split(edit bodies: [Body], first: Int, end: Int, middle: Vector) -> List<Int> {
  var cuts: List<Int> = [first, end]
  for axis in 0..3 {
    var finer: List<Int> = [first]
    for part in 1..cuts.size {
      var cut = cuts[part - 1]
      for at in cuts[part - 1]..cuts[part] {
        place = bodies[at].position
        is_low = [place.x < middle.x, place.y < middle.y, place.z < middle.z][axis]
        bodies.swap(at, cut)
        cut += Int(is_low)
      }

      finer.extend([cut, cuts[part]])
    }

    cuts = finer
  }

  cuts.dedup()
  if cuts.size > 2 { cuts } else { [first, first + (end - first) / 2, end] }
}

// The pull on each body, from a tree that's already built.
pub fn pulls(bodies: [Body], cubes: [Cube], settings: Settings) -> List<Pull> {
  var found = List<Pull>()
  for first in 0..bodies.size by group_size {
    end = min(first + group_size, bodies.size)
    sources = walk(bodies, cubes, first, end)
    for at in first..end {
      found.push(pull_on(bodies[at].position, at, sources, settings))
    }
  }

  found
}

// One mass that stands for bodies[first..end].
pub data Source { position: Vector, mass: F64, first: Int, end: Int }

// What pulls on bodies[first..end], in order. A cube is opened for all of them if any needs that.
pub fn walk(bodies: [Body], cubes: [Cube], first: Int, end: Int) -> List<Source> {
  var sources = List<Source>(), at = 0
  loop {
    cube = cubes[at]
    (position, mass) = (cube.point.position, cube.point.mass)
    is_far = bodies[first..end].all(body => {
      square_plus(position.minus(body.position), 0.0) >= cube.point.reach_squared
    })

    if is_far and (cube.end <= first or end <= cube.first) {
      sources.push(Source { position, mass, first: cube.first, end: cube.end })
      at = cube.next
    } else if cube.child != no_cube {
      at = cube.child
    } else {
      for k in cube.first..cube.end {
        sources.push(Source {
          position: bodies[k].position,
          mass: bodies[k].mass,
          first: k,
          end: k + 1,
        })
      }

      at = cube.next
    }

    if at == no_cube { return sources }
  }
}

fn pull_on(position: Vector, body: Int, sources: [Source], settings: Settings) -> Pull {
  var sum = zero, potential = 0.0
  for source in sources {
    if source.first == body or source.mass == 0.0 { continue }

    offset = source.position.minus(position)
    nearness = inverse_sqrt(square_plus(offset, settings.softening * settings.softening))
    bare_depth = source.mass * nearness
    strength = bare_depth * (nearness * nearness)
    sum = Vector(
      strength.mul_add(offset.x, sum.x),
      strength.mul_add(offset.y, sum.y),
      strength.mul_add(offset.z, sum.z),
    )
    potential -= bare_depth
  }

  factor = settings.gravitational_constant
  Pull { acceleration: sum.times(factor), potential: potential * factor }
}

fn square_plus(v: Vector, extra: F64) -> F64 {
  v.x.mul_add(v.x, v.y.mul_add(v.y, v.z.mul_add(v.z, extra)))
}

fn inverse_sqrt(x: F64) -> F64 {
  guess = F64.from_bits(0x5fe6_eb50_c7b5_37a9 -% (x.bits() >> 1))
  error = (-x * guess).mul_add(guess, 1.0)
  better = (guess * error).mul_add(error.mul_add(0.3125, 0.375).mul_add(error, 0.5), guess)
  rest = (-x * better).mul_add(better, 1.0)
  (better * rest).mul_add(rest.mul_add(0.375, 0.5), better)
}

// Shell's sort isn't stable, and later answers depend on the order that it leaves.
pub fn sort_by_home(homes: [i32], edit bodies: [Body]) {
  var gap = 1
  while gap < bodies.size / 3 { gap = 3 * gap + 1 }

  while gap > 0 {
    for next in gap..bodies.size {
      var at = next
      while at >= gap and homes[bodies[at].star] < homes[bodies[at - gap].star] {
        bodies.swap(at, at - gap)
        at -= gap
      }
    }

    gap /= 3
  }
}
