// Sums up the stars around one star, in shells that double in radius.

import ./body { Body }
import ./energy { depth_of }
import ./pull { Pull }
import ./settings { Settings }
import ./stars { Stars }
import ./tree { Cube, is_linked, no_cube }
import ./vector { Vector, zero }

// Shell 0 has just the star itself, and the last has all that's beyond the others.
pub const shell_count = 48

// Some stars as one star sees them, from its own position and velocity.
pub data Sum {
  mass: F64 = 0.0,
  moment: Vector = zero,
  momentum: Vector = zero,
  // Minus their potential at that star.
  depth: F64 = 0.0,
}

pub fn Sum.plus(self, other: Sum) -> Sum {
  Sum {
    mass: @mass + other.mass,
    moment: @moment.plus(other.moment),
    momentum: @momentum.plus(other.momentum),
    depth: @depth + other.depth,
  }
}

pub fn Sum.of(shells: [Sum]) -> Sum {
  var sum = Sum {}
  for shell in shells { sum = sum.plus(shell) }
  sum
}

// With no mass, these are the star's own.
pub fn Sum.position(self) -> Vector {
  if @mass == 0.0 { zero } else { @moment.divided_by(@mass) }
}

pub fn Sum.velocity(self) -> Vector {
  if @mass == 0.0 { zero } else { @momentum.divided_by(@mass) }
}

// Some bodies and their tree. Their pulls have running momenta, which are seen from `frame`.
pub type Crowd { pub readonly bodies: [Body], momenta: [Pull], cubes: [Cube], frame: Vector }
  claim @momenta.size == @bodies.size and (@bodies.is_empty() or is_linked(@cubes, @bodies.size))

pub inline fn Crowd.new(bodies: [Body], momenta: [Pull], cubes: [Cube], frame: Vector) -> Crowd {
  proved require momenta.size == bodies.size
  proved require bodies.is_empty() or is_linked(cubes, bodies.size)
  claim identical(result.bodies, bodies)

  Crowd { bodies, momenta, cubes, frame }
}

// Gives the pulls what a crowd needs.
pub fn sum_momenta(stars: Stars, frame: Vector, bodies: [Body], edit pulls: [Pull]) {
  proved require stars.has_all(bodies) and pulls.size == bodies.size

  var momentum = zero
  for at, body in bodies {
    stars.prefetch_velocity(bodies, at)
    momentum = momentum.plus(stars.velocities.at(body.star).minus(frame).times(body.mass))
    pulls[at].set_running_momentum(momentum)
  }
}

// The last shell but one ends at `radius`. `own` is the body's place in this crowd, if it's in it.
pub fn Crowd.shells(
  self,
  stars: Stars,
  settings: Settings,
  body: Body,
  own: Int?,
  radius: F64,
) -> [Sum; shell_count] {
  proved require stars.has_all(@bodies) and stars.has(body)

  var shells = [Sum {}; shell_count]
  if @bodies.is_empty() { return shells }

  (velocity, index) = (stars.velocities.at(body.star), own else -1)
  narrowing = reach_share(settings.opening_angle).powi(2)
  var at = 0
  loop {
    decreases (@bodies.size - @cubes[at].first, @cubes.size - at)

    Cube { first, end, child, next, point } = @cubes[at]
    at = next
    offset = point.position.minus(body.position)
    if offset.length_squared() >= narrowing * point.reach_squared and not first <= index < end {
      before = if first == 0 { zero } else { @momenta[first - 1].running_momentum() }
      momentum = @momenta[end - 1].running_momentum()
        .minus(before)
        .plus(@frame.minus(velocity).times(point.mass))
      add(edit shells, point.mass, offset, momentum, radius, settings)
    } else if child != no_cube {
      at = child
    } else {
      for other in @bodies[first..end] {
        if other.star == body.star {
          shells[0].mass = body.mass
          continue
        }

        momentum = stars.velocities.at(other.star).minus(velocity).times(other.mass)
        add(
          edit shells,
          other.mass,
          other.position.minus(body.position),
          momentum,
          radius,
          settings,
        )
      }
    }

    if at == no_cube { return shells }
  }
}

// Shells needn't be exact, so a cube is only opened if the star may be next to one of its bodies.
// Those are within half a diagonal of their middle, and so is their center of mass. That takes at
// most this share of the cube's reach.
fn reach_share(opening_angle: F64) -> F64 {
  ratio = opening_angle * F64(3.0).sqrt() / 2.0
  max(ratio, 2.0 * ratio / (1.0 + ratio))
}

inline fn add(
  edit shells: [Sum; shell_count],
  mass: F64,
  offset: Vector,
  momentum: Vector,
  radius: F64,
  settings: Settings,
) {
  // This is the exponent of the distance squared, in units of the radius squared.
  exponent = Int((offset.length_squared() / (radius * radius)).bits() >> 52) - 1023
  edit shell = shells[(shell_count - 1 + exponent.floor_div(2)).clamp(1, shell_count - 1)]
  depth = depth_of(mass, offset, settings)
  shell = shell.plus(Sum { mass, moment: offset.times(mass), momentum, depth })
}

// Where this shell ends, if the last but one ends at `radius`.
pub fn edge_of(shell: Size, radius: F64) -> F64 { radius.ldexp(shell + 2 - shell_count) }
