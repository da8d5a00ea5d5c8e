// Stars for the tests to share.

import math { tau }
import random
import ./body { Body }
import ./stars { Stars, Strided, StridedVectors }
import ./vector { Vector, zero }

pub data Star { position: Vector, velocity: Vector = zero, mass: F64 = 1.0 }

const numbers_per_star = 7

// Lays the stars out as C would an array of structs.
pub fn packed(stars: [Star]) -> List<F64> {
  var numbers = List<F64>()
  for star in stars {
    for part in [star.position, star.velocity] { numbers.extend([part.x, part.y, part.z]) }
    numbers.push(star.mass)
  }

  numbers
}

// Describes what `packed` wrote to the library.
pub fn view(numbers: [F64]) -> Stars {
  Stars {
    count: numbers.size / numbers_per_star,
    positions: StridedVectors { x: field(numbers, 0), y: field(numbers, 1), z: field(numbers, 2) },
    velocities: StridedVectors { x: field(numbers, 3), y: field(numbers, 4), z: field(numbers, 5) },
    masses: field(numbers, 6),
  }
}

fn field(numbers: [F64], offset: Size) -> Strided<F64> {
  Strided { values: numbers[min(offset, numbers.size)..], stride: numbers_per_star }
}

pub fn bodies_of(stars: [Star]) -> List<Body> {
  List.filled_by(stars.size, star => Body {
    position: stars[star].position,
    mass: stars[star].mass,
    star,
  })
}

// Arrangements of stars, most of which are hard on a tree.
pub type Shape = ball | disk | grid | pile | three_piles | neighboring_floats | shrinking_gaps

// Stars of uneven masses and velocities. One in five is a tracer.
pub fn scatter(shape: Shape, count: Size, seed: Int) -> List<Star> {
  var rng = random.new(seed)
  List.filled_by(count, index => Star {
    position: place(shape, index, edit rng),
    velocity: normal_vector(edit rng),
    mass: if rng.chance(0.2) { 0.0 } else { 0.1 + rng.float() },
  })
}

fn place(shape: Shape, index: Int, edit rng: random.Rng) -> Vector {
  match shape {
    :ball => normal_vector(edit rng)
    :disk => Vector { ..normal_vector(edit rng), z: 0.0 }
    :grid => Vector(F64(rng.below(5)), F64(rng.below(5)), F64(rng.below(5)))
    :pile => Vector(0.1, 0.2, 0.3)
    :three_piles => Vector(0.1, 0.2, 0.3).times(F64(rng.below(3)))
    :neighboring_floats => Vector(1.0 + F64(rng.below(3)) * F64.epsilon(), 1.0, 1.0)
    :shrinking_gaps => Vector(F64(0.4).powi(index), 0.0, 0.0)
  }
}

// A few knots of sixteen stars within 1 of the origin, and many of tracers around them. A knot
// walks as one group, and so small a group has a bound that's nearly its whole depth.
pub fn knots(edit rng: random.Rng) -> List<Star> {
  var stars = List<Star>()
  heavy = 1 + rng.below(3)
  for knot in 0..80 {
    distance = if knot < heavy { rng.float() } else { F64(10.0).pow(2.5 * rng.float().powi(2)) }
    radius = distance * F64(10.0).pow(-0.7 - 3.0 * rng.float())
    mass = if knot < heavy { 0.1 + rng.float() } else { 0.0 }
    center = direction(edit rng).times(distance)
    stars.append(moved(cloud(16, mass, radius, 1.0, edit rng), center, zero))
  }

  stars
}

// Seven stars at rest: one at the origin, and then two at 1 from there along each axis.
pub fn jack(star_mass: F64) -> List<Star> {
  axes = [Vector(1.0, 0.0, 0.0), Vector(0.0, 1.0, 0.0), Vector(0.0, 0.0, 1.0)]
  arms = axes.flat_map(axis => [axis, zero.minus(axis)])
  ([zero] + arms).map(position => Star { position, mass: star_mass })
}

// A Plummer sphere in equilibrium at the origin, for G = 1, after Aarseth, Henon and Wielen (1974).
pub fn plummer(count: Size, star_mass: F64, radius: F64, edit rng: random.Rng) -> List<Star> {
  List.filled_by(count, _ => {
    distance = radius / ((0.999 * rng.float()).pow(-2.0 / 3.0) - 1.0).sqrt()
    escape_speed = (2.0 * F64(count) * star_mass / distance.hypot(radius)).sqrt()
    var q = rng.float()
    while 0.1 * rng.float() > q * q * (1.0 - q * q).pow(3.5) { q = rng.float() }

    Star {
      position: direction(edit rng).times(distance),
      velocity: direction(edit rng).times(q * escape_speed),
      mass: star_mass,
    }
  })
}

// Stars spread evenly through a ball at the origin. Each part of a velocity is normal.
pub fn cloud(
  count: Size,
  star_mass: F64,
  radius: F64,
  deviation: F64,
  edit rng: random.Rng,
) -> List<Star> {
  List.filled_by(count, _ => Star {
    position: direction(edit rng).times(radius * rng.float().cbrt()),
    velocity: normal_vector(edit rng).times(deviation),
    mass: star_mass,
  })
}

// Each power of ten is as likely as the next.
pub fn between(low: F64, high: F64, edit rng: random.Rng) -> F64 {
  low * (high / low).pow(rng.float())
}

// A whole disk of 1,000 stars, and then a small jack that's leaving at 1.7 times its escape speed.
pub fn disk_and_clump() -> List<Star> {
  disk = List.filled_by(1000, index => {
    radius = ((F64(index) + 0.5) / 1000.0).sqrt()
    circling(radius, 2.4 * F64(index), 1.2 * radius, 0.001)
  })

  small = jack(0.01).map(star => Star { ..star, position: star.position.times(0.1) })
  disk + moved(small, Vector(80.0, -60.0, 0.0), Vector(0.2, -0.15, 0.0))
}

pub type Rotor = disk | ring | disk_around_a_binary | triple

// A flat galaxy whose stars all circle one way, for G = 1. Its mass and its radius are about 1.
pub fn rotor(kind: Rotor, edit rng: random.Rng) -> List<Star> {
  (count, spin) = (30 + rng.below(200), 0.6 + 0.5 * rng.float())
  match kind {
    :disk | :ring => List.filled_by(count, index => {
      radius = if kind == :ring { 0.9 + 0.2 * rng.float() } else { rng.float().sqrt() }
      circling(radius, 2.4 * F64(index), spin * radius, 1.0 / F64(count))
    })
    :disk_around_a_binary => {
      around_a_binary(
        count,
        if rng.chance(0.5) { 0.0 } else { between(1e-6, 1e-3, edit rng) },
        edit rng,
      )
    }
    :triple => around_a_binary(1, between(0.01, 1.0, edit rng), edit rng)
  }
}

// The binary's orbit is circular, and so are the others'.
fn around_a_binary(count: Size, star_mass: F64, edit rng: random.Rng) -> List<Star> {
  (share, distance) = (min(0.5, between(0.01, 2.0, edit rng)), between(0.01, 0.1, edit rng))
  middle = [share, share - 1.0].map(part => {
    circling(part * distance, 0.0, part / distance.sqrt(), 1.0 - part.abs())
  })

  middle + List.filled_by(count, _ => {
    radius = 0.25 + rng.float()
    circling(radius, tau * rng.float(), ((1.0 + star_mass) / radius).sqrt(), star_mass)
  })
}

// A star in the xy plane, which circles the origin.
pub fn circling(radius: F64, angle: F64, speed: F64, mass: F64) -> Star {
  Star {
    position: Vector(angle.cos(), angle.sin(), 0.0).times(radius),
    velocity: Vector(-angle.sin(), angle.cos(), 0.0).times(speed),
    mass,
  }
}

pub type ClumpKind = pair | pair_of_pairs | cold_knot | sphere

// Stars that hold each other, for G = 1, at rest at the origin. Their half-mass radius is about
// `radius`.
pub fn clump(kind: ClumpKind, mass: F64, radius: F64, edit rng: random.Rng) -> List<Star> {
  stars = match kind {
    :pair => binary(mass, radius, edit rng)
    :pair_of_pairs => binary(mass, radius, edit rng).flat_map(half => {
      moved(binary(half.mass, radius / 100.0, edit rng), half.position, half.velocity)
    })
    :cold_knot => cloud(10, mass / 10.0, radius, 0.0, edit rng)
    :sphere => plummer(100, mass / 100.0, radius / 1.3, edit rng)
  }

  center = as_one(stars)
  moved(stars, center.position.times(-1.0), center.velocity.times(-1.0))
}

// Two stars of unlike masses, each at up to the speed of a circular orbit.
fn binary(mass: F64, distance: F64, edit rng: random.Rng) -> List<Star> {
  (share, offset) = (0.1 + 0.4 * rng.float(), direction(edit rng).times(distance))
  motion = direction(edit rng).times((rng.float() * mass / distance).sqrt())
  [share, share - 1.0].map(part => Star {
    position: offset.times(part),
    velocity: motion.times(part),
    mass: mass * (1.0 - part.abs()),
  })
}

// One star with the mass, the center and the mean velocity of them all.
pub fn as_one(stars: [Star]) -> Star {
  var sum = Star { position: zero, mass: 0.0 }
  for star in stars {
    sum.position = sum.position.plus(star.position.times(star.mass))
    sum.velocity = sum.velocity.plus(star.velocity.times(star.mass))
    sum.mass += star.mass
  }

  Star {
    position: sum.position.divided_by(sum.mass),
    velocity: sum.velocity.divided_by(sum.mass),
    mass: sum.mass,
  }
}

// A clump that's far from a galaxy whose half-mass radius is under 1.5, and moves in any direction
// at `pace` times their escape speed. It may be as wide as a far clump can be, or very tight.
pub fn far_clump(
  galaxy: [Star],
  kind: ClumpKind,
  mass: F64,
  pace: F64,
  edit rng: random.Rng,
) -> List<Star> {
  (host, distance) = (as_one(galaxy), between(15.0, 3000.0, edit rng))

  // Where its own gravity is like the galaxy's, stripping takes just its faster stars.
  radius = if rng.chance(0.5) {
    min(distance / 12.0, distance * mass / host.mass / between(1.0, 10.0, edit rng))
  } else {
    distance / between(12.0, 1e6, edit rng)
  }

  speed = pace * (2.0 * (host.mass + mass) / distance).sqrt()
  moved(
    clump(kind, mass, radius, edit rng),
    host.position.plus(direction(edit rng).times(distance)),
    host.velocity.plus(direction(edit rng).times(speed)),
  )
}

pub fn moved(stars: [Star], offset: Vector, boost: Vector) -> List<Star> {
  stars.map(star => Star {
    position: star.position.plus(offset),
    velocity: star.velocity.plus(boost),
    mass: star.mass,
  })
}

pub fn direction(edit rng: random.Rng) -> Vector {
  vector = normal_vector(edit rng)
  vector.divided_by(vector.length())
}

fn normal_vector(edit rng: random.Rng) -> Vector {
  Vector(rng.normal(), rng.normal(), rng.normal())
}
