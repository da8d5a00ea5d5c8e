// What the tests of `find_bound` share.

import math { tau }
import random
import /src/remnant { Remnant }
import /src/samples { ClumpKind, Star, between, far_clump, moved, plummer }
import /src/settings { Settings }
import /src/vector { Vector, zero }
import ./caller { Caller }

pub fn one_galaxy(stars: [Star], opening_angle: F64, softening: F64 = 0.0) -> Caller {
  var caller = Caller.of([stars.list()])
  caller.find_bound(Settings { gravitational_constant: 1.0, softening, opening_angle })
  caller
}

pub fn first_stars(count: Size) -> List<Int> { List.filled_by(count, star => star) }

pub fn are_near(found: Remnant, expected: Remnant) -> Bool {
  found.star_count == expected.star_count
    and found.mass == expected.mass
    and found.position.minus(expected.position).length() < 1e-9
    and found.velocity.minus(expected.velocity).length() < 1e-9
}

// The stars that are reported as bound: the galaxy's own, and any that it should have lost.
pub data Bound { own: List<Star>, lost: List<Star> }

// The stars are the galaxy's, and then those that it has lost. It has to hold what it would alone,
// apart from borderline stars, which may be one in `rarity`.
pub fn expect_holds_as_alone(
  galaxy: [Star],
  stars: [Star],
  opening_angle: F64,
  softening: F64 = 0.0,
  rarity: Int = 50,
) -> Bound {
  alone = one_galaxy(galaxy, opening_angle, softening)
  among = one_galaxy(stars, opening_angle, softening)
  expect alone.bound_stars().count(star => not among.is_bound[star]) <= galaxy.size / rarity

  bound = among.bound_stars().map(star => stars[star])
  own_count = among.is_bound[..galaxy.size].count(is_held => is_held)
  Bound { own: bound[..own_count], lost: bound[own_count..] }
}

// Eight stars of this mass, at rest at the corners of a unit cube around the origin.
pub fn block(mass: F64) -> List<Star> {
  List.filled_by(8, corner => Star {
    position: Vector(F64(corner % 2) - 0.5, F64(corner / 2 % 2) - 0.5, F64(corner / 4) - 0.5),
    mass,
  })
}

// Two stars on the z axis, which move in opposite directions along x.
pub fn pair(distance: F64, speed: F64 = 0.0) -> List<Star> {
  [-1.0, 1.0].map(sign => Star {
    position: Vector(0.0, 0.0, sign * distance / 2.0),
    velocity: Vector(sign * speed, 0.0, 0.0),
  })
}

pub fn far_away(stars: [Star], speed: F64) -> List<Star> {
  moved(stars, Vector(1000.0, 0.0, 0.0), Vector(speed, 0.0, 0.0))
}

// A sphere of mass 1. It may have a light clump that it holds, or nearly all its mass in one star.
pub fn any_galaxy(edit rng: random.Rng) -> List<Star> {
  count = 100 + rng.below(200)
  sphere = plummer(count, 1.0 / F64(count), 1.0, edit rng)
  match rng.below(4) {
    0 => sphere.map(star => Star { ..star, mass: star.mass / 100.0 })
      + [Star { position: zero, mass: 0.99 }]
    1 => {
      kind = ClumpKind.all[rng.below(ClumpKind.all.size)]
      sphere + far_clump(sphere, kind, between(1e-4, 1e-3, edit rng), 0.5, edit rng)
    }
    else => sphere
  }
}

pub const core_remnant = Remnant {
  star_count: 8,
  mass: 8.0,
  position: Vector(1e5, 0.0, 0.0),
  velocity: Vector(0.0, 300.0, 0.0),
}

// Places stars that are given as the core sees them.
pub fn at_core(stars: [Star]) -> List<Star> {
  moved(stars, core_remnant.position, core_remnant.velocity)
}

pub fn core_of_eight() -> List<Star> { at_core(block(1.0)) }

pub fn ring(count: Size) -> List<Star> {
  List.filled_by(count, index => {
    angle = tau * F64(index + 1) / F64(count + 1)
    Star {
      position: Vector(angle.cos(), angle.sin(), 0.0).times(1e5),
      velocity: Vector(-angle.sin(), angle.cos(), 0.0).times(100.0),
    }
  })
}
