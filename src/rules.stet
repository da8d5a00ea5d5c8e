// What SPEC.md asks of a star's pull. Only claims use this, and none of it runs.

part proofs/rules

import ./batch { Source }
import ./body { Body, max_bodies }
import ./energy { Energy }
import ./places { refined, rough_inverse_sqrt, square_plus }
import ./pull { Pull }
import ./settings { Settings }
import ./stars { Stars }
import ./tree { Order, stands_for }
import ./vector { Vector, zero }

// With the stars in some order, which is the tree's, each one's outputs are the pull on it and its
// own kinetic energy.
pub spec fn are_answers(
  accelerations: [Vector],
  energies: [Energy],
  stars: Stars,
  settings: Settings,
) -> Bool {
  any order: Order {
    is_permutation(order.bodies, stars.bodies()) and every at, body in order.bodies {
      star = body.star
      0 <= star < min(accelerations.size, energies.size)
        and is_pull_on(
          Pull { acceleration: accelerations[star], potential: energies[star].potential },
          at,
          order.bodies,
          settings,
        )
        and identical(energies[star].kinetic, stars.kinetic_for(star))
    }
  }
}

spec data Account { shares: List<Share> }

// The pull on bodies[at] is the sum over some shares, which have every body exactly once. A share
// is one body or one cube, and no cube has bodies[at] in it. That body's own share adds nothing.
pub spec fn is_pull_on(pull: Pull, at: Int, bodies: [Body], settings: Settings) -> Bool {
  opaque

  0 <= at < bodies.size and any account: Account {
    is_fair(account.shares, bodies, bodies.size, at, at + 1)
      and identical(pull, pull_of(account.shares, bodies[at].position, at, settings))
  }
}

pub spec fn is_potential_on(potential: F64, at: Int, bodies: [Body], settings: Settings) -> Bool {
  opaque

  any pull: Pull {
    is_pull_on(pull, at, bodies, settings) and identical(pull.potential, potential)
  }
}

// One mass that stands for bodies[source.first..end].
pub spec data Share { source: Source, end: Int }

pub spec fn Share.has(self, body: Int) -> Bool { @source.first <= body < @end }

// A share for each of bodies[first..end].
pub spec fn each_alone(bodies: [Body], first: Int, end: Int) -> [Share] {
  if not 0 <= first < end <= min(bodies.size, max_bodies) { return [] }

  Body { position, mass, .. } = bodies[end - 1]
  each_alone(bodies, first, end - 1)
    + [Share { source: Source { position, mass, first: end - 1 }, end }]
}

// It's one body as it is, or else a cube with none of bodies[first..end] in it.
pub spec fn Share.may_pull_on(self, bodies: [Body], first: Int, end: Int) -> Bool {
  Source { position, mass, first: start } = @source
  0 <= start < @end <= bodies.size
    and ((@end == start + 1
        and identical(position, bodies[start].position)
        and identical(mass, bodies[start].mass))
      or ((@end <= first or end <= start) and stands_for(position, mass, bodies[start..@end])))
}

// The shares have each of bodies[..count] exactly once, and may pull on bodies[first..end].
pub spec fn is_fair(shares: [Share], bodies: [Body], count: Int, first: Int, end: Int) -> Bool {
  opaque

  (every body in 0..bodies.size { shares.count(share => share.has(body)) == Int(body < count) })
    and every share in shares { share.may_pull_on(bodies, first, end) }
}

// A tracer adds nothing.
pub spec fn with_mass(shares: [Share]) -> [Source] {
  last = shares.last() else return []
  with_mass(shares[..shares.size - 1]) + if last.source.mass != 0.0 { [last.source] } else { [] }
}

pub const no_pull = Pull { acceleration: zero, potential: 0.0 }

pub spec fn pull_of(shares: [Share], place: Vector, body: Int, settings: Settings) -> Pull {
  added(no_pull, with_mass(shares), place, body, settings.softening * settings.softening)
    .times(settings.gravitational_constant)
}

// Adds the sources' pulls on a body to a sum, one after another.
pub spec fn added(
  sum: Pull,
  sources: [Source],
  place: Vector,
  body: Int,
  softening_squared: F64,
) -> Pull {
  last = sources.last() else return sum
  before = added(sum, sources[..sources.size - 1], place, body, softening_squared)
  with_source(before, last, place, body, softening_squared)
}

// No body pulls on itself.
pub spec fn with_source(
  sum: Pull,
  source: Source,
  place: Vector,
  body: Int,
  softening_squared: F64,
) -> Pull {
  if source.first == body { return sum }

  offset = source.position.minus(place)
  square = square_plus(offset, softening_squared)
  with_newton(sum, source.mass, offset, refined(square, rough_inverse_sqrt(square)))
}

// Newton's law, without the factor G. `nearness` is 1 over the softened distance.
pub spec fn with_newton(sum: Pull, mass: F64, offset: Vector, nearness: F64) -> Pull {
  opaque

  strength = mass * nearness * (nearness * nearness)
  Pull {
    acceleration: Vector {
      x: strength.mul_add(offset.x, sum.acceleration.x),
      y: strength.mul_add(offset.y, sum.acceleration.y),
      z: strength.mul_add(offset.z, sum.acceleration.z),
    },
    potential: sum.potential - mass * nearness,
  }
}
