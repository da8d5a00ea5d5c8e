// Where some stars are and how they move, whether or not they hold each other.

import ./body { Body }
import ./center { Center }
import ./energy { kinetic_energy }
import ./settings { Settings }
import ./shells { Sum }
import ./stars { Stars }

// One side of a ring reaches the other within this many times its radius.
const widening = 4.0

// A mean velocity misleads stripping if it's off by this share of the energy that it takes to
// escape.
const misleading_drag = 0.1

// Most of the stars' mass is within `radius` of the center.
pub data Region { center: Center = Center {}, radius: F64 = 0.0 }

// Its radius is twice the bodies' mean distance from their center. A lone star isn't a group, so
// its region is empty, with a mass of 0.
pub fn Region.of(stars: Stars, bodies: [Body]) -> Region {
  proved require stars.has_all(bodies)

  if bodies.size < 2 { return Region {} }

  center = Center.of(stars, bodies)
  mean_distance = bodies.sum(body => {
    body.mass / center.mass * body.position.minus(center.position).length()
  })

  Region { center, radius: 2.0 * mean_distance }
}

// Whether the rest of these bodies drag their mean velocity far enough to mislead stripping.
pub fn Region.is_dragged(self, stars: Stars, settings: Settings, bodies: [Body]) -> Bool {
  proved require stars.has_all(bodies)

  drag = kinetic_energy(Center.of(stars, bodies).velocity.minus(@center.velocity))
  drag * @radius > misleading_drag * settings.gravitational_constant * @center.mass
}

// A wider region around the same place, with the mass and velocity of all the bodies that are in
// it.
pub fn Region.widened(self, stars: Stars, bodies: [Body]) -> Region {
  proved require stars.has_all(bodies)

  radius = widening * @radius
  var near = Sum {}
  for body in bodies {
    if not body.position.is_within(radius, @center.position) { continue }

    near.mass += body.mass
    near.momentum = near.momentum.plus(stars.velocities.at(body.star).times(body.mass))
  }

  Region { center: Center { ..@center, velocity: near.velocity(), mass: near.mass }, radius }
}
