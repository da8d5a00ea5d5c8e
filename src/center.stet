import ./body { Body }
import ./remnant { Remnant }
import ./settings { Settings }
import ./stars { Stars }
import ./vector { Vector, zero }

// Some stars taken as one mass. `Center.of` is exact, and `guess_core` gives a rough one.
pub data Center { position: Vector = zero, velocity: Vector = zero, mass: F64 = 0.0 }

pub fn Center.of(stars: Stars, bodies: [Body]) -> Center {
  proved require stars.has_all(bodies)

  Remnant { position, velocity, mass, .. } = Remnant.of(stars, bodies)
  Center { position, velocity, mass }
}

// Whether the body would be held, if all of the mass were at the center.
pub inline fn Center.would_hold(self, stars: Stars, settings: Settings, body: Body) -> Bool {
  offset = body.position.minus(@position)
  distance = (offset.length_squared() + settings.softening * settings.softening).sqrt()
  kinetic = stars.velocities.at(body.star).minus(@velocity).length_squared() / 2.0
  kinetic * distance <= settings.gravitational_constant * @mass
}
