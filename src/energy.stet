// Energies per unit of mass.
//
// A depth is minus a potential, so it includes the factor G. A bare depth leaves G out, as a sum
// does that multiplies by G just once, at its end.

import ./places { square_plus }
import ./pull { Pull }
import ./settings { Settings }
import ./vector { Vector }

// A star's energy per unit of its mass, or the whole system's energy.
pub data Energy { kinetic: F64, potential: F64 }

pub fn Energy.of_star(velocity: Vector, pull: Pull) -> Energy {
  Energy { kinetic: kinetic_energy(velocity), potential: pull.potential }
}

pub fn Energy.is_finite(self) -> Bool { @kinetic.is_finite() and @potential.is_finite() }

pub fn kinetic_energy(velocity: Vector) -> F64 { velocity.length_squared() / 2.0 }

// What one mass adds to the depth at this offset from it.
pub fn depth_of(mass: F64, offset: Vector, settings: Settings) -> F64 {
  settings.gravitational_constant * bare_depth_of(mass, offset, settings)
}

// A tracer adds nothing, even at no distance.
pub fn bare_depth_of(mass: F64, offset: Vector, settings: Settings) -> F64 {
  if mass == 0.0 {
    0.0
  } else {
    mass / square_plus(offset, settings.softening * settings.softening).sqrt()
  }
}
