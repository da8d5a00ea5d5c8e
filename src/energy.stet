import ./pull { Pull }
import ./vector { Vector }

// A star's energy per unit of its mass, or the whole system's energy.
pub data Energy { kinetic: F64, potential: F64 }

pub fn Energy.of_star(velocity: Vector, pull: Pull) -> Energy {
  Energy { kinetic: kinetic_energy(velocity), potential: pull.potential }
}

pub fn Energy.is_finite(self) -> Bool { @kinetic.is_finite() and @potential.is_finite() }

pub fn kinetic_energy(velocity: Vector) -> F64 { velocity.length_squared() / 2.0 }
