import ./body { Body }
import ./group { Pull }
import ./problem { Problem }
import ./stars { Stars }
import ./vector { Vector }

// A star's energy per unit of its mass, or the whole system's energy.
pub data Energy { kinetic: F64, potential: F64 }

pub fn Energy.of_star(velocity: Vector, pull: Pull) -> Energy {
  Energy { kinetic: velocity.length_squared() / 2.0, potential: pull.potential }
}

pub fn Energy.is_finite(self) -> Bool { @kinetic.is_finite() and @potential.is_finite() }

// Adds up the system's energy. It fails unless that and every star's own are finite.
pub fn checked_total(stars: Stars, bodies: [Body], pulls: [Pull]) -> Energy fails Problem {
  proved require stars.has_all(bodies) and pulls.size == bodies.size
  claim if succeeds {
    result.is_finite() and every at, body in bodies {
      Energy.of_star(stars.velocities.at(body.star), pulls[at]).is_finite()
    }
  }

  var total = Energy { kinetic: 0.0, potential: 0.0 }
  for at, body in bodies {
    own = Energy.of_star(stars.velocities.at(body.star), pulls[at])
    total.kinetic += body.mass * own.kinetic
    total.potential += body.mass * own.potential / 2.0  // Each pair is met from both ends.
    if not (own.is_finite() and total.is_finite()) { fail :infinite_result(body.star) }
  }

  total
}
