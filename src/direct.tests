// The plain version: every star's pull on every other, with none of the library's arithmetic.

import ./samples { Star }
import ./settings { Settings }
import ./vector { Vector }

pub data DirectSum {
  acceleration: Vector,
  potential: F64,
  // The sum of the pulls' sizes. Errors are measured against this, since the pulls may cancel.
  scale: F64,
}

pub fn direct_sum(stars: [Star], target: Int, settings: Settings) -> DirectSum {
  here = stars[target].position
  var x = 0.0, y = 0.0, z = 0.0, potential = 0.0, scale = 0.0
  for index, other in stars {
    if index == target { continue }

    (dx, dy, dz) = (other.position.x - here.x, other.position.y - here.y, other.position.z - here.z)
    distance = (dx * dx + dy * dy + dz * dz + settings.softening * settings.softening).sqrt()
    size = settings.gravitational_constant * other.mass / (distance * distance)
    (x, y, z) = (x + size * dx / distance, y + size * dy / distance, z + size * dz / distance)
    potential -= size * distance
    scale += size
  }

  DirectSum { acceleration: Vector { x, y, z }, potential, scale }
}

// A star's energy per unit mass, seen from the stars' center of mass.
pub fn direct_energy(stars: [Star], target: Int, settings: Settings) -> F64 {
  own = stars[target].velocity
  var x = 0.0, y = 0.0, z = 0.0, mass = 0.0
  for other in stars {
    x += other.mass * (other.velocity.x - own.x)
    y += other.mass * (other.velocity.y - own.y)
    z += other.mass * (other.velocity.z - own.z)
    mass += other.mass
  }

  (x * x + y * y + z * z) / (2.0 * mass * mass) + direct_sum(stars, target, settings).potential
}
