// Stars for the tests to share.

import ./stars { Stars, Strided, StridedVectors }
import ./vector { Vector, zero }

pub data Star { position: Vector, velocity: Vector = zero, mass: F64 = 1.0 }

const numbers_per_star = 7

// Lays the stars out as C would an array of structs.
pub fn packed(stars: [Star]) -> List<F64> {
  var numbers = List<F64>()
  for star in stars {
    for part in [star.position, star.velocity] { numbers.extend([part.x, part.y, part.z]) }
    numbers.push(star.mass)
  }

  numbers
}

// Describes what `packed` wrote to the library.
pub fn view(numbers: [F64]) -> Stars {
  Stars {
    count: numbers.size / numbers_per_star,
    positions: StridedVectors { x: field(numbers, 0), y: field(numbers, 1), z: field(numbers, 2) },
    velocities: StridedVectors { x: field(numbers, 3), y: field(numbers, 4), z: field(numbers, 5) },
    masses: field(numbers, 6),
  }
}

fn field(numbers: [F64], offset: Size) -> Strided<F64> {
  Strided { values: numbers[min(offset, numbers.size)..], stride: numbers_per_star }
}
