// Scratch space for the tests to share. It's full of nonsense, since C's may hold anything.

import ./body { Body }
import ./pull { Pull }
import ./tree { Cube }
import ./vector { zero }

pub fn dirty_bodies(count: Size) -> List<Body> {
  List.filled(count, Body { position: zero, mass: F64.nan(), star: -1 })
}

pub fn dirty_pulls(count: Size) -> List<Pull> {
  List.filled(count, Pull { acceleration: zero, potential: F64.nan() })
}

// Two for each star are always enough.
pub fn dirty_cubes(count: Size) -> List<Cube> {
  List.filled(count, Cube { first: -7, end: 1 << 60, child: 3, next: -1 })
}
