// A tree of each survivor's pulling stars, and the energy that another star has toward them.
//
// A survivor's rank is its place among the survivors, which are in the order of their numbers.

import ./body { Body, rounding }
import ./energy { Energy, kinetic_energy }
import ./fate { no_galaxy }
import ./galaxies { Homes, sort_by_home }
import ./lost { depth_at }
import ./problem { Problem }
import ./profile { Plot, Profile }
import ./settings { Settings }
import ./stars { Stars }
import ./tree { Cube }
import ./vector { Vector }

// Sorts the pulling stars by `holders`, which has each star's holder's rank, and gives each
// survivor a tree of its own.
pub fn plant(
  stars: Stars,
  settings: Settings,
  holders: [i32],
  edit survivors: [Profile],
  edit bodies: [Body],
  edit cubes: [Cube],
) fails Problem {
  proved require stars.has_all(bodies) and holders.size == stars.count

  sort_by_home(stars, Homes { values: holders, stride: 1 }, edit bodies)

  var first = 0, used = 0
  for rank in 0..survivors.size {
    end = first + bodies[first..].partition_point(body => holders[body.star] <= rank)
    size = tree.build(edit bodies[first..end], edit cubes[used..], settings.opening_angle)
    survivors[rank].plot = Plot { first, end, first_cube: used, end_cube: used + size }
    (first, used) = (end, used + size)
  }
}

// What `plant` has left in scratch space.
pub data Forest { survivors: [Profile], bodies: [Body], cubes: [Cube], settings: Settings }

// The rank of the survivor that captures a star, or `no_galaxy`, and the star's energy toward it or
// else its lowest.
pub data Verdict { captor: Int = no_galaxy, energy: F64 = 0.0 }

// Judges a loose star. The energy isn't finite if any of its energies isn't.
pub fn Forest.judge(self, position: Vector, velocity: Vector) -> Verdict {
  var verdict = Verdict {}
  for rank, survivor in @survivors {
    Energy { kinetic, potential } = @energy_toward(survivor, position, velocity)
    energy = kinetic + potential
    if not energy.is_finite() { return Verdict { energy } }

    // Like survivors add up the same terms in different orders, which mustn't break their tie.
    slack = if verdict.captor == no_galaxy { 0.0 } else { -potential * rounding(@bodies.size) }
    if rank == 0 or energy + slack < verdict.energy {
      verdict = Verdict { captor: if energy <= 0.0 { rank } else { no_galaxy }, energy }
    }
  }

  verdict
}

// The energy of a star that isn't one of the survivor's pulling stars.
pub fn Forest.energy_toward(self, survivor: Profile, position: Vector, velocity: Vector) -> Energy {
  Plot { first, end, first_cube, end_cube } = survivor.plot
  depth = depth_at(position, 0.0, @bodies[first..end], @cubes[first_cube..end_cube], @settings)

  // A distance whose square overflows would add nothing, however heavy the mass.
  is_in_range = position.minus(survivor.fate.center).length_squared().is_finite()
  Energy {
    kinetic: kinetic_energy(velocity.minus(survivor.fate.velocity)),
    potential: if is_in_range { -depth } else { F64.nan() },
  }
}
