// The arrays that a C caller would own, and the three calls that it makes with them.

import /gravity { accelerate, find_bound, max_cubes_per_star, take_census }
import /src/body { Body }
import /src/dirty { dirty_bodies, dirty_cubes, dirty_pulls }
import /src/energy { Energy }
import /src/fate { Fate, Membership }
import /src/galaxies { Homes }
import /src/profile { Plot, Profile }
import /src/pull { Pull }
import /src/remnant { Remnant }
import /src/samples { Star, packed, view }
import /src/settings { Settings }
import /src/tree { Cube }
import /src/vector { Vector }

pub const exact = Settings { gravitational_constant: 1.0, softening: 0.0, opening_angle: 0.0 }
pub const softened_exact = Settings { ..exact, softening: 0.05 }

// What the outputs have before a call.
pub const old_vector = Vector(7.0, 8.0, 9.0)
pub const old_energy = Energy { kinetic: 5.0, potential: 6.0 }
pub const old_membership = Membership { holder: -7, energy: 7.0 }
const old_remnant = Remnant { star_count: -1 }
const old_fate = Fate { status: -7, radius: 7.0 }

fn old_flags(count: Size) -> List<Bool> { List.filled_by(count, star => star % 3 == 0) }

pub data Caller {
  stars: List<Star>,
  homes: List<i32>,
  nuclei: List<Int> = [],
  // Scratch space.
  bodies: List<Body>,
  pulls: List<Pull>,
  cubes: List<Cube>,
  holders: List<i32>,
  profiles: List<Profile>,
  // Outputs.
  accelerations: List<Vector>,
  energies: List<Energy>,
  is_bound: List<Bool>,
  remnants: List<Remnant>,
  memberships: List<Membership>,
  fates: List<Fate>,
}

// Scratch space starts out full of nonsense.
pub fn Caller.new(stars: [Star], homes: [i32], galaxy_count: Size) -> Caller {
  count = stars.size
  plot = Plot { first: 9, end: -9, first_cube: 9, end_cube: -9 }
  profile = Profile { number: -9, mass: F64.nan(), spread: F64.nan(), fate: old_fate, plot }
  Caller {
    stars: copy stars,
    homes: copy homes,
    bodies: dirty_bodies(count),
    pulls: dirty_pulls(count),
    cubes: dirty_cubes(max_cubes_per_star * count),
    holders: List.filled(count, i32(9)),
    profiles: List.filled(galaxy_count, profile),
    accelerations: List.filled(count, old_vector),
    energies: List.filled(count, old_energy),
    is_bound: old_flags(count),
    remnants: List.filled(galaxy_count, old_remnant),
    memberships: List.filled(count, old_membership),
    fates: List.filled(galaxy_count, old_fate),
  }
}

// The stars are in the order of their galaxies.
pub fn Caller.of(galaxies: [List<Star>]) -> Caller {
  homes = List.filled_by(galaxies.size, home => List.filled(galaxies[home].size, i32(home)))
  Caller(galaxies.flatten(), homes.flatten(), galaxies.size)
}

// The stars take turns to be in galaxies 2 and 0, and galaxy 1 has none.
pub fn Caller.in_turns(stars: [Star]) -> Caller {
  Caller(stars, List.filled_by(stars.size, star => i32(if star % 2 == 0 { 2 } else { 0 })), 3)
}

pub fn Caller.accelerate(edit self, settings: Settings = softened_exact) -> Energy {
  numbers = packed(@stars)
  accelerate(
    view(numbers),
    settings,
    edit @bodies,
    edit @pulls,
    edit @cubes,
    edit @accelerations,
    edit @energies,
  )
}

pub fn Caller.find_bound(edit self, settings: Settings = softened_exact) {
  numbers = packed(@stars)
  find_bound(
    view(numbers),
    Homes { values: @homes, stride: 1 },
    settings,
    edit @bodies,
    edit @pulls,
    edit @cubes,
    edit @is_bound,
    edit @remnants,
  )
}

pub fn Caller.take_census(edit self, settings: Settings, least_size: Int = 3) {
  numbers = packed(@stars)
  take_census(
    view(numbers),
    Homes { values: @homes, stride: 1 },
    @nuclei,
    settings,
    least_size,
    edit @bodies,
    edit @pulls,
    edit @cubes,
    edit @holders,
    edit @profiles,
    edit @memberships,
    edit @fates,
  )
}

// The indexes of the stars that `find_bound` has marked.
pub fn Caller.bound_stars(self) -> List<Int> {
  List.filled_by(@is_bound.size, star => star).filter(star => @is_bound[star])
}

pub fn Caller.is_untouched(self) -> Bool {
  @accelerations.all(each => each == old_vector)
    and @energies.all(each => each == old_energy)
    and @is_bound == old_flags(@is_bound.size)
    and @remnants.all(each => each == old_remnant)
    and @memberships.all(each => each == old_membership)
    and @fates.all(each => each == old_fate)
}

// Only a census needs holders and profiles.
pub type Shortage = of_bodies | of_pulls | of_cubes | of_holders | of_profiles

pub fn Caller.run_short(edit self, shortage: Shortage) {
  match shortage {
    :of_bodies => _ = @bodies.pop()
    :of_pulls => _ = @pulls.pop()
    :of_cubes => @cubes.truncate(5)
    :of_holders => _ = @holders.pop()
    :of_profiles => _ = @profiles.pop()
  }
}
