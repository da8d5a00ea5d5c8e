// The arrays that a C caller would own for a census.

import /gravity { find_bound, max_cubes_per_star, take_census }
import /src/body { Body }
import /src/dirty { dirty_bodies, dirty_cubes, dirty_pulls }
import /src/fate { Fate, Membership }
import /src/galaxies { Homes }
import /src/profile { Plot, Profile }
import /src/pull { Pull }
import /src/remnant { Remnant }
import /src/samples { Star, packed, view }
import /src/settings { Settings }
import /src/tree { Cube }

pub const old_membership = Membership { holder: -7, energy: 7.0 }
const old_fate = Fate { status: -7, radius: 7.0 }

pub data Caller {
  stars: List<Star>,
  homes: List<i32>,
  nuclei: List<Int> = [],
  bodies: List<Body>,
  pulls: List<Pull>,
  cubes: List<Cube>,
  holders: List<i32>,
  profiles: List<Profile>,
  memberships: List<Membership>,
  fates: List<Fate>,
}

// Scratch space starts out full of nonsense.
pub fn Caller.new(stars: [Star], homes: [i32], galaxy_count: Size) -> Caller {
  count = stars.size
  plot = Plot { first: 9, end: -9, first_cube: 9, end_cube: -9 }
  profile = Profile { number: -9, mass: F64.nan(), spread: F64.nan(), fate: old_fate, plot }
  Caller {
    stars: copy stars,
    homes: copy homes,
    bodies: dirty_bodies(count),
    pulls: dirty_pulls(count),
    cubes: dirty_cubes(max_cubes_per_star * count),
    holders: List.filled(count, i32(9)),
    profiles: List.filled(galaxy_count, profile),
    memberships: List.filled(count, old_membership),
    fates: List.filled(galaxy_count, old_fate),
  }
}

// The stars are in the order of their galaxies.
pub fn Caller.of(galaxies: [List<Star>]) -> Caller {
  homes = List.filled_by(galaxies.size, home => List.filled(galaxies[home].size, i32(home)))
  Caller(galaxies.flatten(), homes.flatten(), galaxies.size)
}

pub fn Caller.take_census(edit self, settings: Settings, least_size: Int = 3) {
  numbers = packed(@stars)
  take_census(
    view(numbers),
    Homes { values: @homes, stride: 1 },
    @nuclei,
    settings,
    least_size,
    edit @bodies,
    edit @pulls,
    edit @cubes,
    edit @holders,
    edit @profiles,
    edit @memberships,
    edit @fates,
  )
}

// Which stars stripping leaves, and each galaxy's remnant.
pub fn Caller.find_bound(edit self, settings: Settings) -> (List<Bool>, List<Remnant>) {
  numbers = packed(@stars)
  var is_bound = List.filled(@stars.size, false), remnants = List.filled(@fates.size, Remnant {})
  find_bound(
    view(numbers),
    Homes { values: @homes, stride: 1 },
    settings,
    edit @bodies,
    edit @pulls,
    edit @cubes,
    edit is_bound,
    edit remnants,
  )

  (is_bound, remnants)
}

pub fn Caller.is_untouched(self) -> Bool {
  @memberships.all(each => each == old_membership) and @fates.all(each => each == old_fate)
}
