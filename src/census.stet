// The first and last steps of a census: listing the remnants, and writing what was found.

import ./body { Body }
import ./fate { Fate, Membership, no_galaxy }
import ./galaxies { Homes, galaxy_size }
import ./group { Pull }
import ./problem { Problem }
import ./profile { Plot, Profile }
import ./settings { Settings }
import ./stars { Stars }
import ./tree { Cube }

// The settings for the trees that a census builds after stripping. A loose star isn't in those, so
// only its distance opens their cubes. Up to an angle of 1, that opens any whose stars it's among.
pub fn narrowed(settings: Settings) -> Settings {
  Settings { ..settings, opening_angle: min(settings.opening_angle, 1.0) }
}

// Lists the galaxies that haven't dissolved, and returns how many those are. `bound` has the bodies
// that `strip_each` kept, and each plot has its own remnant's.
pub fn list_remnants(
  stars: Stars,
  homes: Homes,
  settings: Settings,
  least_size: Int,
  edit bound: [Body],
  edit pulls: [Pull],
  edit cubes: [Cube],
  edit profiles: [Profile],
) -> Int fails Problem {
  proved require stars.has_all(bound) and pulls.size == bound.size

  var first = 0, listed = 0
  while first < bound.size {
    (home, end) = (homes.at(bound[first].star), first + galaxy_size(homes, bound[first..]))
    if bound[first..end].count(body => body.mass > 0.0) >= least_size {
      profile = Profile.of(
        home,
        stars,
        settings,
        edit bound[first..end],
        edit pulls[first..end],
        edit cubes,
      )
      profiles[listed] = Profile { ..profile, plot: Plot { first, end } }
      listed += 1
    }

    first = end
  }

  listed
}

// Adds each held star to its holder's totals. `holders` has their ranks among the survivors.
pub fn add_up(stars: Stars, homes: Homes, holders: [i32], edit survivors: [Profile]) fails Problem {
  for star, rank in holders {
    if rank == no_galaxy { continue }

    (mass, is_foreign) = (stars.masses.at(star), homes.at(star) != survivors[rank].number)
    edit held = survivors[rank].fate.held
    held.star_count += 1
    held.mass += mass
    if is_foreign { held.foreign_mass += mass }
    if not (held.mass.is_finite() and held.foreign_mass.is_finite()) { fail :infinite_result(star) }
  }
}

// A galaxy that has no profile has dissolved.
pub fn write_fates(profiles: [Profile], edit fates: [Fate]) {
  fates.fill(Fate {})
  for profile in profiles { fates[profile.number] = profile.fate }
}

// Writes what `capture_all` left for each body to its star.
pub fn write_memberships(
  survivors: [Profile],
  holders: [i32],
  bodies: [Body],
  pulls: [Pull],
  edit memberships: [Membership],
) {
  for at, body in bodies {
    rank = holders[body.star]
    memberships[body.star] = Membership {
      holder: if rank == no_galaxy { no_galaxy } else { survivors[rank].number },
      energy: pulls[at].potential,
    }
  }
}
