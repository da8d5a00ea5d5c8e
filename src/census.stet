// The first and last steps of a census: listing the remnants, and writing what was found.

import ./body { Body }
import ./capture { are_ranks }
import ./fate { Fate, Membership, no_galaxy }
import ./galaxies { Homes, are_sorted, galaxy_size, home_of }
import ./group { Pull }
import ./problem { Problem }
import ./profile { Plot, Profile, are_listed }
import ./settings { Settings }
import ./stars { Stars }
import ./tree { Cube }

// The settings for the trees that a census builds after stripping. A loose star isn't in those, so
// only its distance opens their cubes. Up to an angle of 1, that opens any whose stars it's among.
pub fn narrowed(settings: Settings) -> Settings {
  Settings { ..settings, opening_angle: min(settings.opening_angle, 1.0) }
}

// Lists the galaxies that haven't dissolved, and returns how many those are. `bound` has the bodies
// that `strip_each` kept, and each plot has its own remnant's.
pub fn list_remnants(
  stars: Stars,
  homes: Homes,
  settings: Settings,
  least_size: Int,
  edit bound: [Body],
  edit pulls: [Pull],
  edit cubes: [Cube],
  edit profiles: [Profile],
) -> Int fails Problem {
  proved require stars.has_all(bound) and pulls.size == bound.size
  proved require homes.covers(stars.count) and are_sorted(bound, homes)
  proved require every star in 0..stars.count { 0 <= homes.at(star) < profiles.size }
  claim if succeeds {
    0 <= result <= profiles.size
      and stars.has_all(bound)
      and are_listed(profiles[..result], profiles.size, bound.size)
  }

  claim if cubes.size >= 2 * bound.size { never (fails :out_of_scratch) }

  var first = 0, listed = 0
  while first < bound.size {
    invariant 0 <= first <= bound.size and identical(bound[first..], (old bound)[first..])
    invariant stars.has_all(bound)
    invariant 0 <= listed <= profiles.size
      and are_listed(profiles[..listed], profiles.size, bound.size)
    invariant first == bound.size or listed <= home_of(homes, bound[first].star)

    (home, end) = (homes.at(bound[first].star), first + galaxy_size(homes, bound[first..]))
    if bound[first..end].count(body => body.mass > 0.0) >= least_size {
      profile = Profile.of(
        home,
        stars,
        settings,
        edit bound[first..end],
        edit pulls[first..end],
        edit cubes,
      )
      profiles[listed] = Profile { ..profile, plot: Plot { first, end } }
      listed += 1
    }

    first = end
  }

  listed
}

// Adds each held star to its holder's totals. `holders` has their ranks among the survivors.
pub fn add_up(stars: Stars, homes: Homes, holders: [i32], edit survivors: [Profile]) fails Problem {
  proved require stars.is_readable() and homes.covers(stars.count) and holders.size == stars.count
  proved require are_ranks(holders, survivors.size)
  proved require every survivor in survivors { survivor.fate.held.star_count == 0 }
  claim every at, survivor in survivors { survivor.number == (old survivors)[at].number }
  claim never (fails :out_of_scratch)

  for star, rank in holders {
    invariant every survivor in survivors { 0 <= survivor.fate.held.star_count <= star }

    if rank == no_galaxy { continue }

    (mass, is_foreign) = (stars.masses.at(star), homes.at(star) != survivors[rank].number)
    edit held = survivors[rank].fate.held
    held.star_count += 1
    held.mass += mass
    if is_foreign { held.foreign_mass += mass }
    if not (held.mass.is_finite() and held.foreign_mass.is_finite()) { fail :infinite_result(star) }
  }
}

// A galaxy that has no profile has dissolved.
pub fn write_fates(profiles: [Profile], edit fates: [Fate]) {
  proved require every profile in profiles { 0 <= profile.number < fates.size }

  fates.fill(Fate {})
  for profile in profiles { fates[profile.number] = profile.fate }
}

// Writes what `capture_all` left for each body to its star.
pub fn write_memberships(
  survivors: [Profile],
  holders: [i32],
  bodies: [Body],
  pulls: [Pull],
  edit memberships: [Membership],
) {
  proved require pulls.size == bodies.size and memberships.size == holders.size
  proved require are_ranks(holders, survivors.size)
  proved require every body in bodies { 0 <= body.star < holders.size }

  for at, body in bodies {
    rank = holders[body.star]
    memberships[body.star] = Membership {
      holder: if rank == no_galaxy { no_galaxy } else { survivors[rank].number },
      energy: pulls[at].potential,
    }
  }
}
