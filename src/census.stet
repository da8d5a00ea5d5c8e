// The first and last steps of a census: listing the remnants, and writing what was found.

import ./body { Body, has_star }
import ./capture { are_weighed }
import ./fate { Fate, Membership, Totals, no_galaxy, no_star, survives }
import ./galaxies { Homes, are_sorted, galaxy_size, home_of }
import ./mergers { have_merged }
import ./problem { Problem }
import ./profile { Plot, Profile, are_listed, are_new, have_distinct_numbers }
import ./pull { Pull }
import ./ranks { are_ranks, is_on_its_side, no_rank }
import ./settings { Settings }
import ./stars { Stars }
import ./tree { Cube }
import ./vector { Vector }

// Each star is free or has one holder, which survives, and its energy is on that side of 0.
pub spec fn are_memberships(memberships: [Membership], fates: [Fate]) -> Bool {
  every each in memberships {
    each.energy.is_finite()
      and if each.holder != no_galaxy {
        is_survivor(each.holder, fates) and each.energy <= 0.0
      } else if fates.any(fate => fate.status == survives) {
        each.energy > 0.0
      } else {
        each.energy == 0.0
      }
  }
}

// A survivor's totals are those of the stars that name it. Any other galaxy has dissolved, or has
// merged into a survivor, and its numbers are 0.
pub spec fn are_fates(
  fates: [Fate],
  memberships: [Membership],
  stars: Stars,
  homes: Homes,
) -> Bool {
  holder_numbers = memberships.map(each => each.holder)
  every galaxy, fate in fates {
    (fate.is_survivors() and are_totals(fate.held, galaxy, holder_numbers, stars, homes))
      or (fate.is_merger() and is_survivor(fate.merged_into, fates))
      or identical(fate, Fate {})
  }
}

spec fn is_survivor(galaxy: Int, fates: [Fate]) -> Bool {
  0 <= galaxy < fates.size and fates[galaxy].status == survives
}

// Star i's holder is galaxy holder_numbers[i].
spec fn are_totals(
  totals: Totals,
  galaxy: Int,
  holder_numbers: [Int],
  stars: Stars,
  homes: Homes,
) -> Bool {
  totals.star_count == holder_numbers.count(holder => holder == galaxy)
    and identical(
      (totals.mass, totals.foreign_mass),
      masses_held(galaxy, holder_numbers, stars, homes),
    )
}

// The mass of a galaxy's stars, and of those with another home, as doubles add them up in order.
spec fn masses_held(galaxy: Int, holder_numbers: [Int], stars: Stars, homes: Homes) -> (F64, F64) {
  holder = holder_numbers.last() else return (0.0, 0.0)
  star = holder_numbers.size - 1
  (all, foreign) = masses_held(galaxy, holder_numbers[..star], stars, homes)
  if holder != galaxy { return (all, foreign) }

  mass = stars.body_for(star).mass
  (all + mass, if home_of(homes, star) == galaxy { foreign } else { foreign + mass })
}

// Each star's holder by its number, in place of its rank.
pub spec fn numbered(ranks: [i32], survivors: [Profile]) -> [Int] {
  ranks.map(rank => if 0 <= rank < survivors.size { survivors[rank].number } else { no_galaxy })
}

// Each galaxy has no nucleus, or one of its own stars.
pub spec fn are_nuclei(nuclei: [Int], homes: Homes, star_count: Int, galaxy_count: Int) -> Bool {
  nuclei.is_empty()
    or (nuclei.size >= galaxy_count and every galaxy in 0..galaxy_count {
      star = nuclei[galaxy]
      star == no_star or (0 <= star < star_count and home_of(homes, star) == galaxy)
    })
}

// Each survivor is centered on one of its own stars.
pub spec fn are_centers(fates: [Fate], stars: Stars, homes: Homes) -> Bool {
  every galaxy, fate in fates {
    if fate.status == survives {
      is_center(fate.center_star, fate.center, galaxy, stars, homes)
    } else {
      fate.center_star == no_star
    }
  }
}

spec fn is_center(star: Int, center: Vector, galaxy: Int, stars: Stars, homes: Homes) -> Bool {
  0 <= star < stars.count
    and home_of(homes, star) == galaxy
    and identical(center, stars.body_for(star).position)
}

pub spec fn are_centered(profiles: [Profile], stars: Stars, homes: Homes) -> Bool {
  every each in profiles {
    is_center(each.fate.center_star, each.fate.center, each.number, stars, homes)
  }
}

// Each is centered on one of the stars that stripping has left, and on its nucleus if that's one.
spec fn are_in_remnants(profiles: [Profile], bound: [Body], nuclei: [Int]) -> Bool {
  every each in profiles {
    (star, nucleus) = (each.fate.center_star, nuclei.get(each.number) else no_star)
    has_star(bound, star) and (star == nucleus or not has_star(bound, nucleus))
  }
}

pub fn validate_nuclei(nuclei: [Int], homes: Homes, star_count: Int, galaxy_count: Size)
    fails Problem {
  proved require homes.covers(star_count)
  claim succeeds == are_nuclei(nuclei, homes, star_count, galaxy_count)
  claim never (fails :out_of_scratch)

  if nuclei.is_empty() { return }
  if nuclei.size < galaxy_count { fail :bad_layout }

  for galaxy, star in nuclei[..galaxy_count] {
    if star == no_star { continue }
    if not (0 <= star < star_count and homes.at(star) == galaxy) { fail :bad_settings }
  }
}

// The settings for the trees that a census builds after stripping. A loose star isn't in those, so
// only its distance opens their cubes. Up to an angle of 1, that opens any whose stars it's among.
pub fn narrowed(settings: Settings) -> Settings {
  Settings { ..settings, opening_angle: min(settings.opening_angle, 1.0) }
}

// Lists the galaxies that haven't dissolved, and returns how many those are. `bound` has the bodies
// that `strip_each` kept, and each plot has its own remnant's.
pub fn list_remnants(
  stars: Stars,
  homes: Homes,
  nuclei: [Int],
  settings: Settings,
  least_size: Int,
  edit bound: [Body],
  edit pulls: [Pull],
  edit cubes: [Cube],
  edit profiles: [Profile],
) -> Int fails Problem {
  proved require stars.has_all(bound) and pulls.size == bound.size
  proved require homes.covers(stars.count) and are_sorted(bound, homes)
  proved require every star in 0..stars.count { 0 <= homes.at(star) < profiles.size }
  proved require are_nuclei(nuclei, homes, stars.count, profiles.size)
  claim if succeeds {
    0 <= result <= profiles.size
      and stars.has_all(bound)
      and are_listed(profiles[..result], profiles.size, bound.size)
      and have_distinct_numbers(profiles[..result])
      and are_new(profiles[..result])
      and are_centered(profiles[..result], stars, homes)
  }

  claim if succeeds { are_in_remnants(profiles[..result], old bound, nuclei) }
  claim if cubes.size >= 2 * bound.size { never (fails :out_of_scratch) }

  var first = 0, listed = 0
  while first < bound.size {
    invariant 0 <= first <= bound.size and identical(bound[first..], (old bound)[first..])
    invariant if first < bound.size {
      next = home_of(homes, bound[first].star)
      listed <= next
        and (every profile in profiles[..listed] { profile.number < next })
        and every body in (old bound)[..first] { home_of(homes, body.star) < next }
    }

    (home, end) = (homes.at(bound[first].star), first + galaxy_size(homes, bound[first..]))
    if bound[first..end].count(body => body.mass > 0.0) >= least_size {
      profile = Profile.of(
        home,
        if nuclei.is_empty() { no_star } else { nuclei[home] },
        stars,
        settings,
        edit bound[first..end],
        edit pulls[first..end],
        edit cubes,
      )
      prove has_star((old bound)[first..end], profile.fate.center_star)
      profiles[listed] = Profile { ..profile, plot: Plot { first, end } }
      listed += 1
    }

    first = end
  }

  listed
}

spec fn are_added_up(
  survivors: [Profile],
  holder_numbers: [Int],
  stars: Stars,
  homes: Homes,
) -> Bool {
  every each in survivors {
    each.fate.is_survivors()
      and are_totals(each.fate.held, each.number, holder_numbers, stars, homes)
  }
}

// Adds each held star to its holder's totals.
pub fn add_up(stars: Stars, homes: Homes, ranks: [i32], edit survivors: [Profile]) fails Problem {
  proved require stars.is_readable() and homes.covers(stars.count) and ranks.size == stars.count
  proved require are_ranks(ranks, survivors.size)
  proved require have_distinct_numbers(survivors)
  proved require every survivor in survivors { survivor.is_new() and survivor.number >= 0 }
  spec holder_numbers = numbered(ranks, old survivors)
  claim every at, survivor in survivors {
    before = (old survivors)[at]
    survivor.number == before.number
      and survivor.fate.center_star == before.fate.center_star
      and identical(survivor.fate.center, before.fate.center)
  }

  claim if succeeds { are_added_up(survivors, holder_numbers, stars, homes) }
  claim never (fails :out_of_scratch)

  for star, rank in ranks {
    invariant are_added_up(survivors, holder_numbers[..star], stars, homes)

    if rank == no_rank { continue }

    (mass, is_foreign) = (stars.masses.at(star), homes.at(star) != survivors[rank].number)
    edit held = survivors[rank].fate.held
    held.star_count += 1
    held.mass += mass
    if is_foreign { held.foreign_mass += mass }
    if not held.is_finite() { fail :infinite_result(star) }
  }
}

spec fn are_written(profiles: [Profile], fates: [Fate]) -> Bool {
  (every each in profiles {
    0 <= each.number < fates.size and identical(fates[each.number], each.fate)
  })
    and every galaxy, fate in fates {
      identical(fate, Fate {}) or profiles.any(each => each.number == galaxy)
    }
}

// A galaxy that has no profile has dissolved.
pub fn write_fates(profiles: [Profile], edit fates: [Fate]) {
  proved require every profile in profiles { 0 <= profile.number < fates.size }
  proved require have_distinct_numbers(profiles)
  claim are_written(profiles, fates)

  fates.fill(Fate {})
  for profile in profiles { fates[profile.number] = profile.fate }
}

spec fn is_written(
  star: Int,
  memberships: [Membership],
  ranks: [i32],
  survivors: [Profile],
) -> Bool {
  0 <= star < min(memberships.size, ranks.size)
    and memberships[star].holder == numbered(ranks, survivors)[star]
    and is_on_its_side(memberships[star].energy, ranks[star], survivors.size)
}

// Writes what `capture_all` left for each body to its star.
pub fn write_memberships(
  survivors: [Profile],
  ranks: [i32],
  bodies: [Body],
  pulls: [Pull],
  edit memberships: [Membership],
) {
  proved require pulls.size == bodies.size and memberships.size == ranks.size
  proved require are_ranks(ranks, survivors.size)
  proved require are_weighed(bodies, pulls, ranks, survivors.size)
  proved require every star in 0..ranks.size { bodies.any(body => body.star == star) }
  claim every star in 0..ranks.size { is_written(star, memberships, ranks, survivors) }

  for at, body in bodies {
    invariant every done in bodies[..at] { is_written(done.star, memberships, ranks, survivors) }

    rank = ranks[body.star]
    memberships[body.star] = Membership {
      holder: if rank == no_rank { no_galaxy } else { survivors[rank].number },
      energy: pulls[at].energy(),
    }
  }
}

// Why the outputs agree with each other, once both are written. The first `count` profiles survive.
pub proof fn agree(
  memberships: [Membership],
  fates: [Fate],
  ranks: [i32],
  profiles: [Profile],
  count: Int,
  stars: Stars,
  homes: Homes,
) {
  require 0 <= count <= profiles.size, memberships.size == ranks.size

  spec survivors = profiles[..count]

  require are_ranks(ranks, count), have_merged(profiles[count..], survivors)
  require are_added_up(survivors, numbered(ranks, survivors), stars, homes)
  require are_written(profiles, fates), are_centered(survivors, stars, homes)
  require every star in 0..ranks.size { is_written(star, memberships, ranks, survivors) }

  claim are_memberships(memberships, fates) and are_fates(fates, memberships, stars, homes)
  claim are_centers(fates, stars, homes)
}
