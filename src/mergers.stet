// Decides which remnants have merged into others.

import sorted { sort_unstable }
import ./fate { Fate, merged }
import ./profile { Profile, are_new, have_distinct_numbers }

pub spec fn have_merged(others: [Profile], survivors: [Profile]) -> Bool {
  every other in others {
    other.fate.is_merger() and survivors.any(each => each.number == other.fate.merged_into)
  }
}

spec fn are_among(profiles: [Profile], others: [Profile]) -> Bool {
  every profile in profiles {
    any other in others { identical(profile, other) }
  }
}

// Moves the survivors to the front, in the order of their numbers, and returns how many those are.
// Each of the others is told which one it has merged into.
pub fn merge(edit profiles: [Profile]) -> Int {
  proved require are_new(profiles) and have_distinct_numbers(profiles)
  claim 0 <= result <= profiles.size and have_distinct_numbers(profiles)
  claim are_new(profiles[..result]) and have_merged(profiles[result..], profiles[..result])
  claim every profile in profiles {
    any before in old profiles {
      profile.number == before.number and profile.plot == before.plot
    }
  }

  claim are_among(profiles[..result], old profiles)

  sort_unstable(edit profiles, (a, b) => (-a.mass, a.number) < (-b.mass, b.number))

  var survivors = 0
  for at in 0..profiles.size {
    invariant 0 <= survivors <= at and have_merged(profiles[survivors..at], profiles[..survivors])
    invariant are_among(profiles[..survivors], old profiles)
      and are_among(profiles[at..], old profiles)

    if profiles[..survivors].find_where(each => are_one(each, profiles[at])) is some(host) {
      profiles[at].fate = Fate { status: merged, merged_into: profiles[host].number }
    } else {
      profiles.swap(survivors, at)
      survivors += 1
    }
  }

  spec hosts = profiles[..survivors]
  sort_unstable(edit profiles[..survivors], (a, b) => a.number < b.number)
  proof stay_among(hosts, profiles[..survivors], old profiles)
  survivors
}

proof fn stay_among(before: [Profile], survivors: [Profile], all: [Profile]) {
  require are_among(before, all), is_permutation(survivors, before)
  claim are_among(survivors, all)
}

// Whether two remnants match, in both position and velocity.
fn are_one(a: Profile, b: Profile) -> Bool {
  a.fate.center.is_within(min(a.fate.radius, b.fate.radius), b.fate.center)
    and a.fate.velocity.is_within(min(a.spread, b.spread) / 2.0, b.fate.velocity)
}
