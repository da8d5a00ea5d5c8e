// Decides which remnants have merged into others.

import sorted { sort_unstable }
import ./fate { Fate, merged }
import ./profile { Profile }

// Moves the survivors to the front, in the order of their numbers, and returns how many those are.
// Each of the others is told which one it has merged into.
pub fn merge(edit profiles: [Profile]) -> Int {
  claim 0 <= result <= profiles.size
  claim every profile in profiles {
    any before in old profiles {
      profile.number == before.number
        and profile.plot == before.plot
        and (profile.fate.held.star_count == 0 or identical(profile.fate, before.fate))
    }
  }

  sort_unstable(edit profiles, (a, b) => (-a.mass, a.number) < (-b.mass, b.number))

  var survivors = 0
  for at in 0..profiles.size {
    if profiles[..survivors].find_where(each => are_one(each, profiles[at])) is some(host) {
      profiles[at].fate = Fate { status: merged, merged_into: profiles[host].number }
    } else {
      profiles.swap(survivors, at)
      survivors += 1
    }
  }

  sort_unstable(edit profiles[..survivors], (a, b) => a.number < b.number)
  survivors
}

// Whether two remnants match, in both position and velocity.
fn are_one(a: Profile, b: Profile) -> Bool {
  a.fate.center.is_within(min(a.fate.radius, b.fate.radius), b.fate.center)
    and a.fate.velocity.is_within(min(a.spread, b.spread) / 2.0, b.fate.velocity)
}
