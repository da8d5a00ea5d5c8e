// Finds the pull on every body, by building the tree and walking it on every core.

import ./body { Body }
import ./group { Pull, Sums }
import ./places { lanes }
import ./team { Batch, Team }
import ./problem { Problem }
import ./settings { Settings }
import ./tree { Cube }

// Reorders the bodies, and sets pulls[i] to what all the others do to bodies[i].
pub fn find_pulls(edit bodies: [Body], edit pulls: [Pull], edit cubes: [Cube], settings: Settings)
    fails Problem {
  require pulls.size == bodies.size
  claim is_permutation(bodies, old bodies)
  claim if succeeds {
    every pull in pulls { pull.is_finite() }
  }

  used = tree.build(edit bodies, edit cubes, settings.opening_angle)
  walk_tree(bodies, edit pulls, cubes[..used], settings)
}

// Sets the pulls from a tree that's already built.
pub fn walk_tree(bodies: [Body], edit pulls: [Pull], cubes: [Cube], settings: Settings)
    fails Problem {
  require pulls.size == bodies.size
  claim if succeeds {
    every pull in pulls { pull.is_finite() }
  }

  pulls.parallel_chunks(lanes * lanes, (first, edit chunk) => {
    pull_on_team(bodies, cubes, settings, first, edit chunk)
  })

  for at, pull in pulls {
    if not pull.is_finite() { fail :infinite_result(bodies[at].star) }
  }
}

fn pull_on_team(bodies: [Body], cubes: [Cube], settings: Settings, first: Int, edit pulls: [Pull]) {
  var team = Team(), batch = Batch(), sums = [Sums {}; lanes]
  for at in 0..pulls.size by lanes { team.add_group(bodies, first + at) }

  softening_squared = settings.softening * settings.softening
  while team.next_batch(bodies, cubes, edit batch) {
    for group in 0..team.size {
      sums[group].add_batch(
        batch,
        u16(1) << group,
        first + group * lanes,
        team.members[group],
        softening_squared,
      )
    }
  }

  for at in 0..pulls.size {
    pulls[at] = sums[at / lanes].at(at % lanes).times(settings.gravitational_constant)
  }
}
