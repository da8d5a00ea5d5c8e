// Finds the pull on each of a run of bodies, by walking the tree on every core.

import ./batch { Batch, shares_for }
import ./body { Body }
import ./group { Sums }
import ./places { Places, lanes }
import ./problem { Problem }
import ./pull { Pull }
import ./rules {
  added, adds_in_turn, each_alone, gives_pull_on, is_pull_on, no_pull, stays_fair_alone, with_mass,
}
import ./settings { Settings }
import ./team { Team }
import ./tree { Cube, is_tree_of }
import ./window { Window }

// These are the pulls on the bodies from `first` on.
pub spec fn are_pulls(pulls: [Pull], first: Int, bodies: [Body], settings: Settings) -> Bool {
  every at, pull in pulls { is_pull_on(pull, first + at, bodies, settings) }
}

// Sets pulls[i] to what all the other bodies do to bodies[i].
pub fn walk_tree(bodies: [Body], edit pulls: [Pull], cubes: [Cube], settings: Settings)
    fails Problem {
  require pulls.size == bodies.size
  proved require is_tree_of(cubes, bodies)
  claim are_pulls(pulls, 0, bodies, settings)
  claim never (fails :out_of_scratch)
  claim if succeeds {
    every pull in pulls { pull.is_finite() }
  }

  walk_from(Window.whole(bodies), edit pulls, cubes, settings)
}

// Sets pulls[i] to what all the other bodies do to body window.first + i.
pub fn walk_from(window: Window, edit pulls: [Pull], cubes: [Cube], settings: Settings)
    fails Problem {
  require window.first % lanes == 0, window.first + pulls.size <= window.scratch.size
  proved require is_tree_of(cubes, window.bodies)
  claim are_pulls(pulls, window.first, window.bodies, settings)
  claim never (fails :out_of_scratch)
  claim if succeeds {
    every pull in pulls { pull.is_finite() }
  }

  (first, bodies) = (window.first, window.scratch)
  if 0 < bodies.size <= lanes and first == 0 {
    // One group opens every cube, and setting up a team would take longer than the sums.
    pull_on_lone_group(bodies, edit pulls, settings)
  } else {
    pulls.parallel_chunks(lanes * lanes, (start, edit chunk) => {
      invariant every at in 0..min(start, pulls.size) {
        is_pull_on(pulls[at], first + at, window.bodies, settings)
      }

      pull_on_team(first + start, window, edit chunk, cubes, settings)
    })
  }

  for at, pull in pulls {
    if not pull.is_finite() { fail :infinite_result(bodies[first + at].star) }
  }
}

inline fn pull_on_lone_group(bodies: [Body], edit pulls: [Pull], settings: Settings) {
  require 0 < bodies.size <= lanes, pulls.size <= bodies.size
  claim are_pulls(pulls, 0, bodies, settings)

  sums = Sums.of_lone_group(bodies, settings.softening * settings.softening)
  proof stays_fair_alone([], 0, bodies.size, bodies, 0, lanes)
  for at in 0..pulls.size {
    pulls[at] = sums.at(at).times(settings.gravitational_constant)
    proof gives_pull_on(each_alone(bodies, 0, bodies.size), at, bodies, 0, lanes, settings)
  }
}

fn pull_on_team(
  first: Size,
  window: Window,
  edit pulls: [Pull],
  cubes: [Cube],
  settings: Settings,
) {
  spec bodies = window.bodies
  proved require 0 < pulls.size <= lanes * lanes
    and window.first <= first <= bodies.size - pulls.size
  proved require is_tree_of(cubes, bodies)
  claim are_pulls(pulls, first, bodies, settings)

  var team = Team(), batch = Batch(), sums = [Sums {}; lanes]
  for group in 0..pulls.size.ceil_div(lanes) {
    invariant team.size == group and team.is_of(bodies) and team.is_at_start()
    invariant every k in 0..group { team.firsts[k] == first + k * lanes }

    team.add_group(window, first + group * lanes)
  }

  softening_squared = settings.softening * settings.softening
  while not team.is_finished {
    // Each group's shares so far are fair, and its sums have just those.
    invariant team.has_given(batch.pushed, bodies, cubes)
    invariant every k in 0..team.size {
      sums[k].has_added(
        Sums {},
        with_mass(shares_for(k, batch.pushed)),
        first + k * lanes,
        team.members[k],
        softening_squared,
      )
    }

    decreases (team.remaining(cubes, bodies.size), cubes.size - team.at)

    team.next_batch(window, cubes, edit batch)
    for group in 0..team.size {
      invariant every k in 0..team.size {
        sums[k].has_added(
          Sums {},
          with_mass(shares_for(k, if k < group { batch.pushed } else { batch.cleared })),
          first + k * lanes,
          team.members[k],
          softening_squared,
        )
      }

      spec before = sums[group]
      sums[group].add_batch(
        batch,
        group,
        first + group * lanes,
        team.members[group],
        softening_squared,
      )
      proof adds_batch(
        sums[group],
        before,
        batch,
        group,
        first + group * lanes,
        team.members[group],
        softening_squared,
      )
    }
  }

  for at in 0..pulls.size {
    invariant are_pulls(pulls[..at], first, bodies, settings)

    pulls[at] = sums[at / lanes].at(at % lanes).times(settings.gravitational_constant)
    spec (shares, start) = (shares_for(at / lanes, batch.pushed), first + at / lanes * lanes)
    proof gives_pull_on(shares, first + at, bodies, start, start + lanes, settings)
  }
}

proof fn adds_batch(
  sums: Sums,
  before: Sums,
  batch: Batch,
  group: Int,
  first: Int,
  members: Places,
  softening_squared: F64,
) {
  require 0 <= group < lanes

  spec (earlier, later) =
    (with_mass(shares_for(group, batch.cleared)), batch.before(batch.size, group))

  require before.has_added(Sums {}, earlier, first, members, softening_squared)
  require sums.has_added(before, later, first, members, softening_squared)

  claim sums.has_added(
    Sums {},
    with_mass(shares_for(group, batch.pushed)),
    first,
    members,
    softening_squared,
  )

  prove every lane in 0..lanes {
    identical(
      sums.at(lane),
      added(no_pull, earlier + later, members.at(lane), first + lane, softening_squared),
    )
  } by {
    adds_in_turn(no_pull, earlier, later, members.at(lane), first + lane, softening_squared)
  }
}
