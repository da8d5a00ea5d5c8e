// Finds the pull on each of a run of bodies, by walking the tree on every core.

import ./batch { Batch }
import ./body { Body }
import ./group { Pull, Sums }
import ./places { lanes }
import ./problem { Problem }
import ./settings { Settings }
import ./team { Team }
import ./tree { Cube }
import ./window { Window }

// Sets pulls[i] to what all the other bodies do to bodies[i].
pub fn walk_tree(bodies: [Body], edit pulls: [Pull], cubes: [Cube], settings: Settings)
    fails Problem {
  require pulls.size == bodies.size
  claim if succeeds {
    every pull in pulls { pull.is_finite() }
  }

  walk_from(Window.whole(bodies), edit pulls, cubes, settings)
}

// Sets pulls[i] to what all the other bodies do to body window.first + i.
pub fn walk_from(window: Window, edit pulls: [Pull], cubes: [Cube], settings: Settings)
    fails Problem {
  require window.first % lanes == 0, window.first + pulls.size <= window.scratch.size
  claim never (fails :out_of_scratch)
  claim if succeeds {
    every pull in pulls { pull.is_finite() }
  }

  (first, bodies) = (window.first, window.scratch)
  if 0 < bodies.size <= lanes and first == 0 {
    // One group opens every cube, and setting up a team would take longer than the sums.
    sums = Sums.of_lone_group(bodies, settings.softening * settings.softening)
    for at in 0..pulls.size {
      pulls[at] = sums.at(at).times(settings.gravitational_constant)
    }
  } else {
    pulls.parallel_chunks(lanes * lanes, (start, edit chunk) => {
      pull_on_team(first + start, window, edit chunk, cubes, settings)
    })
  }

  for at, pull in pulls {
    if not pull.is_finite() { fail :infinite_result(bodies[first + at].star) }
  }
}

fn pull_on_team(
  first: Size,
  window: Window,
  edit pulls: [Pull],
  cubes: [Cube],
  settings: Settings,
) {
  var team = Team(), batch = Batch(), sums = [Sums {}; lanes]
  for at in 0..pulls.size by lanes { team.add_group(window, first + at) }

  softening_squared = settings.softening * settings.softening
  while team.next_batch(window, cubes, edit batch) {
    for group in 0..team.size {
      sums[group].add_batch(
        batch,
        group,
        first + group * lanes,
        team.members[group],
        softening_squared,
      )
    }
  }

  for at in 0..pulls.size {
    pulls[at] = sums[at / lanes].at(at % lanes).times(settings.gravitational_constant)
  }
}
