// The Barnes-Hut walk, which decides which cubes each group of bodies opens.

import ./body { Body }
import ./group { Group, Pull, lanes }
import ./problem { Problem }
import ./settings { Settings }
import ./tree { Cube, is_tree, no_cube }

// Reorders the bodies, and sets pulls[i] to what all the others do to bodies[i].
pub fn find_pulls(edit bodies: [Body], edit pulls: [Pull], edit cubes: [Cube], settings: Settings)
    fails Problem {
  require pulls.size == bodies.size
  claim is_permutation(bodies, old bodies)
  claim if succeeds {
    every pull in pulls { pull.is_finite() }
  }

  used = tree.build(edit bodies, edit cubes, settings.opening_angle)
  pulls.parallel_chunks(lanes, (first, edit chunk) => {
    pull_on_group(bodies, cubes[..used], settings, first, edit chunk)
  })

  for at, pull in pulls {
    if not pull.is_finite() { fail :infinite_result(bodies[at].star) }
  }
}

simd fn pull_on_group(
  bodies: [Body],
  cubes: [Cube],
  settings: Settings,
  first: Int,
  edit pulls: [Pull],
) {
  require 1 <= pulls.size <= lanes, 0 <= first <= bodies.size - pulls.size
  proved require is_tree(cubes, bodies.size)

  var group = Group(bodies, first, first + pulls.size, settings.softening)
  walk(edit group, bodies, cubes)
  for lane in 0..pulls.size {
    pulls[lane] = group.sums(lane).times(settings.gravitational_constant)
  }
}

// A cube is opened for the whole group if any one member needs that.
inline fn walk(edit group: Group, bodies: [Body], cubes: [Cube]) {
  proved require is_tree(cubes, bodies.size) and group.sources == []

  // Every body is added exactly once, alone or as part of one cube.
  claim group.sources == range_list(0, bodies.size)

  var at = 0
  loop {
    invariant group.sources == range_list(0, cubes[at].first)
    decreases (bodies.size - cubes[at].first, cubes.size - at)

    cube = cubes[at]
    if not group.has_member_in(cube) and group.is_far_from(cube) {
      group.add_cube(cube)
      at = cube.next
    } else if cube.child != no_cube {
      at = cube.child
    } else {
      for inside in cube.first..cube.end { group.add_body(bodies, inside) }
      at = cube.next
    }

    if at == no_cube { return }
  }
}
