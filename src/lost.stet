// Checks that the stars which stripping has dropped really are lost.
//
// Stripping judges each star by the mean velocity of those that are left at the time. While lost
// stars still drag that mean, it can drop stars that aren't escaping at all.

import ./body { Body }
import ./energy { bare_depth_of, kinetic_energy }
import ./parts { any_part, part_size_for }
import ./places { is_within_reach }
import ./remnant { Remnant }
import ./settings { Settings }
import ./stars { Stars }
import ./tree { Cube, has_tree, is_linked, no_cube }
import ./vector { Vector }

// A star is clearly held if it has under this share of the kinetic energy that it needs to escape.
pub const clear_share = 0.9

// A cube needn't be opened if, even at no distance, it would give under this share of the depth
// that a star needs. That spares most of the walk for a fast star.
const faint_share = 0.1

// Whether the bodies that remain clearly hold any that was dropped. `cubes` has their tree.
pub fn holds_any(
  stars: Stars,
  settings: Settings,
  held: [Body],
  cubes: [Cube],
  dropped: [Body],
) -> Bool {
  proved require stars.has_all(held) and stars.has_all(dropped) and has_tree(cubes, held.size)

  if held.is_empty() or dropped.is_empty() { return false }

  frame = Remnant.of(stars, held).velocity
  size = part_size_for(dropped.size)
  any_part(dropped.size.ceil_div(size), part => {
    dropped.chunk_up_to(part, size).any(body => {
      kinetic = kinetic_energy(stars.velocities.at(body.star).minus(frame))
      kinetic < clear_share * depth_at(body.position, kinetic, held, cubes, settings)
    })
  })
}

// Minus the bodies' potential at a place. It's rough if it's far below the `needed` depth.
fn depth_at(place: Vector, needed: F64, bodies: [Body], cubes: [Cube], settings: Settings) -> F64 {
  proved require not bodies.is_empty() and has_tree(cubes, bodies.size)

  // The links never lead past the tree's own cubes.
  spec used =
    range_list(0, cubes.size + 1).first_where(n => is_linked(cubes[..n], bodies.size)) else 0

  faint = faint_share * needed / settings.gravitational_constant * settings.softening
  var bare_depth = 0.0, at = 0
  loop {
    invariant 0 <= at < used
    decreases (bodies.size - cubes[at].first, cubes.size - at)

    cube = cubes[at]
    at = cube.next
    if cube.point.mass < faint or not is_within_reach(place, cube.point) {
      bare_depth += bare_depth_of(cube.point.mass, cube.point.position.minus(place), settings)
    } else if cube.child != no_cube {
      at = cube.child
    } else {
      for body in bodies[cube.first..cube.end] {
        bare_depth += bare_depth_of(body.mass, body.position.minus(place), settings)
      }
    }

    if at == no_cube { return settings.gravitational_constant * bare_depth }
  }
}
