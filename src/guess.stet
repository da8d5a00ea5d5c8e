// Guesses where a galaxy's core is and how it moves, from which stars are close and move alike.

import random
import ./body { Body, partition }
import ./candidates { best_candidate, samples_per_mass, weight_of }
import ./center { Center }
import ./problem { Problem }
import ./pull { Pull }
import ./settings { Settings }
import ./stars { Stars }
import ./tree { Cube, is_tree, no_cube }
import ./vector { zero }

// Finds the star that would hold the most of its neighbors' mass, if it had this mass itself.
//
// It looks at a sample, which is sparser for a larger mass. That keeps a tight but light clump from
// standing out, and lets a star's neighbors span a whole core.
pub fn guess_core(
  stars: Stars,
  settings: Settings,
  mass: F64,
  edit bodies: [Body],
  edit pulls: [Pull],
  edit cubes: [Cube],
) -> Center fails Problem {
  proved require stars.has_all(bodies) and pulls.size == bodies.size
  claim is_permutation(bodies, old bodies)
  claim if cubes.size >= 2 * bodies.size { never (fails :out_of_scratch) }

  size = bodies.size
  count = partition(edit bodies, 0, size, body => is_sampled(body, mass))

  // A sparser sample can afford more neighbors, and their number goes as 1 / angle^3.
  angle = 0.7 * (F64(count) / F64(size)).cbrt()
  used = tree.build(edit bodies[..count], edit cubes, angle)

  best = best_candidate(stars, settings, mass, bodies[..count], edit pulls[..count], cubes[..used])
    else return Center {}
  companions(stars, settings, mass, best, bodies[..count], cubes[..used])
}

// The seed is the star's index, so that every call draws the same sample.
pub fn is_sampled(body: Body, mass: F64) -> Bool {
  var rng = random.new(body.star)
  rng.chance(samples_per_mass * body.mass / mass)
}

// Sums up the neighbors that sample[candidate] would hold if it had `sought_mass`. Its neighbors
// are the bodies of each leaf that a walk reaches.
fn companions(
  stars: Stars,
  settings: Settings,
  sought_mass: F64,
  candidate: Int,
  sample: [Body],
  cubes: [Cube],
) -> Center {
  proved require stars.has_all(sample)
    and is_tree(cubes, sample.size)
    and 0 <= candidate < sample.size

  (position, velocity) = (sample[candidate].position, stars.velocities.at(sample[candidate].star))
  probe = Center { position, velocity, mass: sought_mass }
  var mass = 0.0, momentum = zero, at = 0
  loop {
    decreases (sample.size - cubes[at].first, cubes.size - at)

    cube = cubes[at]
    if cube.child == no_cube {
      for body in sample[cube.first..cube.end] {
        if not probe.would_hold(stars, settings, body) { continue }

        weight = weight_of(body, sought_mass)
        mass += weight
        momentum = momentum.plus(stars.velocities.at(body.star).minus(velocity).times(weight))
      }

      at = cube.next
    } else {
      is_near = cube.point.position.minus(position).length_squared() < cube.point.reach_squared
      at = if is_near or cube.first <= candidate < cube.end { cube.child } else { cube.next }
    }

    if at == no_cube { break }
  }

  Center { position, velocity: velocity.plus(momentum.divided_by(mass)), mass }
}
