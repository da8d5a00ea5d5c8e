// The census's rounds, in which the survivors capture loose stars.
//
// The bodies are kept in three runs: the pulling stars, those that were captured too far out to
// pull, and the loose ones. `holders` has the rank of each star's holder, or `no_galaxy`.

import ./body { Body, partition }
import ./energy { kinetic_energy }
import ./fate { no_galaxy }
import ./forest { Forest, Verdict, plant }
import ./group { Pull }
import ./places { Places, lanes }
import ./problem { Problem }
import ./profile { Plot, Profile }
import ./settings { Settings }
import ./stars { Stars }
import ./tree { Cube }
import ./vector { Vector }
import ./walk { walk_tree }

// A captured star pulls if it's within this many radii of its captor's center.
const pulling_radii = 5.0

// Has each survivor hold its remnant, which is its plot of `bound`. Every other star is loose.
pub fn hold_remnants(survivors: [Profile], bound: [Body], edit holders: [i32]) {
  holders.fill(no_galaxy)
  for rank, survivor in survivors {
    for body in bound[survivor.plot.first..survivor.plot.end] { holders[body.star] = i32(rank) }
  }
}

// Goes on until a round captures nothing. Each body's energy is then left in its pull's potential.
pub fn capture_all(
  stars: Stars,
  settings: Settings,
  edit holders: [i32],
  edit survivors: [Profile],
  edit bodies: [Body],
  edit pulls: [Pull],
  edit cubes: [Cube],
) fails Problem {
  proved require stars.has_all(bodies) and pulls.size == bodies.size and holders.size == stars.count

  var held = partition(edit bodies, 0, bodies.size, body => holders[body.star] != no_galaxy)
  var pulling = held
  loop {
    // This tree only brings neighbors together, so that they can walk as groups.
    _ = tree.build(edit bodies[held..], edit cubes, settings.opening_angle)
    plant(stars, settings, holders, edit survivors, edit bodies[..pulling], edit cubes)
    forest = Forest { survivors, bodies: bodies[..pulling], cubes, settings }
    if not judge_loose(forest, stars, bodies[held..], edit pulls[held..], edit holders) {
      weigh_pulling(forest, stars, edit pulls[..pulling])
      weigh_far(forest, stars, holders, bodies[pulling..held], edit pulls[pulling..held])
      return finish_held(bodies[..held], edit pulls[..held])
    }

    held = partition(edit bodies, held, bodies.size, body => holders[body.star] != no_galaxy)
    pulling = partition(edit bodies, pulling, held, body => {
      captor = survivors[holders[body.star]].fate
      body.position.is_within(pulling_radii * captor.radius, captor.center)
    })
  }
}

// One round. Returns whether it captured any of the bodies.
fn judge_loose(
  forest: Forest,
  stars: Stars,
  loose: [Body],
  edit pulls: [Pull],
  edit holders: [i32],
) -> Bool fails Problem {
  proved require stars.has_all(loose) and pulls.size == loose.size and holders.size == stars.count

  // The holders are in the stars' order, so each verdict waits in its body's pull.
  pulls.parallel_chunks(lanes, (first, edit group) => {
    var velocities = Places {}
    for lane in 0..group.size {
      velocities.set(lane, stars.velocities.at(loose[first + lane].star))
    }

    verdicts = forest.judge(Places.of(loose, first), velocities)
    for lane in 0..group.size {
      Verdict { captor, energy } = verdicts[lane]
      group[lane] = Pull { acceleration: Vector(F64(captor), 0.0, 0.0), potential: energy }
    }
  })

  var has_captured = false
  for at, body in loose {
    if not pulls[at].potential.is_finite() { fail :infinite_result(body.star) }

    captor = captor_in(pulls[at])
    holders[body.star] = captor
    has_captured = has_captured or captor != no_galaxy
  }

  has_captured
}

// A double holds any rank exactly.
fn captor_in(pull: Pull) -> i32 {
  i32(pull.acceleration.x.to_int_clamped(no_galaxy, i32.max_value()))
}

// Finds each pulling star's energy toward its holder.
fn weigh_pulling(forest: Forest, stars: Stars, edit pulls: [Pull]) fails Problem {
  proved require stars.has_all(forest.bodies) and pulls.size == forest.bodies.size

  for survivor in forest.survivors {
    Plot { first, end, first_cube, end_cube } = survivor.plot
    (bodies, cubes) = (forest.bodies[first..end], forest.cubes[first_cube..end_cube])
    walk_tree(bodies, edit pulls[first..end], cubes, forest.settings)
    for at, body in bodies {
      stars.prefetch_velocity(bodies, at)
      velocity = stars.velocities.at(body.star).minus(survivor.fate.velocity)
      pulls[first + at].potential += kinetic_energy(velocity)
    }
  }
}

// The same, for the held stars that don't pull.
fn weigh_far(forest: Forest, stars: Stars, holders: [i32], far: [Body], edit pulls: [Pull]) {
  proved require stars.has_all(far) and pulls.size == far.size and holders.size == stars.count

  pulls.parallel_chunks(lanes, (first, edit group) => {
    // Neighbors mostly have one holder, and then they share a walk.
    var depths = [0.0; lanes], walked = no_galaxy
    for lane in 0..group.size {
      star = far[first + lane].star
      holder = forest.survivors[holders[star]]
      if holders[star] != walked {
        (depths, walked) = (forest.depths(holder, Places.of(far, first)), holders[star])
      }

      velocity = stars.velocities.at(star).minus(holder.fate.velocity)
      group[lane].potential = kinetic_energy(velocity) - depths[lane]
    }
  })
}

// Each of these was found to be held by an earlier tree, of no more stars than the last one has. So
// an energy above 0 is within the trees' error of 0.
fn finish_held(held: [Body], edit pulls: [Pull]) fails Problem {
  proved require pulls.size == held.size

  for at, body in held {
    energy = pulls[at].potential
    if not energy.is_finite() { fail :infinite_result(body.star) }
    if energy > 0.0 { pulls[at].potential = 0.0 }
  }
}
