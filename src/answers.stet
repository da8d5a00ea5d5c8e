// Works out what `accelerate` returns, and then writes its outputs.
//
// The answers have to wait in scratch space until all of them are known to be finite. Each one
// waits in its own body, so only a few of the pulls are ever touched.

import parallel
import ./body { Body, have_distinct_stars, have_same_stars, max_bodies }
import ./energy { Energy, kinetic_energy }
import ./problem { Problem }
import ./places { lanes }
import ./pull { Pull }
import ./rules { are_answers, is_pull_on }
import ./settings { Settings }
import ./stars { Stars, stars_per_task }
import ./tree { Cube, is_tree_of }
import ./vector { Vector }
import ./walk { walk_from }
import ./window { Window, is_intact }

// The pulls on this many bodies are found at a time.
const window_size = 1 << 17

// How many threads write the outputs. Each has to look through all of the bodies.
const writers = 4

// A writer starts to load the outputs for this many bodies, and then writes them.
const block_size = 256

fn answered(star: Int, pull: Pull) -> Body {
  Body { position: pull.acceleration, mass: pull.potential, star }
}

fn answer_of(body: Body) -> Pull { Pull { acceleration: body.position, potential: body.mass } }

// It holds the finite pull on sorted[at], whose kinetic energy is finite too.
pub spec fn is_answered(
  body: Body,
  at: Int,
  sorted: [Body],
  stars: Stars,
  settings: Settings,
) -> Bool {
  is_pull_on(answer_of(body), at, sorted, settings)
    and answer_of(body).is_finite()
    and stars.kinetic_for(body.star).is_finite()
}

// Replaces each body with its answer, and returns the system's energy. It fails unless that and
// every star's own answers are finite.
pub fn find(
  stars: Stars,
  settings: Settings,
  edit bodies: [Body],
  edit pulls: [Pull],
  cubes: [Cube],
  window: Size = window_size,
) -> Energy fails Problem {
  require pulls.size == bodies.size, window > 0, window % lanes == 0
  spec sorted = old bodies
  proved require stars.has_all(bodies) and is_tree_of(cubes, bodies)
  claim if succeeds {
    have_same_stars(bodies, sorted)
      and every at, body in bodies { is_answered(body, at, sorted, stars, settings) }
  }

  claim if succeeds { result.is_finite() }
  claim never (fails :out_of_scratch)

  var total = Energy { kinetic: 0.0, potential: 0.0 }, overflowing: Int? = none
  var first = 0
  while first < bodies.size {
    invariant is_intact(bodies, sorted, first) and have_same_stars(bodies, sorted)
    invariant overflowing is not none
      or (total.is_finite()
        and every at in 0..first { is_answered(bodies[at], at, sorted, stars, settings) })

    end = min(first + window, bodies.size)
    walk_from(
      Window(stars, bodies, first, proof_only(sorted)),
      edit pulls[..end - first],
      cubes,
      settings,
    )
    fetch_velocities(stars, edit bodies[first..end])
    for at in first..end {
      invariant every k in at..end { has_velocity(bodies[k], stars) }
      invariant overflowing is not none
        or (total.is_finite()
          and every k in 0..at { is_answered(bodies[k], k, sorted, stars, settings) })

      Body { position: velocity, mass, star } = bodies[at]
      own = Energy.of_star(velocity, pulls[at - first])
      total.kinetic += mass * own.kinetic
      total.potential += mass * own.potential / 2.0  // Each pair is met from both ends.
      if not (own.is_finite() and total.is_finite()) { overflowing = overflowing else star }
      bodies[at] = answered(star, pulls[at - first])
    }

    first = end
  }

  // A star with an infinite pull is named ahead of this one, even if it's in a later window.
  if overflowing is some(star) { fail :infinite_result(star) }
  total
}

spec fn has_velocity(body: Body, stars: Stars) -> Bool {
  identical(body.position, stars.velocities.vector_for(body.star))
}

// Replaces each body's position with its velocity.
fn fetch_velocities(stars: Stars, edit bodies: [Body]) {
  proved require stars.knows_all(bodies)
  claim have_same_stars(bodies, old bodies) and every body in bodies { has_velocity(body, stars) }

  bodies.parallel_chunks(stars_per_task, (_, edit chunk) => {
    for at in 0..chunk.size {
      stars.prefetch_velocity(chunk, at)
      chunk[at].position = stars.velocities.at(chunk[at].star)
    }
  })
}

// The outputs are those of the stars from `first` on, and `count` of them have their bodies'
// answers.
pub spec fn are_written(
  bodies: [Body],
  first: Int,
  accelerations: [Vector],
  energies: [Energy],
  count: Int,
) -> Bool {
  accelerations.size == energies.size and every body in bodies {
    output = body.star - first
    if 0 <= output < min(count, energies.size) {
      identical(answer_of(body), Pull {
        acceleration: accelerations[output],
        potential: energies[output].potential,
      })
    }
  }
}

// Writes what `find` left in each body to its star. Each thread has its own range of the stars.
pub fn write(stars: Stars, bodies: [Body], edit accelerations: [Vector], edit energies: [Energy]) {
  require accelerations.size == bodies.size, energies.size == bodies.size
  proved require stars.knows_all(bodies)
    and stars.count == bodies.size
    and have_distinct_stars(bodies)
  claim are_written(bodies, 0, accelerations, energies, energies.size)
  claim every star in 0..stars.count { identical(energies[star].kinetic, stars.kinetic_for(star)) }

  size = max(stars_per_task, bodies.size.ceil_div(writers))
  parallel.each_index(bodies.size.ceil_div(size), part => {
    write_range(
      stars,
      bodies,
      part * size,
      edit accelerations.chunk_up_to(part, size),
      edit energies.chunk_up_to(part, size),
    )
  })
}

// The outputs are those of the stars from `first` on.
fn write_range(
  stars: Stars,
  bodies: [Body],
  first: Size,
  edit accelerations: [Vector],
  edit energies: [Energy],
) {
  require accelerations.size == energies.size
  proved require stars.is_readable() and first + energies.size <= stars.count
  proved require have_distinct_stars(bodies)
  claim are_written(bodies, first, accelerations, energies, energies.size)
  claim every at, energy in energies { identical(energy.kinetic, stars.kinetic_for(first + at)) }

  var picked = [0; block_size], block = 0
  while block < bodies.size {
    end = min(block + block_size, bodies.size)
    count = pick(bodies, block, end, first, first + energies.size, edit picked)
    for at in picked[..count] {
      accelerations.prefetch(bodies[at].star - first)
      energies.prefetch(bodies[at].star - first)
    }

    for turn, at in picked[..count] {
      invariant every k in 0..end {
        if k < block or picked[..turn].has(k) {
          are_written([bodies[k]], first, accelerations, energies, energies.size)
        }
      }

      (output, answer) = (bodies[at].star - first, answer_of(bodies[at]))
      (accelerations[output], energies[output].potential) = (answer.acceleration, answer.potential)
    }

    block = end
  }

  for at in 0..energies.size {
    energies[at].kinetic = kinetic_energy(stars.velocities.at(first + at))
  }
}

// Lists those of bodies[first..end] whose stars are in low..high, and returns how many.
inline fn pick(
  bodies: [Body],
  first: Int,
  end: Int,
  low: Int,
  high: Int,
  edit picked: [Int; block_size],
) -> Int {
  require 0 <= first <= end <= min(first + block_size, bodies.size)
  claim 0 <= result <= block_size
  claim every at in picked[..result] { first <= at < end and low <= bodies[at].star < high }
  claim every at in first..end {
    if low <= bodies[at].star < high { picked[..result].has(at) }
  }

  var count = 0
  for at in first..end {
    picked[count] = at
    count += Int((bodies[at].star >= low) & (bodies[at].star < high))
  }

  count
}

pub proof fn are_all_written(
  bodies: [Body],
  sorted: [Body],
  accelerations: [Vector],
  energies: [Energy],
  stars: Stars,
  settings: Settings,
) {
  spec count = stars.count

  require stars.is_readable(), count <= min(max_bodies, min(accelerations.size, energies.size))
  require is_permutation(sorted, stars.bodies()), have_same_stars(bodies, sorted)
  require every at, body in bodies { is_answered(body, at, sorted, stars, settings) }
  require are_written(bodies, 0, accelerations[..count], energies[..count], count)
  require every star in 0..count { identical(energies[star].kinetic, stars.kinetic_for(star)) }

  claim are_answers(accelerations, energies, stars, settings)
  claim every star in 0..count {
    accelerations[star].is_finite() and energies[star].is_finite()
  }
}
