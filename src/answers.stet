// Works out what `accelerate` returns, and then writes its outputs.
//
// The answers have to wait in scratch space until all of them are known to be finite. Each one
// waits in its own body, so only a few of the pulls are ever touched.

import parallel
import ./body { Body }
import ./energy { Energy, kinetic_energy }
import ./group { Pull }
import ./problem { Problem }
import ./settings { Settings }
import ./stars { Stars, stars_per_task }
import ./tree { Cube }
import ./vector { Vector }
import ./walk { walk_from }
import ./window { Window }

// The pulls on this many bodies are found at a time.
const window_size = 1 << 17

// How many threads write the outputs. Each has to look through all of the bodies.
const writers = 4

// A writer starts to load the outputs for this many bodies, and then writes them.
const block_size = 256

fn answered(star: Int, pull: Pull) -> Body {
  Body { position: pull.acceleration, mass: pull.potential, star }
}

fn answer_of(body: Body) -> Pull { Pull { acceleration: body.position, potential: body.mass } }

// Replaces each body with its answer, and returns the system's energy. It fails unless that and
// every star's own answers are finite.
pub fn find(
  stars: Stars,
  settings: Settings,
  edit bodies: [Body],
  edit pulls: [Pull],
  cubes: [Cube],
  window: Size = window_size,
) -> Energy fails Problem {
  require pulls.size == bodies.size, window > 0
  claim if succeeds { result.is_finite() }
  claim never (fails :out_of_scratch)

  var total = Energy { kinetic: 0.0, potential: 0.0 }, overflowing: Int? = none
  for first in 0..bodies.size by window {
    end = min(first + window, bodies.size)
    walk_from(
      Window(stars, bodies, first, proof_only(old bodies)),
      edit pulls[..end - first],
      cubes,
      settings,
    )

    fetch_velocities(stars, edit bodies[first..end])
    for at in first..end {
      Body { position: velocity, mass, star } = bodies[at]
      own = Energy.of_star(velocity, pulls[at - first])
      total.kinetic += mass * own.kinetic
      total.potential += mass * own.potential / 2.0  // Each pair is met from both ends.
      if not (own.is_finite() and total.is_finite()) { overflowing = overflowing else star }
      bodies[at] = answered(star, pulls[at - first])
    }
  }

  // A star with an infinite pull is named ahead of this one, even if it's in a later window.
  if overflowing is some(star) { fail :infinite_result(star) }
  total
}

// Replaces each body's position with its velocity.
fn fetch_velocities(stars: Stars, edit bodies: [Body]) {
  bodies.parallel_chunks(stars_per_task, (_, edit chunk) => {
    for at in 0..chunk.size {
      stars.prefetch_velocity(chunk, at)
      chunk[at].position = stars.velocities.at(chunk[at].star)
    }
  })
}

// Writes what `find` left in each body to its star. Each thread has its own range of the stars.
pub fn write(stars: Stars, bodies: [Body], edit accelerations: [Vector], edit energies: [Energy]) {
  require accelerations.size == bodies.size, energies.size == bodies.size

  size = max(stars_per_task, bodies.size.ceil_div(writers))
  parallel.each_index(bodies.size.ceil_div(size), part => {
    write_range(
      stars,
      bodies,
      part * size,
      edit accelerations.chunk_up_to(part, size),
      edit energies.chunk_up_to(part, size),
    )
  })
}

// The outputs are those of the stars from `first` on.
fn write_range(
  stars: Stars,
  bodies: [Body],
  first: Size,
  edit accelerations: [Vector],
  edit energies: [Energy],
) {
  require accelerations.size == energies.size

  var picked = [0; block_size]
  for block in 0..bodies.size by block_size {
    var count = 0
    for at in block..min(block + block_size, bodies.size) {
      picked[count] = at
      count += Int((bodies[at].star >= first) & (bodies[at].star < first + energies.size))
    }

    for at in picked[..count] {
      accelerations.prefetch(bodies[at].star - first)
      energies.prefetch(bodies[at].star - first)
    }

    for at in picked[..count] {
      (output, answer) = (bodies[at].star - first, answer_of(bodies[at]))
      (accelerations[output], energies[output].potential) = (answer.acceleration, answer.potential)
    }
  }

  for at in 0..energies.size {
    energies[at].kinetic = kinetic_energy(stars.velocities.at(first + at))
  }
}
