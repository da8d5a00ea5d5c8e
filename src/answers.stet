// Turns the pulls on the bodies into what `accelerate` returns and writes.
//
// A body's position isn't needed once the pulls are found, so here it holds the star's velocity.

import parallel
import ./body { Body }
import ./energy { Energy }
import ./group { Pull }
import ./problem { Problem }
import ./stars { Stars, stars_per_task }
import ./vector { Vector }

// How many threads write the outputs. Each has to look through all of the bodies.
const writers = 4

// A writer starts to load the outputs for this many bodies, and then writes them.
const block_size = 256

pub fn fetch_velocities(stars: Stars, edit bodies: [Body]) {
  bodies.parallel_chunks(stars_per_task, (_, edit chunk) => {
    for at in 0..chunk.size {
      stars.prefetch_velocity(chunk, at)
      chunk[at].position = stars.velocities.at(chunk[at].star)
    }
  })
}

// Adds up the system's energy. It fails unless that and every star's own are finite.
pub fn checked_total(bodies: [Body], pulls: [Pull]) -> Energy fails Problem {
  proved require pulls.size == bodies.size
  claim if succeeds {
    result.is_finite()
      and every at, body in bodies { Energy.of_star(body.position, pulls[at]).is_finite() }
  }

  var total = Energy { kinetic: 0.0, potential: 0.0 }
  for at, body in bodies {
    own = Energy.of_star(body.position, pulls[at])
    total.kinetic += body.mass * own.kinetic
    total.potential += body.mass * own.potential / 2.0  // Each pair is met from both ends.
    if not (own.is_finite() and total.is_finite()) { fail :infinite_result(body.star) }
  }

  total
}

// Writes each body's answers to its star. Each thread has its own range of the stars.
pub fn write(bodies: [Body], pulls: [Pull], edit accelerations: [Vector], edit energies: [Energy]) {
  require pulls.size == bodies.size, accelerations.size == bodies.size, energies.size == bodies.size

  size = max(stars_per_task, bodies.size.ceil_div(writers))
  parallel.each_index(bodies.size.ceil_div(size), part => {
    write_range(
      bodies,
      pulls,
      part * size,
      edit accelerations.chunk_up_to(part, size),
      edit energies.chunk_up_to(part, size),
    )
  })
}

// The outputs are those of the stars from `first` on.
fn write_range(
  bodies: [Body],
  pulls: [Pull],
  first: Size,
  edit accelerations: [Vector],
  edit energies: [Energy],
) {
  require pulls.size == bodies.size, accelerations.size == energies.size

  var picked = [0; block_size]
  for block in 0..bodies.size by block_size {
    var count = 0
    for at in block..min(block + block_size, bodies.size) {
      picked[count] = at
      count += Int((bodies[at].star >= first) & (bodies[at].star < first + energies.size))
    }

    for at in picked[..count] {
      accelerations.prefetch(bodies[at].star - first)
      energies.prefetch(bodies[at].star - first)
      pulls.prefetch(at)
    }

    for at in picked[..count] {
      accelerations[bodies[at].star - first] = pulls[at].acceleration
      energies[bodies[at].star - first] = Energy.of_star(bodies[at].position, pulls[at])
    }
  }
}
