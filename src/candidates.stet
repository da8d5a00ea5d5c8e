// Tries each star of a sample as a candidate for a core's center, and finds the one that would hold
// the most of its neighbors. Its scores are the masses that `companions` gives, but it works them
// out for sixteen stars at once.

import masks { bitmask_x16 }
import parallel
import ./body { Body }
import ./places { Places, Row, lanes, square_plus }
import ./pull { Pull }
import ./settings { Settings }
import ./stars { Stars, stars_per_task }
import ./tree { Cube, is_linked, no_cube }

// How many stars of a sample stand for the mass that's sought.
pub const samples_per_mass = 32.0

// The sample is shared among threads in up to this many parts. Scoring is slow, so they're finer
// than those of parts.stet.
const max_sample_parts = 256

// A light star stands for those that weren't drawn. A heavy one counts for no more than the mass
// that's sought, or it would hide every lighter core.
pub fn weight_of(body: Body, sought_mass: F64) -> F64 {
  body.mass.clamp(sought_mass / samples_per_mass, sought_mass)
}

data Candidate { at: Int = 0, score: F64 = -1.0 }

// Returns the first of the best candidates, or none if the sample is empty.
pub fn best_candidate(
  stars: Stars,
  settings: Settings,
  sought_mass: F64,
  sample: [Body],
  edit pulls: [Pull],
  cubes: [Cube],
) -> Int? {
  require pulls.size == sample.size
  proved require stars.has_all(sample) and (sample.is_empty() or is_linked(cubes, sample.size))
  claim if result is some(candidate) { 0 <= candidate < sample.size }

  if sample.is_empty() { return none }

  // The pulls are free, so each one holds its body's velocity.
  pulls.parallel_chunks(stars_per_task, (first, edit chunk) => {
    for at in 0..chunk.size {
      stars.prefetch_velocity(sample, first + at)
      chunk[at].set_velocity(stars.velocities.at(sample[first + at].star))
    }
  })

  size = sample.size.ceil_div(max_sample_parts).round_up(lanes)
  var bests = [Candidate {}; max_sample_parts]
  parallel.each_index(sample.size.ceil_div(size), part => {
    bests[part] = best_among(
      settings,
      sought_mass,
      sample,
      pulls,
      cubes,
      part * size,
      min(part * size + size, sample.size),
    )
  })

  var best = Candidate {}
  for candidate in bests {
    if candidate.score > best.score { best = candidate }
  }

  best.at
}

fn best_among(
  settings: Settings,
  sought_mass: F64,
  sample: [Body],
  pulls: [Pull],
  cubes: [Cube],
  first: Size,
  end: Size,
) -> Candidate {
  require end <= sample.size, pulls.size == sample.size
  proved require is_linked(cubes, sample.size)
  claim 0 <= result.at < sample.size

  var best = Candidate {}
  for start in first..end by lanes {
    found = scores(settings, sought_mass, sample, pulls, cubes, start)
    for lane in 0..min(lanes, end - start) {
      if found[lane] > best.score { best = Candidate { at: start + lane, score: found[lane] } }
    }
  }

  best
}

// Scores the candidates from sample[first] on. Each has its own neighbors, which are the bodies of
// every leaf that its own walk would reach.
simd fn scores(
  settings: Settings,
  sought_mass: F64,
  sample: [Body],
  pulls: [Pull],
  cubes: [Cube],
  first: Size,
) -> Row {
  require first < sample.size, pulls.size == sample.size
  proved require is_linked(cubes, sample.size)

  var place = Places.of(sample, first), motion = Places {}, candidates = [0; lanes]
  for k in 0..lanes {
    candidates[k] = min(first + k, sample.size - 1)
    motion.set(k, pulls[candidates[k]].velocity())
  }

  grip = settings.gravitational_constant * sought_mass
  softening_squared = settings.softening * settings.softening

  // These are for two quick tests, of whether a star is too fast to be held at any distance, and at
  // its own. They err on the side of holding it, even if their numbers underflow.
  scale = (1.0 - 1e-9) / max(2.0 * grip, 1e-150)
  floor = softening_squared - 1e-300
  hottest = 1.0 / (scale * max(floor, 0.0).sqrt())

  var score = [0.0; lanes], done = [0; lanes], at = 0
  loop {
    decreases (sample.size - cubes[at].first, cubes.size - at)

    cube = cubes[at]
    waiting = bitmask_x16(k => done[k] <= cube.first)
    at = cube.next
    if cube.child == no_cube {
      for other in cube.first..cube.end {
        (position, velocity) = (sample[other].position, pulls[other].velocity())
        var heat = [0.0; lanes]
        for k in 0..lanes { heat[k] = square_plus(velocity.minus(motion.at(k)), 0.0) }
        if bitmask_x16(k => not heat[k] > hottest) == 0 { continue }

        may_hold = waiting & bitmask_x16(k => {
          ratio = heat[k] * scale
          not ratio * square_plus(position.minus(place.at(k)), floor) * ratio > 1.0
        })

        if may_hold == 0 { continue }

        weight = weight_of(sample[other], sought_mass)
        for k in 0..lanes {
          distance = (position.minus(place.at(k)).length_squared() + softening_squared).sqrt()
          kinetic = velocity.minus(motion.at(k)).length_squared() / 2.0
          is_held = (done[k] <= cube.first) & (kinetic * distance <= grip)
          score[k] = if is_held { score[k] + weight } else { score[k] }
        }
      }
    } else {
      opening = waiting & bitmask_x16(k => {
        is_near = cube.point.position.minus(place.at(k)).length_squared() < cube.point.reach_squared
        is_near | ((cube.first <= candidates[k]) & (candidates[k] < cube.end))
      })

      if opening != 0 {
        passing = waiting & ~opening
        for k in 0..lanes {
          done[k] = if (passing >> k) & 1 != 0 { cube.end } else { done[k] }
        }

        at = cube.child
      }
    }

    if at == no_cube { return score }
  }
}
