// A round of stripping that drops just the stars that `drop_escapers` would, with far less work.
//
// It finds a star's potential only if a cheap bound can't show that the star is held. It adds up
// its means on every core, so they round differently. Where that could change a star's fate, it
// adds them up again in order.
//
// Here a body's pull holds its velocity, and then one of these:
// - its potential, which is 0 or less
// - an estimate, which is a depth that its potential is sure to reach, and is above 0
// - the mark of a dropped body, which is an infinite depth

import parallel
import ./body { Body, max_bodies, rounding }
import ./depth { Bounds }
import ./energy { kinetic_energy }
import ./parts { any_part, max_parts, part_size_for }
import ./places { lanes }
import ./probes { Survey }
import ./pull { Pull }
import ./removal { dropped, is_dropped, remove_dropped }
import ./rules { is_potential_on }
import ./settings { Settings }
import ./stars { Stars }
import ./tree { Cube, is_tree_of }
import ./vector { Vector, zero }

// A walk takes in the stars that are within this share of escaping too, since later passes move
// the frame a little.
const foresight = 3e-3

// With every number below `huge`, and the softening, G and the mass above its inverse, no pull or
// energy can overflow, and an underflow changes an energy by less than `tiny`.
const huge = 1e50
const tiny = 1e-100

// The sums over some bodies that their mean velocity needs.
data Motion { origin: Vector = zero, mass: F64 = 0.0, momentum: Vector = zero }

inline fn Motion.add(edit self, mass: F64, velocity: Vector) {
  (@mass, @momentum) = (@mass + mass, @momentum.plus(velocity.minus(@origin).times(mass)))
}

fn Motion.join(edit self, other: Motion) {
  (@mass, @momentum) = (@mass + other.mass, @momentum.plus(other.momentum))
}

fn Motion.velocity(self) -> Vector { @origin.plus(@momentum.divided_by(@mass)) }

// The number of some bodies that escape, and the sum and the highest of their energies.
data Escapers { count: Int = 0, sum: F64 = 0.0, worst: F64 = 0.0, is_unsure: Bool = false }

// A pass drops those that have at least this energy.
fn Escapers.cutoff(self) -> F64 { min(@sum / F64(@count), @worst) }

// What's known of one part of the bodies.
data Part {
  motion: Motion = Motion {},
  escapers: Escapers = Escapers {},
  // The highest squares of a speed and of a distance from the origin.
  fastest: F64 = 0.0,
  farthest: F64 = 0.0,
}

// What stays the same through a round. Part k has `part_size` bodies, from k * part_size on.
type Round { bodies: [Body], cubes: [Cube], settings: Settings, part_size: Size }
  claim is_tree_of(@cubes, @bodies)

// There's a pull for each body, and each part has some.
spec fn Round.fits(self, parts: Int, pulls: Int) -> Bool {
  pulls == @bodies.size and are_parts(parts, @part_size, pulls)
}

spec fn are_parts(parts: Int, size: Int, count: Int) -> Bool {
  0 < parts <= max_parts and 0 < size <= 2 * max_bodies and (parts - 1) * size < count
}

// Returns how many bodies remain at the front. If the numbers are so extreme that one may overflow,
// or its passes don't settle, it leaves the bodies as they were and returns none.
pub fn try_round(
  stars: Stars,
  settings: Settings,
  edit bodies: [Body],
  edit pulls: [Pull],
  cubes: [Cube],
) -> Int? {
  require pulls.size == bodies.size, not bodies.is_empty()
  proved require stars.has_all(bodies) and is_tree_of(cubes, bodies)
  claim stars.has_all(bodies) and is_permutation(bodies, old bodies)
  claim if result is none { identical(bodies, old bodies) }
  claim if result is some(held) { 0 <= held <= bodies.size and settings.softening > 0.0 }

  factors = [settings.softening, settings.gravitational_constant, cubes[0].point.mass]
  if not factors.all(factor => 1.0 / huge < factor < huge) { return none }

  // Velocities are measured from one of the stars, which keeps the rounding small.
  origin = stars.velocities.at(bodies[0].star)
  size = part_size_for(bodies.size, step: lanes * lanes)  // Each part has whole teams.
  var all_parts = [Part {}; max_parts]
  edit parts = all_parts[..bodies.size.ceil_div(size)]
  parallel.each_index(parts.size, k => {
    parts[k] = load(stars, origin, bodies.chunk_up_to(k, size), edit pulls.chunk_up_to(k, size))
  })

  var speed = 0.0, distance = 0.0
  for part in parts {
    (speed, distance) = (max(speed, part.fastest.sqrt()), max(distance, part.farthest.sqrt()))
  }

  if not (speed + origin.length() < huge and distance < huge) { return none }

  round = Round { bodies, cubes, settings, part_size: size }
  frame = total_motion(parts).velocity()
  pulls.parallel_chunks(size, (first, edit chunk) => {
    round.estimate(frame, 2.0 * distance, first, edit chunk)
  })

  has_mass = try round.mark_escapers(edit parts, edit pulls, speed)
  held = remove_dropped(stars, edit bodies, edit pulls)
  if has_mass { held } else { 0 }
}

// Marks the bodies that each pass drops. Returns whether they left any mass. No body is faster than
// `speed`, seen from the parts' origin.
//
// Each pass drops a body, but that rests on the margins. If the passes were to outnumber the
// bodies, it would return none, and leave the round to the long way.
fn Round.mark_escapers(self, edit parts: [Part], edit pulls: [Pull], speed: F64) -> Bool? {
  proved require @fits(parts.size, pulls.size)

  size = @part_size
  whole = total_motion(parts)
  for pass in 0..=pulls.size {
    // The long way's frame is within `drift` of this one, so its energies are well within `doubt`.
    held = total_motion(parts)
    drift =
      rounding(pulls.size) * speed * whole.mass / held.mass + F64.epsilon() * held.origin.length()
    doubt = 2.0 * drift * (2.0 * speed + drift) + tiny

    // Once little mass is left, the sums are mostly rounding.
    var frame = held.velocity(), escapers = Escapers { is_unsure: true }
    if held.mass > 1e-3 * whole.mass {
      escapers = @find_escapers(edit parts, edit pulls, frame, doubt)
    }

    if escapers.is_unsure or is_close_call(parts, pulls, size, frame, escapers, doubt) {
      frame = exact_frame(@bodies, pulls) else return false
      _ = @find_escapers(edit parts, edit pulls, frame, tiny)
      escapers = tally(pulls, frame, tiny).0
    }

    if escapers.count == 0 { return true }

    cutoff = escapers.cutoff()
    parallel.each_index(parts.size, k => {
      drop(
        edit parts[k],
        @bodies.chunk_up_to(k, size),
        edit pulls.chunk_up_to(k, size),
        frame,
        cutoff,
        pass,
      )
    })
  }

  none
}

fn total_motion(parts: [Part]) -> Motion {
  require not parts.is_empty()

  var sum = Motion { origin: parts[0].motion.origin }
  for part in parts { sum.join(part.motion) }
  sum
}

// The mean velocity of the bodies that remain, exactly as Remnant.of gives it.
fn exact_frame(bodies: [Body], pulls: [Pull]) -> Vector? {
  require pulls.size == bodies.size

  var motion = Motion {}
  for at, body in bodies {
    if body.mass == 0.0 or is_dropped(pulls[at]) { continue }
    if motion.mass == 0.0 { motion.origin = pulls[at].velocity() }
    motion.add(body.mass, pulls[at].velocity())
  }

  if motion.mass == 0.0 { none } else { motion.velocity() }
}

// Fetches the bodies' velocities.
fn load(stars: Stars, origin: Vector, bodies: [Body], edit pulls: [Pull]) -> Part {
  require pulls.size == bodies.size
  proved require stars.knows_all(bodies)

  var motion = Motion { origin }, fastest = 0.0, farthest = 0.0
  for at, body in bodies {
    stars.prefetch_velocity(bodies, at)
    velocity = stars.velocities.at(body.star)
    pulls[at].set_velocity(velocity)
    motion.add(body.mass, velocity)
    fastest = max(fastest, velocity.minus(origin).length_squared())
    farthest = max(farthest, body.position.length_squared())
  }

  Part { motion, fastest, farthest }
}

// Gives each body from bodies[first] on a depth that it's sure to reach.
fn Round.estimate(self, frame: Vector, tree_size: F64, first: Size, edit pulls: [Pull]) {
  require first + pulls.size <= @bodies.size

  factor = @settings.gravitational_constant
  for start in 0..pulls.size by lanes * lanes {
    edit team = pulls[start..min(start + lanes * lanes, pulls.size)]
    var needed = [0.0; lanes]
    for at, pull in team {
      needed[at / lanes] = max(needed[at / lanes], kinetic(pull, frame))
    }

    for edit each in needed { each /= factor }  // The bounds are bare depths.

    bounds = Bounds.of(@bodies, @cubes, first + start, needed, @settings.softening, tree_size)
    for at in 0..team.size {
      depth = factor * bounds.bare_depth_at(at / lanes, @bodies[first + start + at].position)
      team[at].set_estimate(depth)
    }
  }
}

// Sums up each part's escapers, once it has the potential of every body that may be one.
fn Round.find_escapers(
  self,
  edit parts: [Part],
  edit pulls: [Pull],
  frame: Vector,
  doubt: F64,
) -> Escapers {
  proved require @fits(parts.size, pulls.size)

  size = @part_size
  parallel.each_index(parts.size, k => {
    invariant every done in parts[..k] { 0 <= done.escapers.count <= max_bodies }

    edit chunk = pulls.chunk_up_to(k, size)
    var (escapers, has_estimates) = tally(chunk, frame, doubt)
    if has_estimates {
      @measure(frame, doubt, k * size, edit chunk)
      escapers = tally(chunk, frame, doubt).0
    }

    parts[k].escapers = escapers
  })

  var all = Escapers {}
  for k, part in parts {
    invariant 0 <= all.count <= k * max_bodies

    Escapers { count, sum, worst, is_unsure } = part.escapers
    all = Escapers {
      count: all.count + count,
      sum: all.sum + sum,
      worst: max(all.worst, worst),
      is_unsure: all.is_unsure or is_unsure,
    }
  }

  all
}

// Stops early, and returns true too, at a body that may escape but has only an estimate.
fn tally(pulls: [Pull], frame: Vector, doubt: F64) -> (Escapers, Bool) {
  claim 0 <= result.0.count <= pulls.size

  var found = Escapers {}
  for pull in pulls {
    excess = energy(pull, frame)
    if excess < -doubt { continue }
    if pull.has_estimate() { return (found, true) }

    found.is_unsure = found.is_unsure or excess <= doubt
    if excess > 0.0 {
      (found.count, found.sum) = (found.count + 1, found.sum + excess)
      found.worst = max(found.worst, excess)
    }
  }

  (found, false)
}

// Finds the potential of each body from bodies[first] on that may escape.
fn Round.measure(self, frame: Vector, doubt: F64, first: Size, edit pulls: [Pull]) {
  proved require first + pulls.size <= @bodies.size
  claim every at, pull in pulls { @is_kept_or_measured(pull, (old pulls)[at], first + at) }

  var survey = Survey()
  for group in 0..pulls.size.ceil_div(lanes) {
    invariant survey.is_waiting(@bodies, first, first + min(group * lanes, pulls.size))
      and not survey.is_full()
    invariant every at, pull in pulls { @is_kept_or_measured(pull, (old pulls)[at], first + at) }

    (start, end) = (group * lanes, min(group * lanes + lanes, pulls.size))
    members = unsure_members(pulls[start..end], frame, doubt)
    if members != 0 {
      survey.choose(@bodies, first + start, members, proof_only((first, first + end)))
    }

    if survey.is_full() or end == pulls.size {
      survey.finish(@bodies, @cubes, @settings, (at, potential) => {
        invariant every k, pull in pulls { @is_kept_or_measured(pull, (old pulls)[k], first + k) }

        pulls[at - first].potential = potential
      })
    }
  }
}

spec fn Round.is_kept_or_measured(self, pull: Pull, before: Pull, at: Int) -> Bool {
  identical(pull.velocity(), before.velocity())
    and (identical(pull.potential, before.potential)
      or is_potential_on(pull.potential, at, @bodies, @settings))
}

// Has a bit for each member of a group that may escape, and has only an estimate.
inline fn unsure_members(pulls: [Pull], frame: Vector, doubt: F64) -> u16 {
  require pulls.size <= lanes
  claim every lane in pulls.size..lanes { not has_bit(result, lane) }

  var members: u16 = 0
  for lane, pull in pulls {
    invariant members < 1 << lane

    may_escape = kinetic(pull, frame) * (1.0 + foresight) - pull.estimate() >= -doubt
    members |= u16(pull.has_estimate() & may_escape) << lane
  }

  members
}

// Whether rounding could put an escaper on the other side of the cutoff.
fn is_close_call(
  parts: [Part],
  pulls: [Pull],
  size: Size,
  frame: Vector,
  escapers: Escapers,
  doubt: F64,
) -> Bool {
  proved require are_parts(parts.size, size, pulls.size)

  // A lone escaper is at the mean, however that rounds.
  if escapers.count < 2 { return false }

  (low, high) = (escapers.cutoff() - 3.0 * doubt, escapers.cutoff() + 3.0 * doubt)
  any_part(parts.size, k => {
    parts[k].escapers.worst >= low
      and pulls.chunk_up_to(k, size)
        .any(pull => (energy(pull, frame) >= low) & (energy(pull, frame) <= high))
  })
}

// Marks a part's bodies whose energy is at least the cutoff, and takes away their motion.
fn drop(
  edit part: Part,
  bodies: [Body],
  edit pulls: [Pull],
  frame: Vector,
  cutoff: F64,
  pass: Int,
) {
  require pulls.size == bodies.size

  if part.escapers.worst < cutoff { return }

  for at, body in bodies {
    if energy(pulls[at], frame) < cutoff { continue }

    part.motion.add(-body.mass, pulls[at].velocity())
    pulls[at] = dropped(pass)
  }
}

inline fn kinetic(pull: Pull, frame: Vector) -> F64 { kinetic_energy(pull.velocity().minus(frame)) }

// A body's energy per unit mass, or for an estimate the most that it can be.
inline fn energy(pull: Pull, frame: Vector) -> F64 { kinetic(pull, frame) - pull.least_depth() }
