// Mends what stripping has left of a galaxy. It drops the clumps that have left, and takes back the
// stars that were only dropped because lost ones dragged the mean velocity.

import ./body { Body }
import ./center { Center }
import ./clumps { Galaxy }
import ./mark { Mark, member, outsider }
import ./problem { Problem }
import ./pull { Pull }
import ./remnant { are_bound, strip }
import ./settings { Settings }
import ./shells { Crowd, sum_momenta }
import ./stars { Stars }
import ./tree { Cube, has_tree, is_linked }

// Each try at taking stars back starts from a truer mean velocity. Three are usually enough.
const max_tries = 16

// This many bodies are judged at a time, and this many of them in each task.
const block_size = 1024
const bodies_per_task = 32

// The first `stripped` bodies hold each other, and `cubes` has their tree. Returns how many hold
// each other once they're mended, which are at the front. Unless they `may_lack_some`, stars are
// only taken back if a clump has left.
pub fn settle(
  stars: Stars,
  settings: Settings,
  stripped: Int,
  edit bodies: [Body],
  edit pulls: [Pull],
  edit cubes: [Cube],
  may_lack_some: Bool = false,
) -> Int fails Problem {
  proved require stars.has_all(bodies) and pulls.size == bodies.size
  proved require 0 <= stripped <= bodies.size and has_tree(cubes, stripped)
  proved require are_bound(bodies[..stripped], stars, settings)
  claim if succeeds { 0 <= result <= bodies.size and stars.has_all(bodies) }
  claim if succeeds { are_bound(bodies[..result], stars, settings) }
  claim is_permutation(bodies, old bodies)
  claim if cubes.size >= 2 * bodies.size { never (fails :out_of_scratch) }

  var held = stripped, should_take_back = may_lack_some, tries = max_tries, held_before = 0
  while held > 0 {
    invariant 0 <= held <= bodies.size and 0 <= tries and has_tree(cubes, held)
    invariant stars.has_all(bodies) and is_permutation(bodies, old bodies)
    decreases (tries, held)

    layout = lay_out(stars, settings, held, edit bodies, edit pulls, edit cubes)
    var kept = held
    if layout.mark_leavers(stars, settings, bodies, edit pulls, cubes) {
      kept = keep_members(edit bodies[..held], pulls[..held])
      should_take_back = true
    } else if should_take_back and tries > 0 and held > held_before {
      layout.mark(stars, settings, held, bodies.size, bodies, edit pulls, cubes)
      kept += keep_members(edit bodies[held..], pulls[held..])
      (tries, held_before) = (tries - 1, held)
    }

    if kept == held { break }
    held = strip(stars, settings, edit bodies[..kept], edit pulls[..kept], edit cubes)
  }

  held
}

fn is_outsider(pull: Pull) -> Bool { pull.mark().is_outsider() }

// Scratch space has the held bodies and their tree, and then the dropped ones and theirs.
data Layout { held: Int, held_cubes: Int, all_cubes: Int, center: Center }

spec fn Layout.fits(self, count: Int, cubes: [Cube]) -> Bool {
  0 < @held <= count
    and 0 < @held_cubes <= @all_cubes <= cubes.size
    and is_linked(cubes[..@held_cubes], @held)
    and (@held == count or is_linked(cubes[@held_cubes..@all_cubes], count - @held))
}

fn lay_out(
  stars: Stars,
  settings: Settings,
  held: Int,
  edit bodies: [Body],
  edit pulls: [Pull],
  edit cubes: [Cube],
) -> Layout fails Problem {
  proved require stars.has_all(bodies) and pulls.size == bodies.size
  proved require 0 < held <= bodies.size and has_tree(cubes, held)
  claim if succeeds { result.held == held and result.fits(bodies.size, cubes) }
  claim is_permutation(bodies, old bodies) and identical(bodies[..held], (old bodies)[..held])
  claim if cubes.size >= 2 * bodies.size { succeeds }

  held_cubes = tree.size_of(cubes, held)
  others = tree.build(edit bodies[held..], edit cubes[held_cubes..], settings.opening_angle)
  center = Center.of(stars, bodies[..held])
  sum_momenta(stars, center.velocity, bodies[..held], edit pulls[..held])
  sum_momenta(stars, center.velocity, bodies[held..], edit pulls[held..])
  Layout { held, held_cubes, all_cubes: held_cubes + others, center }
}

inline fn Layout.galaxy(self, bodies: [Body], pulls: [Pull], cubes: [Cube]) -> Galaxy {
  proved require @fits(bodies.size, cubes) and pulls.size == bodies.size
  claim identical(result.held.bodies, bodies[..@held])
  claim identical(result.dropped.bodies, bodies[@held..])

  frame = @center.velocity
  Galaxy {
    held: Crowd(bodies[..@held], pulls[..@held], cubes[..@held_cubes], frame),
    dropped: Crowd(bodies[@held..], pulls[@held..], cubes[@held_cubes..@all_cubes], frame),
    center: @center,
    spread: cubes[0].point.spread,
  }
}

// Marks the held bodies, and returns whether any has left.
fn Layout.mark_leavers(
  self,
  stars: Stars,
  settings: Settings,
  bodies: [Body],
  edit pulls: [Pull],
  cubes: [Cube],
) -> Bool {
  proved require stars.has_all(bodies) and pulls.size == bodies.size and @fits(bodies.size, cubes)
  claim if result { pulls[..@held].any(is_outsider) }

  if not @galaxy(bodies, pulls, cubes).has_leaving_clump(stars, settings) { return false }

  @mark(stars, settings, 0, @held, bodies, edit pulls, cubes)
  var heaviest = 0, staying = 0.0
  for at in 0..@held {
    if not is_outsider(pulls[at]) { staying += bodies[at].mass }
    if pulls[at].mark().is_heavier_than(pulls[heaviest].mark()) { heaviest = at }
  }

  // Of two parts that are parting, each is leaving the other. The heavier is the galaxy.
  if @galaxy(bodies, pulls, cubes).leaving_clump(stars, settings, heaviest) is some(clump)
      and clump.mass > staying {
    for at in 0..@held {
      is_inside = bodies[at].position.minus(bodies[heaviest].position).length() < clump.radius
      pulls[at].set_mark(if is_inside { member } else { outsider })
    }
  }

  pulls[..@held].any(is_outsider)
}

// Marks whether each of bodies[first..end] belongs in the galaxy.
fn Layout.mark(
  self,
  stars: Stars,
  settings: Settings,
  first: Size,
  end: Size,
  bodies: [Body],
  edit pulls: [Pull],
  cubes: [Cube],
) {
  proved require stars.has_all(bodies) and pulls.size == bodies.size and @fits(bodies.size, cubes)
  proved require first <= end <= bodies.size

  // Each task reads all of the pulls, so its marks wait here.
  var marks = [member; block_size]
  for start in first..end by block_size {
    (galaxy, size) = (@galaxy(bodies, pulls, cubes), min(block_size, end - start))
    marks[..size].parallel_chunks(bodies_per_task, (offset, edit chunk) => {
      for k in 0..chunk.size {
        at = start + offset + k
        chunk[k] = if at < @held {
          if galaxy.leaving_clump(stars, settings, at) is some(clump) {
            Mark.leaving_with(clump.mass)
          } else {
            member
          }
        } else {
          if galaxy.would_hold(stars, settings, at - @held) { member } else { outsider }
        }
      }
    })

    for k in 0..size { pulls[start + k].set_mark(marks[k]) }
  }
}

// Moves the bodies that are marked as members to the front, and returns how many those are.
fn keep_members(edit bodies: [Body], pulls: [Pull]) -> Int {
  proved require pulls.size == bodies.size
  claim is_permutation(bodies, old bodies)
  claim 0 <= result == bodies.size - pulls.count(is_outsider)

  var kept = 0
  for at, pull in pulls {
    if is_outsider(pull) { continue }
    bodies.swap(kept, at)
    kept += 1
  }

  kept
}
