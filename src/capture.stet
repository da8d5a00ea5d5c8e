// The census's rounds, in which the survivors capture loose stars.
//
// The bodies are kept in three runs: the pulling stars, those that were captured too far out to
// pull, and the loose ones.

import ./body { Body, have_distinct_stars, partition }
import ./energy { kinetic_energy }
import ./forest { Forest, Verdict, are_planted, plant }
import ./galaxies { Homes }
import ./pairs { capture_pairs, line_up_nuclei }
import ./places { Places, lanes }
import ./problem { Problem }
import ./profile { Plot, Profile, are_same_galaxies }
import ./pull { Pull }
import ./ranks { are_ranks, differ_only_in, is_on_its_side, no_rank }
import ./settings { Settings }
import ./stars { Stars }
import ./tree { Cube }
import ./vector { Vector }
import ./walk { walk_tree }

spec fn have_holders(bodies: [Body], ranks: [i32]) -> Bool {
  every body in bodies { 0 <= body.star < ranks.size and ranks[body.star] != no_rank }
}

// Each body's pull has an energy that agrees with whether it's held.
pub spec fn are_weighed(bodies: [Body], pulls: [Pull], ranks: [i32], survivor_count: Int) -> Bool {
  pulls.size == bodies.size and every at, body in bodies {
    0 <= body.star < ranks.size
      and is_on_its_side(pulls[at].energy(), ranks[body.star], survivor_count)
  }
}

// Has each survivor hold its remnant, which is its plot of `bound`. Every other star is loose.
pub fn hold_remnants(survivors: [Profile], bound: [Body], edit ranks: [i32]) {
  proved require survivors.size <= 1 << 31 and every body in bound { 0 <= body.star < ranks.size }
  proved require every survivor in survivors {
    0 <= survivor.plot.first <= survivor.plot.end <= bound.size
  }

  claim are_ranks(ranks, survivors.size)

  ranks.fill(no_rank)
  for rank, survivor in survivors {
    for body in bound[survivor.plot.first..survivor.plot.end] { ranks[body.star] = i32(rank) }
  }
}

// Goes on until a round captures nothing, not even a pair of nuclei. Each body's energy is then
// left in its pull.
pub fn capture_all(
  stars: Stars,
  homes: Homes,
  nuclei: [Int],
  settings: Settings,
  edit ranks: [i32],
  edit survivors: [Profile],
  edit bodies: [Body],
  edit pulls: [Pull],
  edit cubes: [Cube],
) fails Problem {
  proved require stars.has_all(bodies) and pulls.size == bodies.size and ranks.size == stars.count
  proved require have_distinct_stars(bodies) and are_ranks(ranks, survivors.size)
  proved require homes.covers(stars.count)
  claim if succeeds {
    is_permutation(bodies, old bodies)
      and are_same_galaxies(survivors, old survivors)
      and are_ranks(ranks, survivors.size)
      and are_weighed(bodies, pulls, ranks, survivors.size)
  }

  claim if cubes.size >= 2 * bodies.size { never (fails :out_of_scratch) }

  var held = gather_held(edit bodies, ranks)
  var pulling = held
  loop {
    invariant 0 <= pulling <= held <= bodies.size and is_permutation(bodies, old bodies)
    invariant are_same_galaxies(survivors, old survivors) and are_ranks(ranks, survivors.size)
    invariant have_holders(bodies[..held], ranks)
    decreases bodies.size - held

    // This tree only brings neighbors together, so that they can walk as groups.
    _ = tree.build(edit bodies[held..], edit cubes, settings.opening_angle)
    plant(stars, settings, ranks, edit survivors, edit bodies[..pulling], edit cubes)
    has_captured = run_round(
      stars,
      homes,
      nuclei,
      settings,
      survivors,
      cubes,
      pulling,
      bodies[..held],
      edit bodies[held..],
      edit pulls,
      edit ranks,
    )
    if not has_captured { return finish_held(bodies[..held], edit pulls[..held]) }

    held += gather_held(edit bodies[held..], ranks)
    pulling += gather_pulling(edit bodies[pulling..held], ranks, survivors)
  }
}

// Captures the loose stars that are held alone, or else pairs of nuclei, and returns whether there
// were any. If there weren't, it's the last round, and gives every pull its energy.
//
// The first `pulling` of the held bodies have been planted. Their pulls come before the loose
// ones'.
fn run_round(
  stars: Stars,
  homes: Homes,
  nuclei: [Int],
  settings: Settings,
  survivors: [Profile],
  cubes: [Cube],
  pulling: Size,
  held: [Body],
  edit loose: [Body],
  edit pulls: [Pull],
  edit ranks: [i32],
) -> Bool fails Problem {
  proved require stars.has_all(held) and stars.has_all(loose) and have_distinct_stars(held + loose)
  proved require pulling <= held.size and pulls.size == held.size + loose.size
  proved require ranks.size == stars.count and homes.covers(stars.count)
  proved require have_holders(held, ranks) and are_ranks(ranks, survivors.size)
  proved require are_planted(survivors, held[..pulling], cubes)
  claim is_permutation(loose, old loose)
  claim are_ranks(ranks, survivors.size) and have_holders(held, ranks)
  claim if succeeds {
    if result {
      loose.any(body => ranks[body.star] != no_rank)
    } else {
      are_weighed(loose, pulls[held.size..], ranks, survivors.size)
    }
  }

  claim never (fails :out_of_scratch)

  forest = Forest { survivors, bodies: held[..pulling], cubes, settings }
  edit loose_pulls = pulls[held.size..]
  if capture_singles(forest, stars, loose, edit loose_pulls, edit ranks) { return true }

  count = line_up_nuclei(nuclei, homes, survivors.size, edit loose, edit loose_pulls)
  if capture_pairs(forest, stars, loose[..count], loose_pulls[..count], edit ranks) { return true }

  weigh_pulling(forest, stars, edit pulls[..pulling])
  weigh_far(forest, stars, ranks, held[pulling..], edit pulls[pulling..held.size])
  false
}

// Moves the held bodies to the front, and returns how many those are.
fn gather_held(edit bodies: [Body], ranks: [i32]) -> Int {
  proved require every body in bodies { 0 <= body.star < ranks.size }
  claim 0 <= result <= bodies.size and is_permutation(bodies, old bodies)
  claim every at, body in bodies { (ranks[body.star] != no_rank) == (at < result) }

  partition(edit bodies, 0, bodies.size, body => ranks[body.star] != no_rank)
}

// The same, for the captured bodies that are near enough to pull.
fn gather_pulling(edit captured: [Body], ranks: [i32], survivors: [Profile]) -> Int {
  proved require have_holders(captured, ranks) and are_ranks(ranks, survivors.size)
  claim 0 <= result <= captured.size and is_permutation(captured, old captured)

  partition(edit captured, 0, captured.size, body => { survivors[ranks[body.star]].is_near(body) })
}

// Gives each body to the survivor that holds it most tightly. Returns whether any was captured.
fn capture_singles(
  forest: Forest,
  stars: Stars,
  loose: [Body],
  edit pulls: [Pull],
  edit ranks: [i32],
) -> Bool fails Problem {
  proved require stars.has_all(loose) and pulls.size == loose.size and ranks.size == stars.count
  proved require have_distinct_stars(loose) and are_ranks(ranks, forest.survivors.size)
  proved require are_planted(forest.survivors, forest.bodies, forest.cubes)
  claim are_ranks(ranks, forest.survivors.size) and differ_only_in(loose, ranks, old ranks)
  claim if succeeds { are_weighed(loose, pulls, ranks, forest.survivors.size) }
  claim if succeeds { result == loose.any(body => ranks[body.star] != no_rank) }
  claim never (fails :out_of_scratch)

  // `ranks` is in the stars' order, so each verdict waits in its body's pull.
  pulls.parallel_chunks(lanes, (first, edit group) => {
    invariant every pull in pulls[..min(first, pulls.size)] {
      unpacked(pull).is_sound(forest.survivors.size)
    }

    judge_group(forest, stars, loose[first..first + group.size], edit group)
  })

  var has_captured = false
  for at, body in loose {
    invariant are_weighed(loose[..at], pulls[..at], ranks, forest.survivors.size)

    Verdict { captor, energy } = unpacked(pulls[at])
    if not energy.is_finite() { fail :infinite_result(body.star) }

    ranks[body.star] = i32(captor)
    has_captured = has_captured or captor != no_rank
  }

  has_captured
}

fn judge_group(forest: Forest, stars: Stars, loose: [Body], edit pulls: [Pull]) {
  proved require stars.has_all(loose) and 0 < loose.size <= lanes and pulls.size == loose.size
  proved require are_planted(forest.survivors, forest.bodies, forest.cubes)
  proved require forest.survivors.size <= 1 << 31
  claim every pull in pulls { unpacked(pull).is_sound(forest.survivors.size) }

  var velocities = Places {}
  for lane, body in loose { velocities.set(lane, stars.velocities.at(body.star)) }

  verdicts = forest.judge(Places.of(loose, 0), velocities)
  for lane in 0..pulls.size { pulls[lane] = packed(verdicts[lane]) }
}

// A double holds any rank exactly.
fn packed(verdict: Verdict) -> Pull {
  claim if no_rank <= verdict.captor < 1 << 31 { identical(unpacked(result), verdict) }

  Pull { acceleration: Vector(F64(verdict.captor), 0.0, 0.0), potential: verdict.energy }
}

fn unpacked(pull: Pull) -> Verdict {
  Verdict { captor: pull.acceleration.x.to_int_clamped(no_rank, 1 << 31), energy: pull.energy() }
}

// Finds each pulling star's energy toward its holder.
fn weigh_pulling(forest: Forest, stars: Stars, edit pulls: [Pull]) fails Problem {
  proved require stars.has_all(forest.bodies) and pulls.size == forest.bodies.size
  proved require are_planted(forest.survivors, forest.bodies, forest.cubes)
  claim never (fails :out_of_scratch)

  for survivor in forest.survivors {
    Plot { first, end, first_cube, end_cube } = survivor.plot
    (bodies, cubes) = (forest.bodies[first..end], forest.cubes[first_cube..end_cube])
    walk_tree(bodies, edit pulls[first..end], cubes, forest.settings)
    for at, body in bodies {
      stars.prefetch_velocity(bodies, at)
      velocity = stars.velocities.at(body.star).minus(survivor.fate.velocity)
      edit pull = pulls[first + at]
      pull.set_energy(pull.potential + kinetic_energy(velocity))
    }
  }
}

// The same, for the held stars that don't pull.
fn weigh_far(forest: Forest, stars: Stars, ranks: [i32], far: [Body], edit pulls: [Pull]) {
  proved require stars.has_all(far) and pulls.size == far.size and ranks.size == stars.count
  proved require have_holders(far, ranks) and are_ranks(ranks, forest.survivors.size)
  proved require are_planted(forest.survivors, forest.bodies, forest.cubes)

  pulls.parallel_chunks(lanes, (first, edit group) => {
    weigh_group(forest, stars, ranks, far[first..first + group.size], edit group)
  })
}

fn weigh_group(forest: Forest, stars: Stars, ranks: [i32], far: [Body], edit pulls: [Pull]) {
  proved require stars.has_all(far) and ranks.size == stars.count
  proved require 0 < far.size <= lanes and pulls.size == far.size
  proved require have_holders(far, ranks) and are_ranks(ranks, forest.survivors.size)
  proved require are_planted(forest.survivors, forest.bodies, forest.cubes)
  claim terminates

  // Neighbors mostly have one holder, and then they share a walk.
  var depths = [0.0; lanes], walked = no_rank
  for lane, body in far {
    rank = ranks[body.star]
    holder = forest.survivors[rank]
    if rank != walked {
      (depths, walked) = (forest.depths(holder, Places.of(far, 0)), rank)
    }

    velocity = stars.velocities.at(body.star).minus(holder.fate.velocity)
    pulls[lane].set_energy(kinetic_energy(velocity) - depths[lane])
  }
}

// Each of these was found to be held by an earlier tree, of no more stars than the last one has. So
// an energy above 0 is within the trees' error of 0.
fn finish_held(held: [Body], edit pulls: [Pull]) fails Problem {
  proved require pulls.size == held.size
  claim if succeeds {
    every pull in pulls { pull.energy().is_finite() and pull.energy() <= 0.0 }
  }

  claim never (fails :out_of_scratch)

  for at, body in held {
    energy = pulls[at].energy()
    if not energy.is_finite() { fail :infinite_result(body.star) }
    if energy > 0.0 { pulls[at].set_energy(0.0) }
  }
}
