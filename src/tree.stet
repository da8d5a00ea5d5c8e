// Sorts bodies into nested cubes, in the caller's scratch space.
//
// A cube's bodies are side by side, and so are its children. Each cube links to the one to visit
// after it, so neither building the tree nor walking it needs a stack, however deep it is.

part proofs/tree

import parallel
import ./body { Body, Cuts, Extent, center_of_mass, divides, max_bodies, split, total_mass }
import ./problem { Problem }
import ./vector { Vector, zero }

// A cube with more bodies than this is split. Timings from 8 to 16 hardly differ.
pub const max_leaf_bodies = 12

// This many cubes are split at a time, and fewer bodies than this aren't shared among threads.
const splits_at_once = 256
const bodies_per_task = 2048

// The link to no cube. It's the root's index, since nothing links to that.
pub const no_cube = 0

// What a cube looks like from far away.
pub data PointMass {
  position: Vector,
  mass: F64,
  // The square of the distance from `position` within which the cube has to be opened.
  reach_squared: F64,
  // The mean square distance of its mass from `position`, or a little more.
  spread: F64,
}

const no_point = PointMass { position: zero, mass: 0.0, reach_squared: 0.0, spread: 0.0 }

// Scratch space for one cube of the tree.
pub data Cube {
  // It contains bodies[first..end].
  first: Int,
  end: Int,
  // The first of the cubes inside it.
  child: Int = no_cube,
  // The cube whose bodies come next: its sibling, or else an ancestor's.
  next: Int,
  point: PointMass = no_point,
}

pub spec fn is_tree(cubes: [Cube], body_count: Int) -> Bool {
  is_linked(cubes, body_count)
    and is_nested(cubes)
    and every cube in cubes { not needs_split(cube) }
}

// Whichever links a walk follows from the root, it passes each of the bodies once, in order.
pub spec fn is_linked(cubes: [Cube], body_count: Int) -> Bool {
  cubes.size > 0 and cubes[0].first == 0 and every at, cube in cubes {
    0 <= cube.first < cube.end <= body_count
      and (cube.child == no_cube
        or (at < cube.child < cubes.size and cubes[cube.child].first == cube.first))
      and if cube.next == no_cube {
        cube.end == body_count
      } else {
        0 < cube.next < cubes.size and cubes[cube.next].first == cube.end
      }
  }
}

// Two cubes share a body only if the later one is inside the earlier, which has children.
spec fn is_nested(cubes: [Cube]) -> Bool {
  every later in 0..cubes.size {
    every earlier in 0..later { may_precede(cubes[earlier], cubes[later]) }
  }
}

spec fn may_precede(earlier: Cube, later: Cube) -> Bool {
  earlier.end <= later.first
    or later.end <= earlier.first
    or (earlier.child != no_cube and earlier.first <= later.first and later.end <= earlier.end)
}

spec fn needs_split(cube: Cube) -> Bool {
  cube.child == no_cube and cube.end - cube.first > max_leaf_bodies
}

// The most cubes that have yet to be made inside these.
spec fn most_to_come(cubes: [Cube]) -> Int {
  cubes.sum(cube => if cube.child == no_cube { 2 * (cube.end - cube.first - 1) } else { 0 })
}

pub spec data Order { bodies: List<Body> }

// These are the bodies' center and mass. How those round depends on the order of the sums.
pub spec fn stands_for(position: Vector, mass: F64, bodies: [Body]) -> Bool {
  opaque

  any order: Order {
    is_permutation(order.bodies, bodies)
      and identical(mass, total_mass(order.bodies))
      and identical(position, center_of_mass(order.bodies))
  }
}

// The scratch space begins with a tree of this many bodies.
pub spec fn has_tree(cubes: [Cube], body_count: Int) -> Bool {
  body_count == 0 or any used in 0..=cubes.size {
    used <= 2 * body_count and is_linked(cubes[..used], body_count)
  }
}

// How many cubes that tree has.
pub fn size_of(cubes: [Cube], body_count: Int) -> Int {
  proved require body_count > 0 and has_tree(cubes, body_count)
  claim 0 < result <= min(cubes.size, 2 * body_count) and is_linked(cubes[..result], body_count)

  spec whole = range_list(0, cubes.size + 1)
      .first_where(n => n <= 2 * body_count and is_linked(cubes[..n], body_count))
    else 0

  var at = 0, used = 1
  while at < used {
    invariant 0 <= at <= used <= whole and 0 < used
    invariant every cube in cubes[..at] { cube.child < used and cube.next < used }
    decreases whole - at

    used = max(used, max(cubes[at].child, cubes[at].next) + 1)
    at += 1
  }

  used
}

// It's these bodies' tree, and each cube has the mass and center of those that it contains.
pub spec fn is_tree_of(cubes: [Cube], bodies: [Body]) -> Bool {
  bodies.is_empty()
    or (is_tree(cubes, bodies.size) and every cube in cubes { is_measured(cube, bodies) })
}

spec fn is_measured(cube: Cube, bodies: [Body]) -> Bool {
  opaque

  0 <= cube.first <= cube.end <= bodies.size
    and stands_for(cube.point.position, cube.point.mass, bodies[cube.first..cube.end])
}

// Reorders the bodies, and returns how many of the cubes it used. Two for each body are enough.
pub fn build(edit bodies: [Body], edit cubes: [Cube], opening_angle: F64) -> Int fails Problem {
  claim is_permutation(bodies, old bodies)
  claim if succeeds {
    0 <= result <= min(cubes.size, 2 * bodies.size) and is_tree_of(cubes[..result], bodies)
  }

  claim if cubes.size >= 2 * bodies.size { succeeds }

  if bodies.is_empty() { return 0 }
  if cubes.is_empty() { fail :out_of_scratch }

  // Room for many splits would take longer to clear than a small tree takes to build.
  used = if bodies.size < 2 * bodies_per_task {
    grow<1>(edit bodies, edit cubes, opening_angle)
  } else {
    grow<splits_at_once>(edit bodies, edit cubes, opening_angle)
  }

  measure_leaves(bodies, edit cubes[..used], opening_angle)
  used
}

// Makes the root and all that's inside it, splitting n cubes at a time. Returns how many it used.
fn grow<n>(edit bodies: [Body], edit cubes: [Cube], opening_angle: F64) -> Int fails Problem {
  require not bodies.is_empty(), not cubes.is_empty()
  claim is_permutation(bodies, old bodies)
  claim if succeeds {
    0 <= result <= min(cubes.size, 2 * bodies.size)
      and is_tree(cubes[..result], bodies.size)
      and parents_are_measured(cubes[..result], bodies)
  }

  claim if cubes.size >= 2 * bodies.size { succeeds }

  cubes[0] = Cube { first: 0, end: bodies.size, next: no_cube }
  var splits = [Split {}; n], at = 0, used = 1
  while at < used {
    // The cubes before `at` are finished, and the others have no children yet.
    invariant 0 <= at <= used <= cubes.size
      and is_growing(cubes[..used], bodies.size)
      and (every k in 0..at { not needs_split(cubes[k]) })
      and every k in at..used { cubes[k].child == no_cube }
    decreases cubes.size - at

    (count, end) = list_splits(cubes[..used], at, edit splits, proof_only(bodies.size))
    spec (before, listed) = (bodies, splits[..count])
    split_all(edit bodies, edit splits[..count], opening_angle)
    proof parents_stay_measured(cubes[..used], end, listed, before, bodies)
    used = add_splits(edit cubes, used, proof_only(end), splits[..count], proof_only(bodies))
    at = end
  }

  used
}

// It's a tree but for some leaves that are too large, and it will fit in two cubes for each body.
spec fn is_growing(cubes: [Cube], body_count: Int) -> Bool {
  is_linked(cubes, body_count)
    and is_nested(cubes)
    and cubes.size + most_to_come(cubes) <= 2 * body_count
}

spec fn parents_are_measured(cubes: [Cube], bodies: [Body]) -> Bool {
  every cube in cubes { cube.child == no_cube or is_measured(cube, bodies) }
}

// A cube that has to be split, its bodies, and what came of that.
data Split {
  cube: Size = 0,
  first: Size = 0,
  end: Size = 0,
  point: PointMass = no_point,
  cuts: Cuts = [0; 9],
}

// Each has several of the bodies in first..end, and they're in the order of those.
spec fn are_in_order(splits: [Split], first: Int, end: Int) -> Bool {
  every at, each in splits {
    first <= each.first
      and each.first + 2 <= each.end <= end
      and every earlier in 0..at { splits[earlier].end <= each.first }
  }
}

// These are the cubes before `end` that need a split.
spec fn are_pending(splits: [Split], cubes: [Cube], end: Int) -> Bool {
  0 <= end <= cubes.size
    and (every each in splits {
      each.cube < end
        and cubes[each.cube].child == no_cube
        and cubes[each.cube].first == each.first
        and cubes[each.cube].end == each.end
    })
    and every k in 0..end {
      if needs_split(cubes[k]) {
        any each in splits { each.cube == k }
      }
    }
}

// They're the same cubes as before, and each has its cuts and its point. `bodies` begins with body
// `base`.
spec fn are_cut(splits: [Split], before: [Split], bodies: [Body], base: Int) -> Bool {
  splits.size == before.size and every at, each in splits {
    each.cube == before[at].cube
      and each.first == before[at].first
      and each.end == before[at].end
      and base <= each.first <= each.end <= base + bodies.size
      and divides(each.cuts, each.end - each.first)
      and stands_for(
        each.point.position,
        each.point.mass,
        bodies[each.first - base..each.end - base],
      )
  }
}

// No body has left its split, and the others are where they were.
spec fn are_moved_within(splits: [Split], bodies: [Body], before: [Body], base: Int) -> Bool {
  opaque

  bodies.size == before.size and every cut in 0..=bodies.size {
    if is_between(splits, base + cut) { is_permutation(bodies[..cut], before[..cut]) }
  }
}

spec fn is_between(splits: [Split], cut: Int) -> Bool {
  every each in splits { cut <= each.first or each.end <= cut }
}

// Lists the next cubes that have to be split, and returns how many, and where it stopped. It stops
// at the end of a level, so they're in the order of their bodies.
fn list_splits(
  cubes: [Cube],
  from: Size,
  edit splits: [Split],
  body_count: ProofOnly<Int>,
) -> (Int, Int) {
  proved require from < cubes.size and splits.size > 0
  proved require is_linked(cubes, body_count) and body_count <= max_bodies
  proved require every k in 0..from { not needs_split(cubes[k]) }
  proved require every k in from..cubes.size { cubes[k].child == no_cube }
  claim 0 <= result.0 <= splits.size and from < result.1
  claim are_in_order(splits[..result.0], 0, body_count)
  claim are_pending(splits[..result.0], cubes, result.1)

  var count = 0, end = 0
  for at in from..cubes.size {
    invariant are_in_order(splits[..count], 0, end) and are_pending(splits[..count], cubes, at)

    cube = cubes[at]
    if count == splits.size or cube.first < end { return (count, at) }

    end = cube.end
    (splits[count].cube, splits[count].first, splits[count].end) = (at, cube.first, end)
    count += Int(end - cube.first > max_leaf_bodies)
  }

  (count, cubes.size)
}

// Measures and sorts each cube's bodies, in up to sixteen tasks. This doesn't recurse, since a
// recursion would stop the program if the caller's thread had a small stack.
fn split_all(edit bodies: [Body], edit splits: [Split], opening_angle: F64) {
  proved require are_in_order(splits, 0, bodies.size)
  claim is_permutation(bodies, old bodies) and are_cut(splits, old splits, bodies, 0)
  claim are_moved_within(old splits, bodies, old bodies, 0)

  in_halves(edit bodies, 0, edit splits, opening_angle, split_in_eight)
}

fn split_in_eight(edit bodies: [Body], base: Size, edit splits: [Split], opening_angle: F64) {
  proved require are_in_order(splits, base, base + bodies.size)
  claim is_permutation(bodies, old bodies) and are_cut(splits, old splits, bodies, base)
  claim are_moved_within(old splits, bodies, old bodies, base)

  in_halves(edit bodies, base, edit splits, opening_angle, split_in_four)
}

fn split_in_four(edit bodies: [Body], base: Size, edit splits: [Split], opening_angle: F64) {
  proved require are_in_order(splits, base, base + bodies.size)
  claim is_permutation(bodies, old bodies) and are_cut(splits, old splits, bodies, base)
  claim are_moved_within(old splits, bodies, old bodies, base)

  in_halves(edit bodies, base, edit splits, opening_angle, split_in_two)
}

fn split_in_two(edit bodies: [Body], base: Size, edit splits: [Split], opening_angle: F64) {
  proved require are_in_order(splits, base, base + bodies.size)
  claim is_permutation(bodies, old bodies) and are_cut(splits, old splits, bodies, base)
  claim are_moved_within(old splits, bodies, old bodies, base)

  in_halves(edit bodies, base, edit splits, opening_angle, split_each)
}

// Shares the splits between two tasks, by their bodies. `bodies` begins with body `base`.
inline fn in_halves(
  edit bodies: [Body],
  base: Size,
  edit splits: [Split],
  opening_angle: F64,
  task: pure fn(edit [Body], Size, edit [Split], F64),
) {
  proved require are_in_order(splits, base, base + bodies.size)
  claim is_permutation(bodies, old bodies) and are_cut(splits, old splits, bodies, base)
  claim are_moved_within(old splits, bodies, old bodies, base)

  if splits.size < 2 or splits[splits.size - 1].end - splits[0].first < 2 * bodies_per_task {
    return split_each(edit bodies, base, edit splits, opening_angle)
  }

  middle = (splits[0].first + splits[splits.size - 1].end) / 2
  half =
    splits.partition_point(each => each.first + each.end < 2 * middle).clamp(1, splits.size - 1)
  cut = splits[half].first
  prove are_in_order(splits[..half], base, cut)
  prove are_in_order(splits[half..], cut, base + bodies.size)
  bodies.edit_split(cut - base, (edit low_bodies, edit high_bodies) => {
    splits.edit_split(half, (edit low, edit high) => {
      _ = parallel.both_complete(
        () => task(edit low_bodies, base, edit low, opening_angle),
        () => task(edit high_bodies, cut, edit high, opening_angle),
      )
    })
  })

  proof halves_are_cut(splits, old splits, half, bodies, base, cut)
  proof halves_are_moved_within(old splits, half, bodies, old bodies, base, cut)
}

simd fn split_each(edit bodies: [Body], base: Size, edit splits: [Split], opening_angle: F64) {
  proved require are_in_order(splits, base, base + bodies.size)
  claim is_permutation(bodies, old bodies) and are_cut(splits, old splits, bodies, base)
  claim are_moved_within(old splits, bodies, old bodies, base)

  proof none_has_moved(splits, bodies, base)
  for at, edit each in splits {
    invariant are_cut(splits[..at], (old splits)[..at], bodies, base)

    spec (before, first, end) = (bodies, each.first - base, each.end - base)
    edit inside = bodies[each.first - base..each.end - base]
    extent = Extent.of(inside)
    each.point = point_mass(extent, opening_angle)
    each.cuts = split(edit inside, extent.middle())
    proof {
      stands_for_order(each.point, Order { bodies: before[first..end] }, bodies[first..end])
      moves_within(old splits, at, bodies, before, old bodies, base)
    }
  }
}

fn measure_leaves(bodies: [Body], edit cubes: [Cube], opening_angle: F64) {
  proved require every cube in cubes { 0 <= cube.first < cube.end <= bodies.size }
  proved require parents_are_measured(cubes, bodies)
  claim have_same_links(cubes, old cubes)
  claim every cube in cubes { is_measured(cube, bodies) }

  cubes.parallel_chunks(bodies_per_task, (_, edit chunk) => {
    measure_each_leaf(bodies, edit chunk, opening_angle)
  })
}

simd fn measure_each_leaf(bodies: [Body], edit cubes: [Cube], opening_angle: F64) {
  proved require every cube in cubes { 0 <= cube.first < cube.end <= bodies.size }
  proved require parents_are_measured(cubes, bodies)
  claim have_same_links(cubes, old cubes)
  claim every cube in cubes { is_measured(cube, bodies) }

  for edit cube in cubes {
    if cube.child != no_cube { continue }

    inside = bodies[cube.first..cube.end]
    cube.point = point_mass(Extent.of(inside), opening_angle)
  }
}

spec fn have_same_links(cubes: [Cube], others: [Cube]) -> Bool {
  cubes.size == others.size and every at, cube in cubes {
    cube.first == others[at].first
      and cube.end == others[at].end
      and cube.child == others[at].child
      and cube.next == others[at].next
  }
}

// Gives each split cube its children, and returns how many cubes are then in use.
fn add_splits(
  edit cubes: [Cube],
  used: Int,
  end: ProofOnly<Int>,
  splits: [Split],
  bodies: ProofOnly<List<Body>>,
) -> Int fails Problem {
  proved require 0 <= used <= cubes.size and is_growing(cubes[..used], bodies.size)
  proved require are_in_order(splits, 0, bodies.size) and are_pending(splits, cubes[..used], end)
  proved require are_cut(splits, splits, bodies, 0) and parents_are_measured(cubes[..used], bodies)
  proved require every k in end..used { cubes[k].child == no_cube }
  claim if cubes.size >= 2 * bodies.size { succeeds }
  claim if succeeds {
    used <= result <= cubes.size
      and is_growing(cubes[..result], bodies.size)
      and parents_are_measured(cubes[..result], bodies)
      and (every k in 0..end { not needs_split(cubes[k]) })
      and every k in end..result { cubes[k].child == no_cube }
  }

  var free = used
  for at, each in splits {
    invariant used <= free <= cubes.size and is_growing(cubes[..free], bodies.size)
    invariant are_pending(splits[at..], cubes[..free], end)

    spec before = cubes[..free]
    free = add_children(edit cubes, free, each)
    proof keeps_growing(before, cubes[..free], each.cube, bodies.size)
  }

  free
}

// `cubes` is `before` with new leaves at its end, which share out the bodies of cube `at`.
spec fn adds_children(cubes: [Cube], before: [Cube], at: Int) -> Bool {
  0 <= at < before.size
    and before.size + 2 <= cubes.size
    and identical(cubes[..before.size], before.with_item_at(at, Cube {
      ..before[at],
      child: cubes[at].child,
      point: cubes[at].point,
    }))
    and cubes[at].child == before.size
    and are_children(cubes, before.size, before[at], before[at].end)
}

// The cubes from `first` on are leaves that share out the parent's bodies up to `end`.
spec fn are_children(cubes: [Cube], first: Int, parent: Cube, end: Int) -> Bool {
  0 <= first < cubes.size
    and cubes[first].first == parent.first
    and cubes[cubes.size - 1].end == end
    and most_to_come(cubes[first..]) == 2 * (end - parent.first - (cubes.size - first))
    and every k in first..cubes.size {
      parent.first <= cubes[k].first < cubes[k].end <= end
        and cubes[k].child == no_cube
        and cubes[k].next == (if cubes[k].end == parent.end { parent.next } else { k + 1 })
        and (k + 1 == cubes.size or cubes[k + 1].first == cubes[k].end)
        and every earlier in first..k { cubes[earlier].end <= cubes[k].first }
    }
}

// Appends a cube for each part of a split that isn't empty, and returns how many are then in use.
fn add_children(edit cubes: [Cube], used: Int, split: Split) -> Int fails Problem {
  proved require split.cube < used <= cubes.size
  proved require cubes[split.cube].first == split.first and cubes[split.cube].end == split.end
  proved require divides(split.cuts, split.end - split.first)
  claim if used + split.end - split.first <= cubes.size { succeeds }
  claim if succeeds {
    used < result <= cubes.size
      and adds_children(cubes[..result], (old cubes)[..used], split.cube)
      and identical(cubes[split.cube].point, split.point)
  }

  (at, cuts) = (split.cube, split.cuts)
  parent = cubes[at]
  var free = used
  for part in 0..8 {
    invariant used <= free <= cubes.size and free - used <= cuts[part]
    invariant identical(cubes[..used], (old cubes)[..used])
    invariant if free == used {
      cuts[part] == 0
    } else {
      are_children(cubes[..free], used, parent, parent.first + cuts[part])
    }

    invariant free >= used + 2 or every k in 0..=part { cuts[k] == 0 or cuts[k] == cuts[part] }

    (first, end) = (parent.first + cuts[part], parent.first + cuts[part + 1])
    if first == end { continue }
    if free == cubes.size { fail :out_of_scratch }

    cubes[free] = Cube { first, end, next: if end == parent.end { parent.next } else { free + 1 } }
    free += 1
  }

  (cubes[at].child, cubes[at].point) = (used, split.point)
  free
}

fn point_mass(extent: Extent, opening_angle: F64) -> PointMass {
  // Bodies at one position, or with no mass, pull exactly as a point does from any distance.
  is_exact = extent.side() == 0.0 or extent.mass == 0.0

  // Adding the offset (Barnes, 1994) protects a star that's next to the light end of a lopsided
  // cube.
  offset = extent.low.plus(extent.high).times(0.5).minus(extent.center_of_mass).length()
  reach = if is_exact { 0.0 } else { extent.side() / opening_angle + offset }
  PointMass {
    position: extent.center_of_mass,
    mass: extent.mass,
    reach_squared: reach * reach,
    spread: extent.spread,
  }
}
