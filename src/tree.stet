// Sorts bodies into nested cubes, in the caller's scratch space.
//
// A cube's bodies are side by side, and so are its children. Each cube links to the one to visit
// after it, so neither building the tree nor walking it needs a stack, however deep it is.

import parallel
import ./body { Body, Cuts, Extent, divides, split }
import ./problem { Problem }
import ./vector { Vector, zero }

// A cube with more bodies than this is split. Timings from 8 to 16 hardly differ.
pub const max_leaf_bodies = 12

// This many cubes are split at a time, and fewer bodies than this aren't shared among threads.
const splits_at_once = 256
const bodies_per_task = 2048

// The link to no cube. It's the root's index, since nothing links to that.
pub const no_cube = 0

// What a cube looks like from far away.
pub data PointMass {
  position: Vector,
  mass: F64,
  // The square of the distance from `position` within which the cube has to be opened.
  reach_squared: F64,
  // The mean square distance of its mass from `position`, or a little more.
  spread: F64,
}

const no_point = PointMass { position: zero, mass: 0.0, reach_squared: 0.0, spread: 0.0 }

// Scratch space for one cube of the tree.
pub data Cube {
  // It contains bodies[first..end].
  first: Int,
  end: Int,
  // The first of the cubes inside it.
  child: Int = no_cube,
  // The cube whose bodies come next: its sibling, or else an ancestor's.
  next: Int,
  point: PointMass = no_point,
}

// Whichever links a walk follows from the root, it passes each of the bodies once, in order.
pub spec fn is_tree(cubes: [Cube], body_count: Int) -> Bool {
  cubes.size > 0 and cubes[0].first == 0 and every at, cube in cubes {
    0 <= cube.first < cube.end <= body_count
      and (cube.child == no_cube
        or (at < cube.child < cubes.size and cubes[cube.child].first == cube.first))
      and if cube.next == no_cube {
        cube.end == body_count
      } else {
        0 < cube.next < cubes.size and cubes[cube.next].first == cube.end
      }
  }
}

// The most cubes that can ever be made inside these.
spec fn most_descendants(cubes: [Cube]) -> Int {
  cubes.sum(cube => 2 * (cube.end - cube.first - 1))
}

// Reorders the bodies, and returns how many of the cubes it used. Two for each body are enough.
pub fn build(edit bodies: [Body], edit cubes: [Cube], opening_angle: F64) -> Int fails Problem {
  claim is_permutation(bodies, old bodies)
  claim if succeeds {
    0 <= result <= cubes.size and (bodies.is_empty() or is_tree(cubes[..result], bodies.size))
  }

  claim if cubes.size >= 2 * bodies.size { succeeds }

  if bodies.is_empty() { return 0 }
  if cubes.is_empty() { fail :out_of_scratch }

  // Room for many splits would take longer to clear than a small tree takes to build.
  used = if bodies.size < 2 * bodies_per_task {
    grow<1>(edit bodies, edit cubes, opening_angle)
  } else {
    grow<splits_at_once>(edit bodies, edit cubes, opening_angle)
  }

  measure_leaves(bodies, edit cubes[..used], opening_angle)
  used
}

// Makes the root and all that's inside it, splitting n cubes at a time. Returns how many it used.
fn grow<n>(edit bodies: [Body], edit cubes: [Cube], opening_angle: F64) -> Int fails Problem {
  require not bodies.is_empty(), not cubes.is_empty()
  claim is_permutation(bodies, old bodies)
  claim if succeeds {
    0 <= result <= cubes.size and is_tree(cubes[..result], bodies.size)
  }

  claim if cubes.size >= 2 * bodies.size { succeeds }

  // cubes[at..used] have no children yet. splits[next..ready] are for the first that will have any.
  cubes[0] = Cube { first: 0, end: bodies.size, next: no_cube }
  var splits = [Split {}; n], next = 0, ready = 0, at = 0, used = 1
  while at < used {
    invariant 0 <= at <= used <= cubes.size
    invariant is_tree(cubes[..used], bodies.size)
    invariant used + most_descendants(cubes[at..used]) <= 2 * bodies.size

    if cubes[at].end - cubes[at].first > max_leaf_bodies {
      if next == ready {
        (next, ready) = (0, list_splits(cubes[at..used], edit splits))
        split_all(edit bodies, edit splits[..ready], opening_angle)
      }

      cubes[at].point = splits[next].point
      used = add_children(edit cubes, used, at, splits[next].cuts)
      next += 1
    }

    at += 1
  }

  used
}

// The bodies of a cube that has to be split, and what came of that.
data Split { first: Int = 0, end: Int = 0, point: PointMass = no_point, cuts: Cuts = [0; 9] }

// Lists the first of these cubes that have to be split, and returns how many. It stops at the end
// of a level, so they're in the order of their bodies.
fn list_splits(cubes: [Cube], edit splits: [Split]) -> Int {
  var count = 0, end = 0
  for cube in cubes {
    if count == splits.size or cube.first < end { break }

    end = cube.end
    (splits[count].first, splits[count].end) = (cube.first, end)
    count += Int(end - cube.first > max_leaf_bodies)
  }

  count
}

// Measures and sorts each cube's bodies, in up to sixteen tasks. This doesn't recurse, since a
// recursion would stop the program if the caller's thread had a small stack.
fn split_all(edit bodies: [Body], edit splits: [Split], opening_angle: F64) {
  claim is_permutation(bodies, old bodies)

  in_halves(edit bodies, 0, edit splits, opening_angle, split_in_eight)
}

fn split_in_eight(edit bodies: [Body], base: Int, edit splits: [Split], opening_angle: F64) {
  claim is_permutation(bodies, old bodies)

  in_halves(edit bodies, base, edit splits, opening_angle, split_in_four)
}

fn split_in_four(edit bodies: [Body], base: Int, edit splits: [Split], opening_angle: F64) {
  claim is_permutation(bodies, old bodies)

  in_halves(edit bodies, base, edit splits, opening_angle, split_in_two)
}

fn split_in_two(edit bodies: [Body], base: Int, edit splits: [Split], opening_angle: F64) {
  claim is_permutation(bodies, old bodies)

  in_halves(edit bodies, base, edit splits, opening_angle, split_each)
}

// Shares the splits between two tasks, by their bodies. `bodies` begins with body `base`.
inline fn in_halves(
  edit bodies: [Body],
  base: Int,
  edit splits: [Split],
  opening_angle: F64,
  task: pure fn(edit [Body], Int, edit [Split], F64),
) {
  if splits.size < 2 or splits[splits.size - 1].end - splits[0].first < 2 * bodies_per_task {
    return split_each(edit bodies, base, edit splits, opening_angle)
  }

  middle = (splits[0].first + splits[splits.size - 1].end) / 2
  half =
    splits.partition_point(each => each.first + each.end < 2 * middle).clamp(1, splits.size - 1)
  cut = splits[half].first
  bodies.edit_split(cut - base, (edit low_bodies, edit high_bodies) => {
    splits.edit_split(half, (edit low, edit high) => {
      _ = parallel.both_complete(
        () => task(edit low_bodies, base, edit low, opening_angle),
        () => task(edit high_bodies, cut, edit high, opening_angle),
      )
    })
  })
}

simd fn split_each(edit bodies: [Body], base: Int, edit splits: [Split], opening_angle: F64) {
  claim is_permutation(bodies, old bodies)

  for edit each in splits {
    edit inside = bodies[each.first - base..each.end - base]
    extent = Extent.of(inside)
    each.point = point_mass(extent, opening_angle)
    each.cuts = split(edit inside, extent.middle())
  }
}

fn measure_leaves(bodies: [Body], edit cubes: [Cube], opening_angle: F64) {
  claim have_same_links(cubes, old cubes)

  cubes.parallel_chunks(bodies_per_task, (_, edit chunk) => {
    measure_each_leaf(bodies, edit chunk, opening_angle)
  })
}

simd fn measure_each_leaf(bodies: [Body], edit cubes: [Cube], opening_angle: F64) {
  claim have_same_links(cubes, old cubes)

  for edit cube in cubes {
    if cube.child != no_cube { continue }
    cube.point = point_mass(Extent.of(bodies[cube.first..cube.end]), opening_angle)
  }
}

spec fn have_same_links(cubes: [Cube], others: [Cube]) -> Bool {
  cubes.size == others.size and every at, cube in cubes {
    cube.first == others[at].first
      and cube.end == others[at].end
      and cube.child == others[at].child
      and cube.next == others[at].next
  }
}

// Appends a cube for each part of cubes[at] that isn't empty, and returns how many are then in use.
fn add_children(edit cubes: [Cube], used: Int, at: Int, cuts: Cuts) -> Int fails Problem {
  require 0 <= at < used <= cubes.size
  spec size = old (cubes[at].end - cubes[at].first)
  require cubes[at].first >= 0 and divides(cuts, cubes[at].end - cubes[at].first)
  claim if used + size <= cubes.size { succeeds }
  claim if succeeds { used < result <= cubes.size }
  claim if succeeds {
    every count: Int {
      if is_tree((old cubes)[..used], count) { is_tree(cubes[..result], count) }
    }
  }

  claim if succeeds {
    result + most_descendants(cubes[at + 1..result])
      <= used + most_descendants((old cubes)[at..used])
  }

  parent = cubes[at]
  var free = used
  for part in 0..8 {
    invariant used <= free <= cubes.size and free - used <= cuts[part]
    invariant identical(cubes[..used], (old cubes)[..used])
    invariant most_descendants(cubes[used..free]) == 2 * (cuts[part] - (free - used))
    invariant if free == used {
      cuts[part] == 0
    } else {
      cubes[used].first == parent.first and cubes[free - 1].end == parent.first + cuts[part]
    }

    invariant free >= used + 2 or every k in 0..=part { cuts[k] == 0 or cuts[k] == cuts[part] }
    invariant every k in used..free {
      parent.first <= cubes[k].first < cubes[k].end <= parent.end
        and cubes[k].child == no_cube
        and cubes[k].next == (if cubes[k].end == parent.end { parent.next } else { k + 1 })
        and (k + 1 == free or cubes[k + 1].first == cubes[k].end)
    }

    (first, end) = (parent.first + cuts[part], parent.first + cuts[part + 1])
    if first == end { continue }
    if free == cubes.size { fail :out_of_scratch }

    cubes[free] = Cube { first, end, next: if end == parent.end { parent.next } else { free + 1 } }
    free += 1
  }

  cubes[at].child = used
  free
}

fn point_mass(extent: Extent, opening_angle: F64) -> PointMass {
  // Bodies at one position, or with no mass, pull exactly as a point does from any distance.
  is_exact = extent.side() == 0.0 or extent.mass == 0.0

  // Adding the offset (Barnes, 1994) protects a star that's next to the light end of a lopsided
  // cube.
  offset = extent.low.plus(extent.high).times(0.5).minus(extent.center_of_mass).length()
  reach = if is_exact { 0.0 } else { extent.side() / opening_angle + offset }
  PointMass {
    position: extent.center_of_mass,
    mass: extent.mass,
    reach_squared: reach * reach,
    spread: extent.spread,
  }
}
