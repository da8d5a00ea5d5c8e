// The lemmas behind src/tree.stet's claims.

part of tree

proof fn keeps_growing(before: [Cube], cubes: [Cube], at: Int, body_count: Int) {
  require is_growing(before, body_count), adds_children(cubes, before, at)
  require before[at].child == no_cube
  claim is_growing(cubes, body_count)

  prove is_linked(cubes, body_count)
  prove every k in 0..before.size { k == at or may_precede(before[k], before[at]) }
}

proof fn stands_for_order(point: PointMass, order: Order, bodies: [Body]) {
  require is_permutation(order.bodies, bodies)
  require identical(point.mass, total_mass(order.bodies))
  require identical(point.position, center_of_mass(order.bodies))
  claim stands_for(point.position, point.mass, bodies)
}

proof fn none_has_moved(splits: [Split], bodies: [Body], base: Int) {
  claim are_moved_within(splits, bodies, bodies, base)
}

// `bodies` is `before` with those of one split reordered.
proof fn moves_within(
  splits: [Split],
  at: Int,
  bodies: [Body],
  before: [Body],
  start: [Body],
  base: Int,
) {
  require 0 <= at < splits.size, bodies.size == before.size

  spec (first, end) = (splits[at].first - base, splits[at].end - base)

  require 0 <= first <= end <= bodies.size, is_permutation(bodies[first..end], before[first..end])
  require identical(bodies[..first], before[..first]), identical(bodies[end..], before[end..])
  require are_moved_within(splits, before, start, base)

  claim are_moved_within(splits, bodies, start, base)
}

proof fn halves_are_cut(
  splits: [Split],
  before: [Split],
  half: Int,
  bodies: [Body],
  base: Int,
  cut: Int,
) {
  require 0 <= half <= splits.size, splits.size == before.size, 0 <= cut - base <= bodies.size
  require are_cut(splits[..half], before[..half], bodies[..cut - base], base)
  require are_cut(splits[half..], before[half..], bodies[cut - base..], cut)
  claim are_cut(splits, before, bodies, base)
}

proof fn halves_are_moved_within(
  splits: [Split],
  half: Int,
  bodies: [Body],
  before: [Body],
  base: Int,
  middle: Int,
) {
  spec size = middle - base

  require 0 <= half <= splits.size, bodies.size == before.size, 0 <= size <= bodies.size
  require is_permutation(bodies[..size], before[..size])
  require are_moved_within(splits[..half], bodies[..size], before[..size], base)
  require are_moved_within(splits[half..], bodies[size..], before[size..], middle)

  claim are_moved_within(splits, bodies, before, base)

  prove every cut in 0..=bodies.size {
    if is_between(splits, base + cut) { is_permutation(bodies[..cut], before[..cut]) }
  } by {
    if cut > size {
      keeps_bodies(splits[half..], bodies[size..], before[size..], middle, 0, cut - size)
    }
  }
}

// A range that cuts no split in two has the bodies that it had.
proof fn keeps_bodies(
  splits: [Split],
  bodies: [Body],
  before: [Body],
  base: Int,
  first: Int,
  end: Int,
) {
  require are_moved_within(splits, bodies, before, base), bodies.size == before.size
  require 0 <= first <= end <= bodies.size
  require first == 0 or is_between(splits, base + first), is_between(splits, base + end)
  claim is_permutation(bodies[first..end], before[first..end])
}

// Only leaves are split, and a parent has all of a leaf's bodies or none.
proof fn parents_stay_measured(
  cubes: [Cube],
  end: Int,
  splits: [Split],
  before: [Body],
  bodies: [Body],
) {
  require is_nested(cubes), are_pending(splits, cubes, end), parents_are_measured(cubes, before)
  require are_moved_within(splits, bodies, before, 0), bodies.size == before.size
  claim parents_are_measured(cubes, bodies)

  prove every cube in cubes {
    if cube.child != no_cube { is_measured(cube, bodies) }
  } by {
    keeps_bodies(splits, bodies, before, 0, cube.first, cube.end)
  }
}
