import random
import ./dirty { dirty_cubes }
import ./plain
import ./samples { Shape, Star, bodies_of, plummer, scatter }

data Tree { bodies: List<Body>, cubes: List<Cube> }

fn Tree.of(take bodies: List<Body>, room: Size) -> Tree {
  var cubes = dirty_cubes(room)
  used = build(edit bodies, edit cubes, 0.5)
  Tree { bodies, cubes: cubes[..used] }
}

fn Tree.children(self, parent: Cube) -> List<Cube> {
  var children = List<Cube>(), at = parent.child
  while at != no_cube and at != parent.next {
    children.push(@cubes[at])
    at = @cubes[at].next
  }

  children
}

fn Tree.extent(self, cube: Cube) -> Extent { Extent.of(@bodies[cube.first..cube.end]) }

fn cubes_used(shape: Shape, count: Size, room: Size) -> Int {
  Tree.of(bodies_of(scatter(shape, count, 1)), room).cubes.size
}

test "each cube is shared out among its children, and weighs what its bodies do" (
  shape: Shape,
  count: u8,
  seed: Int,
) {
  original = bodies_of(scatter(shape, count, seed))
  tree = Tree.of(original, 2 * original.size)
  expect tree.bodies.sorted_by(body => body.star) == original

  for cube in tree.cubes {
    inside = tree.bodies[cube.first..cube.end]
    children = tree.children(cube)
    expect children.is_empty() == (inside.size <= max_leaf_bodies)
    expect children.map(child => child.first) + [cube.end]
        == [cube.first] + children.map(child => child.end)
      or children.is_empty()

    var mass = 0.0, moment = zero
    for body in inside {
      mass += body.mass
      moment = moment.plus(body.position.times(body.mass))
    }

    inertia =
      inside.sum(body => body.mass * body.position.minus(cube.point.position).length_squared())
    expect (cube.point.spread * mass).is_near(inertia, 1e-8)
    expect cube.point.mass.is_near(mass, 1e-11)
    expect cube.point.position.times(mass).minus(moment).length() < 1e-11
  }
}

test "a cube is at most half as wide as its parent" (count: u8, seed: Int) {
  tree = Tree.of(bodies_of(scatter(each(Shape.ball, :disk), count, seed)), 512)
  for cube in tree.cubes {
    side = tree.extent(cube).side()
    expect tree.children(cube).all(child => tree.extent(child).side() <= side / 2.0)
  }
}

// Cubes that overlap have to open each other, however small they get. Only those of no size may
// share a position, since they pull exactly as a point does.
fn expect_cubes_are_apart(stars: [Star]) {
  tree = Tree.of(bodies_of(stars), 2 * stars.size)
  for cube in tree.cubes {
    box = tree.extent(cube)
    if box.side() == 0.0 { continue }

    in_box =
      tree.bodies.filter(body => body.position.highest(box.low).lowest(box.high) == body.position)
    expect in_box == tree.bodies[cube.first..cube.end]
  }
}

test "a cube that has a size has every body that's in its box" (
  shape: Shape,
  count: u8,
  seed: Int,
) {
  expect_cubes_are_apart(scatter(shape, count, seed))
}

// One of the `width` doubles from `start` up.
fn nudged(start: F64, width: Int, edit rng: random.Rng) -> F64 {
  var number = start
  for _ in 0..rng.below(width) { number = number.nextafter(F64.infinity()) }
  number
}

test "cubes that are a few rounding errors wide don't overlap" (
  corner: Vector,
  count: u8,
  seed: Int,
) {
  var rng = random.new(seed), stars = List<Star>()
  (x, y, z) = (1 + rng.below(4), 1 + rng.below(4), 1 + rng.below(4))
  for _ in 0..count {
    stars.push(Star {
      position: Vector(
        nudged(corner.x, x, edit rng),
        nudged(corner.y, y, edit rng),
        nudged(corner.z, z, edit rng),
      ),
    })
  }

  // The library refuses any other position.
  expect_cubes_are_apart(stars.filter(star => star.position.is_finite()))
}

test "a tree fits in exactly the cubes that it uses, and no fewer" {
  shape = each(Shape.all)
  needed = cubes_used(shape, 100, 200)
  expect cubes_used(shape, 100, needed) == needed
  expect cubes_used(shape, 100, each(0, 1, needed - 1)) fails :out_of_scratch
}

test "stars at one position make a small tree" { expect cubes_used(:pile, 4096, 8192) == 1023 }

test "the deepest trees take nearly two cubes for each star" {
  expect cubes_used(:shrinking_gaps, 700, 1400) == 2 * (700 - max_leaf_bodies) + 1
}

test "no stars need no cubes" { expect cubes_used(:ball, 0, 0) == 0 }

fn expect_plain_tree(stars: [Star]) {
  tree = Tree.of(bodies_of(stars), 2 * stars.size)
  var bodies = bodies_of(stars)
  cubes = tree.cubes.map(cube => Cube { ..cube, point: PointMass { ..cube.point, spread: 0.0 } })
  expect cubes == plain.build(edit bodies, 0.5)
  expect tree.bodies == bodies
}

test "the tree is exactly the plain one" (shape: Shape, count: u8, seed: Int) {
  expect_plain_tree(scatter(shape, count, seed))
}

test "a tree that's shared among threads is exactly the plain one" {
  var rng = random.new(1)
  expect_plain_tree(each(plummer(20_000, 1.0, 1.0, edit rng), scatter(:three_piles, 9000, 1)))
}
