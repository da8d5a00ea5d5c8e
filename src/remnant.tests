import random
import ./direct { direct_energy }
import ./dirty { dirty_cubes, dirty_pulls }
import ./samples { Shape, Star, bodies_of, knots, moved, packed, plummer, scatter, view }

const exact = Settings { gravitational_constant: 1.0, softening: 0.01, opening_angle: 0.0 }

// Returns the indexes of the stars that are held, in order.
fn survivors(stars: [Star], settings: Settings = exact) -> List<Int> {
  numbers = packed(stars)
  var bodies = bodies_of(stars)
  var pulls = dirty_pulls(stars.size), cubes = dirty_cubes(2 * stars.size)
  held = strip(view(numbers), settings, edit bodies, edit pulls, edit cubes)
  bodies[..held].map(body => body.star).sorted()
}

// A star on the x axis that moves along y.
fn star(x: F64, speed: F64, mass: F64) -> Star {
  Star { position: Vector(x, 0.0, 0.0), velocity: Vector(0.0, speed, 0.0), mass }
}

test "a point mass holds the tracers that are below escape speed, however it moves" {
  drift = each(0.0, 0.1, -1e6 / 3.0)
  expect survivors([
    star(1.5, drift + 1.99, 0.0),
    star(1.5, drift + 2.01, 0.0),
    star(0.0, drift, 3.0),
  ]) == [0, 2]
}

test "a star that only an escaper was holding is stripped in a later round" {
  core = [star(0.0, 0.0, 10.0), star(1.0, 0.0, 10.0)]
  follower = star(100.1, 2.0, 0.0)
  expect survivors(core + [star(100.0, 0.0, 1.0), follower]) == [0, 1, 2, 3]
  expect survivors(core + [star(100.0, 2.0, 1.0), follower]) == [0, 1]
}

test "a fast tail doesn't take the core with it" {
  core = scatter(:ball, 100, 1)
  tail = scatter(:ball, each(1, 30, 80), 2)
    .map(each => Star { ..each, velocity: each.velocity.plus(Vector(1e4, 0.0, 0.0)), mass: 0.5 })
  expect survivors(core + tail) == List.filled_by(100, index => index)
}

test "a pair that flies apart leaves its heavier star, or neither in a tie" {
  expect survivors([star(0.0, -9.0, 1.0), star(1.0, 9.0, 2.0)]) == [1]
  expect survivors([star(0.0, -9.0, 1.0), star(1.0, 9.0, 1.0)]) == []
}

test "escapers of equal energy are all dropped, however their mean rounds" {
  expect survivors([star(0.0, 0.0, 1.0)] + List.filled(each(1..40), star(1.0, 3.3, 0.0))) == [0]
}

test "tracers alone hold nothing" {
  expect survivors(List.filled(each(0, 1, 50), star(1.0, 0.0, 0.0))) == []
}

test "the stars that remain hold each other" (shape: Shape, count: u8, seed: Int) {
  stars = scatter(shape, count / 2, seed)
  settings = Settings { ..exact, gravitational_constant: 8.0 / F64(stars.size + 1), softening: 1.0 }
  held = survivors(stars, settings).map(index => stars[index])
  for index in 0..held.size { expect direct_energy(held, index, settings) <= 1e-12 }
}

// The plain version removes the one worst escaper, and then works everything out again.
fn survivors_one_by_one(stars: [Star], settings: Settings) -> List<Int> {
  var held = List.filled_by(stars.size, index => index)
  loop {
    rest = held.map(index => stars[index])
    energies = List.filled_by(rest.size, at => direct_energy(rest, at, settings))
    worst = energies.find_max_by(each => each) else return held
    if energies[worst] <= 0.0 { return held }
    _ = held.remove(worst)
  }
}

test "a warm cluster keeps the stars that it would if they left one by one" {
  stars = scatter(:ball, 80, each(1..=5))
  settings = Settings { ..exact, gravitational_constant: 0.15 }
  held = survivors(stars, settings)
  expect 20 < held.size < 78
  expect held == survivors_one_by_one(stars, settings)
}

// The shortcut has to leave all the bodies in the order that the long way does. Returns how many
// remain.
fn expect_same_round(stars: Stars, edit bodies: [Body], settings: Settings) -> Int {
  var pulls = dirty_pulls(bodies.size), cubes = dirty_cubes(2 * bodies.size)
  used = tree.build(edit bodies, edit cubes, settings.opening_angle)
  var quick = copy bodies
  kept = try_round(stars, settings, edit quick, edit pulls, cubes[..used])

  walk_tree(bodies, edit pulls, cubes[..used], settings)
  held = drop_escapers(stars, edit bodies, edit pulls)
  expect kept == held and quick == bodies
  held
}

fn expect_same_rounds(stars: [Star], settings: Settings) {
  numbers = packed(stars)
  var bodies = bodies_of(stars)
  while bodies.any(body => body.mass > 0.0) {
    held = expect_same_round(view(numbers), edit bodies, settings)
    if held == bodies.size { return }

    bodies.truncate(held)
  }
}

type Motions = warm | tied | drifting | with_bullet | with_heavy_tail

fn set_moving(stars: [Star], motions: Motions) -> List<Star> {
  match motions {
    :warm => stars.list()
    :tied => stars.map(each => Star {
      position: each.position,
      velocity: Vector(each.velocity.x.round(), 0.0, 0.0),
    })
    :drifting => moved(stars, Vector(1e9, 0.0, 0.0), Vector(0.0, 1e13, 0.0))
    :with_bullet => stars.list() + [star(0.0, 1e8, 1e-9)]
    :with_heavy_tail => stars.list() + [star(1e9, 1e3, 1e9), star(-1e9, -1e3, 1e9)]
  }
}

test "the shortcut drops what the long way does" (
  shape: Shape,
  motions: Motions,
  count: u8,
  strength: u8,
  angle: u8,
  softening: u8,
  seed: Int,
) {
  stars = set_moving(scatter(shape, count, seed), motions)
  expect_same_rounds(stars, Settings {
    gravitational_constant: F64(1 + strength % 32) / F64(stars.size + 1),
    softening: each(0.5, F64(0.5).powi(Int(softening % 40) - 6)),
    opening_angle: F64(angle) / 128.0,
  })
}

// The shortcut gives each part 1,024 stars, so these make two to four parts.
fn in_several_parts(shape: Shape, seed: Int) -> List<Star> {
  var rng = random.new(seed)
  scatter(shape, 1025 + rng.below(2200), seed)
}

// From far wider than the galaxy to far below the gaps between its stars, at any usual angle.
fn any_settings(stars: [Star], edit rng: random.Rng) -> Settings {
  Settings {
    gravitational_constant: (1.0 + 15.0 * rng.float()) / F64(stars.size),
    softening: F64(10.0).pow(1.5 - 6.0 * rng.float()),
    opening_angle: 0.4 + 1.2 * rng.float(),
  }
}

test "the shortcut drops what the long way does, in several parts and at any softening" (
  shape: Shape,
  motions: Motions,
  seed: Int,
) {
  set_time_limit(120s)
  var rng = random.new(seed)
  stars = set_moving(in_several_parts(shape, seed), motions)
  numbers = packed(stars)
  var bodies = bodies_of(stars)
  _ = expect_same_round(view(numbers), edit bodies, any_settings(stars, edit rng))
}

// Slows the stars that have mass until they're well held, and gives each tracer `speed` times its
// escape speed. That moves no star, so the tree and the potentials stay as they are.
fn near_escape(stars: [Star], settings: Settings, speed: fn(Int) -> F64) -> List<Star> {
  var bodies = bodies_of(stars), moving = stars.list()
  var pulls = dirty_pulls(stars.size), cubes = dirty_cubes(2 * stars.size)
  used = tree.build(edit bodies, edit cubes, settings.opening_angle)
  walk_tree(bodies, edit pulls, cubes[..used], settings)

  slow = 0.1 * (pulls.map(pull => -pull.potential).min() else 0.0).sqrt()
  for edit each in moving { each.velocity = each.velocity.times(slow) }

  numbers = packed(moving)
  frame = Remnant.of(view(numbers), bodies).velocity
  for at, body in bodies {
    if body.mass > 0.0 { continue }

    heading = stars[body.star].velocity
    wanted = speed(body.star) * (-2.0 * pulls[at].potential).sqrt()
    moving[body.star].velocity = frame.plus(heading.times(wanted / heading.length()))
  }

  moving
}

// A bound that's deeper than its potential by a few billionths would keep a star that escapes.
fn expect_close_fates(placed: [Star], settings: Settings) {
  stars = near_escape(placed, settings, star => if star % 8 == 0 { 1.0 - 1e-9 } else { 1.0 + 1e-9 })
  numbers = packed(stars)
  var bodies = bodies_of(stars)
  held = expect_same_round(view(numbers), edit bodies, settings)
  expect bodies[..held].all(body => body.mass > 0.0 or body.star % 8 == 0)
  expect bodies[held..].all(body => body.mass == 0.0 and body.star % 8 != 0)
}

test "no star that barely escapes is held, and none that's barely held is dropped" (
  shape: Shape,
  seed: Int,
) {
  set_time_limit(120s)
  var rng = random.new(seed)
  offset = Vector(F64(10.0).powi(rng.below(12)), 0.0, 0.0)
  stars = moved(in_several_parts(shape, seed), offset, zero)
  expect_close_fates(stars, any_settings(stars, edit rng))
}

test "no star that barely escapes is held, where its bound is nearly its potential" (seed: Int) {
  set_time_limit(120s)
  var rng = random.new(seed)
  offset = if rng.chance(0.5) { 0.0 } else { F64(10.0).pow(9.0 + 6.0 * rng.float()) }
  stars = moved(knots(edit rng), Vector(offset, 0.0, 0.0), zero)
  expect_close_fates(stars, Settings {
    ..any_settings(stars, edit rng),
    opening_angle: if rng.chance(0.3) { 0.0 } else { 2.0 * rng.float() },
  })
}

// Here the last bits of the mean velocity decide, in whichever part the star is.
test "a star at just its escape speed meets the same fate as it does the long way" (
  shape: Shape,
  seed: Int,
) {
  set_time_limit(120s)
  var rng = random.new(seed)
  placed = in_several_parts(shape, seed)
  settings = any_settings(placed, edit rng)
  rarity = 1 << rng.below(8)
  stars = near_escape(placed, settings, star => if star % rarity == 0 { 1.0 } else { 0.5 })

  numbers = packed(stars)
  var bodies = bodies_of(stars)
  _ = expect_same_round(view(numbers), edit bodies, settings)
}

test "the shortcut dissolves a hot galaxy of several parts as the long way does" {
  var rng = random.new(1)
  stars = set_moving(plummer(2500, 0.0004, 1.0, edit rng), each(Motions.warm, :with_bullet))
  settings = Settings {
    gravitational_constant: each(0.3, 0.5),
    softening: 0.05,
    opening_angle: 0.7,
  }

  expect_same_rounds(stars, settings)
}

test "the shortcut settles ties, and a galaxy that loses all of its mass" {
  expect_same_rounds([star(0.0, 0.0, 1.0)] + List.filled(each(0..40), star(1.0, 3.3, 0.0)), exact)
  expect_same_rounds([star(0.0, -9.0, 1.0), star(1.0, 9.0, 1.0), star(0.5, 0.0, 0.0)], exact)
}

test "stars that may overflow are stripped the long way, which refuses them" {
  extreme = each(star(1e200, 0.0, 1.0), star(1.0, 1e200, 1.0), star(1.0, 0.0, 1e308))
  stars = scatter(:ball, min_bodies_for_shortcut, 1) + [extreme, extreme]
  expect survivors(stars) fails :infinite_result(_)

  pile = scatter(:pile, min_bodies_for_shortcut, 1)
  expect survivors(pile, Settings { ..exact, softening: each(0.0, 1e-200) }) fails :infinite_result(
    _
  )
}
