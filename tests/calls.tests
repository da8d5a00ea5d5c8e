import math { tau }
import random
import /src/direct { direct_energy, direct_sum }
import /src/energy { Energy }
import /src/remnant { Remnant }
import /src/samples {
  ClumpKind, Rotor, Shape, Star, as_one, between, circling, cloud, direction, disk_and_clump,
  far_clump, jack, moved, plummer, rotor, scatter,
}
import /src/settings { Settings }
import /src/vector { Vector, zero }
import ./caller { Caller, Shortage, exact, old_energy, old_vector, softened_exact }

test "two stars follow Newton's law" {
  var caller = Caller.in_turns([
    Star { position: Vector(0.0, 2.0, 0.0), velocity: Vector(3.0, 0.0, 4.0), mass: 1.0 },
    Star { position: zero, mass: 8.0 },
  ])
  total = caller.accelerate(exact)
  expect caller.accelerations[0].minus(Vector(0.0, -2.0, 0.0)).length() < 1e-14
  expect caller.accelerations[1].minus(Vector(0.0, 0.25, 0.0)).length() < 1e-14
  expect caller.energies[0].kinetic == 12.5 and caller.energies[0].potential.is_near(-4.0, 1e-14)
  expect total.kinetic == 12.5 and total.potential.is_near(-4.0, 1e-14)
}

test "galaxies can be measured in meters and kilograms" {
  var caller = Caller.in_turns([
    Star { position: zero, mass: 2e42 },
    Star { position: Vector(2e22, 0.0, 0.0), mass: 4e42 },
  ])
  total = caller.accelerate(Settings { ..exact, gravitational_constant: 6.674e-11 })
  expect (caller.accelerations[0].x / 6.674e-13).is_near(1.0, 1e-14)
  expect (total.potential / -2.6696e52).is_near(1.0, 1e-14)
}

test "each star gets its own answers" (shape: Shape, count: u8, seed: Int) {
  stars = scatter(shape, count / 2, seed)
  var caller = Caller.in_turns(stars)
  _ = caller.accelerate()
  for index, star in stars {
    sum = direct_sum(stars, index, softened_exact)
    expect caller.accelerations[index].minus(sum.acceleration).length() <= 1e-13 * sum.scale
    expect caller.energies[index].potential.is_near(sum.potential, 1e-10)
    expect caller.energies[index].kinetic == star.velocity.length_squared() / 2.0
  }
}

test "the system's energy is the sum over its stars and its pairs" (
  shape: Shape,
  count: u8,
  seed: Int,
) {
  stars = scatter(shape, count / 2, seed)
  var kinetic = 0.0, potential = 0.0
  for index, star in stars {
    kinetic += star.mass * star.velocity.length_squared() / 2.0
    for other in stars[..index] {
      distance = other.position.minus(star.position).length().hypot(softened_exact.softening)
      potential -= star.mass * other.mass / distance
    }
  }

  var caller = Caller.in_turns(stars)
  total = caller.accelerate()
  expect total.kinetic.is_near(kinetic, 1e-12 * kinetic)
  expect total.potential.is_near(potential, -1e-12 * potential)
}

test "no stars have no energy" {
  var caller = Caller.in_turns([])
  expect caller.accelerate() == Energy { kinetic: 0.0, potential: 0.0 }
}

test "a lone star feels nothing, and the outputs past it are left alone" {
  var caller = Caller.in_turns(scatter(:ball, 2, 1))
  caller.stars = [Star { position: old_vector }]
  expect caller.accelerate(each(softened_exact, exact)) == Energy { kinetic: 0.0, potential: 0.0 }
  expect caller.accelerations == [zero, old_vector] and caller.energies[1] == old_energy
}

test "running out of scratch space leaves the outputs untouched" {
  var caller = Caller.in_turns(scatter(each(Shape.all), 200, 1))
  caller.run_short(each(Shortage.of_bodies, :of_pulls, :of_cubes))
  expect caller.accelerate() fails :out_of_scratch
  expect caller.find_bound() fails :out_of_scratch
  expect caller.is_untouched()
}

test "stars at one position need softening, unless they're all tracers" {
  var caller = Caller.in_turns(List.filled(each(2, 100), Star { position: old_vector }))
  caller.homes.fill(0)
  expect caller.accelerate(exact) fails :infinite_result(_)
  expect caller.find_bound(exact) fails :infinite_result(_)
  expect caller.is_untouched()

  var tracers = Caller.in_turns(List.filled(100, Star { position: old_vector, mass: 0.0 }))
  expect tracers.accelerate(exact) == Energy { kinetic: 0.0, potential: 0.0 }
}

test "any numbers give finite answers, or else a failure that changes nothing" (
  stars: List<Star>,
  copies: u8,
  softening: F64,
) {
  var caller = Caller.in_turns(stars.flat_map(star => List.filled(copies % 8, star)))
  total = caller.accelerate(Settings { ..softened_exact, softening, opening_angle: 0.7 }) catch _ {
    expect caller.is_untouched()
    return
  }

  expect total.is_finite() and caller.energies.all(Energy.is_finite)
  expect caller.accelerations.all(Vector.is_finite)
}

test "an answer that overflows is refused" {
  huge = Vector(F64.max_value(), 0.0, 0.0)
  extreme = each(
    Star { position: huge },
    Star { position: zero, velocity: huge },
    Star { position: zero, mass: 1e308 },
  )
  var caller = Caller.in_turns(scatter(:ball, 40, 1) + List.filled(4, extreme))
  expect caller.accelerate() fails :infinite_result(_)
  expect caller.find_bound() fails :infinite_result(_)
  expect caller.is_untouched()
}

test "bad settings are refused" {
  bad = each(-1.0, F64.nan(), F64.infinity())
  settings = each(
    Settings { ..softened_exact, gravitational_constant: 0.0 },
    Settings { ..softened_exact, gravitational_constant: bad },
    Settings { ..softened_exact, softening: bad },
    Settings { ..softened_exact, opening_angle: bad },
  )
  var caller = Caller.in_turns(scatter(:ball, 3, 1))
  expect caller.accelerate(settings) fails :bad_settings
  expect caller.find_bound(settings) fails :bad_settings
}

test "a short output is refused" {
  var caller = Caller.in_turns(scatter(:ball, 3, 1))
  if each(true, false) { caller.accelerations.truncate(2) } else { caller.energies.truncate(2) }
  expect caller.accelerate() fails :bad_layout

  caller.is_bound.truncate(2)
  expect caller.find_bound() fails :bad_layout
}

test "each galaxy reports what it holds, and holds only its own stars" {
  (near, far, fast) = (Vector(4.0, 0.0, 0.0), Vector(1e3, 0.0, 0.0), Vector(0.0, 50.0, 0.0))
  var caller = Caller.in_turns([
    Star { position: zero, mass: 3.0 },
    Star { position: far, velocity: fast, mass: 5.0 },
    Star { position: far, velocity: fast },  // This one has left with the other galaxy.
    Star { position: far, velocity: fast, mass: 2.0 },
    Star { position: near, velocity: Vector(0.0, 0.0, 1.0) },
  ])
  caller.find_bound()
  expect caller.is_bound == [true, true, false, true, true]
  expect caller.remnants == [
    Remnant { star_count: 2, mass: 7.0, position: far, velocity: fast },
    Remnant {},
    Remnant {
      star_count: 2,
      mass: 4.0,
      position: Vector(1.0, 0.0, 0.0),
      velocity: Vector(0.0, 0.0, 0.25),
    },
  ]
}

test "every bound star is held by the bound stars of its galaxy" (
  shape: Shape,
  count: u8,
  seed: Int,
) {
  stars = scatter(shape, count, seed)
  settings = Settings {
    ..softened_exact,
    gravitational_constant: 16.0 / F64(stars.size + 1),
    softening: 1.0,
  }

  var caller = Caller.in_turns(stars)
  caller.find_bound(settings)
  for galaxy, remnant in caller.remnants {
    var held = List<Star>(), mass = 0.0
    for index, star in stars {
      if caller.is_bound[index] and caller.homes[index] == galaxy {
        held.push(star)
        mass += star.mass
      }
    }

    expect remnant.star_count == held.size and remnant.mass.is_near(mass, 1e-11)
    for index in 0..held.size { expect direct_energy(held, index, settings) <= 1e-12 }
  }
}

test "running out in the last galaxy leaves the first one's outputs untouched too" {
  var caller = Caller.in_turns(scatter(:pile, 200, 1))
  caller.homes.fill(2)
  caller.homes[..3].fill(0)
  caller.run_short(:of_cubes)
  expect caller.find_bound() fails :out_of_scratch
  expect caller.is_untouched()
}

test "a home that's unknown or missing is refused" {
  var caller = Caller.in_turns(scatter(:ball, 3, 1))
  caller.homes[1] = each(-1, 3)
  expect caller.find_bound() fails :unknown_galaxy(1)

  caller.homes.truncate(2)
  expect caller.find_bound() fails :bad_layout
}

test "any numbers give finite remnants, or else a failure that changes nothing" (
  stars: List<Star>,
  copies: u8,
) {
  var caller = Caller.in_turns(stars.flat_map(star => List.filled(copies % 8, star)))
  caller.find_bound(Settings { ..softened_exact, opening_angle: 0.7 }) catch _ {
    expect caller.is_untouched()
    return
  }

  for remnant in caller.remnants {
    expect remnant.mass.is_finite()
      and remnant.position.is_finite()
      and remnant.velocity.is_finite()
  }
}

// Galaxies that have lost most of their stars.

fn one_galaxy(stars: [Star], opening_angle: F64, softening: F64 = 0.0) -> Caller {
  var caller = Caller.in_turns(stars)
  caller.homes.fill(0)
  caller.find_bound(Settings { gravitational_constant: 1.0, softening, opening_angle })
  caller
}

fn Caller.bound_stars(self) -> List<Int> {
  first_stars(@is_bound.size).filter(star => @is_bound[star])
}

fn Remnant.is_near(self, other: Remnant) -> Bool {
  @star_count == other.star_count
    and @mass == other.mass
    and @position.minus(other.position).length() < 1e-9
    and @velocity.minus(other.velocity).length() < 1e-9
}

fn first_stars(count: Size) -> List<Int> { List.filled_by(count, star => star) }

// A galaxy's bound stars, which are its own or are among those that it has lost.
data Bound { own: List<Star>, lost: List<Star> }

// The stars are the galaxy's, and then those that it has lost. It has to hold what it would alone,
// apart from borderline stars, which may be one in `rarity`.
fn expect_holds_as_alone(
  galaxy: [Star],
  stars: [Star],
  opening_angle: F64,
  softening: F64 = 0.0,
  rarity: Int = 50,
) -> Bound {
  alone = one_galaxy(galaxy, opening_angle, softening)
  among = one_galaxy(stars, opening_angle, softening)
  expect alone.bound_stars().count(star => not among.is_bound[star]) <= galaxy.size / rarity

  bound = among.bound_stars().map(star => stars[star])
  own_count = among.is_bound[..galaxy.size].count(is_held => is_held)
  Bound { own: bound[..own_count], lost: bound[own_count..] }
}

const core_remnant = Remnant {
  star_count: 8,
  mass: 8.0,
  position: Vector(1e5, 0.0, 0.0),
  velocity: Vector(0.0, 300.0, 0.0),
}

// Places stars that are given as the core sees them.
fn at_core(stars: [Star]) -> List<Star> {
  moved(stars, core_remnant.position, core_remnant.velocity)
}

// Eight stars of this mass, at rest at the corners of a unit cube around the origin.
fn block(mass: F64) -> List<Star> {
  List.filled_by(8, corner => Star {
    position: Vector(F64(corner % 2) - 0.5, F64(corner / 2 % 2) - 0.5, F64(corner / 4) - 0.5),
    mass,
  })
}

fn core_of_eight() -> List<Star> { at_core(block(1.0)) }

fn ring(count: Size) -> List<Star> {
  List.filled_by(count, index => {
    angle = tau * F64(index + 1) / F64(count + 1)
    Star {
      position: Vector(angle.cos(), angle.sin(), 0.0).times(1e5),
      velocity: Vector(-angle.sin(), angle.cos(), 0.0).times(100.0),
    }
  })
}

// Two stars on the z axis, which move in opposite directions along x.
fn pair(distance: F64, speed: F64 = 0.0) -> List<Star> {
  [-1.0, 1.0].map(sign => Star {
    position: Vector(0.0, 0.0, sign * distance / 2.0),
    velocity: Vector(sign * speed, 0.0, 0.0),
  })
}

test "a core is found in a ring of lost stars, in any order" {
  var stars = core_of_eight() + ring(each(24, 792)), rng = random.new(each(1..=4))
  rng.shuffle(edit stars)
  caller = one_galaxy(stars, each(0.0, 0.5))
  expect caller.remnants[0] == core_remnant
  expect caller.is_bound == stars.map(star => star.velocity == core_remnant.velocity)
}

test "a star that passes through the middle of the core isn't bound" {
  passer = Star { position: core_remnant.position }
  caller = one_galaxy(core_of_eight() + ring(24) + [passer], each(0.0, 0.5))
  expect caller.remnants[0] == core_remnant and caller.bound_stars() == first_stars(8)
}

test "the core holds a slow tracer, and not a fast one" {
  tracers = at_core([
    Star { position: Vector(2.0, 0.0, 0.0), velocity: Vector(0.0, 1.0, 0.0), mass: 0.0 },
    Star { position: Vector(-2.0, 0.0, 0.0), velocity: Vector(0.0, 4.0, 0.0), mass: 0.0 },
  ])
  caller = one_galaxy(core_of_eight() + tracers + ring(24), each(0.0, 0.5))
  expect caller.remnants[0] == Remnant { ..core_remnant, star_count: 9 }
  expect caller.bound_stars() == first_stars(9)
}

test "a tight pair isn't taken for the core" {
  caller = one_galaxy(core_of_eight() + pair(0.002), each(0.0, 0.5))
  expect caller.remnants[0] == core_remnant and caller.bound_stars() == first_stars(8)
}

test "each of two galaxies finds its own core" {
  var caller = Caller.in_turns((core_of_eight() + ring(24)).flat_map(star => [
    star,
    Star { position: star.position.times(-1.0), velocity: star.velocity.times(-1.0) },
  ]))
  caller.homes = List.filled_by(64, star => i32(star % 2))
  caller.find_bound(Settings { ..exact, opening_angle: each(0.0, 0.5) })
  expect caller.bound_stars() == first_stars(16)
  expect caller.remnants[0] == core_remnant
  expect caller.remnants[1] == Remnant {
    ..core_remnant,
    position: Vector(-1e5, 0.0, 0.0),
    velocity: Vector(0.0, -300.0, 0.0),
  }
}

test "a Plummer sphere is found in a cloud of nine times its mass" {
  set_time_limit(120s)
  var rng = random.new(each(1..=2))
  sphere = moved(plummer(500, 2e-5, 0.2, edit rng), Vector(5.0, 0.0, 0.0), Vector(0.0, 1.0, 0.0))
  caller = one_galaxy(sphere + cloud(4500, 2e-5, 10.0, 0.3, edit rng), each(0.0, 0.5), 0.01)
  expect caller.bound_stars().count(star => star < 500) >= 490
  expect caller.bound_stars().count(star => star >= 500) <= 10
}

test "a pair that's bound in any frame isn't part of the core, even as it passes through" {
  strays = moved(pair(2e-6), each(zero, core_remnant.position), zero)
  caller = one_galaxy(core_of_eight() + ring(each(0, 24)) + strays, each(0.0, 0.5))
  expect caller.remnants[0] == core_remnant and caller.bound_stars() == first_stars(8)
}

test "a tight pair that moves with the core is part of it" {
  stars = core_of_eight() + at_core(pair(0.002, speed: 16.0)) + ring(792)
  expect one_galaxy(stars, each(0.0, 0.5)).bound_stars() == first_stars(10)
}

// Nearer the center, even a pair as fast as this one would be let in as two single stars.
test "a tight pair that moves with the core is part of it, away from its center too" {
  stars = core_of_eight()
    + at_core(moved(pair(0.002, speed: 16.0), Vector(0.0, 1.0, 0.0), zero))
    + ring(24)
  caller = one_galaxy(stars, each(0.0, 0.5))
  expect caller.bound_stars() == first_stars(10)
  expect caller.remnants[0].is_near(Remnant {
    ..core_remnant,
    star_count: 10,
    mass: 10.0,
    position: Vector(1e5, 0.2, 0.0),
  })
}

test "a heavy star that was lost isn't taken for the core" {
  stars = core_of_eight() + ring(24) + [Star { position: zero, mass: each(3.0, 20.0) }]
  expect one_galaxy(stars, 0.5).bound_stars() == first_stars(8)
}

test "a galaxy that has split into like clumps holds one, unless they move together" {
  clumps = core_of_eight() + moved(core_of_eight(), Vector(50.0, 0.0, 0.0), zero)
  expect one_galaxy(clumps + ring(24), 0.5).bound_stars() == first_stars(16)

  parting = clumps[..8] + moved(clumps[8..], zero, Vector(20.0, 0.0, 0.0))
  bound = one_galaxy(parting + ring(each(0, 24)), 0.5).bound_stars()
  expect bound == first_stars(8) or bound == first_stars(16)[8..]
}

test "a core is found in any units" {
  (length, speed) = each((3e19, 2e5), (1e-9, 1e-12))
  var caller = Caller.in_turns((core_of_eight() + ring(24)).map(star => Star {
    position: star.position.times(length),
    velocity: star.velocity.times(speed),
    mass: length * speed * speed / 6.674e-11,
  }))

  caller.homes.fill(0)
  caller.find_bound(Settings { ..exact, gravitational_constant: 6.674e-11 })
  expect caller.bound_stars() == first_stars(8)
}

type Debris = wide_cloud | swarm | stream | dense_knot | blast | tight_pairs | light_clumps

// Lost stars that outweigh a core of mass 1 and radius 1, which is at rest at the origin. The core
// far outweighs any group of them that holds itself.
fn debris(kind: Debris, mass: F64, edit rng: random.Rng) -> List<Star> {
  count = 600
  star_mass = mass / F64(count)
  (aside, heading) = (direction(edit rng), direction(edit rng))
  match kind {
    :wide_cloud => moved(cloud(count, star_mass, 100.0, 2.0, edit rng), aside, heading.times(5.0))
    :swarm => cloud(count, star_mass, 3.0, 20.0, edit rng)
    :stream => moved(cloud(count, star_mass, 5.0, 8.0, edit rng), aside, heading.times(100.0))
    :dense_knot => moved(cloud(count, star_mass, 0.1, 60.0, edit rng), aside.times(50.0), heading)
    :blast => cloud(count, star_mass, 10.0, 0.0, edit rng).map(star => Star {
      position: star.position.plus(aside.times(200.0)),
      velocity: star.position.times(0.1 * mass.sqrt()).plus(heading.times(20.0)),
      mass: star_mass,
    })
    :tight_pairs => {
      pairs = cloud(50, 0.0, 100.0, 20.0, edit rng).flat_map(center => {
        moved(cloud(2, 0.002, 1e-7, 0.0, edit rng), center.position, center.velocity)
      })

      pairs + debris(:wide_cloud, mass, edit rng)
    }
    :light_clumps => cloud(count / 20, 0.0, 100.0, 100.0, edit rng).flat_map(center => {
      moved(plummer(20, 0.01, 0.01, edit rng), center.position, center.velocity)
    })
  }
}

// Among lost stars, a core keeps the stars that it keeps by itself, apart from borderline ones.
fn expect_core_is_held(kind: Debris, size: u8, loss: u8, seed: Int) {
  var rng = random.new(seed)
  core = plummer(40 + size / 2, 1.0 / F64(40 + size / 2), 1.0, edit rng)
  lost = debris(kind, 2.0 + F64(loss) / 16.0, edit rng)
  stars = moved(core + lost, direction(edit rng).times(1e3), direction(edit rng).times(1e2))
  Bound { own, lost: stragglers } = expect_holds_as_alone(core, stars, 0.0, rarity: 20)
  expect stragglers.size <= 20

  held = own + stragglers
  for index in 0..held.size { expect direct_energy(held, index, exact) <= 1e-12 }
}

test "a galaxy holds its core, whatever it has lost" (kind: Debris, size: u8, loss: u8, seed: Int) {
  set_time_limit(120s)
  expect_core_is_held(kind, size, loss, seed)
}

test "scattered tight pairs don't cost the core its stars" {
  expect_core_is_held(:tight_pairs, 158, 1, 5)
}

// Stars that aren't escaping, though the lost ones make them seem to.

test "one fast, heavy star that was lost doesn't cost a galaxy its other stars" {
  var rng = random.new(1)
  runaway = Star { position: Vector(100.0, 0.0, 0.0), velocity: Vector(10.0, 0.0, 0.0), mass: 0.1 }
  caller = one_galaxy(plummer(1000, 0.001, 1.0, edit rng) + [runaway], each(0.0, 0.5), 0.05)
  expect caller.remnants[0].star_count == 1000 and not caller.is_bound[1000]
}

test "tracers don't cost a galaxy its stars" {
  var rng = random.new(1)
  tail =
    moved(cloud(20, 0.01, 20.0, 0.3, edit rng), Vector(100.0, 0.0, 0.0), Vector(10.0, 0.0, 0.0))
  whole = plummer(100, 0.01, 1.0, edit rng)
  tracers = plummer(each(0, 5000), 0.0002, 1.0, edit rng).map(star => Star { ..star, mass: 0.0 })
  expect one_galaxy(whole + tail + tracers, 0.5, 0.05).is_bound[..120].count(is_held => is_held)
    == 100
}

// What's lost weighs less than the galaxy, which has a mass of 1. It's in a few heavy stars or many
// light ones, is passing through or far away, and is far too fast to be held.
fn runaways(edit rng: random.Rng) -> List<Star> {
  (count, mass) =
    (1 + rng.below(if rng.chance(0.6) { 4 } else { 200 }), between(0.02, 0.5, edit rng))
  speed = between(8.0, 300.0, edit rng)
  stars = cloud(count, mass / F64(count), between(1.0, 30.0, edit rng), speed / 20.0, edit rng)
  place = direction(edit rng).times(between(0.1, 1000.0, edit rng))
  moved(stars, place, direction(edit rng).times(speed))
}

test "a galaxy that's mostly whole holds what it would without the stars it has lost" (seed: Int) {
  set_time_limit(120s)
  var rng = random.new(seed)
  count = 100 + rng.below(300)
  tracers = plummer(if rng.chance(0.3) { 500 } else { 0 }, 0.002, 1.0, edit rng)
  galaxy = plummer(count, 1.0 / F64(count), 1.0, edit rng)
    + tracers.map(star => Star { ..star, mass: 0.0 })

  (angle, softening) = (each(0.0, 0.5), if rng.chance(0.3) { 0.0 } else { 0.05 })
  expect expect_holds_as_alone(galaxy, galaxy + runaways(edit rng), angle, softening).lost
    .is_empty()
}

// Clumps that hold themselves, whether or not their galaxy holds them.

const heavy_remnant = Remnant { star_count: 8, mass: 8.0 }

fn far_away(stars: [Star], speed: F64) -> List<Star> {
  moved(stars, Vector(1000.0, 0.0, 0.0), Vector(speed, 0.0, 0.0))
}

test "a far clump that's too fast has left, in any order and whichever way it moves" {
  var stars = block(1.0) + far_away(block(0.25), each(0.5, -0.5)), rng = random.new(each(1..=4))
  rng.shuffle(edit stars)
  caller = one_galaxy(stars, each(0.0, 0.5))
  expect caller.remnants[0].is_near(heavy_remnant)
  expect caller.is_bound == stars.map(star => star.mass == 1.0)
}

test "a far clump that's slow enough is bound" {
  caller = one_galaxy(block(1.0) + far_away(block(0.25), 0.1), each(0.0, 0.5))
  expect caller.remnants[0].is_near(Remnant {
    star_count: 16,
    mass: 10.0,
    position: Vector(200.0, 0.0, 0.0),
    velocity: Vector(0.02, 0.0, 0.0),
  })
}

test "a clump that has left doesn't take a bound one with it" {
  satellite = moved(block(0.25), Vector(0.0, 50.0, 0.0), zero)
  caller = one_galaxy(block(1.0) + satellite + far_away(block(0.25), 0.5), each(0.0, 0.5))
  expect caller.bound_stars() == first_stars(16)
  expect caller.remnants[0].is_near(Remnant {
    star_count: 16,
    mass: 10.0,
    position: Vector(0.0, 10.0, 0.0),
  })
}

test "a tight pair that has left isn't bound" {
  tight = [1.0, -1.0].map(sign => Star {
    position: Vector(0.0, 0.0, sign * 0.001),
    velocity: Vector(0.0, sign * 15.0, 0.0),
  })

  caller = one_galaxy(block(1.0) + far_away(tight, 2.0), each(0.0, 0.5))
  expect caller.remnants[0].is_near(heavy_remnant) and caller.bound_stars() == first_stars(8)
}

test "two galaxies that are parting aren't one remnant" {
  set_time_limit(120s)
  var rng = random.new(each(1..=2))
  light = moved(plummer(500, 5e-4, 0.5, edit rng), Vector(100.0, 0.0, 0.0), Vector(0.4, 0.0, 0.0))
  caller = one_galaxy(plummer(2000, 5e-4, 1.0, edit rng) + light, each(0.0, 0.5), 0.01)
  expect caller.is_bound[..2000].count(is_held => is_held) >= 1990
  expect caller.is_bound[2000..].count(is_held => is_held) <= 20
  expect caller.remnants[0].position.length() < 1.5
}

test "a clump has left at 1.2 times its escape speed, whether it's far or near" {
  (distance, pace) = (each(1000.0, 4.0), each(1.1, 1.3))
  speed = pace * (2.0 * 10.0 / distance).sqrt()
  tight = moved(pair(1e-4), Vector(distance, 0.0, 0.0), Vector(0.0, speed, 0.0))
  expect one_galaxy(block(1.0) + tight, each(0.0, 0.5)).bound_stars()
    == first_stars(if pace < 1.2 { 10 } else { 8 })
}

// It's at 0.96 of its escape speed. The outer blocks keep pace with the center of the other two.
test "a slow clump is bound, even if much of its galaxy is farther out than it is" {
  pace = Vector(0.038, 0.0, 0.0)
  outer = [1.0, -1.0].flat_map(sign => moved(block(0.4), Vector(0.0, sign * 1e5, 0.0), pace))
  stars = block(1.0) + far_away(block(0.25), 0.19) + outer
  expect one_galaxy(stars, each(0.0, 0.5)).bound_stars() == first_stars(32)
}

test "a lost star that's passing through a slow clump doesn't take it along" {
  passer = Star {
    position: Vector(1000.0, 0.0, 0.0),
    velocity: Vector(0.0, each(3.0, 5.0), 0.0),
    mass: 0.25,
  }

  stars = block(1.0) + far_away(block(0.25), 0.1) + [passer]
  expect one_galaxy(stars, each(0.0, 0.5)).bound_stars() == first_stars(16)
}

test "of clumps that are parting, the heaviest is the galaxy, or one of those that tie" {
  (mass, speed) = (each(0.95, 1.0), each(0.27, 3.0, 300.0))
  stars = block(1.0) + far_away(block(mass), speed)
  third = moved(block(0.9), Vector(0.0, 700.0, 0.0), Vector(0.0, speed, speed))
  bound = one_galaxy(stars + third[..each(0, 8)], each(0.0, 0.5)).bound_stars()
  expect bound == first_stars(8) or (mass == 1.0 and bound == first_stars(16)[8..])
}

test "a star with most of the mass is the galaxy, though a tight pair drags it away" {
  sun = Star { position: zero, mass: 3.0 }
  planet = Star { position: Vector(1.0, 0.0, 0.0), velocity: Vector(0.0, 1.5, 0.0), mass: 0.001 }
  stars = [sun, planet] + far_away(pair(1e-6), each(0.2, 20.0))
  expect one_galaxy(stars, each(0.0, 0.5)).bound_stars() == [0, 1]
}

test "a cold clump that has left isn't taken for its heavier galaxy" {
  var rng = random.new(each(1..=3))
  stars = plummer(300, 1.0 / 300.0, 1.0, edit rng) + far_away(block(0.11), 10.0)
  bound = one_galaxy(stars, each(0.0, 0.5)).bound_stars()
  expect bound.size >= 294 and bound.all(star => star < 300)
}

test "a clump has left a stripped core too" {
  stars = core_of_eight() + at_core(far_away(block(0.25), 0.22)) + ring(each(24, 792))
  expect one_galaxy(stars, each(0.0, 0.5)).bound_stars() == first_stars(8)
}

test "a far clump that's escaping doesn't cost a rotating disk its stars" {
  caller = one_galaxy(disk_and_clump(), each(0.0, 0.5, 0.7), 0.05)
  expect caller.bound_stars() == first_stars(1000) and caller.remnants[0].mass.is_near(1.0, 1e-12)
  expect caller.remnants[0].velocity.is_within(7e-5, Vector(0.0001, -0.0006, 0.0))
}

fn jack_and_far_pair(star_mass: F64, first: Vector, second: Vector) -> List<Star> {
  jack(1.0) + [
    Star { position: Vector(1000.0, 0.0, 0.001), velocity: first, mass: star_mass },
    Star { position: Vector(1000.0, 0.0, -0.001), velocity: second, mass: star_mass },
  ]
}

test "an escaping pair isn't taken for its galaxy, though one of its stars is at rest" {
  caller = one_galaxy(jack_and_far_pair(1.0, zero, Vector(0.0, 30.0, 0.0)), each(0.0, 0.5))
  expect caller.bound_stars() == first_stars(7)
  expect caller.remnants[0] == Remnant { star_count: 7, mass: 7.0 }
}

test "an escaping pair isn't part of its galaxy, though its own stars are parting" {
  stars = jack_and_far_pair(0.25, Vector(2.0, 15.0, 0.0), Vector(2.0, -15.0, 0.0))
  caller = one_galaxy(stars, each(0.0, 0.5))
  expect caller.bound_stars() == first_stars(7)
  expect caller.remnants[0] == Remnant { star_count: 7, mass: 7.0 }
}

test "a wide pair that has left doesn't take a slow star beside it along" {
  leaving = moved(pair(4.0), Vector(50.0, 0.0, 0.0), Vector(1.0, 0.0, 0.0))
  slow = Star { position: Vector(55.0, 5.0, 5.0), velocity: Vector(-0.1, 0.0, 0.0), mass: 0.5 }
  caller = one_galaxy(jack(1.0) + leaving.reversed() + [slow], each(0.0, 0.5))
  expect caller.bound_stars() == first_stars(7) + [9]
  expect caller.remnants[0].star_count == 8 and caller.remnants[0].mass == 7.5
  expect caller.remnants[0].position.is_within(1e-4, Vector(3.6667, 0.3333, 0.3333))
}

// A sphere of mass 1. It may have a light clump that it holds, or nearly all its mass in one star.
fn any_galaxy(edit rng: random.Rng) -> List<Star> {
  count = 100 + rng.below(200)
  sphere = plummer(count, 1.0 / F64(count), 1.0, edit rng)
  match rng.below(4) {
    0 => sphere.map(star => Star { ..star, mass: star.mass / 100.0 })
      + [Star { position: zero, mass: 0.99 }]
    1 => {
      kind = ClumpKind.all[rng.below(ClumpKind.all.size)]
      sphere + far_clump(sphere, kind, between(1e-4, 1e-3, edit rng), 0.5, edit rng)
    }
    else => sphere
  }
}

test "a galaxy holds what it would without the clumps that have left" (kind: ClumpKind, seed: Int) {
  set_time_limit(120s)
  var rng = random.new(seed)
  galaxy = any_galaxy(edit rng)
  count = if rng.chance(0.6) { 1 } else { 2 + rng.below(4) }
  var stars = copy galaxy
  for _ in 0..count {
    mass = between(1e-3, 0.7, edit rng) / F64(count)
    pace = if rng.chance(0.5) { 1.5 } else { between(1.5, 100.0, edit rng) }
    stars.append(far_clump(galaxy, kind, mass, pace, edit rng))
  }

  expect_clumps_cost_nothing(galaxy, stars, each(0.0, 0.5))
}

// The stars are the galaxy's, and then those of the clumps that have left it.
fn expect_clumps_cost_nothing(galaxy: [Star], stars: [Star], angle: F64) {
  Bound { own, lost } = expect_holds_as_alone(galaxy, stars, angle)

  // A star of a clump may stay only if the rest hold it by themselves, give or take a twentieth.
  stronger = Settings { ..exact, gravitational_constant: 1.05 }
  for star in lost {
    expect direct_energy(own + [star], own.size, stronger) <= 0.0
  }
}

test "a rotating galaxy holds what it would without a clump that has left" {
  set_time_limit(120s)
  (kind, angle) = (each(Rotor.all), each(0.0, 0.5, 0.7))
  for seed in 0..200 {
    var rng = random.new(seed)
    (galaxy, leaver) = (rotor(kind, edit rng), ClumpKind.all[rng.below(ClumpKind.all.size)])
    (mass, pace) = (between(0.01, 0.5, edit rng), between(1.5, 3.0, edit rng))
    stars = galaxy + far_clump(galaxy, leaver, mass, pace, edit rng)
    expect_clumps_cost_nothing(galaxy, stars, angle)
  }
}

// Two like stars that have left a galaxy of mass 1. They part at up to 1.4 times their own escape
// speed, at which stripping still keeps them. Half of the time, one of them is at rest.
fn far_pair(edit rng: random.Rng) -> List<Star> {
  (mass, distance) = (between(0.01, 0.3, edit rng), between(20.0, 3000.0, edit rng))
  gap = distance * mass / between(100.0, 1e5, edit rng)
  orbit = direction(edit rng).times((0.4 + rng.float()) * (mass / gap).sqrt())
  speed = between(1.5, 20.0, edit rng) * (2.0 * (1.0 + 2.0 * mass) / distance).sqrt()
  drift = if rng.chance(0.5) { orbit } else { direction(edit rng).times(speed) }
  offset = direction(edit rng).times(gap / 2.0)
  two = [1.0, -1.0].map(sign => Star {
    position: offset.times(sign),
    velocity: orbit.times(sign),
    mass,
  })

  moved(two, direction(edit rng).times(distance), drift)
}

type Host = cold | warm | rotating

test "a galaxy holds what it would without a pair that has left, however its two stars move" {
  set_time_limit(120s)
  (host, angle) = (each(Host.all), each(0.0, 0.5))
  for seed in 0..300 {
    var rng = random.new(seed)
    count = 5 + rng.below(40)
    galaxy = match host {
      :cold => cloud(count, 1.0 / F64(count), 1.0, 0.0, edit rng)
      :warm => plummer(100, 0.01, 1.0, edit rng)
      :rotating => rotor(if rng.chance(0.5) { :disk } else { :ring }, edit rng)
    }

    center = as_one(galaxy)
    stars = galaxy + moved(far_pair(edit rng), center.position, center.velocity)
    expect_clumps_cost_nothing(galaxy, stars, angle)
  }
}

// Lost stars that are passing through the middle of their galaxy.

test "a fast, heavy star in the middle doesn't cost a galaxy its stars" {
  set_time_limit(120s)
  var rng = random.new(each(1..=2))
  passer = Star { position: zero, velocity: Vector(5.0, 0.0, 0.0), mass: each(0.3, 0.2) }
  caller = one_galaxy(plummer(2000, 5e-4, 1.0, edit rng) + [passer], each(0.0, 0.5), 0.01)
  expect caller.remnants[0].star_count >= 1990 and not caller.is_bound[2000]
}

test "a galaxy holds what it would without its lost stars, however near they are" (seed: Int) {
  set_time_limit(120s)
  var rng = random.new(seed)
  galaxy = any_galaxy(edit rng)
  (count, mass) =
    (if rng.chance(0.6) { 1 } else { 2 + rng.below(3) }, between(0.02, 0.95, edit rng))
  (angle, softening) = (each(0.0, 0.5), 0.01)

  // Each is at over 2.5 times its escape speed, which the ones before it add to.
  var stars = copy galaxy
  for _ in 0..count {
    position = direction(edit rng).times(between(1e-4, 3.0, edit rng))
    depth = -direct_sum(stars + [Star { position }], stars.size, Settings {
      ..softened_exact,
      softening,
    }).potential

    speed = between(2.5, 25.0, edit rng) * (2.0 * depth).sqrt()
    stars.push(Star {
      position,
      velocity: direction(edit rng).times(speed),
      mass: mass / F64(count),
    })
  }

  expect expect_holds_as_alone(galaxy, stars, angle, softening).lost.is_empty()
}

// Stars in orbit, when nothing is leaving.

fn binary_and_companion(tracer_count: Size) -> List<Star> {
  binary = [1.0, -1.0].map(sign => circling(sign * 0.03125, 0.0, sign * 2.0, 0.5))
  tracers = List.filled_by(tracer_count, index => {
    radius = 0.25 + F64(index) / 1000.0
    circling(radius, 2.4 * F64(index), 1.0 / radius.sqrt(), 0.0)
  })

  binary + tracers + moved(jack(0.1), Vector(100.0, 0.0, 0.0), zero)
}

test "stars that orbit a binary are bound, though their galaxy has a far companion" {
  stars = binary_and_companion(each(1, 1000))
  remnant = one_galaxy(stars, each(0.0, 0.5)).remnants[0]
  expect remnant.star_count == stars.size and remnant.mass.is_near(1.7, 1e-12)
  expect remnant.position.is_within(5e-5, Vector(41.1765, 0.0, 0.0)) and remnant.velocity == zero
}

// Returns false, and expects nothing, if a tenth less pull wouldn't hold every star.
fn expect_all_are_bound(kind: Rotor, seed: Int) -> Bool {
  var rng = random.new(seed)
  galaxy = rotor(kind, edit rng)
  companion = ClumpKind.all[rng.below(ClumpKind.all.size)]
  (mass, pace) = (between(0.01, 0.9, edit rng), 0.9 * rng.float())
  stars = galaxy + far_clump(galaxy, companion, mass, pace, edit rng)

  weaker = Settings { ..exact, gravitational_constant: 0.9 }
  if first_stars(stars.size).any(star => direct_energy(stars, star, weaker) > 0.0) { return false }

  for angle in [0.0, 0.5] {
    expect one_galaxy(stars, angle).remnants[0].star_count == stars.size
  }

  true
}

test "no star is stripped if each is clearly held and no clump is leaving" (
  kind: Rotor,
  seed: Int,
) {
  _ = expect_all_are_bound(kind, seed)
}

test "no clearly held star is stripped in a hundred draws of each rotor, most of which qualify" {
  kind = each(Rotor.all)
  expect first_stars(100).count(seed => expect_all_are_bound(kind, seed)) > 50
}
