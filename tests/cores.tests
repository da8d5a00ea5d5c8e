// The search for the core of a galaxy that has lost most of its stars.

import random
import /src/direct { direct_energy }
import /src/remnant { Remnant }
import /src/samples { Star, cloud, direction, moved, plummer }
import /src/settings { Settings }
import /src/vector { Vector, zero }
import ./caller { Caller, exact }
import ./stripping {
  Bound, are_near, at_core, core_of_eight, core_remnant, expect_holds_as_alone, first_stars,
  one_galaxy, pair, ring,
}

test "a core is found in a ring of lost stars, in any order" {
  var stars = core_of_eight() + ring(each(24, 792)), rng = random.new(each(1..=4))
  rng.shuffle(edit stars)
  caller = one_galaxy(stars, each(0.0, 0.5))
  expect caller.remnants[0] == core_remnant
  expect caller.is_bound == stars.map(star => star.velocity == core_remnant.velocity)
}

test "a core is found in any units" {
  (length, speed) = each((3e19, 2e5), (1e-9, 1e-12))
  var caller = Caller.in_turns((core_of_eight() + ring(24)).map(star => Star {
    position: star.position.times(length),
    velocity: star.velocity.times(speed),
    mass: length * speed * speed / 6.674e-11,
  }))

  caller.homes.fill(0)
  caller.find_bound(Settings { ..exact, gravitational_constant: 6.674e-11 })
  expect caller.bound_stars() == first_stars(8)
}

test "each of two galaxies finds its own core" {
  var caller = Caller.in_turns((core_of_eight() + ring(24)).flat_map(star => [
    star,
    Star { position: star.position.times(-1.0), velocity: star.velocity.times(-1.0) },
  ]))
  caller.homes = List.filled_by(64, star => i32(star % 2))
  caller.find_bound(Settings { ..exact, opening_angle: each(0.0, 0.5) })
  expect caller.bound_stars() == first_stars(16)
  expect caller.remnants[0] == core_remnant
  expect caller.remnants[1] == Remnant {
    ..core_remnant,
    position: Vector(-1e5, 0.0, 0.0),
    velocity: Vector(0.0, -300.0, 0.0),
  }
}

test "a Plummer sphere is found in a cloud of nine times its mass" {
  set_time_limit(120s)
  var rng = random.new(each(1..=2))
  sphere = moved(plummer(500, 2e-5, 0.2, edit rng), Vector(5.0, 0.0, 0.0), Vector(0.0, 1.0, 0.0))
  caller = one_galaxy(sphere + cloud(4500, 2e-5, 10.0, 0.3, edit rng), each(0.0, 0.5), 0.01)
  expect caller.bound_stars().count(star => star < 500) >= 490
  expect caller.bound_stars().count(star => star >= 500) <= 10
}

// Which stars the core holds.

test "the core holds a slow tracer, and not a fast one" {
  tracers = at_core([
    Star { position: Vector(2.0, 0.0, 0.0), velocity: Vector(0.0, 1.0, 0.0), mass: 0.0 },
    Star { position: Vector(-2.0, 0.0, 0.0), velocity: Vector(0.0, 4.0, 0.0), mass: 0.0 },
  ])
  caller = one_galaxy(core_of_eight() + tracers + ring(24), each(0.0, 0.5))
  expect caller.remnants[0] == Remnant { ..core_remnant, star_count: 9 }
  expect caller.bound_stars() == first_stars(9)
}

test "a star that passes through the middle of the core isn't bound" {
  passer = Star { position: core_remnant.position }
  caller = one_galaxy(core_of_eight() + ring(24) + [passer], each(0.0, 0.5))
  expect caller.remnants[0] == core_remnant and caller.bound_stars() == first_stars(8)
}

test "a pair that's bound in any frame isn't part of the core, even as it passes through" {
  strays = moved(pair(2e-6), each(zero, core_remnant.position), zero)
  caller = one_galaxy(core_of_eight() + ring(each(0, 24)) + strays, each(0.0, 0.5))
  expect caller.remnants[0] == core_remnant and caller.bound_stars() == first_stars(8)
}

test "a tight pair that moves with the core is part of it" {
  stars = core_of_eight() + at_core(pair(0.002, speed: 16.0)) + ring(792)
  expect one_galaxy(stars, each(0.0, 0.5)).bound_stars() == first_stars(10)
}

// Nearer the center, even a pair as fast as this one would be let in as two single stars.
test "a tight pair that moves with the core is part of it, away from its center too" {
  stars = core_of_eight()
    + at_core(moved(pair(0.002, speed: 16.0), Vector(0.0, 1.0, 0.0), zero))
    + ring(24)
  caller = one_galaxy(stars, each(0.0, 0.5))
  expect caller.bound_stars() == first_stars(10)
  expect are_near(caller.remnants[0], Remnant {
    ..core_remnant,
    star_count: 10,
    mass: 10.0,
    position: Vector(1e5, 0.2, 0.0),
  })
}

// Which group is the core.

test "a tight pair isn't taken for the core" {
  caller = one_galaxy(core_of_eight() + pair(0.002), each(0.0, 0.5))
  expect caller.remnants[0] == core_remnant and caller.bound_stars() == first_stars(8)
}

test "a heavy star that was lost isn't taken for the core" {
  stars = core_of_eight() + ring(24) + [Star { position: zero, mass: each(3.0, 20.0) }]
  expect one_galaxy(stars, 0.5).bound_stars() == first_stars(8)
}

test "a galaxy that has split into like clumps holds one, unless they move together" {
  clumps = core_of_eight() + moved(core_of_eight(), Vector(50.0, 0.0, 0.0), zero)
  expect one_galaxy(clumps + ring(24), 0.5).bound_stars() == first_stars(16)

  parting = clumps[..8] + moved(clumps[8..], zero, Vector(20.0, 0.0, 0.0))
  bound = one_galaxy(parting + ring(each(0, 24)), 0.5).bound_stars()
  expect bound == first_stars(8) or bound == first_stars(16)[8..]
}

// Drawn cores.

type Debris = wide_cloud | swarm | stream | dense_knot | blast | tight_pairs | light_clumps

// Lost stars that outweigh a core of mass 1 and radius 1, which is at rest at the origin. The core
// far outweighs any group of them that holds itself.
fn debris(kind: Debris, mass: F64, edit rng: random.Rng) -> List<Star> {
  count = 600
  star_mass = mass / F64(count)
  (aside, heading) = (direction(edit rng), direction(edit rng))
  match kind {
    :wide_cloud => moved(cloud(count, star_mass, 100.0, 2.0, edit rng), aside, heading.times(5.0))
    :swarm => cloud(count, star_mass, 3.0, 20.0, edit rng)
    :stream => moved(cloud(count, star_mass, 5.0, 8.0, edit rng), aside, heading.times(100.0))
    :dense_knot => moved(cloud(count, star_mass, 0.1, 60.0, edit rng), aside.times(50.0), heading)
    :blast => cloud(count, star_mass, 10.0, 0.0, edit rng).map(star => Star {
      position: star.position.plus(aside.times(200.0)),
      velocity: star.position.times(0.1 * mass.sqrt()).plus(heading.times(20.0)),
      mass: star_mass,
    })
    :tight_pairs => {
      pairs = cloud(50, 0.0, 100.0, 20.0, edit rng).flat_map(center => {
        moved(cloud(2, 0.002, 1e-7, 0.0, edit rng), center.position, center.velocity)
      })

      pairs + debris(:wide_cloud, mass, edit rng)
    }
    :light_clumps => cloud(count / 20, 0.0, 100.0, 100.0, edit rng).flat_map(center => {
      moved(plummer(20, 0.01, 0.01, edit rng), center.position, center.velocity)
    })
  }
}

// Among lost stars, a core keeps the stars that it keeps by itself, apart from borderline ones.
fn expect_core_is_held(kind: Debris, size: u8, loss: u8, seed: Int) {
  var rng = random.new(seed)
  core = plummer(40 + size / 2, 1.0 / F64(40 + size / 2), 1.0, edit rng)
  lost = debris(kind, 2.0 + F64(loss) / 16.0, edit rng)
  stars = moved(core + lost, direction(edit rng).times(1e3), direction(edit rng).times(1e2))
  Bound { own, lost: stragglers } = expect_holds_as_alone(core, stars, 0.0, rarity: 20)
  expect stragglers.size <= 20

  held = own + stragglers
  for index in 0..held.size { expect direct_energy(held, index, exact) <= 1e-12 }
}

test "a galaxy holds its core, whatever it has lost" (kind: Debris, size: u8, loss: u8, seed: Int) {
  set_time_limit(120s)
  expect_core_is_held(kind, size, loss, seed)
}

test "scattered tight pairs don't cost the core its stars" {
  expect_core_is_held(:tight_pairs, 158, 1, 5)
}
