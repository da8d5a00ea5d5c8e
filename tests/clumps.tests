// Clumps that hold themselves, whether or not their galaxy holds them.

import random
import /src/direct { direct_energy }
import /src/remnant { Remnant }
import /src/samples {
  ClumpKind, Rotor, Star, as_one, between, cloud, direction, disk_and_clump, far_clump, jack, moved,
  plummer, rotor,
}
import /src/settings { Settings }
import /src/vector { Vector, zero }
import ./caller { exact }
import ./stripping {
  Bound, any_galaxy, are_near, at_core, block, core_of_eight, expect_holds_as_alone, far_away,
  first_stars, one_galaxy, pair, ring,
}

// When a clump has left.

const heavy_remnant = Remnant { star_count: 8, mass: 8.0 }

test "a clump has left at 1.2 times its escape speed, whether it's far or near" {
  (distance, pace) = (each(1000.0, 4.0), each(1.1, 1.3))
  speed = pace * (2.0 * 10.0 / distance).sqrt()
  tight = moved(pair(1e-4), Vector(distance, 0.0, 0.0), Vector(0.0, speed, 0.0))
  expect one_galaxy(block(1.0) + tight, each(0.0, 0.5)).bound_stars()
    == first_stars(if pace < 1.2 { 10 } else { 8 })
}

test "a far clump that's too fast has left, in any order and whichever way it moves" {
  var stars = block(1.0) + far_away(block(0.25), each(0.5, -0.5)), rng = random.new(each(1..=4))
  rng.shuffle(edit stars)
  caller = one_galaxy(stars, each(0.0, 0.5))
  expect are_near(caller.remnants[0], heavy_remnant)
  expect caller.is_bound == stars.map(star => star.mass == 1.0)
}

test "a tight pair that has left isn't bound" {
  tight = [1.0, -1.0].map(sign => Star {
    position: Vector(0.0, 0.0, sign * 0.001),
    velocity: Vector(0.0, sign * 15.0, 0.0),
  })

  caller = one_galaxy(block(1.0) + far_away(tight, 2.0), each(0.0, 0.5))
  expect are_near(caller.remnants[0], heavy_remnant) and caller.bound_stars() == first_stars(8)
}

fn jack_and_far_pair(star_mass: F64, first: Vector, second: Vector) -> List<Star> {
  jack(1.0) + [
    Star { position: Vector(1000.0, 0.0, 0.001), velocity: first, mass: star_mass },
    Star { position: Vector(1000.0, 0.0, -0.001), velocity: second, mass: star_mass },
  ]
}

test "an escaping pair isn't part of its galaxy, though its own stars are parting" {
  stars = jack_and_far_pair(0.25, Vector(2.0, 15.0, 0.0), Vector(2.0, -15.0, 0.0))
  caller = one_galaxy(stars, each(0.0, 0.5))
  expect caller.bound_stars() == first_stars(7)
  expect caller.remnants[0] == Remnant { star_count: 7, mass: 7.0 }
}

test "a clump has left a stripped core too" {
  stars = core_of_eight() + at_core(far_away(block(0.25), 0.22)) + ring(each(24, 792))
  expect one_galaxy(stars, each(0.0, 0.5)).bound_stars() == first_stars(8)
}

test "two galaxies that are parting aren't one remnant" {
  set_time_limit(120s)
  var rng = random.new(each(1..=2))
  light = moved(plummer(500, 5e-4, 0.5, edit rng), Vector(100.0, 0.0, 0.0), Vector(0.4, 0.0, 0.0))
  caller = one_galaxy(plummer(2000, 5e-4, 1.0, edit rng) + light, each(0.0, 0.5), 0.01)
  expect caller.is_bound[..2000].count(is_held => is_held) >= 1990
  expect caller.is_bound[2000..].count(is_held => is_held) <= 20
  expect caller.remnants[0].position.length() < 1.5
}

// What stays.

test "a far clump that's slow enough is bound" {
  caller = one_galaxy(block(1.0) + far_away(block(0.25), 0.1), each(0.0, 0.5))
  expect are_near(caller.remnants[0], Remnant {
    star_count: 16,
    mass: 10.0,
    position: Vector(200.0, 0.0, 0.0),
    velocity: Vector(0.02, 0.0, 0.0),
  })
}

// It's at 0.96 of its escape speed. The outer blocks keep pace with the center of the other two.
test "a slow clump is bound, even if much of its galaxy is farther out than it is" {
  pace = Vector(0.038, 0.0, 0.0)
  outer = [1.0, -1.0].flat_map(sign => moved(block(0.4), Vector(0.0, sign * 1e5, 0.0), pace))
  stars = block(1.0) + far_away(block(0.25), 0.19) + outer
  expect one_galaxy(stars, each(0.0, 0.5)).bound_stars() == first_stars(32)
}

test "a lost star that's passing through a slow clump doesn't take it along" {
  passer = Star {
    position: Vector(1000.0, 0.0, 0.0),
    velocity: Vector(0.0, each(3.0, 5.0), 0.0),
    mass: 0.25,
  }

  stars = block(1.0) + far_away(block(0.25), 0.1) + [passer]
  expect one_galaxy(stars, each(0.0, 0.5)).bound_stars() == first_stars(16)
}

test "a clump that has left doesn't take a bound one with it" {
  satellite = moved(block(0.25), Vector(0.0, 50.0, 0.0), zero)
  caller = one_galaxy(block(1.0) + satellite + far_away(block(0.25), 0.5), each(0.0, 0.5))
  expect caller.bound_stars() == first_stars(16)
  expect are_near(caller.remnants[0], Remnant {
    star_count: 16,
    mass: 10.0,
    position: Vector(0.0, 10.0, 0.0),
  })
}

test "a wide pair that has left doesn't take a slow star beside it along" {
  leaving = moved(pair(4.0), Vector(50.0, 0.0, 0.0), Vector(1.0, 0.0, 0.0))
  slow = Star { position: Vector(55.0, 5.0, 5.0), velocity: Vector(-0.1, 0.0, 0.0), mass: 0.5 }
  caller = one_galaxy(jack(1.0) + leaving.reversed() + [slow], each(0.0, 0.5))
  expect caller.bound_stars() == first_stars(7) + [9]
  expect caller.remnants[0].star_count == 8 and caller.remnants[0].mass == 7.5
  expect caller.remnants[0].position.is_within(1e-4, Vector(3.6667, 0.3333, 0.3333))
}

test "a far clump that's escaping doesn't cost a rotating disk its stars" {
  caller = one_galaxy(disk_and_clump(), each(0.0, 0.5, 0.7), 0.05)
  expect caller.bound_stars() == first_stars(1000) and caller.remnants[0].mass.is_near(1.0, 1e-12)
  expect caller.remnants[0].velocity.is_within(7e-5, Vector(0.0001, -0.0006, 0.0))
}

// Which part is the galaxy.

test "of clumps that are parting, the heaviest is the galaxy, or one of those that tie" {
  (mass, speed) = (each(0.95, 1.0), each(0.27, 3.0, 300.0))
  stars = block(1.0) + far_away(block(mass), speed)
  third = moved(block(0.9), Vector(0.0, 700.0, 0.0), Vector(0.0, speed, speed))
  bound = one_galaxy(stars + third[..each(0, 8)], each(0.0, 0.5)).bound_stars()
  expect bound == first_stars(8) or (mass == 1.0 and bound == first_stars(16)[8..])
}

test "a star with most of the mass is the galaxy, though a tight pair drags it away" {
  sun = Star { position: zero, mass: 3.0 }
  planet = Star { position: Vector(1.0, 0.0, 0.0), velocity: Vector(0.0, 1.5, 0.0), mass: 0.001 }
  stars = [sun, planet] + far_away(pair(1e-6), each(0.2, 20.0))
  expect one_galaxy(stars, each(0.0, 0.5)).bound_stars() == [0, 1]
}

test "a cold clump that has left isn't taken for its heavier galaxy" {
  var rng = random.new(each(1..=3))
  stars = plummer(300, 1.0 / 300.0, 1.0, edit rng) + far_away(block(0.11), 10.0)
  bound = one_galaxy(stars, each(0.0, 0.5)).bound_stars()
  expect bound.size >= 294 and bound.all(star => star < 300)
}

test "an escaping pair isn't taken for its galaxy, though one of its stars is at rest" {
  caller = one_galaxy(jack_and_far_pair(1.0, zero, Vector(0.0, 30.0, 0.0)), each(0.0, 0.5))
  expect caller.bound_stars() == first_stars(7)
  expect caller.remnants[0] == Remnant { star_count: 7, mass: 7.0 }
}

// Drawn clumps.

// The stars are the galaxy's, and then those of the clumps that have left it.
fn expect_clumps_cost_nothing(galaxy: [Star], stars: [Star], angle: F64) {
  Bound { own, lost } = expect_holds_as_alone(galaxy, stars, angle)

  // A star of a clump may stay only if the rest hold it by themselves, give or take a twentieth.
  stronger = Settings { ..exact, gravitational_constant: 1.05 }
  for star in lost {
    expect direct_energy(own + [star], own.size, stronger) <= 0.0
  }
}

test "a galaxy holds what it would without the clumps that have left" (kind: ClumpKind, seed: Int) {
  set_time_limit(120s)
  var rng = random.new(seed)
  galaxy = any_galaxy(edit rng)
  count = if rng.chance(0.6) { 1 } else { 2 + rng.below(4) }
  var stars = copy galaxy
  for _ in 0..count {
    mass = between(1e-3, 0.7, edit rng) / F64(count)
    pace = if rng.chance(0.5) { 1.5 } else { between(1.5, 100.0, edit rng) }
    stars.append(far_clump(galaxy, kind, mass, pace, edit rng))
  }

  expect_clumps_cost_nothing(galaxy, stars, each(0.0, 0.5))
}

test "a rotating galaxy holds what it would without a clump that has left" {
  set_time_limit(120s)
  (kind, angle) = (each(Rotor.all), each(0.0, 0.5, 0.7))
  for seed in 0..200 {
    var rng = random.new(seed)
    (galaxy, leaver) = (rotor(kind, edit rng), ClumpKind.all[rng.below(ClumpKind.all.size)])
    (mass, pace) = (between(0.01, 0.5, edit rng), between(1.5, 3.0, edit rng))
    stars = galaxy + far_clump(galaxy, leaver, mass, pace, edit rng)
    expect_clumps_cost_nothing(galaxy, stars, angle)
  }
}

// Two like stars that have left a galaxy of mass 1. They part at up to 1.4 times their own escape
// speed, at which stripping still keeps them. Half of the time, one of them is at rest.
fn far_pair(edit rng: random.Rng) -> List<Star> {
  (mass, distance) = (between(0.01, 0.3, edit rng), between(20.0, 3000.0, edit rng))
  gap = distance * mass / between(100.0, 1e5, edit rng)
  orbit = direction(edit rng).times((0.4 + rng.float()) * (mass / gap).sqrt())
  speed = between(1.5, 20.0, edit rng) * (2.0 * (1.0 + 2.0 * mass) / distance).sqrt()
  drift = if rng.chance(0.5) { orbit } else { direction(edit rng).times(speed) }
  offset = direction(edit rng).times(gap / 2.0)
  two = [1.0, -1.0].map(sign => Star {
    position: offset.times(sign),
    velocity: orbit.times(sign),
    mass,
  })

  moved(two, direction(edit rng).times(distance), drift)
}

type Host = cold | warm | rotating

test "a galaxy holds what it would without a pair that has left, however its two stars move" {
  set_time_limit(120s)
  (host, angle) = (each(Host.all), each(0.0, 0.5))
  for seed in 0..300 {
    var rng = random.new(seed)
    count = 5 + rng.below(40)
    galaxy = match host {
      :cold => cloud(count, 1.0 / F64(count), 1.0, 0.0, edit rng)
      :warm => plummer(100, 0.01, 1.0, edit rng)
      :rotating => rotor(if rng.chance(0.5) { :disk } else { :ring }, edit rng)
    }

    center = as_one(galaxy)
    stars = galaxy + moved(far_pair(edit rng), center.position, center.velocity)
    expect_clumps_cost_nothing(galaxy, stars, angle)
  }
}
