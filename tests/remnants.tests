// What `find_bound` reports of any galaxy, and of one from which nothing is leaving.

import random
import /src/direct { direct_energy }
import /src/remnant { Remnant }
import /src/samples {
  ClumpKind, Rotor, Shape, Star, between, circling, far_clump, jack, moved, rotor, scatter,
}
import /src/settings { Settings }
import /src/vector { Vector, zero }
import ./caller { Caller, exact, softened_exact }
import ./stripping { first_stars, one_galaxy }

test "each galaxy reports what it holds, and holds only its own stars" {
  (near, far, fast) = (Vector(4.0, 0.0, 0.0), Vector(1e3, 0.0, 0.0), Vector(0.0, 50.0, 0.0))
  var caller = Caller.in_turns([
    Star { position: zero, mass: 3.0 },
    Star { position: far, velocity: fast, mass: 5.0 },
    Star { position: far, velocity: fast },  // This one has left with the other galaxy.
    Star { position: far, velocity: fast, mass: 2.0 },
    Star { position: near, velocity: Vector(0.0, 0.0, 1.0) },
  ])
  caller.find_bound()
  expect caller.is_bound == [true, true, false, true, true]
  expect caller.remnants == [
    Remnant { star_count: 2, mass: 7.0, position: far, velocity: fast },
    Remnant {},
    Remnant {
      star_count: 2,
      mass: 4.0,
      position: Vector(1.0, 0.0, 0.0),
      velocity: Vector(0.0, 0.0, 0.25),
    },
  ]
}

test "every bound star is held by the bound stars of its galaxy" (
  shape: Shape,
  count: u8,
  seed: Int,
) {
  stars = scatter(shape, count, seed)
  settings = Settings {
    ..softened_exact,
    gravitational_constant: 16.0 / F64(stars.size + 1),
    softening: 1.0,
  }

  var caller = Caller.in_turns(stars)
  caller.find_bound(settings)
  for galaxy, remnant in caller.remnants {
    var held = List<Star>(), mass = 0.0
    for index, star in stars {
      if caller.is_bound[index] and caller.homes[index] == galaxy {
        held.push(star)
        mass += star.mass
      }
    }

    expect remnant.star_count == held.size and remnant.mass.is_near(mass, 1e-11)
    for index in 0..held.size { expect direct_energy(held, index, settings) <= 1e-12 }
  }
}

fn binary_and_companion(tracer_count: Size) -> List<Star> {
  binary = [1.0, -1.0].map(sign => circling(sign * 0.03125, 0.0, sign * 2.0, 0.5))
  tracers = List.filled_by(tracer_count, index => {
    radius = 0.25 + F64(index) / 1000.0
    circling(radius, 2.4 * F64(index), 1.0 / radius.sqrt(), 0.0)
  })

  binary + tracers + moved(jack(0.1), Vector(100.0, 0.0, 0.0), zero)
}

test "stars that orbit a binary are bound, though their galaxy has a far companion" {
  stars = binary_and_companion(each(1, 1000))
  remnant = one_galaxy(stars, each(0.0, 0.5)).remnants[0]
  expect remnant.star_count == stars.size and remnant.mass.is_near(1.7, 1e-12)
  expect remnant.position.is_within(5e-5, Vector(41.1765, 0.0, 0.0)) and remnant.velocity == zero
}

// Returns false, and expects nothing, if a tenth less pull wouldn't hold every star.
fn expect_all_are_bound(kind: Rotor, seed: Int) -> Bool {
  var rng = random.new(seed)
  galaxy = rotor(kind, edit rng)
  companion = ClumpKind.all[rng.below(ClumpKind.all.size)]
  (mass, pace) = (between(0.01, 0.9, edit rng), 0.9 * rng.float())
  stars = galaxy + far_clump(galaxy, companion, mass, pace, edit rng)

  weaker = Settings { ..exact, gravitational_constant: 0.9 }
  if first_stars(stars.size).any(star => direct_energy(stars, star, weaker) > 0.0) { return false }

  for angle in [0.0, 0.5] {
    expect one_galaxy(stars, angle).remnants[0].star_count == stars.size
  }

  true
}

test "no star is stripped if each is clearly held and no clump is leaving" (
  kind: Rotor,
  seed: Int,
) {
  _ = expect_all_are_bound(kind, seed)
}

test "no clearly held star is stripped in a hundred draws of each rotor, most of which qualify" {
  kind = each(Rotor.all)
  expect first_stars(100).count(seed => expect_all_are_bound(kind, seed)) > 50
}
