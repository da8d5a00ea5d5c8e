// The census, on drawn galaxies.

import random
import /src/fate { dissolved, merged, no_galaxy, survives }
import /src/samples { Star, between, cloud, direction, moved, plummer }
import /src/settings { Settings }
import /src/vector { zero }
import ./caller { Caller }
import ./model { Model }

// Up to six galaxies, of uneven stars in no order. Some overlap, some are too hot to hold much, and
// some of their stars have been given another home. One more galaxy has no stars.
fn encounter(largest: Int, edit rng: random.Rng) -> Caller {
  count = 1 + rng.below(6)
  var pairs = List<(Star, i32)>()
  for home in 0..count {
    (size, mass, radius) =
      (1 + rng.below(largest), between(0.3, 3.0, edit rng), between(0.3, 3.0, edit rng))
    stars = if rng.chance(0.7) {
      plummer(size, mass / F64(size), radius, edit rng)
    } else {
      cloud(size, mass / F64(size), 2.0 * radius, between(0.3, 1.5, edit rng), edit rng)
    }

    (distance, speed) = if rng.chance(0.6) { (1.0, 0.1) } else { (20.0, 2.0) }
    offset = direction(edit rng).times(distance * rng.float())
    for star in moved(stars, offset, direction(edit rng).times(speed * rng.float())) {
      weight = if rng.chance(0.15) { 0.0 } else { 0.5 + rng.float() }
      label = if rng.chance(0.2) { rng.below(count) } else { home }
      pairs.push(
        (Star { ..star, mass: weight * star.mass }, i32(if label < 2 { label } else { label + 1 }))
      )
    }
  }

  rng.shuffle(edit pairs)
  Caller(pairs.map(pair => pair.0), pairs.map(pair => pair.1), count + 1)
}

// Returns the model's census, which the library's has to match.
fn checked(edit caller: Caller, settings: Settings, least_size: Int) -> Model {
  (is_bound, remnants) = caller.find_bound(settings)
  model = Model.of(caller.stars, caller.homes, is_bound, remnants, settings, least_size)
  caller.take_census(settings, least_size)
  expect caller.fates == model.fates
  for star, membership in caller.memberships {
    expected = model.memberships[star]
    expect membership.holder == expected.holder
    expect membership.energy.is_near(expected.energy, 1e-11 * (1.0 + expected.energy.abs()))
  }

  model
}

fn drawn_census(seed: Int) -> Model {
  var rng = random.new(seed)
  var caller = encounter(90, edit rng)
  settings = Settings {
    gravitational_constant: between(0.5, 2.0, edit rng),
    softening: if rng.chance(0.5) { 0.0 } else { between(0.01, 0.5, edit rng) },
    opening_angle: 0.0,
  }

  checked(edit caller, settings, 1 + rng.below(20))
}

test "a census is the plain model's" (seed: Int) { _ = drawn_census(seed) }

test "the draws have every fate, free stars and several rounds" {
  models = List.filled_by(60, seed => drawn_census(seed))
  for status in [dissolved, survives, merged] {
    expect models.count(model => model.fates.any(fate => fate.status == status)) >= 5
  }

  expect models.count(model => model.memberships.any(each => each.holder == no_galaxy)) >= 5
  expect models.count(model => model.rounds >= 3) >= 5
}

test "a census of many loose stars is the plain model's" {
  var rng = random.new(1)
  var caller = Caller.of([
    plummer(300, 0.002, 1.0, edit rng),
    cloud(2500, 0.0005, 6.0, 0.6, edit rng),
    moved(plummer(300, 0.002, 1.0, edit rng), direction(edit rng).times(3.0), zero),
  ])

  settings = Settings { gravitational_constant: 1.0, softening: 0.05, opening_angle: 0.0 }
  expect checked(edit caller, settings, 200).rounds >= 3
}
