import /src/fate { Fate, merged, survives }
import /src/samples { Shape, Star, jack, moved, scatter }
import /src/settings { Settings }
import /src/vector { Vector, zero }
import ./caller { Caller }

const exact = Settings { gravitational_constant: 1.0, softening: 0.0, opening_angle: 0.0 }
const rough = Settings { ..exact, opening_angle: 0.5 }
const softened = Settings { ..rough, softening: 0.05 }

fn along_x(x: F64) -> Vector { Vector(x, 0.0, 0.0) }

fn along_y(y: F64) -> Vector { Vector(0.0, y, 0.0) }

fn tracer(position: Vector, velocity: Vector = zero) -> Star {
  Star { position, velocity, mass: 0.0 }
}

fn census_of(galaxies: [List<Star>], settings: Settings, least_size: Int = 3) -> Caller {
  var caller = Caller.of(galaxies)
  caller.take_census(settings, least_size)
  caller
}

fn statuses(caller: Caller) -> List<Int> { caller.fates.map(fate => fate.status) }

fn jack_and_pair() -> List<List<Star>> {
  pair = [0.5, -0.5].map(y => Star { position: Vector(20.0, y, 0.0), mass: 0.25 })
  [jack(1.0), pair + [tracer(along_x(20.0))]]
}

test "a galaxy survives with just the least size" {
  caller = census_of(jack_and_pair(), each(exact, rough), least_size: 2)
  expect statuses(caller) == [survives, survives]
}

test "a tracer doesn't count toward the least size" {
  caller = census_of(jack_and_pair(), each(exact, rough))
  expect caller.fates == [Fate { status: survives, radius: 1.0 }, Fate {}]
}

test "every galaxy can dissolve" {
  caller = census_of(jack_and_pair(), each(exact, rough), least_size: 8)
  expect caller.fates == [Fate {}, Fate {}]
}

// Both spreads are 0.3742.
fn overlapping_jacks(star_mass: F64, speed: F64) -> List<List<Star>> {
  [stirred(jack(1.0)), moved(stirred(jack(star_mass)), along_x(0.5), along_x(speed))]
}

fn stirred(stars: [Star]) -> List<Star> {
  stars.map(star => Star { ..star, velocity: along_y(0.7 * star.position.z) })
}

test "a light galaxy has merged into a heavy one that's in the same place and moves with it" {
  caller = census_of(overlapping_jacks(0.25, 0.18), each(exact, rough))
  expect caller.fates
    == [Fate { status: survives, radius: 1.0 }, Fate { status: merged, merged_into: 0 }]
}

test "galaxies that are a little too fast haven't merged" {
  caller = census_of(overlapping_jacks(0.25, 0.19), each(exact, rough))
  expect statuses(caller) == [survives, survives]
}

test "the heavier galaxy survives a merger, or in a tie the lower number" {
  settings = each(exact, rough)
  expect census_of(overlapping_jacks(1.0, 0.18), settings).fates[1]
    == Fate { status: merged, merged_into: 0 }

  fates = census_of(overlapping_jacks(2.0, 0.18), settings).fates
  expect fates[0] == Fate { status: merged, merged_into: 1 }
  expect fates[1].status == survives and fates[1].center == along_x(0.5)
}

// Failures.

test "a least size below 1 is a bad setting, as stripping's are" {
  var caller = Caller.of(jack_and_pair())
  expect caller.take_census(exact, each(0, -1, Int.min_value())) fails :bad_settings
  expect caller.take_census(Settings { ..exact, opening_angle: F64.infinity() }) fails :bad_settings
  expect caller.is_untouched()
}

test "a bad star, or a home that's unknown or missing, is refused" {
  var caller = Caller.of(jack_and_pair())
  caller.homes[1] = each(-1, 2)
  expect caller.take_census(exact) fails :unknown_galaxy(1)

  caller.homes.truncate(2)
  expect caller.take_census(exact) fails :bad_layout

  caller.stars[4].mass = -1.0
  expect caller.take_census(exact) fails :bad_star(4)
  expect caller.is_untouched()
}

type Shortage = of_bodies | of_pulls | of_cubes | of_profiles

test "running out of scratch space leaves the outputs untouched" {
  shape = each(Shape.all)
  var caller = Caller.of([scatter(shape, 100, 1), scatter(shape, 100, 2)])
  match each(Shortage.all) {
    :of_bodies => _ = caller.bodies.pop()
    :of_pulls => _ = caller.pulls.pop()
    :of_cubes => caller.cubes.truncate(5)
    :of_profiles => _ = caller.profiles.pop()
  }

  expect caller.take_census(softened) fails :out_of_scratch
  expect caller.is_untouched()
}
