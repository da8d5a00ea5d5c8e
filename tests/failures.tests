// What `accelerate` and `find_bound` refuse. A census's failures are in census.tests.

import /src/energy { Energy }
import /src/samples { Shape, Star, scatter }
import /src/settings { Settings }
import /src/vector { Vector, zero }
import ./caller { Caller, Shortage, exact, old_vector, softened_exact }

test "bad settings are refused" {
  bad = each(-1.0, F64.nan(), F64.infinity())
  settings = each(
    Settings { ..softened_exact, gravitational_constant: 0.0 },
    Settings { ..softened_exact, gravitational_constant: bad },
    Settings { ..softened_exact, softening: bad },
    Settings { ..softened_exact, opening_angle: bad },
  )
  var caller = Caller.in_turns(scatter(:ball, 3, 1))
  expect caller.accelerate(settings) fails :bad_settings
  expect caller.find_bound(settings) fails :bad_settings
}

test "a short output is refused" {
  var caller = Caller.in_turns(scatter(:ball, 3, 1))
  if each(true, false) { caller.accelerations.truncate(2) } else { caller.energies.truncate(2) }
  expect caller.accelerate() fails :bad_layout

  caller.is_bound.truncate(2)
  expect caller.find_bound() fails :bad_layout
}

test "a home that's unknown or missing is refused" {
  var caller = Caller.in_turns(scatter(:ball, 3, 1))
  caller.homes[1] = each(-1, 3)
  expect caller.find_bound() fails :unknown_galaxy(1)

  caller.homes.truncate(2)
  expect caller.find_bound() fails :bad_layout
}

test "running out of scratch space leaves the outputs untouched" {
  var caller = Caller.in_turns(scatter(each(Shape.all), 200, 1))
  caller.run_short(each(Shortage.of_bodies, :of_pulls, :of_cubes))
  expect caller.accelerate() fails :out_of_scratch
  expect caller.find_bound() fails :out_of_scratch
  expect caller.is_untouched()
}

test "running out in the last galaxy leaves the first one's outputs untouched too" {
  var caller = Caller.in_turns(scatter(:pile, 200, 1))
  caller.homes.fill(2)
  caller.homes[..3].fill(0)
  caller.run_short(:of_cubes)
  expect caller.find_bound() fails :out_of_scratch
  expect caller.is_untouched()
}

test "stars at one position need softening, unless they're all tracers" {
  var caller = Caller.in_turns(List.filled(each(2, 100), Star { position: old_vector }))
  caller.homes.fill(0)
  expect caller.accelerate(exact) fails :infinite_result(_)
  expect caller.find_bound(exact) fails :infinite_result(_)
  expect caller.is_untouched()

  var tracers = Caller.in_turns(List.filled(100, Star { position: old_vector, mass: 0.0 }))
  expect tracers.accelerate(exact) == Energy { kinetic: 0.0, potential: 0.0 }
}

test "an answer that overflows is refused" {
  huge = Vector(F64.max_value(), 0.0, 0.0)
  extreme = each(
    Star { position: huge },
    Star { position: zero, velocity: huge },
    Star { position: zero, mass: 1e308 },
  )
  var caller = Caller.in_turns(scatter(:ball, 40, 1) + List.filled(4, extreme))
  expect caller.accelerate() fails :infinite_result(_)
  expect caller.find_bound() fails :infinite_result(_)
  expect caller.is_untouched()
}

test "any numbers give finite answers, or else a failure that changes nothing" (
  stars: List<Star>,
  copies: u8,
  softening: F64,
) {
  var caller = Caller.in_turns(stars.flat_map(star => List.filled(copies % 8, star)))
  total = caller.accelerate(Settings { ..softened_exact, softening, opening_angle: 0.7 }) catch _ {
    expect caller.is_untouched()
    return
  }

  expect total.is_finite() and caller.energies.all(Energy.is_finite)
  expect caller.accelerations.all(Vector.is_finite)
}

test "any numbers give finite remnants, or else a failure that changes nothing" (
  stars: List<Star>,
  copies: u8,
) {
  var caller = Caller.in_turns(stars.flat_map(star => List.filled(copies % 8, star)))
  caller.find_bound(Settings { ..softened_exact, opening_angle: 0.7 }) catch _ {
    expect caller.is_untouched()
    return
  }

  for remnant in caller.remnants {
    expect remnant.mass.is_finite()
      and remnant.position.is_finite()
      and remnant.velocity.is_finite()
  }
}
