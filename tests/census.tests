import /src/fate { Fate, Membership, Totals, dissolved, merged, no_galaxy, no_star, survives }
import /src/remnant { Remnant }
import /src/samples { Shape, Star, disk_and_clump, jack, moved, scatter }
import /src/settings { Settings }
import /src/vector { Vector, zero }
import ./caller { Caller, Shortage, exact, old_membership }

const rough = Settings { ..exact, opening_angle: 0.5 }
const softened = Settings { ..rough, softening: 0.05 }

fn along_x(x: F64) -> Vector { Vector(x, 0.0, 0.0) }

fn along_y(y: F64) -> Vector { Vector(0.0, y, 0.0) }

fn tracer(position: Vector, velocity: Vector = zero) -> Star {
  Star { position, velocity, mass: 0.0 }
}

fn census_of(galaxies: [List<Star>], settings: Settings, least_size: Int = 3) -> Caller {
  var caller = Caller.of(galaxies)
  caller.take_census(settings, least_size)
  caller
}

fn census_around(
  nuclei: [Int],
  galaxies: [List<Star>],
  settings: Settings,
  least_size: Int = 3,
) -> Caller {
  var caller = Caller { ..Caller.of(galaxies), nuclei: copy nuclei }
  caller.take_census(settings, least_size)
  caller
}

fn statuses(caller: Caller) -> List<Int> { caller.fates.map(fate => fate.status) }

fn holders(caller: Caller) -> List<Int> { caller.memberships.map(each => each.holder) }

fn totals(star_count: Int, mass: F64, foreign_mass: F64) -> Totals {
  Totals { star_count, mass, foreign_mass }
}

// The fate of the heavy jack.
fn holding(held: Totals) -> Fate { Fate { status: survives, center_star: 0, radius: 1.0, held } }

// The energy is given to four places, for an opening angle of 0.
fn Caller.has(self, star: Int, holder: Int, energy: F64, settings: Settings) -> Bool {
  @memberships[star].holder == holder
    and (settings.opening_angle > 0.0 or @memberships[star].energy.is_near(energy, 5e-5))
}

test "each loose star goes to the galaxy that holds it, whatever its home" {
  (far, moving) = (along_x(100.0), along_x(5.0))
  settings = each(exact, rough)
  caller = census_of(
    [
      jack(1.0) + [tracer(far.plus(along_y(4.0)), moving)],
      moved(jack(0.25), far, moving)
        + [Star { position: along_y(10.0), mass: 0.25 }, tracer(along_y(-10.0), along_y(2.0))],
    ],
    settings,
  )

  expect caller.fates == [
    holding(totals(8, 7.25, 0.25)),
    Fate {
      status: survives,
      center_star: 8,
      center: far,
      radius: 1.0,
      velocity: moving,
      held: totals(8, 1.75, 0.0),
    },
  ]
  expect caller.has(0, 0, -6.0, settings) and caller.has(8, 1, -1.5, settings)
  expect caller.has(15, 0, -0.7, settings)
  expect caller.has(7, 1, -0.4384, settings)
  expect caller.has(16, no_galaxy, 1.3, settings)
}

// The star is 8, and the tracer is 7.
fn jack_and_heavy_star(x: F64) -> List<List<Star>> {
  [jack(1.0) + [tracer(along_x(7.0), along_y(2.0))], [Star { position: along_x(x), mass: 4.0 }]]
}

test "a star that's captured nearby pulls from the next round on" {
  settings = each(exact, rough)
  caller = census_of(jack_and_heavy_star(4.0), settings)
  expect caller.fates == [holding(totals(9, 11.0, 4.0)), Fate {}]
  expect caller.has(8, 0, -1.7535, settings) and caller.has(7, 0, -0.3335, settings)
  expect caller.has(0, 0, -7.0, settings)
}

test "a star that's captured beyond five radii never pulls" {
  settings = each(exact, rough)
  caller = census_of(jack_and_heavy_star(6.0), settings)
  expect caller.has(8, 0, -1.1671, settings) and caller.has(7, no_galaxy, 0.9998, settings)
  expect caller.has(0, 0, -6.0, settings)

  expect census_of(jack_and_heavy_star(5.0), settings).has(0, 0, -6.8, settings)
  expect census_of(jack_and_heavy_star(5.0 + 1e-12), settings).has(0, 0, -6.0, settings)
}

fn jack_and_pair() -> List<List<Star>> {
  pair = [0.5, -0.5].map(y => Star { position: Vector(20.0, y, 0.0), mass: 0.25 })
  [jack(1.0), pair + [tracer(along_x(20.0))]]
}

test "a galaxy survives with just the least size" {
  caller = census_of(jack_and_pair(), each(exact, rough), least_size: 2)
  expect statuses(caller) == [survives, survives]
  expect holders(caller) == caller.homes.map(home => Int(home))
}

test "a tracer doesn't count toward the least size" {
  settings = each(exact, rough)
  caller = census_of(jack_and_pair(), settings)
  expect caller.fates == [holding(totals(10, 7.5, 0.5)), Fate {}]
  expect holders(caller) == List.filled(10, 0) and caller.has(9, 0, -0.35, settings)
}

test "every galaxy can dissolve" {
  caller = census_of(jack_and_pair(), each(exact, rough), least_size: 8)
  expect caller.fates == [Fate {}, Fate {}]
  expect caller.memberships == List.filled(10, Membership { holder: no_galaxy, energy: 0.0 })
}

// Both spreads are 0.3742.
fn overlapping_jacks(star_mass: F64, speed: F64) -> List<List<Star>> {
  [stirred(jack(1.0)), moved(stirred(jack(star_mass)), along_x(0.5), along_x(speed))]
}

fn stirred(stars: [Star]) -> List<Star> {
  stars.map(star => Star { ..star, velocity: along_y(0.7 * star.position.z) })
}

test "a light galaxy has merged into a heavy one that's in the same place and moves with it" {
  settings = each(exact, rough)
  caller = census_of(overlapping_jacks(0.25, 0.18), settings)
  expect caller.fates == [holding(totals(14, 8.75, 1.75)), Fate { status: merged, merged_into: 0 }]
  expect holders(caller) == List.filled(14, 0)
  expect caller.has(0, 0, -8.0611, settings) and caller.has(7, 0, -9.7282, settings)
}

test "galaxies that are a little too fast haven't merged" {
  caller = census_of(overlapping_jacks(0.25, 0.19), each(exact, rough))
  expect statuses(caller) == [survives, survives]
  expect holders(caller) == caller.homes.map(home => Int(home))
}

test "the heavier galaxy survives a merger, or in a tie the lower number" {
  settings = each(exact, rough)
  expect census_of(overlapping_jacks(1.0, 0.18), settings).fates[1]
    == Fate { status: merged, merged_into: 0 }

  fates = census_of(overlapping_jacks(2.0, 0.18), settings).fates
  expect fates[0] == Fate { status: merged, merged_into: 1 }
  expect fates[1].status == survives and fates[1].center == along_x(0.5)
}

fn lone_stars(tracers: [F64]) -> List<List<Star>> {
  [
    [Star { position: along_x(1.0) }],
    [Star { position: along_x(-1.0) }],
    tracers.map(x => tracer(along_x(x))),
    [],
  ]
}

test "lone stars can survive, and the lower number wins a tie for a tracer" {
  caller = census_of(lone_stars([0.0, -0.5]), each(exact, rough), least_size: 1)
  expect statuses(caller) == [survives, survives, dissolved, dissolved]
  expect caller.fates.all(fate => fate.radius == 0.0)
  expect caller.fates.map(fate => fate.center_star) == [0, 1, no_star, no_star]
  expect holders(caller) == [0, 1, 0, 1]
  expect caller.memberships.map(each => each.energy) == [0.0, 0.0, -1.0, -2.0]
}

test "a far pair's stars are judged singly, however tightly they grip each other" {
  settings = each(exact, rough)
  pair = [
    Star { position: Vector(1000.0, 0.0, 0.001) },
    Star { position: Vector(1000.0, 0.0, -0.001), velocity: along_y(10.0) },
  ]

  caller = census_of([jack(1.0) + pair], settings)
  expect caller.has(7, 0, -0.007, settings) and caller.has(8, no_galaxy, 49.993, settings)
}

test "a star at rest leaves with its pair, and a census then captures it alone" {
  settings = each(exact, rough)
  pair = [
    Star { position: Vector(1000.0, 0.0, 0.1), velocity: along_y(4.0) },
    Star { position: Vector(1000.0, 0.0, -0.1) },
  ]

  var caller = Caller.of([jack(1.0) + pair])
  caller.find_bound(settings)
  expect caller.is_bound == List.filled(7, true) + [false, false]
  expect caller.remnants == [Remnant { star_count: 7, mass: 7.0 }]

  caller.take_census(settings)
  expect caller.has(8, 0, -0.007, settings) and caller.has(7, no_galaxy, 7.993, settings)
}

test "a rotating disk doesn't capture the clump that's leaving it" {
  caller =
    census_of([disk_and_clump()], Settings { ..softened, opening_angle: each(0.0, 0.5, 0.7) })
  expect caller.fates[0].radius.is_near(0.7071, 5e-5)
  expect holders(caller) == List.filled(1000, 0) + List.filled(7, no_galaxy)
}

test "a census of no stars finds nothing, and leaves the outputs past them alone" {
  var caller = Caller.of(each(List<List<Star>>(), jack_and_pair()))
  caller.stars.clear()
  caller.take_census(exact)
  expect caller.fates.all(fate => fate == Fate {})
  expect caller.memberships.all(each => each == old_membership)
}

// Nuclei.

// The radius is given to four places.
fn Fate.is_around(self, star: Int, center: Vector, radius: F64) -> Bool {
  @status == survives
    and @center_star == star
    and @center == center
    and @radius.is_near(radius, 5e-5)
}

test "a nucleus is the center, in place of the deepest star" {
  settings = each(exact, rough)
  unnamed = census_around(each(List<Int>(), [no_star]), [jack(1.0)], settings)
  expect unnamed.fates == [holding(totals(7, 7.0, 0.0))] and unnamed.has(0, 0, -6.0, settings)

  named = census_around([1], [jack(1.0)], settings)
  expect named.fates[0].is_around(1, along_x(1.0), 1.4142)
  expect named.fates[0].held == totals(7, 7.0, 0.0) and named.has(0, 0, -6.0, settings)
}

test "a nucleus keeps the center from a far, tight pair" {
  settings = each(exact, rough)
  galaxy = jack(1.0) + [0.001, -0.001].map(z => Star { position: Vector(20.0, 0.0, z) })
  unnamed = census_of([galaxy], settings).fates[0]
  expect unnamed.is_around(7, Vector(20.0, 0.0, 0.001), 20.0249)
  expect unnamed.held == totals(9, 9.0, 0.0)

  expect census_around([0], [galaxy], settings).fates == [holding(totals(9, 9.0, 0.0))]
}

test "a tracer can be a nucleus" {
  settings = each(exact, rough)
  caller = census_around([7], [jack(1.0) + [tracer(along_x(0.5))]], settings)
  expect caller.fates[0].is_around(7, along_x(0.5), 1.118)
  expect caller.fates[0].held == totals(8, 7.0, 0.0) and caller.has(7, 0, -8.2444, settings)
}

test "a merger goes by the nucleus, which is then loose" {
  settings = each(exact, rough)
  near = census_around([no_star, 9], overlapping_jacks(0.25, 0.18), settings)
  expect near.fates[0] == holding(totals(14, 8.75, 1.75)) and near.has(9, 0, -9.3103, settings)
  expect near.fates[1] == Fate { status: merged, merged_into: 0, center_star: -1 }

  far = census_around([no_star, 8], overlapping_jacks(0.25, 0.18), settings)
  expect statuses(far) == [survives, survives]
  expect holders(far) == far.homes.map(home => Int(home))
  expect far.fates[1].is_around(8, along_x(1.5), 1.4142) and far.fates[1].velocity == along_x(0.18)
}

fn census_around_a_heavy_nucleus(mass: F64, settings: Settings) -> Caller {
  var heavy = jack(1.0)
  heavy[0].mass = mass
  census_around([0, no_star], [heavy, moved(jack(0.25), along_x(0.01), zero)], settings)
}

test "a center with half of the mass gives a radius of 0, which keeps a merger from showing" {
  settings = each(exact, rough)
  half = census_around_a_heavy_nucleus(6.0, settings)
  expect statuses(half) == [survives, survives] and half.fates[0].radius == 0.0
  expect holders(half) == List.filled(7, 0) + List.filled(7, 1)

  less = census_around_a_heavy_nucleus(5.9, settings)
  expect less.fates[0].radius == 1.0 and less.fates[1] == Fate { status: merged, merged_into: 0 }
  expect less.fates[0].held.star_count == 14 and less.fates[0].held.mass.is_near(13.65, 5e-5)
}

test "the five radii go by the nucleus" {
  settings = each(exact, rough)
  caller = census_around([1, no_star], jack_and_heavy_star(6.0), settings)
  expect caller.has(7, 0, -3.0002, settings) and caller.has(0, 0, -6.6667, settings)
  expect caller.fates[0].held == totals(9, 11.0, 4.0)

  // Five radii are 7.07, and this star is 7.5 from a nucleus on the far side.
  expect census_around([2, no_star], jack_and_heavy_star(6.5), settings).has(0, 0, -6.0, settings)
}

test "a nucleus doesn't keep its galaxy from dissolving" {
  settings = each(exact, rough)
  gone = census_around([0, 9], jack_and_pair(), settings)
  expect gone.fates == [holding(totals(10, 7.5, 0.5)), Fate { status: dissolved, center_star: -1 }]
  expect gone.has(9, 0, -0.35, settings)

  kept = census_around([0, 9], jack_and_pair(), settings, least_size: 2)
  expect kept.fates[1].is_around(9, along_x(20.0), 0.5)
  expect kept.fates[1].held == totals(3, 0.5, 0.0) and kept.has(9, 1, -1.0, settings)
}

test "a nucleus that's passing through another galaxy doesn't merge the two" {
  settings = each(exact, rough)
  passer = Star { position: along_x(0.5), velocity: along_x(-2.0), mass: 0.1 }
  far = moved(jack(0.5), along_x(1000.0), zero)
  caller = census_around([no_star, 14], [jack(1.0), far + [passer]], settings)
  expect caller.fates == [
    holding(totals(8, 7.1, 0.1)),
    Fate { ..holding(totals(7, 3.5, 0.0)), center_star: 7, center: along_x(1000.0) },
  ]
  expect caller.has(14, 0, -6.2444, settings)
}

test "a nucleus that has escaped isn't the center, and is free and doesn't pull" {
  settings = each(exact, rough)
  kicked = Star { position: along_y(10.0), velocity: along_y(2.0), mass: each(0.0, 0.5) }
  caller = census_around([7], [jack(1.0) + [kicked]], settings)
  expect caller.fates == [holding(totals(7, 7.0, 0.0))]
  expect caller.has(7, no_galaxy, 1.3, settings) and caller.has(0, 0, -6.0, settings)
}

test "a stripped nucleus doesn't wait for its own galaxy to grow" {
  settings = each(exact, rough)
  rival = moved(jack(1.0), Vector(7.0, 20.0, 0.0), along_y(2.0))
  caller = census_around([7, no_star, no_star], jack_and_heavy_star(4.0) + [rival], settings)
  expect caller.fates[0] == holding(totals(8, 11.0, 4.0))
  expect caller.has(7, 2, -0.35, settings) and caller.fates[2].held == totals(8, 7.0, 0.0)
}

// Galaxy 0's star 7 is stripped. Galaxy 1 moves with it, and holds it with an energy of -1.7535.
fn jack_and_rival(mass: F64) -> List<List<Star>> {
  [
    jack(1.0) + [Star { position: along_x(7.0), velocity: along_y(2.0), mass }],
    moved(jack(1.0), Vector(7.0, 4.0, 0.0), along_y(2.0)),
  ]
}

test "a stripped nucleus goes to the survivor that holds it most tightly, and not to its own" {
  settings = each(exact, rough)

  // The pair has left as a clump, but its first star is at rest.
  pair = [
    Star { position: Vector(1000.0, 0.0, 0.001), mass: 0.001 },
    Star { position: Vector(1000.0, 0.0, -0.001), velocity: along_y(0.9), mass: 0.001 },
  ]

  galaxies = [jack(1.0) + pair, moved(jack(1.0), along_x(990.0), zero)]
  expect census_of(galaxies, settings).has(7, 1, -0.7, settings)

  caller = census_around([7, no_star], galaxies, settings)
  expect caller.has(7, 1, -0.7, settings) and caller.fates[0] == holding(totals(7, 7.0, 0.0))
}

test "a stripped nucleus doesn't widen the five radii of its galaxy" {
  settings = each(exact, rough)
  galaxies = jack_and_rival(0.0) + [[Star { position: along_x(6.0), mass: 4.0 }]]
  expect census_of(galaxies, settings).has(7, 1, -1.7535, settings)

  caller = census_around([7, no_star, no_star], galaxies, settings)
  expect caller.has(7, 1, -1.7535, settings) and caller.has(0, 0, -6.0, settings)
}

test "a nucleus that has escaped goes to another survivor that holds it, and pulls for that one" {
  settings = each(exact, rough)
  follower = tracer(Vector(7.0, 0.0, 0.25), along_y(4.0))
  caller = census_around([7, no_star, no_star], jack_and_rival(0.5) + [[follower]], settings)
  expect caller.fates[0] == holding(totals(7, 7.0, 0.0))
  expect caller.has(7, 1, -1.7535, settings) and caller.fates[1].held == totals(9, 7.5, 0.5)
}

test "numbers past the last galaxy's are ignored" {
  expect census_around([0, 9, 99], jack_and_pair(), exact).fates[0].center_star == 0
}

// Pairs of nuclei.

// Stars 7 and 8 orbit each other, and the second has a galaxy of its own.
fn jack_and_binary(x: F64 = 0.5, speed: F64 = 7.0, drift: F64 = 0.0) -> List<List<Star>> {
  binary = [1.0, -1.0].map(sign => Star {
    position: Vector(x, sign * 0.005, 0.0),
    velocity: Vector(sign * speed, 0.0, drift),
  })

  [jack(1.0) + [binary[0]], [binary[1]]]
}

test "a survivor captures two nuclei that orbit each other inside it" {
  settings = each(exact, rough)
  (drift, energy) = each((0.0, -83.7442), (4.0, -75.7442))
  caller = census_around([7, 8], jack_and_binary(drift: drift), settings)
  expect caller.fates == [holding(totals(9, 9.0, 1.0)), Fate {}]
  expect caller.has(7, 0, energy, settings) and caller.has(8, 0, energy, settings)
  expect caller.has(0, 0, -9.9998, settings)
}

test "a pair is free if it's too fast, is parting, is too far out or isn't named" {
  settings = each(exact, rough)
  (nuclei, galaxies, energy) = each(
    ([7, 8], jack_and_binary(drift: 5.0), 28.7558),
    ([7, 8], jack_and_binary(speed: 15.0), 104.2558),
    ([7, 8], jack_and_binary(x: 6.0), 23.3329),
    ([7, no_star], jack_and_binary(), 16.2558),
    ([no_star, no_star], jack_and_binary(), 16.2558),
  )

  caller = census_around(nuclei, galaxies, settings)
  expect caller.fates == [holding(totals(7, 7.0, 0.0)), Fate {}]
  expect caller.has(7, no_galaxy, energy, settings) and caller.has(8, no_galaxy, energy, settings)
}

test "a pair pulls once it's captured, and the rounds go on" {
  settings = each(exact, rough)
  follower = tracer(along_y(4.0), along_x(2.0))
  expect census_of(jack_and_binary() + [[follower]], settings).has(9, no_galaxy, 0.2465, settings)

  caller = census_around([7, 8, no_star], jack_and_binary() + [[follower]], settings)
  expect caller.has(9, 0, -0.2496, settings)
}

test "a pair needs both of its nuclei to have mass" {
  var galaxies = jack_and_binary()
  galaxies[0][7].mass = 0.0
  caller = census_around([7, 8], galaxies, each(exact, rough))
  expect caller.fates[0] == holding(totals(7, 7.0, 0.0))
}

test "the lower number captures a pair that two survivors could, however loosely" {
  heavier = moved(jack(2.0), along_y(3.0), zero)
  caller =
    census_around([7, 8, no_star], jack_and_binary(speed: 9.0) + [heavier], each(exact, rough))
  expect statuses(caller) == [survives, dissolved, survives] and holders(caller)[7..9] == [0, 0]
}

// Stars 14, 15 and 16 are nuclei, and star 15 could be captured with either of the others. Galaxy 0
// would hold it with `slow`, and galaxy 1 with `fast`.
fn census_of_three_nuclei(is_fast_first: Bool, fast_x: F64, settings: Settings) -> Caller {
  slow = Star { position: Vector(0.5, 0.01, 0.0), velocity: along_x(7.0) }
  middle = Star { position: along_x(0.5), velocity: along_x(-7.0) }
  fast = Star { position: Vector(fast_x, -0.01, 0.0), velocity: Vector(7.0, 0.0, 14.0) }
  (first, last) = if is_fast_first { (fast, slow) } else { (slow, fast) }
  rival = moved(jack(1.0), along_y(3.0), Vector(0.0, 0.0, 7.0))
  census_around(
    [no_star, no_star, 14, 15, 16],
    [jack(1.0), rival, [first], [middle], [last]],
    settings,
  )
}

test "loose nuclei are paired in order of x, and then of index" {
  settings = each(exact, rough)
  (is_fast_first, fast_x, holder, energy) =
    each((false, 0.5, 0, -183.7444), (true, 0.5, 1, -153.3136), (false, 0.499, 1, -152.8173))
  caller = census_of_three_nuclei(is_fast_first, fast_x, settings)
  expect statuses(caller)[..2] == [survives, survives]
  expect holders(caller)[14..] == [holder, holder, holder]
  expect caller.has(15, holder, energy, settings)
}

test "a pair is captured only if both of its nuclei are within five radii" {
  settings = each(exact, rough)
  (shift, holder, inner_energy, outer_energy) =
    each((0.0, 0, -76.9039, -76.9011), (0.005, no_galaxy, 23.0975, 23.1003))
  inner = Star { position: along_x(4.99 + shift), velocity: along_y(7.0) }
  outer = Star { position: along_x(5.0 + shift), velocity: along_y(-7.0) }
  caller = census_around([7, 8], [jack(1.0) + [inner], [outer]], settings)
  expect caller.has(7, holder, inner_energy, settings)
  expect caller.has(8, holder, outer_energy, settings)
}

// Failures.

test "a loose star that meets a pulling one fails the call, and is named" {
  var caller = Caller.of(lone_stars([0.0, -0.5, 1.0]))
  expect caller.take_census(each(exact, rough), least_size: 1) fails :infinite_result(4)
  expect caller.is_untouched()
}

test "a stripped nucleus that meets one of its survivor's pulling stars fails the call" {
  var caller =
    Caller.of([jack(1.0) + [tracer(along_x(4.0), along_y(9.0))], [Star { position: along_x(4.0) }]])
  caller.nuclei = [7, no_star]
  expect caller.take_census(each(exact, rough)) fails :infinite_result(7)
  expect caller.is_untouched()
}

fn jack_and_twins(x: F64) -> List<List<Star>> {
  [jack(1.0), [Star { position: along_x(x) }], [tracer(along_x(x))]]
}

test "loose stars that meet fail the call only if one comes to pull" {
  var caller = Caller.of(jack_and_twins(4.0))
  expect caller.take_census(exact) fails :infinite_result(8)
  expect caller.is_untouched()

  expect holders(census_of(jack_and_twins(6.0), exact)) == List.filled(9, 0)
}

test "two nuclei that meet fail the call only if they're captured" {
  var galaxies = jack_and_binary(drift: 5.0)
  galaxies[1][0].position = galaxies[0][7].position
  expect holders(census_around([7, 8], galaxies, exact))[7..] == [no_galaxy, no_galaxy]

  var caller = Caller { ..Caller.of(galaxies), nuclei: [7, 8] }
  for edit star in caller.stars { star.velocity.z = 0.0 }
  expect caller.take_census(each(exact, rough)) fails :infinite_result(_)
  expect caller.is_untouched()
}

test "a cube is opened for a loose star that's among its stars, at any angle" {
  var caller = Caller.of([jack(1.0), [tracer(along_x(1.0))]])
  expect caller.take_census(Settings { ..exact, opening_angle: 1e6 }) fails :infinite_result(7)
}

test "a held mass that overflows is refused" {
  var caller = Caller.of([
    [Star { position: zero, mass: 1e308 }, Star { position: along_y(1.0) }],
    [Star { position: along_x(1e10), mass: 1e308 }],
  ])
  expect caller.take_census(
    Settings { ..exact, softening: 1e3 },
    least_size: 2,
  ) fails :infinite_result(2)
  expect caller.is_untouched()
}

test "a short output is refused" {
  var caller = Caller.of(jack_and_pair())
  _ = caller.memberships.pop()
  expect caller.take_census(exact) fails :bad_layout
  expect caller.is_untouched()
}

test "a least size below 1 is a bad setting, as stripping's are" {
  var caller = Caller.of(jack_and_pair())
  expect caller.take_census(exact, each(0, -1, Int.min_value())) fails :bad_settings
  expect caller.take_census(Settings { ..exact, opening_angle: F64.infinity() }) fails :bad_settings
  expect caller.is_untouched()
}

test "a nucleus that isn't one of its galaxy's stars is a bad setting" {
  var caller = Caller.of(jack_and_pair())
  caller.nuclei = each([0, 10], [-2, 9], [9, -1], [0, 0], [Int.min_value(), 9], [1 << 32, 9])
  caller.homes.push(1)  // There's no star 10, though it has a home.
  expect caller.take_census(each(exact, rough)) fails :bad_settings
  expect caller.is_untouched()
}

test "too few nuclei are a bad layout" {
  var caller = Caller { ..Caller.of(jack_and_pair()), nuclei: [each(0, no_star)] }
  expect caller.take_census(each(exact, rough)) fails :bad_layout
  expect caller.is_untouched()
}

test "a bad star, or a home that's unknown or missing, is refused" {
  var caller = Caller.of(jack_and_pair())
  caller.homes[1] = each(-1, 2)
  expect caller.take_census(exact) fails :unknown_galaxy(1)

  caller.homes.truncate(2)
  expect caller.take_census(exact) fails :bad_layout

  caller.stars[4].mass = -1.0
  expect caller.take_census(exact) fails :bad_star(4)
  expect caller.is_untouched()
}

test "running out of scratch space leaves the outputs untouched" {
  shape = each(Shape.all)
  var caller = Caller.of([scatter(shape, 100, 1), scatter(shape, 100, 2)])
  caller.run_short(each(Shortage.all))
  expect caller.take_census(softened) fails :out_of_scratch
  expect caller.is_untouched()
}
