// The census, on drawn galaxies.

import random
import /src/fate { Fate, Totals, dissolved, merged, no_galaxy, no_star, survives }
import /src/samples { Shape, Star, as_one, between, cloud, direction, moved, plummer, scatter }
import /src/settings { Settings }
import /src/vector { Vector, zero }
import ./caller { Caller }
import ./model { Model, distance, potential }

// Up to six galaxies, of uneven stars in no order. Some overlap, some are too hot to hold much, and
// some of their stars have been given another home. One more galaxy has no stars.
fn encounter(largest: Int, edit rng: random.Rng) -> Caller {
  count = 1 + rng.below(6)
  var pairs = List<(Star, i32)>()
  for home in 0..count {
    (size, mass, radius) =
      (1 + rng.below(largest), between(0.3, 3.0, edit rng), between(0.3, 3.0, edit rng))
    stars = if rng.chance(0.7) {
      plummer(size, mass / F64(size), radius, edit rng)
    } else {
      cloud(size, mass / F64(size), 2.0 * radius, between(0.3, 1.5, edit rng), edit rng)
    }

    (distance, speed) = if rng.chance(0.6) { (1.0, 0.1) } else { (20.0, 2.0) }
    offset = direction(edit rng).times(distance * rng.float())
    for star in moved(stars, offset, direction(edit rng).times(speed * rng.float())) {
      weight = if rng.chance(0.15) { 0.0 } else { 0.5 + rng.float() }
      label = if rng.chance(0.2) { rng.below(count) } else { home }
      pairs.push(
        (Star { ..star, mass: weight * star.mass }, i32(if label < 2 { label } else { label + 1 }))
      )
    }
  }

  rng.shuffle(edit pairs)
  Caller(pairs.map(pair => pair.0), pairs.map(pair => pair.1), count + 1)
}

// Returns the model's census, which the library's has to match.
fn checked(edit caller: Caller, settings: Settings, least_size: Int) -> Model {
  caller.find_bound(settings)
  Caller { stars, homes, nuclei, is_bound, remnants, .. } = caller
  model = Model.of(stars, homes, nuclei, is_bound, remnants, settings, least_size)
  caller.take_census(settings, least_size)
  expect caller.fates == model.fates
  for star, membership in caller.memberships {
    expected = model.memberships[star]
    expect membership.holder == expected.holder
    expect membership.energy.is_near(expected.energy, 1e-11 * (1.0 + expected.energy.abs()))
  }

  model
}

fn exact_settings(edit rng: random.Rng) -> Settings {
  Settings {
    gravitational_constant: between(0.5, 2.0, edit rng),
    softening: if rng.chance(0.5) { 0.0 } else { between(0.01, 0.5, edit rng) },
    opening_angle: 0.0,
  }
}

fn drawn_census(seed: Int) -> Model {
  var rng = random.new(seed)
  var caller = encounter(90, edit rng)
  settings = exact_settings(edit rng)
  checked(edit caller, settings, 1 + rng.below(20))
}

test "a census is the plain model's" (seed: Int) { _ = drawn_census(seed) }

test "the draws have every fate, free stars and several rounds" {
  models = List.filled_by(60, seed => drawn_census(seed))
  for status in [dissolved, survives, merged] {
    expect models.count(model => model.fates.any(fate => fate.status == status)) >= 5
  }

  expect models.count(model => model.memberships.any(each => each.holder == no_galaxy)) >= 5
  expect models.count(model => model.rounds >= 3) >= 5
}

test "a census of many loose stars is the plain model's" {
  var rng = random.new(1)
  var caller = Caller.of([
    plummer(300, 0.002, 1.0, edit rng),
    cloud(2500, 0.0005, 6.0, 0.6, edit rng),
    moved(plummer(300, 0.002, 1.0, edit rng), direction(edit rng).times(3.0), zero),
  ])

  settings = Settings { gravitational_constant: 1.0, softening: 0.05, opening_angle: 0.0 }
  expect checked(edit caller, settings, 200).rounds >= 3
}

// The share of a potential by which the tree may be off. One mass in place of a cube leaves out its
// quadrupole, which for an even square is angle^2 / 8. The rest allows for rounding.
fn tree_error(settings: Settings) -> F64 { 1e-12 + settings.opening_angle.powi(2) / 8.0 }

// Takes a census, and checks each rule that has to hold at any opening angle.
fn expect_sound(
  edit caller: Caller,
  settings: Settings,
  least_size: Int,
  tighter_error: F64? = none,
) {
  error = tighter_error else tree_error(settings)
  caller.find_bound(settings)
  caller.take_census(settings, least_size)
  expect_holders_survive(caller)
  expect_totals_count_held_stars(caller)
  for galaxy, fate in caller.fates {
    if fate.status != survives { continue }

    survivor = Survivor.of(caller, galaxy, settings)
    expect caller.memberships[fate.center_star].holder == galaxy
    expect_held_stars_are_held(caller, survivor, error)
    expect_no_free_star_is_held(caller, survivor, error)
    expect_no_free_pair_is_held(caller, survivor, error)
  }
}

fn stars_held_by(caller: Caller, holder: Int) -> List<Int> {
  List
    .filled_by(caller.stars.size, star => star)
    .filter(star => caller.memberships[star].holder == holder)
}

fn expect_holders_survive(caller: Caller) {
  expect caller.memberships.all(
    each => each.holder == no_galaxy or caller.fates[each.holder].status == survives
  )
}

fn expect_totals_count_held_stars(caller: Caller) {
  for galaxy, fate in caller.fates {
    held = stars_held_by(caller, galaxy)
    expect fate.held.star_count == held.size
    expect fate.held.mass == held.sum(star => caller.stars[star].mass)
  }
}

// A survivor as a census's outputs show it, for direct sums.
data Survivor { number: Int, fate: Fate, pulling: List<Int>, settings: Settings }

fn Survivor.of(caller: Caller, number: Int, settings: Settings) -> Survivor {
  fate = caller.fates[number]
  pulling = stars_held_by(caller, number).filter(star => {
    (caller.is_bound[star] and caller.homes[star] == number) or is_near(caller.stars[star], fate)
  })

  Survivor { number, fate, pulling, settings }
}

fn is_near(star: Star, fate: Fate) -> Bool {
  distance(star.position, fate.center) <= 5.0 * fate.radius
}

fn Survivor.kinetic(self, star: Star) -> F64 {
  distance(star.velocity, @fate.velocity).powi(2) / 2.0
}

fn Survivor.depth(self, star: Int, stars: [Star]) -> F64 {
  -potential(star, @pulling, stars, @settings)
}

fn expect_held_stars_are_held(caller: Caller, survivor: Survivor, error: F64) {
  for star in stars_held_by(caller, survivor.number) {
    expect caller.memberships[star].energy <= 0.0
    expect survivor.kinetic(caller.stars[star])
      <= survivor.depth(star, caller.stars) * (1.0 + error)
  }
}

fn expect_no_free_star_is_held(caller: Caller, survivor: Survivor, error: F64) {
  for star in stars_held_by(caller, no_galaxy) {
    expect caller.memberships[star].energy > 0.0
    expect survivor.kinetic(caller.stars[star]) > survivor.depth(star, caller.stars) * (1.0 - error)
  }
}

// Any two free nuclei nearby are either passing through or flying apart.
fn expect_no_free_pair_is_held(caller: Caller, survivor: Survivor, error: F64) {
  stars = caller.stars
  free = stars_held_by(caller, no_galaxy).filter(star => {
    caller.nuclei.has(star) and stars[star].mass > 0.0 and is_near(stars[star], survivor.fate)
  })

  for at, first in free {
    for second in free[..at] {
      drift = survivor.kinetic(as_one([stars[first], stars[second]]))
      expect [first, second].any(star => {
        depth = survivor.depth(star, stars) * (1.0 - error)
        grip = -potential(star, [first, second], stars, survivor.settings)
        drift > depth or survivor.kinetic(stars[star]) > depth + grip
      })
    }
  }
}

test "a held star is held by its holder alone, and no survivor would hold a free one" (seed: Int) {
  var rng = random.new(seed)
  var caller = encounter(120, edit rng)
  opening_angle = 0.7 * rng.float()
  settings = Settings { gravitational_constant: 1.0, softening: 0.01, opening_angle }
  expect_sound(edit caller, settings, 1 + rng.below(20))
}

test "among stars that are hard on a tree, each held star is held and no free one would be" (
  shape: Shape,
  count: u8,
  seed: Int,
) {
  stars = scatter(shape, count, seed)
  var caller = Caller(stars, List.filled_by(count, star => i32(star % 3)), 3)
  gravitational_constant = 4.0 / F64(stars.size + 1)
  settings = Settings { gravitational_constant, softening: 1.0, opening_angle: 0.0 }
  expect_sound(edit caller, settings, 2)
}

// Most galaxies get a nucleus, and most of those get one that's stripped.
fn name_nuclei(edit caller: Caller, settings: Settings, edit rng: random.Rng) {
  caller.find_bound(settings)
  everyone = List.filled_by(caller.stars.size, star => star)
  caller.nuclei = List.filled_by(caller.fates.size, galaxy => {
    own = everyone.filter(star => caller.homes[star] == galaxy)
    choices = if rng.chance(0.6) { own.filter(star => not caller.is_bound[star]) } else { own }
    if rng.chance(0.2) { no_star } else { rng.choice(choices) else no_star }
  })
}

type Whereabouts = in_remnant | recaptured | with_another | free

// Compares a census with the model's, and returns what became of each survivor's nucleus.
fn drawn_nuclei(seed: Int) -> List<Whereabouts> {
  var rng = random.new(seed)
  var caller = encounter(90, edit rng)
  settings = exact_settings(edit rng)
  name_nuclei(edit caller, settings, edit rng)
  Model { memberships, fates, .. } = checked(edit caller, settings, 1 + rng.below(20))

  var found = List<Whereabouts>()
  for galaxy, nucleus in caller.nuclei {
    if nucleus == no_star or fates[galaxy].status != survives { continue }

    holder = memberships[nucleus].holder
    found.push(
      if caller.is_bound[nucleus] {
        :in_remnant
      } else if holder == galaxy {
        :recaptured
      } else if holder != no_galaxy {
        :with_another
      } else {
        :free
      }
    )
  }

  found
}

test "a census with nuclei is the plain model's" (seed: Int) { _ = drawn_nuclei(seed) }

test "the draws have nuclei that stay, come back, change hands and go free" {
  found = List.filled_by(100, seed => drawn_nuclei(seed)).flatten()
  for kind in Whereabouts.all { expect found.count(each => each == kind) >= 5 }
}

test "whichever stars are nuclei, each held star is held, and the same galaxies dissolve" (
  seed: Int,
) {
  var rng = random.new(seed)
  var caller = encounter(120, edit rng)
  (opening_angle, least_size) = (0.7 * rng.float(), 1 + rng.below(20))
  settings = Settings { gravitational_constant: 1.0, softening: 0.01, opening_angle }
  caller.take_census(settings, least_size)
  have_dissolved = caller.fates.map(fate => fate.status == dissolved)

  name_nuclei(edit caller, settings, edit rng)
  expect_sound(edit caller, settings, least_size)
  expect caller.fates.map(fate => fate.status == dissolved) == have_dissolved
}

test "a center is a star of its remnant, and a nucleus that isn't in one moves no galaxy" (
  seed: Int,
) {
  var rng = random.new(seed)
  var named = encounter(120, edit rng)
  settings = Settings { ..exact_settings(edit rng), opening_angle: 0.7 * rng.float() }
  name_nuclei(edit named, settings, edit rng)
  named.take_census(settings)
  for galaxy, fate in named.fates {
    if fate.status != survives { continue }
    expect named.is_bound[fate.center_star] and named.homes[fate.center_star] == galaxy
  }

  nuclei =
    named.nuclei.map(star => if star != no_star and named.is_bound[star] { star } else { no_star })
  var unnamed = Caller { ..named, nuclei }
  unnamed.take_census(settings)
  expect unnamed.fates.map(fate => Fate { ..fate, held: Totals {} })
    == named.fates.map(fate => Fate { ..fate, held: Totals {} })
}

// Adds knots of two to four heavy stars, which are as likely to hold each other as not. Most are
// nuclei, either of the galaxies that are there or of their own.
fn with_black_holes(before: Caller, edit rng: random.Rng) -> Caller {
  var stars = copy before.stars, homes = copy before.homes
  var nuclei = List.filled(before.fates.size, no_star)
  for _ in 0..1 + rng.below(5) {
    (host, gap) = (before.stars[rng.below(before.stars.size)], between(1e-3, 0.03, edit rng))
    mass = between(0.01, 0.3, edit rng)
    knot = cloud(2 + rng.below(3), mass, gap, 0.7 * (mass / gap).sqrt(), edit rng).map(star => {
      Star { ..star, mass: if rng.chance(0.1) { 0.0 } else { mass * (0.5 + rng.float()) } }
    })

    middle = as_one(knot[..2] + [Star { position: zero, mass: 1e-9 }])
    place = host.position.plus(direction(edit rng).times(between(0.1, 10.0, edit rng)))
    drift = host.velocity.times(rng.float()).minus(middle.velocity)
    for star in moved(knot, place, drift) {
      home = if rng.chance(0.3) { rng.below(nuclei.size) } else { nuclei.size }
      if home == nuclei.size { nuclei.push(no_star) }
      if rng.chance(0.9) { nuclei[home] = stars.size }
      stars.push(star)
      homes.push(i32(home))
    }
  }

  Caller { ..Caller(stars, homes, nuclei.size), nuclei }
}

fn drawn_black_holes(seed: Int) -> Model {
  var rng = random.new(seed)
  var caller = with_black_holes(encounter(90, edit rng), edit rng)
  checked(edit caller, Settings { ..exact_settings(edit rng), softening: 1e-4 }, 5)
}

test "a census with pairs of nuclei is the plain model's" (seed: Int) {
  _ = drawn_black_holes(seed)
}

test "the draws capture no pair, one pair and several" {
  models = List.filled_by(100, seed => drawn_black_holes(seed))
  for pairs in 0..=2 {
    expect models.count(model => min(model.pairs, 2) == pairs) >= 5
  }
}

test "no survivor would hold a free pair of nuclei, and each that's held is held" (seed: Int) {
  var rng = random.new(seed)
  var caller = with_black_holes(encounter(120, edit rng), edit rng)
  opening_angle = 0.7 * rng.float()
  settings = Settings { gravitational_constant: 1.0, softening: 1e-4, opening_angle }
  expect_sound(edit caller, settings, 5)
}

test "naming the centers that a census found changes none of its answers" (seed: Int) {
  var rng = random.new(seed)
  var first = encounter(120, edit rng)
  settings = Settings { ..exact_settings(edit rng), opening_angle: 0.7 * rng.float() }
  first.take_census(settings)

  var second = Caller { ..first, nuclei: first.fates.map(fate => fate.center_star) }
  second.take_census(settings)
  expect second.fates == first.fates and second.memberships == first.memberships
}

test "a held star's energy is never above 0, however near it is to escaping" {
  var rng = random.new(1)
  var stars = cloud(400, 0.0025, 1.0, 0.0, edit rng) + cloud(400, 0.0, 1.0, 0.0, edit rng)
  settings = Settings { gravitational_constant: 1.0, softening: 0.0, opening_angle: 0.7 }
  massive = List.filled_by(400, star => star)
  for star in 400..800 {
    escape_speed = (-2.0 * potential(star, massive, stars, settings)).sqrt()
    stars[star].velocity = direction(edit rng).times(escape_speed)
  }

  var caller = Caller(stars, List.filled_by(800, star => i32(star / 600)), 2)
  expect_sound(edit caller, settings, 3, tighter_error: 0.01)
  expect caller.memberships.any(each => each.energy == 0.0)
}

// Each link is only held once the one before it pulls, and the first once the core does.
test "rounds go on for as long as each captures a star" {
  var rng = random.new(1)
  var stars = cloud(20, 1.0, 10.0, 0.0, edit rng) + cloud(150, 0.01, 3.0, 0.0, edit rng)
  settings = Settings { gravitational_constant: 1.0, softening: 0.0, opening_angle: 0.0 }
  for link in 20..170 {
    depth = -potential(link, List.filled_by(link, star => star), stars, settings)
    stars[link].velocity = direction(edit rng).times((2.0 * depth * (1.0 - 1e-9)).sqrt())
  }

  var caller = Caller(stars, List.filled_by(170, star => i32(max(0, star - 19))), 151)
  expect checked(edit caller, settings, 2).rounds == 150
  expect caller.fates[0].held.star_count == 170
}

test "any numbers give a finite census, or else a failure that changes nothing" (
  stars: List<Star>,
  copies: u8,
  softening: F64,
) {
  all = stars.flat_map(star => List.filled(copies % 4, Star { ..star, mass: star.mass.abs() }))
  var caller = Caller(all, List.filled_by(all.size, star => i32(star % 3)), 3)
  settings = Settings {
    gravitational_constant: 1.0,
    softening: softening.abs(),
    opening_angle: 0.7,
  }

  caller.take_census(settings, 1 + Int(copies) / 128) catch _ {
    expect caller.is_untouched()
    return
  }

  expect caller.memberships.all(each => each.energy.is_finite())
  for fate in caller.fates {
    expect fate.center.is_finite() and fate.radius.is_finite() and fate.velocity.is_finite()
    expect fate.held.mass.is_finite() and fate.held.foreign_mass.is_finite()
  }
}

test "one galaxy under two numbers has merged, and holds nearly all of its stars" {
  var rng = random.new(each(1, 2, 3))
  stars = plummer(4000, 1.0 / 4000.0, 1.0, edit rng)
  var caller = Caller(stars, List.filled_by(4000, star => i32(star % 2)), 2)
  opening_angle = each(0.0, 0.5)
  caller.take_census(Settings { gravitational_constant: 1.0, softening: 0.05, opening_angle }, 32)

  host = caller.fates.find_where(fate => fate.status == survives) else panic("no survivor")
  (fate, other) = (caller.fates[host], caller.fates[1 - host])
  expect other.status == merged and other.merged_into == host
  expect fate.held.star_count >= 3980 and fate.center.length() <= 0.5 and 1.1 <= fate.radius <= 1.8
}

test "two galaxies that have merged hold both of their black holes" {
  var rng = random.new(each(1, 2, 3))
  sphere = plummer(4000, 1.0 / 4000.0, 1.0, edit rng)
  center = as_one(sphere)
  holes = [1.0, -1.0].map(sign => Star {
    position: Vector(sign * 0.00025, 0.0, 0.0),
    velocity: Vector(0.0, sign * F64(10.0).sqrt(), 0.0),
    mass: 0.01,
  })

  stars = moved(sphere, zero.minus(center.position), zero.minus(center.velocity)) + holes
  var caller = Caller(stars, List.filled_by(4002, star => i32(star % 2)), 2)
  caller.nuclei = [4000, 4001]
  caller.take_census(
    Settings { gravitational_constant: 1.0, softening: 1e-4, opening_angle: 0.5 },
    32,
  )

  host = caller.fates.find_where(fate => fate.status == survives) else panic("no survivor")
  expect caller.fates[1 - host].status == merged and caller.fates[1 - host].merged_into == host
  expect caller.memberships[4000..].all(each => each.holder == host)
  expect caller.memberships[..4000].count(each => each.holder == host) >= 3980
}

test "a passing clump can't haul itself in" {
  var rng = random.new(each(1, 2, 3))
  galaxy = plummer(2000, 0.0005, 1.0, edit rng)
  clump = moved(plummer(500, 0.0005, 0.5, edit rng), Vector(100.0, 0.0, 0.0), Vector(0.4, 0.0, 0.0))
  var caller = Caller.of([galaxy + clump])
  opening_angle = each(0.0, 0.5)
  caller.take_census(Settings { gravitational_constant: 1.0, softening: 0.01, opening_angle }, 32)
  expect caller.memberships[..2000].count(each => each.holder == 0) >= 1990
  expect caller.memberships[2000..].count(each => each.holder == no_galaxy) >= 480
}
