// A census by the owner's rules, word for word, with direct sums and none of the library's steps.

import /src/fate { Fate, Membership, Totals, merged, survives }
import /src/remnant { Remnant }
import /src/samples { Star, as_one }
import /src/settings { Settings }
import /src/vector { Vector }

pub data Model {
  memberships: List<Membership>,
  fates: List<Fate>,
  // How many rounds captured a star, and how many pairs they captured.
  rounds: Int,
  pairs: Int,
}

data Galaxy {
  number: Int,
  remnant: Remnant,
  center_star: Int,
  center: Vector,
  radius: F64,
  spread: F64,
  pulling: List<Int>,
}

// It starts from what stripping reports.
pub fn Model.of(
  stars: [Star],
  homes: [i32],
  nuclei: [Int],
  is_bound: [Bool],
  remnants: [Remnant],
  settings: Settings,
  least_size: Int,
) -> Model {
  everyone = List.filled_by(stars.size, star => star)
  var left = List<Galaxy>()
  for number, remnant in remnants {
    members = everyone.filter(star => is_bound[star] and homes[star] == number)
    if members.count(star => stars[star].mass > 0.0) >= least_size {
      left.push(measured(number, nuclei.get(number) else -1, remnant, members, stars, settings))
    }
  }

  var fates = List.filled(remnants.size, Fate {}), survivors = List<Galaxy>()
  for galaxy in left.sorted_by(each => -each.remnant.mass) {
    if survivors.find_where(each => are_matched(each, galaxy)) is some(host) {
      fates[galaxy.number] = Fate { status: merged, merged_into: survivors[host].number }
    } else {
      survivors.push(galaxy)
    }
  }

  survivors.sort_by(each => each.number)
  var holders: List<Int?> =
    everyone.map(star => survivors.find_where(each => each.pulling.has(star)))
  var rounds = 0
  var pairs = 0
  loop {
    var captures = lone_captures(holders, survivors, stars, settings)
    if captures.is_empty() {
      captures = paired_captures(nuclei, holders, survivors, stars, settings)
      pairs += captures.size / 2
    }

    if captures.is_empty() { break }

    rounds += 1
    for (star, place) in captures {
      holders[star] = place
      if is_near(star, survivors[place], stars) { survivors[place].pulling.push(star) }
    }
  }

  for place, galaxy in survivors {
    held = everyone.filter(star => holders[star] == place)
    fates[galaxy.number] = Fate {
      status: survives,
      center_star: galaxy.center_star,
      center: galaxy.center,
      radius: galaxy.radius,
      velocity: galaxy.remnant.velocity,
      held: Totals {
        star_count: held.size,
        mass: mass_of(held, stars),
        foreign_mass: mass_of(held.filter(star => homes[star] != galaxy.number), stars),
      },
    }
  }

  memberships = everyone.map(star => {
    energies = survivors.map(galaxy => energy_toward(galaxy, star, stars, settings))
    if holders[star] is some(place) {
      Membership { holder: survivors[place].number, energy: energies[place] }
    } else {
      Membership { holder: -1, energy: energies.min_by(energy => energy) else 0.0 }
    }
  })

  Model { memberships, fates, rounds, pairs }
}

fn measured(
  number: Int,
  nucleus: Int,
  remnant: Remnant,
  members: [Int],
  stars: [Star],
  settings: Settings,
) -> Galaxy {
  massive = members.filter(star => stars[star].mass > 0.0)
  deepest = massive.min_by(star => potential(star, members, stars, settings)) else panic("no mass")
  center_star = if members.has(nucleus) { nucleus } else { deepest }
  center = stars[center_star].position

  var inside = 0.0, radius = 0.0
  for star in massive.sorted_by(star => distance(stars[star].position, center)) {
    if inside < remnant.mass / 2.0 * (1.0 - 1e-13) {
      (inside, radius) = (inside + stars[star].mass, distance(stars[star].position, center))
    }
  }

  heat =
    members.sum(star => stars[star].mass * distance(stars[star].velocity, remnant.velocity).powi(2))
  Galaxy {
    number,
    remnant,
    center_star,
    center,
    radius,
    spread: (heat / remnant.mass).sqrt(),
    pulling: copy members,
  }
}

fn are_matched(a: Galaxy, b: Galaxy) -> Bool {
  (apart, speed) = (distance(a.center, b.center), distance(a.remnant.velocity, b.remnant.velocity))
  apart <= a.radius and apart <= b.radius and 2.0 * speed <= a.spread and 2.0 * speed <= b.spread
}

// Each star that a round captures, and its captor's place.
fn lone_captures(
  holders: [Int?],
  survivors: [Galaxy],
  stars: [Star],
  settings: Settings,
) -> List<(Int, Int)> {
  var captures = List<(Int, Int)>()
  for star, holder in holders {
    if holder is not none { continue }

    energies = survivors.map(galaxy => energy_toward(galaxy, star, stars, settings))
    place = energies.find_min_by(energy => energy) else continue
    if energies[place] <= 0.0 { captures.push((star, place)) }
  }

  captures
}

fn paired_captures(
  nuclei: [Int],
  holders: [Int?],
  survivors: [Galaxy],
  stars: [Star],
  settings: Settings,
) -> List<(Int, Int)> {
  loose = nuclei
    .filter(star => star != -1 and holders[star] is none and stars[star].mass > 0.0)
    .sorted_by(star => (stars[star].position.x, star))

  var captures = List<(Int, Int)>()
  for at, first in loose {
    for second in loose[at + 1..] {
      if captures.any(((star, _)) => star == first or star == second) { continue }

      place = survivors.find_where(each => holds_pair(each, [first, second], stars, settings))
        else continue
      captures.extend([(first, place), (second, place)])
    }
  }

  captures
}

fn holds_pair(galaxy: Galaxy, pair: [Int], stars: [Star], settings: Settings) -> Bool {
  speed = distance(as_one(pair.map(star => stars[star])).velocity, galaxy.remnant.velocity)
  pair.all(star => {
    is_near(star, galaxy, stars)
      and speed.powi(2) / 2.0 + potential(star, galaxy.pulling, stars, settings) <= 0.0
      and energy_toward(galaxy, star, stars, settings) + potential(star, pair, stars, settings)
        <= 0.0
  })
}

fn is_near(star: Int, galaxy: Galaxy, stars: [Star]) -> Bool {
  distance(stars[star].position, galaxy.center) <= 5.0 * galaxy.radius
}

fn energy_toward(galaxy: Galaxy, star: Int, stars: [Star], settings: Settings) -> F64 {
  distance(stars[star].velocity, galaxy.remnant.velocity).powi(2) / 2.0
    + potential(star, galaxy.pulling, stars, settings)
}

// What the others among these stars add to one star's potential.
pub fn potential(star: Int, sources: [Int], stars: [Star], settings: Settings) -> F64 {
  var sum = 0.0
  for other in sources {
    if other == star or stars[other].mass == 0.0 { continue }

    apart = distance(stars[star].position, stars[other].position)
    sum -= stars[other].mass / (apart * apart + settings.softening * settings.softening).sqrt()
  }

  settings.gravitational_constant * sum
}

fn mass_of(members: [Int], stars: [Star]) -> F64 { members.sum(star => stars[star].mass) }

pub fn distance(a: Vector, b: Vector) -> F64 {
  ((a.x - b.x) * (a.x - b.x) + (a.y - b.y) * (a.y - b.y) + (a.z - b.z) * (a.z - b.z)).sqrt()
}
