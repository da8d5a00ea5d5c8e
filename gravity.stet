// Gravity for colliding galaxies, by the Barnes-Hut method. This file has what C calls.
//
// Each call works out all its answers in scratch space, and only then writes to its outputs.

// A panic would end the whole simulation.
must not panic

import ./src/answers
import ./src/body { Body }
import ./src/capture
import ./src/census { are_centers, are_fates, are_memberships, are_nuclei }
import ./src/energy { Energy }
import ./src/fate { Fate, Membership }
import ./src/galaxies { Homes, are_marked, are_remnants }
import ./src/mergers
import ./src/problem { Problem }
import ./src/profile { Profile }
import ./src/pull { Pull }
import ./src/remnant { Remnant }
import ./src/rules { are_answers }
import ./src/settings { Settings }
import ./src/stars { Stars, has_each_once, stars_per_task }
import ./src/tree { Cube }
import ./src/vector { Vector }

// This many cubes for each star are enough, wherever the stars are. Galaxies take about 0.3.
export const max_cubes_per_star = 2

spec fn has_room(stars: Int, bodies: Int, pulls: Int, cubes: Int) -> Bool {
  bodies >= stars and pulls >= stars and cubes >= max_cubes_per_star * stars
}

// Writes each star's acceleration and its energy per unit mass, and returns the system's energy.
// If it fails, `accelerations` and `energies` are untouched.
//
// `bodies`, `pulls` and `cubes` are scratch space, which needn't be initialized. It takes a body
// and a pull for each star, and up to max_cubes_per_star cubes.
export fn accelerate(
  stars: Stars,
  settings: Settings,
  edit bodies: [Body],
  edit pulls: [Pull],
  edit cubes: [Cube],
  edit accelerations: [Vector],
  edit energies: [Energy],
) -> Energy fails Problem {
  claim terminates
  claim if fails {
    identical(accelerations, old accelerations) and identical(energies, old energies)
  }

  claim if has_room(stars.count, bodies.size, pulls.size, cubes.size) {
    never (fails :out_of_scratch)
  }

  // Each other star adds to a star's pull exactly once, alone or as part of a cube that the star
  // isn't in, and no star pulls on itself.
  claim if succeeds { are_answers(accelerations, energies, stars, settings) }
  claim if succeeds { result.is_finite() }
  claim if succeeds {
    every star in 0..stars.count {
      accelerations[star].is_finite() and energies[star].is_finite()
    }
  }

  count = stars.count
  if accelerations.size < count or energies.size < count { fail :bad_layout }
  settings.validate()
  stars.validate()

  load(stars, edit bodies, pulls)
  used = tree.build(edit bodies[..count], edit cubes, settings.opening_angle)
  spec sorted = bodies[..count]
  proof has_each_once(stars, sorted)
  total = answers.find(stars, settings, edit bodies[..count], edit pulls[..count], cubes[..used])
  answers.write(stars, bodies[..count], edit accelerations[..count], edit energies[..count])
  proof answers.are_all_written(bodies[..count], sorted, accelerations, energies, stars, settings)
  total
}

// Finds what each galaxy still holds, by stripping its escaping stars until none is left. Only its
// own remaining stars count toward holding one. A clump at over 1.2 times its escape speed is
// stripped too. A galaxy is searched for its core if this leaves it with half of its mass or less,
// or strips a star that the rest clearly hold. If the call fails, `is_bound` and `remnants` are
// untouched.
//
// `homes` gives each star's galaxy, as an index into `remnants`. `bodies`, `pulls` and `cubes` are
// scratch space, as they are for `accelerate`.
export fn find_bound(
  stars: Stars,
  homes: Homes,
  settings: Settings,
  edit bodies: [Body],
  edit pulls: [Pull],
  edit cubes: [Cube],
  edit is_bound: [Bool],
  edit remnants: [Remnant],
) fails Problem {
  claim terminates
  claim if fails {
    is_bound == old is_bound and identical(remnants, old remnants)
  }

  claim if has_room(stars.count, bodies.size, pulls.size, cubes.size) {
    never (fails :out_of_scratch)
  }

  // Each remnant is made of just its galaxy's marked stars. Those hold each other if they're too
  // few for the shortcut, or there's no softening.
  claim if succeeds { are_remnants(is_bound, remnants, stars, homes, settings) }
  claim if succeeds {
    every remnant in remnants { remnant.is_finite() }
  }

  count = stars.count
  if is_bound.size < count { fail :bad_layout }
  settings.validate()
  stars.validate()
  galaxies.validate(homes, count, remnants.size)

  load(stars, edit bodies, pulls)
  proof has_each_once(stars, bodies[..count])
  bound = galaxies.strip_each(
    stars,
    homes,
    settings,
    edit bodies[..count],
    edit pulls[..count],
    edit cubes,
  )

  mark(stars, bodies[..bound], edit is_bound)
  galaxies.summarize(stars, homes, bodies[..bound], edit remnants)
}

// Finds which galaxies survive, and which of them holds each star. A galaxy has dissolved if its
// remnant, as `find_bound` reports it, has fewer than `least_size` stars with mass. It has merged
// if that remnant is close to a heavier survivor's in both center and velocity. The survivors then
// capture the other stars that they hold. If the call fails, `memberships` and `fates` are
// untouched.
//
// `homes` gives each star's galaxy, as an index into `fates`. `bodies`, `pulls` and `cubes` are
// scratch space, as they are for `accelerate`. So are `holders`, which takes a number for each
// star, and `profiles`, which takes one for each galaxy.
//
// `nuclei` is empty, or has a number for each galaxy: the index of one of its own stars, or
// `no_star`. A galaxy is centered on its nucleus if that's in its remnant, and otherwise on its
// remnant's deepest star. Two loose nuclei that orbit each other may be captured together. Only
// name a star that stays in the middle, such as a black hole, since any other can hide a merger.
export fn take_census(
  stars: Stars,
  homes: Homes,
  nuclei: [Int],
  settings: Settings,
  least_size: Int,
  edit bodies: [Body],
  edit pulls: [Pull],
  edit cubes: [Cube],
  edit holders: [i32],
  edit profiles: [Profile],
  edit memberships: [Membership],
  edit fates: [Fate],
) fails Problem {
  claim terminates
  claim if fails {
    identical(memberships, old memberships) and identical(fates, old fates)
  }

  claim if has_room(stars.count, bodies.size, pulls.size, cubes.size)
      and holders.size >= stars.count
      and profiles.size >= fates.size {
    never (fails :out_of_scratch)
  }

  // Each star is free or has one surviving holder, and a galaxy's totals count just its held stars,
  // once each. Every answer is finite.
  claim if succeeds { are_memberships(memberships[..stars.count], fates) }
  claim if succeeds { are_fates(fates, memberships[..stars.count], stars, homes) }

  // A nucleus that isn't one of its galaxy's stars is refused. A survivor's center is where one of
  // its own stars is.
  claim if succeeds { are_nuclei(nuclei, homes, stars.count, fates.size) }
  claim if succeeds { are_centers(fates, stars, homes) }

  count = stars.count
  if memberships.size < count { fail :bad_layout }
  settings.validate()
  if least_size < 1 { fail :bad_settings }
  stars.validate()
  galaxies.validate(homes, count, fates.size)
  census.validate_nuclei(nuclei, homes, count, fates.size)
  if holders.size < count or profiles.size < fates.size { fail :out_of_scratch }

  load(stars, edit bodies, pulls)
  proof has_each_once(stars, bodies[..count])
  bound = galaxies.strip_each(
    stars,
    homes,
    settings,
    edit bodies[..count],
    edit pulls[..count],
    edit cubes,
  )

  narrowed = census.narrowed(settings)
  listed = census.list_remnants(
    stars,
    homes,
    nuclei,
    narrowed,
    least_size,
    edit bodies[..bound],
    edit pulls[..bound],
    edit cubes,
    edit profiles[..fates.size],
  )

  surviving = mergers.merge(edit profiles[..listed])
  edit ranks = holders[..count]  // What C lends as holders is only ever given their ranks.
  capture.hold_remnants(profiles[..surviving], bodies[..bound], edit ranks)

  // Stripping has overwritten the bodies that it dropped.
  load(stars, edit bodies, pulls)
  proof has_each_once(stars, bodies[..count])
  capture.capture_all(
    stars,
    homes,
    nuclei,
    narrowed,
    edit ranks,
    edit profiles[..surviving],
    edit bodies[..count],
    edit pulls[..count],
    edit cubes,
  )

  proof has_each_once(stars, bodies[..count])
  census.add_up(stars, homes, ranks, edit profiles[..surviving])

  census.write_memberships(
    profiles[..surviving],
    ranks,
    bodies[..count],
    pulls[..count],
    edit memberships[..count],
  )
  census.write_fates(profiles[..listed], edit fates)
  proof census.agree(
    memberships[..count],
    fates,
    ranks,
    profiles[..listed],
    surviving,
    stars,
    homes,
  )
}

inline fn mark(stars: Stars, bound: [Body], edit is_bound: [Bool]) {
  proved require stars.has_all(bound) and stars.count <= is_bound.size
  claim are_marked(is_bound, stars, bound)

  is_bound[..stars.count].fill(false)
  for body in bound { is_bound[body.star] = true }
}

// Copies the stars into scratch space.
fn load(stars: Stars, edit bodies: [Body], pulls: [Pull]) fails Problem {
  proved require stars.is_readable()
  claim if succeeds {
    stars.count <= min(bodies.size, pulls.size)
      and identical(bodies[..stars.count], stars.bodies())
      and stars.has_all(bodies[..stars.count])
  }

  if bodies.size < stars.count or pulls.size < stars.count { fail :out_of_scratch }

  bodies[..stars.count].parallel_chunks(stars_per_task, (first, edit chunk) => {
    for at in 0..chunk.size { chunk[at] = stars.body(first + at) }
  })
}
