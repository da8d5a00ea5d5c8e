// Gravity for colliding galaxies, by the Barnes-Hut method. This file has what C calls.
//
// Each call works out all its answers in scratch space, and only then writes to its outputs.

import ./src/body { Body }
import ./src/energy { Energy }
import ./src/group { Pull }
import ./src/problem { Problem }
import ./src/settings { Settings }
import ./src/stars { Stars }
import ./src/tree { Cube }
import ./src/vector { Vector }
import ./src/walk { find_pulls }

// This many cubes for each star are enough, wherever the stars are. Galaxies take about 0.3.
export const max_cubes_per_star = 2

// Writes each star's acceleration and its energy per unit mass, and returns the system's energy.
// If it fails, `accelerations` and `energies` are untouched.
//
// `bodies`, `pulls` and `cubes` are scratch space, which needn't be initialized. It takes a body
// and a pull for each star, and up to max_cubes_per_star cubes.
export fn accelerate(
  stars: Stars,
  settings: Settings,
  edit bodies: [Body],
  edit pulls: [Pull],
  edit cubes: [Cube],
  edit accelerations: [Vector],
  edit energies: [Energy],
) -> Energy fails Problem {
  count = stars.count
  if accelerations.size < count or energies.size < count { fail :bad_layout }
  settings.validate()
  stars.validate()
  if bodies.size < count or pulls.size < count { fail :out_of_scratch }

  for star in 0..count { bodies[star] = stars.body(star) }
  find_pulls(edit bodies[..count], edit pulls[..count], edit cubes, settings)
  total = energy.checked_total(stars, bodies[..count], pulls[..count])

  for at, body in bodies[..count] {
    accelerations[body.star] = pulls[at].acceleration
    energies[body.star] = Energy.of_star(stars.velocities.at(body.star), pulls[at])
  }

  total
}
