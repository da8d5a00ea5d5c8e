import random
import ./direct { direct_sum }
import ./dirty { dirty_cubes }
import ./fate { Fate, survives }
import ./samples { Shape, Star, bodies_of, direction, jack, moved, packed, scatter, view }
import ./vector { zero }

const exact = Settings { gravitational_constant: 1.0, softening: 0.0, opening_angle: 0.0 }

// Each survivor moves as its first star does.
fn verdict_on(star: Star, galaxies: [List<Star>], settings: Settings = exact) -> Verdict {
  stars = galaxies.flatten()
  numbers = packed(stars)
  ranks = List.filled_by(galaxies.size, rank => List.filled(galaxies[rank].size, i32(rank)))
  var survivors = List.filled_by(galaxies.size, number => {
    Star { position: center, velocity, .. } = galaxies[number][0]
    Profile { number, mass: 1.0, spread: 0.0, fate: Fate { status: survives, center, velocity } }
  })

  var bodies = bodies_of(stars).reversed()
  var cubes = dirty_cubes(2 * stars.size)
  plant(view(numbers), settings, ranks.flatten(), edit survivors, edit bodies, edit cubes)
  var places = Places {}, velocities = Places {}
  for lane in 0..lanes {
    places.set(lane, star.position)
    velocities.set(lane, star.velocity)
  }

  Forest { survivors, bodies, cubes, settings }.judge(places, velocities)[0]
}

fn lone(x: F64, mass: F64) -> List<Star> { [Star { position: Vector(x, 0.0, 0.0), mass }] }

test "a star goes to the survivor toward which its energy is lowest, if that's 0 or less" {
  galaxies = [lone(-1.0, 1.0), lone(3.0, 6.0), lone(1.0, 1.0)]
  for (speed, captor, energy) in [(0.0, 1, -2.0), (2.0, 1, 0.0), (3.0, no_rank, 2.5)] {
    star = Star { position: zero, velocity: Vector(0.0, speed, 0.0) }
    expect verdict_on(star, galaxies) == Verdict { captor, energy }
  }

  expect verdict_on(Star { position: zero }, []) == Verdict { captor: no_rank, energy: 0.0 }
}

test "the lower number wins a tie, however the sums round" (seed: Int) {
  var rng = random.new(seed)
  left = moved(jack(0.1 + rng.float()), direction(edit rng).times(3.0), zero)
  right = left.reversed().map(star => Star { ..star, position: zero.minus(star.position) })
  expect verdict_on(Star { position: zero }, [left, right]).captor == 0

  heavier = right.map(star => Star { ..star, mass: star.mass * (1.0 + 1e-12) })
  expect verdict_on(Star { position: zero }, [left, heavier]).captor == 1
}

test "a star feels each of a survivor's stars once, and none of another's" (
  shape: Shape,
  count: u8,
  seed: Int,
) {
  own = scatter(shape, Int(count) + 1, seed)
  others = moved(scatter(:ball, 30, seed), zero, Vector(1e3, 0.0, 0.0))
  star = Star { position: Vector(0.1, 0.2, 0.3), velocity: own[0].velocity }

  // With a softening that dwarfs every distance, the potential is just the mass that was counted.
  settings = each(
    Settings { ..exact, softening: 0.01 },
    Settings { gravitational_constant: 1e9, softening: 1e9, opening_angle: 0.7 },
  )

  verdict = verdict_on(star, [others, own, others], settings)
  expect verdict.captor == 1
  expect verdict.energy.is_near(direct_sum([star] + own, 0, settings).potential, 1e-9)
}

test "an energy that can't be found isn't hidden by another survivor's" {
  odd = each(
    lone(0.0, 1.0),
    lone(1e160, 1e200),
    moved(lone(1.0, 1.0), zero, Vector(1e160, 0.0, 0.0)),
  )
  galaxies = each([odd, lone(2.0, 1.0)], [lone(2.0, 1.0), odd])
  expect not verdict_on(Star { position: zero }, galaxies).energy.is_finite()
}
