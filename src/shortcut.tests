import random
import ./dirty { dirty_cubes, dirty_pulls }
import ./samples { bodies_of, knots }
import ./tree
import ./walk { walk_tree }

// A round would hide a small slip here, since one star that may escape has its neighbors measured.
test "no estimate is deeper than its own body's potential, in any part" (seed: Int) {
  var rng = random.new(seed)
  var bodies = bodies_of(knots(edit rng))
  settings = Settings {
    gravitational_constant: F64(10.0).pow(20.0 * rng.float() - 10.0),
    softening: F64(10.0).pow(1.0 - 5.0 * rng.float()),
    opening_angle: 2.0 * rng.float(),
  }

  var pulls = dirty_pulls(bodies.size), cubes = dirty_cubes(2 * bodies.size)
  used = tree.build(edit bodies, edit cubes, settings.opening_angle)
  walk_tree(bodies, edit pulls, cubes[..used], settings)

  round = Round { bodies, cubes: cubes[..used], settings, part_size: 512 }
  var estimates = copy pulls
  estimates.parallel_chunks(512, (first, edit part) => round.estimate(zero, 1e3, first, edit part))
  for at, each in estimates { expect 0.0 < each.estimate() <= -pulls[at].potential }
}
