import random
import ./dirty { dirty_cubes }
import ./plain
import ./samples { Shape, bodies_of, scatter }
import ./settings { Settings }
import ./tree

test "a chosen body's potential is exactly the plain walk's" (
  shape: Shape,
  count: u8,
  angle: u8,
  seed: Int,
) {
  settings = Settings {
    gravitational_constant: 1.0,
    softening: 0.01,
    opening_angle: F64(angle) / 64.0,
  }

  var bodies = bodies_of(scatter(shape, 2 * Int(count), seed)), rng = random.new(seed)
  var cubes = dirty_cubes(2 * bodies.size)
  _ = tree.build(edit bodies, edit cubes, settings.opening_angle)
  pulls = plain.pulls(bodies, cubes, settings)

  share = rng.float()
  var survey = Survey(), wanted = List<(Int, F64)>(), found = List<(Int, F64)>()
  for first in 0..bodies.size by lanes {
    var members: u16 = 0
    for at in first..min(first + lanes, bodies.size) {
      if not rng.chance(share * share) { continue }
      members |= u16(1) << (at - first)
      wanted.push((at, pulls[at].potential))
    }

    if members != 0 {
      survey.choose(bodies, first, members, proof_only((0, bodies.size)))
    }

    if survey.is_full() or first + lanes >= bodies.size {
      survey.finish(bodies, cubes, settings, (at, value) => found.push((at, value)))
    }
  }

  expect found == wanted
}
