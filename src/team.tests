import ./dirty { dirty_cubes }
import ./plain
import ./samples { Shape, bodies_of, scatter }
import ./tree

test "each group gets each body once, as it would alone, and never a cube that it's in" (
  shape: Shape,
  count: u8,
  angle: u8,
  chosen: u16,
  seed: Int,
) {
  var bodies = bodies_of(scatter(shape, 1 + 2 * Int(count), seed))
  var cubes = dirty_cubes(2 * bodies.size)
  _ = tree.build(edit bodies, edit cubes, F64(angle) / 32.0)

  // A team's groups needn't be next to each other.
  var team = Team(), batch = Batch()
  for first in 0..bodies.size by lanes {
    is_chosen = first == 0 or (chosen >> (first / lanes % 16)) & 1 == 1
    if is_chosen and team.size < lanes { team.add_group(Window.whole(bodies), first) }
  }

  var given = List.filled(team.size, List<Source>())
  while not team.is_finished {
    team.next_batch(Window.whole(bodies), cubes, edit batch)
    for group in 0..team.size {
      for at, targets in batch.targets {
        if (targets >> group) & 1 == 1 { given[group].push(batch.sources[at]) }
      }
    }
  }

  for group, sources in given {
    (first, end) = (team.firsts[group], min(team.firsts[group] + lanes, bodies.size))
    alone = plain.walk(bodies, cubes, first, end)
    expect alone.map(each => each.first) + [bodies.size] == [0] + alone.map(each => each.end)
    expect alone.all(each => each.end == each.first + 1 or each.end <= first or end <= each.first)
    expect sources == alone
      .filter(each => each.mass != 0.0)
      .map(each => Source { position: each.position, mass: each.mass, first: each.first })
  }
}
