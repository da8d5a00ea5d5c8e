// Finds the potentials of a few chosen bodies, exactly as a walk for all of them would.

import masks { clear_first_set_bit, first_set_bit }
import ./batch { Batch, Groups, Source }
import ./body { Body }
import ./places { Gaps, Places, Row, lanes }
import ./team { Team }
import ./tree { Cube }
import ./window { Window }

// Chosen bodies, one in each lane, from any of a team's groups.
data Probes {
  places: Places = Places {},
  bodies: [Int; lanes] = [0; lanes],
  // The bit of each one's group, or 0 in a spare lane.
  group: [u64; lanes] = [0; lanes],
  groups: Groups = 0,
  potential: Row = [0.0; lanes],
}

// Bodies that are waiting for a walk.
pub type Survey { team: Team, rows: [Probes; lanes], count: Int = 0 }

pub fn Survey.new() -> Survey { Survey { team: Team(), rows: [Probes {}; lanes] } }

pub fn Survey.is_full(self) -> Bool { @team.size == lanes }

// Chooses members of the group that begins at bodies[first], by a bit for each.
pub simd fn Survey.choose(edit self, bodies: [Body], first: Size, members: u16) {
  group = u16(1) << @team.size
  @team.add_group(Window.whole(bodies), first)

  var pending = u64(members)
  while pending != 0 {
    at = first + first_set_bit(pending)
    lane = @count % lanes
    edit row = @rows[@count / lanes]
    row.places.set(lane, bodies[at].position)
    (row.bodies[lane], row.group[lane], row.groups) = (at, u64(group), row.groups | group)
    @count += 1
    pending = clear_first_set_bit(pending)
  }
}

// Reports each chosen body's index and potential, without the factor G, and starts again.
pub inline fn Survey.finish(
  edit self,
  bodies: [Body],
  cubes: [Cube],
  softening: F64,
  report: fn(Int, F64),
) {
  if @count == 0 { return }

  @walk(bodies, cubes, softening)
  for at in 0..@count {
    report(@rows[at / lanes].bodies[at % lanes], @rows[at / lanes].potential[at % lanes])
  }

  self = Survey()
}

fn Survey.walk(edit self, bodies: [Body], cubes: [Cube], softening: F64) {
  var batch = Batch()
  while not @team.is_finished {
    @team.next_batch(Window.whole(bodies), cubes, edit batch)
    for edit row in @rows[..@count.ceil_div(lanes)] { row.add_batch(batch, softening * softening) }
  }
}

simd fn Probes.add_batch(edit self, batch: Batch, softening_squared: F64) {
  // As in Sums.add_batch, each source is added a step late.
  var potential = [0.0; lanes], gaps = Gaps {}, last = Source {}, last_targets: Groups = 0
  for lane in 0..lanes { potential[lane] = @potential[lane] }

  batch.each_for(@groups, (source, targets) => {
    next = Gaps.of(source.position, @places, softening_squared)
    @add(edit potential, gaps.nearness(), last, last_targets)
    (gaps, last, last_targets) = (next, source, targets)
  })

  @add(edit potential, gaps.nearness(), last, last_targets)
  for lane in 0..lanes { @potential[lane] = potential[lane] }
}

// A source pulls on the members of the groups that it's for, apart from itself.
inline fn Probes.add(self, edit potential: Row, nearness: Row, source: Source, targets: Groups) {
  for lane in 0..lanes {
    is_pulled = (@group[lane] & u64(targets) != 0) & (@bodies[lane] != source.first)
    added = potential[lane] - source.mass * nearness[lane]
    potential[lane] = if is_pulled { added } else { potential[lane] }
  }
}
