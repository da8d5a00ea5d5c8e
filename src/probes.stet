// Finds the potentials of a few chosen bodies, exactly as a walk for all of them would.

part proofs/probes

import masks { clear_first_set_bit, first_set_bit }
import ./batch { Batch, Entry, Groups, Source, block_size, passes_over, shares_for }
import ./body { Body }
import ./places { Gaps, Places, Row, lanes, refined }
import ./rules { deepened, deepens_in_turn, gives_potential_on, is_potential_on, with_mass }
import ./settings { Settings }
import ./team { Team }
import ./tree { Cube, is_tree_of }
import ./window { Window }

// Chosen bodies, one in each lane, from any of a team's groups.
data Probes {
  places: Places = Places {},
  bodies: [Int; lanes] = [0; lanes],
  // The bit of each one's group, or 0 in a spare lane.
  group: [u64; lanes] = [0; lanes],
  groups: Groups = 0,
  potential: Row = [0.0; lanes],
}

// Bodies that are waiting for a walk.
pub type Survey { team: Team, rows: [Probes; lanes], count: Int = 0 }

// It has yet to walk, and the bodies that it has chosen are in first..end.
pub spec fn Survey.is_waiting(self, bodies: [Body], first: Int, end: Int) -> Bool {
  @team.is_of(bodies)
    and @team.is_at_start()
    and @team.size <= @count <= @team.size * lanes
    and (@team.size == 0 or @team.firsts[@team.size - 1] <= end)
    and (every row in @rows { identical(row.potential, [0.0; lanes]) })
    and every at in 0..@count {
      first <= @rows[at / lanes].bodies[at % lanes] < end
        and is_probe(@rows[at / lanes], at % lanes, @team.firsts, @team.size, bodies)
    }
}

pub fn Survey.new() -> Survey {
  claim result.is_new()

  Survey { team: Team(), rows: [Probes {}; lanes] }
}

pub spec fn Survey.is_new(self) -> Bool {
  @count == 0
    and @team.size == 0
    and @team.is_at_start()
    and every row in @rows { identical(row.potential, [0.0; lanes]) }
}

pub fn Survey.is_full(self) -> Bool { @team.size == lanes }

// Chooses members of the group that begins at bodies[first], by a bit for each.
pub simd fn Survey.choose(
  edit self,
  bodies: [Body],
  first: Size,
  members: u16,
  range: ProofOnly<(Int, Int)>,
) {
  proved require @is_waiting(bodies, range.0, first) and not @is_full() and members != 0
  proved require range.0 <= first < range.1 <= bodies.size
  proved require every k in 0..lanes { not has_bit(members, k) or first + k < range.1 }
  claim @is_waiting(bodies, range.0, range.1)

  spec number = @team.size
  group = u16(1) << @team.size
  @team.add_group(Window.whole(bodies), first)
  proof names_group(number)

  var pending = u64(members)
  spec var from = 0
  while pending != 0 {
    invariant 0 <= from <= lanes and old @count <= @count <= old @count + from
    invariant @count > old @count or pending == members
    invariant every k in 0..64 {
      has_bit(pending, k) == (k >= from and k < lanes and has_bit(members, k))
    }

    invariant every row in @rows { identical(row.potential, [0.0; lanes]) }
    invariant every at in 0..@count {
      range.0 <= @rows[at / lanes].bodies[at % lanes] < range.1
        and is_probe(@rows[at / lanes], at % lanes, @team.firsts, @team.size, bodies)
    }

    at = first + first_set_bit(pending)
    lane = @count % lanes
    @rows[@count / lanes].set(lane, at, bodies[at], group)
    @count += 1
    spec from = at - first + 1
    pending = clear_first_set_bit(pending)
  }
}

inline fn Probes.set(edit self, lane: Int, at: Int, body: Body, group: Groups) {
  require 0 <= lane < lanes
  claim every k in 0..lanes {
    has_bit(@groups, k) == (has_bit(old @groups, k) or has_bit(group, k))
  }

  @places.set(lane, body.position)
  (@bodies[lane], @group[lane], @groups) = (at, u64(group), @groups | group)
}

// Reports each chosen body's index and potential, and starts again.
pub inline fn Survey.finish(
  edit self,
  bodies: [Body],
  cubes: [Cube],
  settings: Settings,
  report: fn(Int, F64),
) {
  proved require @is_waiting(bodies, 0, bodies.size) and is_tree_of(cubes, bodies)

  if @count == 0 { return }

  @walk(bodies, cubes, settings)
  for at in 0..@count {
    row = @rows[at / lanes]
    report(row.bodies[at % lanes], row.potential[at % lanes] * settings.gravitational_constant)
  }

  self = Survey()
}

fn Survey.walk(edit self, bodies: [Body], cubes: [Cube], settings: Settings) {
  proved require @is_waiting(bodies, 0, bodies.size) and @count > 0 and is_tree_of(cubes, bodies)
  claim @count == old @count and every at in 0..@count {
    row = @rows[at / lanes]
    row.bodies[at % lanes] == (old @rows)[at / lanes].bodies[at % lanes]
      and is_potential_on(
        row.potential[at % lanes] * settings.gravitational_constant,
        row.bodies[at % lanes],
        bodies,
        settings,
      )
  }

  softening_squared = settings.softening * settings.softening
  var batch = Batch()
  while not @team.is_finished {
    invariant every k in 0..@count.ceil_div(lanes) {
      @rows[k].has_summed(batch.pushed, softening_squared)
    }

    decreases (@team.remaining(cubes, bodies.size), cubes.size - @team.at)

    @team.next_batch(Window.whole(bodies), cubes, edit batch)
    for at in 0..@count.ceil_div(lanes) {
      invariant every k in 0..@count.ceil_div(lanes) {
        @rows[k].has_summed(if k < at { batch.pushed } else { batch.cleared }, softening_squared)
      }

      spec before = @rows[at]
      @rows[at].add_batch(batch, softening_squared)
      proof sums_batch(@rows[at], before, batch, softening_squared)
    }
  }

  prove every at in 0..@count {
    row = @rows[at / lanes]
    is_potential_on(
      row.potential[at % lanes] * settings.gravitational_constant,
      row.bodies[at % lanes],
      bodies,
      settings,
    )
  } by {
    has_potential(@rows[at / lanes], at % lanes, @team, batch.pushed, bodies, cubes, settings)
  }
}

simd fn Probes.add_batch(edit self, batch: Batch, softening_squared: F64) {
  proved require batch.is_padded()
  claim @has_bodies_of(old self)
  claim every lane in 0..lanes {
    if @is_live(lane) {
      identical(@potential[lane], (old self).sum(lane, batch, batch.size, softening_squared))
    }
  }

  // As in Sums.add_batch, each source is added a step late.
  var potential = [0.0; lanes], gaps = Gaps {}, last = Source {}, last_targets: Groups = 0
  for lane in 0..lanes { potential[lane] = @potential[lane] }

  for block in 0..batch.blocks() {
    var pending = batch.block(block, @groups)
    spec start = block * block_size
    spec var from = start
    while pending != 0 {
      invariant start <= from <= start + block_size and every k in 0..block_size {
        has_bit(pending, k) == (start + k >= from and batch.targets[start + k] & @groups != 0)
      }

      invariant @is_late(potential, gaps, last, last_targets, batch, from, softening_squared)

      at = block * block_size + first_set_bit(pending)

      proof skips(self, batch, from, at, softening_squared)
      (source, targets) = (batch.sources[at], batch.targets[at])
      next = Gaps.of(source.position, @places, softening_squared)
      @add(edit potential, gaps.nearness(), last, last_targets)
      (gaps, last, last_targets) = (next, source, targets)
      proof steps(self, potential, gaps, batch, at, softening_squared)
      spec from = at + 1
      pending = clear_first_set_bit(pending)
    }

    proof skips(self, batch, from, start + block_size, softening_squared)
  }

  proof skips(self, batch, batch.size, batch.blocks() * block_size, softening_squared)
  @add(edit potential, gaps.nearness(), last, last_targets)
  for lane in 0..lanes { @potential[lane] = potential[lane] }
}

// A source pulls on the members of the groups that it's for, apart from itself.
inline fn Probes.add(self, edit potential: Row, nearness: Row, source: Source, targets: Groups) {
  claim every lane in 0..lanes {
    identical(
      potential[lane],
      @with_source(lane, (old potential)[lane], nearness[lane], source, targets),
    )
  }

  for lane in 0..lanes {
    is_pulled = (@group[lane] & u64(targets) != 0) & (@bodies[lane] != source.first)
    added = potential[lane] - source.mass * nearness[lane]
    potential[lane] = if is_pulled { added } else { potential[lane] }
  }
}
