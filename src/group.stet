// Adds up the pulls on a group of neighboring bodies, with one body in each vector lane. Nearly all
// of the time that `accelerate` takes is spent here.

import masks { clear_first_set_bit, first_set_bit }
import ./batch { Batch, Source, block_size, passes_over }
import ./body { Body }
import ./places { Gaps, Places, Row, lanes }
import ./pull { Pull }
import ./rules { added, each_alone, with_mass, with_newton }

const no_lane = -1

// A pull for each member of a group, without the factor G.
pub data Sums { acceleration: Places = Places {}, potential: Row = [0.0; lanes] }

pub inline fn Sums.at(self, lane: Int) -> Pull {
  Pull { acceleration: @acceleration.at(lane), potential: @potential[lane] }
}

// These sums are `before` with the sources added, for the group that begins at body `first`.
pub spec fn Sums.has_added(
  self,
  before: Sums,
  sources: [Source],
  first: Int,
  members: Places,
  softening_squared: F64,
) -> Bool {
  every lane in 0..lanes {
    identical(
      @at(lane),
      added(before.at(lane), sources, members.at(lane), first + lane, softening_squared),
    )
  }
}

// Adds what a batch does to one of a team's groups, which begins at body `first`.
pub simd fn Sums.add_batch(
  edit self,
  batch: Batch,
  group: Int,
  first: Size,
  members: Places,
  softening_squared: F64,
) {
  require 0 <= group < lanes
  proved require batch.is_padded()
  claim @has_added(old self, batch.before(batch.size, group), first, members, softening_squared)

  // A copy that's made a lane at a time stays in registers.
  var sums = Sums {}
  for lane in 0..lanes { sums.set(lane, @at(lane)) }

  // Each source is added a step late, so that its long chain of arithmetic overlaps the next one's.
  var gaps = Gaps {}, last: Source? = none
  spec var summed: List<Source> = []
  for block in 0..batch.blocks() {
    var pending = batch.block(block, u16(1) << group)
    spec start = block * block_size
    spec var from = start
    while pending != 0 {
      invariant start <= from <= start + block_size and every k in 0..block_size {
        has_bit(pending, k) == (start + k >= from and has_bit(batch.targets[start + k], group))
      }

      invariant sums.has_added(self, summed, first, members, softening_squared)
      invariant is_late(last, gaps, summed, batch.before(from, group), members, softening_squared)

      at = block * block_size + first_set_bit(pending)

      proof passes_over(batch, from, at, group)
      source = batch.sources[at]
      next = Gaps.of(source.position, members, softening_squared)
      if last is some(late) { sums.add(gaps.offset, gaps.nearness(), late, first) }
      spec summed = batch.before(from, group)
      spec from = at + 1
      (gaps, last) = (next, source)
      pending = clear_first_set_bit(pending)
    }

    proof passes_over(batch, from, start + block_size, group)
  }

  proof passes_over(batch, batch.size, batch.blocks() * block_size, group)
  if last is some(late) { sums.add(gaps.offset, gaps.nearness(), late, first) }
  prove sums.has_added(self, batch.before(batch.size, group), first, members, softening_squared)
  for lane in 0..lanes { @set(lane, sums.at(lane)) }
}

// Of the sources that have been seen, only the last has yet to be summed, and its gaps are ready.
spec fn is_late(
  last: Source?,
  gaps: Gaps,
  summed: [Source],
  seen: [Source],
  members: Places,
  softening_squared: F64,
) -> Bool {
  if last is some(late) {
    identical(seen, summed + [late]) and gaps.are_between(late.position, members, softening_squared)
  } else {
    identical(seen, summed)
  }
}

// What up to a group of bodies do to each other.
pub simd fn Sums.of_lone_group(bodies: [Body], softening_squared: F64) -> Sums {
  require 0 < bodies.size <= lanes
  claim result.has_added(
    Sums {},
    with_mass(each_alone(bodies, 0, bodies.size)),
    0,
    Places.of(bodies, 0),
    softening_squared,
  )

  members = Places.of(bodies, 0)
  var sums = Sums {}
  for at, body in bodies {
    invariant sums.has_added(
      Sums {},
      with_mass(each_alone(bodies, 0, at)),
      0,
      members,
      softening_squared,
    )

    if body.mass == 0.0 { continue }

    gaps = Gaps.of(body.position, members, softening_squared)
    sums.add_mass(gaps.offset, gaps.nearness(), body.mass, skipped_lane: at)
  }

  sums
}

inline fn Sums.set(edit self, lane: Int, pull: Pull) {
  @acceleration.set(lane, pull.acceleration)
  @potential[lane] = pull.potential
}

// A body pulls on every member but itself.
inline fn Sums.add(edit self, offsets: Places, nearness: Row, source: Source, first: Size) {
  claim every lane in 0..lanes {
    @has_gained(old self, lane, first + lane == source.first, source.mass, offsets, nearness)
  }

  // Most sources aren't members, and their copy of the loop needs no mask.
  if source.first >= first and source.first - first < lanes {
    @add_mass(offsets, nearness, source.mass, skipped_lane: source.first - first)
  } else {
    @add_mass(offsets, nearness, source.mass, skipped_lane: no_lane)
  }
}

// This is Newton's law, softened.
inline fn Sums.add_mass(edit self, offsets: Places, nearness: Row, mass: F64, skipped_lane: Int) {
  claim every lane in 0..lanes {
    @has_gained(old self, lane, lane == skipped_lane, mass, offsets, nearness)
  }

  for lane in 0..lanes {
    (before, offset) = (@at(lane), offsets.at(lane))
    bare_depth = mass * nearness[lane]
    strength = bare_depth * (nearness[lane] * nearness[lane])
    x = strength.mul_add(offset.x, before.acceleration.x)
    y = strength.mul_add(offset.y, before.acceleration.y)
    z = strength.mul_add(offset.z, before.acceleration.z)
    is_skipped = lane == skipped_lane
    @acceleration.x[lane] = if is_skipped { before.acceleration.x } else { x }
    @acceleration.y[lane] = if is_skipped { before.acceleration.y } else { y }
    @acceleration.z[lane] = if is_skipped { before.acceleration.z } else { z }
    @potential[lane] = if is_skipped { before.potential } else { before.potential - bare_depth }
  }
}

spec fn Sums.has_gained(
  self,
  before: Sums,
  lane: Int,
  is_skipped: Bool,
  mass: F64,
  offsets: Places,
  nearness: Row,
) -> Bool {
  require 0 <= lane < lanes

  sum = before.at(lane)
  identical(
    @at(lane),
    if is_skipped { sum } else { with_newton(sum, mass, offsets.at(lane), nearness[lane]) },
  )
}
