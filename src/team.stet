// The Barnes-Hut walk, which decides which cubes each group of bodies opens.
//
// Neighboring groups open much the same cubes, so a team of them walks at once, with one group in
// each vector lane. Each group gets the masses that it would by itself, in the same order.

import masks { bitmask_x16, bitmask_x64, clear_first_set_bit, first_set_bit }
import ./body { Body }
import ./places { Places, is_within_reach, lanes }
import ./tree { Cube, PointMass, max_leaf_bodies, no_cube }
import ./vector { Vector, zero }

const batch_size = 256

// Some of a team's groups, with a bit for each lane.
pub type Groups = u16

// A body or a whole cube, as one mass. `first` is the index of its first body.
pub data Source { position: Vector = zero, mass: F64 = 0.0, first: Int = 0 }

// The sources that a walk has passed most recently, and which groups each one pulls on.
pub type Batch {
  size: Int = 0,
  sources: [Source; batch_size] = [Source {}; batch_size],
  targets: [Groups; batch_size] = [0; batch_size],
}

pub fn Batch.new() -> Batch { Batch {} }

inline fn Batch.push(edit self, source: Source, targets: Groups) {
  at = @size
  (@sources[at], @targets[at]) = (source, targets)

  // A tracer adds nothing, even at no distance, where the formula would give a NaN.
  @size = at + Int((source.mass != 0.0) & (targets != 0))
}

// Visits the sources that pull on any of these groups, in order.
pub inline fn Batch.each_for(self, groups: Groups, visit: fn(Source, Groups)) {
  for block in 0..@size by 64 {
    var pending = bitmask_x64(k => @targets[block + k] & groups != 0)
    while pending != 0 {
      at = block + first_set_bit(pending)
      visit(@sources[at], @targets[at])
      pending = clear_first_set_bit(pending)
    }
  }
}

pub type Team {
  pub readonly size: Int = 0,
  // Group k has bodies[firsts[k]..ends[k]], which are at members[k].
  firsts: [Int; lanes] = [0; lanes],
  ends: [Int; lanes] = [0; lanes],
  pub readonly members: [Places; lanes] = [Places {}; lanes],
  // The corners of each group's box, and one of its members.
  low: Places = Places {},
  high: Places = Places {},
  sample: Places = Places {},
  // Each group has been given the bodies before this one. A spare lane has been given them all.
  done: [Int; lanes] = [Int.max_value(); lanes],
  // The cube to visit next.
  at: Int = 0,
  is_finished: Bool = false,
}

pub fn Team.new() -> Team { Team {} }

// Adds the group that begins at bodies[first], which has to come after the others.
pub inline fn Team.add_group(edit self, bodies: [Body], first: Int) {
  members = Places.of(bodies, first)
  (low, high) = members.box()
  (@firsts[@size], @ends[@size]) = (first, min(first + lanes, bodies.size))
  @members[@size] = members
  @low.set(@size, low)
  @high.set(@size, high)
  @sample.set(@size, members.at(lanes / 2))
  @done[@size] = 0
  @size += 1
}

// Walks on until the batch is nearly full. Returns false if the walk had already ended.
pub simd fn Team.next_batch(
  edit self,
  body_at: fn(Int) -> Body,
  cubes: [Cube],
  edit batch: Batch,
) -> Bool {
  if @is_finished { return false }

  (team_first, team_end) = (@firsts[0], @ends[@size - 1])
  var done = @done, at = @at
  batch.size = 0
  while batch.size < batch_size - max_leaf_bodies {
    cube = cubes[at]
    whole = Source { position: cube.point.position, mass: cube.point.mass, first: cube.first }
    waiting = bitmask_x16(k => done[k] <= cube.first)
    var opening = waiting & @boxes_near(cube.point)
    if opening != 0 { opening = @members_near(cube.point, opening) }
    if cube.first < team_end and team_first < cube.end {
      opening |= waiting & groups_in(cube, @firsts, @ends)
    }

    batch.push(whole, waiting & ~opening)
    at = cube.next
    if opening != 0 and cube.child != no_cube {
      taking = waiting & ~opening
      for k in 0..lanes {
        done[k] = if (taking >> k) & 1 != 0 { cube.end } else { done[k] }
      }

      at = cube.child
    } else if opening != 0 {
      for first in cube.first..cube.end {
        body = body_at(first)
        batch.push(Source { position: body.position, mass: body.mass, first }, opening)
      }
    }

    if at == no_cube {
      @is_finished = true
      break
    }
  }

  batch.targets[batch.size..].fill(0)
  (@done, @at) = (done, at)
  true
}

// Those of the groups with these bounds that have a member in the cube.
pub inline fn groups_in(cube: Cube, firsts: [Int; lanes], ends: [Int; lanes]) -> Groups {
  bitmask_x16(k => (cube.first < ends[k]) & (firsts[k] < cube.end))
}

// The groups whose boxes are within the point's reach. No member is closer to it than the nearest
// part of its box, even after rounding.
inline fn Team.boxes_near(self, point: PointMass) -> Groups {
  bitmask_x16(k => is_within_reach(point.position.highest(@low.at(k)).lowest(@high.at(k)), point))
}

// Those of the groups that have a member within the point's reach.
inline fn Team.members_near(self, point: PointMass, groups: Groups) -> Groups {
  var near = groups & @sample.within_reach(point)
  var unsure = u64(groups & ~near)
  while unsure != 0 {
    group = first_set_bit(unsure)
    near |= u16(@members[group].within_reach(point) != 0) << group
    unsure = clear_first_set_bit(unsure)
  }

  near
}
