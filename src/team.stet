// The Barnes-Hut walk, which decides which cubes each group of bodies opens.
//
// Neighboring groups open much the same cubes, so a team of them walks at once, with one group in
// each vector lane. Each group gets the masses that it would by itself, in the same order.

part proofs/team

import masks { bitmask_x16, clear_first_set_bit, first_set_bit }
import ./batch { Batch, Entry, Groups, Source, batch_size, shares_for }
import ./body { Body, max_bodies }
import ./places { Places, is_within_reach, lanes }
import ./rules { Share, is_fair, each_alone, stays_fair_alone }
import ./tree { Cube, PointMass, is_tree_of, max_leaf_bodies, no_cube }
import ./window { Window }

pub type Team {
  pub readonly size: Int = 0,
  // Group k has bodies[firsts[k]..ends[k]], which are at members[k].
  pub readonly firsts: [Int; lanes] = [0; lanes],
  ends: [Int; lanes] = [0; lanes],
  pub readonly members: [Places; lanes] = [Places {}; lanes],
  // The corners of each group's box, and one of its members.
  low: Places = Places {},
  high: Places = Places {},
  sample: Places = Places {},
  // Each group has been given the bodies before this one. A spare lane has been given them all.
  done: [Int; lanes] = [Int.max_value(); lanes],
  // The cube to visit next.
  pub readonly at: Int = 0,
  pub readonly is_finished: Bool = false,
}

// Its groups are of these bodies, in order.
pub spec fn Team.is_of(self, bodies: [Body]) -> Bool {
  0 <= @size <= lanes and every k in 0..@size {
    0 <= @firsts[0] <= @firsts[k] <= @firsts[@size - 1] < bodies.size
      and @ends[k] == min(@firsts[k] + lanes, bodies.size)
      and has_places(@members[k], bodies, @firsts[k])
  }
}

pub spec fn has_places(members: Places, bodies: [Body], first: Int) -> Bool {
  every lane in 0..lanes {
    if 0 <= first + lane < bodies.size {
      identical(members.at(lane), bodies[first + lane].position)
    }
  }
}

pub spec fn Team.has_groups_of(self, other: Team) -> Bool {
  @size == other.size
    and @firsts == other.firsts
    and @ends == other.ends
    and identical(@members, other.members)
}

pub spec fn Team.is_at_start(self) -> Bool {
  @at == 0 and not @is_finished and every k in 0..lanes { k >= @size or @done[k] == 0 }
}

// Each group has been given each of the bodies that it has passed exactly once, and no cube that
// has one of its members. When the walk is finished, that's all of the bodies.
pub spec fn Team.has_given(self, entries: [Entry], bodies: [Body], cubes: [Cube]) -> Bool {
  0 < @size <= lanes and 0 <= @at < cubes.size and every k in 0..@size {
    if @is_finished {
      is_fair(shares_for(k, entries), bodies, bodies.size, @firsts[k], @firsts[k] + lanes)
    } else {
      is_walking(shares_for(k, entries), @firsts[k], @done[k], bodies, cubes, cubes[@at])
    }
  }
}

// How many bodies the team has yet to pass.
pub spec fn Team.remaining(self, cubes: [Cube], body_count: Int) -> Int {
  if @is_finished or not 0 <= @at < cubes.size { 0 } else { body_count - cubes[@at].first }
}

pub fn Team.new() -> Team {
  claim result.size == 0 and result.is_at_start()

  Team {}
}

// Adds the group that begins at body `first`, which has to come after the others.
pub inline fn Team.add_group(edit self, window: Window, first: Int) {
  spec before = old self
  proved require before.is_of(window.bodies) and before.is_at_start() and before.size < lanes
  proved require window.first <= first < window.bodies.size
  proved require before.size == 0 or before.firsts[before.size - 1] <= first
  claim @is_of(window.bodies) and @is_at_start() and @size == before.size + 1
  claim identical(@firsts[..], before.firsts.with_item_at(before.size, first))

  bodies = window.scratch
  members = Places.of(bodies, first)
  (low, high) = members.box()
  (@firsts[@size], @ends[@size]) = (first, min(first + lanes, bodies.size))
  @members[@size] = members
  @low.set(@size, low)
  @high.set(@size, high)
  @sample.set(@size, members.at(lanes / 2))
  @done[@size] = 0
  @size += 1
}

// Walks on until the batch is nearly full.
pub simd fn Team.next_batch(edit self, window: Window, cubes: [Cube], edit batch: Batch) {
  spec bodies = window.bodies
  proved require is_tree_of(cubes, bodies) and @is_of(bodies)
  proved require @has_given(batch.pushed, bodies, cubes)
  proved require not @is_finished
  claim @has_groups_of(old self) and @has_given(batch.pushed, bodies, cubes)
  claim batch.is_padded() and identical(batch.cleared, (old batch).pushed)
  claim is_past(@at, @is_finished, old @at, cubes)

  var done = @done, at = @at
  batch.clear()
  while batch.size < batch_size - max_leaf_bodies {
    invariant (at == @at and batch.size == 0) or is_past(at, false, @at, cubes)
    invariant every k in 0..@size {
      is_walking(shares_for(k, batch.pushed), @firsts[k], done[k], bodies, cubes, cubes[at])
    }

    decreases (bodies.size - cubes[at].first, cubes.size - at)

    spec (visited, was_done, earlier) = (at, done, batch.pushed)
    cube = cubes[at]
    whole = Source { position: cube.point.position, mass: cube.point.mass, first: cube.first }
    (taking, opening) = @choose(cube, done, proof_only(bodies))
    batch.push(whole, proof_only(cube.end), taking)
    at = cube.next
    if opening != 0 and cube.child != no_cube {
      for k in 0..lanes {
        done[k] = if (taking >> k) & 1 != 0 { cube.end } else { done[k] }
      }

      at = cube.child
      prove every k in 0..@size {
        is_walking(shares_for(k, batch.pushed), @firsts[k], done[k], bodies, cubes, cubes[at])
      } by {
        goes_down(
          shares_for(k, earlier),
          @firsts[k],
          was_done[k],
          has_bit(taking, k),
          bodies,
          cubes,
          visited,
        )
      }
    } else {
      if opening != 0 { push_bodies(edit batch, window, cube, opening) }

      prove every k in 0..@size {
        has_left(shares_for(k, batch.pushed), @firsts[k], done[k], bodies, cubes, cube)
      } by {
        goes_on(
          shares_for(k, earlier),
          @firsts[k],
          done[k],
          has_bit(taking, k),
          has_bit(opening, k),
          bodies,
          cubes,
          visited,
        )
      }
    }

    if at == no_cube {
      @is_finished = true
      break
    }
  }

  batch.pad()
  (@done, @at) = (done, at)
}

// Returns the groups that take this cube as one mass, and those that open it.
inline fn Team.choose(
  self,
  cube: Cube,
  done: [Int; lanes],
  bodies: ProofOnly<List<Body>>,
) -> (Groups, Groups) {
  proved require @is_of(bodies) and @size > 0 and cube.first < bodies.size

  // A group that's waiting for the cube does one or the other, and opens one that it's in.
  claim every k in 0..@size {
    (has_bit(result.0, k) or has_bit(result.1, k)) == (done[k] <= cube.first)
      and not (has_bit(result.0, k) and (has_bit(result.1, k) or has_member(cube, @firsts[k])))
  }

  waiting = bitmask_x16(k => done[k] <= cube.first)
  var opening = waiting & @boxes_near(cube.point)
  if opening != 0 { opening = @members_near(cube.point, opening) }
  if cube.first < @ends[@size - 1] and @firsts[0] < cube.end {
    opening |= waiting & groups_in(cube, @firsts, @ends)
  }

  (waiting & ~opening, opening)
}

inline fn push_bodies(edit batch: Batch, window: Window, leaf: Cube, targets: Groups) {
  proved require 0 <= leaf.first <= leaf.end <= window.bodies.size
  proved require batch.size + leaf.end - leaf.first <= batch_size
  claim identical(batch.cleared, (old batch).cleared)
  claim has_pushed(batch.pushed, (old batch).pushed, window.bodies, leaf.first, leaf.end, targets)

  for first in leaf.first..leaf.end {
    body = window.at(first)
    source = Source { position: body.position, mass: body.mass, first }
    batch.push(source, proof_only(first + 1), targets)
  }
}

// Those of the groups with these bounds that have a member in the cube.
pub inline fn groups_in(cube: Cube, firsts: [Int; lanes], ends: [Int; lanes]) -> Groups {
  claim every k in 0..lanes {
    has_bit(result, k) == (cube.first < ends[k] and firsts[k] < cube.end)
  }

  bitmask_x16(k => (cube.first < ends[k]) & (firsts[k] < cube.end))
}

// The groups whose boxes are within the point's reach. No member is closer to it than the nearest
// part of its box, even after rounding.
inline fn Team.boxes_near(self, point: PointMass) -> Groups {
  bitmask_x16(k => is_within_reach(point.position.highest(@low.at(k)).lowest(@high.at(k)), point))
}

// Those of the groups that have a member within the point's reach.
inline fn Team.members_near(self, point: PointMass, groups: Groups) -> Groups {
  claim result & ~groups == 0

  var near = groups & @sample.within_reach(point)
  var unsure = u64(groups & ~near)
  while unsure != 0 {
    invariant near & ~groups == 0 and unsure & ~u64(groups) == 0

    group = first_set_bit(unsure)
    near |= u16(@members[group].within_reach(point) != 0) << group
    unsure = clear_first_set_bit(unsure)
  }

  near
}
