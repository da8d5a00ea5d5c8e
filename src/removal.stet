// Moves the bodies that several passes have dropped to the back, all at once.
//
// The order of the bodies decides which walk together, and so the last digits of later answers.
// Each pass of `drop_worst` would move every body, and this leaves them just as those passes would.

import ./body { Body }
import ./group { Pull }
import ./stars { Stars }
import ./vector { Vector }

// Marks a body as dropped by this pass, in place of its pull. Passes count from 0.
pub fn dropped(pass: Int) -> Pull {
  Pull { acceleration: Vector(F64(pass), 0.0, 0.0), potential: F64.infinity() }
}

pub fn is_dropped(pull: Pull) -> Bool { pull.potential == F64.infinity() }

// A dropped body. These are listed in the pulls, and a double holds any index of an array exactly.
data Removal { pass: Int, at: Int, star: Int }

fn Removal.pack(self) -> Pull {
  Pull { acceleration: Vector(F64(@pass), F64(@at), F64(@star)), potential: 0.0 }
}

inline fn Removal.unpack(pull: Pull) -> Removal {
  Vector { x, y, z } = pull.acceleration
  Removal { pass: x.to_int_clamped(), at: y.to_int_clamped(), star: z.to_int_clamped() }
}

// Returns how many bodies remain, which keep their order.
pub fn remove_dropped(stars: Stars, edit bodies: [Body], edit pulls: [Pull], passes: Int) -> Int {
  require pulls.size == bodies.size
  proved require stars.has_all(bodies)
  claim 0 <= result <= bodies.size and stars.has_all(bodies)

  first = pulls.find_where(is_dropped) else return bodies.size
  var kept = first
  for at in first..bodies.size {
    if is_dropped(pulls[at]) {
      pass = Removal.unpack(pulls[at]).pass
      pulls[at - kept] = Removal { pass, at, star: bodies[at].star }.pack()
    } else {
      bodies[kept] = bodies[at]
      kept += 1
    }
  }

  var end = bodies.size
  for pass in 0..passes {
    removals = pulls[..end - kept]
    count = removals.count(pull => Removal.unpack(pull).pass == pass)
    replay(pass, edit pulls[..end - kept], end, edit bodies[end - count..end])
    end -= count
  }

  for at in kept..bodies.size {
    stars.prefetch_body(bodies, at)
    bodies[at] = stars.body(bodies[at].star)
  }

  kept
}

// Puts the stars that a pass over `size` bodies drops into `slots`, in the order that it leaves
// them. Moves the other removals to the front, with the places that they have after it.
//
// As a pass goes, those that it has dropped make a queue, and each body that it keeps sends the
// first of them to the back.
fn replay(pass: Int, edit removals: [Pull], size: Int, edit slots: [Body]) {
  var queue = Queue {}, passed = 0
  for index in 0..removals.size {
    removal = Removal.unpack(removals[index])
    if removal.pass == pass {
      queue.turn(edit slots, removal.at - passed)
      queue.push(edit slots, removal.star)
      passed = removal.at + 1
    } else {
      removals[index - queue.size] = Removal { ..removal, at: removal.at - queue.size }.pack()
    }
  }

  queue.turn(edit slots, size - passed)
  slots.rotate_left(queue.head)
}

// A ring of stars, which is kept in some bodies' `star` fields.
data Queue { head: Int = 0, tail: Int = 0, size: Int = 0 }

inline fn Queue.push(edit self, edit slots: [Body], star: Int) {
  slots[@tail].star = star
  (@tail, @size) = (after(@tail, slots), @size + 1)
}

inline fn Queue.turn(edit self, edit slots: [Body], steps: Int) {
  if @size == 0 { return }

  for _ in 0..(if steps < @size { steps } else { steps % @size }) {
    slots[@tail].star = slots[@head].star
    (@head, @tail) = (after(@head, slots), after(@tail, slots))
  }
}

inline fn after(at: Int, slots: [Body]) -> Int {
  if at + 1 == slots.size { 0 } else { at + 1 }
}
