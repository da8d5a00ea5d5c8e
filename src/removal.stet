// Moves the bodies that several passes have dropped to the back, all at once.
//
// The order of the bodies decides which walk together, and so the last digits of later answers.
// Each pass of `drop_worst` would move every body, and this leaves them just as those passes would.

import ./body { Body, have_same_stars, max_bodies, stars_of }
import ./pull { Pull }
import ./stars { Stars, are_restored, are_still_known }
import ./vector { Vector }

// Marks a body as dropped by this pass, in place of its pull. Passes count from 0.
pub fn dropped(pass: Int) -> Pull {
  Pull { acceleration: Vector(F64(pass), 0.0, 0.0), potential: F64.infinity() }
}

pub fn is_dropped(pull: Pull) -> Bool { pull.potential == F64.infinity() }

// A dropped body. These are listed in the pulls, and a double holds any index of an array exactly.
data Removal { pass: Index, at: Int, star: Index }

type Index = Int where 0 <= it <= max_bodies

fn Removal.pack(self) -> Pull {
  claim pass_of(result) == @pass and star_of(result) == @star

  Pull { acceleration: Vector(F64(@pass), F64(@at), F64(@star)), potential: 0.0 }
}

inline fn Removal.unpack(pull: Pull) -> Removal {
  Vector { x, y, z } = pull.acceleration
  Removal { pass: index_in(x), at: index_in(y), star: index_in(z) }
}

inline fn index_in(number: F64) -> Index { number.to_int_clamped(0, max_bodies) }

spec fn pass_of(removal: Pull) -> Int { index_in(removal.acceleration.x) }

spec fn star_of(removal: Pull) -> Int { index_in(removal.acceleration.z) }

spec fn stars_listed(removals: [Pull]) -> [Int] { removals.map(removal => star_of(removal)) }

spec fn count_in(pass: Int, removals: [Pull]) -> Int {
  removals.count(removal => pass_of(removal) == pass)
}

// Returns how many bodies remain, which keep their order.
pub fn remove_dropped(stars: Stars, edit bodies: [Body], edit pulls: [Pull]) -> Int {
  require pulls.size == bodies.size
  proved require stars.has_all(bodies)
  claim 0 <= result <= bodies.size and stars.has_all(bodies)
  claim is_permutation(bodies, old bodies)

  first = pulls.find_where(is_dropped) else return bodies.size
  kept = list_dropped(stars, first, edit bodies, edit pulls)
  replay_all(edit pulls[..bodies.size - kept], edit bodies[kept..], kept)
  proof are_still_known(stars, bodies, old bodies)

  spec sorted = bodies
  for at in kept..bodies.size {
    invariant have_same_stars(bodies, sorted) and stars.has_all(bodies[..at])

    stars.prefetch_body(bodies, at)
    bodies[at] = stars.body(bodies[at].star)
  }

  proof are_restored(stars, bodies, old bodies)
  kept
}

// Moves the bodies that remain to the front, and returns how many. Lists the others in the pulls.
inline fn list_dropped(stars: Stars, first: Int, edit bodies: [Body], edit pulls: [Pull]) -> Int {
  require 0 <= first <= bodies.size, pulls.size == bodies.size
  proved require stars.has_all(bodies)
  claim 0 <= result <= bodies.size and stars.has_all(bodies[..result])
  claim is_permutation(
    stars_of(bodies[..result]) + stars_listed(pulls[..bodies.size - result]),
    stars_of(old bodies),
  )

  var kept = first
  for at in first..bodies.size {
    invariant 0 <= kept <= at
      and identical(bodies[at..], (old bodies)[at..])
      and stars.has_all(bodies)
    invariant is_permutation(
      stars_of(bodies[..kept]) + stars_listed(pulls[..at - kept]),
      stars_of((old bodies)[..at]),
    )

    if is_dropped(pulls[at]) {
      pass = Removal.unpack(pulls[at]).pass
      pulls[at - kept] = Removal { pass, at, star: bodies[at].star }.pack()
    } else {
      bodies[kept] = bodies[at]
      kept += 1
    }
  }

  kept
}

// Puts the listed stars into `slots`, which come after `kept` bodies, with the first pass's last.
inline fn replay_all(edit removals: [Pull], edit slots: [Body], kept: Size) {
  require removals.size == slots.size
  claim is_permutation(stars_of(slots), stars_listed(old removals))

  var end = slots.size, pass = 0
  while end > 0 {
    invariant is_permutation(
      stars_listed(removals[..end]) + stars_of(slots[end..]),
      stars_listed(old removals),
    )
    decreases max_bodies + 1 - pass

    count = removals[..end].count(pull => Removal.unpack(pull).pass == pass)
    replay(pass, edit removals[..end], kept + end, edit slots[end - count..end])
    prove identical(
      stars_of(slots[end - count..]),
      stars_of(slots[end - count..end]) + stars_of(slots[end..]),
    )
    (end, pass) = (end - count, pass + 1)
  }
}

// Puts the stars that a pass over `size` bodies drops into `slots`, in the order that it leaves
// them. Moves the other removals to the front, with the places that they have after it.
//
// As a pass goes, those that it has dropped make a queue, and each body that it keeps sends the
// first of them to the back.
fn replay(pass: Int, edit removals: [Pull], size: Size, edit slots: [Body]) {
  spec listed = old removals
  spec rest = listed.size - (old slots).size
  proved require slots.size == count_in(pass, removals)
  proved require every removal in removals { pass <= pass_of(removal) }
  claim 0 <= rest and every removal in removals[..rest] { pass < pass_of(removal) }
  claim is_permutation(stars_listed(removals[..rest]) + stars_of(slots), stars_listed(listed))

  var queue = Queue {}, passed = 0
  for index in 0..removals.size {
    invariant queue.is_in(slots) and queue.size == count_in(pass, listed[..index])
    invariant identical(removals[index..], listed[index..]) and 0 <= passed <= max_bodies + 1
    invariant every removal in removals[..index - queue.size] { pass < pass_of(removal) }
    invariant is_permutation(
      stars_listed(removals[..index - queue.size]) + queue.stars,
      stars_listed(listed[..index]),
    )

    removal = Removal.unpack(removals[index])
    if removal.pass == pass {
      prove count_in(pass, listed[..index + 1]) <= count_in(pass, listed)
      queue.turn(edit slots, removal.at - passed)
      queue.push(edit slots, removal.star)
      passed = removal.at + 1
    } else {
      removals[index - queue.size] = Removal { ..removal, at: removal.at - queue.size }.pack()
    }
  }

  queue.turn(edit slots, size - passed)
  slots.rotate_left(queue.head)
  prove identical(stars_of(slots), queue.stars)
}

// A ring of stars, which is kept in some bodies' `star` fields.
data Queue {
  head: Int = 0,
  tail: Int = 0,
  size: Int = 0,
  stars: ProofOnly<List<Int>> = proof_only([]),
}

spec fn Queue.is_in(self, slots: [Body]) -> Bool {
  0 <= @head < max(slots.size, 1)
    and 0 <= @size <= slots.size
    and @size == @stars.size
    and @tail == wrapped(@head + @size, slots.size)
    and every at, star in @stars { slots[wrapped(@head + at, slots.size)].star == star }
}

spec fn wrapped(at: Int, size: Int) -> Int {
  if at < size { at } else { at - size }
}

inline fn Queue.push(edit self, edit slots: [Body], star: Int) {
  proved require @is_in(slots) and @size < slots.size
  claim @is_in(slots) and @stars == old @stars + [star]

  slots[@tail].star = star
  (@tail, @size, @stars) = (after(@tail, slots), @size + 1, proof_only(@stars + [star]))
}

inline fn Queue.turn(edit self, edit slots: [Body], steps: Int) {
  proved require @is_in(slots)
  claim @is_in(slots) and @size == old @size and is_permutation(@stars, old @stars)

  if @size == 0 { return }

  for _ in 0..(if steps < @size { steps } else { steps % @size }) {
    slots[@tail].star = slots[@head].star
    (@head, @tail) = (after(@head, slots), after(@tail, slots))
    @stars = proof_only(@stars[1..] + @stars[..1])
  }
}

inline fn after(at: Int, slots: [Body]) -> Int {
  if at + 1 == slots.size { 0 } else { at + 1 }
}
