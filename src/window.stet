// A tree's bodies, as a walk reads them.

import ./body { Body, have_same_stars }
import ./stars { Stars }

// The bodies before `first` may have been overwritten, all but their `star` fields. Those are read
// from the stars again.
pub type Window {
  pub readonly scratch: [Body],
  pub readonly first: Size,
  stars: Stars?,
  // The bodies as they were.
  pub readonly bodies: ProofOnly<List<Body>>,
}
  claim is_intact(@scratch, @bodies, @first)
  claim if @stars is some(stars) { can_restore(stars, @scratch, @bodies) } else { @first == 0 }

pub spec fn is_intact(scratch: [Body], bodies: [Body], first: Int) -> Bool {
  0 <= first <= scratch.size == bodies.size
    and every at in first..bodies.size { identical(scratch[at], bodies[at]) }
}

pub spec fn can_restore(stars: Stars, scratch: [Body], bodies: [Body]) -> Bool {
  stars.has_all(bodies) and have_same_stars(scratch, bodies)
}

pub inline fn Window.whole(bodies: [Body]) -> Window {
  claim result.first == 0 and identical(result.bodies, bodies)

  Window { scratch: bodies, first: 0, stars: none, bodies: proof_only(bodies) }
}

pub inline fn Window.new(
  stars: Stars,
  scratch: [Body],
  first: Size,
  bodies: ProofOnly<List<Body>>,
) -> Window {
  proved require is_intact(scratch, bodies, first) and can_restore(stars, scratch, bodies)
  claim result.first == first and identical(result.bodies, bodies)

  Window { scratch, first, stars, bodies }
}

pub inline fn Window.at(self, at: Int) -> Body {
  proved require 0 <= at < @bodies.size
  claim identical(result, @bodies[at])

  if at < @first and @stars is some(stars) { stars.body(@scratch[at].star) } else { @scratch[at] }
}
