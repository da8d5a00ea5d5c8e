// What SPEC.md asks of a star's pull. Only claims use this, and none of it runs.

import ./batch { Source }
import ./body { Body, max_bodies }
import ./tree { stands_for }

// One mass that stands for bodies[source.first..end].
pub spec data Share { source: Source, end: Int }

pub spec fn Share.has(self, body: Int) -> Bool { @source.first <= body < @end }

// A share for each of bodies[first..end].
pub spec fn each_alone(bodies: [Body], first: Int, end: Int) -> [Share] {
  if not 0 <= first < end <= min(bodies.size, max_bodies) { return [] }

  Body { position, mass, .. } = bodies[end - 1]
  each_alone(bodies, first, end - 1)
    + [Share { source: Source { position, mass, first: end - 1 }, end }]
}

// It's one body as it is, or else a cube with none of bodies[first..end] in it.
pub spec fn Share.may_pull_on(self, bodies: [Body], first: Int, end: Int) -> Bool {
  Source { position, mass, first: start } = @source
  0 <= start < @end <= bodies.size
    and ((@end == start + 1
        and identical(position, bodies[start].position)
        and identical(mass, bodies[start].mass))
      or ((@end <= first or end <= start) and stands_for(position, mass, bodies[start..@end])))
}

// The shares have each of bodies[..count] exactly once, and may pull on bodies[first..end].
pub spec fn is_fair(shares: [Share], bodies: [Body], count: Int, first: Int, end: Int) -> Bool {
  opaque

  (every body in 0..bodies.size { shares.count(share => share.has(body)) == Int(body < count) })
    and every share in shares { share.may_pull_on(bodies, first, end) }
}

// A tracer adds nothing.
pub spec fn with_mass(shares: [Share]) -> [Source] {
  last = shares.last() else return []
  with_mass(shares[..shares.size - 1]) + if last.source.mass != 0.0 { [last.source] } else { [] }
}

pub proof fn starts_fair(bodies: [Body], first: Int, end: Int) {
  claim is_fair([], bodies, 0, first, end)
}

pub proof fn stays_fair(shares: [Share], next: Share, bodies: [Body], first: Int, end: Int) {
  require is_fair(shares, bodies, next.source.first, first, end)
  require next.may_pull_on(bodies, first, end)
  claim is_fair(shares + [next], bodies, next.end, first, end)

  unfold is_fair(shares, bodies, next.source.first, first, end)
}

pub proof fn stays_fair_alone(
  shares: [Share],
  from: Int,
  to: Int,
  bodies: [Body],
  first: Int,
  end: Int,
) {
  require is_fair(shares, bodies, from, first, end), 0 <= from <= to <= bodies.size <= max_bodies
  claim is_fair(shares + each_alone(bodies, from, to), bodies, to, first, end)
  decreases to - from

  if from < to {
    stays_fair_alone(shares, from, to - 1, bodies, first, end)
    Body { position, mass, .. } = bodies[to - 1]
    next = Share { source: Source { position, mass, first: to - 1 }, end: to }
    stays_fair(shares + each_alone(bodies, from, to - 1), next, bodies, first, end)
  }
}
