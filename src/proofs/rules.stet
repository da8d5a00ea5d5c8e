// Lemmas about the rules.

part of rules

pub proof fn stays_fair_alone(
  shares: [Share],
  from: Int,
  to: Int,
  bodies: [Body],
  first: Int,
  end: Int,
) {
  require is_fair(shares, bodies, from, first, end), 0 <= from <= to <= bodies.size <= max_bodies
  claim is_fair(shares + each_alone(bodies, from, to), bodies, to, first, end)
  decreases to - from

  if from < to { stays_fair_alone(shares, from, to - 1, bodies, first, end) }
}

pub proof fn adds_in_turn(
  sum: Pull,
  earlier: [Source],
  later: [Source],
  place: Vector,
  body: Int,
  softening_squared: F64,
) {
  claim identical(
    added(
      added(sum, earlier, place, body, softening_squared),
      later,
      place,
      body,
      softening_squared,
    ),
    added(sum, earlier + later, place, body, softening_squared),
  )

  if not later.is_empty() {
    adds_in_turn(sum, earlier, later[..later.size - 1], place, body, softening_squared)
  }
}

// Shares that are fair to a group are fair to each of its members.
pub proof fn gives_pull_on(
  shares: [Share],
  at: Int,
  bodies: [Body],
  first: Int,
  end: Int,
  settings: Settings,
) {
  require is_fair(shares, bodies, bodies.size, first, end), 0 <= first <= at < min(end, bodies.size)
  claim is_pull_on(pull_of(shares, bodies[at].position, at, settings), at, bodies, settings)
}

// The potential that `added` gives, for code that finds no acceleration.
pub spec fn deepened(
  potential: F64,
  sources: [Source],
  place: Vector,
  body: Int,
  softening_squared: F64,
) -> F64 {
  last = sources.last() else return potential
  before = deepened(potential, sources[..sources.size - 1], place, body, softening_squared)
  square = square_plus(last.position.minus(place), softening_squared)
  if last.first == body {
    before
  } else {
    before - last.mass * refined(square, rough_inverse_sqrt(square))
  }
}

pub proof fn deepens_in_turn(
  earlier: [Source],
  later: [Source],
  place: Vector,
  body: Int,
  softening_squared: F64,
) {
  claim identical(
    deepened(
      deepened(0.0, earlier, place, body, softening_squared),
      later,
      place,
      body,
      softening_squared,
    ),
    deepened(0.0, earlier + later, place, body, softening_squared),
  )

  if not later.is_empty() {
    deepens_in_turn(earlier, later[..later.size - 1], place, body, softening_squared)
  }
}

proof fn deepens_as_added(sources: [Source], place: Vector, body: Int, softening_squared: F64) {
  claim identical(
    deepened(0.0, sources, place, body, softening_squared),
    added(no_pull, sources, place, body, softening_squared).potential,
  )

  if not sources.is_empty() {
    deepens_as_added(sources[..sources.size - 1], place, body, softening_squared)
  }
}

pub proof fn gives_potential_on(
  shares: [Share],
  at: Int,
  bodies: [Body],
  first: Int,
  end: Int,
  settings: Settings,
) {
  require is_fair(shares, bodies, bodies.size, first, end), 0 <= first <= at < min(end, bodies.size)

  spec softening_squared = settings.softening * settings.softening
  spec sum = deepened(0.0, with_mass(shares), bodies[at].position, at, softening_squared)
  claim is_potential_on(sum * settings.gravitational_constant, at, bodies, settings)

  gives_pull_on(shares, at, bodies, first, end, settings)
  deepens_as_added(with_mass(shares), bodies[at].position, at, softening_squared)
}
