// Lemmas about the rules.

part of rules

pub proof fn starts_fair(bodies: [Body], first: Int, end: Int) {
  claim is_fair([], bodies, 0, first, end)
}

pub proof fn stays_fair(shares: [Share], next: Share, bodies: [Body], first: Int, end: Int) {
  require is_fair(shares, bodies, next.source.first, first, end)
  require next.may_pull_on(bodies, first, end)
  claim is_fair(shares + [next], bodies, next.end, first, end)

  unfold is_fair(shares, bodies, next.source.first, first, end)
}

pub proof fn stays_fair_alone(
  shares: [Share],
  from: Int,
  to: Int,
  bodies: [Body],
  first: Int,
  end: Int,
) {
  require is_fair(shares, bodies, from, first, end), 0 <= from <= to <= bodies.size <= max_bodies
  claim is_fair(shares + each_alone(bodies, from, to), bodies, to, first, end)
  decreases to - from

  if from < to {
    stays_fair_alone(shares, from, to - 1, bodies, first, end)
    Body { position, mass, .. } = bodies[to - 1]
    next = Share { source: Source { position, mass, first: to - 1 }, end: to }
    stays_fair(shares + each_alone(bodies, from, to - 1), next, bodies, first, end)
  }
}

pub proof fn adds_in_turn(
  sum: Pull,
  earlier: [Source],
  later: [Source],
  place: Vector,
  body: Int,
  softening_squared: F64,
) {
  claim identical(
    added(
      added(sum, earlier, place, body, softening_squared),
      later,
      place,
      body,
      softening_squared,
    ),
    added(sum, earlier + later, place, body, softening_squared),
  )

  if not later.is_empty() {
    adds_in_turn(sum, earlier, later[..later.size - 1], place, body, softening_squared)
  }
}

// Shares that are fair to a group are fair to each of its members.
pub proof fn gives_pull_on(
  shares: [Share],
  at: Int,
  bodies: [Body],
  first: Int,
  end: Int,
  settings: Settings,
) {
  require is_fair(shares, bodies, bodies.size, first, end), 0 <= first <= at < min(end, bodies.size)
  claim is_pull_on(pull_of(shares, bodies[at].position, at, settings), at, bodies, settings)

  unfold is_fair(shares, bodies, bodies.size, first, end)
  account = Account { shares }
  prove is_fair(account.shares, bodies, bodies.size, at, at + 1)
  unfold is_pull_on(
    pull_of(account.shares, bodies[at].position, at, settings),
    at,
    bodies,
    settings,
  )
}
