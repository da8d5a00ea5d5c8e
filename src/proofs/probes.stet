// Why a chosen body gets the potential of its own group's shares.

part of probes

spec fn number_of(group: u64) -> Int {
  opaque

  first_set_bit(group)
}

// The lane has a body, and its group is one of the row's.
spec fn Probes.is_live(self, lane: Int) -> Bool {
  0 <= lane < lanes and is_group(@group[lane]) and has_bit(@groups, number_of(@group[lane]))
}

spec fn is_group(group: u64) -> Bool {
  opaque

  claim if result { 0 <= number_of(group) < lanes }

  0 <= number_of(group) < lanes and group == u64(1) << number_of(group)
}

// The lane has a member of one of the `count` groups that begin at `firsts`.
spec fn is_probe(row: Probes, lane: Int, firsts: [Int; lanes], count: Int, bodies: [Body]) -> Bool {
  if not row.is_live(lane) { return false }

  (number, at) = (number_of(row.group[lane]), row.bodies[lane])
  number < count
    and 0 <= firsts[number] <= at < min(firsts[number] + lanes, bodies.size)
    and identical(row.places.at(lane), bodies[at].position)
}

spec fn Probes.has_bodies_of(self, other: Probes) -> Bool {
  identical(self, Probes { ..other, potential: @potential })
}

spec fn Probes.has_summed(self, entries: [Entry], softening_squared: F64) -> Bool {
  every lane in 0..lanes {
    if @is_live(lane) {
      sources = with_mass(shares_for(number_of(@group[lane]), entries))
      identical(
        @potential[lane],
        deepened(0.0, sources, @places.at(lane), @bodies[lane], softening_squared),
      )
    }
  }
}

// A lane's potential, with its sources among a batch's first `count`.
spec fn Probes.sum(self, lane: Int, batch: Batch, count: Int, softening_squared: F64) -> F64 {
  require 0 <= lane < lanes

  sources = batch.before(count, number_of(@group[lane]))
  deepened(@potential[lane], sources, @places.at(lane), @bodies[lane], softening_squared)
}

spec fn Probes.with_source(
  self,
  lane: Int,
  potential: F64,
  nearness: F64,
  source: Source,
  targets: Groups,
) -> F64 {
  require 0 <= lane < lanes

  is_pulled = @group[lane] & u64(targets) != 0 and @bodies[lane] != source.first
  if is_pulled { potential - source.mass * nearness } else { potential }
}

// Once the last source is added, the potentials will have a batch's first `count`.
spec fn Probes.is_late(
  self,
  potential: Row,
  gaps: Gaps,
  last: Source,
  targets: Groups,
  batch: Batch,
  count: Int,
  softening_squared: F64,
) -> Bool {
  every lane in 0..lanes {
    if @is_live(lane) {
      identical(
        @with_source(
          lane,
          potential[lane],
          refined(gaps.square[lane], gaps.guess[lane]),
          last,
          targets,
        ),
        @sum(lane, batch, count, softening_squared),
      )
    }
  }
}

proof fn names_group(number: Int) {
  require 0 <= number < lanes

  spec group = u64(u16(1) << number)
  claim is_group(group) and number_of(group) == number and has_bit(group, number)
}

proof fn skips(row: Probes, batch: Batch, from: Int, to: Int, softening_squared: F64) {
  require 0 <= from <= to <= batch.targets.size
  require every at in from..to { batch.targets[at] & row.groups == 0 }
  claim every lane in 0..lanes {
    if row.is_live(lane) {
      identical(
        row.sum(lane, batch, to, softening_squared),
        row.sum(lane, batch, from, softening_squared),
      )
    }
  } by {
    passes_over(batch, from, to, number_of(row.group[lane]))
  }
}

proof fn steps(
  row: Probes,
  potential: Row,
  gaps: Gaps,
  batch: Batch,
  at: Int,
  softening_squared: F64,
) {
  require 0 <= at < batch.targets.size
  require gaps.are_between(batch.sources[at].position, row.places, softening_squared)
  require every lane in 0..lanes {
    if row.is_live(lane) {
      identical(potential[lane], row.sum(lane, batch, at, softening_squared))
    }
  }

  claim row.is_late(
    potential,
    gaps,
    batch.sources[at],
    batch.targets[at],
    batch,
    at + 1,
    softening_squared,
  )
}

proof fn sums_batch(row: Probes, before: Probes, batch: Batch, softening_squared: F64) {
  require row.has_bodies_of(before), before.has_summed(batch.cleared, softening_squared)
  require every lane in 0..lanes {
    if row.is_live(lane) {
      identical(row.potential[lane], before.sum(lane, batch, batch.size, softening_squared))
    }
  }

  claim row.has_summed(batch.pushed, softening_squared)

  prove every lane in 0..lanes {
    if row.is_live(lane) {
      sources = with_mass(shares_for(number_of(row.group[lane]), batch.pushed))
      identical(
        row.potential[lane],
        deepened(0.0, sources, row.places.at(lane), row.bodies[lane], softening_squared),
      )
    }
  } by {
    number = number_of(row.group[lane])
    deepens_in_turn(
      with_mass(shares_for(number, batch.cleared)),
      batch.before(batch.size, number),
      row.places.at(lane),
      row.bodies[lane],
      softening_squared,
    )
  }
}

proof fn has_potential(
  row: Probes,
  lane: Int,
  team: Team,
  entries: [Entry],
  bodies: [Body],
  cubes: [Cube],
  settings: Settings,
) {
  require team.is_finished, team.has_given(entries, bodies, cubes)
  require is_probe(row, lane, team.firsts, team.size, bodies)
  require row.has_summed(entries, settings.softening * settings.softening)
  claim is_potential_on(
    row.potential[lane] * settings.gravitational_constant,
    row.bodies[lane],
    bodies,
    settings,
  )

  number = number_of(row.group[lane])
  first = team.firsts[number]
  gives_potential_on(
    shares_for(number, entries),
    row.bodies[lane],
    bodies,
    first,
    first + lanes,
    settings,
  )
}
