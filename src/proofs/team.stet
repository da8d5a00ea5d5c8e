// Why a team's walk gives each of its groups every body once.

part of team

// `first` is where a group begins.
spec fn has_member(cube: Cube, first: Int) -> Bool {
  cube.first < first + lanes and first < cube.end
}

// A group has had these shares, as the team comes to `cube`. If it has taken a cube around that
// one, it's waiting at `done`, and the walk can't step over that.
spec fn is_walking(
  shares: [Share],
  first: Int,
  done: Int,
  bodies: [Body],
  cubes: [Cube],
  cube: Cube,
) -> Bool {
  opaque

  is_fair(shares, bodies, max(done, cube.first), first, first + lanes)
    and (done <= cube.first
      or (cube.end <= done <= bodies.size
        and every later in cubes { not cube.first < later.first < done < later.end }))
}

// The same, once the team has left `cube` for the next.
spec fn has_left(
  shares: [Share],
  first: Int,
  done: Int,
  bodies: [Body],
  cubes: [Cube],
  cube: Cube,
) -> Bool {
  if 0 < cube.next < cubes.size {
    is_walking(shares, first, done, bodies, cubes, cubes[cube.next])
  } else {
    is_fair(shares, bodies, bodies.size, first, first + lanes)
  }
}

// A walk that was at cube `before` has got further.
spec fn is_past(at: Int, is_finished: Bool, before: Int, cubes: [Cube]) -> Bool {
  0 <= at < cubes.size
    and 0 <= before < cubes.size
    and (is_finished
      or cubes[at].first > cubes[before].first
      or (cubes[at].first == cubes[before].first and at > before))
}

spec fn has_pushed(
  entries: [Entry],
  before: [Entry],
  bodies: [Body],
  first: Int,
  end: Int,
  targets: Groups,
) -> Bool {
  every k in 0..lanes {
    identical(
      shares_for(k, entries),
      shares_for(k, before) + if has_bit(targets, k) { each_alone(bodies, first, end) } else { [] },
    )
  }
}

pub spec fn whole_share(cube: Cube) -> Share {
  Share {
    source: Source { position: cube.point.position, mass: cube.point.mass, first: cube.first },
    end: cube.end,
  }
}

proof fn goes_down(
  shares: [Share],
  first: Int,
  done: Int,
  takes: Bool,
  bodies: [Body],
  cubes: [Cube],
  at: Int,
) {
  require is_tree_of(cubes, bodies), not bodies.is_empty(), 0 <= at < cubes.size

  spec cube = cubes[at]

  require cube.child != no_cube, is_walking(shares, first, done, bodies, cubes, cube)
  require if takes { done <= cube.first and not has_member(cube, first) }

  claim if takes {
    is_walking(shares + [whole_share(cube)], first, cube.end, bodies, cubes, cubes[cube.child])
  } else {
    is_walking(shares, first, done, bodies, cubes, cubes[cube.child])
  }
}

proof fn goes_on(
  shares: [Share],
  first: Int,
  done: Int,
  takes: Bool,
  opens: Bool,
  bodies: [Body],
  cubes: [Cube],
  at: Int,
) {
  require is_tree_of(cubes, bodies), 0 < bodies.size <= max_bodies, 0 <= at < cubes.size

  spec cube = cubes[at]

  require is_walking(shares, first, done, bodies, cubes, cube)
  require (takes or opens) == (done <= cube.first),
    not (takes and (opens or has_member(cube, first)))

  spec added = if takes {
    [whole_share(cube)]
  } else if opens {
    each_alone(bodies, cube.first, cube.end)
  } else {
    []
  }

  claim has_left(shares + added, first, done, bodies, cubes, cube)

  if opens {
    stays_fair_alone(shares, cube.first, cube.end, bodies, first, first + lanes)
  }
}
