// Why a star that isn't in a survivor's tree feels each of its stars once.

part of forest

spec data Account { shares: List<Share> }

// It's the sum over some shares that have each of the bodies exactly once, alone or in one cube.
spec fn is_depth_at(depth: F64, place: Vector, bodies: [Body], settings: Settings) -> Bool {
  any account: Account {
    sum = bare_depth_from(account.shares, place, settings.softening * settings.softening)
    is_fair(account.shares, bodies, bodies.size, 0, 0)
      and identical(depth, sum * settings.gravitational_constant)
  }
}

spec fn bare_depth_from(shares: [Share], place: Vector, softening_squared: F64) -> F64 {
  last = shares.last() else return 0.0
  before = bare_depth_from(shares[..shares.size - 1], place, softening_squared)
  if last.source.mass == 0.0 { return before }

  square = square_plus(last.source.position.minus(place), softening_squared)
  before + if square < F64.infinity() { last.source.mass / square.sqrt() } else { F64.nan() }
}

spec fn are_sums(
  bare_depths: Row,
  shares: [Share],
  places: Places,
  softening_squared: F64,
) -> Bool {
  every lane in 0..lanes {
    identical(bare_depths[lane], bare_depth_from(shares, places.at(lane), softening_squared))
  }
}

proof fn takes_whole(shares: [Share], cube: Cube, bodies: [Body], cubes: [Cube]) {
  require is_tree_of(cubes, bodies),
    not bodies.is_empty(),
    any each in cubes { identical(each, cube) }
  require is_fair(shares, bodies, cube.first, 0, 0)
  claim is_fair(shares + [whole_share(cube)], bodies, cube.end, 0, 0)
}
