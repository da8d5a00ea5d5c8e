// A tree of each survivor's pulling stars, and the energy that another star has toward them.

part proofs/forest

import ./body { Body, rounding }
import ./energy { kinetic_energy }
import ./galaxies { Homes, home_of, sort_by_home }
import ./places { Places, Row, lanes, square_plus }
import ./problem { Problem }
import ./profile { Plot, Profile, are_same_galaxies }
import ./ranks { is_on_its_side, no_rank }
import ./rules { Share, each_alone, is_fair, stays_fair_alone }
import ./settings { Settings }
import ./stars { Stars }
import ./team { whole_share }
import ./tree { Cube, is_tree_of, no_cube }
import ./vector { Vector }

// Each survivor's plot has some of the bodies, and their tree.
pub spec fn are_planted(survivors: [Profile], bodies: [Body], cubes: [Cube]) -> Bool {
  every survivor in survivors { is_planted(survivor.plot, bodies, cubes) }
}

spec fn is_planted(plot: Plot, bodies: [Body], cubes: [Cube]) -> Bool {
  Plot { first, end, first_cube, end_cube } = plot
  0 <= first <= end <= bodies.size
    and 0 <= first_cube <= end_cube <= cubes.size
    and is_tree_of(cubes[first_cube..end_cube], bodies[first..end])
}

// Each survivor's plot has just the bodies that it holds.
spec fn are_shared_out(survivors: [Profile], bodies: [Body], ranks: [i32]) -> Bool {
  every rank, survivor in survivors {
    every at, body in bodies {
      (survivor.plot.first <= at < survivor.plot.end) == (ranks.get(body.star) == rank)
    }
  }
}

// Sorts the pulling stars by their holders' ranks, and gives each survivor a tree of its own.
pub fn plant(
  stars: Stars,
  settings: Settings,
  ranks: [i32],
  edit survivors: [Profile],
  edit bodies: [Body],
  edit cubes: [Cube],
) fails Problem {
  proved require stars.has_all(bodies) and ranks.size == stars.count
  proved require every body in bodies { ranks[body.star] >= 0 }
  claim is_permutation(bodies, old bodies) and are_same_galaxies(survivors, old survivors)
  claim if succeeds {
    are_planted(survivors, bodies, cubes) and are_shared_out(survivors, bodies, ranks)
  }

  claim if cubes.size >= 2 * bodies.size { succeeds }

  sort_by_home(stars, Homes { values: ranks, stride: 1 }, edit bodies)

  spec sorted = bodies
  prove every body in sorted {
    home_of(Homes { values: ranks, stride: 1 }, body.star) == ranks[body.star]
  }

  var first = 0, used = 0
  for rank in 0..survivors.size {
    invariant 0 <= first <= bodies.size and 0 <= used <= min(cubes.size, 2 * first)
    invariant is_permutation(bodies, old bodies) and are_same_galaxies(survivors, old survivors)
    invariant are_planted(survivors[..rank], bodies[..first], cubes[..used])
    invariant every at, body in bodies {
      0 <= body.star < ranks.size and ranks[body.star] == ranks[sorted[at].star]
    }

    invariant every at, body in sorted { (at < first) == (ranks[body.star] < rank) }
    invariant are_shared_out(survivors[..rank], sorted, ranks)

    end = first + bodies[first..].partition_point(body => ranks[body.star] <= rank)
    size = tree.build(edit bodies[first..end], edit cubes[used..], settings.opening_angle)
    survivors[rank].plot = Plot { first, end, first_cube: used, end_cube: used + size }
    (first, used) = (end, used + size)
  }
}

// What `plant` has left in scratch space.
pub data Forest { survivors: [Profile], bodies: [Body], cubes: [Cube], settings: Settings }

// The rank of the survivor that captures a star, or `no_rank`, and the star's energy toward it or
// else its lowest.
pub data Verdict { captor: Int = no_rank, energy: F64 = 0.0 }

pub spec fn Verdict.is_sound(self, survivor_count: Int) -> Bool {
  no_rank <= @captor < survivor_count
    and (not @energy.is_finite() or is_on_its_side(@energy, @captor, survivor_count))
}

// Judges a group of loose stars. An energy isn't finite if any of that star's energies isn't.
pub simd fn Forest.judge(self, places: Places, velocities: Places) -> [Verdict; lanes] {
  proved require are_planted(@survivors, @bodies, @cubes)
  claim every verdict in result { verdict.is_sound(@survivors.size) }

  var verdicts = [Verdict {}; lanes]
  for rank, survivor in @survivors {
    depths = @depths(survivor, places)
    for lane in 0..lanes {
      (best, depth) = (verdicts[lane], depths[lane])
      energy = kinetic_energy(velocities.at(lane).minus(survivor.fate.velocity)) - depth

      // Like survivors add up the same terms in different orders, which mustn't break their tie.
      slack = if best.captor == no_rank { 0.0 } else { depth * rounding(@bodies.size) }
      if not energy.is_finite() {
        verdicts[lane] = Verdict { energy: F64.nan() }
      } else if rank == 0 or energy + slack < best.energy {
        verdicts[lane] = Verdict { captor: if energy <= 0.0 { rank } else { no_rank }, energy }
      }
    }
  }

  verdicts
}

// Minus the potential of a survivor's pulling stars, for a group of other stars. The group opens a
// cube if any of them has to.
pub simd fn Forest.depths(self, survivor: Profile, places: Places) -> Row {
  proved require is_planted(survivor.plot, @bodies, @cubes)
  claim every lane in 0..lanes {
    is_depth_at(
      result[lane],
      places.at(lane),
      @bodies[survivor.plot.first..survivor.plot.end],
      @settings,
    )
  }

  Plot { first, end, first_cube, end_cube } = survivor.plot
  (bodies, cubes) = (@bodies[first..end], @cubes[first_cube..end_cube])
  softening_squared = @settings.softening * @settings.softening

  var bare_depths = [0.0; lanes], at = 0, is_finished = bodies.is_empty()
  spec var shares: List<Share> = []
  while not is_finished {
    // The shares have each body that's been passed once, and the sums have just those shares.
    invariant is_fair(shares, bodies, if is_finished { bodies.size } else { cubes[at].first }, 0, 0)
    invariant are_sums(bare_depths, shares, places, softening_squared)
    decreases (if is_finished { 0 } else { bodies.size - cubes[at].first }, cubes.size - at)

    cube = cubes[at]
    prove 0 <= cube.first < cube.end <= bodies.size
    at = cube.next
    if places.within_reach(cube.point) == 0 {
      deepen(edit bare_depths, places, cube.point.position, cube.point.mass, softening_squared)
      proof takes_whole(shares, cube, bodies, cubes)
      spec shares = shares + [whole_share(cube)]
    } else if cube.child != no_cube {
      at = cube.child
    } else {
      for k, body in bodies[cube.first..cube.end] {
        invariant are_sums(
          bare_depths,
          shares + each_alone(bodies, cube.first, cube.first + k),
          places,
          softening_squared,
        )

        deepen(edit bare_depths, places, body.position, body.mass, softening_squared)
      }

      proof stays_fair_alone(shares, cube.first, cube.end, bodies, 0, 0)
      spec shares = shares + each_alone(bodies, cube.first, cube.end)
    }

    is_finished = at == no_cube
  }

  var depths = [0.0; lanes]
  for lane in 0..lanes {
    depths[lane] = bare_depths[lane] * @settings.gravitational_constant
  }

  depths
}

// A tracer adds nothing, even at no distance. Any other mass there makes the depth infinite.
inline fn deepen(
  edit bare_depths: Row,
  places: Places,
  position: Vector,
  mass: F64,
  softening_squared: F64,
) {
  if mass == 0.0 { return }

  for lane in 0..lanes {
    // A distance whose square overflows would add nothing, however heavy the mass.
    square = square_plus(position.minus(places.at(lane)), softening_squared)
    bare_depth = mass / square.sqrt()
    bare_depths[lane] += if square < F64.infinity() { bare_depth } else { F64.nan() }
  }
}
