// Captures loose nuclei two at a time.
//
// The stars of a tight pair are each too fast to be captured alone, even if the pair is at rest.
// This runs once a round has captured no single star, so each pull has its body's lowest energy.

import sorted { sort_unstable }
import ./body { Body }
import ./energy { depth_of, kinetic_energy }
import ./forest { Forest, are_planted }
import ./galaxies { Homes }
import ./places { Places }
import ./pull { Pull }
import ./ranks { are_ranks, differ_only_in, is_on_its_side, no_rank }
import ./settings { Settings }
import ./stars { Stars }
import ./vector { Vector }

spec fn are_free(pulls: [Pull], survivor_count: Int) -> Bool {
  every pull in pulls { is_on_its_side(pull.energy(), no_rank, survivor_count) }
}

// Moves the nuclei that have mass to the front, in the order of x and then of their stars, and
// returns how many those are. Each pull stays with its body.
pub fn line_up_nuclei(
  nuclei: [Int],
  homes: Homes,
  survivor_count: Int,
  edit loose: [Body],
  edit pulls: [Pull],
) -> Int {
  proved require pulls.size == loose.size and are_free(pulls, survivor_count)
  proved require every body in loose { homes.has(body.star) }
  claim 0 <= result <= loose.size and is_permutation(loose, old loose)
  claim are_free(pulls, survivor_count)

  if nuclei.is_empty() or survivor_count == 0 { return 0 }

  var count = 0
  for at in 0..loose.size {
    body = loose[at]
    if body.mass == 0.0 or nuclei.get(homes.at(body.star)) != body.star { continue }

    // The pull is given its body's key, so that both sorts agree.
    pulls[at].set_sort_key(body)
    loose.swap(count, at)
    pulls.swap(count, at)
    count += 1
  }

  sort_unstable(edit loose[..count], (a, b) => (a.position.x, a.star) < (b.position.x, b.star))
  sort_unstable(edit pulls[..count], (a, b) => a.sort_key() < b.sort_key())

  count
}

// Each of these nuclei goes with the next one with which it can be captured. Returns whether any
// was.
pub fn capture_pairs(
  forest: Forest,
  stars: Stars,
  loose: [Body],
  pulls: [Pull],
  edit ranks: [i32],
) -> Bool {
  proved require stars.has_all(loose) and pulls.size == loose.size and ranks.size == stars.count
  proved require are_ranks(ranks, forest.survivors.size)
  proved require are_planted(forest.survivors, forest.bodies, forest.cubes)
  claim are_ranks(ranks, forest.survivors.size) and differ_only_in(loose, ranks, old ranks)
  claim if result { loose.any(body => ranks[body.star] != no_rank) } else { ranks == old ranks }

  heaviest = loose.max_by(body => body.mass) else return false
  var has_captured = false
  for at, first in loose {
    if ranks[first.star] != no_rank { continue }

    for next in at + 1..loose.size {
      // From here on, even the heaviest would be too far away to make up the energy.
      second = loose[next]
      gap = Vector(second.position.x - first.position.x, 0.0, 0.0)
      if pulls[at].energy() > depth_of(heaviest.mass, gap, forest.settings) { break }

      pair = Pair { bodies: [first, second], lowest: [pulls[at].energy(), pulls[next].energy()] }
      if pair.may_hold_itself(forest.settings)
          and ranks[second.star] == no_rank
          and pair.captor(forest, stars) is some(rank) {
        (ranks[first.star], ranks[second.star], has_captured) = (i32(rank), i32(rank), true)
        break
      }
    }
  }

  has_captured
}

// Two nuclei, and each one's lowest energy toward any survivor.
data Pair { bodies: [Body; 2], lowest: [F64; 2] }

// Minus the other's potential at one of them.
fn Pair.grip_on(self, side: Int, settings: Settings) -> F64 {
  proved require 0 <= side < 2

  other = @bodies[1 - side]
  depth_of(other.mass, other.position.minus(@bodies[side].position), settings)
}

fn Pair.may_hold_itself(self, settings: Settings) -> Bool {
  @lowest[0] <= @grip_on(0, settings) and @lowest[1] <= @grip_on(1, settings)
}

// The rank of the first survivor that captures them.
fn Pair.captor(self, forest: Forest, stars: Stars) -> Int? {
  proved require stars.has_all(@bodies)
  proved require are_planted(forest.survivors, forest.bodies, forest.cubes)
  claim if result is some(rank) { 0 <= rank < forest.survivors.size }

  [first, second] = @bodies
  velocities = [stars.velocities.at(first.star), stars.velocities.at(second.star)]
  share = second.mass / (first.mass + second.mass)
  mean = velocities[0].plus(velocities[1].minus(velocities[0]).times(share))
  for rank, survivor in forest.survivors {
    if not (survivor.is_near(first) and survivor.is_near(second)) { continue }

    frame = survivor.fate.velocity
    drift = kinetic_energy(mean.minus(frame))
    own = [kinetic_energy(velocities[0].minus(frame)), kinetic_energy(velocities[1].minus(frame))]

    // The lowest energies bound the depths, which spares a walk for a pair that's passing through.
    if [0, 1].any(side => drift - own[side] + @lowest[side] > 0.0) { continue }

    depths = forest.depths(survivor, Places.of(@bodies, 0))
    is_held = [0, 1].all(side => {
      drift <= depths[side] and own[side] - depths[side] <= @grip_on(side, forest.settings)
    })

    if is_held { return rank }
  }

  none
}
