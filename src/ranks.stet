// How a census keeps track of who holds each star, until it writes its outputs.
//
// A survivor's rank is its place among the survivors, which are in the order of their numbers.
// `ranks` always has the rank of each star's holder, and never a galaxy's number.

import ./body { Body }

// It stands in place of a rank, for a star that no survivor holds.
pub const no_rank = -1

pub spec fn are_ranks(ranks: [i32], survivor_count: Int) -> Bool {
  survivor_count <= 1 << 31 and every rank in ranks { no_rank <= rank < survivor_count }
}

// Only these bodies' stars may have changed hands.
pub spec fn differ_only_in(bodies: [Body], ranks: [i32], before: [i32]) -> Bool {
  ranks.size == before.size and every star, rank in ranks {
    rank == before[star] or bodies.any(body => body.star == star)
  }
}

// A held star's energy isn't above 0. A free star's is, unless no galaxy survives.
pub spec fn is_on_its_side(energy: F64, rank: Int, survivor_count: Int) -> Bool {
  energy.is_finite()
    and if rank != no_rank {
      energy <= 0.0
    } else if survivor_count > 0 {
      energy > 0.0
    } else {
      energy == 0.0
    }
}
