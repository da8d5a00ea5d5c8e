// The masses that a walk has passed most recently, on their way to the sums.

import masks { bitmask_x64 }
import ./places { lanes }
import ./rules { Share, with_mass }
import ./vector { Vector, zero }

pub const batch_size = 256
pub const block_size = 64

// Some of a team's groups, with a bit for each lane.
pub type Groups = u16

// A body or a whole cube, as one mass. `first` is the index of its first body.
pub data Source { position: Vector = zero, mass: F64 = 0.0, first: Int = 0 }

pub spec data Entry { share: Share, targets: Groups }

pub spec fn shares_for(group: Int, entries: [Entry]) -> [Share] {
  last = entries.last() else return []
  shares_for(group, entries[..entries.size - 1])
    + if has_bit(last.targets, group) { [last.share] } else { [] }
}

pub type Batch {
  pub readonly size: Int = 0,
  pub readonly sources: [Source; batch_size] = [Source {}; batch_size],
  // Which groups each source pulls on.
  pub readonly targets: [Groups; batch_size] = [0; batch_size],
  // All that has ever been pushed, and what had been when the batch was last cleared.
  pub readonly pushed: ProofOnly<List<Entry>> = proof_only([]),
  pub readonly cleared: ProofOnly<List<Entry>> = proof_only([]),
}
  // For each group, it holds just the masses that have been pushed since then, in order.
  claim 0 <= @size <= batch_size and every group in 0..lanes {
    identical(
      with_mass(shares_for(group, @pushed)),
      with_mass(shares_for(group, @cleared)) + listed(group, @sources, @targets, @size),
    )
  }

// Those of the first `count` sources that pull on a group.
pub spec fn listed(group: Int, sources: [Source], targets: [Groups], count: Int) -> [Source] {
  if not 0 < count <= min(sources.size, targets.size) { return [] }
  listed(group, sources, targets, count - 1)
    + if has_bit(targets[count - 1], group) { [sources[count - 1]] } else { [] }
}

// Its unused places pull on no group, so it can be read a block at a time.
pub spec fn Batch.is_padded(self) -> Bool {
  every at in @size..batch_size { @targets.get(at) == 0 }
}

pub fn Batch.new() -> Batch {
  claim result.pushed.is_empty()

  Batch {}
}

pub inline fn Batch.clear(edit self) {
  claim @size == 0 and identical(@pushed, old @pushed) and identical(@cleared, @pushed)

  (@size, @cleared) = (0, @pushed)
}

// The source stands for bodies[source.first..end].
pub inline fn Batch.push(edit self, source: Source, end: ProofOnly<Int>, targets: Groups) {
  proved require @size < batch_size
  claim @size <= old @size + 1 and identical(@cleared, old @cleared)
  claim every group in 0..lanes {
    identical(
      shares_for(group, @pushed),
      shares_for(group, old @pushed)
        + if has_bit(targets, group) { [Share { source, end }] } else { [] },
    )
  }

  at = @size
  (@sources[at], @targets[at]) = (source, targets)

  // A tracer adds nothing, even at no distance, where the formula would give a NaN.
  @size = at + Int((source.mass != 0.0) & (targets != 0))
  @pushed = proof_only(@pushed + [Entry { share: Share { source, end }, targets }])
}

pub inline fn Batch.pad(edit self) {
  claim @is_padded() and identical(@pushed, old @pushed) and identical(@cleared, old @cleared)

  @targets[@size..].fill(0)
}

pub inline fn Batch.blocks(self) -> Int { @size.ceil_div(block_size) }

// Has a bit for each source of a block that pulls on any of these groups.
pub inline fn Batch.block(self, block: Int, groups: Groups) -> u64 {
  require 0 <= block < batch_size / block_size
  claim every k in 0..block_size {
    has_bit(result, k) == (@targets[block * block_size + k] & groups != 0)
  }

  bitmask_x64(k => @targets[block * block_size + k] & groups != 0)
}

pub spec fn Batch.before(self, count: Int, group: Int) -> [Source] {
  listed(group, @sources, @targets, count)
}

pub proof fn passes_over(batch: Batch, from: Int, to: Int, group: Int) {
  require 0 <= from <= to <= batch_size
  require every at in from..to { not has_bit(batch.targets[at], group) }
  claim identical(batch.before(to, group), batch.before(from, group))
}
