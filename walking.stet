// Walks the tree over some observations, and writes the words that they complete.

import masks
import ./hops { Base, Hop, Hops, Layout }
import ./packing { Word, group_size, plain_slot, slot_size, slotted }
import ./shapes { Shape, codes }
import ./steps { Trail, run_of }

import ./tree

part proofs/walking

// Observations are searched for rare shapes in blocks, which have a bit for each in a u64.
const block_size = 64
const blocks_in_batch = 4

const prefetch_distance = 2048

// The most that one call walks.
pub const batch_size = blocks_in_batch * block_size

// Each observation completes at most one word, and one more may be left from the batch before.
pub type Count = Int where 0 <= it <= batch_size + 1
pub const slots_size = (batch_size + 1 + group_size) * slot_size

// A place in the tree, which is `run` of the common shape past a base.
pub data Place { base: Base = 0, run: u16 = 0 }

// The branch that a place stands for, or none if a walk can't stop there.
pub spec fn Place.branch(self, layout: Layout) -> tree.Branch? {
  rest = layout.after_run(try layout.branch_at(@base), @run)
  if @run <= layout.full_run and rest.words.size == 0 { rest.end } else { none }
}

// The words in the first `count` slots, and then this place.
pub spec fn Place.trail(self, layout: Layout, slots: [u8], count: Int) -> Trail {
  Trail { words: slotted(slots, count), end: @branch(layout) else 0 }
}

// Adds to the `start` words that are in `slots`, and returns how many there are then.
internal inline fn Place.walk(
  edit self,
  hops: Hops,
  batch: [Shape],
  edit slots: [u8; slots_size],
  start: Count,
) -> Count {
  require batch.size <= batch_size
  proved require start <= 1, @branch(hops.layout) is not none

  spec layout = hops.layout
  spec before = (old self).trail(layout, old slots, start)
  claim @branch(layout) is not none
  claim @trail(layout, slots, result) == before.along(layout.steps, batch)
  claim never allocates

  rares = find_rares(batch, hops.common)
  var walk = Walk { base: @base, run_start: -Int(@run), count: start }
  blocks = batch.size.ceil_div(block_size)
  for block in 0..blocks {
    spec done = min(block * block_size, batch.size)

    invariant walk.is_at(
      layout,
      slots,
      done - block * block_size,
      before.along(layout.steps, batch[..done]),
    )

    spec so_far = before.along(layout.steps, batch[..done])
    spec row = batch[done..min(done + block_size, batch.size)]
    proof steps.along_join(layout.steps, before, batch[..done], row)
    walk.pass_rares(hops, batch[block * block_size..], rares[block], edit slots, proof_only(so_far))
    walk.run_start -= block_size
  }

  end = batch.size - blocks * block_size
  while end - walk.run_start > hops.full_run {
    decreases end - walk.run_start

    walk.pass_full_run(
      hops,
      edit slots,
      proof_only(end),
      proof_only(before.along(layout.steps, batch)),
    )
  }

  stop = hops.at(walk.base, end - walk.run_start, hops.common)
  proof stop_keeps_trail(
    layout,
    walk,
    slots,
    end,
    before.along(layout.steps, batch),
    end - walk.run_start,
    stop,
  )
  walk.follow(stop, edit slots)
  self = Place { base: walk.base, run: stop.second() }
  walk.count
}

// A walk through a batch. `run_start` is where the run since `base` began, counting from the start
// of the current block, so it's negative if that was in an earlier one.
data Walk { base: Base, run_start: Int, count: Count } where -(1 << 17) <= run_start <= block_size

// Hops to each of the block's rare shapes in turn.
inline fn Walk.pass_rares(
  edit self,
  hops: Hops,
  block: [Shape],
  mask: u64,
  edit slots: [u8; slots_size],
  so_far: ProofOnly<Trail>,
) {
  spec layout = hops.layout
  spec size = min(block.size, block_size)
  proved require marks_rares(mask, block, hops.common, 0)
  proved require @is_at(layout, slots, 0, so_far), so_far.words.size + size <= batch_size + 1

  claim @run_start >= min(old @run_start, 0)
  claim @is_at(layout, slots, size, so_far.along(layout.steps, block[..size]))

  var rare = mask
  proof reaches_next_rare(layout, self, slots, so_far, block, rare, 0)
  loop {
    invariant @is_at_next_rare(layout, slots, so_far, block, rare)
    decreases (rare, block_size - @run_start)

    // Each lookup waits for the one before, so this loop sets the encoder's speed. It's a tenth
    // quicker for leaving the long runs to the loop outside.
    while rare != 0 and masks.first_set_bit(rare) - @run_start <= hops.full_run {
      invariant @is_at_next_rare(layout, slots, so_far, block, rare)
      decreases rare

      at = masks.first_set_bit(rare)
      rare = masks.clear_first_set_bit(rare)
      hop = hops.at(@base, at - @run_start, block[at])
      proof hop_passes_rare(layout, self, slots, so_far, block, at, hop)
      @follow(hop, edit slots)
      @run_start = at + 1
      proof reaches_next_rare(layout, self, slots, so_far, block, rare, at + 1)
    }

    if rare == 0 { break }
    spec next = masks.first_set_bit(rare)
    @pass_full_run(
      hops,
      edit slots,
      proof_only(next),
      proof_only(so_far.along(layout.steps, block[..next])),
    )
  }
}

// Completes one word of a run that's too long for a hop.
inline fn Walk.pass_full_run(
  edit self,
  hops: Hops,
  edit slots: [u8; slots_size],
  end: ProofOnly<Int>,
  goal: ProofOnly<Trail>,
) {
  proved require @run_start + hops.full_run <= end <= block_size
  proved require @is_at(hops.layout, slots, end, goal), goal.words.size <= batch_size + 1

  claim @run_start > old @run_start and @is_at(hops.layout, slots, end, goal)

  hop = hops.at(@base, hops.full_run, hops.common)
  proof stop_keeps_trail(hops.layout, self, slots, end, goal, hops.full_run, hop)
  @follow(hop, edit slots)
  @run_start += Int(hops.full_run) - hop.second()
}

// The end of a phrase can't be predicted, so words are always stored, and only sometimes kept.
inline fn Walk.follow(edit self, hop: Hop, edit slots: [u8; slots_size]) {
  proved require hop.count() <= 2, @count + hop.count() <= batch_size + 1

  claim slotted(slots, @count) == slotted(old slots, old @count) + hop.completed()
  claim @base == hop.next and @run_start == old @run_start

  slots.store_le32(@count * slot_size, hop.words)
  @count += hop.count()
  @base = hop.next
}

internal fn Place.closing_word(self, hops: Hops) -> Word {
  proved require @branch(hops.layout) is not none

  claim @branch(hops.layout) is some(branch) and result == branch

  stop = hops.at(@base, @run, hops.common)
  proof steps.runs_join(
    hops.layout.steps,
    hops.layout.branch_at(@base) else 0,
    hops.common,
    @run - stop.second(),
    stop.second(),
  )
  stop.first()
}

// Returns a mask of each block's rare shapes. Those of blocks past the end mean nothing: searching
// them all is quicker than a branch that can't be predicted.
inline fn find_rares(batch: [Shape], common: Shape) -> [u64; blocks_in_batch] {
  claim every block in 0..blocks_in_batch {
    block * block_size >= batch.size
      or marks_rares(result[block], batch[block * block_size..], common, 0)
  }

  var rares = [u64(0); blocks_in_batch]
  code = u8(Int(common))
  if batch.size < block_size {
    batch.prefetch(prefetch_distance)
    rares[0] = rares_in_short(batch, code)
    return rares
  }

  for block in 0..blocks_in_batch {
    // A last block that's short is read along with the end of the one before.
    start = block * block_size
    from = min(start, batch.size - block_size)
    batch.prefetch(start + prefetch_distance)
    row = codes<64>(batch[from..])
    rares[block] = masks.bitmask_x64(k => row[k] != code) >> ((start - from) % block_size)
  }

  rares
}

// Nothing can be read past the end, so this reads four pieces that may overlap.
inline fn rares_in_short(batch: [Shape], common: u8) -> u64 {
  require batch.size < block_size

  claim every k in 0..64 {
    has_bit(result, k) == (k < batch.size and Int(batch[k]) != common)
  }

  var found = u64(0)
  if batch.size >= 16 {
    for i in 0..4 {
      invariant every k in 0..64 {
        has_bit(found, k) == (k < min(16 * i, batch.size) and Int(batch[k]) != common)
      }

      from = min(16 * i, batch.size - 16)
      row = codes<16>(batch[from..])
      found |= u64(masks.bitmask_x16(k => row[k] != common)) << from
    }
  } else {
    for at, shape in batch { found |= u64(Int(u8(Int(shape)) != common)) << at }
  }

  found
}
