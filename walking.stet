// Walks the tree over some observations, and writes the words that they complete.

import masks
import ./hops { Base, Hop, Hops }
import ./packing { Word, group_size, slot_size }
import ./shapes { Shape, codes }

// Observations are searched for rare shapes in blocks, which have a bit for each in a u64.
const block_size = 64
const blocks_in_batch = 4

const prefetch_distance = 2048

// The most that one call walks.
pub const batch_size = blocks_in_batch * block_size

// Each observation completes at most one word, and one more may be left from the batch before.
pub type Count = Int where 0 <= it <= batch_size + 1
pub const slots_size = (batch_size + 1 + group_size) * slot_size

// A place in the tree, which is `run` of the common shape past a base.
pub data Place { base: Base = 0, run: u16 = 0 }

// Adds to the `start` words that are in `slots`, and returns how many there are then.
pub inline fn Place.walk(
  edit self,
  hops: Hops,
  batch: [Shape],
  edit slots: [u8; slots_size],
  start: Count,
) -> Count {
  require batch.size <= batch_size

  claim never allocates

  rares = find_rares(batch, hops.common)
  var walk = Walk { base: @base, run_start: -Int(@run), count: start }
  blocks = batch.size.ceil_div(block_size)
  for block in 0..blocks {
    walk.pass_rares(hops, batch[block * block_size..], rares[block], edit slots)
    walk.run_start -= block_size
  }

  end = batch.size - blocks * block_size
  while end - walk.run_start > hops.full_run {
    decreases end - walk.run_start

    walk.pass_full_run(hops, edit slots)
  }

  stop = hops.at(walk.base, end - walk.run_start, hops.common)
  walk.follow(stop, edit slots)
  self = Place { base: walk.base, run: stop.second() }
  walk.count
}

// A walk through a batch. `run_start` is where the run since `base` began, counting from the start
// of the current block, so it's negative if that was in an earlier one.
data Walk { base: Base, run_start: Int, count: Count } where -(1 << 17) <= run_start <= block_size

// Hops to each of the block's rare shapes in turn.
inline fn Walk.pass_rares(
  edit self,
  hops: Hops,
  block: [Shape],
  mask: u64,
  edit slots: [u8; slots_size],
) {
  claim @run_start >= min(old @run_start, 0)

  var rare = mask
  loop {
    decreases (rare, block_size - @run_start)

    spec before = (rare, @run_start)

    // Each lookup waits for the one before, so this loop sets the encoder's speed. It's a tenth
    // quicker for leaving the long runs to the loop outside.
    while rare != 0 and masks.first_set_bit(rare) - @run_start <= hops.full_run {
      invariant rare < before.0 or (rare, @run_start) == before
      decreases rare

      at = masks.first_set_bit(rare)
      rare = masks.clear_first_set_bit(rare)
      shape = block.get(at) else panic("only observations are rare")
      @follow(hops.at(@base, at - @run_start, shape), edit slots)
      @run_start = at + 1
    }

    if rare == 0 { break }
    @pass_full_run(hops, edit slots)
  }
}

// Completes one word of a run that's too long for a hop.
inline fn Walk.pass_full_run(edit self, hops: Hops, edit slots: [u8; slots_size]) {
  proved require @run_start + hops.full_run <= block_size

  claim @run_start > old @run_start

  hop = hops.at(@base, hops.full_run, hops.common)
  if hop.second() >= hops.full_run { panic("a full run completes a word") }
  @follow(hop, edit slots)
  @run_start += Int(hops.full_run) - hop.second()
}

// The end of a phrase can't be predicted, so words are always stored, and only sometimes kept.
inline fn Walk.follow(edit self, hop: Hop, edit slots: [u8; slots_size]) {
  slots.store_le32(@count * slot_size, hop.words)
  @count = Count.of(@count + hop.count()) else panic("an observation completes at most one word")
  @base = hop.next
}

pub fn Place.closing_word(self, hops: Hops) -> Word { hops.at(@base, @run, hops.common).first() }

// Returns a mask of each block's rare shapes. Those of blocks past the end mean nothing: searching
// them all is quicker than a branch that can't be predicted.
inline fn find_rares(batch: [Shape], common: Shape) -> [u64; blocks_in_batch] {
  var rares = [u64(0); blocks_in_batch]
  code = u8(Int(common))
  if batch.size < block_size {
    batch.prefetch(prefetch_distance)
    rares[0] = rares_in_short(batch, code)
    return rares
  }

  for block in 0..blocks_in_batch {
    // A last block that's short is read along with the end of the one before.
    start = block * block_size
    from = min(start, batch.size - block_size)
    batch.prefetch(start + prefetch_distance)
    row = codes<64>(batch[from..])
    rares[block] = masks.bitmask_x64(k => row[k] != code) >> ((start - from) % block_size)
  }

  rares
}

// Nothing can be read past the end, so this reads four pieces that may overlap.
inline fn rares_in_short(batch: [Shape], common: u8) -> u64 {
  require batch.size < block_size

  var found = u64(0)
  if batch.size >= 16 {
    for i in 0..4 {
      from = min(16 * i, batch.size - 16)
      row = codes<16>(batch[from..])
      found |= u64(masks.bitmask_x16(k => row[k] != common)) << from
    }
  } else {
    for at, shape in batch { found |= u64(Int(u8(Int(shape)) != common)) << at }
  }

  found
}
