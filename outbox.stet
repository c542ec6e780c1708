// Holds the frames that a Sender has handed over, until the caller has sent them.

import ./framing { Index, sealed }

// The frames are kept end to end, since a list for each would be an allocation for every word or
// two if they're small.
pub type Outbox {
  bytes: List<u8>,
  ends: List<Size>,
  internal readonly frames: ProofOnly<List<List<u8>>>,
}
  claim @frames.size == @ends.size and @bytes.size == start_of(@ends, @ends.size)
  claim every i, end in @ends {
    start_of(@ends, i) <= end <= @bytes.size and @frames[i] == @bytes[start_of(@ends, i)..end]
  }

spec fn start_of(ends: [Size], index: Int) -> Size { ends.get(index - 1) else 0 }

pub fn Outbox.new() -> Outbox {
  claim never panics
  claim result.frames.size == 0

  Outbox { bytes: [], ends: [], frames: proof_only([]) }
}

// How many frames there are.
pub fn Outbox.size(self) -> Size {
  claim never panics
  claim result == @frames.size

  @ends.size
}

// Returns a frame, counting from the oldest. Each goes in a radio packet of its own.
pub fn Outbox.frame(self, index: Size) -> [u8] {
  require index < @size()

  claim never panics
  claim result == @frames[index]

  @bytes[if index == 0 { 0 } else { @ends[index - 1] }..@ends[index]]
}

// Removes the frames, and keeps their memory for the next ones.
pub fn Outbox.clear(edit self) {
  claim never panics
  claim @frames.size == 0

  @bytes.clear()
  @ends.clear()
  @frames = proof_only([])
}

internal fn Outbox.add(edit self, seed: u32, is_last: Bool, first: Index, stream: [u8]) {
  claim @frames == old @frames + [sealed(seed, is_last, first, stream)]

  framing.write(seed, is_last, first, stream, edit @bytes)
  @ends.push(@bytes.size)
  @frames = proof_only(@frames + [sealed(seed, is_last, first, stream)])
}
