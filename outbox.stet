// Holds the frames that a Sender has handed over, until the caller has sent them.

import ./framing { Index }

// The frames are kept end to end, since a list for each would be an allocation for every word or
// two if they're small.
pub type Outbox { bytes: List<u8>, ends: List<Size> }

pub fn Outbox.new() -> Outbox { Outbox { bytes: [], ends: [] } }

// How many frames there are.
pub fn Outbox.size(self) -> Size { @ends.size }

// Returns a frame, counting from the oldest. Each goes in a radio packet of its own.
pub fn Outbox.frame(self, index: Size) -> [u8] {
  require index < @size()

  @bytes[if index == 0 { 0 } else { @ends[index - 1] }..@ends[index]]
}

// Removes the frames, and keeps their memory for the next ones.
pub fn Outbox.clear(edit self) {
  @bytes.clear()
  @ends.clear()
}

internal fn Outbox.add(edit self, seed: u32, is_last: Bool, first: Index, stream: [u8]) {
  framing.write(seed, is_last, first, stream, edit @bytes)
  @ends.push(@bytes.size)
}
