// Why a frame's parts can be read back.

part of framing

pub proof fn sealed_reads_back(seed: u32, is_last: Bool, first: Int, stream: [u8]) {
  require 0 <= first < index_limit

  spec frame = sealed(seed, is_last, first, stream)
  claim frame.size == 10 + stream.size and frame[0] == Int(is_last)
  claim number_in(frame, 1, 5) == first
  claim stream_in(frame) == stream
  claim passes_check(seed, frame)
}
