// The bytes of a frame, which are a header, a bare stream and a check. Numbers are highest byte
// first.

import crc
import ./dictionary { Dictionary }
import ./packing { pair_size }
import ./tree { branch_count }

// One byte says whether it's the flight's last frame, and five give its first observation's index.
pub const header_size = 6
pub const check_size = 4

pub const largest_frame = 1024

pub const index_limit = 1 << 40

// An observation's place in its flight.
pub type Index = Int where 0 <= it < index_limit

// The CRC-32 of a dictionary's signature. Every frame's check carries on from this, so a frame
// fails it if the two ends have different dictionaries.
pub fn signature_check(dictionary: Dictionary) -> u32 {
  var signature = List<u8>()
  for word in 0..branch_count {
    phrase = dictionary.closing_phrase(u16(word)) else never
    for shape in phrase { signature.push(u8(Int(shape))) }
    signature.push(255)
  }

  crc.crc32(0, signature)
}

// Appends a frame. `seed` is the dictionary's signature_check.
pub fn write(seed: u32, is_last: Bool, first: Index, stream: [u8], edit out: List<u8>) {
  start = out.size
  out.push(u8(Int(is_last)))
  out.push(u8(first / (1 << 32)))
  out.put_be32(u32(first % (1 << 32)))
  out.extend(stream)
  out.put_be32(crc.crc32(seed, out[start..]))
}

// The parts of a packet. They may be damaged, unless it `is_intact`.
pub data Parts { is_intact: Bool, is_last: Bool, first: Index, stream: [u8] }

// Returns none if no frame has the packet's length.
pub fn split(seed: u32, packet: [u8]) -> Parts? {
  end = packet.size - check_size
  if end <= header_size or packet.size > largest_frame { return none }
  stream = packet[header_size..end]
  if stream.size % pair_size == 1 { return none }

  Parts {
    is_intact: packet.load_be32(end) == crc.crc32(seed, packet[..end]) and packet[0] <= 1,
    is_last: packet[0] == 1,
    first: Int(packet[1]) * (1 << 32) + packet.load_be32(2),
    stream,
  }
}
