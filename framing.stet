// The bytes of a frame, which are a header, a bare stream and a check. Numbers are highest byte
// first.

import crc { crc32_of }
import ./dictionary { Dictionary }
import ./packing { lone_word_size, pair_size }
import ./shapes { Shape }
import ./tree { branch_count }

part proofs/framing

// One byte says whether it's the flight's last frame, and five give its first observation's index.
pub const header_size = 6
pub const check_size = 4

// A frame with no observations still has a closing word.
pub const shortest_frame = header_size + lone_word_size + check_size
pub const largest_frame = 1024

pub const index_limit = 1 << 40

// An observation's place in its flight.
pub type Index = Int where 0 <= it < index_limit

// The CRC-32 of a dictionary's signature. Every frame's check carries on from this, so a frame
// almost always fails it if the two ends have different dictionaries.
pub fn signature_check(dictionary: Dictionary) -> u32 {
  claim result == seed_of(dictionary)

  var signature = List<u8>()
  for word in 0..branch_count {
    phrase = dictionary.closing_phrase(u16(word)) else never
    for i, shape in phrase {
      invariant signature == signature_before(dictionary, word) + class_numbers(phrase[..i])

      signature.push(u8(Int(shape)))
    }

    signature.push(255)
  }

  crc.crc32(0, signature)
}

// Appends a frame. `seed` is the dictionary's signature_check.
pub fn write(seed: u32, is_last: Bool, first: Index, stream: [u8], edit out: List<u8>) {
  claim out == old out + sealed(seed, is_last, first, stream)

  start = out.size
  out.push(u8(Int(is_last)))
  out.push(u8(first / (1 << 32)))
  out.put_be32(u32(first % (1 << 32)))
  out.extend(stream)
  prove out[start..] == header(is_last, first) + stream
  out.put_be32(crc.crc32(seed, out[start..]))
}

// The parts of a packet. They may be damaged, unless it `is_intact`.
pub data Parts { is_intact: Bool, is_last: Bool, first: Index, stream: [u8] }

// Returns none if no frame has the packet's length.
pub fn split(seed: u32, packet: [u8]) -> Parts? {
  claim (result is not none) == is_readable(packet)
  claim if result is some(parts) {
    parts.is_intact == (passes_check(seed, packet) and packet[0] <= 1)
      and parts.is_last == (packet[0] == 1)
      and parts.first == number_in(packet, 1, 5)
      and parts.stream == stream_in(packet)
  }

  if packet.size < shortest_frame or packet.size > largest_frame { return none }
  end = packet.size - check_size
  stream = packet[header_size..end]
  if stream.size % pair_size == 1 { return none }

  Parts {
    is_intact: packet.load_be32(end) == crc.crc32(seed, packet[..end]) and packet[0] <= 1,
    is_last: packet[0] == 1,
    first: Int(packet[1]) * (1 << 32) + packet.load_be32(2),
    stream,
  }
}

pub spec fn seed_of(dictionary: Dictionary) -> u32 {
  opaque

  crc32_of(0, signature_before(dictionary, 682))
}

pub spec fn signature_before(dictionary: Dictionary, count: Int) -> [u8] {
  if count <= 0 or count > 682 { return [] }
  phrase = dictionary.closing_phrase(u16(count - 1)) else []
  signature_before(dictionary, count - 1) + class_numbers(phrase) + [255]
}

pub spec fn class_numbers(phrase: [Shape]) -> [u8] { phrase.map(shape => u8(Int(shape))) }

// The frame that has these parts.
pub spec fn sealed(seed: u32, is_last: Bool, first: Int, stream: [u8]) -> [u8] {
  body = header(is_last, first) + stream
  body + crc32_of(seed, body).be_bytes()
}

pub spec fn header(is_last: Bool, first: Int) -> [u8] {
  [
    u8(Int(is_last)),
    byte_of(first, 1 << 32),
    byte_of(first, 1 << 24),
    byte_of(first, 1 << 16),
    byte_of(first, 1 << 8),
    byte_of(first, 1),
  ]
}

pub spec fn byte_of(number: Int, unit: Int) -> u8 {
  require unit > 0

  u8((number / unit).floor_mod(256))
}

// Whether a frame can have this packet's length. A stream has at most four bits of padding.
pub spec fn is_readable(packet: [u8]) -> Bool {
  12 <= packet.size <= 1024 and (packet.size - 10) * 8 % 12 <= 4
}

pub spec fn stream_in(packet: [u8]) -> [u8] {
  if packet.size < 10 { [] } else { packet[6..packet.size - 4] }
}

pub spec fn passes_check(seed: u32, packet: [u8]) -> Bool {
  end = packet.size - 4
  end >= 0 and number_in(packet, end, 4) == crc32_of(seed, packet[..end])
}

// The number in `size` bytes from `at` on.
pub spec fn number_in(packet: [u8], at: Int, size: Int) -> Int {
  if size <= 0 {
    0
  } else {
    number_in(packet, at, size - 1) * 256 + (packet.get(at + size - 1) else 0)
  }
}
