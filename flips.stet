// How a frame's check finds one flipped bit, and the search that shows that it notices any one, two
// or three.
//
// A CRC is linear, so each flip changes the mismatch by a power of x, modulo the polynomial. No
// three of the first 8,192 powers cancel out, which the build checks by trying them.

import crc { Crc, crc32_of, shift_bits_add, shift_bits_xor, shift_bits_zero }
import ./framing { check_size, largest_frame, number_in, passes_check }

part proofs/flips

// A register's bits are reversed, so its highest is x^0.
const polynomial: u32 = 0xedb8_8320
pub const one: u32 = 0x8000_0000

pub const frame_bits = 8 * largest_frame

pub inline fn times_x(register: u32) -> u32 { (register >> 1) ^ (polynomial *% (register & 1)) }

// The power of x that a packet's mismatch is, if a flip of one of its bits would add that power.
pub fn lone_flip(seed: u32, packet: [u8]) -> Size? {
  require check_size <= packet.size <= largest_frame

  claim if result is some(n) {
    n < 8 * packet.size and mismatch(seed, packet) == power(n)
  } else {
    every n in 0..8 * packet.size { mismatch(seed, packet) != power(n) }
  }

  end = packet.size - check_size
  wanted = packet.load_be32(end) ^ crc.crc32(seed, packet[..end])
  prove packet.load_be32(end) == sent_check(packet)
  var latest = one
  for n in 0..8 * packet.size {
    invariant latest == power(n) and every k in 0..n { wanted != power(k) }

    if latest == wanted { return n }
    latest = times_x(latest)
  }

  none
}

// The bit whose flip adds the nth power, in a packet of this size. The powers run back from the
// last byte, except that the check's own bytes are in the opposite order.
pub fn bit_with(size: Size, n: Size) -> Size {
  require check_size <= size <= largest_frame, n < 8 * size

  claim result < 8 * size and exponent(size, result) == n

  byte = if n / 8 < check_size { size - check_size + n / 8 } else { size - 1 - n / 8 }
  8 * byte + n % 8
}

// The prover can't run a loop this long, so the lemmas in proofs/flips.stet require what it claims,
// and the build shows that it returns true.
const have_been_tried = powers_never_cancel()
claim have_been_tried

pub fn powers_never_cancel() -> Bool {
  claim if result { cancel_nowhere(frame_bits) }

  var seen = Set<u32>(), latest = one
  for n in 1..frame_bits {
    invariant latest == power(n - 1) and cancel_nowhere(n)
    invariant every j in 1..n { seen.has(power(j)) }

    latest = times_x(latest)
    if latest == one or seen.has(latest ^ one) { return false }
    seen.add(latest)
  }

  true
}

// Whether x^0 is neither another of the first `count` powers, nor the sum of two.
pub spec fn cancel_nowhere(count: Int) -> Bool {
  every i in 1..count {
    power(i) != one and every j in 1..i { power(i) ^ one != power(j) }
  }
}

pub spec fn power(n: Int) -> u32 { Crc.shift_bits(one, polynomial, n) }

// The power of x that a flip of this bit adds.
pub spec fn exponent(size: Int, bit: Int) -> Int {
  after = size - 1 - bit / 8
  8 * (if after < 4 { 3 - after } else { after }) + bit % 8
}

pub spec fn mismatch(seed: u32, packet: [u8]) -> u32 {
  opaque

  require packet.size >= 4

  sent_check(packet) ^ crc32_of(seed, packet[..packet.size - 4])
}

spec fn sent_check(packet: [u8]) -> u32 {
  require packet.size >= 4

  end = packet.size - 4
  joined(packet[end], packet[end + 1], packet[end + 2], packet[end + 3])
}

spec fn joined(a: u8, b: u8, c: u8, d: u8) -> u32 {
  (u32(a) << 24) | (u32(b) << 16) | (u32(c) << 8) | u32(d)
}

// Bits are counted from the highest of the first byte.
pub spec fn flipped(bytes: [u8], bits: [Size]) -> [u8] {
  claim result.size == bytes.size

  bit = bits.last() else return bytes
  before = flipped(bytes, bits[..bits.size - 1])
  byte = before.get(bit / 8) else return before
  before.with_item_at(bit / 8, byte ^ (u8(1) << (7 - bit % 8)))
}

// Whether these are one, two or three different bits of a packet.
pub spec fn are_few(bits: [Size], packet: [u8]) -> Bool {
  1 <= bits.size <= 3 and every i, bit in bits { bit < 8 * packet.size and not bits[..i].has(bit) }
}
