// How a frame's check finds one flipped bit, and why it notices any one, two or three.
//
// A CRC is linear, so each flip changes the mismatch by a power of x, modulo the polynomial. No
// three of the first 8,192 powers cancel out, which the build checks by trying them.

import crc { Crc, crc32_of, shift_bits_add, shift_bits_xor, shift_bits_zero }
import ./framing { check_size, largest_frame, number_in, passes_check }

part proofs/flips

// The power of x that a packet's mismatch is, if a flip of one of its bits would add that power.
pub fn lone_flip(seed: u32, packet: [u8]) -> Size? {
  require check_size <= packet.size <= largest_frame

  claim if result is some(n) {
    n < 8 * packet.size and mismatch(seed, packet) == power(n)
  } else {
    every n in 0..8 * packet.size { mismatch(seed, packet) != power(n) }
  }

  end = packet.size - check_size
  wanted = packet.load_be32(end) ^ crc.crc32(seed, packet[..end])
  prove packet.load_be32(end) == sent_check(packet)
  var latest = one
  for n in 0..8 * packet.size {
    invariant latest == power(n) and every k in 0..n { wanted != power(k) }

    if latest == wanted { return n }
    latest = times_x(latest)
  }

  none
}

// The bit whose flip adds the nth power, in a packet of this size. The powers run back from the
// last byte, except that the check's own bytes are in the opposite order.
pub fn bit_with(size: Size, n: Size) -> Size {
  require check_size <= size <= largest_frame, n < 8 * size

  claim result < 8 * size and exponent(size, result) == n

  byte = if n / 8 < check_size { size - check_size + n / 8 } else { size - 1 - n / 8 }
  8 * byte + n % 8
}

// Bits are counted from the highest of the first byte.
pub spec fn flipped(bytes: [u8], bits: [Size]) -> [u8] {
  claim result.size == bytes.size

  bit = bits.last() else return bytes
  before = flipped(bytes, bits[..bits.size - 1])
  byte = before.get(bit / 8) else return before
  before.with_item_at(bit / 8, byte ^ (u8(1) << (7 - bit % 8)))
}

// Whether these are one, two or three different bits of a packet.
pub spec fn are_few(bits: [Size], packet: [u8]) -> Bool {
  1 <= bits.size <= 3 and every i, bit in bits { bit < 8 * packet.size and not bits[..i].has(bit) }
}

pub proof fn few_flips_fail_the_check(seed: u32, frame: [u8], bits: [Size]) {
  require passes_check(seed, frame), frame.size <= 1024, are_few(bits, frame)
  require cancel_nowhere(frame_bits)

  claim not passes_check(seed, flipped(frame, bits))

  mismatch_is_the_check(seed, frame)
  mismatch_is_the_check(seed, flipped(frame, bits))
  a = exponent(frame.size, bits[0])
  flip_adds_power(seed, frame, bits[..1])
  if bits.size == 1 {
    shifting_loses_nothing(one, a)
  } else {
    b = exponent(frame.size, bits[1])
    flip_adds_power(seed, frame, bits[..2])
    if bits.size == 2 {
      two_never_cancel(min(a, b), max(a, b))
    } else {
      c = exponent(frame.size, bits[2])
      flip_adds_power(seed, frame, bits)
      (low, high) = (min(a, min(b, c)), max(a, max(b, c)))
      prove mismatch(seed, flipped(frame, bits)) == power(a) ^ power(b) ^ power(c)
      middle = a + b + c - low - high
      three_never_cancel(low, middle, high)
      order_is_ignored(power(a), power(b), power(c))
    }
  }
}

// A register's bits are reversed, so its highest is x^0.
const polynomial: u32 = 0xedb8_8320
pub const one: u32 = 0x8000_0000

pub const frame_bits = 8 * largest_frame

pub spec fn power(n: Int) -> u32 { Crc.shift_bits(one, polynomial, n) }

pub inline fn times_x(register: u32) -> u32 { (register >> 1) ^ (polynomial *% (register & 1)) }

// The power of x that a flip of this bit adds.
pub spec fn exponent(size: Int, bit: Int) -> Int {
  after = size - 1 - bit / 8
  8 * (if after < 4 { 3 - after } else { after }) + bit % 8
}

spec fn sent_check(packet: [u8]) -> u32 {
  require packet.size >= 4

  end = packet.size - 4
  joined(packet[end], packet[end + 1], packet[end + 2], packet[end + 3])
}

pub spec fn mismatch(seed: u32, packet: [u8]) -> u32 {
  opaque

  require packet.size >= 4

  sent_check(packet) ^ crc32_of(seed, packet[..packet.size - 4])
}

proof fn mismatch_is_the_check(seed: u32, packet: [u8]) {
  require packet.size >= 4

  claim passes_check(seed, packet) == (mismatch(seed, packet) == 0)
}

proof fn flip_adds_power(seed: u32, packet: [u8], bits: [Size]) {
  require packet.size >= 4, bits.size > 0, bits[bits.size - 1] < 8 * packet.size

  spec bit = bits[bits.size - 1]
  spec before = flipped(packet, bits[..bits.size - 1])
  spec after = flipped(packet, bits)
  claim mismatch(seed, after) == mismatch(seed, before) ^ power(exponent(packet.size, bit))

  (at, end, mask) = (bit / 8, packet.size - 4, u8(1) << (7 - bit % 8))
  added = power(exponent(packet.size, bit))
  if at < end {
    prove after[..end] == before[..end].with_item_at(at, before[at] ^ mask)
    change_is_shifted(~seed, before[..end], at, mask, end)
    low_power_is_a_bit(24 + bit % 8)
    prove power(24 + bit % 8) == u32(mask)
    shift_bits_add(one, polynomial, 24 + bit % 8, 8 * (end - at))
    xor_is_regrouped(Crc.register_after(~seed, polynomial, before[..end], end), added, 0)
    xor_is_regrouped(sent_check(before), crc32_of(seed, before[..end]), added)

    // A flip before the check changes the CRC that the ground works out.
    prove crc32_of(seed, after[..end]) == crc32_of(seed, before[..end]) ^ added
  } else {
    // A flip in the check leaves that alone, and changes what it's compared with.
    prove after[..end] == before[..end]
    joined_is_flipped(before[end], before[end + 1], before[end + 2], before[end + 3], bit % 8)
    xor_is_regrouped(sent_check(before), added, crc32_of(seed, before[..end]))
  }
}

proof fn change_is_shifted(register: u32, data: [u8], at: Int, mask: u8, count: Int) {
  require 0 <= at < data.size, 0 <= count <= data.size
  decreases count

  spec changed = data.with_item_at(at, data[at] ^ mask)
  spec difference = if count <= at {
    u32(0)
  } else {
    Crc.shift_bits(u32(mask), polynomial, 8 * (count - at))
  }

  claim Crc.register_after(register, polynomial, changed, count)
    == Crc.register_after(register, polynomial, data, count) ^ difference

  if count > 0 {
    change_is_shifted(register, data, at, mask, count - 1)
    if count > at {
      plain = Crc.register_after(register, polynomial, data, count - 1) ^ u32(data[count - 1])
      so_far = Crc.shift_bits(u32(mask), polynomial, 8 * (count - 1 - at))
      xor_is_regrouped(
        Crc.register_after(register, polynomial, data, count - 1),
        u32(data[count - 1]),
        so_far,
      )
      shift_bits_xor(plain, so_far, polynomial, 8)
      shift_bits_add(u32(mask), polynomial, 8 * (count - 1 - at), 8)
    }
  }
}

proof fn low_power_is_a_bit(n: Int) {
  require 0 <= n < 32
  decreases n

  claim power(n) == one >> n

  if n > 0 { low_power_is_a_bit(n - 1) }
}

proof fn shifting_loses_nothing(register: u32, n: Int) {
  require register != 0, n >= 0
  decreases n

  claim Crc.shift_bits(register, polynomial, n) != 0

  if n > 0 { shifting_loses_nothing(register, n - 1) }
}

// Dividing by the lowest power leaves only the cases that the build has tried.
pub proof fn two_never_cancel(a: Int, b: Int) {
  require 0 <= a < b < frame_bits, cancel_nowhere(frame_bits)

  claim power(a) != power(b)

  shift_bits_add(one, polynomial, b - a, a)
  shift_bits_xor(one, power(b - a), polynomial, a)
  shifting_loses_nothing(one ^ power(b - a), a)
}

proof fn three_never_cancel(a: Int, b: Int, c: Int) {
  require 0 <= a < b < c < frame_bits, cancel_nowhere(frame_bits)

  claim power(a) ^ power(b) != power(c)

  shift_bits_add(one, polynomial, b - a, a)
  shift_bits_add(one, polynomial, c - a, a)
  shift_bits_xor(one, power(b - a), polynomial, a)
  shift_bits_xor(one ^ power(b - a), power(c - a), polynomial, a)
  shifting_loses_nothing(one ^ power(b - a) ^ power(c - a), a)
}

// Whether x^0 is neither another of the first `count` powers, nor the sum of two.
pub spec fn cancel_nowhere(count: Int) -> Bool {
  every i in 1..count {
    power(i) != one and every j in 1..i { power(i) ^ one != power(j) }
  }
}

// The prover can't run a loop this long, so the lemmas above require what it claims, and the
// build shows that it returns true.
const have_been_tried = powers_never_cancel()
claim have_been_tried

pub fn powers_never_cancel() -> Bool {
  claim if result { cancel_nowhere(frame_bits) }

  var seen = Set<u32>(), latest = one
  for n in 1..frame_bits {
    invariant latest == power(n - 1) and cancel_nowhere(n)
    invariant every j in 1..n { seen.has(power(j)) }

    latest = times_x(latest)
    if latest == one or seen.has(latest ^ one) { return false }
    seen.add(latest)
  }

  true
}

proof fn xor_is_regrouped(a: u32, b: u32, c: u32) {
  claim (a ^ b) ^ c == a ^ (b ^ c) and (a ^ b) ^ c == (a ^ c) ^ b and ~(a ^ b) == ~a ^ b by bits
  claim 0 ^ a == a and (a ^ b == 0) == (a == b) by bits
}

spec fn joined(a: u8, b: u8, c: u8, d: u8) -> u32 {
  (u32(a) << 24) | (u32(b) << 16) | (u32(c) << 8) | u32(d)
}

proof fn joined_is_flipped(a: u8, b: u8, c: u8, d: u8, k: Int) {
  require 0 <= k < 8

  spec mask = u8(1) << (7 - k)
  claim joined(a ^ mask, b, c, d) == joined(a, b, c, d) ^ (one >> k) by bits
  claim joined(a, b ^ mask, c, d) == joined(a, b, c, d) ^ (one >> (8 + k)) by bits
  claim joined(a, b, c ^ mask, d) == joined(a, b, c, d) ^ (one >> (16 + k)) by bits
  claim joined(a, b, c, d ^ mask) == joined(a, b, c, d) ^ (one >> (24 + k)) by bits
}

proof fn order_is_ignored(a: u32, b: u32, c: u32) {
  claim if a ^ b ^ c == 0 {
    a ^ b == c and b ^ a == c and a ^ c == b and c ^ a == b and b ^ c == a and c ^ b == a
  } by bits
}
