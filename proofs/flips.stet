// Why one, two or three flips always fail the check, and what a packet's mismatch says about the
// flips that would make it pass.

part of flips

pub proof fn few_flips_fail_the_check(seed: u32, frame: [u8], bits: [Size]) {
  require passes_check(seed, frame), frame.size <= 1024, are_few(bits, frame)
  require cancel_nowhere(frame_bits)

  claim not passes_check(seed, flipped(frame, bits))

  mismatch_is_the_check(seed, frame)
  mismatch_is_the_check(seed, flipped(frame, bits))
  a = exponent(frame.size, bits[0])
  flip_adds_power(seed, frame, bits[..1])
  if bits.size == 1 {
    shifting_loses_nothing(one, a)
  } else {
    b = exponent(frame.size, bits[1])
    flip_adds_power(seed, frame, bits[..2])
    if bits.size == 2 {
      two_never_cancel(min(a, b), max(a, b))
    } else {
      c = exponent(frame.size, bits[2])
      flip_adds_power(seed, frame, bits)
      (low, high) = (min(a, min(b, c)), max(a, max(b, c)))
      prove mismatch(seed, flipped(frame, bits)) == power(a) ^ power(b) ^ power(c)
      middle = a + b + c - low - high
      three_never_cancel(low, middle, high)
      order_is_ignored(power(a), power(b), power(c))
    }
  }
}

proof fn mismatch_is_the_check(seed: u32, packet: [u8]) {
  require packet.size >= 4

  claim passes_check(seed, packet) == (mismatch(seed, packet) == 0)
}

proof fn flip_adds_power(seed: u32, packet: [u8], bits: [Size]) {
  require packet.size >= 4, bits.size > 0, bits[bits.size - 1] < 8 * packet.size

  spec bit = bits[bits.size - 1]
  spec before = flipped(packet, bits[..bits.size - 1])
  spec after = flipped(packet, bits)
  claim mismatch(seed, after) == mismatch(seed, before) ^ power(exponent(packet.size, bit))

  (at, end, mask) = (bit / 8, packet.size - 4, u8(1) << (7 - bit % 8))
  added = power(exponent(packet.size, bit))
  if at < end {
    prove after[..end] == before[..end].with_item_at(at, before[at] ^ mask)
    change_is_shifted(~seed, before[..end], at, mask, end)
    low_power_is_a_bit(24 + bit % 8)
    prove power(24 + bit % 8) == u32(mask)
    shift_bits_add(one, polynomial, 24 + bit % 8, 8 * (end - at))
    xor_is_regrouped(Crc.register_after(~seed, polynomial, before[..end], end), added, 0)
    xor_is_regrouped(sent_check(before), crc32_of(seed, before[..end]), added)

    // A flip before the check changes the CRC that the ground works out.
    prove crc32_of(seed, after[..end]) == crc32_of(seed, before[..end]) ^ added
  } else {
    // A flip in the check leaves that alone, and changes what it's compared with.
    prove after[..end] == before[..end]
    joined_is_flipped(before[end], before[end + 1], before[end + 2], before[end + 3], bit % 8)
    xor_is_regrouped(sent_check(before), added, crc32_of(seed, before[..end]))
  }
}

proof fn change_is_shifted(register: u32, data: [u8], at: Int, mask: u8, count: Int) {
  require 0 <= at < data.size, 0 <= count <= data.size
  decreases count

  spec changed = data.with_item_at(at, data[at] ^ mask)
  spec difference = if count <= at {
    u32(0)
  } else {
    Crc.shift_bits(u32(mask), polynomial, 8 * (count - at))
  }

  claim Crc.register_after(register, polynomial, changed, count)
    == Crc.register_after(register, polynomial, data, count) ^ difference

  if count > 0 {
    change_is_shifted(register, data, at, mask, count - 1)
    if count > at {
      plain = Crc.register_after(register, polynomial, data, count - 1) ^ u32(data[count - 1])
      so_far = Crc.shift_bits(u32(mask), polynomial, 8 * (count - 1 - at))
      xor_is_regrouped(
        Crc.register_after(register, polynomial, data, count - 1),
        u32(data[count - 1]),
        so_far,
      )
      shift_bits_xor(plain, so_far, polynomial, 8)
      shift_bits_add(u32(mask), polynomial, 8 * (count - 1 - at), 8)
    }
  }
}

proof fn low_power_is_a_bit(n: Int) {
  require 0 <= n < 32
  decreases n

  claim power(n) == one >> n

  if n > 0 { low_power_is_a_bit(n - 1) }
}

proof fn shifting_loses_nothing(register: u32, n: Int) {
  require register != 0, n >= 0
  decreases n

  claim Crc.shift_bits(register, polynomial, n) != 0

  if n > 0 { shifting_loses_nothing(register, n - 1) }
}

// Dividing by the lowest power leaves only the cases that the build has tried.
pub proof fn two_never_cancel(a: Int, b: Int) {
  require 0 <= a < b < frame_bits, cancel_nowhere(frame_bits)

  claim power(a) != power(b)

  shift_bits_add(one, polynomial, b - a, a)
  shift_bits_xor(one, power(b - a), polynomial, a)
  shifting_loses_nothing(one ^ power(b - a), a)
}

proof fn three_never_cancel(a: Int, b: Int, c: Int) {
  require 0 <= a < b < c < frame_bits, cancel_nowhere(frame_bits)

  claim power(a) ^ power(b) != power(c)

  shift_bits_add(one, polynomial, b - a, a)
  shift_bits_add(one, polynomial, c - a, a)
  shift_bits_xor(one, power(b - a), polynomial, a)
  shift_bits_xor(one ^ power(b - a), power(c - a), polynomial, a)
  shifting_loses_nothing(one ^ power(b - a) ^ power(c - a), a)
}

pub proof fn exponent_names_its_bit(size: Size, bit: Size) {
  require 4 <= size <= 1024, bit < 8 * size

  claim 0 <= exponent(size, bit) < 8 * size and bit_with(size, exponent(size, bit)) == bit
}

pub proof fn one_flip_passes(seed: u32, packet: [u8], bit: Size) {
  require packet.size >= 4, bit < 8 * packet.size

  claim passes_check(seed, flipped(packet, [bit]))
    == (mismatch(seed, packet) == power(exponent(packet.size, bit)))

  mismatch_is_the_check(seed, flipped(packet, [bit]))
  flip_adds_power(seed, packet, [bit])
}

pub proof fn three_flips_pass(seed: u32, packet: [u8], a: Size, b: Size, c: Size) {
  require packet.size >= 4, max(a, max(b, c)) < 8 * packet.size
  require passes_check(seed, flipped(packet, [a, b, c]))

  spec x = power(exponent(packet.size, a))
  spec y = power(exponent(packet.size, b))
  spec z = power(exponent(packet.size, c))
  claim mismatch(seed, packet) == x ^ y ^ z

  mismatch_is_the_check(seed, flipped(packet, [a, b, c]))
  flip_adds_power(seed, packet, [a])
  flip_adds_power(seed, packet, [a, b])
  flip_adds_power(seed, packet, [a, b, c])
  prove mismatch(seed, packet) ^ x ^ y ^ z == 0
}

// Four powers that cancel out still do once they're divided by the lowest.
pub proof fn four_are_divided(a: Int, b: Int, c: Int, d: Int) {
  require 0 <= a < b < c < d, power(a) ^ power(b) ^ power(c) == power(d)

  claim one ^ power(b - a) ^ power(c - a) == power(d - a)

  three = one ^ power(b - a) ^ power(c - a)
  shift_bits_add(one, polynomial, b - a, a)
  shift_bits_add(one, polynomial, c - a, a)
  shift_bits_add(one, polynomial, d - a, a)
  shift_bits_xor(one, power(b - a), polynomial, a)
  shift_bits_xor(one ^ power(b - a), power(c - a), polynomial, a)
  shift_bits_xor(three, power(d - a), polynomial, a)
  if three != power(d - a) { shifting_loses_nothing(three ^ power(d - a), a) }
}

pub proof fn flips_go_one_by_one(bytes: [u8], a: Size, b: Size, c: Size) {
  claim flipped(bytes, [a, b]) == flipped(flipped(bytes, [a]), [b])
  claim flipped(bytes, [a, b, c]) == flipped(flipped(bytes, [a, b]), [c])
}

pub proof fn flip_undoes_itself(bytes: [u8], bit: Size) {
  claim flipped(flipped(bytes, [bit]), [bit]) == bytes

  masks_commute(bytes.get(bit / 8) else 0, u8(1) << (7 - bit % 8), 0)
}

pub proof fn flips_commute(bytes: [u8], a: Size, b: Size) {
  claim flipped(flipped(bytes, [a]), [b]) == flipped(flipped(bytes, [b]), [a])

  masks_commute(bytes.get(a / 8) else 0, u8(1) << (7 - a % 8), u8(1) << (7 - b % 8))
}

pub proof fn three_flips_commute(bytes: [u8], a: Size, b: Size, c: Size) {
  claim flipped(bytes, [a, b, c]) == flipped(bytes, [b, a, c])
  claim flipped(bytes, [a, b, c]) == flipped(bytes, [a, c, b])

  flips_go_one_by_one(bytes, a, b, c)
  flips_go_one_by_one(bytes, a, c, b)
  flips_commute(bytes, a, b)
  flips_commute(flipped(bytes, [a]), b, c)
}

pub proof fn three_flips_are_undone(bytes: [u8], a: Size, b: Size, c: Size) {
  claim flipped(flipped(bytes, [a, b, c]), [c, b, a]) == bytes

  flips_go_one_by_one(bytes, a, b, c)
  flips_go_one_by_one(flipped(bytes, [a, b, c]), c, b, a)
  flip_undoes_itself(flipped(bytes, [a, b]), c)
  flip_undoes_itself(flipped(bytes, [a]), b)
}

proof fn masks_commute(byte: u8, a: u8, b: u8) {
  claim byte ^ a ^ b == byte ^ b ^ a and byte ^ a ^ a == byte by bits
}

proof fn xor_is_regrouped(a: u32, b: u32, c: u32) {
  claim (a ^ b) ^ c == a ^ (b ^ c) and (a ^ b) ^ c == (a ^ c) ^ b and ~(a ^ b) == ~a ^ b by bits
  claim 0 ^ a == a and (a ^ b == 0) == (a == b) by bits
}

proof fn joined_is_flipped(a: u8, b: u8, c: u8, d: u8, k: Int) {
  require 0 <= k < 8

  spec mask = u8(1) << (7 - k)
  claim joined(a ^ mask, b, c, d) == joined(a, b, c, d) ^ (one >> k) by bits
  claim joined(a, b ^ mask, c, d) == joined(a, b, c, d) ^ (one >> (8 + k)) by bits
  claim joined(a, b, c ^ mask, d) == joined(a, b, c, d) ^ (one >> (16 + k)) by bits
  claim joined(a, b, c, d ^ mask) == joined(a, b, c, d) ^ (one >> (24 + k)) by bits
}

proof fn order_is_ignored(a: u32, b: u32, c: u32) {
  claim if a ^ b ^ c == 0 {
    a ^ b == c and b ^ a == c and a ^ c == b and c ^ a == b and b ^ c == a and c ^ b == a
  } by bits
}
