// What a packet's mismatch says about the flips that would make it pass its check.

part of flips

pub proof fn exponent_names_its_bit(size: Size, bit: Size) {
  require 4 <= size <= 1024, bit < 8 * size

  claim 0 <= exponent(size, bit) < 8 * size and bit_with(size, exponent(size, bit)) == bit
}

pub proof fn one_flip_passes(seed: u32, packet: [u8], bit: Size) {
  require packet.size >= 4, bit < 8 * packet.size

  claim passes_check(seed, flipped(packet, [bit]))
    == (mismatch(seed, packet) == power(exponent(packet.size, bit)))

  mismatch_is_the_check(seed, flipped(packet, [bit]))
  flip_adds_power(seed, packet, [bit])
}

pub proof fn three_flips_pass(seed: u32, packet: [u8], a: Size, b: Size, c: Size) {
  require packet.size >= 4, max(a, max(b, c)) < 8 * packet.size
  require passes_check(seed, flipped(packet, [a, b, c]))

  spec x = power(exponent(packet.size, a))
  spec y = power(exponent(packet.size, b))
  spec z = power(exponent(packet.size, c))
  claim mismatch(seed, packet) == x ^ y ^ z

  mismatch_is_the_check(seed, flipped(packet, [a, b, c]))
  flip_adds_power(seed, packet, [a])
  flip_adds_power(seed, packet, [a, b])
  flip_adds_power(seed, packet, [a, b, c])
  prove mismatch(seed, packet) ^ x ^ y ^ z == 0
}

// Four powers that cancel out still do once they're divided by the lowest.
pub proof fn four_are_divided(a: Int, b: Int, c: Int, d: Int) {
  require 0 <= a < b < c < d, power(a) ^ power(b) ^ power(c) == power(d)

  claim one ^ power(b - a) ^ power(c - a) == power(d - a)

  three = one ^ power(b - a) ^ power(c - a)
  shift_bits_add(one, polynomial, b - a, a)
  shift_bits_add(one, polynomial, c - a, a)
  shift_bits_add(one, polynomial, d - a, a)
  shift_bits_xor(one, power(b - a), polynomial, a)
  shift_bits_xor(one ^ power(b - a), power(c - a), polynomial, a)
  shift_bits_xor(three, power(d - a), polynomial, a)
  if three != power(d - a) { shifting_loses_nothing(three ^ power(d - a), a) }
}

pub proof fn flips_go_one_by_one(bytes: [u8], a: Size, b: Size, c: Size) {
  claim flipped(bytes, [a, b]) == flipped(flipped(bytes, [a]), [b])
  claim flipped(bytes, [a, b, c]) == flipped(flipped(bytes, [a, b]), [c])
}

pub proof fn flip_undoes_itself(bytes: [u8], bit: Size) {
  claim flipped(flipped(bytes, [bit]), [bit]) == bytes

  masks_commute(bytes.get(bit / 8) else 0, u8(1) << (7 - bit % 8), 0)
}

pub proof fn flips_commute(bytes: [u8], a: Size, b: Size) {
  claim flipped(flipped(bytes, [a]), [b]) == flipped(flipped(bytes, [b]), [a])

  masks_commute(bytes.get(a / 8) else 0, u8(1) << (7 - a % 8), u8(1) << (7 - b % 8))
}

pub proof fn three_flips_commute(bytes: [u8], a: Size, b: Size, c: Size) {
  claim flipped(bytes, [a, b, c]) == flipped(bytes, [b, a, c])
  claim flipped(bytes, [a, b, c]) == flipped(bytes, [a, c, b])

  flips_go_one_by_one(bytes, a, b, c)
  flips_go_one_by_one(bytes, a, c, b)
  flips_commute(bytes, a, b)
  flips_commute(flipped(bytes, [a]), b, c)
}

pub proof fn three_flips_are_undone(bytes: [u8], a: Size, b: Size, c: Size) {
  claim flipped(flipped(bytes, [a, b, c]), [c, b, a]) == bytes

  flips_go_one_by_one(bytes, a, b, c)
  flips_go_one_by_one(flipped(bytes, [a, b, c]), c, b, a)
  flip_undoes_itself(flipped(bytes, [a, b]), c)
  flip_undoes_itself(flipped(bytes, [a]), b)
}

proof fn masks_commute(byte: u8, a: u8, b: u8) {
  claim byte ^ a ^ b == byte ^ b ^ a and byte ^ a ^ a == byte by bits
}
