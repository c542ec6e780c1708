// Why a repair finds the frame that was sent, and leaves two or three flips alone.

part of repair

spec fn are_assigned(dictionary: Dictionary, stream: [u8], count: Int) -> Bool {
  every i in 0..count { phrase_at(dictionary, stream, i) is not none }
}

proof fn reports_are_for_unassigned(dictionary: Dictionary, packet: [u8]) {
  spec stream = stream_in(packet)
  claim if is_readable(packet) {
    (reading_of(dictionary, packet).reports.size == 0)
      == are_assigned(dictionary, stream, words_in(stream.size))
  }

  if is_readable(packet) {
    readings.reading_is_word_by_word(dictionary, stream)
    none_are_unassigned(dictionary, stream, words_in(stream.size))
  }
}

proof fn none_are_unassigned(dictionary: Dictionary, stream: [u8], count: Int) {
  require stream.size <= 1024, count >= 0
  decreases count

  claim (readings.unassigned_before(dictionary, stream, count).size == 0)
    == are_assigned(dictionary, stream, count)

  if count > 0 { none_are_unassigned(dictionary, stream, count - 1) }
}

proof fn mending_bit_is_the_mismatch(dictionary: Dictionary, packet: [u8]) {
  require is_readable(packet)

  claim if mending_bit(dictionary, packet, 8 * packet.size) is some(bit) {
    0 <= exponent(packet.size, bit) < 8 * packet.size
      and mismatch(seed_of(dictionary), packet) == power(exponent(packet.size, bit))
  }

  if mending_bit(dictionary, packet, 8 * packet.size) is some(bit) {
    flips.one_flip_passes(seed_of(dictionary), packet, bit)
  }
}

proof fn mending_bit_is_found(dictionary: Dictionary, packet: [u8], n: Size) {
  require are_all_known(), is_readable(packet), n < 8 * packet.size
  require mismatch(seed_of(dictionary), packet) == power(n)

  claim if mending_bit(dictionary, packet, 8 * packet.size) is some(bit) {
    bit == bit_with(packet.size, n)
  }

  mending_bit_is_the_mismatch(dictionary, packet)
  if mending_bit(dictionary, packet, 8 * packet.size) is some(bit) {
    other = exponent(packet.size, bit)
    if other != n { flips.two_never_cancel(min(n, other), max(n, other)) }
  }
}

proof fn no_bit_is_missed(dictionary: Dictionary, packet: [u8], bit: Size, count: Size) {
  require bit < count, is_sound(dictionary, flipped(packet, [bit]))
  decreases count

  claim mending_bit(dictionary, packet, count) is not none

  if bit < count - 1 { no_bit_is_missed(dictionary, packet, bit, count - 1) }
}

proof fn repair_is_found(dictionary: Dictionary, packet: [u8], n: Size) {
  require is_readable(packet), not is_sound(dictionary, packet), n < 8 * packet.size
  require mismatch(seed_of(dictionary), packet) == power(n)

  spec frame = flipped(packet, [bit_with(packet.size, n)])
  claim if are_all_known() {
    if is_sound(dictionary, frame) and not has_sound_mimic(dictionary, packet, n) {
      repair_of(dictionary, packet) == some(frame)
    } else {
      repair_of(dictionary, packet) is none
    }
  }

  if are_all_known() {
    mimics_are_enough(dictionary, packet, n)
    mending_bit_is_found(dictionary, packet, n)
    if is_sound(dictionary, frame) {
      no_bit_is_missed(dictionary, packet, bit_with(packet.size, n), 8 * packet.size)
    }
  }
}

spec fn has_sound_mimic(dictionary: Dictionary, packet: [u8], n: Size) -> Bool {
  any mimic in mimics { is_sound_mimic(dictionary, packet, n, mimic) }
}

spec fn is_sound_mimic(dictionary: Dictionary, packet: [u8], n: Size, mimic: Mimic) -> Bool {
  (size, a, b, c) = (packet.size, n + mimic.low, n + mimic.middle, n + mimic.high)
  12 <= size <= 1024 and 0 <= a and c < 8 * size and is_sound(dictionary, flipped(packet, [
    bit_with(size, a),
    bit_with(size, b),
    bit_with(size, c),
  ]))
}

proof fn mimics_are_enough(dictionary: Dictionary, packet: [u8], n: Size) {
  require are_all_known(), is_readable(packet), n < 8 * packet.size
  require mismatch(seed_of(dictionary), packet) == power(n)

  claim is_three_from_sound(dictionary, packet) == has_sound_mimic(dictionary, packet, n)

  prove every a: Size {
    every b: Size {
      every c: Size {
        if is_sound_after_three(dictionary, packet, a, b, c) {
          has_sound_mimic(dictionary, packet, n)
        }
      }
    }
  } by {
    three_flips_are_a_mimic(dictionary, packet, n, a, b, c)
  }

  prove every mimic in mimics {
    if is_sound_mimic(dictionary, packet, n, mimic) { is_three_from_sound(dictionary, packet) }
  } by {
    a = bit_with(packet.size, n + mimic.low)
    b = bit_with(packet.size, n + mimic.middle)
    c = bit_with(packet.size, n + mimic.high)
    prove is_sound_after_three(dictionary, packet, a, b, c)
  }
}

// It sorts the bits by their powers first.
proof fn three_flips_are_a_mimic(
  dictionary: Dictionary,
  packet: [u8],
  n: Size,
  a: Size,
  b: Size,
  c: Size,
) {
  require are_all_known(), is_readable(packet), n < 8 * packet.size
  require mismatch(seed_of(dictionary), packet) == power(n)
  require is_sound_after_three(dictionary, packet, a, b, c)
  decreases disorder(exponent(packet.size, a), exponent(packet.size, b), exponent(packet.size, c))

  claim has_sound_mimic(dictionary, packet, n)

  three_are_few(packet, a, b, c)
  flips.exponent_names_its_bit(packet.size, a)
  flips.three_flips_commute(packet, a, b, c)
  (x, y, z) = (exponent(packet.size, a), exponent(packet.size, b), exponent(packet.size, c))
  if x > y {
    three_flips_are_a_mimic(dictionary, packet, n, b, a, c)
  } else if y > z {
    three_flips_are_a_mimic(dictionary, packet, n, a, c, b)
  } else {
    flips.three_flips_pass(seed_of(dictionary), packet, a, b, c)
    blind_spots.mimic_is_listed(n, x, y, z)
  }
}

spec fn disorder(x: Int, y: Int, z: Int) -> Int { Int(x > y) + Int(x > z) + Int(y > z) }

proof fn three_are_few(packet: [u8], a: Size, b: Size, c: Size) {
  claim are_few([a, b, c], packet)
    == (a != b and a != c and b != c and max(a, max(b, c)) < 8 * packet.size)
}

pub proof fn one_flip_is_repaired(dictionary: Dictionary, frame: [u8], bit: Size) {
  require are_all_known(), is_sound(dictionary, frame), bit < 8 * frame.size
  require frame.size <= 375 or not is_three_from_sound(dictionary, flipped(frame, [bit]))

  claim repair_of(dictionary, flipped(frame, [bit])) == some(frame)

  (packet, n) = (flipped(frame, [bit]), exponent(frame.size, bit))
  flips.few_flips_fail_the_check(seed_of(dictionary), frame, [bit])
  flips.flip_undoes_itself(frame, bit)
  flips.one_flip_passes(seed_of(dictionary), packet, bit)
  mimics_are_enough(dictionary, packet, n)
  repair_is_found(dictionary, packet, n)
}

pub proof fn more_flips_are_not_repaired(dictionary: Dictionary, frame: [u8], bits: [Size]) {
  require are_all_known(), is_sound(dictionary, frame), are_few(bits, frame), bits.size >= 2

  spec packet = flipped(frame, bits)
  claim not is_sound(dictionary, packet) and repair_of(dictionary, packet) is none

  flips.few_flips_fail_the_check(seed_of(dictionary), frame, bits)
  (a, b) = (bits[0], bits[1])
  if bits.size == 3 {
    flips.three_flips_are_undone(frame, a, b, bits[2])
    three_are_few(frame, a, b, bits[2])
    prove is_sound_after_three(dictionary, packet, bits[2], b, a)
  } else if mending_bit(dictionary, packet, 8 * packet.size) is some(c) {
    // One more flip leaves one or three, so the check still fails.
    prove bits == [a, b]
    left: [Size] = if c == a { [b] } else if c == b { [a] } else { [a, b, c] }
    flips.flips_go_one_by_one(frame, a, b, c)
    flips.flips_commute(frame, a, b)
    flips.flip_undoes_itself(flipped(frame, [a]), b)
    flips.flip_undoes_itself(flipped(frame, [b]), a)
    prove flipped(packet, [c]) == flipped(frame, left)
    flips.few_flips_fail_the_check(seed_of(dictionary), frame, left)
  }
}
