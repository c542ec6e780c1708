// Why words can be packed and read a few pairs at a time.

part of packing

pub proof fn unpacked_join(front: [u8], back: [u8]) {
  require front.size % pair_size == 0

  claim unpacked(front + back) == unpacked(front) + unpacked(back)
}

pub proof fn unpacked_split(bytes: [u8], pairs: Int) {
  require 0 <= pairs, pairs * pair_size <= bytes.size

  claim unpacked(bytes[..pairs * pair_size]) == unpacked(bytes)[..2 * pairs]
  claim unpacked(bytes[pairs * pair_size..]) == unpacked(bytes)[2 * pairs..]

  unpacked_join(bytes[..pairs * pair_size], bytes[pairs * pair_size..])
  prove bytes[..pairs * pair_size] + bytes[pairs * pair_size..] == bytes
}

proof fn slotted_join(slots: [u8], front: Int, back: Int) {
  require front >= 0, back >= 0, (front + back) * slot_size <= slots.size

  claim slotted(slots, front + back)
    == slotted(slots, front) + slotted(slots[front * slot_size..(front + back) * slot_size], back)
}

proof fn halves_are_slots(slots: [u8], pair: Int, both: u32) {
  require 0 <= pair, 4 * pair + 4 <= slots.size
  require both
    == slots[4 * pair]
      + slots[4 * pair + 1] * 0x100
      + slots[4 * pair + 2] * 0x1_0000
      + slots[4 * pair + 3] * 0x100_0000

  claim ((both & 0xfff) << 12) | ((both >> 16) & 0xfff)
    == plain_slot(slots, 2 * pair) * word_count + plain_slot(slots, 2 * pair + 1)

  prove both & 0xfff == plain_slot(slots, 2 * pair)
  prove (both >> 16) & 0xfff == plain_slot(slots, 2 * pair + 1)
}

pub proof fn pair_reads_back(bytes: [u8], pair: Int, first: Word, second: Word) {
  require 0 <= pair, 3 * pair + 3 <= bytes.size
  require bytes[3 * pair] * 65_536 + bytes[3 * pair + 1] * 256 + bytes[3 * pair + 2]
    == first * word_count + second

  claim plain_word(bytes, 2 * pair) == first and plain_word(bytes, 2 * pair + 1) == second
}

// The same words are always the same bytes.
pub proof fn packing_is_unique(bytes: [u8], other: [u8], words: [Word]) {
  require is_packed(bytes, words), is_packed(other, words)

  claim bytes == other

  prove bytes.size == other.size
  prove every i in 0..bytes.size { bytes[i] == other[i] } by {
    first = i / 3 * 2
    prove plain_word(bytes, first) == plain_word(other, first)
    prove first + 1 == words.size or plain_word(bytes, first + 1) == plain_word(other, first + 1)
    cases i % 3
  }
}
