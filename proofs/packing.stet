// Why words can be packed and read a few pairs at a time.

part of packing

pub proof fn unpacked_join(front: [u8], back: [u8]) {
  require front.size % pair_size == 0

  claim unpacked(front + back) == unpacked(front) + unpacked(back)
}

pub proof fn unpacked_split(bytes: [u8], pairs: Int) {
  require 0 <= pairs, pairs * pair_size <= bytes.size

  claim unpacked(bytes[..pairs * pair_size]) == unpacked(bytes)[..2 * pairs]
  claim unpacked(bytes[pairs * pair_size..]) == unpacked(bytes)[2 * pairs..]
}

// The same words are always the same bytes.
pub proof fn packing_is_unique(bytes: [u8], other: [u8], words: [Word]) {
  require is_packed(bytes, words), is_packed(other, words)

  claim bytes == other

  prove every i in 0..bytes.size { bytes[i] == other[i] } by {
    first = i / 3 * 2
    prove plain_word(bytes, first) == plain_word(other, first)
    prove first + 1 == words.size or plain_word(bytes, first + 1) == plain_word(other, first + 1)
  }
}
