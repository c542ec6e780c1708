// Packs twelve-bit words into bytes, highest bit first, so that the words ABC and DEF make the
// bytes AB CD EF. After an odd number of words, the last byte is padded with four zero bits.

pub const word_count = 1 << 12

pub type Word = u16 where it < word_count

// Two words fill three bytes exactly.
pub const pair_size = 3

pub fn pack_pair(first: Word, second: Word) -> [u8; pair_size] {
  claim word_at(result, 0) == first and word_at(result, 1) == second

  [u8(first / 16), u8(first % 16 * 16 + second / 256), u8(second % 256)]
}

// Returns how many whole words there are in this many bytes.
pub fn words_in(size: Size) -> Size { size * 2 / 3 }

pub fn word_at(bytes: [u8], index: Size) -> Word {
  require index < words_in(bytes.size)

  // Word i is bits 12i to 12i + 11, whatever the other bits are.
  claim result == range_list(0, 12).sum(k => bit_at(bytes, 12 * index + k) << (11 - k))

  both = bytes.load_be16(index * 3 / 2)
  if index % 2 == 0 { both / 16 } else { both % word_count }
}

spec fn bit_at(bytes: [u8], position: Int) -> Int {
  Int((bytes.get(position / 8) else 0) >> (7 - position % 8)) % 2
}
