// Why a stream can be decoded a pair of words at a time.

part of decoder

// The words of the pairs from `from` up to `to`.
spec fn pairs_in(bytes: [u8], from: Int, to: Int) -> [Word] {
  words = unpacked(bytes)
  if 0 <= from <= to and 2 * to <= words.size { words[2 * from..2 * to] } else { [] }
}

// Whether the window has these words' phrases up to `end`, and only the common shape after that.
spec fn is_stamped(dictionary: Dictionary, words: [Word], window: [Shape], end: Int) -> Bool {
  is_blank(window, end, dictionary.stamps.common)
    and all_assigned(dictionary, words)
    and window[..end] == phrases_of(dictionary, words)
}

proof fn pairs_join(
  start: Reading,
  dictionary: Dictionary,
  bytes: [u8],
  from: Int,
  middle: Int,
  to: Int,
  words_before: Int,
) {
  require 0 <= from <= middle <= to, to * pair_size <= bytes.size

  spec (front, back) = (pairs_in(bytes, from, middle), pairs_in(bytes, middle, to))
  claim start.after(dictionary, pairs_in(bytes, from, to), words_before + 2 * from)
    == start
      .after(dictionary, front, words_before + 2 * from)
      .after(dictionary, back, words_before + 2 * middle)

  readings_join(start, dictionary, front, back, words_before + 2 * from)
}

proof fn pair_is_spelled(dictionary: Dictionary, first: Word, second: Word) {
  spec (one, other) = (dictionary.phrase(first), dictionary.phrase(second))
  claim dictionary.stamps.phrases.get(first) == one
    and dictionary.stamps.phrases.get(second) == other
  claim phrases_of(dictionary, [first, second]) == (one else []) + (other else [])
  claim phrases_of(dictionary, [first, second]).size <= 2 * dictionary.stamps.longest
}

proof fn byte_is_shifted_in(held: u32, byte: u8) {
  claim ((held <<% 8) | u32(byte)).be_bytes() == held.be_bytes()[1..] + [byte]
}

proof fn held_pair_is_split(held: u32) {
  spec words = split_pair(held)
  claim unpacked(held.be_bytes()[1..]) == [words.0, words.1]
}
