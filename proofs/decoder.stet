// Why words can be decoded a few at a time, and the readings joined.

part of decoder

// The words of the pairs from `from` up to `to`.
spec fn pairs_in(bytes: [u8], from: Int, to: Int) -> [Word] {
  words = unpacked(bytes)
  if 0 <= from <= to and 2 * to <= words.size { words[2 * from..2 * to] } else { [] }
}

// Whether the window has these words' phrases up to `end`, and only the common shape after that.
spec fn is_stamped(dictionary: Dictionary, words: [Word], window: [Shape], end: Int) -> Bool {
  is_blank(window, end, dictionary.stamps.common)
    and all_assigned(dictionary, words)
    and window[..end] == phrases_of(dictionary, words)
}

internal proof fn readings_join(
  start: Reading,
  dictionary: Dictionary,
  front: [Word],
  back: [Word],
  first: Int,
) {
  decreases back.size

  claim start.after(dictionary, front + back, first)
    == start.after(dictionary, front, first).after(dictionary, back, first + front.size)

  if back.size > 0 {
    readings_join(start, dictionary, front, back[..back.size - 1], first)
  }
}

proof fn pairs_join(
  start: Reading,
  dictionary: Dictionary,
  bytes: [u8],
  from: Int,
  middle: Int,
  to: Int,
  words_before: Int,
) {
  require 0 <= from <= middle <= to, to * pair_size <= bytes.size

  spec (front, back) = (pairs_in(bytes, from, middle), pairs_in(bytes, middle, to))
  claim start.after(dictionary, pairs_in(bytes, from, to), words_before + 2 * from)
    == start
      .after(dictionary, front, words_before + 2 * from)
      .after(dictionary, back, words_before + 2 * middle)

  readings_join(start, dictionary, front, back, words_before + 2 * from)
}

internal proof fn no_reports_if_assigned(
  start: Reading,
  dictionary: Dictionary,
  words: [Word],
  first: Int,
) {
  require all_assigned(dictionary, words)

  claim start.after(dictionary, words, first).reports == start.reports

  if words.size > 0 {
    no_reports_if_assigned(start, dictionary, words[..words.size - 1], first)
  }
}

proof fn pair_is_spelled(dictionary: Dictionary, first: Word, second: Word) {
  spec (one, other) = (dictionary.phrase(first), dictionary.phrase(second))
  claim dictionary.stamps.phrases.get(first) == one
    and dictionary.stamps.phrases.get(second) == other
  claim phrases_of(dictionary, [first, second]) == (one else []) + (other else [])
  claim phrases_of(dictionary, [first, second]).size <= 2 * dictionary.stamps.longest
}

proof fn byte_is_shifted_in(held: u32, byte: u8) {
  claim ((held <<% 8) | u32(byte)).be_bytes() == held.be_bytes()[1..] + [byte]
}

proof fn held_pair_is_split(held: u32) {
  spec words = split_pair(held)
  claim unpacked(held.be_bytes()[1..]) == [words.0, words.1]
}

// The rest of a stream can be read once some pairs have been, if those leave at least a byte.
internal proof fn ends_after_pairs(
  start: Reading,
  dictionary: Dictionary,
  bytes: [u8],
  pairs: Int,
  first: Int,
) {
  require pairs == 0 or 0 < pairs * pair_size < bytes.size

  claim start.ended(dictionary, bytes, first)
    == start.after(dictionary, unpacked(bytes)[..2 * pairs], first)
      .ended(dictionary, bytes[pairs * pair_size..], first + 2 * pairs)

  packing.unpacked_split(bytes, pairs)
  (words, rest) = (unpacked(bytes), unpacked(bytes[pairs * pair_size..]))
  prove is_complete(bytes.size) == is_complete(bytes.size - pairs * pair_size)
  closing = Int(is_complete(bytes.size))
  readings_join(start, dictionary, words[..2 * pairs], rest[..rest.size - closing], first)
}

internal proof fn reading_is_word_by_word(dictionary: Dictionary, stream: [u8]) {
  require stream.size <= 1 << 48

  spec count = words_in(stream.size)
  spec whole = Reading {}.ended(dictionary, stream, 0)
  claim whole.observations == phrases_before(dictionary, stream, count)
  claim whole.reports
    == unassigned_before(dictionary, stream, count)
      + if is_complete(stream.size) {
        []
      } else {
        [(Cause.incomplete_word, count, whole.observations.size)]
      }

  ordinary_until_closing(dictionary, stream, count - Int(is_complete(stream.size)))
}

proof fn ordinary_until_closing(dictionary: Dictionary, stream: [u8], count: Int) {
  require stream.size <= 1 << 48,
    0 <= count <= words_in(stream.size) - Int(is_complete(stream.size))
  decreases count

  spec so_far = Reading {}.after(dictionary, unpacked(stream)[..count], 0)
  claim so_far.observations == phrases_before(dictionary, stream, count)
  claim so_far.reports == unassigned_before(dictionary, stream, count)

  if count > 0 { ordinary_until_closing(dictionary, stream, count - 1) }
}
