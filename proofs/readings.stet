// Why words can be read a few at a time, and the readings joined.

part of readings

internal proof fn readings_join(
  start: Reading,
  dictionary: Dictionary,
  front: [Word],
  back: [Word],
  first: Int,
) {
  decreases back.size

  claim start.after(dictionary, front + back, first)
    == start.after(dictionary, front, first).after(dictionary, back, first + front.size)

  if back.size > 0 {
    readings_join(start, dictionary, front, back[..back.size - 1], first)
  }
}

internal proof fn no_reports_if_assigned(
  start: Reading,
  dictionary: Dictionary,
  words: [Word],
  first: Int,
) {
  require all_assigned(dictionary, words)

  claim start.after(dictionary, words, first).reports == start.reports

  if words.size > 0 {
    no_reports_if_assigned(start, dictionary, words[..words.size - 1], first)
  }
}

// The rest of a stream can be read once some pairs have been, if those leave at least a byte.
internal proof fn ends_after_pairs(
  start: Reading,
  dictionary: Dictionary,
  bytes: [u8],
  pairs: Int,
  first: Int,
) {
  require pairs == 0 or 0 < pairs * pair_size < bytes.size

  claim start.ended(dictionary, bytes, first)
    == start.after(dictionary, unpacked(bytes)[..2 * pairs], first)
      .ended(dictionary, bytes[pairs * pair_size..], first + 2 * pairs)

  packing.unpacked_split(bytes, pairs)
  (words, rest) = (unpacked(bytes), unpacked(bytes[pairs * pair_size..]))
  prove is_possible_length(bytes.size) == is_possible_length(bytes.size - pairs * pair_size)
  closing = Int(is_possible_length(bytes.size))
  readings_join(start, dictionary, words[..2 * pairs], rest[..rest.size - closing], first)
}

internal proof fn reading_is_word_by_word(dictionary: Dictionary, stream: [u8]) {
  require stream.size <= 1 << 48

  spec count = words_in(stream.size)
  spec whole = Reading {}.ended(dictionary, stream, 0)
  claim whole.observations == phrases_before(dictionary, stream, count)
  claim whole.reports
    == unassigned_before(dictionary, stream, count)
      + if is_possible_length(stream.size) {
        []
      } else {
        [(Cause.incomplete_word, count, whole.observations.size)]
      }

  ordinary_until_closing(dictionary, stream, count - Int(is_possible_length(stream.size)))
}

proof fn ordinary_until_closing(dictionary: Dictionary, stream: [u8], count: Int) {
  require stream.size <= 1 << 48,
    0 <= count <= words_in(stream.size) - Int(is_possible_length(stream.size))
  decreases count

  spec so_far = Reading {}.after(dictionary, unpacked(stream)[..count], 0)
  claim so_far.observations == phrases_before(dictionary, stream, count)
  claim so_far.reports == unassigned_before(dictionary, stream, count)

  if count > 0 { ordinary_until_closing(dictionary, stream, count - 1) }
}
