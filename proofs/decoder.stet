// What the decoder's helpers do, which is to read every word as if it weren't the closing one.

part of decoder

spec fn ordinary_phrase(dictionary: Dictionary, bytes: [u8], index: Int) -> [Shape]? {
  if 0 <= index < words_in(bytes.size) { dictionary.phrase(word_at(bytes, index)) } else { none }
}

spec fn ordinary_phrases(dictionary: Dictionary, bytes: [u8], count: Int) -> [Shape] {
  if count <= 0 { return [] }
  ordinary_phrases(dictionary, bytes, count - 1)
    + (ordinary_phrase(dictionary, bytes, count - 1) else [])
}

spec fn ordinary_gaps(
  dictionary: Dictionary,
  bytes: [u8],
  count: Int,
  words_before: Int,
) -> [(Cause, Int)] {
  if count <= 0 { return [] }
  earlier = ordinary_gaps(dictionary, bytes, count - 1, words_before)
  if ordinary_phrase(dictionary, bytes, count - 1) is none {
    earlier + [(Cause.unassigned_word, words_before + count - 1)]
  } else {
    earlier
  }
}

proof fn no_gaps_between(
  dictionary: Dictionary,
  bytes: [u8],
  from: Int,
  to: Int,
  words_before: Int,
) {
  require 0 <= from <= to, every i in from..to { ordinary_phrase(dictionary, bytes, i) is not none }

  claim ordinary_gaps(dictionary, bytes, to, words_before)
    == ordinary_gaps(dictionary, bytes, from, words_before)

  if from < to {
    no_gaps_between(dictionary, bytes, from, to - 1, words_before)
  }
}

proof fn ordinary_until_closing(dictionary: Dictionary, stream: [u8], count: Int) {
  require count <= words_in(stream.size) - Int(is_complete(stream.size))

  claim ordinary_phrases(dictionary, stream, count) == phrases_before(dictionary, stream, count)
  claim ordinary_gaps(dictionary, stream, count, 0) == unassigned_before(dictionary, stream, count)

  if count > 0 { ordinary_until_closing(dictionary, stream, count - 1) }
}
