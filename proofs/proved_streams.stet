// The inductions behind the laws of bare streams.

part of proved

proof fn intact_words_are_kept(dictionary: Dictionary, sent: [u8], received: [u8], count: Int) {
  require received.size == sent.size <= 1 << 48, 0 <= count <= words_in(sent.size)
  decreases count

  claim phrases_before(dictionary, received, count)
    == kept_before(dictionary, sent, received, count)
  claim if unassigned_before(dictionary, sent, count).size == 0 {
    every report in unassigned_before(dictionary, received, count) {
      not is_intact(sent, received, report.1)
    }
  }

  if count > 0 {
    intact_words_are_kept(dictionary, sent, received, count - 1)
    if is_intact(sent, received, count - 1) {
      flips_spoil_only_their_words(dictionary, sent, received, count - 1)
    }
  }
}

// What a Decoder holds and has appended once it has been given these bytes, in whatever pieces.
spec fn has_read(
  dictionary: Dictionary,
  bytes: [u8],
  words_done: Int,
  held: [u8],
  so_far: Reading,
) -> Bool {
  pairs = max(bytes.size - 1, 0) / pair_size
  words_done == 2 * pairs
    and held == bytes[pairs * pair_size..]
    and so_far == Reading {}.after(dictionary, unpacked(bytes)[..2 * pairs], 0)
}

proof fn push_reads_on(
  dictionary: Dictionary,
  bytes: [u8],
  words_done: Int,
  held: [u8],
  so_far: Reading,
  piece: [u8],
) {
  require has_read(dictionary, bytes, words_done, held, so_far)

  spec pending = held + piece
  spec ready = max(pending.size - 1, 0) / pair_size
  spec words = unpacked(pending)[..2 * ready]
  claim has_read(
    dictionary,
    bytes + piece,
    words_done + 2 * ready,
    pending[ready * pair_size..],
    so_far.after(dictionary, words, words_done),
  )

  pairs = words_done / 2
  front = bytes[..pairs * pair_size]
  packing.unpacked_split(bytes, pairs)
  packing.unpacked_join(front, pending)
  readings.readings_join(Reading {}, dictionary, unpacked(front), words, 0)
}

proof fn reading_says_all(one: Decoded, other: Decoded) {
  require one.reading() == other.reading()

  claim one == other
}
