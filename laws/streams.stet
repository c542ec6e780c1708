// The laws of bare streams, whether whole, in pieces or with flipped bits.

part of proved

// An undamaged stream decodes to exactly what went in, wherever it ends.
pub fn decode_undoes_encode(dictionary: Dictionary, observations: [Shape]) -> Bool {
  claim result
  claim never panics
  claim terminates

  stream = tunstall.encode(dictionary, observations)
  spec body = unpacked(stream)[..unpacked(stream).size - 1]
  proof readings.no_reports_if_assigned(Reading {}, dictionary, body, 0)
  decoded = tunstall.decode(dictionary, stream)
  decoded.observations == observations and decoded.damage.is_empty()
}

// However many other bits are flipped, a word whose own twelve arrive keeps its phrase.
pub proof fn flips_spoil_only_their_words(
  dictionary: Dictionary,
  sent: [u8],
  received: [u8],
  index: Size,
) {
  require received.size == sent.size
  require every bit in 12 * index..12 * index + 12 { bit_at(received, bit) == bit_at(sent, bit) }

  claim phrase_at(dictionary, received, index) == phrase_at(dictionary, sent, index)
}

// So `decode` returns the phrase that was sent for each word that no flip landed in. If the stream
// was sound when it was sent, only words that were hit are reported.
pub proof fn decode_keeps_intact_words(dictionary: Dictionary, sent: [u8], received: [u8]) {
  require received.size == sent.size

  spec count = words_in(sent.size)
  claim tunstall.decode(dictionary, received).observations
    == kept_before(dictionary, sent, received, count)
  claim if tunstall.decode(dictionary, sent).damage.is_empty() {
    every report in reports(tunstall.decode(dictionary, received).damage) {
      not is_intact(sent, received, report.1)
    }
  }

  intact_words_are_kept(dictionary, sent, received, count)
}

spec fn is_intact(sent: [u8], received: [u8], index: Int) -> Bool {
  every bit in 12 * index..12 * index + 12 { bit_at(received, bit) == bit_at(sent, bit) }
}

// The phrases of the first `count` words, each as it was sent unless a flip landed in it.
spec fn kept_before(dictionary: Dictionary, sent: [u8], received: [u8], count: Int) -> [Shape] {
  if count <= 0 { return [] }
  source = if is_intact(sent, received, count - 1) { sent } else { received }
  kept_before(dictionary, sent, received, count - 1)
    + (phrase_at(dictionary, source, count - 1) else [])
}

// A payload that pushes its observations in pieces of any sizes, and sends what's ready after each,
// sends the bytes that `encode` would.
pub fn pieces_encode_alike(
  dictionary: Dictionary,
  observations: [Shape],
  sizes: [Size],
) -> List<u8> {
  claim result == tunstall.encode(dictionary, observations)
  claim never panics

  spec start = Trail { words: [], end: 0 }
  var writer = Encoder.new(dictionary), sent = List<u8>(), done: Size = 0
  for i in 0..sizes.size + 1 {
    invariant done <= observations.size and (i <= sizes.size or done == observations.size)
    invariant identical(writer.dictionary, dictionary)
      and writer.has_sent(start, observations[..done], sent)

    piece = observations[done..].first_items(sizes.get(i) else observations.size)
    var ready = List<u8>()
    writer.push(piece, edit ready)
    proof steps.along_join(dictionary.steps, start, observations[..done], piece)
    prove observations[..done + piece.size] == observations[..done] + piece
    sent.extend(ready)
    done += piece.size
  }

  var last = List<u8>()
  writer.finish(edit last)
  proof packing.unpacked_join(sent, last)
  sent.extend(last)
  proof packing.packing_is_unique(
    sent,
    tunstall.encode(dictionary, observations),
    encoder.words_for(dictionary, observations),
  )
  sent
}

// A ground station that pushes any bytes in pieces of any sizes gets the observations and the
// reports that `decode` would give it.
pub fn pieces_decode_alike(dictionary: Dictionary, stream: [u8], sizes: [Size]) -> Decoded {
  claim result == tunstall.decode(dictionary, stream)
  claim never panics

  var reader = Decoder.new(dictionary), decoded = Decoded {}, done: Size = 0
  for i in 0..sizes.size + 1 {
    invariant done <= stream.size and (i <= sizes.size or done == stream.size)
    invariant identical(reader.dictionary, dictionary)
    invariant has_read(
      dictionary,
      stream[..done],
      reader.words_done,
      reader.held_bytes(),
      decoded.reading(),
    )

    piece = stream[done..].first_items(sizes.get(i) else stream.size)
    proof push_reads_on(
      dictionary,
      stream[..done],
      reader.words_done,
      reader.held_bytes(),
      decoded.reading(),
      piece,
    )
    prove stream[..done + piece.size] == stream[..done] + piece
    reader.push(piece, edit decoded)
    done += piece.size
  }

  proof readings.ends_after_pairs(Reading {}, dictionary, stream, reader.words_done / 2, 0)
  reader.finish(edit decoded)
  proof reading_says_all(decoded, tunstall.decode(dictionary, stream))
  decoded
}
