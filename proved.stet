// Laws that involve more than one call. This file has no "pub module" line, so the package's users
// can't import it.

import ./decoder { Reading, phrase_at, phrases_before, reports, unassigned_before }
import ./packing { bit_at, unpacked, words_in }
import ./tunstall { Dictionary, Shape }

part proofs/proved

// An undamaged stream decodes to exactly what went in, wherever it ends.
pub fn round_trip(dictionary: Dictionary, observations: [Shape]) -> Bool {
  claim result
  claim never panics
  claim terminates

  stream = tunstall.encode(dictionary, observations)
  spec body = unpacked(stream)[..unpacked(stream).size - 1]
  proof decoder.no_reports_if_assigned(Reading {}, dictionary, body, 0)
  decoded = tunstall.decode(dictionary, stream)
  decoded.observations == observations and decoded.damage.is_empty()
}

// However many other bits are flipped, a word whose own twelve arrive keeps its phrase.
pub proof fn flips_spoil_only_their_words(
  dictionary: Dictionary,
  sent: [u8],
  received: [u8],
  index: Size,
) {
  require received.size == sent.size
  require every bit in 12 * index..12 * index + 12 { bit_at(received, bit) == bit_at(sent, bit) }

  claim phrase_at(dictionary, received, index) == phrase_at(dictionary, sent, index)
}

// So `decode` returns the phrase that was sent for each word that no flip landed in. If the stream
// was sound when it was sent, only words that were hit are reported.
pub proof fn decode_keeps_intact_words(dictionary: Dictionary, sent: [u8], received: [u8]) {
  require received.size == sent.size

  spec count = words_in(sent.size)
  claim tunstall.decode(dictionary, received).observations
    == kept_before(dictionary, sent, received, count)
  claim if tunstall.decode(dictionary, sent).damage.is_empty() {
    every report in reports(tunstall.decode(dictionary, received).damage) {
      not is_intact(sent, received, report.1)
    }
  }

  intact_words_are_kept(dictionary, sent, received, count)
}

spec fn is_intact(sent: [u8], received: [u8], index: Int) -> Bool {
  every bit in 12 * index..12 * index + 12 { bit_at(received, bit) == bit_at(sent, bit) }
}

// The phrases of the first `count` words, each as it was sent unless a flip landed in it.
spec fn kept_before(dictionary: Dictionary, sent: [u8], received: [u8], count: Int) -> [Shape] {
  if count <= 0 { return [] }
  source = if is_intact(sent, received, count - 1) { sent } else { received }
  kept_before(dictionary, sent, received, count - 1)
    + (phrase_at(dictionary, source, count - 1) else [])
}
