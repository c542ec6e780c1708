// Laws that involve more than one call. This file has no "pub module" line, so the package's users
// can't import it.

import ./decoder { phrase_at }
import ./packing { bit_at }
import ./tunstall { Dictionary, Shape }

// An undamaged stream decodes to exactly what went in, wherever it ends.
pub fn round_trip(dictionary: Dictionary, observations: [Shape]) -> Bool {
  tested claim result

  stream = tunstall.encode(dictionary, observations)
  decoded = tunstall.decode(dictionary, stream)
  decoded.observations == observations and decoded.damage.is_empty()
}

// However many other bits are flipped, a word whose own twelve arrive keeps its phrase. `decode`
// claims that its observations are these phrases, in order.
pub proof fn flips_spoil_only_their_words(
  dictionary: Dictionary,
  sent: [u8],
  received: [u8],
  index: Size,
) {
  require received.size == sent.size
  require every bit in 12 * index..12 * index + 12 { bit_at(received, bit) == bit_at(sent, bit) }

  claim phrase_at(dictionary, received, index) == phrase_at(dictionary, sent, index)
}
