// Laws that involve more than one call. This file has no "pub module" line, so the package's users
// can't import it.

import ./decoder { phrase_at, phrases_before, unassigned_before }
import ./encoder { all_assigned, phrases_of }
import ./packing { bit_at, unpacked }
import ./tunstall { Dictionary, Shape }

// An undamaged stream decodes to exactly what went in, wherever it ends.
pub fn round_trip(dictionary: Dictionary, observations: [Shape]) -> Bool {
  claim result

  stream = tunstall.encode(dictionary, observations)
  proof both_read_alike(dictionary, stream, unpacked(stream).size - 1)
  decoded = tunstall.decode(dictionary, stream)
  decoded.observations == observations and decoded.damage.is_empty()
}

// However many other bits are flipped, a word whose own twelve arrive keeps its phrase. `decode`
// claims that its observations are these phrases, in order.
pub proof fn flips_spoil_only_their_words(
  dictionary: Dictionary,
  sent: [u8],
  received: [u8],
  index: Size,
) {
  require received.size == sent.size
  require every bit in 12 * index..12 * index + 12 { bit_at(received, bit) == bit_at(sent, bit) }

  claim phrase_at(dictionary, received, index) == phrase_at(dictionary, sent, index)
}

// The encoder's claims are about a list of words, and the decoder's about positions in the bytes.
proof fn both_read_alike(dictionary: Dictionary, stream: [u8], count: Int) {
  require stream.size <= 1 << 48, 0 <= count < unpacked(stream).size
  require all_assigned(dictionary, unpacked(stream)[..count])

  claim phrases_before(dictionary, stream, count)
    == phrases_of(dictionary, unpacked(stream)[..count])
  claim unassigned_before(dictionary, stream, count).size == 0

  if count > 0 { both_read_alike(dictionary, stream, count - 1) }
}
