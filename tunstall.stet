// A Tunstall coder for the classes of ice particle that a weather balloon meets.

pub module

// No index or sum can fail, here or in the modules below. This allows a `panic` that's written out,
// so each call that users make also claims that it never panics.
must only panic explicitly

import ./coverage
import ./damage
import ./decoder
import ./dictionary as dictionaries
import ./encoder
import ./outbox
import ./packing
import ./readings
import ./receiver
import ./sender
import ./shapes
import ./tree

pub type Shape = shapes.Shape
pub type Frequencies = shapes.Frequencies
pub type NoFrequencies = tree.NoFrequencies
pub type Dictionary = dictionaries.Dictionary
pub type Word = packing.Word
pub type Encoder = encoder.Encoder
pub type Decoder = decoder.Decoder
pub type Decoded = decoder.Decoded
pub type Damage = damage.Damage
pub type Cause = damage.Cause
pub type Sender = sender.Sender
pub type Outbox = outbox.Outbox
pub type BadFrameSize = sender.BadFrameSize
pub type FlightTooLong = sender.FlightTooLong
pub type Receiver = receiver.Receiver
pub type Reception = receiver.Reception
pub type Verdict = receiver.Verdict
pub type Trusted = receiver.Trusted
pub type Doubtful = receiver.Doubtful
pub type Gap = coverage.Gap

// Encodes a whole stream at once.
pub fn encode(dictionary: Dictionary, observations: [Shape]) -> List<u8> {
  claim never panics
  claim terminates
  claim packing.is_packed(result, encoder.words_for(dictionary, observations))
  claim result.size % 3 != 1 and encoder.spells(dictionary, packing.unpacked(result), observations)

  proof encoder.words_spell_observations(dictionary, observations)
  encoder.encode(dictionary, observations)
}

// Decodes a whole stream, and carries on past any damage. Only a few words are unassigned, so an
// empty `damage` list doesn't show that no bits were flipped.
pub fn decode(dictionary: Dictionary, stream: [u8]) -> Decoded {
  claim never panics
  claim terminates

  // The observations are the words' own phrases, in order, and nothing else.
  spec count = packing.words_in(stream.size)
  claim result.observations == readings.phrases_before(dictionary, stream, count)

  // Each unassigned word is reported, and nothing else is, apart from an impossible length.
  claim readings.reports(result.damage)
    == readings.unassigned_before(dictionary, stream, count)
      + if readings.is_possible_length(stream.size) {
        []
      } else {
        [(Cause.incomplete_word, count, result.observations.size)]
      }

  proof readings.reading_is_word_by_word(dictionary, stream)
  decoder.decode(dictionary, stream)
}
