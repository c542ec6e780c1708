// A Tunstall coder for the classes of ice particle that a weather balloon meets.

pub module

// This covers the modules below too, so no bytes can crash a Decoder, however they arrive.
must only panic explicitly

import ./decoder
import ./dictionary as dictionaries
import ./encoder
import ./packing
import ./shapes
import ./tree

pub type Shape = shapes.Shape
pub type Frequencies = shapes.Frequencies
pub type NoFrequencies = tree.NoFrequencies
pub type Dictionary = dictionaries.Dictionary
pub type Word = packing.Word
pub type Encoder = encoder.Encoder
pub type Decoder = decoder.Decoder
pub type Decoded = decoder.Decoded
pub type Damage = decoder.Damage
pub type Cause = decoder.Cause

// Encodes a whole stream at once.
pub fn encode(dictionary: Dictionary, observations: [Shape]) -> List<u8> {
  claim never panics
  claim terminates
  claim packing.is_packed(result, encoder.words_for(dictionary, observations))
  claim result.size % 3 != 1 and encoder.spells(dictionary, packing.unpacked(result), observations)

  proof encoder.words_spell_observations(dictionary, observations)
  encoder.encode(dictionary, observations)
}

// Decodes a whole stream, and carries on past any damage. Only a few words are unassigned, so an
// empty `damage` list doesn't show that no bits were flipped.
pub fn decode(dictionary: Dictionary, stream: [u8]) -> Decoded {
  decoder.decode(dictionary, stream)
}
