// A Tunstall coder for the classes of ice particle that a weather balloon meets.

pub module

import ./decoder
import ./dictionary
import ./encoder
import ./packing
import ./shapes
import ./tree

pub type Shape = shapes.Shape
pub type Frequencies = shapes.Frequencies
pub type NoFrequencies = tree.NoFrequencies
pub type Dictionary = dictionary.Dictionary
pub type Word = packing.Word
pub type Encoder = encoder.Encoder
pub type Decoder = decoder.Decoder
pub type Decoded = decoder.Decoded
pub type Damage = decoder.Damage
pub type Cause = decoder.Cause

// Encodes a whole stream at once.
pub fn encode(book: Dictionary, observations: [Shape]) -> List<u8> {
  claim never panics
  claim terminates
  claim result.size % 3 != 1 and encoder.spells(book, packing.unpacked(result), observations)

  var stream = List<u8>(), writer = Encoder.new(book)
  writer.push(observations, edit stream)
  writer.finish(edit stream)
  stream
}

// Decodes a whole stream, and carries on past any damage. Only a few words are unassigned, so an
// empty `damage` list doesn't show that no bits were flipped.
pub fn decode(book: Dictionary, stream: [u8]) -> Decoded { decoder.decode(book, stream) }
