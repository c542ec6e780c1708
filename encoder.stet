// Turns observations into a stream of bytes.

import ./dictionary { Dictionary }
import ./packing { Word, pack_pair, pack_pairs, word_in }
import ./shapes { Shape }
import ./walking { Place, batch_size, slots_size }

// Encodes one stream, a few observations at a time. It's unique so that it can't be used once it
// has been finished.
pub unique type Encoder {
  dictionary: read Dictionary,
  place: Place,

  // An odd word waits in the first slot until there's another to share its last byte. The rest is
  // scratch space, which is kept here so that a push doesn't have to clear it.
  slots: [u8; slots_size],
  waiting: Size,
} where waiting <= 1

pub fn Encoder.new(dictionary: Dictionary) -> Encoder {
  Encoder { dictionary, place: Place {}, slots: [0; slots_size], waiting: 0 }
}

// Appends the bytes that are ready. The caller may send and remove them between calls.
pub fn Encoder.push(edit self, observations: [Shape], edit stream: List<u8>) {
  for batch in observations.chunks(batch_size) { @push_batch(batch, edit stream) }
}

simd fn Encoder.push_batch(edit self, batch: [Shape], edit stream: List<u8>) {
  require batch.size <= batch_size

  count = @place.walk(@dictionary.hops, batch, edit @slots, @waiting)
  pack_pairs(@slots, count, edit stream)
  @slots.store_le16(0, word_in(@slots, count / 2 * 2))
  @waiting = count % 2
}

// Ends the stream with a closing word, which names the branch where the walk stopped.
//
// Padding the last phrase and sending a length would be the usual way, but then a flipped bit in
// the length would spoil a word that it didn't land in.
pub fn Encoder.finish(take self, edit stream: List<u8>) {
  closing = @place.closing_word(@dictionary.hops)
  if @waiting == 1 {
    stream.extend(pack_pair(word_in(@slots, 0), closing))
  } else {
    stream.extend(pack_pair(closing, 0)[..2])
  }
}

// Whether these are assigned words and then a closing word, whose phrases make up the observations.
internal spec fn spells(dictionary: Dictionary, words: [Word], observations: [Shape]) -> Bool {
  last = words.last() else return false
  body = words[..words.size - 1]
  ending = dictionary.closing_phrase(last) else return false
  all_assigned(dictionary, body) and phrases_of(dictionary, body) + ending == observations
}

internal spec fn all_assigned(dictionary: Dictionary, words: [Word]) -> Bool {
  every word in words { dictionary.phrase(word) is not none }
}

internal spec fn phrases_of(dictionary: Dictionary, words: [Word]) -> [Shape] {
  last = words.last() else return []
  phrases_of(dictionary, words[..words.size - 1]) + (dictionary.phrase(last) else [])
}
