// Turns words back into observations. Nothing is carried from one word to the next, so a damaged
// word can't affect another.

import ./dictionary { Dictionary, copy_width, max_phrase_size }
import ./packing { pair_size, word_at, words_in }
import ./shapes { Shape }

// Phrases are collected in a buffer until it holds this many observations.
const batch_size = 4096
const buffer_size = batch_size + max_phrase_size + copy_width

pub data Decoded { observations: List<Shape> = [], damage: List<Damage> = [] }

// A word that yielded nothing. `word_index` counts the words before it in the stream, and
// `position` is where in `observations` its phrase is missing.
pub data Damage { cause: Cause, word_index: Size, position: Size }

// An incomplete word means that the stream has a length that no encoder writes.
pub type Cause = unassigned_word | incomplete_word

Damage is Shown {
  fn text(self) -> Text {
    problem = match @cause {
      :unassigned_word => "unassigned"
      :incomplete_word => "incomplete"
    }

    "word {@word_index} is {problem}, which leaves a gap at observation {@position}"
  }
}

// Decodes a whole stream, and carries on past any damage.
pub fn decode(dictionary: Dictionary, stream: [u8]) -> Decoded {
  var decoded = Decoded {}
  count = words_in(stream.size)
  if stream.is_empty() or stream.size % pair_size == 1 {
    decoded.add_phrases(dictionary, stream, count)
    decoded.report(:incomplete_word, count)
    return decoded
  }

  last = count - 1
  decoded.add_phrases(dictionary, stream, last)
  if dictionary.closing_phrase(word_at(stream, last)) is some(phrase) {
    decoded.observations.extend(phrase)
  } else {
    decoded.report(:unassigned_word, last)
  }

  decoded
}

// Decodes the first `count` words, none of which is the closing word.
fn Decoded.add_phrases(edit self, dictionary: Dictionary, bytes: [u8], count: Size) {
  require count <= words_in(bytes.size)

  var buffer = [Shape.plate; buffer_size], index = 0
  while index < count {
    (next, size) = copy_phrases(dictionary, bytes, index, count, edit buffer)
    @observations.extend(buffer[..size])
    if next == index {
      @report(:unassigned_word, index)
      index += 1
    } else {
      index = next
    }
  }
}

fn Decoded.report(edit self, cause: Cause, word_index: Size) {
  @damage.push(Damage { cause, word_index, position: @observations.size })
}

// Copies the phrases of words `from` to `to` into the buffer, but stops early at an unassigned word
// or a full batch. Returns the next word's index, and how many observations it wrote.
fn copy_phrases(
  dictionary: Dictionary,
  bytes: [u8],
  from: Size,
  to: Size,
  edit buffer: [Shape; buffer_size],
) -> (Size, Size) {
  require from <= to <= words_in(bytes.size)

  claim never allocates

  var size = 0
  for index in from..to {
    if size > batch_size { return (index, size) }
    span = dictionary.phrases.get(word_at(bytes, index)) else return (index, size)

    // A copy of a fixed width needs no call. The next phrase overwrites the excess.
    for offset in 0..Int(span.size) by copy_width {
      source = span.start + offset
      target = size + offset
      buffer[target..target + copy_width].copy_from(dictionary.text[source..source + copy_width])
    }

    size += span.size
  }

  (to, size)
}
