// Turns words back into observations. Nothing is carried from one word to the next, so a damaged
// word can't affect another.

import ./dictionary { Dictionary, copy_width, max_phrase_size }
import ./packing { pair_size, word_at, words_in }
import ./shapes { Shape }

// Phrases are collected in a buffer until it holds this many observations.
const batch_size = 4096
const buffer_size = batch_size + max_phrase_size + copy_width

pub data Decoded { observations: List<Shape> = [], damage: List<Damage> = [] }

// A word that yielded nothing. `word_index` counts the words before it in the stream, and
// `position` is where in `observations` its phrase is missing.
pub data Damage { cause: Cause, word_index: Size, position: Size }

// An incomplete word means that the stream has a length that no encoder writes.
pub type Cause = unassigned_word | incomplete_word

Damage is Shown {
  fn text(self) -> Text {
    problem = match @cause {
      :unassigned_word => "unassigned"
      :incomplete_word => "incomplete"
    }

    "word {@word_index} is {problem}, which leaves a gap at observation {@position}"
  }
}

// Decodes a whole stream, and carries on past any damage.
pub fn decode(dictionary: Dictionary, stream: [u8]) -> Decoded {
  var decoded = Decoded {}
  decoded.add_ending(dictionary, stream, 0)
  decoded
}

// Decodes one stream as its bytes arrive. It's unique so that it can't be used once it has been
// finished.
pub unique type Decoder {
  dictionary: read Dictionary,
  words_done: Size,

  // The latest pair of words, or part of it, which may turn out to hold the closing word.
  held: [u8; pair_size],
  held_size: Size,
} where held_size <= pair_size

pub fn Decoder.new(dictionary: Dictionary) -> Decoder {
  Decoder { dictionary, words_done: 0, held: [0; pair_size], held_size: 0 }
}

// Appends what has been decoded, which lags by up to two words. Each call may have a new `decoded`.
pub fn Decoder.push(edit self, bytes: [u8], edit decoded: Decoded) {
  taken = min(pair_size - @held_size, bytes.size)
  @held[@held_size..@held_size + taken].copy_from(bytes[..taken])
  @held_size += taken
  rest = bytes[taken..]
  if rest.is_empty() { return }

  pairs = (rest.size - 1) / pair_size
  decoded.add_phrases(@dictionary, @held, 2, @words_done)
  decoded.add_phrases(@dictionary, rest, 2 * pairs, @words_done + 2)
  @words_done += 2 + 2 * pairs

  latest = rest[pairs * pair_size..]
  @held[..latest.size].copy_from(latest)
  @held_size = latest.size
}

// Appends the words that were held back, the last of which is the closing word.
pub fn Decoder.finish(take self, edit decoded: Decoded) {
  decoded.add_ending(@dictionary, @held[..@held_size], @words_done)
}

// Decodes the last bytes of a stream, which follow `words_before` words.
fn Decoded.add_ending(edit self, dictionary: Dictionary, bytes: [u8], words_before: Size) {
  count = words_in(bytes.size)
  if bytes.is_empty() or bytes.size % pair_size == 1 {
    @add_phrases(dictionary, bytes, count, words_before)
    @report(:incomplete_word, words_before + count)
    return
  }

  last = count - 1
  @add_phrases(dictionary, bytes, last, words_before)
  if dictionary.closing_phrase(word_at(bytes, last)) is some(phrase) {
    @observations.extend(phrase)
  } else {
    @report(:unassigned_word, words_before + last)
  }
}

// Decodes the first `count` words, none of which is the closing word.
fn Decoded.add_phrases(
  edit self,
  dictionary: Dictionary,
  bytes: [u8],
  count: Size,
  words_before: Size,
) {
  require count <= words_in(bytes.size)

  var buffer = [Shape.plate; buffer_size], index = 0
  while index < count {
    (next, size) = copy_phrases(dictionary, bytes, index, count, edit buffer)
    @observations.extend(buffer[..size])
    if next == index {
      @report(:unassigned_word, words_before + index)
      index += 1
    } else {
      index = next
    }
  }
}

fn Decoded.report(edit self, cause: Cause, word_index: Size) {
  @damage.push(Damage { cause, word_index, position: @observations.size })
}

// Copies the phrases of words `from` to `to` into the buffer, but stops early at an unassigned word
// or a full batch. Returns the next word's index, and how many observations it wrote.
fn copy_phrases(
  dictionary: Dictionary,
  bytes: [u8],
  from: Size,
  to: Size,
  edit buffer: [Shape; buffer_size],
) -> (Size, Size) {
  require from <= to <= words_in(bytes.size)

  claim never allocates

  var size = 0
  for index in from..to {
    if size > batch_size { return (index, size) }
    span = dictionary.phrases.get(word_at(bytes, index)) else return (index, size)

    // A copy of a fixed width needs no call. The next phrase overwrites the excess.
    for offset in 0..Int(span.size) by copy_width {
      source = span.start + offset
      target = size + offset
      buffer[target..target + copy_width].copy_from(dictionary.text[source..source + copy_width])
    }

    size += span.size
  }

  (to, size)
}
