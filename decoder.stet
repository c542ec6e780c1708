// Turns words back into observations. Nothing is carried from one word to the next, so a damaged
// word can't affect another.

import ./dictionary { Dictionary, Span, copy_width, max_phrase_size }
import ./packing { pair_size, word_at, words_in }
import ./shapes { Shape }

part proofs/decoder

// Phrases are collected in a buffer until it holds this many observations.
const batch_size = 4096
const buffer_size = batch_size + max_phrase_size + copy_width

pub data Decoded { observations: List<Shape> = [], damage: List<Damage> = [] }

// A word that yielded nothing. `word_index` counts the words before it in the stream, and
// `position` is where in `observations` its phrase is missing.
pub data Damage { cause: Cause, word_index: Int, position: Size }

// An incomplete word means that the stream has a length that no encoder writes.
pub type Cause = unassigned_word | incomplete_word

Damage is Shown {
  fn text(self) -> Text {
    problem = match @cause {
      :unassigned_word => "unassigned"
      :incomplete_word => "incomplete"
    }

    "word {@word_index} is {problem}, which leaves a gap at observation {@position}"
  }
}

// Decodes a whole stream, and carries on past any damage.
pub fn decode(dictionary: Dictionary, stream: [u8]) -> Decoded {
  claim never panics
  claim terminates

  // The observations are the words' own phrases, in order, and nothing else.
  spec count = words_in(stream.size)
  claim result.observations == phrases_before(dictionary, stream, count)

  // Each unassigned word is reported, and nothing else is, apart from an impossible length.
  claim reports(result.damage)
    == unassigned_before(dictionary, stream, count)
      + if is_complete(stream.size) { [] } else { [(Cause.incomplete_word, count)] }

  var decoded = Decoded {}
  decoded.add_ending(dictionary, stream, 0)
  decoded
}

// Whether whole words fill this many bytes, apart from at most four bits of padding.
internal spec fn is_complete(size: Int) -> Bool { size > 0 and size * 8 % 12 <= 4 }

// What a stream's word means. That depends only on its own twelve bits, and on whether it's the
// last.
internal spec fn phrase_at(dictionary: Dictionary, stream: [u8], index: Int) -> [Shape]? {
  if index < 0 or index >= words_in(stream.size) { return none }
  word = word_at(stream, index)
  is_closing = is_complete(stream.size) and index == words_in(stream.size) - 1
  if is_closing { dictionary.closing_phrase(word) } else { dictionary.phrase(word) }
}

internal spec fn phrases_before(dictionary: Dictionary, stream: [u8], count: Int) -> [Shape] {
  if count <= 0 { return [] }
  phrases_before(dictionary, stream, count - 1) + (phrase_at(dictionary, stream, count - 1) else [])
}

internal spec fn unassigned_before(
  dictionary: Dictionary,
  stream: [u8],
  count: Int,
) -> [(Cause, Int)] {
  if count <= 0 { return [] }
  earlier = unassigned_before(dictionary, stream, count - 1)
  if phrase_at(dictionary, stream, count - 1) is none {
    earlier + [(Cause.unassigned_word, count - 1)]
  } else {
    earlier
  }
}

spec fn reports(damage: [Damage]) -> [(Cause, Int)] {
  damage.map(each => (each.cause, each.word_index))
}

// Decodes one stream as its bytes arrive. It's unique so that it can't be used once it has been
// finished.
pub unique type Decoder {
  dictionary: read Dictionary,
  words_done: Size,

  // The latest pair of words, or part of it, which may turn out to hold the closing word.
  held: [u8; pair_size],
  held_size: Size,
} where held_size <= pair_size

pub fn Decoder.new(dictionary: Dictionary) -> Decoder {
  Decoder { dictionary, words_done: 0, held: [0; pair_size], held_size: 0 }
}

// Appends what has been decoded, which lags by up to two words. Each call may have a new `decoded`.
pub fn Decoder.push(edit self, bytes: [u8], edit decoded: Decoded) {
  taken = min(pair_size - @held_size, bytes.size)
  @held[@held_size..@held_size + taken].copy_from(bytes[..taken])
  @held_size += taken
  rest = bytes[taken..]
  if rest.is_empty() { return }

  pairs = (rest.size - 1) / pair_size
  words_done = Size.of(@words_done + 2 + 2 * pairs) else panic("no stream has 2^56 words")
  decoded.add_phrases(@dictionary, @held, 2, @words_done)
  decoded.add_phrases(@dictionary, rest, 2 * pairs, @words_done + 2)
  @words_done = words_done

  latest = rest[pairs * pair_size..]
  @held[..latest.size].copy_from(latest)
  @held_size = latest.size
}

// Appends the words that were held back, the last of which is the closing word.
pub fn Decoder.finish(take self, edit decoded: Decoded) {
  decoded.add_ending(@dictionary, @held[..@held_size], @words_done)
}

// Decodes the last bytes of a stream, which follow `words_before` words.
fn Decoded.add_ending(edit self, dictionary: Dictionary, bytes: [u8], words_before: Size) {
  spec total = words_in(bytes.size)
  claim @observations == old @observations + phrases_before(dictionary, bytes, total)
  claim if words_before == 0 {
    reports(@damage)
      == reports(old @damage)
        + unassigned_before(dictionary, bytes, total)
        + if is_complete(bytes.size) { [] } else { [(Cause.incomplete_word, total)] }
  }

  count = words_in(bytes.size)
  proof ordinary_until_closing(
    dictionary,
    bytes,
    if is_complete(bytes.size) { count - 1 } else { count },
  )
  if bytes.is_empty() or bytes.size % pair_size == 1 {
    @add_phrases(dictionary, bytes, count, words_before)
    @report(:incomplete_word, words_before + count)
    return
  }

  last = count - 1
  @add_phrases(dictionary, bytes, last, words_before)
  if dictionary.closing_phrase(word_at(bytes, last)) is some(phrase) {
    @observations.extend(phrase)
  } else {
    @report(:unassigned_word, words_before + last)
  }
}

// Decodes the first `count` words, none of which is the closing word.
fn Decoded.add_phrases(
  edit self,
  dictionary: Dictionary,
  bytes: [u8],
  count: Size,
  words_before: Size,
) {
  require count <= words_in(bytes.size)

  claim @observations == old @observations + ordinary_phrases(dictionary, bytes, count)
  claim reports(@damage)
    == reports(old @damage) + ordinary_gaps(dictionary, bytes, count, words_before)

  var buffer = [Shape.plate; buffer_size], index = 0
  while index < count {
    decreases count - index
    invariant reports(@damage)
      == reports(old @damage) + ordinary_gaps(dictionary, bytes, index, words_before)

    (next, size) = copy_phrases(dictionary, bytes, index, count, edit buffer)
    proof no_gaps_between(dictionary, bytes, index, next, words_before)
    @observations.extend(buffer[..size])
    if next == index {
      @report(:unassigned_word, words_before + index)
      index += 1
    } else {
      index = next
    }
  }
}

fn Decoded.report(edit self, cause: Cause, word_index: Int) {
  claim reports(@damage) == reports(old @damage) + [(cause, word_index)]
  claim @observations == old @observations

  @damage.push(Damage { cause, word_index, position: @observations.size })
}

// Copies the phrases of words `from` to `to` into the buffer, but stops early at an unassigned word
// or a full batch. Returns the next word's index, and how many observations it wrote.
fn copy_phrases(
  dictionary: Dictionary,
  bytes: [u8],
  from: Size,
  to: Size,
  edit buffer: [Shape; buffer_size],
) -> (Size, Size) {
  require from <= to <= words_in(bytes.size)

  claim never allocates
  claim from <= result.0 <= to and result.1 <= buffer_size
  claim ordinary_phrases(dictionary, bytes, result.0)
    == ordinary_phrases(dictionary, bytes, from) + buffer[..result.1]
  claim every i in from..result.0 { ordinary_phrase(dictionary, bytes, i) is not none }
  claim if result.0 == from and from < to { ordinary_phrase(dictionary, bytes, from) is none }

  var size = 0
  for index in from..to {
    if size > batch_size { return (index, size) }
    span = dictionary.phrases.get(word_at(bytes, index)) else return (index, size)
    copy_phrase(dictionary.text, span, edit buffer, size)
    size += span.size
  }

  (to, size)
}

// Copies in pieces of a fixed width, which need no call. The next phrase overwrites the excess.
inline fn copy_phrase(text: [Shape], span: Span, edit buffer: [Shape; buffer_size], at: Size) {
  proved require at <= batch_size and span.start + span.size + copy_width <= text.size

  claim buffer[..at + span.size] == (old buffer)[..at] + text[span.start..span.start + span.size]

  var done = 0
  while done < span.size {
    (source, target) = (span.start + done, at + done)
    buffer[target..target + copy_width].copy_from(text[source..source + copy_width])
    done += copy_width
  }
}
