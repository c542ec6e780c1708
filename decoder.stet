// Turns words back into observations. Nothing is carried from one word to the next, so a damaged
// word can't affect another.

import parallel
import ./damage { Cause, Damage }
import ./dictionary { Dictionary, all_assigned, phrases_of }
import ./packing {
  Word, pair_at, pair_size, pairs_before_end, split_pair, unpacked, word_at, words_in,
}
import ./readings {
  Reading, Report, ends_after_pairs, no_reports_if_assigned, reading, readings_join, reports,
}
import ./shapes { Shape }
import ./stamps { Stamps, core_size, is_blank, window_size }

part decoder_pairs, decoder_shares, proofs/decoder, proofs/decoder_shares

pub data Decoded { observations: List<Shape> = [], damage: List<Damage> = [] }

internal spec fn Decoded.reading(self) -> Reading { reading(@observations, @damage) }

// Decodes a whole stream, and carries on past any damage.
pub fn decode(dictionary: Dictionary, stream: [u8]) -> Decoded {
  claim never panics
  claim terminates
  claim result.reading() == Reading {}.ended(dictionary, stream, 0)

  if stream.size > share_pairs * pair_size {
    return decode_on_all_cores(dictionary, stream, share_pairs)
  }

  var decoded = Decoded {}
  decode_into(dictionary, stream, edit decoded)
  decoded
}

// Decodes a whole stream on the caller's thread. It replaces what `decoded` held, and reuses its
// memory.
internal inline fn decode_into(dictionary: Dictionary, stream: [u8], edit decoded: Decoded) {
  claim decoded.reading() == Reading {}.ended(dictionary, stream, 0)

  decoded.observations.clear()
  decoded.damage.clear()
  var reader = Decoder.new(dictionary)
  reader.push(stream, edit decoded)
  proof ends_after_pairs(Reading {}, dictionary, stream, pairs_before_end(stream.size), 0)
  reader.finish(edit decoded)
}

// Decodes one stream as its bytes arrive. It's unique so that it can't be used once it has been
// finished.
pub unique type Decoder {
  internal readonly dictionary: read Dictionary,
  internal readonly words_done: Size,

  // The latest pair of words, or part of it, which may turn out to hold the closing word. Its last
  // byte is lowest.
  held: u32,
  held_size: Size,
} where held_size <= pair_size

internal spec fn Decoder.held_bytes(self) -> [u8] { @held.be_bytes()[4 - @held_size..] }

pub fn Decoder.new(dictionary: Dictionary) -> Decoder {
  claim never panics
  claim identical(result.dictionary, dictionary)
  claim result.words_done == 0 and result.held_bytes() == []

  Decoder { dictionary, words_done: 0, held: 0, held_size: 0 }
}

// Appends what has been decoded, which lags by up to two words. Each call may have a new `decoded`.
pub simd fn Decoder.push(edit self, bytes: [u8], edit decoded: Decoded) {
  claim never panics except [stream_is_too_long]
  claim terminates
  claim identical(@dictionary, old @dictionary)

  // It decodes every pair that has a byte after it, and holds the rest.
  spec pending = (old self).held_bytes() + bytes
  spec ready = max(pending.size - 1, 0) / pair_size
  claim @held_bytes() == pending[ready * pair_size..] and @words_done == old @words_done + 2 * ready
  claim decoded.reading()
    == (old decoded).reading().after(@dictionary, unpacked(pending)[..2 * ready], old @words_done)

  taken = min(pair_size - @held_size, bytes.size)
  @hold(bytes[..taken])
  rest = bytes[taken..]
  if rest.is_empty() { return }

  pairs = pairs_before_end(rest.size)
  words_done = Size.of(@words_done + 2 + 2 * pairs) else stream_is_too_long()
  spec held = @held_bytes()
  prove pending == held + rest and held.size == pair_size and ready == pairs + 1
  proof held_pair_is_split(@held)
  prove unpacked(pending)[..2 * ready] == unpacked(held) + pairs_in(rest, 0, pairs)
  proof readings_join(
    decoded.reading(),
    @dictionary,
    unpacked(held),
    pairs_in(rest, 0, pairs),
    @words_done,
  )
  spec after_held = decoded.reading().after(@dictionary, unpacked(held), @words_done)

  // The list is grown with the common shape ahead of the phrases, and what's left is cut off.
  var at = decoded.observations.size, done = 0
  make_room(@dictionary.stamps, edit decoded.observations, at, 1 + pairs)
  at = write_pair_with_room(
    @dictionary,
    split_pair(@held),
    @words_done,
    edit decoded.observations,
    at,
    edit decoded.damage,
  )
  while done < pairs {
    invariant 0 <= done <= pairs and is_blank(decoded.observations, at, @dictionary.stamps.common)
    invariant reading(decoded.observations[..at], decoded.damage)
      == after_held.after(@dictionary, pairs_in(rest, 0, done), @words_done + 2)
    decreases pairs - done

    if decoded.observations.size - at < 2 * Int(@dictionary.stamps.longest) {
      make_room(@dictionary.stamps, edit decoded.observations, at, pairs - done)
    }

    (next, end) = write_pairs_until_full(
      @dictionary,
      rest,
      done,
      @words_done + 2,
      edit decoded.observations,
      at,
      edit decoded.damage,
    )
    proof pairs_join(after_held, @dictionary, rest, 0, done, next, @words_done + 2)

    // There was room for any one pair.
    proof pair_is_spelled(@dictionary, unpacked(rest)[2 * done], unpacked(rest)[2 * done + 1])
    (done, at) = (next, end)
  }

  decoded.observations.truncate(at)
  (@words_done, @held, @held_size) = (words_done, 0, 0)
  @hold(rest[pairs * pair_size..])
}

fn stream_is_too_long() -> never { panic("no stream has 2^56 words") }

inline fn Decoder.hold(edit self, bytes: [u8]) {
  require @held_size + bytes.size <= pair_size

  claim @held_bytes() == (old self).held_bytes() + bytes
  claim identical(@dictionary, old @dictionary) and @words_done == old @words_done

  for byte in bytes {
    proof byte_is_shifted_in(@held, byte)
    @held = (@held <<% 8) | u32(byte)
  }

  @held_size += bytes.size
}

// Appends the words that were held back, the last of which is the closing word.
pub fn Decoder.finish(take self, edit decoded: Decoded) {
  claim never panics
  claim terminates
  claim decoded.reading() == (old decoded).reading().ended(@dictionary, @held_bytes(), @words_done)

  decoded.add_ending(@dictionary, @held.be_bytes()[4 - @held_size..], @words_done)
}

// Decodes the last pair of a stream, or what there is of it, which follows `words_before` words.
fn Decoded.add_ending(edit self, dictionary: Dictionary, bytes: [u8], words_before: Size) {
  require bytes.size <= pair_size

  spec before = (old self).reading()
  claim @reading() == before.ended(dictionary, bytes, words_before)

  count = words_in(bytes.size)
  if count == 0 {
    @report(:incomplete_word, words_before)
    return
  }

  for index in 0..count {
    invariant @reading()
      == if index < count {
        before.after(dictionary, unpacked(bytes)[..index], words_before)
      } else {
        before.ended(dictionary, bytes, words_before)
      }

    word = word_at(bytes, index)
    found = if index == count - 1 {
      dictionary.closing_phrase(word)
    } else {
      dictionary.phrase(word)
    }

    if found is some(phrase) {
      @observations.extend(phrase)
    } else {
      @report(:unassigned_word, words_before + index)
    }
  }
}

fn Decoded.report(edit self, cause: Cause, word_index: Int) {
  claim @reading() == (old self).reading().reporting(cause, word_index)

  @damage.push(Damage { cause, word_index, position: @observations.size })
}

// At most this much is filled ahead, so that it's still in the cache when its phrases are written.
const most_room = 1 << 14

// Leaves room after `at` for any one pair, and probably for all of them.
inline fn make_room(stamps: Stamps, edit out: List<Shape>, at: Size, pairs: Size) {
  proved require is_blank(out, at, stamps.common)

  claim is_blank(out, at, stamps.common) and out[..at] == (old out)[..at]
  claim at + 2 * stamps.longest <= out.size

  likely = min(2 * min(pairs, most_room) * stamps.typical, most_room)
  out.grow_to(at + likely + 2 * Int(stamps.longest) + core_size, stamps.common)
}
