// Turns words back into observations. Nothing is carried from one word to the next, so a damaged
// word can't affect another.

import parallel
import ./damage { Cause, Damage }
import ./dictionary { Dictionary, all_assigned, phrases_of }
import ./packing {
  Word, pair_at, pair_size, pairs_before_end, split_pair, unpacked, word_at, words_in,
}
import ./readings {
  Reading, Report, ends_after_pairs, no_reports_if_assigned, reading, readings_join, reports,
}
import ./shapes { Shape }
import ./stamps { Stamps, core_size, is_blank, window_size }

part proofs/decoder, proofs/decoder_shares

pub data Decoded { observations: List<Shape> = [], damage: List<Damage> = [] }

internal spec fn Decoded.reading(self) -> Reading { reading(@observations, @damage) }

// Decodes a whole stream, and carries on past any damage.
pub fn decode(dictionary: Dictionary, stream: [u8]) -> Decoded {
  claim never panics
  claim terminates
  claim result.reading() == Reading {}.ended(dictionary, stream, 0)

  if stream.size > share_pairs * pair_size {
    return decode_on_all_cores(dictionary, stream, share_pairs)
  }

  var decoded = Decoded {}
  decode_into(dictionary, stream, edit decoded)
  decoded
}

// Decodes a whole stream on the caller's thread. It replaces what `decoded` held, and reuses its
// memory.
internal inline fn decode_into(dictionary: Dictionary, stream: [u8], edit decoded: Decoded) {
  claim decoded.reading() == Reading {}.ended(dictionary, stream, 0)

  decoded.observations.clear()
  decoded.damage.clear()
  var reader = Decoder.new(dictionary)
  reader.push(stream, edit decoded)
  proof ends_after_pairs(Reading {}, dictionary, stream, pairs_before_end(stream.size), 0)
  reader.finish(edit decoded)
}

// How many pairs of words a core decodes at a time.
const share_pairs = 1 << 13

// Its bytes include the next share's first, since a pair is read as four bytes.
data Share { words_before: Size, bytes: [u8] } where bytes.size <= 1 << 32

// Adds up the size of each share's phrases first, so that they can all be written in place.
fn decode_on_all_cores(dictionary: Dictionary, stream: [u8], share_size: u16) -> Decoded {
  require share_size > 0

  claim result.reading() == Reading {}.ended(dictionary, stream, 0)

  pairs = pairs_before_end(stream.size)
  shares = cut_shares(stream, share_size)
  bounds = measure_shares(dictionary, shares)
  total = bounds[shares.size]

  // A list of plates is all zeros, so it's made without touching its memory. The spare room is for
  // the ending.
  var observations = List.filled(total + 2 * Int(dictionary.stamps.longest), Shape.plate)
  observations.truncate(total)
  gaps = decode_shares(dictionary, shares, bounds, edit observations)

  var damage = List<Damage>()
  for i, share_gaps in gaps {
    spec done = min(i * share_size, pairs)

    invariant reading(observations[..bounds[i]], damage)
      == Reading {}.after(dictionary, pairs_in(stream, 0, done), 0)

    spec so_far = reading(observations[..bounds[i]], damage)
    spec own = reading(observations[bounds[i]..bounds[i + 1]], share_gaps)
    prove shares[i].is_cut_from(stream, share_size, i) and own == shares[i].reading(dictionary)
    proof share_carries_on(dictionary, stream, share_size, i, shares[i])
    prove observations[..bounds[i + 1]] == so_far.observations + own.observations
    prove every k, gap in share_gaps {
      gap.position == own.reports[k].2 and gap.position <= bounds[i + 1] - bounds[i]
    }

    add_gaps(edit damage, share_gaps, bounds[i])
  }

  prove shares.size * share_size >= pairs
  var decoded = Decoded { observations, damage }
  proof ends_after_pairs(Reading {}, dictionary, stream, pairs, 0)
  decoded.add_ending(dictionary, stream[pairs * pair_size..], 2 * pairs)
  decoded
}

// Shares out all the pairs but the last.
fn cut_shares(stream: [u8], share_size: u16) -> List<Share> {
  require share_size > 0

  claim result.size == pairs_before_end(stream.size).ceil_div(share_size)
  claim every i, share in result { share.is_cut_from(stream, share_size, i) }

  List.filled_by(pairs_before_end(stream.size).ceil_div(share_size), i => {
    first = i * share_size
    Share {
      words_before: 2 * first,
      bytes: stream[first * pair_size..].first_items(Int(share_size) * pair_size + 1),
    }
  })
}

// Returns where each share's phrases start, and then where the last one's end.
fn measure_shares(dictionary: Dictionary, shares: [Share]) -> List<Int> {
  claim are_bounds(dictionary, shares, result)

  var bounds: List<Int> = [0], total: Size = 0
  sizes = parallel.map(shares, share => phrases_size(dictionary, share))
  for i, size in sizes {
    invariant are_bounds(dictionary, shares[..i], bounds) and bounds[i] == total

    total = Size.of(total + size) else out_of_memory()
    bounds.push(total)
  }

  bounds
}

simd fn phrases_size(dictionary: Dictionary, share: Share) -> Size {
  claim never allocates
  claim result == phrases_of(dictionary, share.words()).size

  var size = 0
  for pair in 0..pairs_before_end(share.bytes.size) {
    invariant size == phrases_of(dictionary, pairs_in(share.bytes, 0, pair)).size
      and size <= pair << 17

    (first, second) = pair_at(share.bytes, pair)
    size += Int(dictionary.stamps.size_of(first)) + dictionary.stamps.size_of(second)
  }

  size
}

// Returns each share's damage, with positions from the start of that share's phrases.
fn decode_shares(
  dictionary: Dictionary,
  shares: [Share],
  bounds: [Int],
  edit observations: [Shape],
) -> List<List<Damage>> {
  proved require are_bounds(dictionary, shares, bounds), bounds[shares.size] == observations.size
  proved require is_blank(observations, 0, :plate)

  claim result.size == shares.size
  claim every i, share in shares {
    observations[bounds[i]..bounds[i + 1]] == share.reading(dictionary).observations
  }

  claim every i, share in shares { reports(result[i]) == share.reading(dictionary).reports }

  parallel.map_parts(edit observations, bounds, (i, edit out) => {
    invariant every j in 0..i {
      observations[bounds[j]..bounds[j + 1]] == shares[j].reading(dictionary).observations
    }

    decode_share(dictionary, shares[i], edit out)
  })
}

simd fn decode_share(dictionary: Dictionary, share: Share, edit out: [Shape]) -> List<Damage> {
  proved require out.size == phrases_of(dictionary, share.words()).size, is_blank(out, 0, :plate)

  claim out == share.reading(dictionary).observations
  claim reports(result) == share.reading(dictionary).reports

  if dictionary.stamps.common != :plate { out.fill(dictionary.stamps.common) }
  var damage = List<Damage>()
  (_done, _) = write_pairs(dictionary, share.bytes, 0, share.words_before, edit out, 0, edit damage)
  proof next_pair_fits(dictionary, share.bytes, _done, pairs_before_end(share.bytes.size))

  // It only stops early for lack of room, and `out` was measured for all of the share's phrases.
  prove _done == pairs_before_end(share.bytes.size)
  damage
}

// Appends the gaps of a share whose phrases start at `start`.
fn add_gaps(edit damage: List<Damage>, gaps: [Damage], start: Size) {
  proved require every gap in gaps { start + gap.position <= 1 << 56 }

  claim reports(damage) == reports(old damage) + moved(reports(gaps), start)

  for gap in gaps {
    damage.push(Damage { ..gap, position: start + gap.position })
  }
}

// Decodes one stream as its bytes arrive. It's unique so that it can't be used once it has been
// finished.
pub unique type Decoder {
  internal readonly dictionary: read Dictionary,
  internal readonly words_done: Size,

  // The latest pair of words, or part of it, which may turn out to hold the closing word. Its last
  // byte is lowest.
  held: u32,
  held_size: Size,
} where held_size <= pair_size

internal spec fn Decoder.held_bytes(self) -> [u8] { @held.be_bytes()[4 - @held_size..] }

pub fn Decoder.new(dictionary: Dictionary) -> Decoder {
  claim never panics
  claim identical(result.dictionary, dictionary)
  claim result.words_done == 0 and result.held_bytes() == []

  Decoder { dictionary, words_done: 0, held: 0, held_size: 0 }
}

// Appends what has been decoded, which lags by up to two words. Each call may have a new `decoded`.
pub simd fn Decoder.push(edit self, bytes: [u8], edit decoded: Decoded) {
  claim never panics except [stream_is_too_long]
  claim terminates
  claim identical(@dictionary, old @dictionary)

  // It decodes every pair that has a byte after it, and holds the rest.
  spec pending = (old self).held_bytes() + bytes
  spec ready = max(pending.size - 1, 0) / pair_size
  claim @held_bytes() == pending[ready * pair_size..] and @words_done == old @words_done + 2 * ready
  claim decoded.reading()
    == (old decoded).reading().after(@dictionary, unpacked(pending)[..2 * ready], old @words_done)

  taken = min(pair_size - @held_size, bytes.size)
  @hold(bytes[..taken])
  rest = bytes[taken..]
  if rest.is_empty() { return }

  pairs = pairs_before_end(rest.size)
  words_done = Size.of(@words_done + 2 + 2 * pairs) else stream_is_too_long()
  spec held = @held_bytes()
  prove pending == held + rest and held.size == pair_size and ready == pairs + 1
  proof held_pair_is_split(@held)
  prove unpacked(pending)[..2 * ready] == unpacked(held) + pairs_in(rest, 0, pairs)
  proof readings_join(
    decoded.reading(),
    @dictionary,
    unpacked(held),
    pairs_in(rest, 0, pairs),
    @words_done,
  )
  spec after_held = decoded.reading().after(@dictionary, unpacked(held), @words_done)

  // The list is grown with the common shape ahead of the phrases, and what's left is cut off.
  var at = decoded.observations.size, done = 0
  make_room(@dictionary.stamps, edit decoded.observations, at, 1 + pairs)
  at = write_pair(
    @dictionary,
    split_pair(@held),
    @words_done,
    edit decoded.observations,
    at,
    edit decoded.damage,
  )
  while done < pairs {
    invariant 0 <= done <= pairs and is_blank(decoded.observations, at, @dictionary.stamps.common)
    invariant reading(decoded.observations[..at], decoded.damage)
      == after_held.after(@dictionary, pairs_in(rest, 0, done), @words_done + 2)
    decreases pairs - done

    if decoded.observations.size - at < 2 * Int(@dictionary.stamps.longest) {
      make_room(@dictionary.stamps, edit decoded.observations, at, pairs - done)
    }

    (next, end) = write_pairs(
      @dictionary,
      rest,
      done,
      @words_done + 2,
      edit decoded.observations,
      at,
      edit decoded.damage,
    )
    proof pairs_join(after_held, @dictionary, rest, 0, done, next, @words_done + 2)

    // There was room for any one pair.
    proof pair_is_spelled(@dictionary, unpacked(rest)[2 * done], unpacked(rest)[2 * done + 1])
    (done, at) = (next, end)
  }

  decoded.observations.truncate(at)
  (@words_done, @held, @held_size) = (words_done, 0, 0)
  @hold(rest[pairs * pair_size..])
}

fn stream_is_too_long() -> never { panic("no stream has 2^56 words") }

inline fn Decoder.hold(edit self, bytes: [u8]) {
  require @held_size + bytes.size <= pair_size

  claim @held_bytes() == (old self).held_bytes() + bytes
  claim identical(@dictionary, old @dictionary) and @words_done == old @words_done

  for byte in bytes {
    proof byte_is_shifted_in(@held, byte)
    @held = (@held <<% 8) | u32(byte)
  }

  @held_size += bytes.size
}

// Appends the words that were held back, the last of which is the closing word.
pub fn Decoder.finish(take self, edit decoded: Decoded) {
  claim never panics
  claim terminates
  claim decoded.reading() == (old decoded).reading().ended(@dictionary, @held_bytes(), @words_done)

  decoded.add_ending(@dictionary, @held.be_bytes()[4 - @held_size..], @words_done)
}

// Decodes the last pair of a stream, or what there is of it, which follows `words_before` words.
fn Decoded.add_ending(edit self, dictionary: Dictionary, bytes: [u8], words_before: Size) {
  require bytes.size <= pair_size

  spec before = (old self).reading()
  claim @reading() == before.ended(dictionary, bytes, words_before)

  count = words_in(bytes.size)
  if count == 0 {
    @report(:incomplete_word, words_before)
    return
  }

  for index in 0..count {
    invariant @reading()
      == if index < count {
        before.after(dictionary, unpacked(bytes)[..index], words_before)
      } else {
        before.ended(dictionary, bytes, words_before)
      }

    word = word_at(bytes, index)
    found = if index == count - 1 {
      dictionary.closing_phrase(word)
    } else {
      dictionary.phrase(word)
    }

    if found is some(phrase) {
      @observations.extend(phrase)
    } else {
      @report(:unassigned_word, words_before + index)
    }
  }
}

fn Decoded.report(edit self, cause: Cause, word_index: Int) {
  claim @reading() == (old self).reading().reporting(cause, word_index)

  @damage.push(Damage { cause, word_index, position: @observations.size })
}

// At most this much is filled ahead, so that it's still in the cache when its phrases are written.
const most_room = 1 << 14

// Leaves room after `at` for any one pair, and probably for all of them.
inline fn make_room(stamps: Stamps, edit out: List<Shape>, at: Size, pairs: Size) {
  proved require is_blank(out, at, stamps.common)

  claim is_blank(out, at, stamps.common) and out[..at] == (old out)[..at]
  claim at + 2 * stamps.longest <= out.size

  likely = min(2 * min(pairs, most_room) * stamps.typical, most_room)
  out.grow_to(at + likely + 2 * Int(stamps.longest) + core_size, stamps.common)
}

// Writes the phrases of the pairs from `from` on, for as long as they fit in out[start..], which
// has to hold only the common shape. Returns the next pair, and where its phrases would go.
inline fn write_pairs(
  dictionary: Dictionary,
  bytes: [u8],
  from: Size,
  words_before: Int,
  edit out: [Shape],
  start: Size,
  edit damage: List<Damage>,
) -> (Size, Size) {
  proved require start <= out.size,
    from <= pairs_before_end(bytes.size),
    0 <= words_before < 1 << 60
  proved require is_blank(out, start, dictionary.stamps.common)

  spec before = reading((old out)[..start], old damage)
  claim from <= result.0 <= pairs_before_end(bytes.size)
    and is_blank(out, result.1, dictionary.stamps.common)
  claim reading(out[..result.1], damage)
    == before.after(dictionary, pairs_in(bytes, from, result.0), words_before + 2 * from)
  claim result.0 == pairs_before_end(bytes.size)
    or result.1 + phrases_of(dictionary, pairs_in(bytes, result.0, result.0 + 1)).size > out.size

  pairs = pairs_before_end(bytes.size)
  var pair = from, at = start
  loop {
    invariant from <= pair <= pairs and is_blank(out, at, dictionary.stamps.common)
    invariant reading(out[..at], damage)
      == before.after(dictionary, pairs_in(bytes, from, pair), words_before + 2 * from)
    decreases pairs - pair

    spec so_far = reading(out[..at], damage)
    (next, written) = stamp_pairs(dictionary, bytes, pair, edit out[at..].first_items(window_size))
    prove out[..at + written]
      == so_far.observations + phrases_of(dictionary, pairs_in(bytes, pair, next))
    proof no_reports_if_assigned(
      so_far,
      dictionary,
      pairs_in(bytes, pair, next),
      words_before + 2 * pair,
    )
    proof pairs_join(before, dictionary, bytes, from, pair, next, words_before)
    (pair, at) = (next, at + written)
    prove is_blank(out, at, dictionary.stamps.common)
    if pair == pairs { break }
    proof pairs_join(before, dictionary, bytes, from, pair, pair + 1, words_before)
    prove pairs_in(bytes, pair, pair + 1) == [pair_at(bytes, pair).0, pair_at(bytes, pair).1]
    at = copy_pair(
      dictionary,
      pair_at(bytes, pair),
      words_before + 2 * pair,
      edit out,
      at,
      edit damage,
    ) else break
    pair += 1
  }

  (pair, at)
}

inline fn stamp_pairs(
  dictionary: Dictionary,
  bytes: [u8],
  from: Size,
  edit window: [Shape],
) -> (Size, u16) {
  proved require window.size <= window_size, from <= pairs_before_end(bytes.size)
  proved require is_blank(window, 0, dictionary.stamps.common)

  claim never allocates
  claim from <= result.0 <= pairs_before_end(bytes.size) and result.1 <= window.size
  claim is_stamped(dictionary, pairs_in(bytes, from, result.0), window, result.1)

  pairs = pairs_before_end(bytes.size)
  var at: u16 = 0
  for pair in from..pairs {
    invariant is_stamped(dictionary, pairs_in(bytes, from, pair), window, at)

    (first, second) = pair_at(bytes, pair)
    proof pair_is_spelled(dictionary, first, second)
    at = dictionary.stamps.write(first, second, edit window, at) else return (pair, at)
  }

  (pairs, at)
}

inline fn write_pair(
  dictionary: Dictionary,
  words: (Word, Word),
  word_index: Int,
  edit out: [Shape],
  at: Size,
  edit damage: List<Damage>,
) -> Size {
  proved require is_blank(out, at, dictionary.stamps.common), 0 <= word_index < 1 << 61
  proved require at + 2 * dictionary.stamps.longest <= out.size

  claim is_blank(out, result, dictionary.stamps.common)
  claim reading(out[..result], damage)
    == reading((old out)[..at], old damage).after(dictionary, [words.0, words.1], word_index)

  written = dictionary.stamps.write(words.0, words.1, edit out[at..].first_items(window_size), 0)
    else return copy_pair(dictionary, words, word_index, edit out, at, edit damage) else never
  at + written
}

// The slow way, which copes with any word, and needs no spare room. Returns where the phrases end.
fn copy_pair(
  dictionary: Dictionary,
  words: (Word, Word),
  word_index: Int,
  edit out: [Shape],
  start: Size,
  edit damage: List<Damage>,
) -> Size? {
  require start <= out.size, 0 <= word_index < 1 << 61

  spec before = reading((old out)[..start], old damage)
  claim if result is some(end) {
    start <= end <= out.size
      and out[end..] == (old out)[end..]
      and reading(out[..end], damage) == before.after(dictionary, [words.0, words.1], word_index)
  } else {
    out == old out
      and damage == old damage
      and start + phrases_of(dictionary, [words.0, words.1]).size > out.size
  }

  (first, second) = (dictionary.phrase(words.0), dictionary.phrase(words.1))
  middle = start + (first else []).size
  end = middle + (second else []).size
  if end > out.size { return none }

  if first is some(phrase) {
    out[start..middle].copy_from(phrase)
  } else {
    damage.push(unassigned(word_index, start))
  }

  if second is some(phrase) {
    out[middle..end].copy_from(phrase)
  } else {
    damage.push(unassigned(word_index + 1, middle))
  }

  end
}

fn unassigned(word_index: Int, position: Size) -> Damage {
  Damage { cause: :unassigned_word, word_index, position }
}
