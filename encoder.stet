// Turns observations into a stream of bytes.

import parallel
import ./dictionary { Dictionary, all_assigned, phrases_of, step_adds_shape }
import ./hops { Layout }
import ./packing {
  Word, append_words, is_packed, is_padded, pack_lone_word, pack_pair, pack_pairs, pair_size,
  slotted, unpacked, word_in,
}
import ./shapes { Shape }
import ./steps { Trail, along_join, trail }
import ./walking { Place, batch_size, slots_size }

part proofs/encoder

// Encodes one stream, a few observations at a time. It's unique so that it can't be used once it
// has been finished.
pub unique type Encoder {
  internal readonly dictionary: read Dictionary,
  place: Place,

  // An odd word waits in the first slot until there's another to share its last byte. The rest is
  // scratch space, which is kept here so that a push doesn't have to clear it.
  slots: [u8; slots_size],
  waiting: Size,
} where waiting <= 1
  claim @place.branch(@dictionary.hops.layout) is not none

// The word that's waiting, if there is one, and the branch that the walk has reached.
internal spec fn Encoder.unsent(self) -> Trail {
  @place.trail(@dictionary.hops.layout, @slots, @waiting)
}

// Whether an encoder that had `unsent` is right to have appended these bytes for these
// observations.
internal spec fn Encoder.has_sent(self, unsent: Trail, observations: [Shape], bytes: [u8]) -> Bool {
  goal = unsent.along(@dictionary.steps, observations)
  bytes.size % pair_size == 0
    and unpacked(bytes) + @unsent().words == goal.words
    and @unsent().end == goal.end
}

pub fn Encoder.new(dictionary: Dictionary) -> Encoder {
  claim never panics
  claim identical(result.dictionary, dictionary)
  claim result.unsent() == Trail { words: [], end: 0 }

  Encoder { dictionary, place: Place {}, slots: [0; slots_size], waiting: 0 }
}

// Appends the bytes that are ready. The caller may send and remove them between calls.
pub fn Encoder.push(edit self, observations: [Shape], edit stream: List<u8>) {
  claim never panics
  claim terminates
  claim identical(@dictionary, old @dictionary) and (old stream).is_prefix_of(stream)
  claim @has_sent((old self).unsent(), observations, stream[old stream.size..])

  spec start = stream.size
  spec unsent = @unsent()
  var done = 0
  while done < observations.size {
    invariant @has_sent(unsent, observations[..done], stream[start..])

    batch = observations[done..].first_items(batch_size)
    spec middle = stream.size
    spec sent = stream[start..]
    @push_batch(batch, edit stream)
    proof along_join(@dictionary.steps, unsent, observations[..done], batch)
    proof packing.unpacked_join(sent, stream[middle..])
    prove observations[..done + batch.size] == observations[..done] + batch
    done += batch.size
  }
}

simd fn Encoder.push_batch(edit self, batch: [Shape], edit stream: List<u8>) {
  require batch.size <= batch_size

  claim identical(@dictionary, old @dictionary) and (old stream).is_prefix_of(stream)
  claim @has_sent((old self).unsent(), batch, stream[old stream.size..])

  count = @place.walk(@dictionary.hops, batch, edit @slots, @waiting)
  pack_pairs(@slots, count, edit stream)
  @slots.store_le16(0, word_in(@slots, count / 2 * 2))
  @waiting = count % 2
}

// Ends the stream with a closing word, which names the branch where the walk stopped.
//
// Padding the last phrase and sending a length would be the usual way, but then a flipped bit in
// the length would spoil a word that it didn't land in.
pub fn Encoder.finish(take self, edit stream: List<u8>) {
  claim never panics
  claim terminates
  claim (old stream).is_prefix_of(stream)
  claim is_packed(stream[old stream.size..], @unsent().closed())

  closing = @place.closing_word(@dictionary.hops)
  if @waiting == 1 {
    stream.extend(pack_pair(word_in(@slots, 0), closing))
  } else {
    stream.extend(pack_lone_word(closing))
  }
}

// How many observations a core encodes at a time, and how many it walks first to find its place.
const share_size = 1 << 16
const shares_in_round = 64
const run_up = 1 << 11

pub fn encode(dictionary: Dictionary, observations: [Shape]) -> List<u8> {
  claim never panics
  claim terminates
  claim is_packed(result, words_for(dictionary, observations))

  if observations.size > share_size {
    return encode_on_all_cores(dictionary, observations, share_size, run_up)
  }

  var stream = List<u8>(), writer = Encoder.new(dictionary)
  writer.push(observations, edit stream)
  spec sent = stream
  writer.finish(edit stream)
  proof packing.unpacked_join(sent, stream[sent.size..])
  stream
}

// A share's words depend on the place where it starts, which isn't known until all before it are
// done. But walks from different places soon end a phrase together, and agree from then on. So each
// share guesses its place from a short run-up, and is done again if the guess proves wrong.
fn encode_on_all_cores(
  dictionary: Dictionary,
  observations: [Shape],
  size: u32,
  run_up_size: Size,
) -> List<u8> {
  require size > 0

  claim is_packed(result, words_for(dictionary, observations))

  spec layout = dictionary.hops.layout
  var stream = List<u8>(), place = Place {}, shares = List<Share>(), finished = List<Share>()
  var done = 0
  while done < observations.size {
    invariant is_padded(stream) and are_padded(finished)
    invariant leads_to(
      layout,
      trail(layout.steps, 0, observations[..done]),
      unpacked(stream) + words_in_shares(finished),
      place,
    )

    round = observations[done..].first_items(Int(size) * shares_in_round)

    // The last round's words are appended while this one's are worked out.
    _ = parallel.both_complete(
      () => append_shares(edit stream, finished),
      () => guess_shares(dictionary, place, round, size, run_up_size, edit shares),
    )

    place = correct_shares(dictionary, place, round, size, edit shares)
    proof steps.trails_join(layout.steps, 0, observations[..done], round)
    prove observations[..done + round.size] == observations[..done] + round
    swap(edit shares, edit finished)
    done += round.size
  }

  append_shares(edit stream, finished)
  append_words(edit stream, pack_lone_word(place.closing_word(dictionary.hops)))
  stream
}

// The words of a walk from `start` to `end`.
data Share { start: Place = Place {}, end: Place = Place {}, bytes: List<u8> = [] }

// The observations of one of a round's shares.
fn piece(round: [Shape], size: u32, index: Size) -> [Shape] {
  require size > 0, index < round.size.ceil_div(size)

  claim result == round[index * size..min((index + 1) * size, round.size)]

  round[index * size..].first_items(size)
}

// Encodes each piece of the round from a guess at its place. The first piece's is `first`.
fn guess_shares(
  dictionary: Dictionary,
  first: Place,
  round: [Shape],
  size: u32,
  run_up_size: Size,
  edit shares: List<Share>,
) {
  require size > 0
  proved require first.branch(dictionary.hops.layout) is not none

  claim shares.size == round.size.ceil_div(size)
  claim every i, share in shares { share.encodes_piece(dictionary.hops.layout, round, size, i) }

  count = round.size.ceil_div(size)
  shares.grow_to(count, Share {})
  shares.truncate(count)
  shares.parallel_each((i, edit share) => {
    invariant every j in 0..i {
      shares[j].encodes_piece(dictionary.hops.layout, round, size, j)
    }

    share.guess(dictionary, first, round, size, run_up_size, i)
  })
}

fn Share.guess(
  edit self,
  dictionary: Dictionary,
  first: Place,
  round: [Shape],
  size: u32,
  run_up_size: Size,
  index: Size,
) {
  require size > 0, index < round.size.ceil_div(size)
  proved require first.branch(dictionary.hops.layout) is not none

  claim never panics
  claim terminates
  claim @encodes_piece(dictionary.hops.layout, round, size, index)

  @end = first
  if index > 0 {
    @encode(dictionary, Place {}, piece(round, size, index - 1).last_items(run_up_size))
  }

  @encode(dictionary, @end, piece(round, size, index))
}

// Encodes each piece again whose guess was wrong. Returns the place where the round ends.
fn correct_shares(
  dictionary: Dictionary,
  first: Place,
  round: [Shape],
  size: u32,
  edit shares: [Share],
) -> Place {
  spec layout = dictionary.hops.layout
  spec start = first.branch(layout) else 0
  require size > 0, shares.size == round.size.ceil_div(size)
  proved require first.branch(layout) is not none
  proved require every i, share in shares { share.encodes_piece(layout, round, size, i) }

  claim are_padded(shares)
  claim leads_to(layout, trail(layout.steps, start, round), words_in_shares(shares), result)

  var place = first
  for i in 0..shares.size {
    spec done = round[..min(i * size, round.size)]

    invariant leads_to(
      layout,
      trail(layout.steps, start, done),
      words_in_shares(shares[..i]),
      place,
    )

    if shares[i].start != place { shares[i].encode(dictionary, place, piece(round, size, i)) }
    prove shares[i].start == place and shares[i].encodes(layout, piece(round, size, i))
    proof steps.trails_join(layout.steps, start, done, piece(round, size, i))
    place = shares[i].end
  }

  place
}

fn append_shares(edit stream: List<u8>, shares: [Share]) {
  proved require is_padded(stream), are_padded(shares)

  claim is_packed(stream, unpacked(old stream) + words_in_shares(shares))

  for i, share in shares {
    invariant is_packed(stream, unpacked(old stream) + words_in_shares(shares[..i]))

    append_words(edit stream, share.bytes)
  }
}

// Replaces what the share held, and reuses its memory.
fn Share.encode(edit self, dictionary: Dictionary, start: Place, observations: [Shape]) {
  proved require start.branch(dictionary.hops.layout) is not none

  claim @start == start and @encodes(dictionary.hops.layout, observations)

  // The list is moved out meanwhile, or the cores would fight over the cache lines of their Shares.
  var writer = Encoder.new(dictionary), bytes = @bytes.take()
  writer.place = start
  bytes.clear()
  writer.push(observations, edit bytes)
  proof packing.unpacked_join(bytes, pack_lone_word(word_in(writer.slots, 0)))
  if writer.waiting == 1 { bytes.extend(pack_lone_word(word_in(writer.slots, 0))) }
  self = Share { start, end: writer.place, bytes }
}

// The words of a whole stream.
internal spec fn words_for(dictionary: Dictionary, observations: [Shape]) -> [Word] {
  trail(dictionary.steps, 0, observations).closed()
}

// Whether these are assigned words and then a closing word, whose phrases make up the observations.
internal spec fn spells(dictionary: Dictionary, words: [Word], observations: [Shape]) -> Bool {
  last = words.last() else return false
  body = words[..words.size - 1]
  ending = dictionary.closing_phrase(last) else return false
  all_assigned(dictionary, body) and phrases_of(dictionary, body) + ending == observations
}
