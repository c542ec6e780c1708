// Cuts a flight into frames that each fit in a radio packet.

import ./cutting { Cutting, fits }
import ./dictionary { Dictionary }
import ./encoder
import ./framing { Index, check_size, header_size, index_limit, largest_frame }
import ./outbox { Outbox }
import ./packing { Word, append_words, is_packed, pack_lone_word, pair_size, unpacked, words_in }
import ./shapes { Shape }
import ./steps { trail }
import ./tree { Branch, edge_from }

// The least size that a Sender can be held to. It's a byte more than the shortest frame, since one
// observation may take two words, which are its own and the closing word.
const least_size_limit = header_size + pair_size + check_size

type FrameSize = Int where least_size_limit <= it <= largest_frame

pub data BadFrameSize { size: Int }

BadFrameSize is Shown {
  fn text(self) -> Text {
    "the largest frame size has to be from {least_size_limit} to {largest_frame} bytes, not {@size}"
  }
}

// A frame's header couldn't give the index that the flight would reach.
pub data FlightTooLong {}

FlightTooLong is Shown {
  fn text(self) -> Text { "a flight has to have fewer than 2^40 observations" }
}

// Sends one flight. It's unique so that it can't be used once it has been finished.
//
// It takes one step down the tree for each observation. An Encoder's hops are quicker, but can't
// stop at the observation that would complete one word too many.
pub unique type Sender {
  internal readonly dictionary: read Dictionary,
  seed: u32,
  internal readonly frame_size: FrameSize,

  // The observations from index `first` up to `next` are waiting. `stream` has the words that
  // they've completed, and the rest of them lead to `branch`.
  first: Index,
  next: Index,
  stream: List<u8>,
  branch: Branch,
  waiting: ProofOnly<List<Shape>>,
}
  claim @seed == framing.seed_of(@dictionary) and @next == @first + @waiting.size
  claim is_packed(@stream, trail(@dictionary.steps, 0, @waiting).words)
  claim @branch == trail(@dictionary.steps, 0, @waiting).end
  claim fits(@dictionary, @frame_size, @waiting)

// What an Outbox has been given, and what's still waiting.
internal spec fn Sender.cutting(self, outbox: Outbox) -> Cutting {
  Cutting { frames: outbox.frames, first: @first, waiting: @waiting }
}

internal spec fn Sender.has_settings_of(self, other: Sender) -> Bool {
  identical(@dictionary, other.dictionary) and @frame_size == other.frame_size
}

// No frame will have more than `frame_size` bytes.
pub fn Sender.new(dictionary: Dictionary, frame_size: Int) -> Sender fails BadFrameSize {
  claim never panics
  claim terminates
  claim succeeds == (13 <= frame_size <= 1024)
  claim if succeeds {
    identical(result.dictionary, dictionary)
      and result.frame_size == frame_size
      and result.first == 0
      and result.waiting.size == 0
  }

  Sender {
    dictionary,
    frame_size: FrameSize.of(frame_size) else fail BadFrameSize { size: frame_size },
    seed: framing.signature_check(dictionary),
    first: 0,
    next: 0,
    stream: [],
    branch: 0,
    waiting: proof_only([]),
  }
}

// Hands over each frame that turns out to be full. A piece that's refused changes nothing.
pub fn Sender.push(edit self, observations: [Shape], edit outbox: Outbox) fails FlightTooLong {
  spec before = (old self).cutting(old outbox)
  claim never panics
  claim terminates
  claim @has_settings_of(old self)
  claim fails == (before.first + before.waiting.size + observations.size >= 1 << 40)
  claim @cutting(outbox)
    == if fails { before } else { before.along(@dictionary, @frame_size, observations) }

  if @next + observations.size >= index_limit { fail FlightTooLong {} }

  for i, shape in observations {
    invariant @has_settings_of(old self) and @next == old @next + i
    invariant @cutting(outbox) == before.along(@dictionary, @frame_size, observations[..i])

    if not @has_room_for(shape) { @hand_over(false, edit outbox) }
    @add(shape)
  }
}

// Hands over what's waiting, if anything is, and the flight goes on.
pub fn Sender.flush(edit self, edit outbox: Outbox) {
  claim never panics
  claim terminates
  claim @has_settings_of(old self)
  claim @cutting(outbox) == (old self).cutting(old outbox).flushed(@dictionary)

  if @first < @next { @hand_over(false, edit outbox) }
}

// Hands over the flight's last frame, even if it's empty.
pub fn Sender.finish(take self, edit outbox: Outbox) {
  claim never panics
  claim terminates
  claim outbox.frames == (old self).cutting(old outbox).cut((old self).dictionary, true).frames

  @hand_over(true, edit outbox)
}

// An observation only takes room if it completes a word, which the closing word has to follow.
inline fn Sender.has_room_for(self, shape: Shape) -> Bool {
  claim result == fits(@dictionary, @frame_size, @waiting + [shape])

  @dictionary.steps[edge_from(@branch, shape)].next != 0
    or words_in(@stream.size) + 2 <= words_in(@frame_size - header_size - check_size)
}

inline fn Sender.add(edit self, shape: Shape) {
  proved require @next + 1 < index_limit, fits(@dictionary, @frame_size, @waiting + [shape])

  claim @has_settings_of(old self) and @first == old @first and @waiting == old @waiting + [shape]

  step = @dictionary.steps[edge_from(@branch, shape)]
  if step.next == 0 { append_word(edit @stream, step.word) }
  @branch = step.next
  @next += 1
  @waiting = proof_only(@waiting + [shape])
}

fn Sender.hand_over(edit self, is_last: Bool, edit outbox: Outbox) {
  claim @has_settings_of(old self)
  claim @cutting(outbox) == (old self).cutting(old outbox).cut(@dictionary, is_last)

  append_word(edit @stream, u16(@branch))
  spec words = encoder.words_for(@dictionary, @waiting)
  proof packing.packing_is_unique(@stream, packing.packed(words), words)
  outbox.add(@seed, is_last, @first, @stream)
  @stream.clear()
  (@first, @branch) = (@next, 0)
  @waiting = proof_only([])
}

fn append_word(edit stream: List<u8>, word: Word) {
  proved require packing.is_padded(stream)

  claim is_packed(stream, unpacked(old stream) + [word])

  append_words(edit stream, pack_lone_word(word))
}
