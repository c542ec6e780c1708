// Cuts a flight into frames that each fit in a radio packet.

import ./dictionary { Dictionary }
import ./framing { Index, check_size, header_size, index_limit, largest_frame }
import ./outbox { Outbox }
import ./packing { Word, append_words, pack_pair, pair_size, words_in }
import ./shapes { Shape }
import ./tree { Branch, edge_from }

// One observation may take two words, which are its own and the closing word.
const smallest_size = header_size + pair_size + check_size

type FrameSize = Int where smallest_size <= it <= largest_frame

pub data BadFrameSize { size: Int }

BadFrameSize is Shown {
  fn text(self) -> Text {
    "the largest frame size has to be from {smallest_size} to {largest_frame} bytes, not {@size}"
  }
}

// A frame's header couldn't give the index that the flight would reach.
pub data FlightTooLong {}

FlightTooLong is Shown {
  fn text(self) -> Text { "a flight has to have fewer than 2^40 observations" }
}

// Sends one flight. It's unique so that it can't be used once it has been finished.
//
// It takes one step down the tree for each observation. An Encoder's hops are quicker, but can't
// stop at the observation that would complete one word too many.
pub unique type Sender {
  dictionary: read Dictionary,
  seed: u32,
  frame_size: FrameSize,

  // The observations from index `first` up to `next` are waiting. `stream` has the words that
  // they've completed, and the rest of them lead to `branch`.
  first: Index,
  next: Index,
  stream: List<u8>,
  branch: Branch,
}

// No frame will have more than `frame_size` bytes.
pub fn Sender.new(dictionary: Dictionary, frame_size: Int) -> Sender fails BadFrameSize {
  Sender {
    dictionary,
    frame_size: FrameSize.of(frame_size) else fail BadFrameSize { size: frame_size },
    seed: framing.signature_check(dictionary),
    first: 0,
    next: 0,
    stream: [],
    branch: 0,
  }
}

// Hands over each frame that turns out to be full. A piece that's refused changes nothing.
pub fn Sender.push(edit self, observations: [Shape], edit outbox: Outbox) fails FlightTooLong {
  if @next + observations.size >= index_limit { fail FlightTooLong {} }

  for shape in observations {
    if not @has_room_for(shape) { @hand_over(false, edit outbox) }
    @add(shape)
  }
}

// Hands over what's waiting, if anything is, and the flight goes on.
pub fn Sender.flush(edit self, edit outbox: Outbox) {
  if @first < @next { @hand_over(false, edit outbox) }
}

// Hands over the flight's last frame, even if it's empty.
pub fn Sender.finish(take self, edit outbox: Outbox) { @hand_over(true, edit outbox) }

// An observation only takes room if it completes a word, which the closing word has to follow.
inline fn Sender.has_room_for(self, shape: Shape) -> Bool {
  @dictionary.steps[edge_from(@branch, shape)].next != 0
    or words_in(@stream.size) + 2 <= words_in(@frame_size - header_size - check_size)
}

inline fn Sender.add(edit self, shape: Shape) {
  step = @dictionary.steps[edge_from(@branch, shape)]
  if step.next == 0 { append_word(edit @stream, step.word) }
  @branch = step.next
  @next += 1
}

fn Sender.hand_over(edit self, is_last: Bool, edit outbox: Outbox) {
  append_word(edit @stream, u16(@branch))
  outbox.add(@seed, is_last, @first, @stream)
  @stream.clear()
  (@first, @branch) = (@next, 0)
}

fn append_word(edit stream: List<u8>, word: Word) {
  append_words(edit stream, pack_pair(word, 0)[..2])
}
