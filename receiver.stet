// Judges the packets that reach the ground, and keeps track of what's still missing.

import ./coverage { Coverage, Gap }
import ./decoder { Damage, Decoded, decode_into }
import ./dictionary { Dictionary }
import ./framing { Index }
import ./shapes { Shape }

// What a packet turned out to be. The verdict is the first of these that applies.
pub type Verdict =
  // No frame has its length.
  | unreadable
  // It's damaged, or was made with another dictionary.
  | doubtful(Doubtful)
  // It repeats or contradicts a trusted frame.
  | surplus
  | trusted(Trusted)

// What a doubtful frame's stream decodes to. Any of the `guesses` may be wrong, and there's no
// telling when they were made. A report's `position` is among them.
pub data Doubtful { guesses: [Shape], damage: [Damage] }

// The observations that were made from `first_index` on.
pub data Trusted { first_index: Int, observations: [Shape] }

// The latest packet, as a Receiver judged it. One of these serves for every packet, so that its
// memory is reused. Its fields are private so that nobody gets observations without their verdict.
pub type Reception { kind: Kind, decoded: Decoded }

type Kind = unreadable | doubtful | surplus | trusted(Index)

// It's unreadable until it has been given a packet.
pub fn Reception.new() -> Reception { Reception { kind: :unreadable, decoded: Decoded {} } }

pub fn Reception.verdict(self) -> Verdict {
  match @kind {
    :unreadable => :unreadable
    :doubtful => :doubtful(Doubtful { guesses: @decoded.observations, damage: @decoded.damage })
    :surplus => :surplus
    :trusted(first_index) => :trusted(Trusted { first_index, observations: @decoded.observations })
  }
}

// Receives one flight, a packet at a time, in any order.
pub type Receiver { dictionary: read Dictionary, seed: u32, coverage: Coverage, has_last: Bool }

pub fn Receiver.new(dictionary: Dictionary) -> Receiver {
  Receiver {
    dictionary,
    seed: framing.signature_check(dictionary),
    coverage: Coverage.new(),
    has_last: false,
  }
}

// Replaces the verdict in `reception`. Only a trusted frame changes what the receiver knows.
pub fn Receiver.receive(edit self, packet: [u8], edit reception: Reception) {
  reception.kind = @judge(packet, edit reception.decoded)
}

fn Receiver.judge(edit self, packet: [u8], edit decoded: Decoded) -> Kind {
  frame = framing.split(@seed, packet) else return :unreadable
  decode_into(@dictionary, frame.stream, edit decoded)
  if not frame.is_intact or not decoded.damage.is_empty() { return :doubtful }

  end = frame.first + decoded.observations.size
  if @admit(frame.is_last, frame.first, end) { :trusted(frame.first) } else { :surplus }
}

// Records a sound frame that has the indexes from `start` up to `end`, unless it's surplus.
fn Receiver.admit(edit self, is_last: Bool, start: Int, end: Int) -> Bool {
  if @length() is some(length) and (is_last or end > length) { return false }
  if is_last and end < @coverage.reach { return false }
  if not @coverage.add(start, end) { return false }

  if is_last { @has_last = true }
  true
}

// The ranges that no trusted frame has brought, in order, up to the furthest that one reaches.
pub fn Receiver.missing(self) -> List<Gap> { @coverage.gaps() }

// How many observations the flight has, or none until its last frame is trusted.
pub fn Receiver.length(self) -> Int? {
  if @has_last { @coverage.reach } else { none }
}

// Whether the length is known, and nothing is missing.
pub fn Receiver.is_complete(self) -> Bool { @has_last and not @coverage.has_gaps() }
