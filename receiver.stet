// Judges the packets that reach the ground, and keeps track of what's still missing.

import ./blind_spots
import ./coverage { Coverage, Gap, are_apart, horizon, is_in_gap }
import ./damage { Damage }
import ./decoder { Decoded, decode_into }
import ./dictionary { Dictionary }
import ./framing { Index }
import ./judging {
  Extent, brings, could_be_repeat, extent_of, is_furthest, is_sound, is_refused, reading_of,
  repair_of,
}
import ./readings
import ./repair
import ./shapes { Shape }

// What a packet turned out to be. The verdict is the first of these that applies.
pub type Verdict =
  // No frame has its length.
  | unreadable
  // It's damaged beyond repair, or was made with another dictionary. The check misses a few of
  // each, so rarely such a frame is trusted, with a repair or without, and its observations are
  // wrong.
  | doubtful(Doubtful)
  // It could be a repeat of what's been trusted. Only its indexes and its end are compared.
  | surplus
  // It disagrees with a trusted frame, and there's no telling which is right. That one stays
  // trusted, but the flight is never again called complete.
  | conflicting
  | trusted(Trusted)

// What a doubtful frame's stream decodes to. Any of the `guesses` may be wrong, and there's no
// telling when they were made. A report's `position` is among them.
pub data Doubtful { guesses: [Shape], damage: [Damage] }

// The observations that were made from `first_index` on. If the frame `is_repaired`, it arrived
// with one bit flipped.
pub data Trusted { first_index: Int, observations: [Shape], is_repaired: Bool }

// The latest packet, as a Receiver judged it. One of these serves for every packet, so that its
// memory is reused. Its fields are private so that nobody gets observations without their verdict.
pub type Reception { kind: Kind, decoded: Decoded, is_repaired: Bool, mended: List<u8> }

type Kind = unreadable | doubtful | surplus | conflicting | trusted(Index)

// It's unreadable until it has been given a packet.
pub fn Reception.new() -> Reception {
  claim never panics

  Reception { kind: :unreadable, decoded: Decoded {}, is_repaired: false, mended: [] }
}

pub fn Reception.verdict(self) -> Verdict {
  claim never panics

  match @kind {
    :unreadable => :unreadable
    :doubtful => :doubtful(Doubtful { guesses: @decoded.observations, damage: @decoded.damage })
    :surplus => :surplus
    :conflicting => :conflicting
    :trusted(first_index) => :trusted(Trusted {
      first_index,
      observations: @decoded.observations,
      is_repaired: @is_repaired,
    })
  }
}

// What the latest packet was repaired to, if it was.
internal spec fn Reception.repair(self) -> [u8]? {
  if @is_repaired { @mended[..] } else { none }
}

// Receives one flight, a packet at a time, in any order.
pub type Receiver {
  internal readonly dictionary: read Dictionary,
  seed: u32,
  coverage: Coverage,
  has_last: Bool,
  internal readonly has_conflict: Bool,
  internal readonly trusted: ProofOnly<List<Extent>>,
}
  claim @seed == framing.seed_of(@dictionary)
  claim is_furthest(@trusted, @coverage.reach)
  claim every index in 0..horizon { @coverage.lacks(index) == not brings(@trusted, index) }
  claim @has_last == any frame in @trusted { frame.is_last }
  claim every frame in @trusted { not frame.is_last or frame.end == @coverage.reach }

pub fn Receiver.new(dictionary: Dictionary) -> Receiver {
  claim never panics
  claim terminates
  claim identical(result.dictionary, dictionary) and result.trusted.size == 0
  claim not result.has_conflict

  Receiver {
    dictionary,
    seed: framing.signature_check(dictionary),
    coverage: Coverage.new(),
    has_last: false,
    has_conflict: false,
    trusted: proof_only([]),
  }
}

// Replaces the verdict in `reception`. Only a trusted frame changes what the receiver knows, except
// that it remembers having found a conflict.
pub fn Receiver.receive(edit self, packet: [u8], edit reception: Reception) {
  claim never panics
  claim terminates

  claim if is_sound(@dictionary, packet) { reception.repair() is none }
  claim if blind_spots.are_all_known() { reception.repair() == repair_of(@dictionary, packet) }
  claim if reception.verdict() is :trusted(frame) {
    frame.is_repaired == (reception.repair() is not none)
  }

  // A packet that's repaired is judged as the frame that it was repaired to.
  claim is_right(reception.verdict(), old self, reception.repair() else packet)
  claim identical(@dictionary, old @dictionary)
  claim if reception.verdict() is :trusted(_) {
    @trusted == old @trusted + [extent_of(@dictionary, reception.repair() else packet)]
  } else {
    @trusts_same_as(old self)
  }

  claim @has_conflict == (old @has_conflict or reception.verdict() is :conflicting)

  reception.kind = @judge(packet, edit reception.decoded)
  reception.is_repaired =
    reception.kind is :doubtful and repair.mend(@dictionary, @seed, packet, edit reception.mended)
  if reception.is_repaired {
    reception.kind = @judge(reception.mended, edit reception.decoded)
  }
}

// Judges some bytes just as they are.
fn Receiver.judge(edit self, packet: [u8], edit decoded: Decoded) -> Kind {
  spec extent = extent_of(old @dictionary, packet)
  claim (result is :unreadable) == not framing.is_readable(packet)
  claim result is :unreadable or decoded.reading() == reading_of(@dictionary, packet)
  claim (result is :surplus | :conflicting | :trusted(_)) == is_sound(@dictionary, packet)
  claim if is_sound(@dictionary, packet) {
    (result is :surplus | :conflicting) == is_refused(old @trusted, extent)
  }

  claim if result is :surplus | :conflicting {
    (result is :surplus) == could_be_repeat(old @trusted, extent)
  }

  claim identical(@dictionary, old @dictionary)
  claim if result is :trusted(first) {
    first == extent.start and @trusted == old @trusted + [extent]
  } else {
    @trusts_same_as(old self)
  }

  claim @has_conflict == (old @has_conflict or result is :conflicting)

  frame = framing.split(@seed, packet) else return :unreadable
  decode_into(@dictionary, frame.stream, edit decoded)
  if not frame.is_intact or not decoded.damage.is_empty() { return :doubtful }

  end = frame.first + decoded.observations.size
  @judge_sound(SoundFrame { is_last: frame.is_last, start: frame.first, end })
}

// All that a sound frame is judged by. It has the indexes from `start` up to `end`.
data SoundFrame { is_last: Bool, start: Index, end: Int } where start <= end < horizon

// Decides whether a sound frame is trusted, surplus or conflicting, and records what that changes.
// It follows the rules `is_refused` and `could_be_repeat`, with no list of the trusted frames.
fn Receiver.judge_sound(edit self, frame: SoundFrame) -> Kind {
  spec extent = Extent { is_last: frame.is_last, start: frame.start, end: frame.end }
  claim if not is_refused(old @trusted, extent) {
    result == :trusted(frame.start) and @trusted == old @trusted + [extent]
  } else {
    @trusts_same_as(old self)
      and result == if could_be_repeat(old @trusted, extent) { Kind.surplus } else { :conflicting }
  }

  claim identical(@dictionary, old @dictionary)
  claim @has_conflict == (old @has_conflict or result is :conflicting)

  // `add` both tests that the indexes are all new and records them, which saves a second search.
  ending = @ending_of(frame)
  if (ending is :fits | :gives_length) and @coverage.add(frame.start, frame.end) {
    if frame.is_last { @has_last = true }
    @trusted = proof_only(@trusted + [extent])
    :trusted(frame.start)
  } else if (ending is :fits | :repeats_length) and @coverage.has_all(frame.start, frame.end) {
    :surplus
  } else {
    @has_conflict = true
    :conflicting
  }
}

// How a sound frame's end compares with what's known of the flight's. Only a last frame gives or
// repeats a length.
type Ending = fits | gives_length | repeats_length | disagrees

fn Receiver.ending_of(self, frame: SoundFrame) -> Ending {
  match (frame.is_last, @length()) {
    (false, none) => :fits
    (false, some(length)) => if frame.end <= length { :fits } else { :disagrees }
    (true, none) => if frame.end >= @coverage.reach { :gives_length } else { :disagrees }
    (true, some(length)) => if frame.end == length { :repeats_length } else { :disagrees }
  }
}

// The ranges that no trusted frame has brought, in order, up to the furthest that one reaches.
pub fn Receiver.missing(self) -> List<Gap> {
  claim never panics
  claim terminates
  claim is_furthest(@trusted, @reach()) and are_apart(result, @reach())
  claim every index in 0..@reach() { is_in_gap(result, index) == not brings(@trusted, index) }

  @coverage.gaps()
}

// How many observations the flight has, or none until its last frame is trusted.
pub fn Receiver.length(self) -> Int? {
  claim never panics
  claim (result is none) == every frame in @trusted { not frame.is_last }
  claim every frame in @trusted { not frame.is_last or result == frame.end }

  if @has_last { @coverage.reach } else { none }
}

// Whether the length is known, nothing is missing, and no frame has been conflicting.
pub fn Receiver.is_complete(self) -> Bool {
  claim never panics
  claim result
    == (not @has_conflict
      and @length() is some(length)
      and every index in 0..length { brings(@trusted, index) })

  @has_last and not @has_conflict and not @coverage.has_gaps()
}

internal spec fn Receiver.reach(self) -> Int { @coverage.reach }

// Whether two receivers are the same, apart from any conflict that they've found.
internal spec fn Receiver.trusts_same_as(self, other: Receiver) -> Bool {
  identical(@dictionary, other.dictionary)
    and identical(@coverage, other.coverage)
    and @has_last == other.has_last
    and @trusted == other.trusted
}

// Whether this is the verdict that a receiver should give.
internal spec fn is_right(verdict: Verdict, receiver: Receiver, packet: [u8]) -> Bool {
  dictionary = receiver.dictionary
  (reading, extent) = (reading_of(dictionary, packet), extent_of(dictionary, packet))
  if not framing.is_readable(packet) {
    verdict is :unreadable
  } else if not is_sound(dictionary, packet) {
    verdict is :doubtful(frame) and readings.reading(frame.guesses, frame.damage) == reading
  } else if is_refused(receiver.trusted, extent) {
    if could_be_repeat(receiver.trusted, extent) {
      verdict is :surplus
    } else {
      verdict is :conflicting
    }
  } else {
    verdict is :trusted(frame)
      and frame.first_index == extent.start
      and frame.observations == reading.observations
  }
}
