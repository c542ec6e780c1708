// The plain rules for judging a packet, which look at every frame that has been trusted. The
// receiver's claims say that it follows these.

import ./dictionary { Dictionary }
import ./flips { are_few, flipped }
import ./framing { is_readable, number_in, passes_check, seed_of, stream_in }
import ./readings { Reading }

// What a packet's stream decodes to.
internal spec fn reading_of(dictionary: Dictionary, packet: [u8]) -> Reading {
  Reading {}.ended(dictionary, stream_in(packet), 0)
}

// Whether a packet is neither unreadable nor damaged.
pub spec fn is_sound(dictionary: Dictionary, packet: [u8]) -> Bool {
  is_readable(packet)
    and passes_check(seed_of(dictionary), packet)
    and packet[0] <= 1
    and reading_of(dictionary, packet).reports.size == 0
}

// The sound frame that's one flip from a damaged packet, unless one is three flips from it too.
pub spec fn repair_of(dictionary: Dictionary, packet: [u8]) -> [u8]? {
  if not is_readable(packet) or is_sound(dictionary, packet) { return none }
  if is_three_from_sound(dictionary, packet) { return none }
  flipped(packet, [try mending_bit(dictionary, packet, 8 * packet.size)])
}

pub spec fn is_three_from_sound(dictionary: Dictionary, packet: [u8]) -> Bool {
  any a: Size {
    any b: Size {
      any c: Size { is_sound_after_three(dictionary, packet, a, b, c) }
    }
  }
}

pub spec fn is_sound_after_three(
  dictionary: Dictionary,
  packet: [u8],
  a: Size,
  b: Size,
  c: Size,
) -> Bool {
  opaque

  are_few([a, b, c], packet) and is_sound(dictionary, flipped(packet, [a, b, c]))
}

// One of the first `count` bits, whose flip makes the packet sound.
pub spec fn mending_bit(dictionary: Dictionary, packet: [u8], count: Size) -> Size? {
  claim if result is some(bit) {
    bit < count and is_sound(dictionary, flipped(packet, [bit]))
  } else {
    every bit in 0..count { not is_sound(dictionary, flipped(packet, [bit])) }
  }

  if count == 0 { return none }
  if is_sound(dictionary, flipped(packet, [count - 1])) { return count - 1 }
  mending_bit(dictionary, packet, count - 1)
}

// A frame has the indexes from `start` up to `end`, which is its reach.
pub spec data Extent { is_last: Bool, start: Int, end: Int }

pub spec fn extent_of(dictionary: Dictionary, packet: [u8]) -> Extent {
  start = number_in(packet, 1, 5)
  Extent {
    is_last: packet.get(0) == 1,
    start,
    end: start + reading_of(dictionary, packet).observations.size,
  }
}

pub spec fn brings(trusted: [Extent], index: Int) -> Bool {
  any frame in trusted { frame.start <= index < frame.end }
}

// Whether a sound frame can't be trusted. It's then either surplus or conflicting.
pub spec fn is_refused(trusted: [Extent], frame: Extent) -> Bool {
  (any index in frame.start..frame.end { brings(trusted, index) }) or any other in trusted {
    (frame.is_last and other.is_last)
      or (other.is_last and frame.end > other.end)
      or (frame.is_last and other.end > frame.end)
  }
}

// Whether a frame's indexes have all been trusted, and its reach agrees with the last frame's.
pub spec fn could_be_repeat(trusted: [Extent], frame: Extent) -> Bool {
  (every index in frame.start..frame.end { brings(trusted, index) })
    and (every other in trusted { not other.is_last or frame.end <= other.end })
    and (not frame.is_last or any other in trusted { other.is_last and other.end == frame.end })
}

pub spec fn is_furthest(trusted: [Extent], reach: Int) -> Bool {
  (every frame in trusted { frame.end <= reach })
    and (reach == 0 or any frame in trusted { frame.end == reach })
}
