// A sound frame that can't be trusted is surplus if it could be a repeat, and otherwise
// conflicting.

import ./examples { frame_a, frame_b, frame_c, frame_d, hex, seen_a, seen_b, seen_c, usual }
import ./hearing { Known, changed, hear, known, link, stellar_frames, stellars }
import ./helpers { frames_of, frames_of_pieces }
import ./plain_link { flipped }
import ./tunstall { Gap, Receiver, Shape }

test "repeats are harmless, even repaired ones and those of the last frame" {
  var receiver = Receiver.new(usual)
  expect hear(edit receiver, frame_c) is :trusted(..)
    and hear(edit receiver, frame_a) is :trusted(..)
  expect hear(edit receiver, frame_c) == :surplus
  expect hear(edit receiver, changed(frame_a, 8, [0x03])) == :surplus
  expect hear(edit receiver, frame_b) == :trusted(5, seen_b)
  expect known(receiver) == Known { length: 13, is_complete: true }
  expect hear(edit receiver, frame_b) == :surplus
  expect hear(edit receiver, changed(frame_c, 0, [0x00])) == :surplus
  expect known(receiver) == Known { length: 13, is_complete: true }
}

test "a frame whose indexes are all trusted is surplus, whatever its observations" {
  var receiver = Receiver.new(usual)
  for frame in [frame_a, frame_b, frame_c] { expect hear(edit receiver, frame) is :trusted(..) }
  expect hear(edit receiver, frame_d) == :surplus
  expect known(receiver) == Known { length: 13, is_complete: true }
}

test "an overlap is conflicting, repaired or not, and the flight goes on but is never complete" {
  var receiver = Receiver.new(usual)
  expect hear(edit receiver, frame_a) == :trusted(0, seen_a)
  expect hear(edit receiver, frame_d) == :conflicting
  expect hear(edit receiver, changed(frame_d, 5, [0x02])) == :conflicting
  expect hear(edit receiver, frame_b) == :trusted(5, seen_b)
  expect hear(edit receiver, frame_c) == :trusted(11, seen_c)
  expect known(receiver) == Known { length: 13 }
}

test "a frame that conflicted is surplus once its indexes are all trusted" {
  var receiver = Receiver.new(usual)
  expect hear(edit receiver, frame_a) == :trusted(0, seen_a)
  expect hear(edit receiver, frame_d) == :conflicting
  expect hear(edit receiver, frame_b) == :trusted(5, seen_b)
  expect hear(edit receiver, frame_d) == :surplus
  expect hear(edit receiver, frame_c) == :trusted(11, seen_c)
  expect known(receiver) == Known { length: 13 }
}

test "a trusted frame that comes again as the last is conflicting" {
  var receiver = Receiver.new(usual)
  expect hear(edit receiver, frame_a) is :trusted(..)
  expect hear(edit receiver, hex("01 00 00 00 00 00 00 00 01 00 20 02 90 91 81 EC")) == :conflicting
  expect known(receiver) == Known {}
}

test "an empty last frame gives the length, and nothing may end again or reach past it" {
  last = hex("01 00 00 00 00 02 00 00 5D F9 63 34")
  var receiver = Receiver.new(usual)
  expect hear(edit receiver, last) == :trusted(2, [])
  expect hear(edit receiver, last) == :surplus and hear(edit receiver, frame_b) == :conflicting
  expect known(receiver) == Known { missing: [Gap { first: 0, last: 1 }], length: 2 }
}

test "a last frame is conflicting if a trusted one reaches past it, even an empty one" {
  var receiver = Receiver.new(usual)
  for _ in 0..2 {
    expect hear(edit receiver, link.frame(false, 14, [])) == :trusted(14, [])
  }

  expect hear(edit receiver, frame_c) == :conflicting
  expect known(receiver) == Known { missing: [Gap { first: 0, last: 13 }] }
}

test "an empty frame past the end is conflicting, and so is a last frame with a new index" {
  empty = hex("00 00 00 00 00 0E 00 00 98 49 9A CE")
  longer = hex("01 00 00 00 00 0A 00 00 00 00 00 00 F7 D7 FC 49")
  var receiver = Receiver.new(usual)
  expect hear(edit receiver, frame_c) is :trusted(..)
  expect hear(edit receiver, each([empty, longer])) == :conflicting
  expect known(receiver) == Known { missing: [Gap { first: 0, last: 10 }], length: 13 }
}

test "a flight isn't complete if a stray frame disagrees with it, whichever comes first" {
  (s1, s2, s3) = stellar_frames()
  dendrites = List.filled(10, Shape.spatial_dendrite)
  stray = frames_of(usual, 64, dendrites)[0]

  var early = Receiver.new(usual)
  expect hear(edit early, stray) == :trusted(0, dendrites)
  expect known(early) == Known { length: 10, is_complete: true }
  for frame in [s1, s2, s3] { expect hear(edit early, frame) == :conflicting }
  expect known(early) == Known { length: 10 }

  var late = Receiver.new(usual)
  for frame in [s1, s2, s3] { expect hear(edit late, frame) is :trusted(..) }
  expect known(late) == Known { length: 100, is_complete: true }
  expect hear(edit late, stray) == :conflicting and hear(edit late, s1) == :surplus
  expect known(late) == Known { length: 100 }
}

test "a flight that four flips cut short isn't complete once a frame reaches past its end" {
  (s1, s2, s3) = stellar_frames()
  var receiver = Receiver.new(usual)
  expect hear(edit receiver, flipped(s1, [150, 176, 212, 299])) is :repaired(0, seen)
    and seen.size == 47
  expect known(receiver) == Known { length: 47, is_complete: true }
  expect hear(edit receiver, s1) == :surplus
  expect known(receiver) == Known { length: 47, is_complete: true }
  for frame in [s2, s3] {
    expect hear(edit receiver, frame) == :conflicting
    expect known(receiver) == Known { length: 47 }
  }
}

test "the true last frame is conflicting after a burst has got a frame trusted far past it" {
  (s1, s2, s3) = stellar_frames()
  var receiver = Receiver.new(usual)
  expect hear(edit receiver, changed(s1, 1, hex("51 A8 FE"))) is :repaired(350_727_569_408, _)
  expect hear(edit receiver, s1) == :trusted(0, stellars(35))
  expect hear(edit receiver, s2) == :trusted(35, stellars(35))
  expect hear(edit receiver, s3) == :conflicting
  expect known(receiver) == Known { missing: [Gap { first: 70, last: 350_727_569_407 }] }
}

type FewFlips = List<u16> where it.size <= 3

test "a flight's own frames never conflict, even with up to three flips in each" (
  pieces: List<(List<Shape>, Bool)>,
  spare: u8,
  arrivals: List<(u8, FewFlips)>,
) {
  frames = frames_of_pieces(usual, 13 + spare % 8, pieces)
  var receiver = Receiver.new(usual)
  for (pick, flips) in arrivals {
    frame = frames[pick % frames.size]
    expect hear(edit receiver, flipped(frame, flips.map(bit => bit % (8 * frame.size))))
      != :conflicting
  }

  for frame in frames { expect hear(edit receiver, frame) != :conflicting }
  expect receiver.is_complete()
}
