// These record the limits of the check, and of a frame's format, that README.md warns of.

import ./examples { classes, hex, usual }
import ./hearing { Known, hear, known, stellar_frames, stellars }
import ./helpers { frames_of }
import ./plain
import ./tunstall { Dictionary, Receiver }

test "a wrong dictionary that has the same check is trusted, with no repair" {
  balloon = Dictionary.new(plain.counted([650, 66, 80, 15, 24, 0, 0]))
  frame = hex("01 00 00 00 00 00 0D 90 D0 F3 4C B6")
  expect frames_of(balloon, 64, classes([0, 1, 2])) == [frame]

  ground = Dictionary.new(plain.counted([806, 34, 92, 18, 34, 0, 0]))
  var receiver = Receiver.new(ground)
  expect hear(edit receiver, frame) == :trusted(0, classes([0, 0, 1, 0, 0, 0, 0, 0, 0]))
}

test "a burst of 30 bits can be trusted with no repair" {
  var packet = stellar_frames().0
  for i, noise in hex("61 D8 F4 EE") { packet[58 + i] ^= noise }
  var receiver = Receiver.new(usual)
  expect hear(edit receiver, packet) is :trusted(0, seen) and seen.size == 52
}

test "a frame that's padded with zeros is doubtful, and doesn't keep out a copy of its own length" {
  (s1, s2, s3) = stellar_frames()
  var receiver = Receiver.new(usual)
  for frame in [s1, s2] { expect hear(edit receiver, frame) is :trusted(..) }
  expect s3.size == 57 and hear(edit receiver, s3 + List.filled(7, u8(0))) is :doubtful(..)
  expect known(receiver) == Known {}
  expect hear(edit receiver, s3) == :trusted(70, stellars(30))
  expect known(receiver) == Known { length: 100, is_complete: true }
}
