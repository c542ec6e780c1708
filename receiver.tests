import sim
import ./examples {
  classes, frame_a, frame_b, frame_c, frame_d, hex, seen_a, seen_b, seen_c, usual,
}
import ./hearing { Known, changed, hear, heard_in, known, link, stellar_frames, stellars }
import ./helpers { frames_of, frames_of_pieces }
import ./plain
import ./plain_link { Ground, Link, Payload, flipped }
import ./shapes { Frequencies }

test "a flight with no observations is complete with its one frame" {
  var receiver = Receiver.new(usual)
  expect known(receiver) == Known {}
  expect hear(edit receiver, hex("01 00 00 00 00 00 00 00 5E 7D B7 5A")) == :trusted(0, [])
  expect known(receiver) == Known { length: 0, is_complete: true }
}

test "frames are trusted out of order, and a repeat is surplus" {
  var receiver = Receiver.new(usual)
  expect hear(edit receiver, frame_c) == :trusted(11, seen_c)
  expect known(receiver) == Known { missing: [Gap { first: 0, last: 10 }], length: 13 }
  expect hear(edit receiver, frame_a) == :trusted(0, seen_a)
  expect known(receiver) == Known { missing: [Gap { first: 5, last: 10 }], length: 13 }
  expect hear(edit receiver, frame_a) == :surplus
  expect known(receiver) == Known { missing: [Gap { first: 5, last: 10 }], length: 13 }
  expect hear(edit receiver, frame_b) == :trusted(5, seen_b)
  expect known(receiver) == Known { length: 13, is_complete: true }
}

test "a flight whose link is lost isn't complete, and cut frames change nothing" {
  var receiver = Receiver.new(usual)
  expect hear(edit receiver, frame_a) is :trusted(..)
    and hear(edit receiver, frame_b) is :trusted(..)
  expect known(receiver) == Known {}
  expect hear(edit receiver, frame_c[..11]) == :unreadable
  expect hear(edit receiver, frame_a[..14]) == :unreadable
  expect hear(edit receiver, frame_a[..13]) == :doubtful(classes([3, 0]), [])
  expect known(receiver) == Known {}
}

test "a frame is doubtful with a slightly different dictionary, and trusted with the same one" {
  other = Dictionary.new(Frequencies { plate: 91, column: 7, needle: 3 })
  same = Dictionary.new(Frequencies { plate: 900, column: 70, needle: 30 })
  var stranger = Receiver.new(other), twin = Receiver.new(same)
  expect hear(edit stranger, frame_a) is :doubtful(..)
  expect hear(edit twin, frame_a) == :trusted(0, seen_a)
}

test "a ground with huge frequencies trusts frames from small ones in the same proportions" {
  dictionary = Dictionary.new(plain.huge)
  var receiver = Receiver.new(dictionary)
  expect hear(edit receiver, frame_a) == :trusted(0, seen_a)
  expect hear(edit receiver, frame_b) == :trusted(5, seen_b)
  expect hear(edit receiver, frame_c) == :trusted(11, seen_c)
  expect known(receiver) == Known { length: 13, is_complete: true }
}

test "an empty last frame gives the length, and nothing may end again or reach past it" {
  last = hex("01 00 00 00 00 02 00 00 5D F9 63 34")
  var receiver = Receiver.new(usual)
  expect hear(edit receiver, last) == :trusted(2, [])
  expect hear(edit receiver, last) == :surplus and hear(edit receiver, frame_b) == :conflicting
  expect known(receiver) == Known { missing: [Gap { first: 0, last: 1 }], length: 2 }
}

test "a last frame is conflicting if a trusted one reaches past it, even an empty one" {
  var receiver = Receiver.new(usual)
  for _ in 0..2 {
    expect hear(edit receiver, link.frame(false, 14, [])) == :trusted(14, [])
  }

  expect hear(edit receiver, frame_c) == :conflicting
  expect known(receiver) == Known { missing: [Gap { first: 0, last: 13 }] }
}

test "a good check doesn't excuse a first byte over 1, or an unassigned word" {
  var receiver = Receiver.new(usual)
  expect hear(edit receiver, link.seal(each(2, 3, 128, 255), 0, [0, 0])) == :doubtful([], [])
  report = Damage { cause: :unassigned_word, word_index: 0, position: 0 }
  expect hear(edit receiver, link.seal(1, 0, plain.pack([682]))) == :doubtful([], [report])
  expect hear(edit receiver, link.seal(1, 0, plain.pack([4093, 0]))) == :doubtful([], [report])
  expect known(receiver) == Known {}
}

test "a packet is readable from 12 to 1,024 bytes, if an encoder writes its stream's length" {
  for size in 0..1030 {
    var receiver = Receiver.new(usual)
    packet = link.seal(0, 0, List.filled(max(size - 10, 0), u8(0))).first_items(size).list()
    heard = hear(edit receiver, packet)
    is_readable = 12 <= size <= 1024 and size % 3 != 2
    expect if is_readable { heard is :trusted(..) } else { heard == :unreadable }
  }
}

test "the fullest frame can start at the highest index" {
  dictionary = Dictionary.new(Frequencies { plate: 1 })
  (first, plates) = ((1 << 40) - 1, List.filled(676 * 682 - 1, Shape.plate))
  frame = Link.new(dictionary).frame(true, first, plates)
  var receiver = Receiver.new(dictionary)
  expect frame.size == 1024 and hear(edit receiver, frame) == :trusted(first, plates)
  expect known(receiver)
    == Known { missing: [Gap { first: 0, last: first - 1 }], length: first + plates.size }
}

type Spot = Int where 0 <= it <= 12
type Count = Int where 0 <= it <= 4
type Packet = frame(Spot, Count) | last(Spot, Count) | sealed(u8, u32, List<u8>) | noise(List<u8>)
type Hit = missed | once(u16) | twice(u16, u16)

test "any packets are judged as the plain link would" (packets: List<(Packet, Hit)>) {
  var receiver = Receiver.new(usual), reception = Reception.new(), ground = Ground.new(link)
  for (packet, hit) in packets {
    sent: List<u8> = match packet {
      :frame(index, count) => link.frame(false, index, List.filled(count, Shape.column))
      :last(index, count) => link.frame(true, index, List.filled(count, Shape.stellar))
      :sealed(first_byte, index, stream) => link.seal(first_byte % 3, Int(index) * 256, stream)
      :noise(noise) => noise
    }

    bits: List<u16> = match hit {
      :missed => []
      :once(bit) => [bit]
      :twice(bit, other) => [bit, other]
    }

    bytes = if sent.is_empty() {
      sent
    } else {
      flipped(sent, bits.map(bit => bit % (8 * sent.size)))
    }

    receiver.receive(bytes, edit reception)
    expect heard_in(reception) == ground.receive(bytes)
    (missing, length) = (ground.missing(), ground.length())
    expect known(receiver) == Known { missing, length, is_complete: ground.is_complete() }
  }
}

test "a Receiver allocates nothing once its Reception has grown, even with a frame for each word" {
  var payload = Payload { link, size: each(13, 64, 375, 1024) }
  payload.push(plain.flight(plain.skewed, 20_000, 3))
  payload.finish()
  var frames = if each(false, true) { payload.sent.reversed() } else { copy payload.sent }
  flips = each(0..=2)
  for i, edit frame in frames {
    for k in 0..flips { plain.flip(edit frame, (37 * i + k) % (8 * frame.size)) }
  }

  var reception = Reception.new(), earlier = Receiver.new(usual), receiver = Receiver.new(usual)
  for frame in frames { earlier.receive(frame, edit reception) }
  receiver.receive(frames[0], edit reception)
  allocated = sim.bytes_allocated(() => {
    for frame in frames { receiver.receive(frame, edit reception) }
  })

  expect allocated == 0
  expect receiver.is_complete() == (flips == 0 or (flips == 1 and payload.size <= 375))
}

test "however frames arrive, what's trusted is right and new, and the rest is missing" (
  pieces: List<(List<Shape>, Bool)>,
  spare: u8,
  arrivals: List<u8>,
) {
  flight = pieces.flat_map(piece => piece.0)
  frames = frames_of_pieces(usual, 13 + spare % 8, pieces)
  var receiver = Receiver.new(usual), yielded = List<Bool>()

  // At the end they're all sent again, so that the flight is completed.
  for frame in arrivals.map(pick => frames[pick % frames.size]) + frames {
    match hear(edit receiver, frame) {
      :trusted(first, observations) => {
        end = first + observations.size
        yielded.grow_to(end, false)
        expect observations == flight[first..end] and not yielded[first..end].has(true)
        yielded[first..end].fill(true)
      }
      other => expect other == :surplus
    }

    var present = List.filled(yielded.size, true)
    for gap in receiver.missing() { present[gap.first..gap.last + 1].fill(false) }
    expect present == yielded
  }

  expect yielded == List.filled(flight.size, true)
  expect known(receiver) == Known { length: flight.size, is_complete: true }
}

test "a flight that four flips cut short isn't complete once a frame reaches past its end" {
  (s1, s2, s3) = stellar_frames()
  var receiver = Receiver.new(usual)
  expect hear(edit receiver, flipped(s1, [150, 176, 212, 299])) is :repaired(0, seen)
    and seen.size == 47
  expect known(receiver) == Known { length: 47, is_complete: true }
  expect hear(edit receiver, s1) == :surplus
  expect known(receiver) == Known { length: 47, is_complete: true }
  for frame in [s2, s3] {
    expect hear(edit receiver, frame) == :conflicting
    expect known(receiver) == Known { length: 47 }
  }
}

test "a flight isn't complete if a stray frame disagrees with it, whichever comes first" {
  (s1, s2, s3) = stellar_frames()
  dendrites = List.filled(10, Shape.spatial_dendrite)
  stray = frames_of(usual, 64, dendrites)[0]

  var early = Receiver.new(usual)
  expect hear(edit early, stray) == :trusted(0, dendrites)
  expect known(early) == Known { length: 10, is_complete: true }
  for frame in [s1, s2, s3] { expect hear(edit early, frame) == :conflicting }
  expect known(early) == Known { length: 10 }

  var late = Receiver.new(usual)
  for frame in [s1, s2, s3] { expect hear(edit late, frame) is :trusted(..) }
  expect known(late) == Known { length: 100, is_complete: true }
  expect hear(edit late, stray) == :conflicting and hear(edit late, s1) == :surplus
  expect known(late) == Known { length: 100 }
}

test "the true last frame is conflicting after a burst has got a frame trusted far past it" {
  (s1, s2, s3) = stellar_frames()
  var receiver = Receiver.new(usual)
  expect hear(edit receiver, changed(s1, 1, hex("51 A8 FE"))) is :repaired(350_727_569_408, _)
  expect hear(edit receiver, s1) == :trusted(0, stellars(35))
  expect hear(edit receiver, s2) == :trusted(35, stellars(35))
  expect hear(edit receiver, s3) == :conflicting
  expect known(receiver) == Known { missing: [Gap { first: 70, last: 350_727_569_407 }] }
}

test "repeats are harmless, even repaired ones and those of the last frame" {
  var receiver = Receiver.new(usual)
  expect hear(edit receiver, frame_c) is :trusted(..)
    and hear(edit receiver, frame_a) is :trusted(..)
  expect hear(edit receiver, frame_c) == :surplus
  expect hear(edit receiver, changed(frame_a, 8, [0x03])) == :surplus
  expect hear(edit receiver, frame_b) == :trusted(5, seen_b)
  expect known(receiver) == Known { length: 13, is_complete: true }
  expect hear(edit receiver, frame_b) == :surplus
  expect hear(edit receiver, changed(frame_c, 0, [0x00])) == :surplus
  expect known(receiver) == Known { length: 13, is_complete: true }
}

test "an overlap is conflicting, repaired or not, and the flight goes on but is never complete" {
  var receiver = Receiver.new(usual)
  expect hear(edit receiver, frame_a) == :trusted(0, seen_a)
  expect hear(edit receiver, frame_d) == :conflicting
  expect hear(edit receiver, changed(frame_d, 5, [0x02])) == :conflicting
  expect hear(edit receiver, frame_b) == :trusted(5, seen_b)
  expect hear(edit receiver, frame_c) == :trusted(11, seen_c)
  expect known(receiver) == Known { length: 13 }
}

test "a frame whose indexes are all trusted is surplus, whatever its observations" {
  var receiver = Receiver.new(usual)
  for frame in [frame_a, frame_b, frame_c] { expect hear(edit receiver, frame) is :trusted(..) }
  expect hear(edit receiver, frame_d) == :surplus
  expect known(receiver) == Known { length: 13, is_complete: true }
}

test "a trusted frame that comes again as the last is conflicting" {
  var receiver = Receiver.new(usual)
  expect hear(edit receiver, frame_a) is :trusted(..)
  expect hear(edit receiver, hex("01 00 00 00 00 00 00 00 01 00 20 02 90 91 81 EC")) == :conflicting
  expect known(receiver) == Known {}
}

test "an empty frame past the end is conflicting, and so is a last frame with a new index" {
  empty = hex("00 00 00 00 00 0E 00 00 98 49 9A CE")
  longer = hex("01 00 00 00 00 0A 00 00 00 00 00 00 F7 D7 FC 49")
  var receiver = Receiver.new(usual)
  expect hear(edit receiver, frame_c) is :trusted(..)
  expect hear(edit receiver, each([empty, longer])) == :conflicting
  expect known(receiver) == Known { missing: [Gap { first: 0, last: 10 }], length: 13 }
}

type FewFlips = List<u16> where it.size <= 3

test "a flight's own frames never conflict, even with up to three flips in each" (
  pieces: List<(List<Shape>, Bool)>,
  spare: u8,
  arrivals: List<(u8, FewFlips)>,
) {
  frames = frames_of_pieces(usual, 13 + spare % 8, pieces)
  var receiver = Receiver.new(usual)
  for (pick, flips) in arrivals {
    frame = frames[pick % frames.size]
    expect hear(edit receiver, flipped(frame, flips.map(bit => bit % (8 * frame.size))))
      != :conflicting
  }

  for frame in frames { expect hear(edit receiver, frame) != :conflicting }
  expect receiver.is_complete()
}

test "a wrong dictionary that has the same check is trusted, with no repair" {
  balloon = Dictionary.new(plain.counted([650, 66, 80, 15, 24, 0, 0]))
  frame = hex("01 00 00 00 00 00 0D 90 D0 F3 4C B6")
  expect frames_of(balloon, 64, classes([0, 1, 2])) == [frame]

  ground = Dictionary.new(plain.counted([806, 34, 92, 18, 34, 0, 0]))
  var receiver = Receiver.new(ground)
  expect hear(edit receiver, frame) == :trusted(0, classes([0, 0, 1, 0, 0, 0, 0, 0, 0]))
}

test "a frame that's padded with zeros is doubtful, and doesn't keep out a copy of its own length" {
  (s1, s2, s3) = stellar_frames()
  var receiver = Receiver.new(usual)
  for frame in [s1, s2] { expect hear(edit receiver, frame) is :trusted(..) }
  expect s3.size == 57 and hear(edit receiver, s3 + List.filled(7, u8(0))) is :doubtful(..)
  expect known(receiver) == Known {}
  expect hear(edit receiver, s3) == :trusted(70, stellars(30))
  expect known(receiver) == Known { length: 100, is_complete: true }
}

test "a burst of 30 bits can be trusted with no repair" {
  var packet = stellar_frames().0
  for i, noise in hex("61 D8 F4 EE") { packet[58 + i] ^= noise }
  var receiver = Receiver.new(usual)
  expect hear(edit receiver, packet) is :trusted(0, seen) and seen.size == 52
}
