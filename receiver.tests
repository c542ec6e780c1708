// A Receiver's verdicts, and what it knows of its flight. Repairs, conflicts and known limits have
// files of their own.

import sim
import ./examples { classes, frame_a, frame_b, frame_c, hex, seen_a, seen_b, seen_c, usual }
import ./hearing { Known, hear, heard_in, known, link }
import ./helpers { frames_of_pieces }
import ./plain
import ./plain_link { Ground, Link, Payload, flipped }
import ./shapes { Frequencies }

test "a new Reception is unreadable" { expect heard_in(Reception.new()) == :unreadable }

test "a flight with no observations is complete with its one frame" {
  var receiver = Receiver.new(usual)
  expect known(receiver) == Known {}
  expect hear(edit receiver, hex("01 00 00 00 00 00 00 00 5E 7D B7 5A")) == :trusted(0, [])
  expect known(receiver) == Known { length: 0, is_complete: true }
}

test "frames are trusted out of order, and a repeat is surplus" {
  var receiver = Receiver.new(usual)
  expect hear(edit receiver, frame_c) == :trusted(11, seen_c)
  expect known(receiver) == Known { missing: [Gap { first: 0, last: 10 }], length: 13 }
  expect hear(edit receiver, frame_a) == :trusted(0, seen_a)
  expect known(receiver) == Known { missing: [Gap { first: 5, last: 10 }], length: 13 }
  expect hear(edit receiver, frame_a) == :surplus
  expect known(receiver) == Known { missing: [Gap { first: 5, last: 10 }], length: 13 }
  expect hear(edit receiver, frame_b) == :trusted(5, seen_b)
  expect known(receiver) == Known { length: 13, is_complete: true }
}

test "a flight whose link is lost isn't complete, and cut frames change nothing" {
  var receiver = Receiver.new(usual)
  expect hear(edit receiver, frame_a) is :trusted(..)
    and hear(edit receiver, frame_b) is :trusted(..)
  expect known(receiver) == Known {}
  expect hear(edit receiver, frame_c[..11]) == :unreadable
  expect hear(edit receiver, frame_a[..14]) == :unreadable
  expect hear(edit receiver, frame_a[..13]) == :doubtful(classes([3, 0]), [])
  expect known(receiver) == Known {}
}

test "a packet is readable from 12 to 1,024 bytes, if an encoder writes its stream's length" {
  for size in 0..1030 {
    var receiver = Receiver.new(usual)
    packet = link.seal(0, 0, List.filled(max(size - 10, 0), u8(0))).first_items(size).list()
    heard = hear(edit receiver, packet)
    is_readable = 12 <= size <= 1024 and size % 3 != 2
    expect if is_readable { heard is :trusted(..) } else { heard == :unreadable }
  }
}

test "a good check doesn't excuse a first byte over 1, or an unassigned word" {
  var receiver = Receiver.new(usual)
  expect hear(edit receiver, link.seal(each(2, 3, 128, 255), 0, [0, 0])) == :doubtful([], [])
  report = Damage { cause: :unassigned_word, word_index: 0, position: 0 }
  expect hear(edit receiver, link.seal(1, 0, plain.pack([682]))) == :doubtful([], [report])
  expect hear(edit receiver, link.seal(1, 0, plain.pack([4093, 0]))) == :doubtful([], [report])
  expect known(receiver) == Known {}
}

test "empty frames are trusted after a flight is complete, and it stays complete" {
  var receiver = Receiver.new(usual)
  for frame in [frame_a, frame_b, frame_c] { expect hear(edit receiver, frame) is :trusted(..) }
  for _ in 0..2 {
    expect hear(edit receiver, hex("00 00 00 00 00 0D 00 00 9A 0F 24 97")) == :trusted(13, [])
  }

  expect hear(edit receiver, hex("00 00 00 00 00 07 00 00 97 98 A1 41")) == :trusted(7, [])
  expect known(receiver) == Known { length: 13, is_complete: true }
}

test "padding bits needn't be zero if the check covers them" {
  var receiver = Receiver.new(usual)
  expect hear(edit receiver, hex("01 00 00 00 00 00 00 2F F5 AC 8A 03"))
    == :trusted(0, classes([0, 0]))
  expect known(receiver) == Known { length: 2, is_complete: true }
  expect hear(edit receiver, hex("01 00 00 00 00 00 00 20 65 13 97 92")) == :surplus
}

test "the fullest frame can start at the highest index" {
  dictionary = Dictionary.new(Frequencies { plate: 1 })
  (first, plates) = ((1 << 40) - 1, List.filled(676 * 682 - 1, Shape.plate))
  frame = Link.new(dictionary).frame(true, first, plates)
  var receiver = Receiver.new(dictionary)
  expect frame.size == 1024 and hear(edit receiver, frame) == :trusted(first, plates)
  expect known(receiver)
    == Known { missing: [Gap { first: 0, last: first - 1 }], length: first + plates.size }
}

test "a frame is doubtful with a slightly different dictionary, and trusted with the same one" {
  other = Dictionary.new(Frequencies { plate: 91, column: 7, needle: 3 })
  same = Dictionary.new(Frequencies { plate: 900, column: 70, needle: 30 })
  var stranger = Receiver.new(other), twin = Receiver.new(same)
  expect hear(edit stranger, frame_a) is :doubtful(..)
  expect hear(edit twin, frame_a) == :trusted(0, seen_a)
}

test "a ground with huge frequencies trusts frames from small ones in the same proportions" {
  dictionary = Dictionary.new(plain.huge)
  var receiver = Receiver.new(dictionary)
  expect hear(edit receiver, frame_a) == :trusted(0, seen_a)
  expect hear(edit receiver, frame_b) == :trusted(5, seen_b)
  expect hear(edit receiver, frame_c) == :trusted(11, seen_c)
  expect known(receiver) == Known { length: 13, is_complete: true }
}

type Spot = Int where 0 <= it <= 12
type Count = Int where 0 <= it <= 4
type Packet = frame(Spot, Count) | last(Spot, Count) | sealed(u8, u32, List<u8>) | noise(List<u8>)
type Hit = missed | once(u16) | twice(u16, u16)

test "any packets are judged as the plain link would" (packets: List<(Packet, Hit)>) {
  var receiver = Receiver.new(usual), reception = Reception.new(), ground = Ground.new(link)
  for (packet, hit) in packets {
    sent: List<u8> = match packet {
      :frame(index, count) => link.frame(false, index, List.filled(count, Shape.column))
      :last(index, count) => link.frame(true, index, List.filled(count, Shape.stellar))
      :sealed(first_byte, index, stream) => link.seal(first_byte % 3, Int(index) * 256, stream)
      :noise(noise) => noise
    }

    bits: List<u16> = match hit {
      :missed => []
      :once(bit) => [bit]
      :twice(bit, other) => [bit, other]
    }

    bytes = if sent.is_empty() {
      sent
    } else {
      flipped(sent, bits.map(bit => bit % (8 * sent.size)))
    }

    receiver.receive(bytes, edit reception)
    expect heard_in(reception) == ground.receive(bytes)
    (missing, length) = (ground.missing(), ground.length())
    expect known(receiver) == Known { missing, length, is_complete: ground.is_complete() }
  }
}

test "however frames arrive, what's trusted is right and new, and the rest is missing" (
  pieces: List<(List<Shape>, Bool)>,
  spare: u8,
  arrivals: List<u8>,
) {
  flight = pieces.flat_map(piece => piece.0)
  frames = frames_of_pieces(usual, 13 + spare % 8, pieces)
  var receiver = Receiver.new(usual), yielded = List<Bool>()

  // At the end they're all sent again, so that the flight is completed.
  for frame in arrivals.map(pick => frames[pick % frames.size]) + frames {
    match hear(edit receiver, frame) {
      :trusted(first, observations) => {
        end = first + observations.size
        yielded.grow_to(end, false)
        expect observations == flight[first..end] and not yielded[first..end].has(true)
        yielded[first..end].fill(true)
      }
      other => expect other == :surplus
    }

    var present = List.filled(yielded.size, true)
    for gap in receiver.missing() { present[gap.first..gap.last + 1].fill(false) }
    expect present == yielded
  }

  expect yielded == List.filled(flight.size, true)
  expect known(receiver) == Known { length: flight.size, is_complete: true }
}

test "a Receiver allocates nothing once its Reception has grown, even with a frame for each word" {
  var payload = Payload { link, size: each(13, 64, 375, 1024) }
  payload.push(plain.flight(plain.skewed, 20_000, 3))
  payload.finish()
  var frames = if each(false, true) { payload.sent.reversed() } else { copy payload.sent }
  flips = each(0..=2)
  for i, edit frame in frames {
    for k in 0..flips { plain.flip(edit frame, (37 * i + k) % (8 * frame.size)) }
  }

  var reception = Reception.new(), earlier = Receiver.new(usual), receiver = Receiver.new(usual)
  for frame in frames { earlier.receive(frame, edit reception) }
  receiver.receive(frames[0], edit reception)
  allocated = sim.bytes_allocated(() => {
    for frame in frames { receiver.receive(frame, edit reception) }
  })

  expect allocated == 0
  expect receiver.is_complete() == (flips == 0 or (flips == 1 and payload.size <= 375))
}
