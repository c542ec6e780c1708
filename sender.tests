import sim
import ./examples { classes, frame_a, frame_b, frame_c, hex, seen_a, seen_b, seen_c, usual }
import ./helpers { frames_in, frames_of }
import ./plain
import ./plain_link { Link, Payload }
import ./shapes { Frequencies }

test "the signature's CRC is the worked example's" {
  expect framing.signature_check(usual) == 0x4638_a9b1
}

test "a short flight is one frame" {
  expect frames_of(usual, 64, []) == [hex("01 00 00 00 00 00 00 00 5E 7D B7 5A")]
  expect frames_of(usual, 64, List.filled(100, Shape.plate) + classes([2, 3, 0]))
    == [hex("01 00 00 00 00 00 FE 88 6B 00 00 01 66 89 60 A9")]
}

test "a size under 13 or over 1,024 is refused" {
  size = each(Int.min_value(), -1, 0, 12, 1025, Int.max_value())
  expect Sender.new(usual, size) fails BadFrameSize { size }
  expect "{BadFrameSize { size: 12 }}"
    == "the largest frame size has to be from 13 to 1024 bytes, not 12"
}

test "a frame is handed over when an observation doesn't fit" {
  flight = seen_a + seen_b + seen_c
  var sender = Sender.new(usual, 16), outbox = Outbox.new()
  for i, shape in flight {
    sender.push([shape], edit outbox)
    expect frames_in(outbox) == if i == 5 { [frame_a] } else if i == 11 { [frame_b] } else { [] }
    outbox.clear()
  }

  sender.finish(edit outbox)
  expect frames_in(outbox) == [frame_c]
  expect frames_of(usual, 16, flight) == [frame_a, frame_b, frame_c]
}

test "a size with a byte to spare gives the frames of the size below it" {
  flight = classes([3, 4, 5])
  last = hex("01 00 00 00 00 02 00 20 00 66 6F C6 F9")
  expect frames_of(usual, each(13, 14), flight) == [
    hex("00 00 00 00 00 00 00 00 00 4E 99 3E 93"),
    hex("00 00 00 00 00 01 00 10 00 BC E7 4B A7"),
    last,
  ]

  expect frames_of(usual, 15, flight) == [hex("00 00 00 00 00 00 00 00 01 00 00 DB 16 F2 23"), last]
}

test "two Senders can share an Outbox" {
  var first = Sender.new(usual, 64), second = Sender.new(usual, 64), outbox = Outbox.new()
  first.push(classes([0, 0]), edit outbox)
  second.finish(edit outbox)
  first.finish(edit outbox)
  expect frames_in(outbox)
    == [hex("01 00 00 00 00 00 00 00 5E 7D B7 5A"), hex("01 00 00 00 00 00 00 20 65 13 97 92")]
}

test "a flush hands over what's waiting, and a second does nothing" {
  var sender = Sender.new(usual, 64), outbox = Outbox.new()
  sender.push([:plate, :plate], edit outbox)
  for _ in 0..2 {
    sender.flush(edit outbox)
    expect frames_in(outbox) == [hex("00 00 00 00 00 00 00 20 A9 B9 97 0C")]
  }

  outbox.clear()
  sender.finish(edit outbox)
  expect frames_in(outbox) == [hex("01 00 00 00 00 02 00 00 5D F9 63 34")]
}

test "a piece that would bring the flight to 2^40 is refused whole" {
  start = (1 << 40) - 4
  var sender = Sender.new(usual, 13), outbox = Outbox.new()
  (sender.first, sender.next) = (start, start)
  sender.push(classes([3]), edit outbox)
  expect sender.push(classes([4, 5, 6]), edit outbox) fails FlightTooLong {}
  expect outbox.size() == 0

  sender.push(classes([0, 1]), edit outbox)
  expect sender.push(classes([0]), edit outbox) fails FlightTooLong {}
  sender.push([], edit outbox)
  sender.flush(edit outbox)
  sender.finish(edit outbox)
  link = Link.new(usual)
  expect frames_in(outbox)
    == [link.frame(false, start, classes([3, 0, 1])), link.frame(true, start + 3, [])]
}

test "the frames are the plain link's, in every climate and at the smallest and largest sizes" {
  frequencies = each(plain.climates + plain.cloudy)
  dictionary = Dictionary.new(frequencies)
  link = Link.new(dictionary)
  flight = plain.flight(frequencies, 1500, 1) + plain.flight(Frequencies.of(Shape.all), 1500, 2)
  for size in [13, 14, 15, 16, 64, 1023, 1024] {
    var payload = Payload { link, size }
    payload.push(flight)
    payload.finish()
    expect frames_of(dictionary, size, flight) == payload.sent
  }
}

type Call = push(List<Shape>) | plates(u8) | flush

test "each call hands over the frames that the plain link would" (calls: List<Call>, spare: u8) {
  size = 13 + Int(spare) % 16
  var sender = Sender.new(usual, size), outbox = Outbox.new()
  var payload = Payload { link: Link.new(usual), size }
  for call in calls {
    piece: List<Shape> = match call {
      :push(observations) => observations
      :plates(count) => List.filled(count, Shape.plate)
      :flush => []
    }

    sender.push(piece, edit outbox)
    payload.push(piece)
    if call is :flush {
      sender.flush(edit outbox)
      payload.flush()
    }

    expect frames_in(outbox) == payload.sent
  }

  sender.finish(edit outbox)
  payload.finish()
  expect frames_in(outbox) == payload.sent
}

test "a Sender allocates nothing once its Outbox has grown, even with a frame for each word" {
  flight = plain.flight(plain.skewed, 20_000, 3)
  var sender = Sender.new(usual, each(13, 64, 1024)), outbox = Outbox.new()
  sender.push(flight + flight, edit outbox)

  outbox.clear()
  allocated = sim.bytes_allocated(() => {
    for piece in flight.chunks(7000) {
      sender.push(piece, edit outbox)
      sender.flush(edit outbox)
    }
  })

  expect allocated == 0 and outbox.size() >= 3
}
