// Times the built Sender and Receiver on a hundred million observations in 64-byte frames, and
// checks what the ground gets when those come in order, in reverse, with every other one late, and
// with one or two bits flipped in each.

import random
import tunstall { Dictionary, Frequencies, Outbox, Receiver, Reception, Sender, Shape }

const flight_size = 100_000_000
const frame_size = 64

// For each end. It's far more than they need, so that a slow or busy machine still passes.
const time_allowed = 10s

fn main() {
  fly("75%", 300)
  fly("90%", 900)
  fly("99%", 9900)
}

// The other classes add up to 100.
fn fly(title: Str, plate: Size) {
  frequencies = Frequencies {
    plate,
    column: 50,
    needle: 25,
    stellar: 13,
    spatial_dendrite: 7,
    capped_column: 4,
    irregular: 1,
  }

  dictionary = Dictionary.new(frequencies)
  urn = Shape.all.flat_map(shape => List.filled(frequencies.get(shape), shape))
  var rng = random.new(1), outbox = Outbox.new()
  flight = List.filled_by(flight_size, _ => urn[rng.below(urn.size)])

  timed("{title} plates, sent", () => send(dictionary, flight, edit rng, edit outbox))
  forward = List.filled_by(outbox.size(), i => outbox.frame(i))
  if forward.any(frame => frame.size > frame_size) { panic("a frame is too large") }
  bits = F64(forward.sum(frame => frame.size) * 8) / F64(flight_size)
  Console.print("  {forward.size} frames, {bits.to_fixed(3)} bits each")

  for (order, frames) in [("in order", forward[..]), ("in reverse", forward.reversed()[..])] {
    timed("  received {order}", () => receive(dictionary, flight, frames, []))
    (early, late) = (every_other(frames, 0), every_other(frames, 1))
    timed("  received {order}, half of them late", () => receive(dictionary, flight, early, late))
  }

  once = forward.map(frame => hit(frame, 1, edit rng))
  timed("  received with one flip in each", () => repair_all(dictionary, flight, once))
  twice = forward.map(frame => hit(frame, 2, edit rng))
  timed("  received with two flips in each", () => doubt_all(dictionary, twice))
}

// Flips `count` different bits.
fn hit(frame: [u8], count: Size, edit rng: random.Rng) -> List<u8> {
  var packet = copy frame, bits = List<Int>()
  while bits.size < count { bits.push_unique(rng.below(8 * frame.size)) }
  for bit in bits { packet[bit / 8] ^= u8(0x80) >> (bit % 8) }
  packet
}

fn repair_all(dictionary: Dictionary, flight: [Shape], packets: [List<u8>]) {
  var receiver = Receiver.new(dictionary), reception = Reception.new(), done = 0
  for packet in packets {
    receiver.receive(packet, edit reception)
    :trusted(frame) = reception.verdict() else panic("a frame with one flip wasn't trusted")
    if not frame.is_repaired or frame.first_index != done { panic("it wasn't repaired in place") }
    done += frame.observations.size
    if frame.observations != flight[frame.first_index..done] { panic("the observations changed") }
  }

  if not receiver.is_complete() or done != flight.size { panic("it isn't complete") }
}

fn doubt_all(dictionary: Dictionary, packets: [List<u8>]) {
  var receiver = Receiver.new(dictionary), reception = Reception.new()
  for packet in packets {
    receiver.receive(packet, edit reception)
    if reception.verdict() is not :doubtful(_) { panic("a frame with two flips wasn't doubtful") }
  }
}

fn every_other(frames: [[u8]], first: Size) -> List<[u8]> {
  List.filled_by((frames.size - first).ceil_div(2), i => frames[first + 2 * i])
}

fn send(dictionary: Dictionary, flight: [Shape], edit rng: random.Rng, edit outbox: Outbox) {
  var sender = Sender.new(dictionary, frame_size), done = 0
  while done < flight.size {
    piece = flight[done..].first_items(1 + rng.below(200))
    sender.push(piece, edit outbox)
    done += piece.size
  }

  sender.finish(edit outbox)
}

// Until the late frames come, they're as good as lost.
fn receive(dictionary: Dictionary, flight: [Shape], early: [[u8]], late: [[u8]]) {
  var receiver = Receiver.new(dictionary)
  (count, reach) = trust_all(edit receiver, flight, early)
  gaps = receiver.missing()
  if not (late.size - 1 <= gaps.size <= late.size) { panic("a lost frame should be one gap") }
  if count + gaps.sum(gap => gap.last - gap.first + 1) != reach {
    panic("the gaps aren't the rest")
  }

  if receiver.is_complete() != late.is_empty() { panic("it's complete when nothing is lost") }

  (rest, _) = trust_all(edit receiver, flight, late)
  if count + rest != flight.size { panic("some observations weren't yielded once") }
  if not receiver.is_complete() or receiver.length() != flight.size { panic("it isn't complete") }
}

// Returns how many observations the frames yielded, and how far they reached.
fn trust_all(edit receiver: Receiver, flight: [Shape], frames: [[u8]]) -> (Int, Int) {
  var reception = Reception.new(), count = 0, reach = 0
  for packet in frames {
    receiver.receive(packet, edit reception)
    :trusted(frame) = reception.verdict() else panic("a sound frame wasn't trusted")
    end = frame.first_index + frame.observations.size
    if frame.observations != flight[frame.first_index..end] { panic("the observations changed") }
    (count, reach) = (count + frame.observations.size, max(reach, end))
  }

  (count, reach)
}

fn timed<E>(title: Str, work: fn() fails E) fails E {
  started = Clock.monotonic()
  work()
  took = Clock.monotonic() - started
  Console.print("{title} in {took.ms()} ms")
  if took > time_allowed { panic("it took over {time_allowed}") }
}
