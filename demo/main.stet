// Flies a simulated balloon through a cloud, and radios what it meets down a noisy link.

import random
import tunstall {
  Decoded, Decoder, Dictionary, Encoder, Frequencies, Outbox, Receiver, Reception, Sender, Shape,
  Verdict,
}

// The balloon and the ground agree on these before the launch.
const forecast = Frequencies {
  plate: 900,
  column: 50,
  needle: 25,
  stellar: 13,
  spatial_dendrite: 7,
  capped_column: 4,
  irregular: 1,
}

fn main() {
  dictionary = Dictionary.new(forecast)

  // The payload sends whatever is ready after each second's observations.
  var rng = random.new(1), seen = List<Shape>(), sent = List<u8>()
  var encoder = Encoder.new(dictionary)
  for _ in 0..10 {
    observations = List.filled_by(9, _ => observe(edit rng))
    encoder.push(observations, edit sent)
    seen.extend(observations)
  }

  encoder.finish(edit sent)
  Console.print("{seen.size} observations were sent in {sent.size} bytes.")
  show("Seen", Decoded { observations: seen })
  show("Clean link", receive(dictionary, sent))

  var flipped = copy sent
  flipped[2] ^= 0x10
  show("One bit flipped", receive(dictionary, flipped))

  // These twelve bits are the third word, and no phrase has the word that's all ones.
  var jammed = copy sent
  jammed[3] = 0xff
  jammed[4] |= 0xf0
  show("One word jammed", receive(dictionary, jammed))

  show_frames(dictionary, seen)
}

// Sends the same flight in frames, which are tiny so that there are several.
fn show_frames(dictionary: Dictionary, seen: [Shape]) {
  var sender = Sender.new(dictionary, 13), outbox = Outbox.new()
  sender.push(seen, edit outbox)
  sender.finish(edit outbox)
  frames = List.filled_by(outbox.size(), i => outbox.frame(i))
  Console.print("\nThe same flight in {frames.size} frames, on a lossy link:")

  var hit_twice = copy frames[1], hit_once = copy frames[3]
  hit_twice[6] ^= 0x10
  hit_twice[12] ^= 0x01
  hit_once[6] ^= 0x10
  var receiver = Receiver.new(dictionary), reception = Reception.new()
  for (title, packet) in [
    ("Frame 0", frames[0]),
    ("Frame 1, two bits flipped", hit_twice[..]),
    ("Frame 2, cut short", frames[2][..11]),
    ("Frame 5, early", frames[5]),
    ("Frame 3, one bit flipped", hit_once[..]),
    ("Frame 3 again", frames[3]),
  ] {
    receiver.receive(packet, edit reception)
    show_verdict(title, reception.verdict())
  }

  show_progress(receiver)
  for i in [1, 2, 4] {
    receiver.receive(frames[i], edit reception)
    show_verdict("Frame {i}, sent again", reception.verdict())
  }

  show_progress(receiver)
}

fn show_verdict(title: Str, verdict: Verdict) {
  said = match verdict {
    :unreadable => "unreadable"
    :doubtful(frame) => "doubtful, perhaps {symbols(frame.guesses)}"
    :surplus => "surplus"
    :conflicting => "conflicting"
    :trusted(frame) => {
      how = if frame.is_repaired { "repaired and trusted" } else { "trusted" }
      "{how} at {frame.first_index}: {symbols(frame.observations)}"
    }
  }

  Console.print("{"{title}:".pad_end(27)}{said}")
}

fn show_progress(receiver: Receiver) {
  if receiver.length() is some(length) { Console.print("The flight has {length} observations.") }
  for gap in receiver.missing() { Console.print("Missing: {gap.first} to {gap.last}") }
  Console.print(if receiver.is_complete() { "It's complete." } else { "It isn't complete." })
}

fn observe(edit rng: random.Rng) -> Shape {
  weights = Shape.all.map(shape => F64(forecast.get(shape)))
  Shape.all[rng.weighted(weights) else panic("the forecast is empty")]
}

// The ground station decodes each radio packet as it arrives.
fn receive(dictionary: Dictionary, stream: [u8]) -> Decoded {
  var decoder = Decoder.new(dictionary), decoded = Decoded {}
  for packet in stream.chunks(4) { decoder.push(packet, edit decoded) }
  decoder.finish(edit decoded)
  decoded
}

fn show(title: Str, decoded: Decoded) {
  Console.print("\n{title}:\n{symbols(decoded.observations)}")
  for damage in decoded.damage { Console.print("Damage: {damage}") }
}

fn symbols(shapes: [Shape]) -> Text { shapes.map(shape => "{symbol(shape)}").join("") }

table symbol(shape: Shape) -> Str {
  :plate            => "."
  :column           => "C"
  :needle           => "N"
  :stellar          => "*"
  :spatial_dendrite => "D"
  :capped_column    => "H"
  :irregular        => "?"
}
