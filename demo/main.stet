// Flies a simulated balloon through a cloud, and radios what it meets down a noisy link.

import random
import tunstall { Decoded, Decoder, Dictionary, Encoder, Frequencies, Shape }

// The balloon and the ground agree on these before the launch.
const forecast = Frequencies {
  plate: 900,
  column: 50,
  needle: 25,
  stellar: 13,
  spatial_dendrite: 7,
  capped_column: 4,
  irregular: 1,
}

fn main() {
  dictionary = Dictionary.new(forecast)

  // The payload sends whatever is ready after each second's observations.
  var rng = random.new(1), seen = List<Shape>(), sent = List<u8>()
  var encoder = Encoder.new(dictionary)
  for _ in 0..10 {
    observations = List.filled_by(9, _ => observe(edit rng))
    encoder.push(observations, edit sent)
    seen.extend(observations)
  }

  encoder.finish(edit sent)
  Console.print("{seen.size} observations were sent in {sent.size} bytes.")
  show("Seen", Decoded { observations: seen })
  show("Clean link", receive(dictionary, sent))

  var flipped = copy sent
  flipped[2] ^= 0x10
  show("One bit flipped", receive(dictionary, flipped))

  // These twelve bits are the third word, and no phrase has the word that's all ones.
  var jammed = copy sent
  jammed[3] = 0xff
  jammed[4] |= 0xf0
  show("One word jammed", receive(dictionary, jammed))
}

fn observe(edit rng: random.Rng) -> Shape {
  weights = Shape.all.map(shape => F64(forecast.get(shape)))
  Shape.all[rng.weighted(weights) else panic("the forecast is empty")]
}

// The ground station decodes each radio packet as it arrives.
fn receive(dictionary: Dictionary, stream: [u8]) -> Decoded {
  var decoder = Decoder.new(dictionary), decoded = Decoded {}
  for packet in stream.chunks(4) { decoder.push(packet, edit decoded) }
  decoder.finish(edit decoded)
  decoded
}

fn show(title: Str, decoded: Decoded) {
  Console.print("\n{title}:\n{decoded.observations.map(shape => "{symbol(shape)}").join("")}")
  for damage in decoded.damage { Console.print("Damage: {damage}") }
}

table symbol(shape: Shape) -> Str {
  :plate            => "."
  :column           => "C"
  :needle           => "N"
  :stellar          => "*"
  :spatial_dendrite => "D"
  :capped_column    => "H"
  :irregular        => "?"
}
