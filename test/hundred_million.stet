// Times the built coder on a hundred million observations, and checks that they all come back. Only
// a built program uses several cores, so this also checks whole calls against ones made in pieces.

import random
import tunstall { Decoded, Decoder, Dictionary, Encoder, Frequencies, Shape }

const flight_size = 100_000_000

// This is far more than it needs, so that a slow or busy machine still passes.
const time_allowed = 10s

fn main() {
  fly("75% needles", Frequencies { ..Frequencies.of(Shape.all), needle: 18 })
  fly("90% plates", with_plates(900))
  fly("99% plates", with_plates(9900))
  fly("even", Frequencies.of(Shape.all))
}

// The other classes add up to 100.
fn with_plates(plate: Size) -> Frequencies {
  Frequencies {
    plate,
    column: 50,
    needle: 25,
    stellar: 13,
    spatial_dendrite: 7,
    capped_column: 4,
    irregular: 1,
  }
}

fn fly(title: Str, frequencies: Frequencies) {
  urn = Shape.all.flat_map(shape => List.filled(frequencies.get(shape), shape))
  var rng = random.new(1)
  flight = List.filled_by(flight_size, _ => urn[rng.below(urn.size)])

  started = Clock.monotonic()
  dictionary = Dictionary.new(Frequencies.of(flight))
  built = Clock.monotonic()
  stream = tunstall.encode(dictionary, flight)
  encoded = Clock.monotonic()
  decoded = tunstall.decode(dictionary, stream)
  ended = Clock.monotonic()

  bits = F64(stream.size * 8) / F64(flight_size)
  Console.print(
    "{title}: {bits.to_fixed(3)} bits each, for an entropy of {entropy(frequencies).to_fixed(3)}. "
      + "Counted and built in {(built - started).ms()} ms, encoded in {(encoded - built).ms()} ms, "
      + "decoded in {(ended - encoded).ms()} ms"
  )

  if decoded.observations != flight { panic("the observations changed") }
  if not decoded.damage.is_empty() { panic("a clean stream was reported as damaged") }
  if ended - started > time_allowed { panic("it took over {time_allowed}") }
  drop(decoded)
  check_link(dictionary, flight, stream, edit rng)
}

fn check_link(dictionary: Dictionary, flight: [Shape], stream: [u8], edit rng: random.Rng) {
  var encoder = Encoder.new(dictionary), sent = List<u8>(), done = 0
  while done < flight.size {
    piece = flight[done..].first_items(1 + rng.below(200))
    encoder.push(piece, edit sent)
    done += piece.size
  }

  encoder.finish(edit sent)
  if sent != stream { panic("the pieces were encoded differently") }

  // Flips seldom make an unassigned word, so some bytes are jammed too.
  for _ in 0..sent.size * 8 / 10_000 { sent[rng.below(sent.size)] ^= u8(1) << rng.below(8) }
  for _ in 0..100 {
    at = rng.below(sent.size - 3)
    sent[at..at + 3].fill(0xff)
  }

  var decoder = Decoder.new(dictionary), received = Decoded {}
  for packet in sent.chunks(64) { decoder.push(packet, edit received) }
  decoder.finish(edit received)
  if received.damage.size < 100 { panic("a jammed word wasn't reported") }
  if received != tunstall.decode(dictionary, sent) { panic("the packets were decoded differently") }
}

fn entropy(frequencies: Frequencies) -> F64 {
  counts = Shape.all.map(shape => F64(frequencies.get(shape)))
  total = counts.sum()
  counts.sum(count => count / total * (total / count).log2())
}
