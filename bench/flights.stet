// Times the coder on three skewed flights, and on some tiny and unusual ones.
//
//     stet build bench/flights.stet -o tmp/flights && tmp/flights [unusual | tiny]

import random
import tunstall { Decoded, Decoder, Dictionary, Encoder, Frequencies, Shape }

const flight_size = 100_000_000
const rounds = 10
const largest_piece = 200
const packet_size = 64
const bits_per_flip = 10_000

// A weight for each class, in order.
type Weights = [Int; 7]

fn main() {
  match Env.args() {
    [] => skewed()
    ["unusual"] => unusual()
    ["tiny"] => tiny()
    else => Log.line("usage: flights [unusual | tiny]")
  }
}

fn skewed() {
  total = fly("75%", [300, 50, 25, 13, 7, 4, 1], flight_size)
    + fly("90%", [900, 50, 25, 13, 7, 4, 1], flight_size)
    + fly("99%", [9900, 50, 25, 13, 7, 4, 1], flight_size)

  Console.print("{rounds} rounds took {total.ms()} ms")
}

fn unusual() {
  _ = fly("75% needles, the rest even", [1, 1, 18, 1, 1, 1, 1], flight_size)
  _ = fly("90% needles, the rest even", [1, 1, 54, 1, 1, 1, 1], flight_size)
  _ = fly("even", [1, 1, 1, 1, 1, 1, 1], flight_size)
  _ = fly("two classes", [0, 1, 0, 1, 0, 0, 0], flight_size)
  _ = fly("one class", [0, 0, 0, 0, 0, 0, 1], flight_size)
}

fn tiny() {
  var rng = random.new(1)
  flights = List.filled_by(100, _ => make_up([900, 50, 25, 13, 7, 4, 1], 20, edit rng))
  forecast = Frequencies.of(flights.flatten())
  dictionary = Dictionary.new(forecast) catch _ { panic("the flights aren't empty") }
  streams = flights.map(flight => tunstall.encode(dictionary, flight))

  repeat("count", 1_000_000, i => Frequencies.of(flights[i % 100]).plate)
  repeat("dictionary", 1000, i => {
    built = Dictionary.new(Frequencies { ..forecast, irregular: i }) catch _ { return 0 }
    built.phrase(0).map(phrase => phrase.size) else 0
  })

  repeat("encode", 1_000_000, i => tunstall.encode(dictionary, flights[i % 100]).size)
  repeat("decode", 1_000_000, i => tunstall.decode(dictionary, streams[i % 100]).observations.size)
}

// The sum is printed so that the work can't be optimized away.
fn repeat(title: Str, count: Int, work: fn(Size) -> Int) {
  var time = 0s
  sum = timed(edit time, () => {
    var total = 0
    for i in 0..count { total += work(i) }
    total
  })

  Console.print("20 observations: {title} {time.micros() * 1000 / count} ns (sum {sum})")
}

data Times {
  count: Duration = 0s,
  dictionary: Duration = 0s,
  encode: Duration = 0s,
  decode: Duration = 0s,
  payload: Duration = 0s,
  ground: Duration = 0s,
}

fn Times.total(self) -> Duration {
  @count + @dictionary + @encode + @decode + @payload + @ground
}

fn Times.text(self) -> Text {
  [
    ("count", @count),
    ("dictionary", @dictionary),
    ("encode", @encode),
    ("decode", @decode),
    ("payload", @payload),
    ("ground", @ground),
    ("in all", @total()),
  ]
    .map(((name, time)) => {
      "{name} {(time.float_seconds() * 1000.0 / F64(rounds)).to_fixed(1)}"
    })
    .join(", ")
}

fn make_up(weights: Weights, size: Size, edit rng: random.Rng) -> List<Shape> {
  urn = Shape.all.flat_map(shape => List.filled(weights[Int(shape)], shape))
  List.filled_by(size, _ => urn[rng.below(urn.size)])
}

fn fly(title: Str, weights: Weights, size: Size) -> Duration {
  var rng = random.new(1), times = Times {}, received = 0
  flight = make_up(weights, size, edit rng)
  for _ in 0..rounds { received += round(flight, edit rng, edit times) }
  Console.print("{title}, in ms: {times.text()} ({received} received)")
  times.total()
}

// Returns how many observations came down the noisy link.
fn round(flight: [Shape], edit rng: random.Rng, edit times: Times) -> Int {
  frequencies = timed(edit times.count, () => Frequencies.of(flight))
  dictionary = timed(edit times.dictionary, () => {
    Dictionary.new(frequencies) catch _ { panic("the flight isn't empty") }
  })

  stream = timed(edit times.encode, () => tunstall.encode(dictionary, flight))
  decoded = timed(edit times.decode, () => tunstall.decode(dictionary, stream))
  if decoded.observations != flight { panic("the observations changed") }
  drop(decoded)

  var sent = timed(edit times.payload, () => send(dictionary, flight, edit rng))
  if sent != stream { panic("the pieces were encoded differently") }
  for _ in 0..sent.size * 8 / bits_per_flip { sent[rng.below(sent.size)] ^= u8(1) << rng.below(8) }

  timed(edit times.ground, () => receive(dictionary, sent)).observations.size
}

fn send(dictionary: Dictionary, flight: [Shape], edit rng: random.Rng) -> List<u8> {
  var encoder = Encoder.new(dictionary), sent = List<u8>(), done = 0
  while done < flight.size {
    piece = flight[done..].first_items(1 + rng.below(largest_piece))
    encoder.push(piece, edit sent)
    done += piece.size
  }

  encoder.finish(edit sent)
  sent
}

fn receive(dictionary: Dictionary, stream: [u8]) -> Decoded {
  var decoder = Decoder.new(dictionary), decoded = Decoded {}
  for packet in stream.chunks(packet_size) { decoder.push(packet, edit decoded) }
  decoder.finish(edit decoded)
  decoded
}

fn timed<T>(edit total: Duration, work: fn() -> T) -> T {
  started = Clock.monotonic()
  answer = work()
  total += Clock.monotonic() - started
  answer
}
