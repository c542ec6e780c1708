import ./examples { classes, hex, usual }
import ./helpers { skewed }
import ./plain

test "the format, worked by hand" {
  // With even frequencies, branches 1 to 7 are the single shapes, and branches 8 to 56 the pairs.
  // The oldest leaf is edge 681, which is branch 97 and a needle. Branch 97 is edge 96, and so on.
  even = Dictionary.new(Frequencies.of(Shape.all))
  first: List<Shape> = [:plate, :capped_column, :capped_column, :needle]
  expect encode(even, []) == [0x00, 0x00]
  expect encode(even, [:column]) == [0x00, 0x20]
  expect encode(even, first) == [0x00, 0x00, 0x00]
  expect encode(even, first + [:plate, :plate]) == [0x00, 0x00, 0x08]
}

test "a flight is encoded as the plain coder would, even with the wrong climate's dictionary" {
  frequencies = each(plain.climates)
  coder = Dictionary.new(frequencies)
  book = plain.book(frequencies)
  for weather in plain.climates {
    flight = plain.flight(weather, 3001, 1)
    expect encode(coder, flight) == plain.pack(book.words(flight))
  }
}

test "observations are encoded the same however they're split up" (batches: List<List<Shape>>) {
  var writer = Encoder.new(skewed), sent = List<u8>()
  for batch in batches {
    var ready = List<u8>()
    writer.push(batch, edit ready)
    sent.extend(ready)
  }

  writer.finish(edit sent)
  expect sent == encode(skewed, batches.flatten())
}

test "each push yields every pair of words that's complete, whatever the size of the pieces" {
  frequencies = each(plain.climates + plain.cloudy)
  coder = Dictionary.new(frequencies)
  book = plain.book(frequencies)
  flight = plain.flight(frequencies, 300 * 301 / 2, 4)
  words = book.words(flight)
  stream = plain.pack(words)

  var writer = Encoder.new(coder), sent = List<u8>(), done = 0, pairs = 0, spelled = 0
  for size in 0..=300 {
    writer.push(flight[done..done + size], edit sent)
    done += size
    while 2 * pairs + 2 < words.size {
      more = book.phrases[words[2 * pairs]].size + book.phrases[words[2 * pairs + 1]].size
      if spelled + more > done { break }
      (pairs, spelled) = (pairs + 1, spelled + more)
    }

    expect sent == stream[..3 * pairs]
  }

  writer.finish(edit sent)
  expect sent == stream
}

test "runs of any length are encoded as the plain coder would" (
  weights: [u8; 7],
  boost: (Shape, u8),
  runs: List<(Shape, u8, Bool)>,
) {
  set_time_limit(120s)
  frequencies = plain.lopsided(weights, boost.0, boost.1)
  flight = runs.flat_map(((shape, size, is_long)) => {
    List.filled(if is_long { 7 * Int(size) } else { size % 8 }, boost.0) + [shape]
  })

  coder = Dictionary.new(frequencies)
  stream = encode(coder, flight)
  expect stream == plain.pack(plain.book(frequencies).words(flight))
  expect decode(coder, stream) == Decoded { observations: flight }
}

test "every observation can complete a word of its own" {
  coder = Dictionary.new(Frequencies { plate: 1 })
  book = plain.book(Frequencies { plate: 1 })
  flight = List.filled(1000, Shape.needle)
  var writer = Encoder.new(coder), sent = List<u8>()
  writer.push(flight[..1], edit sent)
  writer.push(flight[1..], edit sent)
  writer.finish(edit sent)
  expect sent == plain.pack(book.words(flight))
}

test "decoding undoes encoding" (frequencies: Frequencies, runs: List<(Shape, u8)>) {
  coder = Dictionary.new(frequencies) catch _ { return }
  flight = runs.flat_map(((shape, size)) => List.filled(size, shape))
  expect decode(coder, encode(coder, flight)) == Decoded { observations: flight }
}

test "a stream may end at any point in any phrase" {
  frequencies = each(plain.climates)
  coder = Dictionary.new(frequencies)
  book = plain.book(frequencies)
  for ending in book.closings + book.phrases {
    expect decode(coder, encode(coder, ending)) == Decoded { observations: ending }
  }

  // After one phrase, the closing word is in the other half of its three bytes.
  for ending in book.closings {
    flight = book.phrases[0] + ending
    expect decode(coder, encode(coder, flight)) == Decoded { observations: flight }
  }
}

test "a long flight comes back whole, even with the wrong climate's dictionary" {
  coder = Dictionary.new(each(plain.climates))
  for weather in plain.climates {
    flight = plain.flight(weather, 20_001, 2)
    expect decode(coder, encode(coder, flight)) == Decoded { observations: flight }
  }
}

test "the longest phrase fits however little room the decoder has left" {
  coder = Dictionary.new(Frequencies { plate: 1 })
  for lead in List.filled_by(10, i => 4090 + i) + [16_400, 17_090, 17_763] {
    flight = List.filled(lead, Shape.needle) + List.filled(3 * 682, Shape.plate)
    expect decode(coder, encode(coder, flight)) == Decoded { observations: flight }
  }
}

test "bare streams can't be joined, and nothing reports it" {
  stream = hex("00 00 00")
  expect decode(usual, stream) == Decoded { observations: classes([3]) }
  expect decode(usual, stream + stream) == Decoded { observations: classes([3, 3, 3]) }
}

test "a bare stream's padding bits are ignored" { expect decode(usual, hex("00 0F")) == Decoded {} }

test "failures say what was wrong" {
  expect "{NoFrequencies {}}" == "a dictionary needs at least one class whose frequency isn't zero"
  expect "{FlightTooLong {}}" == "a flight has to have fewer than 2^40 observations"
}
