import sim
import ./helpers { skewed }
import ./plain

// With no run-up nearly every guess is wrong, and with a long one nearly every guess is right.
test "a flight is encoded as the plain coder would, in shares of any size" {
  frequencies = each(plain.climates + plain.cloudy)
  coder = Dictionary.new(frequencies)
  flight = plain.flight(frequencies, 9001, 5)
  expected = plain.pack(plain.book(frequencies).words(flight))
  for (size, run_up_size) in [(1, 0), (3, 2), (64, 0), (70, 70), (1000, 500), (9001, 9)] {
    expect encode_on_all_cores(coder, flight, u32(size), run_up_size) == expected
  }
}

test "any observations are encoded the same in shares" (
  runs: List<(Shape, u8)>,
  size: u8,
  run_up_size: u8,
) {
  flight = runs.flat_map(((shape, length)) => List.filled(length % 64, Shape.plate) + [shape])
  expect encode_on_all_cores(skewed, flight, u32(size) + 1, run_up_size) == encode(skewed, flight)
}

test "a flight that's long enough to be shared out is encoded as it is in pieces" {
  flight = plain.flight(plain.skewed, each(share_size + 1, 2 * share_size), 6)
  var writer = Encoder.new(skewed), sent = List<u8>()
  writer.push(flight, edit sent)
  writer.finish(edit sent)
  expect encode(skewed, flight) == sent
}

test "an Encoder allocates nothing once its stream has grown, whatever the size of the pieces" {
  frequencies = each(plain.climates + plain.cloudy)
  piece_size = each(1, 40, 5000)
  coder = Dictionary.new(frequencies)
  flight = plain.flight(frequencies, 5000, 7)
  var sent = List<u8>()
  send(coder, flight, piece_size, edit sent)

  sent.clear()
  expect sim.bytes_allocated(() => send(coder, flight, piece_size, edit sent)) == 0
}

fn send(coder: Dictionary, flight: [Shape], piece_size: Size, edit sent: List<u8>) {
  var writer = Encoder.new(coder)
  for part in flight.chunks(piece_size) { writer.push(part, edit sent) }
  writer.finish(edit sent)
}

// With no run-up, most of the shares are encoded twice.
test "a round of shares allocates nothing once the round before has grown its lists" {
  flight = plain.flight(plain.skewed, 20_000, 8)
  var shares = List<Share>(), stream = List<u8>()
  encode_round(flight, edit shares, edit stream)

  stream.clear()
  expect sim.bytes_allocated(() => encode_round(flight, edit shares, edit stream)) == 0
}

fn encode_round(flight: [Shape], edit shares: List<Share>, edit stream: List<u8>) {
  guess_shares(skewed, Place {}, flight, 1000, 0, edit shares)
  _ = correct_shares(skewed, Place {}, flight, 1000, edit shares)
  append_shares(edit stream, shares)
}

// The stream and the shares' lists each hold a word in a byte and a half, and may be half empty.
// The smallest allocation is 16 bytes, so there's no room in this for one with each word.
const bytes_allowed_per_word = 8

test "encoding a flight allocates its growing lists, and nothing for each word" {
  frequencies = each(plain.cloudy)
  coder = Dictionary.new(frequencies)
  flight = plain.flight(frequencies, each(share_size, 4 * share_size + 1), 9)
  var stream = List<u8>()
  allocated = sim.bytes_allocated(() => { stream = encode(coder, flight) })
  expect allocated < bytes_allowed_per_word * packing.words_in(stream.size)
}

// These shares have about a word each, so new lists for each round would be over the allowance.
test "later rounds of shares reuse the lists of earlier ones" {
  flight = plain.flight(plain.skewed, 200_000, 10)
  var stream = List<u8>()
  allocated = sim.bytes_allocated(() => { stream = encode_on_all_cores(skewed, flight, 16, 0) })
  expect allocated < bytes_allowed_per_word * packing.words_in(stream.size)
}
