import ./plain

// With no run-up nearly every guess is wrong, and with a long one nearly every guess is right.
test "a flight is encoded as the plain coder would, in shares of any size" {
  frequencies = each(plain.climates + plain.cloudy)
  coder = Dictionary.new(frequencies)
  flight = plain.flight(frequencies, 9001, 5)
  expected = plain.pack(plain.book(frequencies).words(flight))
  for (size, run_up_size) in [(1, 0), (3, 2), (64, 0), (70, 70), (1000, 500), (9001, 9)] {
    expect encode_on_all_cores(coder, flight, u32(size), run_up_size) == expected
  }
}

const skewed = Dictionary.new(plain.skewed) catch _ { panic("the frequencies aren't zero") }

test "any observations are encoded the same in shares" (
  runs: List<(Shape, u8)>,
  size: u8,
  run_up_size: u8,
) {
  flight = runs.flat_map(((shape, length)) => List.filled(length % 64, Shape.plate) + [shape])
  expect encode_on_all_cores(skewed, flight, u32(size) + 1, run_up_size) == encode(skewed, flight)
}

test "a flight that's long enough to be shared out is encoded as it is in pieces" {
  flight = plain.flight(plain.skewed, each(share_size + 1, 2 * share_size), 6)
  var writer = Encoder.new(skewed), sent = List<u8>()
  writer.push(flight, edit sent)
  writer.finish(edit sent)
  expect encode(skewed, flight) == sent
}
