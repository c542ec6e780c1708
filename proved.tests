import ./helpers { skewed }

test "the round trip holds" (frequencies: Frequencies, observations: List<Shape>) {
  dictionary = Dictionary.new(frequencies) catch _ { return }
  expect decode_undoes_encode(dictionary, observations)
}

test "pieces give what whole calls do" (
  observations: List<Shape>,
  bytes: List<u8>,
  cuts: List<u8>,
) {
  sizes: List<Size> = cuts.map(cut => Size(cut % 8))
  expect pieces_encode_alike(skewed, observations, sizes) == tunstall.encode(skewed, observations)
  expect pieces_decode_alike(skewed, bytes, sizes) == tunstall.decode(skewed, bytes)
}

test "a flight's frames, in reverse and twice over, land whole" (
  flight: List<Shape>,
  cuts: List<(u8, Bool)>,
) {
  pieces = cuts.map(((size, is_flushed)) => Piece { size: size % 8, is_flushed })
  outbox = frames_carry_the_flight(skewed, 16, flight, pieces)
  arrivals = List.filled_by(outbox.size(), i => Size(i)).reversed()
  landing = any_order_yields_what_arrived(skewed, outbox, arrivals + arrivals, proof_only(flight))
  expect landing.yields.reversed().flat_map(one => one.observations) == flight
  expect landing.missing.is_empty() and landing.length == flight.size and landing.is_complete
}
