import ./shapes { Frequencies }

test "the round trip holds" (frequencies: Frequencies, observations: List<Shape>) {
  dictionary = Dictionary.new(frequencies) catch _ { return }
  expect round_trip(dictionary, observations)
}
