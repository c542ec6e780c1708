import ./plain

test "the format, worked by hand" {
  // With even frequencies, branches 1 to 7 are the single shapes, and branches 8 to 56 the pairs.
  // The oldest leaf is edge 681, which is branch 97 and a needle. Branch 97 is edge 96, and so on.
  even = Dictionary.new(Frequencies.of(Shape.all))
  first: List<Shape> = [:plate, :capped_column, :capped_column, :needle]
  expect encode(even, []) == [0x00, 0x00]
  expect encode(even, [:column]) == [0x00, 0x20]
  expect encode(even, first) == [0x00, 0x00, 0x00]
  expect encode(even, first + [:plate, :plate]) == [0x00, 0x00, 0x08]
}

test "a flight is encoded as the plain coder would, even with the wrong climate's dictionary" {
  frequencies = each(plain.climates)
  coder = Dictionary.new(frequencies)
  book = plain.book(frequencies)
  for weather in plain.climates {
    flight = plain.flight(weather, 3001, 1)
    expect encode(coder, flight) == plain.pack(book.words(flight))
  }
}

const skewed = Dictionary.new(plain.skewed) catch _ { panic("the frequencies aren't zero") }

test "observations are encoded the same however they're split up" (batches: List<List<Shape>>) {
  var writer = Encoder.new(skewed), sent = List<u8>()
  for batch in batches {
    var ready = List<u8>()
    writer.push(batch, edit ready)
    sent.extend(ready)
  }

  writer.finish(edit sent)
  expect sent == encode(skewed, batches.flatten())
}
