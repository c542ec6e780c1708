import ./plain

fn Dictionary.book(self) -> plain.Book {
  words = List.filled_by(4096, word => u16(word))
  plain.Book {
    phrases: words.filter_map(word => @phrase(word).map(phrase => phrase.list())),
    closings: words.filter_map(word => @closing_phrase(word).map(phrase => phrase.list())),
  }
}

test "the words run out before the dictionary could be extended again" {
  dictionary = Dictionary.new(each(plain.climates))
  for word in 0..4096 {
    expect (dictionary.phrase(u16(word)) is not none) == (word < 4093)
    expect (dictionary.closing_phrase(u16(word)) is not none) == (word < 682)
  }
}

test "the dictionary is the plain one, in every climate" {
  frequencies = each(plain.climates)
  expect Dictionary.new(frequencies).book() == plain.book(frequencies)
}

test "the dictionary is the plain one, for any frequencies" (frequencies: Frequencies) {
  set_time_limit(120s)
  if frequencies == Frequencies {} {
    expect Dictionary.new(frequencies) fails NoFrequencies {}
  } else {
    expect Dictionary.new(frequencies).book() == plain.book(frequencies)
  }
}

// The plain version multiplies as the real one does, so this judges by logarithms instead.
test "no phrase is likelier than one that was extended" {
  frequencies = each(plain.climates)
  total = F64(Shape.all.sum(shape => Int(frequencies.get(shape))))
  logs = Shape.all.map(shape => (F64(frequencies.get(shape)) / total).ln())
  book = Dictionary.new(frequencies).book()

  best_left = try book.phrases.map(phrase => phrase.sum(shape => logs[Int(shape)])).max()
  for stem in book.closings {
    expect stem.sum(shape => logs[Int(shape)]) >= best_left - 1e-9
  }
}

test "huge frequencies give the phrases that small ones in the same proportions do" {
  small = Frequencies { plate: 90, column: 7, needle: 3 }
  expect Dictionary.new(plain.huge).book() == Dictionary.new(small).book()
}

test "any multiple of some frequencies gives their phrases" (weights: [u8; 7], short: u32) {
  set_time_limit(120s)
  if weights == [0; 7] { return }
  counts = weights.map(weight => Int(weight))
  book = Dictionary.new(plain.counted(counts)).book()

  // The second factor is near the largest that fits, where a float can't hold the products.
  for factor in [Int(short) + 1, (1 << 56) / (try counts.max()) - short] {
    expect Dictionary.new(plain.counted(counts.map(count => count * factor))).book() == book
  }
}

test "reducing changes no dictionary whose frequencies total 2^53 or less" (
  weights: [u8; 7],
  short: u32,
) {
  set_time_limit(120s)
  if weights == [0; 7] { return }
  counts = weights.map(weight => Int(weight))
  factor = (1 << 53) / counts.sum() - short
  frequencies = plain.counted(counts.map(count => count * factor))
  expect Dictionary.new(frequencies).book() == plain.unreduced_book(frequencies)
}
