test "the likeliest phrase is extended first" {
  // In order, these are p (0.6), pp (0.36), c (0.3), ppp (0.216), and then pc and cp (0.18).
  expect grow(Frequencies { plate: 6, column: 3, needle: 1 })[..6] == [
    edge_from(0, :plate),
    edge_from(1, :plate),
    edge_from(0, :column),
    edge_from(2, :plate),
    edge_from(1, :column),
    edge_from(3, :plate),
  ]
}

test "a tie goes to the older phrase" {
  even = Frequencies.of(Shape.all)
  expect grow(even) == List.filled_by(branch_count - 1, i => i)
}

test "a lone class makes one long run" {
  expect grow(Frequencies { needle: 1 })
    == List.filled_by(branch_count - 1, i => edge_from(i, :needle))
}

test "frequencies that are all zero are refused" {
  expect grow(Frequencies {}) fails NoFrequencies {}
}
