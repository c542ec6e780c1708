import ./plain

expect Shape.all.size == shape_count

test "a sample's classes are counted" {
  expect Frequencies.of([:plate, :needle, :plate]) == Frequencies { plate: 2, needle: 1 }
  expect Frequencies.of([]) == Frequencies {}
}

test "each class has its own frequency" {
  frequencies = Frequencies {
    plate: 1,
    column: 2,
    needle: 3,
    stellar: 4,
    spatial_dendrite: 5,
    capped_column: 6,
    irregular: 7,
  }

  expect Shape.all.map(shape => frequencies.get(shape)) == [1, 2, 3, 4, 5, 6, 7]
}

test "a sample is counted the same however many blocks and shares it fills" {
  size = each(63, 64, 65, 1000, share_size, 2 * share_size + 65)
  sample = plain.flight(plain.skewed, size, 1)
  frequencies = Frequencies.of(sample)
  for shape in Shape.all {
    expect frequencies.get(shape) == sample.count(seen => seen == shape)
  }
}

test "frequencies are reduced to the smallest whole numbers in their proportions" {
  expect plain.huge.reduced() == Frequencies { plate: 90, column: 7, needle: 3 }
  expect Frequencies { irregular: 1 << 56 }.reduced() == Frequencies { irregular: 1 }
  expect Frequencies {}.reduced() == Frequencies {}

  // Each pair has a common factor, but the three have none.
  coprime = Frequencies { column: 6, stellar: 10, capped_column: 15 }
  expect coprime.reduced() == coprime
}
