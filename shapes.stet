// The classes of ice particle, and how often each is seen.

// The seven kinds of snow crystal in the international classification of 1951. Their order is part
// of the stream's format.
pub type Shape = plate | column | needle | stellar | spatial_dendrite | capped_column | irregular

pub const shape_count = 7

// How often each class is seen. Only the proportions matter, so these can be counts or percentages.
pub data Frequencies {
  plate: Size = 0,
  column: Size = 0,
  needle: Size = 0,
  stellar: Size = 0,
  spatial_dendrite: Size = 0,
  capped_column: Size = 0,
  irregular: Size = 0,
}

// Counts the classes in a sample, such as an earlier flight.
pub fn Frequencies.of(sample: [Shape]) -> Frequencies {
  claim every shape: Shape { result.get(shape) == sample.count(seen => seen == shape) }

  Frequencies {
    plate: occurrences(sample, :plate),
    column: occurrences(sample, :column),
    needle: occurrences(sample, :needle),
    stellar: occurrences(sample, :stellar),
    spatial_dendrite: occurrences(sample, :spatial_dendrite),
    capped_column: occurrences(sample, :capped_column),
    irregular: occurrences(sample, :irregular),
  }
}

pub fn Frequencies.get(self, shape: Shape) -> Size {
  match shape {
    :plate => @plate
    :column => @column
    :needle => @needle
    :stellar => @stellar
    :spatial_dendrite => @spatial_dendrite
    :capped_column => @capped_column
    :irregular => @irregular
  }
}

// A pass for each class is vectorized, unlike one pass that adds to a table of counts.
simd fn occurrences(sample: [Shape], shape: Shape) -> Size { sample.count(seen => seen == shape) }
