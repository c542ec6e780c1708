// The classes of ice particle, and how often each is seen.

import masks
import parallel

// The seven kinds of snow crystal in the international classification of 1951. Their order is part
// of the stream's format.
pub type Shape = plate | column | needle | stellar | spatial_dendrite | capped_column | irregular

pub const shape_count = 7

// How often each class is seen. Only the proportions matter, so these can be counts or percentages.
pub data Frequencies {
  plate: Size = 0,
  column: Size = 0,
  needle: Size = 0,
  stellar: Size = 0,
  spatial_dendrite: Size = 0,
  capped_column: Size = 0,
  irregular: Size = 0,
}

// Counts the classes in a sample, such as an earlier flight.
pub fn Frequencies.of(sample: [Shape]) -> Frequencies {
  tested claim every shape: Shape { result.get(shape) == sample.count(seen => seen == shape) }

  counts = if sample.size <= share_size { tally(sample) } else { tally_on_all_cores(sample) }
  Frequencies {
    plate: counts[0],
    column: counts[1],
    needle: counts[2],
    stellar: counts[3],
    spatial_dendrite: counts[4],
    capped_column: counts[5],
    irregular: counts[6],
  }
}

pub fn Frequencies.get(self, shape: Shape) -> Size {
  match shape {
    :plate => @plate
    :column => @column
    :needle => @needle
    :stellar => @stellar
    :spatial_dendrite => @spatial_dendrite
    :capped_column => @capped_column
    :irregular => @irregular
  }
}

internal fn Frequencies.commonest(self) -> Shape {
  var best = Shape.plate
  for shape in Shape.all {
    if @get(shape) > @get(best) { best = shape }
  }

  best
}

// How many observations a core counts at a time.
const share_size = 1 << 18

type Counts = [Size; shape_count]

fn tally_on_all_cores(sample: [Shape]) -> Counts {
  shares = parallel.map(sample.chunks(share_size).list(), share => tally(share))
  var counts: Counts = [0; shape_count]
  for i in 0..shape_count {
    counts[i] = Size.of(shares.sum(share => i128(share[i]))) else panic("the sample has a size")
  }

  counts
}

simd fn tally(sample: [Shape]) -> Counts {
  var counts: Counts = [0; shape_count]
  for block in 0..sample.size / 64 {
    sample.prefetch(64 * block + 4096)
    row = codes<64>(sample[64 * block..])
    for i in 0..shape_count {
      counts[i] += masks.bitmask_x64(k => row[k] == u8(i)).count_ones()
    }
  }

  for shape in sample[sample.size / 64 * 64..] { counts[Int(shape)] += 1 }
  counts
}

// The first n shapes as bytes. Vector code that compares the Shapes themselves widens each to 64
// bits, and is over ten times slower.
internal inline fn codes<n>(shapes: [Shape]) -> [u8; n] {
  require n <= shapes.size

  var row = [u8(0); n]
  for k in 0..n { row[k] = u8(Int(shapes[k])) }
  row
}
