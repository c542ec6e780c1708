// The classes of ice particle, and how often each is seen.

import masks
import parallel

part proofs/shapes

// The seven kinds of snow crystal in the international classification of 1951. Their order is part
// of the stream's format.
pub type Shape = plate | column | needle | stellar | spatial_dendrite | capped_column | irregular

pub const shape_count = 7

// How often each class is seen. Only the proportions matter, so these can be counts or percentages.
pub data Frequencies {
  plate: Size = 0,
  column: Size = 0,
  needle: Size = 0,
  stellar: Size = 0,
  spatial_dendrite: Size = 0,
  capped_column: Size = 0,
  irregular: Size = 0,
}

// Counts the classes in a sample, such as an earlier flight.
pub fn Frequencies.of(sample: [Shape]) -> Frequencies {
  claim never panics
  claim terminates
  claim every shape: Shape { result.get(shape) == sample.count(seen => seen == shape) }

  counts = if sample.size <= share_size { tally(sample) } else { tally_on_all_cores(sample) }
  Frequencies {
    plate: counts[0],
    column: counts[1],
    needle: counts[2],
    stellar: counts[3],
    spatial_dendrite: counts[4],
    capped_column: counts[5],
    irregular: counts[6],
  }
}

pub fn Frequencies.get(self, shape: Shape) -> Size {
  claim never panics

  match shape {
    :plate => @plate
    :column => @column
    :needle => @needle
    :stellar => @stellar
    :spatial_dendrite => @spatial_dendrite
    :capped_column => @capped_column
    :irregular => @irregular
  }
}

// Whether each class has the same share of both totals.
internal spec fn Frequencies.is_in_proportion_to(self, other: Frequencies) -> Bool {
  every shape: Shape { @get(shape) * other.total() == other.get(shape) * @total() }
}

// Whether no number but 1 divides all of the counts.
internal spec fn Frequencies.is_in_lowest_terms(self) -> Bool {
  every factor: Int { factor <= 1 or not @are_multiples_of(factor, shape_count) }
}

// Whether a number divides the counts of the first `count` classes.
spec fn Frequencies.are_multiples_of(self, factor: Int, count: Int) -> Bool {
  every shape: Shape { Int(shape) >= count or divides(factor, @get(shape)) }
}

spec fn divides(factor: Int, number: Int) -> Bool {
  if factor == 0 { number == 0 } else { number % factor == 0 }
}

spec fn Frequencies.total(self) -> Int {
  @plate + @column + @needle + @stellar + @spatial_dendrite + @capped_column + @irregular
}

// The smallest whole numbers in the same proportions.
internal fn Frequencies.reduced(self) -> Frequencies {
  claim (result == Frequencies {}) == (self == Frequencies {})
  claim result.is_in_proportion_to(self)
  claim self == Frequencies {} or result.is_in_lowest_terms()

  if self == Frequencies {} { return self }

  var divisor = 0
  for i, shape in Shape.all {
    invariant is_greatest_divisor(divisor, self, i)

    proof divisor_takes_next(divisor, divisor.gcd(@get(shape)), self, i)
    divisor = divisor.gcd(@get(shape))
  }

  smallest = Frequencies {
    plate: @plate / divisor,
    column: @column / divisor,
    needle: @needle / divisor,
    stellar: @stellar / divisor,
    spatial_dendrite: @spatial_dendrite / divisor,
    capped_column: @capped_column / divisor,
    irregular: @irregular / divisor,
  }

  proof dividing_gives_lowest_terms(self, divisor, smallest)
  smallest
}

internal fn Frequencies.commonest(self) -> Shape {
  // Any shape would give the same bytes, so a slip here would only show as a slower coder.
  claim every shape: Shape { @get(shape) <= @get(result) }

  var best = Shape.plate
  for shape in Shape.all {
    if @get(shape) > @get(best) { best = shape }
  }

  best
}

// How many observations a core counts at a time.
const share_size = 1 << 18

type Counts = [Size; shape_count]

spec fn are_counts(counts: Counts, sample: [Shape]) -> Bool {
  every i in 0..shape_count { counts[i] == sample.count(seen => Int(seen) == i) }
}

fn tally_on_all_cores(sample: [Shape]) -> Counts {
  claim are_counts(result, sample)

  shares = parallel.filled_by(sample.size.ceil_div(share_size), i => {
    tally(sample[i * share_size..].first_items(share_size))
  })

  var counts: Counts = [0; shape_count]
  for done, share in shares {
    invariant are_counts(counts, sample[..min(done * share_size, sample.size)])

    for i in 0..shape_count { counts[i] += share[i] }
  }

  counts
}

simd fn tally(sample: [Shape]) -> Counts {
  claim are_counts(result, sample)

  var counts: Counts = [0; shape_count]
  for block in 0..sample.size / 64 {
    invariant are_counts(counts, sample[..64 * block])

    sample.prefetch(64 * block + 4096)
    row = codes<64>(sample[64 * block..])
    for i in 0..shape_count {
      invariant every j in 0..shape_count {
        counts[j] == sample[..64 * (block + Int(j < i))].count(seen => Int(seen) == j)
      }

      mask = masks.bitmask_x64(k => row[k] == u8(i))
      proof ones_are_counted(mask, sample[64 * block..64 * block + 64], i)
      counts[i] += mask.count_ones()
    }
  }

  for at in sample.size / 64 * 64..sample.size {
    invariant are_counts(counts, sample[..at])

    counts[Int(sample[at])] += 1
  }

  counts
}

proof fn ones_are_counted(mask: u64, row: [Shape], code: Int) {
  require row.size == 64, every k in 0..64 { has_bit(mask, k) == (Int(row[k]) == code) }

  claim mask.count_ones() == row.count(seen => Int(seen) == code)

  prove mask.count_ones() == range_list(0, 64).count(k => has_bit(mask, k))
}

// The first n shapes as bytes. Vector code that compares the Shapes themselves widens each to 64
// bits, and is over ten times slower.
internal inline fn codes<n>(shapes: [Shape]) -> [u8; n] {
  require n <= shapes.size

  claim every k in 0..n { result[k] == Int(shapes[k]) }

  var row = [u8(0); n]
  for k in 0..n { row[k] = u8(Int(shapes[k])) }
  row
}
