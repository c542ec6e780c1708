// Why frequencies in the same proportions are reduced to the same numbers.

part of shapes

// Whether this is the greatest common divisor of the counts of the first `count` classes.
spec fn is_greatest_divisor(divisor: Int, frequencies: Frequencies, count: Int) -> Bool {
  divisor >= 0 and frequencies.are_multiples_of(divisor, count) and every factor: Int {
    if factor > 0 and frequencies.are_multiples_of(factor, count) { divides(factor, divisor) }
  }
}

proof fn divisor_takes_next(divisor: Int, next: Int, frequencies: Frequencies, i: Int) {
  require 0 <= i < shape_count, is_greatest_divisor(divisor, frequencies, i)

  spec count = frequencies.get(Shape.all[i])

  require next >= 0, divides(next, divisor), divides(next, count)
  require every factor: Int {
    if factor > 0 and divisor % factor == 0 and count % factor == 0 { next % factor == 0 }
  }

  claim is_greatest_divisor(next, frequencies, i + 1)
}

proof fn dividing_gives_lowest_terms(given: Frequencies, divisor: Int, smallest: Frequencies) {
  require given != Frequencies {}, divisor > 0, is_greatest_divisor(divisor, given, shape_count)
  require every shape: Shape { smallest.get(shape) == given.get(shape) / divisor }

  claim smallest != Frequencies {}
  claim smallest.is_in_proportion_to(given) and smallest.is_in_lowest_terms()

  prove every shape: Shape { given.get(shape) == smallest.get(shape) * divisor }
  prove given.total() == smallest.total() * divisor
  prove every factor: Int {
    factor <= 1 or not smallest.are_multiples_of(factor, shape_count)
  } by {
    if factor > 1 and smallest.are_multiples_of(factor, shape_count) {
      prove every shape: Shape { divides(factor * divisor, given.get(shape)) }

      prove factor * divisor <= given.total()
      prove divides(factor * divisor, divisor)
    }
  }
}

internal proof fn proportions_reduce_alike(a: Frequencies, b: Frequencies) {
  require a != Frequencies {}, b != Frequencies {}, a.is_in_proportion_to(b)

  claim a.reduced() == b.reduced()

  proportions_chain(a.reduced(), a, b)

  // So the two reductions are in proportion to each other.
  proportions_chain(a.reduced(), b, b.reduced())
  lowest_terms_are_unique(a.reduced(), b.reduced())
}

proof fn proportions_chain(a: Frequencies, b: Frequencies, c: Frequencies) {
  require b != Frequencies {}, a.is_in_proportion_to(b), b.is_in_proportion_to(c)

  claim a.is_in_proportion_to(c)
}

// If the totals are as p to q in lowest terms, p divides all of one's counts, and q the other's.
proof fn lowest_terms_are_unique(a: Frequencies, b: Frequencies) {
  require a != Frequencies {}, b != Frequencies {}, a.is_in_proportion_to(b)
  require a.is_in_lowest_terms(), b.is_in_lowest_terms()

  claim a == b

  (p, q) = lowest_ratio(a.total(), b.total())
  prove every shape: Shape { is_multiple_of_ratio(a.get(shape), b.get(shape), p, q) } by {
    lowest_ratio_divides(a.total(), b.total(), a.get(shape), b.get(shape))
  }

  prove a.are_multiples_of(p, shape_count) and b.are_multiples_of(q, shape_count)

  // Only 1 divides all of the counts, for frequencies in lowest terms.
  prove p == 1 and q == 1
}

// The ratio of two positive numbers in lowest terms, by Euclid's subtractions.
spec fn lowest_ratio(m: Int, n: Int) -> (Int, Int) {
  decreases max(m + n, 0)
  claim result.0 >= 1 and result.1 >= 1

  if m <= 0 or n <= 0 or m == n { return (1, 1) }
  if m > n {
    (p, q) = lowest_ratio(m - n, n)
    (p + q, q)
  } else {
    (p, q) = lowest_ratio(m, n - m)
    (p, p + q)
  }
}

spec fn is_multiple_of_ratio(x: Int, y: Int, p: Int, q: Int) -> Bool {
  p >= 1 and q >= 1 and x % p == 0 and y % q == 0 and x / p == y / q
}

// Any two numbers that are as m to n are the same multiple of that ratio's lowest terms.
proof fn lowest_ratio_divides(m: Int, n: Int, x: Int, y: Int) {
  require m > 0, n > 0, x >= 0, y >= 0, x * n == y * m
  decreases m + n

  spec ratio = lowest_ratio(m, n)
  claim is_multiple_of_ratio(x, y, ratio.0, ratio.1)

  if m > n {
    lowest_ratio_divides(m - n, n, x - y, y)
  } else if m < n {
    lowest_ratio_divides(m, n - m, x, y - x)
  }
}
