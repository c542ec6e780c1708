// Why the list covers three flips anywhere in a frame.

part of blind_spots

pub proof fn mimic_is_listed(n: Int, a: Int, b: Int, c: Int) {
  require are_all_known(), 0 <= n < frame_bits, 0 <= a < b < c < frame_bits
  require power(a) ^ power(b) ^ power(c) == power(n)

  claim has_mimic(mimics, a - n, b - n, c - n)

  flips.two_never_cancel(a, b)
  flips.two_never_cancel(a, c)
  flips.two_never_cancel(b, c)
  sum_is_none_of_the_three(power(a), power(b), power(c))
  if n < a {
    four_are_listed(n, a, b, c)
  } else if n < b {
    four_are_listed(a, n, b, c)
  } else if n < c {
    four_are_listed(a, b, n, c)
  } else {
    four_are_listed(a, b, c, n)
  }
}

proof fn four_are_listed(a: Int, b: Int, c: Int, d: Int) {
  require are_all_known(), 0 <= a < b < c < d < frame_bits
  require power(a) ^ power(b) ^ power(c) == power(d)

  claim has_all_four(mimics, b - a, c - a, d - a)

  flips.four_are_divided(a, b, c, d)
}

proof fn sum_is_none_of_the_three(a: u32, b: u32, c: u32) {
  claim if a != b and a != c and b != c {
    a ^ b ^ c != a and a ^ b ^ c != b and a ^ b ^ c != c
  } by bits
}
