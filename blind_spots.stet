// The ways in which three flipped bits can look like one to a frame's check.
//
// Each flip changes the check's mismatch by a power of x (flips.stet). Where four powers cancel
// out, any three of them add up to the fourth.

import ./flips { cancel_nowhere, frame_bits, one, power, times_x }

part proofs/blind_spots

// The powers n, n + a, n + b and n + c cancel out for these (a, b, c), and for no others that fit
// in a frame. Even the first needs 376 bytes.
const blind_spots: [(Offset, Offset, Offset); _] = [
  (2215, 2866, 3006),
  (1837, 2091, 4018),
  (1749, 3112, 4949),
  (1001, 4411, 5222),
  (1830, 3754, 5313),
  (469, 4637, 5405),
  (1751, 2959, 5686),
  (1101, 2567, 5807),
  (28, 4113, 5854),
  (5821, 5835, 5869),
  (292, 2960, 5879),
  (4430, 5732, 6012),
  (1081, 4993, 6153),
  (132, 5165, 6290),
  (3748, 4594, 6523),
  (2156, 6421, 6525),
  (1749, 5203, 7130),
  (2180, 6224, 7229),
  (4226, 7164, 7355),
  (4188, 6367, 7474),
  (1318, 5049, 7718),
  (138, 1113, 7732),
  (1777, 5173, 7803),
  (4950, 5913, 7846),
  (3674, 4182, 8036),
  (2998, 3480, 8175),
]

type Offset = Int where -frame_bits < it < frame_bits

// Three powers that add up to a fourth, by their distances from it. The four never fit in
// 375 bytes.
pub data Mimic { low: Offset, middle: Offset, high: Offset }
  where low < middle < high and max(high, 0) - min(low, 0) >= 8 * 375

pub const mimics: List<Mimic> = blind_spots.flat_map(((a, b, c)) => [
  Mimic { low: a, middle: b, high: c },
  Mimic { low: -a, middle: b - a, high: c - a },
  Mimic { low: -b, middle: a - b, high: c - b },
  Mimic { low: -c, middle: a - c, high: b - c },
])

// What the proofs about repairs take as given. The build checks the first part, in flips.stet, and
// a test checks the second.
pub spec fn are_all_known() -> Bool {
  opaque

  cancel_nowhere(frame_bits) and lists_all(mimics, frame_bits)
}

// Whether every blind spot whose `b` is below `count` has its mimics listed.
spec fn lists_all(listed: [Mimic], count: Int) -> Bool {
  every b in 1..count {
    every a in 1..b { lists_pair(listed, a, b) }
  }
}

spec fn lists_pair(listed: [Mimic], a: Int, b: Int) -> Bool {
  every c in b + 1..frame_bits {
    if 0 < a < b and one ^ power(a) ^ power(b) == power(c) { has_all_four(listed, a, b, c) }
  }
}

// Tries all 33 million cases, which is more than a build may. So a test calls it.
pub fn has_every_mimic(listed: [Mimic]) -> Bool {
  claim if result { lists_all(listed, frame_bits) }

  var powers = List<u32>(), exponents = Map<u32, Size>(), latest = one
  for n in 0..frame_bits {
    invariant latest == power(n) and powers.size == n
    invariant every k in 0..n { powers[k] == power(k) and exponents.get(power(k)) == k }

    if exponents.has(latest) { return false }
    exponents[latest] = n
    powers.push(latest)
    latest = times_x(latest)
  }

  for b in 1..frame_bits {
    for a in 1..b {
      invariant every k in 1..a { lists_pair(listed, k, b) }

      c = exponents.get(one ^ powers[a] ^ powers[b]) else continue
      if b < c and not has_all_four(listed, a, b, c) { return false }
    }
  }

  true
}

fn has_all_four(listed: [Mimic], a: Size, b: Size, c: Size) -> Bool {
  has_mimic(listed, a, b, c)
    and has_mimic(listed, -a, b - a, c - a)
    and has_mimic(listed, -b, a - b, c - b)
    and has_mimic(listed, -c, a - c, b - c)
}

pub fn has_mimic(listed: [Mimic], low: Int, middle: Int, high: Int) -> Bool {
  listed.any(mimic => mimic.low == low and mimic.middle == middle and mimic.high == high)
}
