// A slow and obvious Tunstall coder, which the tests compare the real one with. It shares nothing
// with it but the types of its inputs.

import random
import ./shapes { Frequencies, Shape }

pub data Book { phrases: List<List<Shape>>, closings: List<List<Shape>> }

pub fn book(frequencies: Frequencies) -> Book {
  counts = Shape.all.map(shape => Int(frequencies.get(shape)))

  // This is Euclid's algorithm, on all of the counts at once.
  var divisors = counts.filter(count => count > 0).sorted()
  while divisors.size > 1 {
    least = divisors[0]
    divisors = divisors.map(count => count % least).filter(count => count > 0).sorted() + [least]
  }

  unreduced_book(counted(counts.map(count => count / divisors[0])))
}

// Grows a book from the numbers just as they're given.
pub fn unreduced_book(frequencies: Frequencies) -> Book {
  total = F64(Shape.all.sum(shape => Int(frequencies.get(shape))))
  var phrases: List<List<Shape>> = [[]], likelihoods: List<F64> = [1.0]
  var closings = List<List<Shape>>()
  while phrases.size - 1 + Shape.all.size <= 4096 {
    var best = 0
    for i, likelihood in likelihoods {
      if likelihood > likelihoods[best] { best = i }
    }

    stem = phrases.remove(best)
    likelihood = likelihoods.remove(best)
    closings.push(stem)
    for shape in Shape.all {
      phrases.push(stem + [shape])
      likelihoods.push(likelihood * (F64(frequencies.get(shape)) / total))
    }
  }

  Book { phrases, closings }
}

// Cuts the observations into phrases. The last word is the closing word for whatever is left over.
pub fn Book.words(self, observations: [Shape]) -> List<Int> {
  var word_of = Map<List<Shape>, Int>()
  for word, phrase in @phrases { word_of[phrase] = word }

  var words = List<Int>(), phrase = List<Shape>()
  for shape in observations {
    phrase.push(shape)
    if word_of.get(phrase) is some(word) {
      words.push(word)
      phrase.clear()
    }
  }

  words + [@closings.find(phrase) else panic("no closing word")]
}

pub fn pack(words: [Int]) -> List<u8> {
  var bytes = List.filled((words.size * 12).ceil_div(8), u8(0))
  for bit in 0..words.size * 12 {
    if (words[bit / 12] >> (11 - bit % 12)) % 2 == 1 { flip(edit bytes, bit) }
  }

  bytes
}

pub fn unpack(bytes: [u8]) -> List<Int> {
  var words = List.filled(bytes.size * 8 / 12, 0)
  for bit in 0..words.size * 12 {
    words[bit / 12] = words[bit / 12] * 2 + Int(bytes[bit / 8] >> (7 - bit % 8)) % 2
  }

  words
}

// Returns each word's phrase, or none if it's unassigned or incomplete.
pub fn Book.read(self, bytes: [u8]) -> List<List<Shape>?> {
  var words = unpack(bytes), last: List<Shape>? = none
  spare_bits = bytes.size * 8 - words.size * 12
  if spare_bits < 8 and words.pop() is some(word) { last = @closings.get(word) }

  var phrases = List<List<Shape>?>()
  for word in words { phrases.push(@phrases.get(word)) }
  phrases + [last]
}

pub fn flip(edit bytes: [u8], bit: Int) { bytes[bit / 8] ^= u8(0x80) >> (bit % 8) }

// Draws observations with the given frequencies.
pub fn flight(frequencies: Frequencies, size: Size, seed: Int) -> List<Shape> {
  weights = Shape.all.map(shape => F64(frequencies.get(shape)))
  var rng = random.new(seed)
  List.filled_by(size, _ => Shape.all[rng.weighted(weights) else panic("no frequencies")])
}

pub const skewed = Frequencies {
  plate: 900,
  column: 50,
  needle: 25,
  stellar: 13,
  spatial_dendrite: 7,
  capped_column: 4,
  irregular: 1,
}

// These are 90, 7 and 3, each times 300,000,000,000,001.
pub const huge = Frequencies {
  plate: 27_000_000_000_000_090,
  column: 2_100_000_000_000_007,
  needle: 900_000_000_000_003,
}

const most = 1 << 56

// Frequencies that give trees of very different shapes.
pub const climates: List<Frequencies> = [
  skewed,
  Frequencies.of(Shape.all),
  Frequencies { irregular: 1 },
  Frequencies { column: 1, stellar: 1 },
  Frequencies { plate: 1, needle: most },
  Frequencies {
    plate: most,
    column: most,
    needle: most,
    stellar: most,
    spatial_dendrite: most,
    capped_column: most,
    irregular: most,
  },
]

// Any weights, with one class made from 1 to some 16,000 heavier.
pub fn lopsided(weights: [u8; 7], heavy: Shape, boost: u8) -> Frequencies {
  var counts = weights.map(weight => Int(weight))
  counts[Int(heavy)] += 1 + Int(boost) * boost / 4
  counted(counts)
}

// The frequencies that have these counts, in the order of the classes.
pub fn counted(counts: [Int]) -> Frequencies {
  Frequencies {
    plate: counts[0],
    column: counts[1],
    needle: counts[2],
    stellar: counts[3],
    spatial_dendrite: counts[4],
    capped_column: counts[5],
    irregular: counts[6],
  }
}

// All seven classes, with the commonest at 75%, 95% and 99%.
pub const cloudy: List<Frequencies> = [
  Frequencies { ..Frequencies.of(Shape.all), needle: 18 },
  Frequencies { ..skewed, plate: 1900 },
  Frequencies { ..skewed, plate: 1, irregular: 9900 },
]
