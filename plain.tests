// A slow and obvious Tunstall coder, which the tests compare the real one with. It shares nothing
// with it but the types of its inputs.

import ./shapes { Frequencies, Shape }

pub data Book { phrases: List<List<Shape>>, closings: List<List<Shape>> }

pub fn book(frequencies: Frequencies) -> Book {
  total = F64(Shape.all.sum(shape => Int(frequencies.get(shape))))
  var phrases: List<List<Shape>> = [[]], likelihoods: List<F64> = [1.0]
  var closings = List<List<Shape>>()
  while phrases.size - 1 + Shape.all.size <= 4096 {
    var best = 0
    for i, likelihood in likelihoods {
      if likelihood > likelihoods[best] { best = i }
    }

    stem = phrases.remove(best)
    likelihood = likelihoods.remove(best)
    closings.push(stem)
    for shape in Shape.all {
      phrases.push(stem + [shape])
      likelihoods.push(likelihood * (F64(frequencies.get(shape)) / total))
    }
  }

  Book { phrases, closings }
}

pub const skewed = Frequencies {
  plate: 900,
  column: 50,
  needle: 25,
  stellar: 13,
  spatial_dendrite: 7,
  capped_column: 4,
  irregular: 1,
}

const most = 1 << 56

// Frequencies that give trees of very different shapes.
pub const climates: List<Frequencies> = [
  skewed,
  Frequencies.of(Shape.all),
  Frequencies { irregular: 1 },
  Frequencies { column: 1, stellar: 1 },
  Frequencies { plate: 1, needle: most },
  Frequencies {
    plate: most,
    column: most,
    needle: most,
    stellar: most,
    spatial_dendrite: most,
    capped_column: most,
    irregular: most,
  },
]
