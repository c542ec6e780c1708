// Why shares that are decoded apart add up to the whole stream.

part of decoder

spec fn Share.words(self) -> [Word] { pairs_in(@bytes, 0, pairs_before_end(@bytes.size)) }

spec fn Share.reading(self, dictionary: Dictionary) -> Reading {
  Reading {}.after(dictionary, @words(), @words_before)
}

spec fn Share.is_cut_from(self, stream: [u8], size: Int, index: Int) -> Bool {
  first = index * size
  0 <= first * pair_size < stream.size
    and size > 0
    and @words_before == 2 * first
    and @bytes == stream[first * pair_size..min((first + size) * pair_size + 1, stream.size)]
}

spec fn are_bounds(dictionary: Dictionary, shares: [Share], bounds: [Int]) -> Bool {
  bounds.size == shares.size + 1
    and bounds[0] == 0
    and (every i, bound in bounds {
      0 <= bound <= 1 << 56 and every j in 0..i { bounds[j] <= bound }
    })
    and every i, share in shares {
      bounds[i + 1] == bounds[i] + phrases_of(dictionary, share.words()).size
    }
}

// The same reports, after `count` more observations.
spec fn moved(own: [Report], count: Int) -> [Report] {
  own.map(report => (report.0, report.1, count + report.2))
}

proof fn next_pair_fits(dictionary: Dictionary, bytes: [u8], done: Int, pairs: Int) {
  require 0 <= done <= pairs, pairs * pair_size <= bytes.size

  claim done == pairs
    or phrases_of(dictionary, pairs_in(bytes, 0, done)).size
        + phrases_of(dictionary, pairs_in(bytes, done, done + 1)).size
      <= phrases_of(dictionary, pairs_in(bytes, 0, pairs)).size

  if done < pairs {
    pairs_join(Reading {}, dictionary, bytes, 0, done + 1, pairs, 0)
  }
}

proof fn reports_move(start: Reading, dictionary: Dictionary, words: [Word], first: Int) {
  decreases words.size

  spec own = Reading {}.after(dictionary, words, first)
  claim start.after(dictionary, words, first).reports
    == start.reports + moved(own.reports, start.observations.size)
  claim every report in own.reports { report.2 <= own.observations.size }

  if words.size > 0 {
    reports_move(start, dictionary, words[..words.size - 1], first)
  }
}

proof fn share_carries_on(
  dictionary: Dictionary,
  stream: [u8],
  size: Int,
  index: Int,
  share: Share,
) {
  require share.is_cut_from(stream, size, index)

  spec pairs = (stream.size - 1) / pair_size
  spec (from, to) = (min(index * size, pairs), min((index + 1) * size, pairs))
  spec before = Reading {}.after(dictionary, pairs_in(stream, 0, from), 0)
  spec own = share.reading(dictionary)
  claim Reading {}.after(dictionary, pairs_in(stream, 0, to), 0) == Reading {
    observations: before.observations + own.observations,
    reports: before.reports + moved(own.reports, before.observations.size),
  }

  claim every report in own.reports { report.2 <= own.observations.size }

  prove from == index * size and to == min(from + size, pairs)
  prove share.words() == pairs_in(stream, from, to)
  pairs_join(Reading {}, dictionary, stream, 0, from, to, 0)
  reports_move(before, dictionary, share.words(), 2 * from)
}
