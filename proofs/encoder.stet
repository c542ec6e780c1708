// Why the walk loses nothing: the words so far, and then the branch's phrase, are the observations.

part of encoder

internal proof fn words_spell_observations(dictionary: Dictionary, observations: [Shape]) {
  claim spells(dictionary, words_for(dictionary, observations), observations)

  trail_spells(dictionary, observations)
}

proof fn trail_spells(dictionary: Dictionary, seen: [Shape]) {
  decreases seen.size

  spec walked = trail(dictionary.steps, 0, seen)
  claim all_assigned(dictionary, walked.words)
  claim dictionary.closing_phrase(u16(walked.end)) is some(stem)
    and phrases_of(dictionary, walked.words) + stem == seen

  if seen.last() is some(shape) {
    before = trail(dictionary.steps, 0, seen[..seen.size - 1])
    trail_spells(dictionary, seen[..seen.size - 1])

    // This is the one fact about the dictionary that the round trip rests on.
    step_adds_shape(dictionary, before.end, shape)
  }
}

// Whether a walk wrote these words, and stopped at this place.
spec fn leads_to(layout: Layout, walked: Trail, words: [Word], place: Place) -> Bool {
  walked.words == words and place.branch(layout) == walked.end
}

// Whether a share is right for these observations, supposing that they start where it says.
spec fn Share.encodes(self, layout: Layout, observations: [Shape]) -> Bool {
  start = @start.branch(layout) else return false
  is_padded(@bytes)
    and leads_to(layout, trail(layout.steps, start, observations), unpacked(@bytes), @end)
}

spec fn are_padded(shares: [Share]) -> Bool {
  every share in shares { is_padded(share.bytes) }
}

spec fn words_in_shares(shares: [Share]) -> [Word] {
  last = shares.last() else return []
  words_in_shares(shares[..shares.size - 1]) + unpacked(last.bytes)
}

spec fn Share.encodes_piece(self, layout: Layout, round: [Shape], size: Int, index: Int) -> Bool {
  opaque

  (from, to) = (index * size, min((index + 1) * size, round.size))
  0 <= from <= to and @encodes(layout, round[from..to])
}
