// Why the walk loses nothing: the words so far, and then the branch's phrase, are the observations.

part of encoder

internal proof fn words_spell_observations(dictionary: Dictionary, observations: [Shape]) {
  claim spells(dictionary, words_for(dictionary, observations), observations)

  trail_spells(dictionary, observations)
  words = trail(dictionary.steps, 0, observations).words
  prove words_for(dictionary, observations)[..words.size] == words
}

proof fn trail_spells(dictionary: Dictionary, seen: [Shape]) {
  decreases seen.size

  spec walked = trail(dictionary.steps, 0, seen)
  claim all_assigned(dictionary, walked.words)
  claim dictionary.closing_phrase(u16(walked.end)) is some(stem)
    and phrases_of(dictionary, walked.words) + stem == seen

  if seen.last() is some(shape) {
    before = trail(dictionary.steps, 0, seen[..seen.size - 1])
    trail_spells(dictionary, seen[..seen.size - 1])

    // This is the one fact about the dictionary that the round trip rests on.
    step_adds_shape(dictionary, before.end, shape)
    prove walked.words[..before.words.size] == before.words
  }
}
