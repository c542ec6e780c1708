// Why the walk loses nothing: the words so far, and then the branch's phrase, are the observations.

part of encoder

spec fn stem(dictionary: Dictionary, branch: Branch) -> [Shape] {
  dictionary.closing_phrase(u16(branch)) else []
}

// Whether a walk over `seen`, from `start` to `end`, could have written these words.
spec fn walked(
  dictionary: Dictionary,
  start: Branch,
  seen: [Shape],
  words: [Word],
  end: Branch,
) -> Bool {
  all_assigned(dictionary, words)
    and phrases_of(dictionary, words) + stem(dictionary, end) == stem(dictionary, start) + seen
}

proof fn phrases_join(dictionary: Dictionary, front: [Word], back: [Word]) {
  claim phrases_of(dictionary, front + back)
    == phrases_of(dictionary, front) + phrases_of(dictionary, back)

  if back.size > 0 { phrases_join(dictionary, front, back[..back.size - 1]) }
}

proof fn step_walks(
  dictionary: Dictionary,
  start: Branch,
  seen: [Shape],
  words: [Word],
  branch: Branch,
  shape: Shape,
) {
  require walked(dictionary, start, seen, words, branch)

  spec step = dictionary.steps[edge_from(branch, shape)]
  claim walked(
    dictionary,
    start,
    seen + [shape],
    if step.next == 0 { words + [step.word] } else { words },
    step.next,
  )

  // This is the one fact about the dictionary that the round trip rests on.
  step_adds_shape(dictionary, branch, shape)
}

proof fn stride_walks(
  dictionary: Dictionary,
  start: Branch,
  seen: [Shape],
  words: [Word],
  branch: Branch,
  a: Shape,
  b: Shape,
) {
  require walked(dictionary, start, seen, words, branch)

  spec stride = dictionary.strides[branch * row_size + Int(a) * shape_count + Int(b)]
  claim stride.next % row_size == 0
  claim walked(
    dictionary,
    start,
    seen + [a, b],
    words + stride.words[..stride.count],
    stride.next / row_size,
  )

  first = dictionary.steps[edge_from(branch, a)]
  after_first = if first.next == 0 { words + [first.word] } else { words }

  // A stride is just two steps.
  step_walks(dictionary, start, seen, words, branch, a)
  step_walks(dictionary, start, seen + [a], after_first, first.next, b)
}
