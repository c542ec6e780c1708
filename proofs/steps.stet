// How walks join up, and why no walk goes further without a word than one from the root.

part of steps

pub proof fn trails_join(steps: [Step], start: Branch, front: [Shape], back: [Shape]) {
  spec first = trail(steps, start, front)
  spec second = trail(steps, first.end, back)
  claim trail(steps, start, front + back).words == first.words + second.words
  claim trail(steps, start, front + back).end == second.end

  if back.size > 0 { trails_join(steps, start, front, back[..back.size - 1]) }
}

pub proof fn run_grows(steps: [Step], start: Branch, shape: Shape, size: Int) {
  require size >= 0

  claim trail(steps, start, run_of(shape, size + 1))
    == trail(steps, start, run_of(shape, size)).then(steps, shape)
}

pub proof fn runs_join(steps: [Step], start: Branch, shape: Shape, front: Int, back: Int) {
  require front >= 0, back >= 0

  spec first = trail(steps, start, run_of(shape, front))
  spec second = trail(steps, first.end, run_of(shape, back))
  claim trail(steps, start, run_of(shape, front + back)).words == first.words + second.words
  claim trail(steps, start, run_of(shape, front + back)).end == second.end

  trails_join(steps, start, run_of(shape, front), run_of(shape, back))
}

// The run that's just long enough to complete a word from the root completes exactly one from any
// branch.
pub proof fn full_run_makes_one_word(
  frequencies: Frequencies,
  extended: [Edge],
  steps: [Step],
  shape: Shape,
  size: Int,
) {
  require are_steps_of(steps, extended), tree.is_greedy(frequencies, extended), size >= 1
  require trail(steps, 0, run_of(shape, size - 1)).words.size == 0
  require trail(steps, 0, run_of(shape, size)).words.size == 1

  claim every branch: Branch { trail(steps, branch, run_of(shape, size)).words.size == 1 } by {
    no_second_word(steps, branch, shape, size)
    if trail(steps, branch, run_of(shape, size)).words.size == 0 {
      root_stays_ahead(frequencies, extended, steps, branch, run_of(shape, size))
    }
  }
}

// The first word takes at least one step, which leaves too few for another.
proof fn no_second_word(steps: [Step], start: Branch, shape: Shape, size: Int) {
  require size >= 1, trail(steps, 0, run_of(shape, size - 1)).words.size == 0
  decreases size

  claim trail(steps, start, run_of(shape, size)).words.size <= 1

  runs_join(steps, start, shape, 1, size - 1)
  if size > 1 {
    no_second_word(steps, trail(steps, start, run_of(shape, 1)).end, shape, size - 1)
  }
}

// The same observations from the root make a phrase that's at least as likely, and at least as old.
// So if the other was extended, it was too.
proof fn root_stays_ahead(
  frequencies: Frequencies,
  extended: [Edge],
  steps: [Step],
  start: Branch,
  seen: [Shape],
) {
  require are_steps_of(steps, extended), tree.is_greedy(frequencies, extended)
  require trail(steps, start, seen).words.size == 0
  decreases seen.size

  claim trail(steps, 0, seen).words.size == 0
  claim tree.is_ahead(
    frequencies,
    extended,
    trail(steps, 0, seen).end,
    trail(steps, start, seen).end,
  )

  if seen.last() is some(shape) {
    front = seen[..seen.size - 1]
    root_stays_ahead(frequencies, extended, steps, start, front)
    (ahead, behind) = (trail(steps, 0, front).end, trail(steps, start, front).end)
    next = steps[edge_from(behind, shape)].next
    tree.stays_ahead(frequencies, extended, ahead, behind, shape, next)
  }
}

pub proof fn along_join(steps: [Step], start: Trail, front: [Shape], back: [Shape]) {
  claim start.along(steps, front).along(steps, back) == start.along(steps, front + back)
}
