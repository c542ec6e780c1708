// The plain walk down the tree, which takes one step for each observation. The encoder's claims say
// that it does the same as this.

import ./packing { Word }
import ./shapes { Frequencies, Shape, shape_count }
import ./tree { Branch, Edge, branch_count, edge_count, edge_from }

part proofs/steps

// Where an edge leads. One that leads back to branch 0 is a leaf, and `word` is its word.
pub data Step { next: Branch, word: Word }

// The words that a walk has completed, and the branch that it has reached.
pub spec data Trail { words: List<Word>, end: Branch }

pub spec fn trail(steps: [Step], start: Branch, seen: [Shape]) -> Trail {
  claim result.words.size <= seen.size

  last = seen.last() else return Trail { words: [], end: start }
  trail(steps, start, seen[..seen.size - 1]).then(steps, last)
}

pub spec fn Trail.then(self, steps: [Step], shape: Shape) -> Trail {
  step = steps.get(edge_from(@end, shape)) else Step { next: 0, word: 0 }
  Trail { words: if step.next == 0 { @words + [step.word] } else { @words }, end: step.next }
}

pub spec fn run_of(shape: Shape, size: Int) -> [Shape] {
  claim result.size == max(size, 0) and every each in result { each == shape }

  range_list(0, max(size, 0)).map(_ => shape)
}

// Whether the steps are those of this tree.
pub spec fn are_steps_of(steps: [Step], extended: [Edge]) -> Bool {
  tree.is_tree(extended)
    and steps.size == edge_count
    and (every i, edge in extended { steps[edge].next == i + 1 })
    and every edge, step in steps { step.next == 0 or extended[step.next - 1] == edge }
}

// Carries a walk on over more observations.
pub spec fn Trail.along(self, steps: [Step], seen: [Shape]) -> Trail {
  more = trail(steps, @end, seen)
  Trail { words: @words + more.words, end: more.end }
}

// A walk's words, and then the closing word for where it stopped.
pub spec fn Trail.closed(self) -> [Word] { @words + [u16(@end)] }
