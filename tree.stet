// Grows the Tunstall tree, which decides what the dictionary's phrases are.
//
// A branch is a phrase that has been extended by every shape. Branch 0 is the empty phrase, and the
// others are numbered in the order that they were extended. An edge is a branch followed by one
// shape, and it's either a later branch or a leaf. The leaves are the phrases that get words.

import ./packing { word_count }
import ./shapes { Frequencies, Shape, shape_count }

part proofs/tree

// Each extension turns one leaf into shape_count of them, and one more wouldn't fit in the words.
pub const branch_count = (word_count - 1) / (shape_count - 1)
pub const edge_count = branch_count * shape_count
pub const leaf_count = edge_count - (branch_count - 1)

pub type Branch = Int where 0 <= it < branch_count
pub type Edge = Int where 0 <= it < edge_count

pub fn edge_from(branch: Branch, shape: Shape) -> Edge { branch * shape_count + Int(shape) }

// Every frequency is zero, so no phrase is likelier than another.
pub data NoFrequencies {}

NoFrequencies is Shown {
  fn text(self) -> Text {
    "a dictionary needs at least one class whose frequency isn't zero"
  }
}

type Leaf { edge: Edge, likelihood: F64 }

// Returns the edges that become branches 1, 2, 3 and so on.
pub fn grow(frequencies: Frequencies) -> List<Edge> fails NoFrequencies {
  claim fails == (frequencies == Frequencies {})
  claim if succeeds { is_tree(result) and is_greedy(frequencies, result) }

  total = Shape.all.sum(shape => Int(frequencies.get(shape)))
  if total == 0 { fail NoFrequencies {} }

  var extended = List<Edge>(), leaves = Heap<Leaf>(), likelihood = 1.0
  for branch in 0..branch_count {
    invariant extended.size == max(branch - 1, 0)
      and leaves.items().size == branch * shape_count - extended.size
    invariant is_split(branch * shape_count, extended, leaves.items())
    invariant is_heap(leaves.items(), goes_first) and is_greedy(frequencies, extended)
    invariant are_weighed(frequencies, extended, leaves.items())
    invariant branch > 0 or identical(likelihood, 1.0)

    if branch > 0 {
      spec before = leaves.items()
      proof leaves_are_ordered(frequencies, extended, before)
      likeliest = leaves.pop(goes_first) else panic("every branch adds leaves")
      proof extending_is_greedy(frequencies, extended, before, likeliest)
      extended.push(likeliest.edge)
      likelihood = likeliest.likelihood
    }

    // Both ends have to round alike, so the order of this arithmetic is part of the format.
    for i, shape in Shape.all {
      invariant leaves.items().size == branch * shape_count + i - extended.size
      invariant is_split(branch * shape_count + i, extended, leaves.items())
      invariant is_heap(leaves.items(), goes_first)
      invariant are_weighed(frequencies, extended, leaves.items())

      chance = F64(frequencies.get(shape)) / F64(total)
      leaf = Leaf { edge: edge_from(branch, shape), likelihood: likelihood * chance }
      prove identical(chance, chance_of(frequencies, shape))
      proof leaves_are_ordered(frequencies, extended, leaves.items() + [leaf])
      leaves.push(leaf, goes_first)
    }
  }

  extended
}

// A tie goes to the older phrase, so that the tree doesn't depend on how the heap is arranged.
fn goes_first(a: Leaf, b: Leaf) -> Bool {
  a.likelihood > b.likelihood or (a.likelihood == b.likelihood and a.edge < b.edge)
}

// Whether each branch is an edge of an earlier one, and no edge is extended twice.
pub spec fn is_tree(extended: [Edge]) -> Bool {
  extended.size == branch_count - 1 and every i, edge in extended {
    edge < (i + 1) * shape_count and extended.count_of(edge) == 1
  }
}

// Whether each edge, when it was extended, was the likeliest leaf, and the oldest of any that tied.
pub spec fn is_greedy(frequencies: Frequencies, extended: [Edge]) -> Bool {
  every i, chosen in extended {
    chosen < (i + 1) * shape_count and every other in 0..(i + 1) * shape_count {
      extended[..i].has(other) or not outranks(frequencies, extended, other, chosen)
    }
  }
}

pub spec fn outranks(frequencies: Frequencies, extended: [Edge], edge: Int, other: Int) -> Bool {
  mine = edge_likelihood(frequencies, extended, edge)
  theirs = edge_likelihood(frequencies, extended, other)
  mine > theirs or (mine == theirs and edge < other)
}

pub spec fn edge_likelihood(frequencies: Frequencies, extended: [Edge], edge: Int) -> F64 {
  likelihood_of(frequencies, stem_of(extended, edge / shape_count))
    * chance_of(frequencies, shape_of(edge))
}

// A branch's phrase.
pub spec fn stem_of(extended: [Edge], branch: Int) -> [Shape] {
  decreases max(branch, 0)

  edge = extended.get(branch - 1) else return []
  if edge / shape_count >= branch { return [] }
  stem_of(extended, edge / shape_count) + [shape_of(edge)]
}

pub spec fn shape_of(edge: Int) -> Shape { Shape.all[edge.floor_mod(shape_count)] }

// A phrase's likelihood, rounded as the format says.
pub spec fn likelihood_of(frequencies: Frequencies, phrase: [Shape]) -> F64 {
  claim 0.0 <= result <= 1.0

  last = phrase.last() else return 1.0
  likelihood_of(frequencies, phrase[..phrase.size - 1]) * chance_of(frequencies, last)
}

pub spec fn chance_of(frequencies: Frequencies, shape: Shape) -> F64 {
  claim 0.0 <= result <= 1.0

  total = Shape.all.sum(each => Int(frequencies.get(each)))
  if total == 0 { 0.0 } else { F64(frequencies.get(shape)) / F64(total) }
}
