// Why no edge is extended twice, and why the one that is extended is the likeliest.

part of tree

// Whether each of the first `count` edges is either extended or a leaf, just once.
spec fn is_split(count: Int, extended: [Edge], leaves: [Leaf]) -> Bool {
  every edge: Edge {
    extended.count_of(edge) + leaves.count(leaf => leaf.edge == edge) == Int(edge < count)
  }
}

// Whether each leaf is an edge of a branch that exists, and carries that edge's likelihood.
spec fn are_weighed(frequencies: Frequencies, extended: [Edge], leaves: [Leaf]) -> Bool {
  every leaf in leaves {
    leaf.edge < (extended.size + 1) * shape_count
      and identical(leaf.likelihood, edge_likelihood(frequencies, extended, leaf.edge))
  }
}

// No likelihood is a NaN, so the heap can rank them.
proof fn leaves_are_ordered(frequencies: Frequencies, extended: [Edge], leaves: [Leaf]) {
  require are_weighed(frequencies, extended, leaves)

  claim is_strict_weak_order(leaves, goes_first)

  prove every leaf in leaves { 0.0 <= leaf.likelihood <= 1.0 }
}

proof fn extending_keeps_stem(extended: [Edge], edge: Edge, branch: Int) {
  require 0 <= branch <= extended.size
  decreases branch

  claim stem_of(extended + [edge], branch) == stem_of(extended, branch)

  if extended.get(branch - 1) is some(parent) and parent / shape_count < branch {
    extending_keeps_stem(extended, edge, parent / shape_count)
  }
}

proof fn extending_is_greedy(
  frequencies: Frequencies,
  extended: [Edge],
  leaves: [Leaf],
  best: Leaf,
) {
  spec count = (extended.size + 1) * shape_count

  require count <= edge_count, is_split(count, extended, leaves), is_greedy(frequencies, extended)
  require are_weighed(frequencies, extended, leaves)
  require leaves.size > 0, identical(best, leaves[0]), is_minimum(best, leaves, goes_first)

  spec longer = extended + [best.edge]
  claim is_greedy(frequencies, longer) and are_weighed(frequencies, longer, leaves)
  claim identical(best.likelihood, likelihood_of(frequencies, stem_of(longer, longer.size)))

  prove every edge in 0..count {
    identical(
      edge_likelihood(frequencies, longer, edge),
      edge_likelihood(frequencies, extended, edge),
    )
  } by {
    extending_keeps_stem(extended, best.edge, edge / shape_count)
  }

  prove every other in 0..count {
    extended.has(other) or not outranks(frequencies, extended, other, best.edge)
  }
}

// An edge that was never extended is no likelier than any branch.
pub proof fn leaf_is_less_likely(
  frequencies: Frequencies,
  extended: [Edge],
  edge: Edge,
  branch: Branch,
) {
  require is_tree(extended), is_greedy(frequencies, extended), not extended.has(edge)

  claim edge_likelihood(frequencies, extended, edge)
    <= likelihood_of(frequencies, stem_of(extended, branch))

  if branch > 0 {
    ancestor_was_passed_over(frequencies, extended, edge, branch - 1)
  }
}

// If an edge wasn't among the first `turn` to be extended, it or one of its ancestors was a leaf.
proof fn ancestor_was_passed_over(
  frequencies: Frequencies,
  extended: [Edge],
  edge: Edge,
  turn: Int,
) {
  require is_tree(extended), is_greedy(frequencies, extended)
  require 0 <= turn < extended.size, not extended[..turn].has(edge)
  decreases edge

  claim edge_likelihood(frequencies, extended, edge)
    <= edge_likelihood(frequencies, extended, extended[turn])

  branch = edge / shape_count
  if branch > turn {
    parent = extended[branch - 1]
    ancestor_was_passed_over(frequencies, extended, parent, turn)
    branch_is_as_likely_as_its_edge(frequencies, extended, branch)
    product_shrinks(
      likelihood_of(frequencies, stem_of(extended, branch)),
      chance_of(frequencies, shape_of(edge)),
    )
  } else {
    // The edge itself was a leaf at that turn, and lost.
    prove not outranks(frequencies, extended, edge, extended[turn])
  }
}

proof fn branch_is_as_likely_as_its_edge(
  frequencies: Frequencies,
  extended: [Edge],
  branch: Branch,
) {
  require is_tree(extended), branch > 0

  claim identical(
    likelihood_of(frequencies, stem_of(extended, branch)),
    edge_likelihood(frequencies, extended, extended[branch - 1]),
  )
}

proof fn product_shrinks(likelihood: F64, chance: F64) {
  require 0.0 <= likelihood <= 1.0, 0.0 <= chance <= 1.0

  claim likelihood * chance <= likelihood
}

// Whether a branch is at least as old as another, and at least as likely.
pub spec fn is_ahead(frequencies: Frequencies, extended: [Edge], branch: Int, other: Int) -> Bool {
  branch <= other
    and likelihood_of(frequencies, stem_of(extended, branch))
      >= likelihood_of(frequencies, stem_of(extended, other))
}

// If `behind` and a shape became the branch `next`, then `ahead` and that shape became one too.
pub proof fn stays_ahead(
  frequencies: Frequencies,
  extended: [Edge],
  ahead: Branch,
  behind: Branch,
  shape: Shape,
  next: Branch,
) {
  require is_tree(extended),
    is_greedy(frequencies, extended),
    is_ahead(frequencies, extended, ahead, behind)
  require next > 0, extended[next - 1] == edge_from(behind, shape)

  claim any i in 0..next {
    extended[i] == edge_from(ahead, shape) and is_ahead(frequencies, extended, i + 1, next)
  }

  (edge, other) = (edge_from(ahead, shape), edge_from(behind, shape))
  if ahead < behind {
    prove edge / shape_count == ahead and other / shape_count == behind
    prove shape_of(edge) == shape and shape_of(other) == shape
    products_keep_order(
      likelihood_of(frequencies, stem_of(extended, behind)),
      likelihood_of(frequencies, stem_of(extended, ahead)),
      chance_of(frequencies, shape),
    )
    prove outranks(frequencies, extended, edge, other)
    if extended[..next - 1].find(edge) is some(i) {
      branch_is_as_likely_as_its_edge(frequencies, extended, i + 1)
    }
  }
}

// Rounding may turn a lead into a tie, but never reverses it.
proof fn products_keep_order(less: F64, more: F64, chance: F64) {
  require 0.0 <= less <= more <= 1.0, 0.0 <= chance <= 1.0

  claim less * chance <= more * chance
}
