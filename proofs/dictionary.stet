// The terms that a Dictionary's claims use for how its tables fit together.

part of dictionary

spec fn is_inside(span: Span, text: [Shape]) -> Bool { span.start + span.size <= text.size }

spec fn spelled(text: [Shape], span: Span) -> [Shape] {
  if span.start + span.size <= text.size { text[span.start..span.start + span.size] } else { [] }
}

// The phrase that a step completes or arrives at.
spec fn target(phrases: [Span], closings: [Span], step: Step) -> Span? {
  if step.next == 0 { phrases.get(step.word) } else { closings.get(step.next) }
}

// Whether `span` is `stem` followed by the edge's shape.
spec fn is_extension(text: [Shape], stem: Span, edge: Int, span: Span) -> Bool {
  edge >= 0 and spelled(text, span) == spelled(text, stem) + [Shape.all[edge % shape_count]]
}

spec fn all_extend(text: [Shape], branches: [Span], edges: [Span]) -> Bool {
  every edge, span in edges {
    edge / shape_count < branches.size
      and is_extension(text, branches[edge / shape_count], edge, span)
  }
}

spec fn is_leaf(span: Span, extended: [Edge], edges: [Span]) -> Bool {
  any edge in 0..edges.size { edges[edge] == span and not extended.has(edge) }
}

// Whether the dictionary's phrases are those that `spell` and `assign_words` made from this tree.
spec fn Dictionary.is_spelled_from(self, extended: [Edge], edges: [Span]) -> Bool {
  tree.is_tree(extended)
    and edges.size == edge_count
    and all_extend(@text, @closings, edges)
    and (every i, edge in extended { @closings[i + 1] == edges[edge] })
    and every span in @phrases { is_leaf(span, extended, edges) }
}

proof fn closing_is_stem(dictionary: Dictionary, extended: [Edge], edges: [Span], branch: Branch) {
  require dictionary.is_spelled_from(extended, edges)
  decreases branch

  claim spelled(dictionary.text, dictionary.closings[branch]) == tree.stem_of(extended, branch)

  if branch > 0 {
    closing_is_stem(dictionary, extended, edges, extended[branch - 1] / shape_count)
  }
}

proof fn grown_greedily(
  dictionary: Dictionary,
  frequencies: Frequencies,
  extended: [Edge],
  edges: [Span],
) {
  require dictionary.is_spelled_from(extended, edges), tree.is_greedy(frequencies, extended)

  claim dictionary.extends_likeliest(frequencies)

  text = dictionary.text
  prove every edge in 0..edge_count {
    every branch in 0..branch_count {
      if not extended.has(edge) {
        likelihood_of(frequencies, spelled(text, edges[edge]))
          <= likelihood_of(frequencies, spelled(text, dictionary.closings[branch]))
      }
    }
  } by {
    if not extended.has(edge) {
      closing_is_stem(dictionary, extended, edges, branch)
      closing_is_stem(dictionary, extended, edges, edge / shape_count)
      tree.leaf_is_less_likely(frequencies, extended, edge, branch)
      prove spelled(text, edges[edge])
        == tree.stem_of(extended, edge / shape_count) + [tree.shape_of(edge)]
      prove identical(
        likelihood_of(frequencies, spelled(text, edges[edge])),
        tree.edge_likelihood(frequencies, extended, edge),
      )
    }
  }
}
