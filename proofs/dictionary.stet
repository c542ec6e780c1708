// The terms that a Dictionary's claims use for how its tables fit together.

part of dictionary

spec fn is_inside(span: Span, text: [Shape]) -> Bool { span.start + span.size <= text.size }

spec fn spelled(text: [Shape], span: Span) -> [Shape] {
  if span.start + span.size <= text.size { text[span.start..span.start + span.size] } else { [] }
}

// The phrase that a step completes or arrives at.
spec fn target(phrases: [Span], closings: [Span], step: Step) -> Span? {
  if step.next == 0 { phrases.get(step.word) } else { closings.get(step.next) }
}

// Whether `span` is `stem` followed by the edge's shape.
spec fn is_extension(text: [Shape], stem: Span, edge: Int, span: Span) -> Bool {
  edge >= 0 and spelled(text, span) == spelled(text, stem) + [Shape.all[edge % shape_count]]
}

spec fn all_extend(text: [Shape], branches: [Span], edges: [Span]) -> Bool {
  every edge, span in edges {
    edge / shape_count < branches.size
      and is_extension(text, branches[edge / shape_count], edge, span)
  }
}

spec fn is_leaf(span: Span, extended: [Edge], edges: [Span]) -> Bool {
  any edge in 0..edges.size { edges[edge] == span and not extended.has(edge) }
}

// Whether these spans are what `spell` made from this tree.
spec fn spells_tree(text: [Shape], closings: [Span], extended: [Edge], edges: [Span]) -> Bool {
  tree.is_tree(extended)
    and edges.size == edge_count
    and closings.size == branch_count
    and closings[0].size == 0
    and all_extend(text, closings, edges)
    and every i, edge in extended { closings[i + 1] == edges[edge] }
}

proof fn closing_is_stem(
  text: [Shape],
  closings: [Span],
  extended: [Edge],
  edges: [Span],
  branch: Branch,
) {
  require spells_tree(text, closings, extended, edges)
  decreases branch

  claim spelled(text, closings[branch]) == tree.stem_of(extended, branch)

  if branch > 0 {
    closing_is_stem(text, closings, extended, edges, extended[branch - 1] / shape_count)
  }
}

proof fn grown_greedily(
  dictionary: Dictionary,
  frequencies: Frequencies,
  extended: [Edge],
  edges: [Span],
) {
  require spells_tree(dictionary.text, dictionary.closings, extended, edges)
  require every span in dictionary.phrases { is_leaf(span, extended, edges) }
  require tree.is_greedy(frequencies, extended)

  claim dictionary.extends_likeliest(frequencies)

  text = dictionary.text
  prove every edge in 0..edge_count {
    every branch in 0..branch_count {
      if not extended.has(edge) {
        likelihood_of(frequencies, spelled(text, edges[edge]))
          <= likelihood_of(frequencies, spelled(text, dictionary.closings[branch]))
      }
    }
  } by {
    if not extended.has(edge) {
      closing_is_stem(text, dictionary.closings, extended, edges, branch)
      closing_is_stem(text, dictionary.closings, extended, edges, edge / shape_count)
      tree.leaf_is_less_likely(frequencies, extended, edge, branch)
      prove spelled(text, edges[edge])
        == tree.stem_of(extended, edge / shape_count) + [tree.shape_of(edge)]
      prove identical(
        likelihood_of(frequencies, spelled(text, edges[edge])),
        tree.edge_likelihood(frequencies, extended, edge),
      )
    }
  }
}

spec fn all_spelled(text: [Shape], spans: [Span]) -> [List<Shape>] {
  claim result.size == spans.size and every i, span in spans { result[i] == spelled(text, span) }

  spans.map(span => spelled(text, span))
}

proof fn words_name_their_leaves(
  source: Source,
  text: [Shape],
  closings: [Span],
  edges: [Span],
  phrases: [Span],
) {
  require spells_tree(text, closings, source.extended, edges),
    source.phrases == all_spelled(text, phrases)
  require source.steps.size == edge_count
  require every edge, step in source.steps {
    step.next != 0 or phrases.get(step.word) == edges[edge]
  }

  claim every edge, step in source.steps {
    step.next != 0
      or source.phrases.get(step.word)
        == tree.stem_of(source.extended, edge / shape_count) + [tree.shape_of(edge)]
  } by {
    closing_is_stem(text, closings, source.extended, edges, edge / shape_count)
  }
}
