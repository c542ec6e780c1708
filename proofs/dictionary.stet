// The terms that a Dictionary's claims use for how its tables fit together.

part of dictionary

spec fn is_inside(span: Span, text: [Shape]) -> Bool { span.start + span.size <= text.size }

spec fn spelled(text: [Shape], span: Span) -> [Shape] {
  if span.start + span.size <= text.size { text[span.start..span.start + span.size] } else { [] }
}

// The phrase that a step completes or arrives at.
spec fn target(phrases: [Span], closings: [Span], step: Step) -> Span? {
  if step.next == 0 { phrases.get(step.word) } else { closings.get(step.next) }
}

// Whether `span` is `stem` followed by the edge's shape.
spec fn is_extension(text: [Shape], stem: Span, edge: Int, span: Span) -> Bool {
  edge >= 0 and spelled(text, span) == spelled(text, stem) + [Shape.all[edge % shape_count]]
}

spec fn all_extend(text: [Shape], branches: [Span], edges: [Span]) -> Bool {
  every edge, span in edges {
    edge / shape_count < branches.size
      and is_extension(text, branches[edge / shape_count], edge, span)
  }
}
