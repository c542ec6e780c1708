// The tables that say which phrase each word names.

import ./packing { Word }
import ./shapes { Frequencies, Shape, shape_count }
import ./tree { Branch, NoFrequencies, branch_count, edge_count }

// The longest phrase passes through every branch.
internal const max_phrase_size = branch_count

// The decoder copies this many observations at a time, so it may read past the end of a phrase.
internal const copy_width = 32

// Where a phrase is in a dictionary's text.
internal data Span { start: u32, size: u16 } where size <= max_phrase_size

// Where an edge leads. One that leads back to branch 0 is a leaf, and `word` is its word.
internal data Step { next: Branch, word: Word }

// Two steps in a row, which complete the first `count` of `words`.
internal data Stride { next: Row, count: u8, words: [Word; 2] } where count <= 2

// Each branch has a row of strides, with one for each two shapes.
internal const row_size = shape_count * shape_count

// Where a branch's row starts. Storing this takes a multiplication out of the encoder's walk.
internal type Row = u16 where it <= (branch_count - 1) * row_size

// Both ends of a link need the same dictionary, which they get by using the same frequencies.
pub type Dictionary {
  // The phrases, end to end, and then copy_width spare items.
  internal readonly text: List<Shape>,

  // One for each leaf of the tree, oldest first. A word is an index here.
  internal readonly phrases: List<Span>,

  // One for each branch, which is any place where a stream can stop. A closing word is an index
  // here.
  closings: List<Span>,

  // One for each edge.
  internal readonly steps: List<Step>,
  internal readonly strides: List<Stride>,
} where steps.size == edge_count and strides.size == branch_count * row_size
  claim every span in @phrases { is_inside(span, @text) }
  claim every span in @closings { is_inside(span, @text) }

spec fn is_inside(span: Span, text: [Shape]) -> Bool {
  span.start + span.size + copy_width <= text.size
}

pub fn Dictionary.new(frequencies: Frequencies) -> Dictionary fails NoFrequencies {
  extended = tree.grow(frequencies)

  var text = List<Shape>(), edges = List<Span>(), closings = List<Span>()
  for branch in 0..branch_count {
    invariant every span in edges { span.start + span.size <= text.size }
    invariant every span in closings { span.start + span.size <= text.size }

    stem = if branch == 0 { Span { start: 0, size: 0 } } else { edges[extended[branch - 1]] }
    closings.push(stem)
    prefix = copy spelling(text, stem)
    for shape in Shape.all {
      invariant every span in edges { span.start + span.size <= text.size }
      invariant every span in closings { span.start + span.size <= text.size }

      edges.push(Span { start: u32(text.size), size: stem.size + 1 })
      text.extend(prefix)
      text.push(shape)
    }
  }

  text.grow_by(copy_width, :plate)

  var steps = List.filled(edge_count, Step { next: 0, word: 0 })
  for i, edge in extended { steps[edge].next = i + 1 }

  var phrases = List<Span>()
  for edge, span in edges {
    invariant every kept in phrases { is_inside(kept, text) }

    if steps[edge].next == 0 {
      steps[edge].word = u16(phrases.size)
      phrases.push(span)
    }
  }

  Dictionary { text, phrases, closings, steps, strides: strides_of(steps) }
}

fn strides_of(steps: [Step]) -> List<Stride> {
  List.filled_by(branch_count * row_size, at => {
    first = steps[at / shape_count]
    second = steps[first.next * shape_count + at % shape_count]
    Stride {
      next: u16(second.next * row_size),
      count: u8(Int(first.next == 0) + Int(second.next == 0)),
      words: [if first.next == 0 { first.word } else { second.word }, second.word],
    }
  })
}

// Returns the phrase that a word names, or none if the word is unassigned.
pub fn Dictionary.phrase(self, word: Word) -> [Shape]? { spelling(@text, try @phrases.get(word)) }

// The same for a stream's last word, which names the start of a phrase, and may name an empty one.
pub fn Dictionary.closing_phrase(self, word: Word) -> [Shape]? {
  spelling(@text, try @closings.get(word))
}

fn spelling(text: [Shape], span: Span) -> [Shape] { text[span.start..Int(span.start) + span.size] }
