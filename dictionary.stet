// The tables that say which phrase each word names.

import ./packing { Word }
import ./shapes { Frequencies, Shape, shape_count }
import ./tree { NoFrequencies, branch_count, edge_count }

// The longest phrase passes through every branch.
internal const max_phrase_size = branch_count

// The decoder copies this many observations at a time, so it may read past the end of a phrase.
internal const copy_width = 32

// Where a phrase is in a dictionary's text.
internal data Span { start: u32, size: u16 } where size <= max_phrase_size

// What the encoder does with an observation. If `next` is the root, `word` has just been completed.
internal data Step { next: Row, word: Word }

// A branch's first edge. Storing this in place of its number takes a multiplication off the walk.
internal type Row = u16 where it <= edge_count - shape_count

// Both ends of a link need the same dictionary, which they get by using the same frequencies.
pub type Dictionary {
  // The phrases, end to end, and then copy_width spare items.
  internal readonly text: List<Shape>,

  // One for each leaf of the tree, oldest first. A word is an index here.
  internal readonly phrases: List<Span>,

  // One for each branch, which is any place where a stream can stop. A closing word is an index
  // here.
  closings: List<Span>,

  // One for each edge.
  internal readonly steps: List<Step>,
} where steps.size == edge_count

pub fn Dictionary.new(frequencies: Frequencies) -> Dictionary fails NoFrequencies {
  extended = tree.grow(frequencies)

  var text = List<Shape>(), edges = List<Span>(), closings = List<Span>()
  for branch in 0..branch_count {
    stem = if branch == 0 { Span { start: 0, size: 0 } } else { edges[extended[branch - 1]] }
    closings.push(stem)
    prefix = copy spelling(text, stem)
    for shape in Shape.all {
      edges.push(Span { start: u32(text.size), size: stem.size + 1 })
      text.extend(prefix)
      text.push(shape)
    }
  }

  text.grow_by(copy_width, :plate)

  var steps = List.filled(edge_count, Step { next: 0, word: 0 })
  for i, edge in extended { steps[edge].next = u16((i + 1) * shape_count) }

  var phrases = List<Span>()
  for edge, span in edges {
    if steps[edge].next == 0 {
      steps[edge].word = u16(phrases.size)
      phrases.push(span)
    }
  }

  Dictionary { text, phrases, closings, steps }
}

// Returns the phrase that a word names, or none if the word is unassigned.
pub fn Dictionary.phrase(self, word: Word) -> [Shape]? { spelling(@text, try @phrases.get(word)) }

// The same for a stream's last word, which names the start of a phrase, and may name an empty one.
pub fn Dictionary.closing_phrase(self, word: Word) -> [Shape]? {
  spelling(@text, try @closings.get(word))
}

fn spelling(text: [Shape], span: Span) -> [Shape] { text[span.start..Int(span.start) + span.size] }
