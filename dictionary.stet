// The tables that say which phrase each word names.

import ./packing { Word }
import ./shapes { Frequencies, Shape }
import ./tree { Branch, Edge, NoFrequencies, branch_count }

// Where a phrase is in a dictionary's text.
internal data Span { start: u32, size: u16 }

// Both ends of a link need the same dictionary, which they get by using the same frequencies.
pub type Dictionary {
  // The phrases, end to end.
  text: List<Shape>,

  // One for each leaf of the tree, oldest first. A word is an index here.
  phrases: List<Span>,

  // One for each branch, which is any place where a stream can stop. A closing word is an index
  // here.
  closings: List<Span>,
}

pub fn Dictionary.new(frequencies: Frequencies) -> Dictionary fails NoFrequencies {
  extended = tree.grow(frequencies)

  var text = List<Shape>(), edges = List<Span>(), closings = List<Span>()
  for branch in 0..branch_count {
    stem = if branch == 0 { Span { start: 0, size: 0 } } else { edges[extended[branch - 1]] }
    closings.push(stem)
    prefix = copy spelling(text, stem)
    for shape in Shape.all {
      edges.push(Span { start: u32(text.size), size: stem.size + 1 })
      text.extend(prefix)
      text.push(shape)
    }
  }

  is_extended = Set.of(extended)
  var phrases = List<Span>()
  for edge, span in edges {
    if not is_extended.has(edge) { phrases.push(span) }
  }

  Dictionary { text, phrases, closings }
}

// Returns the phrase that a word names, or none if the word is unassigned.
pub fn Dictionary.phrase(self, word: Word) -> [Shape]? { spelling(@text, try @phrases.get(word)) }

// The same for a stream's last word, which names the start of a phrase, and may name an empty one.
pub fn Dictionary.closing_phrase(self, word: Word) -> [Shape]? {
  spelling(@text, try @closings.get(word))
}

fn spelling(text: [Shape], span: Span) -> [Shape] { text[span.start..Int(span.start) + span.size] }
