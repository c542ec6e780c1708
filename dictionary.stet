// The tables that say which phrase each word names.

import ./hops { Hops }
import ./packing { Word, word_count }
import ./shapes { Frequencies, Shape, shape_count }
import ./stamps { Source, Stamps }
import ./steps { Step }
import ./tree {
  Branch, Edge, NoFrequencies, branch_count, edge_count, edge_from, leaf_count, likelihood_of,
}

part proofs/dictionary

// The longest phrase passes through every branch.
const max_phrase_size = branch_count

// Where a phrase is in a dictionary's text.
data Span { start: u32, size: u16 } where size <= max_phrase_size

// Both ends of a link need the same dictionary, which they get by using frequencies in the same
// proportions.
pub type Dictionary {
  // The phrases, end to end.
  text: List<Shape>,

  // One for each leaf of the tree, oldest first. A word is an index here.
  phrases: List<Span>,

  // One for each branch, which is any place where a stream can stop. A closing word is an index
  // here.
  closings: List<Span>,

  // One for each edge. The next two tables are built from these, and the claims below tie them all
  // to the phrases.
  internal readonly steps: List<Step>,

  // The same tree, laid out for the encoder and for the decoder.
  internal readonly hops: Hops,
  internal readonly stamps: Stamps,
} where steps.size == edge_count
  claim every span in @phrases { is_inside(span, @text) }
  claim every span in @closings { is_inside(span, @text) }

  claim @hops.layout.steps == @steps and @stamps.phrases == all_spelled(@text, @phrases)

  // Every step adds its shape to the phrase so far, starting from nothing.
  claim @closings.size == branch_count and @closings[0].size == 0
  claim every edge, step in @steps {
    target(@phrases, @closings, step) is some(span)
      and is_extension(@text, @closings[edge / shape_count], edge, span)
  }

pub fn Dictionary.new(frequencies: Frequencies) -> Dictionary fails NoFrequencies {
  claim fails == (frequencies == Frequencies {})
  claim never panics
  claim terminates
  claim if succeeds {
    result.is_full() and result.extends_likeliest(frequencies.reduced())
  }

  // A count past 2^53 is rounded when it becomes a float, so its multiples could break ties
  // differently.
  Dictionary.grown_from(frequencies.reduced())
}

fn Dictionary.grown_from(frequencies: Frequencies) -> Dictionary fails NoFrequencies {
  claim fails == (frequencies == Frequencies {})
  claim if succeeds { result.is_full() and result.extends_likeliest(frequencies) }

  extended = tree.grow(frequencies)
  Spellings { text, edges, branches } = take spell(extended)
  (steps, phrases) = assign_words(extended, edges)
  hops = Hops.new(frequencies, extended, steps)
  source: ProofOnly<Source> =
    proof_only(Source { extended, steps, phrases: all_spelled(text, phrases) })
  proof words_name_their_leaves(source, text, branches, edges, phrases)
  stamps = Stamps.new(frequencies, steps, source)
  dictionary = Dictionary { text, phrases, closings: branches, steps, hops, stamps }
  proof grown_greedily(dictionary, frequencies, extended, edges)
  dictionary
}

// Whether all the words are assigned but for a few, which are too few for another extension.
spec fn Dictionary.is_full(self) -> Bool {
  every word: Word {
    (@phrase(word) is not none) == (word < leaf_count)
      and (@closing_phrase(word) is not none) == (word < branch_count)
  }
}

claim leaf_count <= word_count < leaf_count + shape_count - 1

// Whether no phrase that has a word is likelier than any that was extended. Those are the phrases
// that the closing words name.
spec fn Dictionary.extends_likeliest(self, frequencies: Frequencies) -> Bool {
  every word: Word {
    every closing: Word {
      if @phrase(word) is some(left) and @closing_phrase(closing) is some(chosen) {
        likelihood_of(frequencies, left) <= likelihood_of(frequencies, chosen)
      }
    }
  }
}

data Spellings { text: List<Shape>, edges: List<Span>, branches: List<Span> }

// Writes out the phrase of every edge, which includes that of every branch but the empty one.
fn spell(extended: [Edge]) -> Spellings {
  proved require tree.is_tree(extended)

  claim result.branches.size == branch_count and result.edges.size == edge_count
  claim result.branches[0] == Span { start: 0, size: 0 }
  claim every i, edge in extended { result.branches[i + 1] == result.edges[edge] }
  claim every span in result.edges { is_inside(span, result.text) }
  claim every span in result.branches { is_inside(span, result.text) }
  claim all_extend(result.text, result.branches, result.edges)

  var text = List<Shape>(), edges = List<Span>(), branches = List<Span>()
  for branch in 0..branch_count {
    invariant branches.size == branch and edges.size == branch * shape_count
    invariant text.size <= edges.size * max_phrase_size
      and every span in edges { span.size <= branch }

    invariant every span in edges { span.start + span.size <= text.size }

    stem = if branch == 0 { Span { start: 0, size: 0 } } else { edges[extended[branch - 1]] }
    branches.push(stem)
    spec edges_before = edges
    for i, shape in Shape.all {
      invariant text.size <= edges.size * max_phrase_size
        and every span in edges { span.size <= branch + 1 }
      invariant edges.size == branch * shape_count + i and edges_before.is_prefix_of(edges)
      invariant every span in branches { span.start + span.size <= text.size }
      invariant all_extend(text, branches, edges)

      span = add_phrase(edit text, stem, shape)
      edges.push(span)
    }
  }

  Spellings { text, edges, branches }
}

// Appends a phrase that's one shape longer than `stem`.
fn add_phrase(edit text: List<Shape>, stem: Span, shape: Shape) -> Span {
  require stem.start + stem.size <= text.size < 1 << 32, stem.size < max_phrase_size

  claim text == old text + spelled(old text, stem) + [shape]
  claim result.start == old text.size and result.size == stem.size + 1
  claim spelled(text, result) == spelled(text, stem) + [shape]

  span = Span { start: u32(text.size), size: stem.size + 1 }
  text.append(copy spelling(text, stem))
  text.push(shape)
  span
}

// Gives each leaf a word. Returns each edge's step, and each word's phrase.
fn assign_words(extended: [Edge], edges: [Span]) -> (List<Step>, List<Span>) {
  proved require tree.is_tree(extended), edges.size == edge_count

  claim result.0.size == edge_count and result.1.size == leaf_count
  claim every span in result.1 { is_leaf(span, extended, edges) }
  claim every i, edge in extended { result.0[edge].next == i + 1 }
  claim every word in 0..result.1.size {
    any step in result.0 { step.next == 0 and step.word == word }
  }

  claim every edge, step in result.0 {
    if step.next == 0 {
      result.1.get(step.word) == edges[edge]
    } else {
      extended[step.next - 1] == edge
    }
  }

  var next_of: List<Branch> = List.filled(edge_count, 0)
  for i, edge in extended {
    invariant next_of.size == edge_count and next_of.count_of(0) == edge_count - i
    invariant every next in next_of { next <= i }
    invariant every at, next in next_of { next == 0 or extended[next - 1] == at }
    invariant every j in 0..i { next_of[extended[j]] == j + 1 }

    prove next_of[edge] == 0
    next_of[edge] = i + 1
  }

  var steps = List<Step>(), phrases = List<Span>()
  for edge, next in next_of {
    invariant steps.size == edge and phrases.size == next_of[..edge].count_of(0)
    invariant every at, step in steps {
      step.next == next_of[at] and (step.next != 0 or phrases.get(step.word) == edges[at])
    }

    if next == 0 {
      steps.push(Step { next, word: u16(phrases.size) })
      phrases.push(edges[edge])
    } else {
      steps.push(Step { next, word: 0 })
    }
  }

  (steps, phrases)
}

// Returns the phrase that a word names, or none if the word is unassigned.
pub fn Dictionary.phrase(self, word: Word) -> [Shape]? {
  claim never panics

  spelling(@text, try @phrases.get(word))
}

// The same for a stream's last word, which names the start of a phrase, and may name an empty one.
pub fn Dictionary.closing_phrase(self, word: Word) -> [Shape]? {
  claim never panics

  spelling(@text, try @closings.get(word))
}

fn spelling(text: [Shape], span: Span) -> [Shape] {
  require span.start + span.size <= text.size

  text[span.start..Int(span.start) + span.size]
}

// Following a step from a branch adds the step's shape to the branch's phrase. A leaf's word names
// that longer phrase, and so does a branch's closing word.
internal proof fn step_adds_shape(dictionary: Dictionary, branch: Branch, shape: Shape) {
  spec step = dictionary.steps[edge_from(branch, shape)]
  claim dictionary.closing_phrase(0) == some([])
  claim dictionary.closing_phrase(u16(branch)) is some(stem)
    and (if step.next == 0 {
      dictionary.phrase(step.word)
    } else {
      dictionary.closing_phrase(u16(step.next))
    }) is some(longer)
    and longer == stem + [shape]
}

internal spec fn all_assigned(dictionary: Dictionary, words: [Word]) -> Bool {
  every word in words { dictionary.phrase(word) is not none }
}

internal spec fn phrases_of(dictionary: Dictionary, words: [Word]) -> [Shape] {
  last = words.last() else return []
  phrases_of(dictionary, words[..words.size - 1]) + (dictionary.phrase(last) else [])
}
