// The table that lets the decoder write a phrase of any length with two stores. Its output starts
// out filled with the commonest shape, so only a phrase's rare shapes have to be written.

import ./packing { Word, word_count }
import ./shapes { Frequencies, Shape, shape_count }
import ./steps { Step, are_steps_of }
import ./tree { Branch, Edge, branch_count, edge_count, edge_from, shape_of, stem_of }

part proofs/stamps

pub const core_size = 16
const cores_size = branch_count * core_size

// Stamps are written in windows that are smaller than this, so a stamp of this size never fits.
const never_fits = 0xffff
pub const window_size = never_fits - 1

// A phrase's core starts at its first rare shape, after `lead` common ones. It's padded with the
// common shape, and leaves out the last shape, so that all the phrases of a branch can share it.
data Stamp { size: u16, lead: u16, core: Core, last: Shape } where lead < size

// Where a core starts. The first is all of the common shape.
type Core = u16 where it <= cores_size - core_size

// For a word that's unassigned, or one of the few whose rare shapes don't fit in a core.
const no_stamp = Stamp { size: never_fits, lead: 0, core: 0, last: :plate }

pub type Stamps {
  pub readonly common: Shape,

  // The size of a phrase on average, and at most.
  pub readonly typical: u16,
  pub readonly longest: u16,

  of_word: List<Stamp>,
  sizes: List<u16>,
  cores: List<Shape>,

  // The phrase of each assigned word.
  pub readonly phrases: ProofOnly<List<List<Shape>>>,
} where of_word.size == word_count and sizes.size == word_count and cores.size == cores_size
  claim every word, size in @sizes {
    size == (@phrases.get(word) else []).size and size <= @longest
  }
  claim every word, stamp in @of_word { stamp.stands_for(@phrases.get(word), @common, @cores) }

// A branch's phrase. It has no `core` if its rare shapes don't fit in one.
data Stem { size: u16, lead: u16, core: Core?, likelihood: F64 } where lead <= size

// A tree, and the phrase of each assigned word.
pub spec data Source { extended: List<Edge>, steps: List<Step>, phrases: List<List<Shape>> }

// Whether the words are those of the tree's leaves, and each names its leaf's phrase.
pub spec fn Source.is_sound(self) -> Bool {
  are_steps_of(@steps, @extended)
    and (every edge, step in @steps {
      step.next != 0
        or @phrases.get(step.word) == stem_of(@extended, edge / shape_count) + [shape_of(edge)]
    })
    and every word in 0..@phrases.size {
      any step in @steps { step.next == 0 and step.word == word }
    }
}

internal fn Stamps.new(
  frequencies: Frequencies,
  steps: [Step],
  source: ProofOnly<Source>,
) -> Stamps {
  require steps.size == edge_count
  proved require source.steps == steps, source.is_sound()

  claim result.phrases == source.phrases

  common = frequencies.commonest()
  total = Shape.all.sum(shape => F64(frequencies.get(shape)))
  var of_word = List.filled(word_count, no_stamp), cores = List.filled(cores_size, common)
  var stems = List.filled(branch_count, Stem { size: 0, lead: 0, core: 0, likelihood: 1.0 })
  var sizes = List.filled(word_count, u16(0)), typical = 0.0, longest: u16 = 0

  // A branch always comes before those that extend it.
  proof nothing_is_drawn(source, common, cores, stems, of_word)
  for branch in 0..branch_count {
    invariant stems.size == branch_count and every other in stems { other.size <= branch }
    invariant source.is_drawn(branch * shape_count, common, cores, stems, of_word)

    stem = stems[branch]
    size = stem.size + 1
    typical += stem.likelihood
    longest = max(longest, size)
    for i, shape in Shape.all {
      invariant stems.size == branch_count and identical(stems[branch], stem)
      invariant source.is_drawn(branch * shape_count + i, common, cores, stems, of_word)
      invariant source.is_measured(branch * shape_count + i, sizes, longest)

      edge = edge_from(branch, shape)
      step = steps[edge]
      if step.next == 0 {
        sizes[step.word] = size
        if stem.core is some(core) {
          of_word[step.word] = Stamp { size, lead: stem.lead, core, last: shape }
        }

        continue
      }

      spec cores_before = cores
      likelihood = stem.likelihood * F64(frequencies.get(shape)) / total
      longer = if shape == common {
        Stem {
          size,
          lead: if stem.lead == stem.size { size } else { stem.lead },
          core: stem.core,
          likelihood,
        }
      } else {
        Stem {
          size,
          lead: stem.lead,
          core: add_core(edit cores, stem, shape, step.next),
          likelihood,
        }
      }

      proof branch_is_drawn(source, edge, common, cores_before, cores, stems, of_word, longer)
      stems[step.next] = longer
    }
  }

  Stamps {
    common,
    typical: u16(typical.ceil().to_int_clamped(1, branch_count)),
    longest,
    of_word,
    sizes,
    cores,
    phrases: proof_only(source.phrases),
  }
}

// Gives a branch a core that's its parent's with one more rare shape, if that fits.
fn add_core(edit cores: [Shape], parent: Stem, shape: Shape, branch: Branch) -> Core? {
  require cores.size == cores_size

  claim is_core_added(old cores, cores, parent, shape, branch, result)

  at = parent.size - parent.lead
  if at >= core_size { return none }
  core = branch * core_size
  cores.copy_items(try parent.core, core, core_size)
  cores[core + at] = shape
  u16(core)
}

// The size of a word's phrase, which is 0 if it's unassigned.
pub fn Stamps.size_of(self, word: Word) -> u16 {
  claim result == (@phrases.get(word) else []).size and result <= @longest

  @sizes[word]
}

// Whether out[at..] holds only the common shape.
pub spec fn is_blank(out: [Shape], at: Int, common: Shape) -> Bool {
  0 <= at <= out.size and every i in at..out.size { out[i] == common }
}

// Whether `out` is `before`, with `shapes` written over it from `start` to `end`.
pub spec fn is_written(
  out: [Shape],
  before: [Shape],
  start: Int,
  end: Int,
  shapes: [Shape],
) -> Bool {
  0 <= start
    and end == start + shapes.size
    and end <= before.size
    and out == before[..start] + shapes + before[end..]
}

// Writes two words' phrases at window[at..], which has to hold only the common shape. Returns where
// they end, or writes nothing if one has no stamp or they come too near the end of the window.
internal inline fn Stamps.write(
  self,
  first: Word,
  second: Word,
  edit window: [Shape],
  at: u16,
) -> u16? {
  require window.size <= window_size

  proved require is_blank(window, at, @common)

  claim if result is some(end) {
    @phrases.get(first) is some(one)
      and @phrases.get(second) is some(other)
      and is_written(window, old window, at, end, one + other)
  } else {
    window == old window
  }

  claim never allocates

  (a, b) = (@of_word[first], @of_word[second])
  middle = Int(at) + a.size
  end = middle + b.size
  if end + core_size > window.size { return none }

  @stamp(a, edit window, at, proof_only(@phrases[first]))
  @stamp(b, edit window, middle, proof_only(@phrases[second]))
  u16(end)
}

inline fn Stamps.stamp(
  self,
  stamp: Stamp,
  edit window: [Shape],
  at: Size,
  phrase: ProofOnly<List<Shape>>,
) {
  require at + stamp.size + core_size <= window.size
  proved require stamp.draws(phrase, @common, @cores), is_blank(window, at, @common)

  claim is_written(window, old window, at, at + stamp.size, phrase)
  claim is_blank(window, at + stamp.size, @common)

  start = at + stamp.lead
  window[start..start + core_size].copy_from(@cores[stamp.core..Int(stamp.core) + core_size])
  window[at + stamp.size - 1] = stamp.last
}
