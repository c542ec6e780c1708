// The table that lets the decoder write a phrase of any length with two stores. Its output starts
// out filled with the commonest shape, so only a phrase's rare shapes have to be written.

import ./packing { Word, word_count }
import ./shapes { Frequencies, Shape, shape_count }
import ./steps { Step }
import ./tree { Branch, branch_count, edge_count, edge_from }

pub const core_size = 16
const cores_size = branch_count * core_size

// Stamps are written in windows that are smaller than this, so a stamp of this size never fits.
const never_fits = 0xffff
pub const window_size = never_fits - 1

// A phrase's core starts at its first rare shape, after `lead` common ones. It's padded with the
// common shape, and leaves out the last shape, so that all the phrases of a branch can share it.
data Stamp { size: u16, lead: u16, core: Core, last: Shape } where lead < size

// Where a core starts. The first is all of the common shape.
type Core = u16 where it <= cores_size - core_size

// For a word that's unassigned, or one of the few whose rare shapes don't fit in a core.
const no_stamp = Stamp { size: never_fits, lead: 0, core: 0, last: :plate }

pub type Stamps {
  pub readonly common: Shape,

  // The size of a phrase on average, and at most.
  pub readonly typical: u16,
  pub readonly longest: u16,

  of_word: List<Stamp>,
  sizes: List<u16>,
  cores: List<Shape>,
} where of_word.size == word_count and sizes.size == word_count and cores.size == cores_size

// A branch's phrase. It has no `core` if its rare shapes don't fit in one.
data Stem { size: u16, lead: u16, core: Core?, likelihood: F64 } where lead <= size

pub fn Stamps.new(frequencies: Frequencies, steps: [Step]) -> Stamps {
  require steps.size == edge_count

  common = frequencies.commonest()
  total = Shape.all.sum(shape => F64(frequencies.get(shape)))
  var of_word = List.filled(word_count, no_stamp), cores = List.filled(cores_size, common)
  var stems = List.filled(branch_count, Stem { size: 0, lead: 0, core: 0, likelihood: 1.0 })
  var sizes = List.filled(word_count, u16(0)), typical = 0.0, longest: u16 = 0

  // A branch always comes before those that extend it.
  for branch in 0..branch_count {
    invariant stems.size == branch_count and every other in stems { other.size <= branch }

    stem = stems[branch]
    size = stem.size + 1
    typical += stem.likelihood
    longest = max(longest, size)
    for shape in Shape.all {
      step = steps[edge_from(branch, shape)]
      if step.next == 0 {
        sizes[step.word] = size
        if stem.core is some(core) {
          of_word[step.word] = Stamp { size, lead: stem.lead, core, last: shape }
        }

        continue
      }

      likelihood = stem.likelihood * F64(frequencies.get(shape)) / total
      stems[step.next] = if shape == common {
        Stem {
          size,
          lead: if stem.lead == stem.size { size } else { stem.lead },
          core: stem.core,
          likelihood,
        }
      } else {
        Stem {
          size,
          lead: stem.lead,
          core: add_core(edit cores, stem, shape, step.next),
          likelihood,
        }
      }
    }
  }

  Stamps {
    common,
    typical: u16(typical.ceil().to_int_clamped(1, branch_count)),
    longest,
    of_word,
    sizes,
    cores,
  }
}

// Gives a branch a core that's its parent's with one more rare shape, if that fits.
fn add_core(edit cores: [Shape], parent: Stem, shape: Shape, branch: Branch) -> Core? {
  require cores.size == cores_size

  at = parent.size - parent.lead
  if at >= core_size { return none }
  core = branch * core_size
  cores.copy_items(try parent.core, core, core_size)
  cores[core + at] = shape
  u16(core)
}

// The size of a word's phrase, which is 0 if it's unassigned.
pub fn Stamps.size_of(self, word: Word) -> u16 { @sizes[word] }

// Writes two words' phrases at window[at..], which has to hold only the common shape. Returns where
// they end, or writes nothing if one has no stamp or they come too near the end of the window.
pub inline fn Stamps.write(self, first: Word, second: Word, edit window: [Shape], at: u16) -> u16? {
  require window.size <= window_size

  claim never allocates

  (a, b) = (@of_word[first], @of_word[second])
  middle = Int(at) + a.size
  end = middle + b.size
  if end + core_size > window.size { return none }

  @stamp(a, edit window, at)
  @stamp(b, edit window, middle)
  u16(end)
}

inline fn Stamps.stamp(self, stamp: Stamp, edit window: [Shape], at: Size) {
  require at + stamp.size + core_size <= window.size

  start = at + stamp.lead
  window[start..start + core_size].copy_from(@cores[stamp.core..Int(stamp.core) + core_size])
  window[at + stamp.size - 1] = stamp.last
}
