// Turns observations into words by walking the dictionary's tree.

import ./dictionary { Dictionary, row_size, step_adds_shape }
import ./packing { Packer, Word, pair_size, unpacked }
import ./shapes { Shape, shape_count }
import ./tree { Branch, branch_count, edge_from }

part proofs/encoder

// How many observations are walked before their words are packed.
const block_size = 512

// Encodes one stream, a few observations at a time. It's unique so that it can't be used once it
// has been finished.
pub unique type Encoder { dictionary: read Dictionary, branch: Branch, packer: Packer }

pub fn Encoder.new(dictionary: Dictionary) -> Encoder {
  claim result.is_sound([]) and result.taken([]) == [] and identical(result.dictionary, dictionary)

  Encoder { dictionary, branch: 0, packer: Packer.new() }
}

// Appends the bytes that are ready. The caller may send and remove them between calls.
pub fn Encoder.push(edit self, observations: [Shape], edit stream: List<u8>) {
  claim identical(@dictionary, old @dictionary)
  claim if (old self).is_sound(old stream) {
    @is_sound(stream) and @taken(stream) == (old self).taken(old stream) + observations
  }

  var words: [Word; block_size] = [0; block_size]
  var done = 0
  while done < observations.size {
    invariant if (old self).is_sound(old stream) {
      @is_sound(stream) and @taken(stream) == (old self).taken(old stream) + observations[..done]
    }

    block = observations[done..].first_items(block_size)
    (branch, count) = walk(@dictionary, @branch, block, edit words)
    proof phrases_join(@dictionary, @packer.words_so_far(stream), words[..count])
    @branch = branch
    @packer.push(words[..count], edit stream)
    done += block.size
  }
}

// Ends the stream with a closing word, which names the branch where the walk stopped.
//
// Padding the last phrase and sending a length would be the usual way, but then a flipped bit in
// the length would spoil a word that it didn't land in.
pub fn Encoder.finish(take self, edit stream: List<u8>) {
  claim if (old self).is_sound(old stream) {
    stream.size % pair_size != 1
      and spells((old self).dictionary, unpacked(stream), (old self).taken(old stream))
  }

  @packer.push([u16(@branch)], edit stream)
  @packer.finish(edit stream)
}

// Returns where the walk stopped, and how many words it wrote.
fn walk(
  dictionary: Dictionary,
  start: Branch,
  block: [Shape],
  edit words: [Word],
) -> (Branch, Size) {
  require block.size <= words.size

  claim never allocates
  claim result.1 <= block.size
  claim walked(dictionary, start, block, words[..result.1], result.0)

  // Each lookup has to wait for the one before it, so it takes two observations at once.
  var row = start * row_size, count = 0
  for pair in 0..block.size / 2 {
    invariant 0 <= count <= 2 * pair and row % row_size == 0 and 0 <= row / row_size < branch_count

    // The words so far, and then the current branch's phrase, spell what has been seen.
    invariant walked(dictionary, start, block[..2 * pair], words[..count], row / row_size)

    column = Int(block[2 * pair]) * shape_count + Int(block[2 * pair + 1])
    stride = dictionary.strides[row + column]
    proof stride_walks(
      dictionary,
      start,
      block[..2 * pair],
      words[..count],
      row / row_size,
      block[2 * pair],
      block[2 * pair + 1],
    )

    // The end of a phrase can't be predicted, so words are always stored, and only sometimes kept.
    words[count..count + 2].copy_from(stride.words)
    count += stride.count
    row = stride.next
  }

  branch = row / row_size
  if block.size % 2 == 0 { return (branch, count) }
  step = dictionary.steps[edge_from(branch, block[block.size - 1])]
  proof step_walks(
    dictionary,
    start,
    block[..block.size - 1],
    words[..count],
    branch,
    block[block.size - 1],
  )
  words[count] = step.word
  (step.next, count + Int(step.next == 0))
}

// Whether these are assigned words and then a closing word, whose phrases make up the observations.
internal spec fn spells(dictionary: Dictionary, words: [Word], observations: [Shape]) -> Bool {
  last = words.last() else return false
  body = words[..words.size - 1]
  ending = dictionary.closing_phrase(last) else return false
  all_assigned(dictionary, body) and phrases_of(dictionary, body) + ending == observations
}

internal spec fn all_assigned(dictionary: Dictionary, words: [Word]) -> Bool {
  every word in words { dictionary.phrase(word) is not none }
}

internal spec fn phrases_of(dictionary: Dictionary, words: [Word]) -> [Shape] {
  last = words.last() else return []
  phrases_of(dictionary, words[..words.size - 1]) + (dictionary.phrase(last) else [])
}

// Whether this encoder could have written the stream so far.
internal spec fn Encoder.is_sound(self, stream: [u8]) -> Bool {
  stream.size % pair_size == 0 and all_assigned(@dictionary, @packer.words_so_far(stream))
}

// The observations that the stream so far stands for, with those that the encoder still holds.
internal spec fn Encoder.taken(self, stream: [u8]) -> [Shape] {
  phrases_of(@dictionary, @packer.words_so_far(stream)) + stem(@dictionary, @branch)
}
