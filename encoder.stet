// Turns observations into words by walking the dictionary's tree.

import ./dictionary { Dictionary, row_size }
import ./packing { Packer, Word }
import ./shapes { Shape, shape_count }
import ./tree { Branch, edge_from }

// How many observations are walked before their words are packed.
const block_size = 512

// Encodes one stream, a few observations at a time. It's unique so that it can't be used once it
// has been finished.
pub unique type Encoder { dictionary: read Dictionary, branch: Branch, packer: Packer }

pub fn Encoder.new(dictionary: Dictionary) -> Encoder {
  Encoder { dictionary, branch: 0, packer: Packer.new() }
}

// Appends the bytes that are ready. The caller may send and remove them between calls.
pub fn Encoder.push(edit self, observations: [Shape], edit stream: List<u8>) {
  var words: [Word; block_size] = [0; block_size]
  for block in observations.chunks(block_size) {
    (branch, count) = walk(@dictionary, @branch, block, edit words)
    @branch = branch
    @packer.push(words[..count], edit stream)
  }
}

// Ends the stream with a closing word, which names the branch where the walk stopped.
//
// Padding the last phrase and sending a length would be the usual way, but then a flipped bit in
// the length would spoil a word that it didn't land in.
pub fn Encoder.finish(take self, edit stream: List<u8>) {
  @packer.push([u16(@branch)], edit stream)
  @packer.finish(edit stream)
}

// Returns where the walk stopped, and how many words it wrote.
fn walk(
  dictionary: Dictionary,
  start: Branch,
  block: [Shape],
  edit words: [Word],
) -> (Branch, Size) {
  require block.size <= words.size

  claim never allocates

  // Each lookup has to wait for the one before it, so it takes two observations at once.
  var row = start * row_size, count = 0
  for pair in 0..block.size / 2 {
    column = Int(block[2 * pair]) * shape_count + Int(block[2 * pair + 1])
    stride = dictionary.strides[row + column]

    // The end of a phrase can't be predicted, so words are always stored, and only sometimes kept.
    words[count..count + 2].copy_from(stride.words)
    count += stride.count
    row = stride.next
  }

  branch = row / row_size
  if block.size % 2 == 0 { return (branch, count) }
  step = dictionary.steps[edge_from(branch, block[block.size - 1])]
  words[count] = step.word
  (step.next, count + Int(step.next == 0))
}
