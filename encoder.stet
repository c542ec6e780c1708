// Turns observations into words by walking the dictionary's tree.

import ./dictionary { Dictionary, Row, Step }
import ./packing { Packer, Word }
import ./shapes { Shape, shape_count }
import ./tree { edge_count }

// How many observations are walked before their words are packed.
const block_size = 512

// Encodes one stream, a few observations at a time. It's unique so that it can't be used once it
// has been finished.
pub unique type Encoder { dictionary: read Dictionary, row: Row, packer: Packer }

pub fn Encoder.new(dictionary: Dictionary) -> Encoder {
  Encoder { dictionary, row: 0, packer: Packer.new() }
}

// Appends the bytes that are ready. The caller may send and remove them between calls.
pub fn Encoder.push(edit self, observations: [Shape], edit stream: List<u8>) {
  var words: [Word; block_size] = [0; block_size]
  for block in observations.chunks(block_size) {
    (row, count) = walk(@dictionary.steps, @row, block, edit words)
    @row = row
    @packer.push(words[..count], edit stream)
  }
}

// Ends the stream with a closing word, which names the branch where the walk stopped.
//
// Padding the last phrase and sending a length would be the usual way, but then a flipped bit in
// the length would spoil a word that it didn't land in.
pub fn Encoder.finish(take self, edit stream: List<u8>) {
  @packer.push([@row / shape_count], edit stream)
  @packer.finish(edit stream)
}

// Returns where the walk stopped, and how many words it wrote.
fn walk(steps: [Step], start: Row, block: [Shape], edit words: [Word]) -> (Row, Size) {
  require steps.size == edge_count, block.size <= words.size

  claim never allocates

  var row = start, count = 0
  for shape in block {
    // The end of a phrase can't be predicted, so a word is always stored, and only sometimes kept.
    step = steps[row + Int(shape)]
    words[count] = step.word
    row = step.next
    count += Int(row == 0)
  }

  (row, count)
}
