import ./plain

test "the packing, worked by hand" {
  expect pack_pair(0xabc, 0xdef) == [0xab, 0xcd, 0xef]
  expect pack_lone_word(0x123) == [0x12, 0x30]

  bytes = [u8(0xab), 0xcd, 0xef, 0x12, 0x30]
  expect List.filled_by(words_in(bytes.size), i => word_at(bytes, i)) == [0xabc, 0xdef, 0x123]
}

test words_in {
  0 => 0
  1 => 0
  2 => 1
  3 => 2
  4 => 2
  5 => 3
}

test "words are packed the same however they're split up" (batches: List<List<Word>>) {
  var bytes = List<u8>(), waiting = List<Word>()
  for batch in batches {
    waiting.extend(batch)

    // The top bits of each slot, and the spare slots, are filled with ones, which mustn't matter.
    var slots = List<u8>()
    for word in waiting { slots.put_le16(word | 0xf000) }
    slots.grow_by(group_size * slot_size, 0xff)
    pack_pairs(slots, waiting.size, edit bytes)
    waiting.remove_range(0, waiting.size / 2 * 2)
  }

  if waiting is [last] { bytes.extend(pack_lone_word(last)) }
  expect bytes == plain.pack(batches.flatten().map(word => Int(word)))
}

test "words that were packed apart can be appended" (batches: List<List<Word>>) {
  var bytes = List<u8>()
  for batch in batches {
    append_words(edit bytes, plain.pack(batch.map(word => Int(word))))
  }

  expect bytes == plain.pack(batches.flatten().map(word => Int(word)))
}
