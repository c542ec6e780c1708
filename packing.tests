import ./plain

test "the packing, worked by hand" {
  expect pack_pair(0xabc, 0xdef) == [0xab, 0xcd, 0xef]

  bytes = [u8(0xab), 0xcd, 0xef, 0x12, 0x30]
  expect List.filled_by(words_in(bytes.size), i => word_at(bytes, i)) == [0xabc, 0xdef, 0x123]
}

test words_in {
  0 => 0
  1 => 0
  2 => 1
  3 => 2
  4 => 2
  5 => 3
}

test "words are packed the same however they're split up" (batches: List<List<Word>>) {
  var packer = Packer.new(), bytes = List<u8>()
  for batch in batches { packer.push(batch, edit bytes) }
  packer.finish(edit bytes)
  expect bytes == plain.pack(batches.flatten().map(word => Int(word)))
}
