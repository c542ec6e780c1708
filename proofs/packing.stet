// Why packing words a batch at a time gives the same words back.

part of packing

spec fn holds_pair(bytes: [u8], pair: Int, first: Word, second: Word) -> Bool {
  plain_word(bytes, 2 * pair) == first and plain_word(bytes, 2 * pair + 1) == second
}

proof fn unpacked_join(front: [u8], back: [u8]) {
  require front.size % pair_size == 0

  claim unpacked(front + back) == unpacked(front) + unpacked(back)
}
