// Packs twelve-bit words into bytes, highest bit first, so that the words ABC and DEF make the
// bytes AB CD EF. After an odd number of words, the last byte is padded with four zero bits.

part proofs/packing

pub const word_count = 1 << 12

pub type Word = u16 where it < word_count

// Two words fill three bytes exactly.
pub const pair_size = 3

// Holds back an odd word until there's another to share its last byte.
pub unique type Packer { waiting: Word? }

pub fn Packer.new() -> Packer { Packer { waiting: none } }

pub fn Packer.push(edit self, words: [Word], edit out: List<u8>) {
  claim if old out.size % pair_size == 0 {
    out.size % pair_size == 0 and @words_so_far(out) == (old self).words_so_far(old out) + words
  }

  if words.is_empty() { return }
  var rest = words
  if @waiting is some(first) {
    out.extend(pack_pair(first, words[0]))
    rest = words[1..]
    proof if old out.size % pair_size == 0 { unpacked_join(old out, pack_pair(first, words[0])) }
  }

  spec before = out
  start = out.size
  out.grow_by(rest.size / 2 * pair_size, 0)
  pack_pairs(rest, edit out[start..])
  proof if start % pair_size == 0 { unpacked_join(before, out[start..]) }
  @waiting = if rest.size % 2 == 1 { rest.last() } else { none }
}

pub fn Packer.finish(take self, edit out: List<u8>) {
  claim if old out.size % pair_size == 0 {
    out.size % pair_size != 1 and unpacked(out) == (old self).words_so_far(old out)
  }

  if @waiting is some(last) { out.extend(pack_pair(last, 0)[..2]) }
}

fn pack_pairs(words: [Word], edit out: [u8]) {
  require out.size == words.size / 2 * pair_size

  claim never allocates
  claim unpacked(out) == words[..words.size / 2 * 2]

  for pair in 0..words.size / 2 {
    invariant every done in 0..pair { holds_pair(out, done, words[2 * done], words[2 * done + 1]) }

    at = pair * pair_size
    out[at..at + pair_size].copy_from(pack_pair(words[2 * pair], words[2 * pair + 1]))
  }
}

fn pack_pair(first: Word, second: Word) -> [u8; pair_size] {
  claim unpacked(result) == [first, second]

  [u8(first / 16), u8(first % 16 * 16 + second / 256), u8(second % 256)]
}

// Returns how many whole words there are in this many bytes.
pub fn words_in(size: Size) -> Size { size * 2 / 3 }

pub fn word_at(bytes: [u8], index: Size) -> Word {
  require index < words_in(bytes.size)

  // Word i is bits 12i to 12i + 11, whatever the other bits are.
  claim result == range_list(0, 12).sum(k => bit_at(bytes, 12 * index + k) << (11 - k))
  claim result == plain_word(bytes, index)

  both = bytes.load_be16(index * 3 / 2)
  if index % 2 == 0 { both / 16 } else { both % word_count }
}

pub spec fn bit_at(bytes: [u8], position: Int) -> Int {
  Int((bytes.get(position / 8) else 0) >> (7 - position % 8)) % 2
}

// The words in some bytes.
pub spec fn unpacked(bytes: [u8]) -> [Word] {
  claim result.size == bytes.size * 2 / 3
  claim every i in 0..result.size { result[i] == plain_word(bytes, i) }

  range_list(0, bytes.size * 2 / 3).map(i => plain_word(bytes, i))
}

// Those that have been written, and the one that's waiting.
pub spec fn Packer.words_so_far(self, out: [u8]) -> [Word] {
  if @waiting is some(word) { unpacked(out) + [word] } else { unpacked(out) }
}

pub spec fn plain_word(bytes: [u8], index: Int) -> Word {
  at = index / 2 * 3
  (a, b, c) =
    (Int(bytes.get(at) else 0), Int(bytes.get(at + 1) else 0), Int(bytes.get(at + 2) else 0))
  u16(if index % 2 == 0 { a * 16 + b / 16 } else { b % 16 * 256 + c })
}
