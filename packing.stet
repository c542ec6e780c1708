// Packs twelve-bit words into bytes, highest bit first, so that the words ABC and DEF make the
// bytes AB CD EF. After an odd number of words, the last byte is padded with four zero bits.

part proofs/packing

pub const word_count = 1 << 12

pub type Word = u16 where it < word_count

// Two words fill three bytes exactly.
pub const pair_size = 3

// A word with no other to pair with takes two, and the last four bits are padding.
pub const lone_word_size = 2

// Words wait to be packed in slots of two bytes, lowest first. A slot's top four bits are ignored.
pub const slot_size = 2

pub fn word_in(slots: [u8], index: Size) -> Word {
  require (index + 1) * slot_size <= slots.size

  claim result == plain_slot(slots, index)

  slots.load_le16(index * slot_size) % word_count
}

// The words in the first `count` slots.
pub spec fn slotted(slots: [u8], count: Int) -> [Word] {
  claim result.size == max(count, 0)
  claim every i in 0..result.size { result[i] == plain_slot(slots, i) }

  range_list(0, max(count, 0)).map(i => plain_slot(slots, i))
}

pub spec fn plain_slot(slots: [u8], index: Int) -> Word {
  u16(Int(slots.get(2 * index) else 0) + Int(slots.get(2 * index + 1) else 0) % 16 * 256)
}

// Words are packed this many at a time, so there have to be this many spare slots after them.
pub const group_size = 32

// Appends the whole pairs in the first `count` words.
pub inline fn pack_pairs(slots: [u8], count: Size, edit out: List<u8>) {
  require (count + group_size) * slot_size <= slots.size

  claim out.size == old out.size + count / 2 * pair_size and (old out).is_prefix_of(out)
  claim unpacked(out[old out.size..]) == slotted(slots, count / 2 * 2)

  // One group is packed even if there are no pairs, which is quicker than guessing wrong.
  end = out.size + count / 2 * pair_size
  spec start = out.size
  var done = 0
  loop {
    invariant unpacked(out[start..]) == slotted(slots, done)

    group = pack_group(slots[done * slot_size..(done + group_size) * slot_size])
    proof unpacked_join(out[start..], group)
    out.extend(group)
    done += group_size
    if done >= count { break }
  }

  out.truncate(end)
}

inline fn pack_group(slots: [u8]) -> [u8; group_size / 2 * pair_size] {
  require slots.size == group_size * slot_size

  claim never allocates
  claim unpacked(result) == slotted(slots, group_size)

  var pairs = [u32(0); group_size / 2], bytes = [u8(0); group_size / 2 * pair_size]
  for k in 0..group_size / 2 {
    invariant every j in 0..k {
      pairs[j] == plain_slot(slots, 2 * j) * word_count + plain_slot(slots, 2 * j + 1)
    }

    both = slots.load_le32(2 * slot_size * k)
    pairs[k] = ((both & 0xfff) << 12) | ((both >> 16) & 0xfff)
  }

  for k in 0..group_size / 2 {
    invariant every j in 0..k {
      bytes[3 * j] * 65_536 + bytes[3 * j + 1] * 256 + bytes[3 * j + 2] == pairs[j]
    }

    bytes[3 * k] = u8.wrap(pairs[k] >> 16)
    bytes[3 * k + 1] = u8.wrap(pairs[k] >> 8)
    bytes[3 * k + 2] = u8.wrap(pairs[k])
  }

  bytes
}

pub fn pack_pair(first: Word, second: Word) -> [u8; pair_size] {
  claim unpacked(result) == [first, second]

  [u8(first / 16), u8(first % 16 * 16 + second / 256), u8(second % 256)]
}

pub fn pack_lone_word(word: Word) -> [u8; lone_word_size] {
  claim is_packed(result, [word])

  [u8(word / 16), u8(word % 16 * 16)]
}

// Appends the words that are packed in `more` to those in `out`. If those are odd in number, the
// new ones move up by half a byte, to take the place of the padding.
pub simd fn append_words(edit out: List<u8>, more: [u8]) {
  claim if old out.size % pair_size != 1 and more.size % pair_size != 1 {
    unpacked(out) == unpacked(old out) + unpacked(more)
  }

  claim if is_padded(old out) and is_padded(more) { is_padded(out) }

  if out.size % pair_size == 0 or more.is_empty() {
    out.extend(more)
    return
  }

  last = out.size - 1
  out[last] = out[last] / 16 * 16 + more[0] / 16
  for i in 1..more.size { out.push(more[i - 1] % 16 * 16 + more[i] / 16) }
  if more.size % pair_size == 0 { out.push(more[more.size - 1] % 16 * 16) }
}

// The two words in a pair's 24 bits.
pub inline fn split_pair(bits: u32) -> (Word, Word) {
  claim result.0 * word_count + result.1 == bits % (1 << 24)

  (u16((bits >> 12) & 0xfff), u16(bits & 0xfff))
}

// This reads four bytes, so there has to be one more after the pair.
pub inline fn pair_at(bytes: [u8], pair: Size) -> (Word, Word) {
  require pair < pairs_before_end(bytes.size)

  claim result.0 == plain_word(bytes, 2 * pair) and result.1 == plain_word(bytes, 2 * pair + 1)

  split_pair(bytes.load_be32(pair * pair_size) >> 8)
}

// How many pairs there are before the one that has the last byte.
pub fn pairs_before_end(size: Size) -> Size { max(size - 1, 0) / pair_size }

// Returns how many whole words there are in this many bytes.
pub fn words_in(size: Size) -> Size { size * 2 / 3 }

pub fn word_at(bytes: [u8], index: Size) -> Word {
  require index < words_in(bytes.size)

  // Word i is bits 12i to 12i + 11, whatever the other bits are.
  claim result == range_list(0, 12).sum(k => bit_at(bytes, 12 * index + k) << (11 - k))
  claim result == plain_word(bytes, index)

  both = bytes.load_be16(index * 3 / 2)
  if index % 2 == 0 { both / 16 } else { both % word_count }
}

pub spec fn bit_at(bytes: [u8], position: Int) -> Int {
  Int((bytes.get(position / 8) else 0) >> (7 - position % 8)) % 2
}

// Whether the bytes are these words, and nothing else but the padding.
pub spec fn is_packed(bytes: [u8], words: [Word]) -> Bool {
  is_padded(bytes) and unpacked(bytes) == words
}

// The bytes that these words are packed into.
pub spec fn packed(words: [Word]) -> [u8] {
  opaque

  claim result.size == (words.size * 3 + 1) / 2 and is_packed(result, words)

  range_list(0, (words.size * 3 + 1) / 2).map(i => plain_byte(words, i))
}

pub spec fn plain_byte(words: [Word], index: Int) -> u8 {
  (a, b) = (words.get(index / 3 * 2) else 0, words.get(index / 3 * 2 + 1) else 0)
  u8(if index % 3 == 0 { a / 16 } else if index % 3 == 1 { a % 16 * 16 + b / 256 } else { b % 256 })
}

pub spec fn is_padded(bytes: [u8]) -> Bool {
  bytes.size % pair_size == 0 or (bytes.size % pair_size == 2 and bytes[bytes.size - 1] % 16 == 0)
}

// The words in some bytes.
pub spec fn unpacked(bytes: [u8]) -> [Word] {
  claim result.size == bytes.size * 2 / 3
  claim every i in 0..result.size { result[i] == plain_word(bytes, i) }

  range_list(0, bytes.size * 2 / 3).map(i => plain_word(bytes, i))
}

pub spec fn plain_word(bytes: [u8], index: Int) -> Word {
  at = index / 2 * 3
  (a, b, c) =
    (Int(bytes.get(at) else 0), Int(bytes.get(at + 1) else 0), Int(bytes.get(at + 2) else 0))
  u16(if index % 2 == 0 { a * 16 + b / 16 } else { b % 16 * 256 + c })
}
