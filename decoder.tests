import sim
import ./helpers { skewed }
import ./plain
import ./shapes { Frequencies }

const book = plain.book(plain.skewed)

fn joined(phrases: [List<Shape>?]) -> List<Shape> { phrases.filter_map(phrase => phrase).flatten() }

test "each unassigned word is reported, and its neighbors are kept" {
  word = each(4093, 4094, 4095)
  (before, after, ending) = (book.phrases[7], book.phrases[4092], book.closings[681])
  expect decode(skewed, plain.pack([word, 7, word, word, 4092, 681])) == Decoded {
    observations: before + after + ending,
    damage: [
      Damage { cause: :unassigned_word, word_index: 0, position: 0 },
      Damage { cause: :unassigned_word, word_index: 2, position: before.size },
      Damage { cause: :unassigned_word, word_index: 3, position: before.size },
    ],
  }
}

test "an unassigned closing word is reported, and the phrase before it is kept" {
  phrase = book.phrases[7]
  for word in 682..4096 {
    expect decode(skewed, plain.pack([7, word])) == Decoded {
      observations: phrase,
      damage: [Damage { cause: :unassigned_word, word_index: 1, position: phrase.size }],
    }
  }
}

test "a stream that stops inside a word keeps its whole words" {
  expect decode(skewed, []).damage
    == [Damage { cause: :incomplete_word, word_index: 0, position: 0 }]

  kept = book.phrases[7] + book.phrases[8]
  expect decode(skewed, plain.pack([7, 8, 9])[..4]) == Decoded {
    observations: kept,
    damage: [Damage { cause: :incomplete_word, word_index: 2, position: kept.size }],
  }
}

test "a stream that's cut short yields only what was sent, until the Decoder is finished" {
  words = [7, 8, 9, 10, 11, 12, 13, 5]
  stream = plain.pack(words)
  for size in 0..stream.size {
    var reader = Decoder.new(skewed), decoded = Decoded {}
    reader.push(stream[..size], edit decoded)
    kept = max(size - 1, 0) / 3 * 2
    expect decoded == Decoded { observations: words[..kept].flat_map(word => book.phrases[word]) }
  }

  // Finishing takes word 8 for a closing word, and nothing shows that it wasn't one.
  expect book.closings[8] != book.phrases[8]
  expect decode(skewed, stream[..3]) == Decoded { observations: book.phrases[7] + book.closings[8] }
}

test "damage says what and where it is" {
  expect "{Damage { cause: :unassigned_word, word_index: 2, position: 31 }}"
    == "word 2 is unassigned, which leaves a gap at observation 31"

  expect "{Damage { cause: :incomplete_word, word_index: 0, position: 0 }}"
    == "word 0 is incomplete, which leaves a gap at observation 0"
}

test "any bytes are decoded as the plain coder would" (bytes: List<u8>) {
  phrases = book.read(bytes)
  decoded = decode(skewed, bytes)
  expect decoded.observations == joined(phrases)

  var places = List<(Int, Int)>()
  for index, phrase in phrases {
    if phrase is none { places.push((index, joined(phrases[..index]).size)) }
  }

  expect decoded.damage.map(damage => (Int(damage.word_index), Int(damage.position))) == places
}

// Judges by the phrases that were sent, and takes no view of what a spoiled word should yield.
test "any one flipped bit leaves every other word's phrase" {
  words = book.words(plain.flight(plain.skewed, 400, 3))[each(0, 1)..]
  var sent = words[..words.size - 1].map(word => book.phrases[word])
  sent.push(book.closings[try words.last()])

  for bit in 0..(words.size * 12).round_up(8) {
    var stream = plain.pack(words)
    plain.flip(edit stream, bit)
    decoded = decode(skewed, stream)

    hit = bit / 12
    if hit == words.size {
      expect decoded == Decoded { observations: sent.flatten() }  // The bit was only padding.
    } else {
      rest = try decoded.observations.strip_prefix(sent[..hit].flatten())
      expect rest.ends_with(sent[hit + 1..].flatten())
      expect decoded.damage.all(damage => damage.word_index == hit)
    }
  }
}

test "many flipped bits spoil only the words that they land in" (seed: Int, flips: List<u16>) {
  clean = plain.pack(book.words(plain.flight(plain.skewed, 10_000, seed)))
  bits = flips.map(flip => Int(flip) % (clean.size * 8))
  var noisy = copy clean
  for bit in bits { plain.flip(edit noisy, bit) }

  var expected = book.read(clean)
  spoiled = book.read(noisy)
  for bit in bits {
    if bit / 12 < expected.size { expected[bit / 12] = spoiled[bit / 12] }
  }

  expect decode(skewed, noisy).observations == joined(expected)
}

test "bytes are decoded the same however they're split up" (pieces: List<List<u8>>) {
  var reader = Decoder.new(skewed), decoded = Decoded {}
  for piece in pieces { reader.push(piece, edit decoded) }
  reader.finish(edit decoded)
  expect decoded == decode(skewed, pieces.flatten())
}

test "a damaged stream of any length is decoded the same in pieces of any size" {
  whole = plain.pack([4095, 7, 8, 4094, 9, 4093, 4093, 10, 11, 12, 4095, 13])
  for size in 0..=whole.size {
    for piece_size in 1..=8 {
      var reader = Decoder.new(skewed), decoded = Decoded {}
      for piece in whole[..size].chunks(piece_size) { reader.push(piece, edit decoded) }
      reader.finish(edit decoded)
      expect decoded == decode(skewed, whole[..size])
    }
  }
}

test "a report's position is in the observations that came with it" {
  stream = plain.pack([7, 8, 9, 4095, 0])
  var reader = Decoder.new(skewed), first = Decoded {}, second = Decoded {}
  reader.push(stream[..4], edit first)
  reader.push(stream[4..], edit second)
  expect first == Decoded { observations: book.phrases[7] + book.phrases[8] }
  expect second == Decoded {
    observations: book.phrases[9],
    damage: [Damage { cause: :unassigned_word, word_index: 3, position: book.phrases[9].size }],
  }
}

// Every word in turn, twice over, so that each comes in both halves of a pair.
fn every_word() -> List<u8> { plain.pack(List.filled_by(2 * 4097, i => i % 4097 % 4096)) }

test "every word yields the plain coder's phrase, in every climate" {
  frequencies = each(plain.climates + plain.cloudy + [Frequencies { plate: 7, needle: 1 }])
  stream = every_word()
  expect decode(Dictionary.new(frequencies), stream).observations
    == joined(plain.book(frequencies).read(stream))
}

test "any words yield the plain coder's phrases, for any frequencies" (
  weights: [u8; 7],
  boost: (Shape, u8),
  bytes: List<u8>,
) {
  set_time_limit(120s)
  frequencies = plain.lopsided(weights, boost.0, boost.1)
  expect decode(Dictionary.new(frequencies), bytes).observations
    == joined(plain.book(frequencies).read(bytes))
}

test "what a Decoded already holds is left alone" {
  var reader = Decoder.new(skewed), decoded = Decoded { observations: [:needle, :stellar] }
  reader.push(plain.pack([7, 4095, 8, 9, 0]), edit decoded)
  reader.finish(edit decoded)

  before = [Shape.needle, :stellar] + book.phrases[7]
  expect decoded == Decoded {
    observations: before + book.phrases[8] + book.phrases[9],
    damage: [Damage { cause: :unassigned_word, word_index: 1, position: before.size }],
  }
}

test "any bytes are decoded the same in shares of any size" (bytes: List<u8>, share: u8) {
  dictionary = Dictionary.new(each(plain.cloudy))
  expect decode_on_all_cores(dictionary, bytes, 1 + share % 8) == decode(dictionary, bytes)
}

test "damage in a long stream is reported with its place in the whole" {
  stream = plain.pack(List.filled_by(5 * share_pairs + each(0, 1), i => i * 37 % 4096))
  for bytes in [stream[..], stream[..stream.size / 3 * 3 - 2]] {
    var reader = Decoder.new(skewed), expected = Decoded {}
    reader.push(bytes, edit expected)
    reader.finish(edit expected)
    expect expected.damage.size > 20 and decode(skewed, bytes) == expected
  }
}

// Every word has its turn, so some pairs are stamped, and others go the slow way because they're
// unassigned, have too many rare shapes or come near the end of the room.
test "a Decoder allocates nothing once its Decoded has grown, however the bytes arrive" {
  dictionary = Dictionary.new(each(plain.climates + plain.cloudy))
  packet_size = each(1, 64, 20_000)
  stream = every_word()
  var decoded = Decoded {}
  receive(dictionary, stream, packet_size, edit decoded)
  expect decoded.damage.size >= 6

  decoded.observations.clear()
  decoded.damage.clear()
  expect sim.bytes_allocated(() => receive(dictionary, stream, packet_size, edit decoded)) == 0
}

fn receive(dictionary: Dictionary, stream: [u8], packet_size: Size, edit decoded: Decoded) {
  var reader = Decoder.new(dictionary)
  for packet in stream.chunks(packet_size) { reader.push(packet, edit decoded) }
  reader.finish(edit decoded)
}

// The allowance is for the lists that have an item for each share, and is under a byte for every
// fifty words.
test "decoding a long stream allocates its observations, and next to nothing else" {
  dictionary = Dictionary.new(each(plain.cloudy))
  words = 16 * share_pairs
  stream = plain.pack(List.filled_by(words, i => i * 37 % 4093) + [0])
  var decoded = Decoded {}
  allocated = sim.bytes_allocated(() => { decoded = decode(dictionary, stream) })
  expect allocated - decoded.observations.size < words / 50
}
