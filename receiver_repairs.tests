// One flipped bit is repaired, and heavier damage leaves a frame doubtful.

import ./examples {
  classes, frame_a, frame_b, frame_c, hex, seen_a, seen_b, seen_c, usual, usual_frequencies,
}
import ./hearing { Known, changed, hear, known, link, stellars }
import ./helpers { frames_of }
import ./plain
import ./plain_link { Ground, flipped }
import ./tunstall { Damage, Dictionary, Frequencies, Gap, Receiver, Shape }

const book = plain.book(usual_frequencies)

const long_flight = plain.flight(plain.skewed, 12_000, 4)

// Flipping all four of these leaves a 376-byte frame's check good. The first is its last mark.
const unnoticed = [7, 139, 784, 2977]

// Flips some different bits of a frame. Each word that they miss has to yield what it would have.
fn expect_doubtful(edit receiver: Receiver, frame: [u8], bits: [Int]) {
  damaged = flipped(frame, bits)
  sent = book.read(frame[6..frame.size - 4])
  var expected = List<Shape>()
  for word, phrase in book.read(damaged[6..frame.size - 4]) {
    is_hit = bits.any(bit => 48 + 12 * word <= bit < 60 + 12 * word)
    if (if is_hit { phrase } else { sent[word] }) is some(shapes) { expected.extend(shapes) }
  }

  expect hear(edit receiver, damaged) is :doubtful(guesses, _) and guesses == expected
  expect known(receiver) == Known {}
}

test "a flip in a word is repaired, and later copies are surplus, repaired or not" {
  var receiver = Receiver.new(usual)
  expect hear(edit receiver, changed(frame_a, 8, [0x03])) == :repaired(0, seen_a)
  expect hear(edit receiver, frame_a) == :surplus
  expect hear(edit receiver, changed(frame_a, 8, [0x03])) == :surplus
  expect hear(edit receiver, frame_b) == :trusted(5, seen_b)
  expect hear(edit receiver, changed(frame_b, 15, [0x35])) == :surplus
}

test "a flip in the header is repaired" {
  (at, byte) = each((0, 0x01), (0, 0x80), (1, 0x80), (5, 0x01))
  var receiver = Receiver.new(usual)
  expect hear(edit receiver, changed(frame_a, at, [u8(byte)])) == :repaired(0, seen_a)
  expect known(receiver) == Known {}
}

test "a last frame whose mark is flipped still gives the length" {
  var receiver = Receiver.new(usual)
  expect hear(edit receiver, changed(frame_c, 0, [0x00])) == :repaired(11, seen_c)
  expect known(receiver) == Known { missing: [Gap { first: 0, last: 10 }], length: 13 }
}

test "a flip in the padding is repaired" {
  var receiver = Receiver.new(usual)
  expect hear(edit receiver, hex("01 00 00 00 00 00 00 01 5E 7D B7 5A")) == :repaired(0, [])
  expect known(receiver) == Known { length: 0, is_complete: true }
}

test "a flight is complete though every frame is hit" {
  var receiver = Receiver.new(usual)
  expect hear(edit receiver, changed(frame_c, 12, [0x46])) == :repaired(11, seen_c)
  expect hear(edit receiver, changed(frame_a, 10, [0x28])) == :repaired(0, seen_a)
  expect known(receiver) == Known { missing: [Gap { first: 5, last: 10 }], length: 13 }
  expect hear(edit receiver, changed(frame_b, 5, [0x04])) == :repaired(5, seen_b)
  expect known(receiver) == Known { length: 13, is_complete: true }
}

test "any bit of a 64-byte frame is repaired" {
  frame = frames_of(usual, 64, stellars(36))[0]
  expect frame.size == 64
  for bit in 0..512 {
    var receiver = Receiver.new(usual)
    expect hear(edit receiver, flipped(frame, [bit])) == :repaired(0, stellars(35))
  }
}

test "any bit is repaired up to 375 bytes, and at 376 all but the few that three flips can mimic" {
  frame = frames_of(usual, each(13, 375, 376), long_flight)[0]
  fresh = Receiver.new(usual)
  var clean = copy fresh, refused = 0
  :trusted(first, seen) = hear(edit clean, frame) else panic("a sound frame wasn't trusted")
  for bit in 0..8 * frame.size {
    var receiver = copy fresh, ground = Ground.new(link)
    heard = hear(edit receiver, flipped(frame, [bit]))
    if heard is :doubtful(..) {
      expect heard == ground.receive(flipped(frame, [bit])) and known(receiver) == Known {}
      refused += 1
    } else {
      expect heard == :repaired(first, seen) and known(receiver) == known(clean)
      expect hear(edit receiver, frame) == :surplus
    }
  }

  expect refused == if frame.size <= 375 { 0 } else { 4 }
}

test "a flip is repaired if the frame that's three flips away has an unassigned word" {
  // The second of the four bits is in word 7, which it would make 4,095.
  var words = List.filled(244, 0)
  words[7] = 0xfef
  frame = link.seal(0, 0, plain.pack(words))
  var receiver = Receiver.new(usual)
  expect hear(edit receiver, flipped(frame, [each(unnoticed)]))
    == :repaired(0, tunstall.decode(usual, plain.pack(words)).observations)
}

test "a flip in a long frame is judged as the plain link would" {
  set_time_limit(120s)
  frame = frames_of(usual, each(400, 448, 511, 1024), long_flight)[0]
  for bit in 0..8 * frame.size by 499 {
    var receiver = Receiver.new(usual), ground = Ground.new(link)
    expect hear(edit receiver, flipped(frame, [bit])) == ground.receive(flipped(frame, [bit]))
  }
}

test "a frame with several flipped bits is doubtful, and doesn't keep out a sound copy" {
  var receiver = Receiver.new(usual)
  expect hear(edit receiver, changed(frame_a, 8, [0x02])) == :doubtful(classes([3, 5, 5, 0, 0]), [])
  expect hear(edit receiver, changed(frame_a, 5, [0x03])) == :doubtful(seen_a, [])
  report = Damage { cause: :unassigned_word, word_index: 0, position: 0 }
  expect hear(edit receiver, changed(frame_a, 6, [0xff, 0xf0]))
    == :doubtful(classes([4, 5, 0, 0]), [report])
  expect hear(edit receiver, frame_a) == :trusted(0, seen_a)
}

test "two flips, a cut or another dictionary are beyond repair" {
  var receiver = Receiver.new(usual)
  (hit, guesses) = (changed(frame_a, 8, [0x03]), classes([3, 6, 5, 0, 0]))
  expect hear(edit receiver, changed(hit, 5, [0x01])) == :doubtful(guesses, [])
  expect hear(edit receiver, frame_a[..13]) == :doubtful(classes([3, 0]), [])
  expect hear(edit receiver, frame_a[..14]) == :unreadable
  expect hear(edit receiver, frame_a) == :trusted(0, seen_a)

  other = Dictionary.new(Frequencies { plate: 91, column: 7, needle: 3 })
  var stranger = Receiver.new(other)
  expect hear(edit stranger, hit) == :doubtful(guesses, [])
}

test "a repair can't give a first byte over 1, or an unassigned word" {
  var receiver = Receiver.new(usual)
  expect hear(edit receiver, hex("02 00 00 00 00 00 00 00 03 00 20 02 E7 0F 53 1C"))
    == :doubtful(classes([3, 6, 5, 0, 0]), [])
  expect hear(edit receiver, hex("00 00 00 00 00 00 00 00 01 00 20 02 C3 ED 47 8B"))
    == :doubtful(seen_a, [])
  expect known(receiver) == Known {}
}

test "any two flips make a short frame doubtful, and its other words yield their phrases" {
  frame = each([frame_a, link.frame(true, 7, classes([3, 4, 0]))])
  var receiver = Receiver.new(usual)
  for bit in 0..8 * frame.size {
    for other in 0..bit { expect_doubtful(edit receiver, frame, [bit, other]) }
  }
}

test "two or three flips make a frame of any size doubtful" (size: u16, flips: [u16; 3]) {
  frame = frames_of(usual, 1024 - size % 1012, long_flight)[0]
  var receiver = Receiver.new(usual)
  var bits = Set.of(flips.map(bit => bit % (8 * frame.size))).keys()
  if bits.size == 1 { bits.push((bits[0] + 1) % (8 * frame.size)) }
  expect_doubtful(edit receiver, frame, bits)
}

test "three flips that look like one aren't repaired, and nor is the one that they look like" {
  frame = frames_of(usual, 376, long_flight)[0]
  expect link.is_sound(flipped(frame, unnoticed))

  var receiver = Receiver.new(usual)
  for bit in unnoticed {
    expect_doubtful(edit receiver, frame, unnoticed.filter(other => other != bit))
    expect_doubtful(edit receiver, frame, [bit])
  }
}
