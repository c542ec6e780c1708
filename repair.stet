// Puts right a frame that has one flipped bit.

import ./blind_spots { Mimic, are_all_known, mimics }
import ./dictionary { Dictionary }
import ./flips { are_few, bit_with, exponent, flipped, lone_flip, mismatch, power }
import ./framing { is_readable, largest_frame, seed_of, shortest_frame, stream_in }
import ./judging {
  is_sound, is_sound_after_three, is_three_from_sound, mending_bit, reading_of, repair_of,
}
import ./packing { word_at, words_in }
import ./readings { phrase_at }

part proofs/repair

// Returns whether a readable packet can be repaired. If so, `frame` holds what was sent.
pub fn mend(dictionary: Dictionary, seed: u32, packet: [u8], edit frame: List<u8>) -> Bool {
  require shortest_frame <= packet.size <= largest_frame
  proved require seed == seed_of(dictionary), is_readable(packet), not is_sound(dictionary, packet)

  claim if are_all_known() {
    if result {
      repair_of(dictionary, packet) == some(frame[..])
    } else {
      repair_of(dictionary, packet) is none
    }
  }

  proof mending_bit_is_the_mismatch(dictionary, packet)
  n = lone_flip(seed, packet) else return false
  proof repair_is_found(dictionary, packet, n)
  not is_mimicked(dictionary, seed, packet, n, edit frame)
    and try_flips(dictionary, seed, packet, [bit_with(packet.size, n)], edit frame)
}

// Whether a packet whose mismatch is the nth power could also be a sound frame with three flips.
// Such a frame must never be trusted, and there's no telling which of the two was sent.
fn is_mimicked(
  dictionary: Dictionary,
  seed: u32,
  packet: [u8],
  n: Size,
  edit trial: List<u8>,
) -> Bool {
  require shortest_frame <= packet.size <= largest_frame
  proved require seed == seed_of(dictionary)

  claim result == has_sound_mimic(dictionary, packet, n)

  size = packet.size
  for mimic in mimics {
    (a, b, c) = (n + mimic.low, n + mimic.middle, n + mimic.high)
    if a < 0 or c >= 8 * size { continue }
    bits = [bit_with(size, a), bit_with(size, b), bit_with(size, c)]
    if try_flips(dictionary, seed, packet, bits, edit trial) { return true }
  }

  false
}

// Replaces `trial` with the packet with these bits flipped, and returns whether that's sound.
fn try_flips(
  dictionary: Dictionary,
  seed: u32,
  packet: [u8],
  bits: [Size],
  edit trial: List<u8>,
) -> Bool {
  require every bit in bits { bit < 8 * packet.size }
  proved require seed == seed_of(dictionary)

  claim trial == flipped(packet, bits) and result == is_sound(dictionary, flipped(packet, bits))

  trial.clear()
  trial.extend(packet)
  for bit in bits { trial[bit / 8] ^= u8(1) << (7 - bit % 8) }

  proof reports_are_for_unassigned(dictionary, trial)
  is_sound_without_decoding(dictionary, seed, trial)
}

// A Receiver learns this by decoding, since it wants the observations anyway. A repair may try many
// frames and wants none of theirs, which can be hundreds for each word, so it only looks words up.
// `try_flips` claims that the answer is the same. A claim here too would slow a caller's release.
fn is_sound_without_decoding(dictionary: Dictionary, seed: u32, packet: [u8]) -> Bool {
  framing.split(seed, packet) is some(parts)
    and parts.is_intact
    and is_all_assigned(dictionary, parts.stream)
}

// Whether each word of a whole stream has a phrase.
fn is_all_assigned(dictionary: Dictionary, stream: [u8]) -> Bool {
  proved require readings.is_possible_length(stream.size)

  claim result == are_assigned(dictionary, stream, words_in(stream.size))

  count = words_in(stream.size)
  for i in 0..count {
    word = word_at(stream, i)
    phrase = if i == count - 1 { dictionary.closing_phrase(word) } else { dictionary.phrase(word) }
    if phrase is none { return false }
  }

  true
}
