// Puts right a frame that has one flipped bit.

import ./blind_spots { mimics }
import ./dictionary { Dictionary }
import ./flips { bit_with, lone_flip }
import ./framing { largest_frame }
import ./packing { word_at, words_in }

// Returns whether a readable packet can be repaired. If so, `frame` holds what was sent.
pub fn mend(dictionary: Dictionary, seed: u32, packet: [u8], edit frame: List<u8>) -> Bool {
  require 12 <= packet.size <= largest_frame

  n = lone_flip(seed, packet) else return false
  not is_mimicked(dictionary, seed, packet, n, edit frame)
    and try_flips(dictionary, seed, packet, [bit_with(packet.size, n)], edit frame)
}

// Whether a packet whose mismatch is the nth power could also be a sound frame with three flips.
// Such a frame must never be trusted, and there's no telling which of the two was sent.
fn is_mimicked(
  dictionary: Dictionary,
  seed: u32,
  packet: [u8],
  n: Size,
  edit trial: List<u8>,
) -> Bool {
  require 12 <= packet.size <= largest_frame

  size = packet.size
  for mimic in mimics {
    (a, b, c) = (n + mimic.low, n + mimic.middle, n + mimic.high)
    if a < 0 or c >= 8 * size { continue }
    bits = [bit_with(size, a), bit_with(size, b), bit_with(size, c)]
    if try_flips(dictionary, seed, packet, bits, edit trial) { return true }
  }

  false
}

// Replaces `trial` with the packet with these bits flipped, and returns whether that's sound.
fn try_flips(
  dictionary: Dictionary,
  seed: u32,
  packet: [u8],
  bits: [Size],
  edit trial: List<u8>,
) -> Bool {
  require every bit in bits { bit < 8 * packet.size }

  trial.clear()
  trial.extend(packet)
  for bit in bits { trial[bit / 8] ^= u8(1) << (7 - bit % 8) }

  framing.split(seed, trial) is some(parts)
    and parts.is_intact
    and is_all_assigned(dictionary, parts.stream)
}

// Whether each word of a whole stream has a phrase.
fn is_all_assigned(dictionary: Dictionary, stream: [u8]) -> Bool {
  count = words_in(stream.size)
  for i in 0..count {
    word = word_at(stream, i)
    phrase = if i == count - 1 { dictionary.closing_phrase(word) } else { dictionary.phrase(word) }
    if phrase is none { return false }
  }

  true
}
