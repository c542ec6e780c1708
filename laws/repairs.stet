// The laws of frames that arrive with flipped bits.

part of proved

// Of two receivers that know the same, one gets a sound frame, and the other gets it with one bit
// flipped. They yield the same, and still know the same. A frame of up to 375 bytes always
// qualifies.
pub fn repair_yields_what_was_sent(
  edit clean: Receiver,
  edit hit: Receiver,
  frame: [u8],
  packet: [u8],
  bit: ProofOnly<Size>,
) -> (Reception, Reception) {
  proved require identical(clean.dictionary, hit.dictionary), clean.trusted == hit.trusted
  proved require is_sound(hit.dictionary, frame),
    bit < 8 * frame.size,
    packet == flipped(frame, [bit])
  proved require frame.size <= 375 or not is_three_from_sound(hit.dictionary, packet)
  proved require blind_spots.are_all_known()

  claim differ_only_by_repair(result.0.verdict(), result.1.verdict())
  claim clean.trusted == hit.trusted
  claim if old clean.has_conflict == old hit.has_conflict { clean.has_conflict == hit.has_conflict }

  proof repair.one_flip_is_repaired(hit.dictionary, frame, bit)
  var undamaged = Reception.new(), repaired = Reception.new()
  clean.receive(frame, edit undamaged)
  hit.receive(packet, edit repaired)
  (undamaged, repaired)
}

spec fn differ_only_by_repair(undamaged: Verdict, repaired: Verdict) -> Bool {
  if undamaged is :conflicting { return repaired is :conflicting }
  :trusted(sent) = undamaged else return undamaged is :surplus and repaired is :surplus
  repaired is :trusted(got)
    and got.first_index == sent.first_index
    and got.observations == sent.observations
    and got.is_repaired
    and not sent.is_repaired
}

// A sound frame with two or three flipped bits is doubtful, whatever the receiver knows. Each
// word that no flip landed in yields the phrase that was sent.
pub fn two_or_three_flips_are_doubtful(
  edit receiver: Receiver,
  packet: [u8],
  frame: ProofOnly<List<u8>>,
  bits: ProofOnly<List<Size>>,
) -> Reception {
  spec dictionary = old receiver.dictionary
  proved require is_sound(receiver.dictionary, frame),
    are_few(bits, frame),
    bits.size >= 2,
    packet == flipped(frame, bits)

  proved require blind_spots.are_all_known()

  spec count = words_in(stream_in(frame).size)
  claim result.verdict() is :doubtful(doubtful)
    and doubtful.guesses == kept_before(dictionary, stream_in(frame), stream_in(packet), count)

  proof repair.more_flips_are_not_repaired(dictionary, frame, bits)
  proof readings.reading_is_word_by_word(dictionary, stream_in(packet))
  proof intact_words_are_kept(dictionary, stream_in(frame), stream_in(packet), count)
  var reception = Reception.new()
  receiver.receive(packet, edit reception)
  reception
}
