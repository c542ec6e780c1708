// Laws that involve more than one call. This file has no "pub module" line, so the package's users
// can't import it.

import ./blind_spots
import ./coverage { is_in_gap }
import ./cutting { Cutting, fits, frame_of }
import ./encoder
import ./flips { are_few, flipped }
import ./framing { index_limit, stream_in }
import ./judging { Extent, extent_of, is_sound, is_three_from_sound, reading_of, repair_of }
import ./packing { bit_at, pair_size, unpacked, words_in }
import ./readings { Reading, phrase_at, phrases_before, reports, unassigned_before }
import ./repair
import ./shapes
import ./steps { Trail }
import ./tunstall {
  Decoded, Decoder, Dictionary, Encoder, Frequencies, Gap, Outbox, Receiver, Reception, Sender,
  Shape, Verdict,
}

part proofs/proved, proofs/proved_frames

// Frequencies in the same proportions give the same dictionary.
pub proof fn only_proportions_matter(balloon: Frequencies, ground: Frequencies) {
  require balloon != Frequencies {}, ground != Frequencies {}, balloon.is_in_proportion_to(ground)

  claim identical(Dictionary.new(balloon), Dictionary.new(ground))

  shapes.proportions_reduce_alike(balloon, ground)
}

// An undamaged stream decodes to exactly what went in, wherever it ends.
pub fn round_trip(dictionary: Dictionary, observations: [Shape]) -> Bool {
  claim result
  claim never panics
  claim terminates

  stream = tunstall.encode(dictionary, observations)
  spec body = unpacked(stream)[..unpacked(stream).size - 1]
  proof readings.no_reports_if_assigned(Reading {}, dictionary, body, 0)
  decoded = tunstall.decode(dictionary, stream)
  decoded.observations == observations and decoded.damage.is_empty()
}

// However many other bits are flipped, a word whose own twelve arrive keeps its phrase.
pub proof fn flips_spoil_only_their_words(
  dictionary: Dictionary,
  sent: [u8],
  received: [u8],
  index: Size,
) {
  require received.size == sent.size
  require every bit in 12 * index..12 * index + 12 { bit_at(received, bit) == bit_at(sent, bit) }

  claim phrase_at(dictionary, received, index) == phrase_at(dictionary, sent, index)
}

// So `decode` returns the phrase that was sent for each word that no flip landed in. If the stream
// was sound when it was sent, only words that were hit are reported.
pub proof fn decode_keeps_intact_words(dictionary: Dictionary, sent: [u8], received: [u8]) {
  require received.size == sent.size

  spec count = words_in(sent.size)
  claim tunstall.decode(dictionary, received).observations
    == kept_before(dictionary, sent, received, count)
  claim if tunstall.decode(dictionary, sent).damage.is_empty() {
    every report in reports(tunstall.decode(dictionary, received).damage) {
      not is_intact(sent, received, report.1)
    }
  }

  intact_words_are_kept(dictionary, sent, received, count)
}

spec fn is_intact(sent: [u8], received: [u8], index: Int) -> Bool {
  every bit in 12 * index..12 * index + 12 { bit_at(received, bit) == bit_at(sent, bit) }
}

// The phrases of the first `count` words, each as it was sent unless a flip landed in it.
spec fn kept_before(dictionary: Dictionary, sent: [u8], received: [u8], count: Int) -> [Shape] {
  if count <= 0 { return [] }
  source = if is_intact(sent, received, count - 1) { sent } else { received }
  kept_before(dictionary, sent, received, count - 1)
    + (phrase_at(dictionary, source, count - 1) else [])
}

// A payload that pushes its observations in pieces of any sizes, and sends what's ready after each,
// sends the bytes that `encode` would.
pub fn encode_in_pieces(dictionary: Dictionary, observations: [Shape], sizes: [Size]) -> List<u8> {
  claim result == tunstall.encode(dictionary, observations)
  claim never panics

  spec start = Trail { words: [], end: 0 }
  var writer = Encoder.new(dictionary), sent = List<u8>(), done: Size = 0
  for i in 0..sizes.size + 1 {
    invariant done <= observations.size and (i <= sizes.size or done == observations.size)
    invariant identical(writer.dictionary, dictionary)
      and writer.has_sent(start, observations[..done], sent)

    piece = observations[done..].first_items(sizes.get(i) else observations.size)
    var ready = List<u8>()
    writer.push(piece, edit ready)
    proof steps.along_join(dictionary.steps, start, observations[..done], piece)
    prove observations[..done + piece.size] == observations[..done] + piece
    sent.extend(ready)
    done += piece.size
  }

  var last = List<u8>()
  writer.finish(edit last)
  proof packing.unpacked_join(sent, last)
  sent.extend(last)
  proof packing.packing_is_unique(
    sent,
    tunstall.encode(dictionary, observations),
    encoder.words_for(dictionary, observations),
  )
  sent
}

// A ground station that pushes any bytes in pieces of any sizes gets the observations and the
// reports that `decode` would give it.
pub fn decode_in_pieces(dictionary: Dictionary, stream: [u8], sizes: [Size]) -> Decoded {
  claim result == tunstall.decode(dictionary, stream)
  claim never panics

  var reader = Decoder.new(dictionary), decoded = Decoded {}, done: Size = 0
  for i in 0..sizes.size + 1 {
    invariant done <= stream.size and (i <= sizes.size or done == stream.size)
    invariant identical(reader.dictionary, dictionary)
    invariant has_read(
      dictionary,
      stream[..done],
      reader.words_done,
      reader.held_bytes(),
      decoded.reading(),
    )

    piece = stream[done..].first_items(sizes.get(i) else stream.size)
    proof push_reads_on(
      dictionary,
      stream[..done],
      reader.words_done,
      reader.held_bytes(),
      decoded.reading(),
      piece,
    )
    prove stream[..done + piece.size] == stream[..done] + piece
    reader.push(piece, edit decoded)
    done += piece.size
  }

  proof readings.ends_after_pairs(Reading {}, dictionary, stream, reader.words_done / 2, 0)
  reader.finish(edit decoded)
  proof reading_says_all(decoded, tunstall.decode(dictionary, stream))
  decoded
}

// How many observations a payload pushes at once, and whether it then flushes.
pub data Piece { size: Size, is_flushed: Bool }

// However a payload pushes and flushes, its frames are within their size, and carry the whole
// flight in order. Without flushes, they're the same whatever the sizes of the pieces.
pub fn send_in_pieces(
  dictionary: Dictionary,
  frame_size: Int,
  flight: [Shape],
  pieces: [Piece],
) -> Outbox {
  require 13 <= frame_size <= 1024, flight.size < 1 << 40

  spec start = Cutting { frames: [], first: 0, waiting: [] }
  claim succeeds and carry(dictionary, frame_size, result.frames, flight, flight.size, true)
  claim if every piece in pieces { not piece.is_flushed } {
    succeeds
      and result.frames == start.along(dictionary, frame_size, flight).cut(dictionary, true).frames
  }

  var sender = Sender.new(dictionary, frame_size), outbox = Outbox.new(), done: Size = 0
  for i in 0..pieces.size + 1 {
    invariant done <= flight.size and (i <= pieces.size or done == flight.size)
    invariant has_cut(sender.cutting(outbox), dictionary, frame_size, flight, done)
    invariant if every piece in pieces { not piece.is_flushed } {
      sender.cutting(outbox) == start.along(dictionary, frame_size, flight[..done])
    }

    piece = pieces.get(i) else Piece { size: flight.size, is_flushed: false }
    observations = flight[done..].first_items(piece.size)
    proof push_cuts_on(
      sender.cutting(outbox),
      dictionary,
      frame_size,
      flight,
      done,
      done + observations.size,
    )
    proof cuttings_join(start, dictionary, frame_size, flight[..done], observations)
    sender.push(observations, edit outbox)
    done += observations.size
    if piece.is_flushed {
      proof cut_carries_on(sender.cutting(outbox), dictionary, frame_size, flight, done, false)
      sender.flush(edit outbox)
    }
  }

  proof cut_carries_on(sender.cutting(outbox), dictionary, frame_size, flight, done, true)
  sender.finish(edit outbox)
  outbox
}

// Whether the frames are sound, and have flight[..end] between them, each from where the one before
// ends. Only the last frame of a finished flight says that it's the last.
spec fn carry(
  dictionary: Dictionary,
  frame_size: Int,
  frames: [List<u8>],
  flight: [Shape],
  end: Int,
  is_finished: Bool,
) -> Bool {
  (every frame in frames {
    frame.size <= frame_size and is_from(dictionary, flight, frame)
  }) and tile(extents_of(dictionary, frames), end, is_finished)
}

// Whether a frame is sound, and has the observations that were made at its indexes.
spec fn is_from(dictionary: Dictionary, flight: [Shape], frame: [u8]) -> Bool {
  extent = extent_of(dictionary, frame)
  is_sound(dictionary, frame)
    and 0 <= extent.start
    and extent.end <= flight.size
    and reading_of(dictionary, frame).observations == flight[extent.start..extent.end]
}

spec fn extents_of(dictionary: Dictionary, frames: [List<u8>]) -> [Extent] {
  frames.map(frame => extent_of(dictionary, frame))
}

spec fn tile(extents: [Extent], end: Int, is_finished: Bool) -> Bool {
  (extents.last()?.end else 0) == end
    and (extents.size > 0 or not is_finished)
    and every i, extent in extents {
      extent.start == (extents.get(i - 1)?.end else 0)
        and extent.start <= extent.end <= end
        and extent.is_last == (is_finished and i == extents.size - 1)
        and every earlier in 0..i { extents[earlier].end <= extent.start }
    }
}

// What a trusted verdict gave the ground.
pub data Yield { first_index: Int, observations: List<Shape> }

pub data Landing { yields: List<Yield>, missing: List<Gap>, length: Int?, is_complete: Bool }

// The frames that `arrivals` numbers reach the ground, so any may be lost, repeated or reordered.
pub fn receive_in_any_order(
  dictionary: Dictionary,
  outbox: Outbox,
  arrivals: [Size],
  flight: ProofOnly<List<Shape>>,
) -> Landing {
  require every number in arrivals { number < outbox.size() }
  proved require carry(dictionary, 1024, outbox.frames, flight, flight.size, true)

  spec extents = extents_of(dictionary, outbox.frames)
  claim never panics

  // Each trusted observation is the one that was made at its index, and is yielded once.
  claim every one in result.yields { one.is_part_of(flight) }
  claim are_disjoint(result.yields)

  // Each observation that arrived is yielded, and the gaps are exactly the rest, up to the furthest
  // reach.
  claim every index in 0..flight.size {
    is_yielded(result.yields, index)
      == any number in arrivals { extents[number].start <= index < extents[number].end }
  }

  claim every index: Int {
    is_in_gap(result.missing, index)
      == (index >= 0
        and not is_yielded(result.yields, index)
        and any number in arrivals { index < extents[number].end })
  }

  claim result.length == if arrivals.has(outbox.size() - 1) { some(flight.size) } else { none }
  claim result.is_complete
    == (result.length is not none
      and every index in 0..flight.size { is_yielded(result.yields, index) })

  var receiver = Receiver.new(dictionary), reception = Reception.new(), yields = List<Yield>()
  for i, number in arrivals {
    invariant are_yields_of(yields, receiver.trusted)
    invariant have_arrived(receiver.trusted, extents, arrivals[..i]) and not receiver.has_conflict

    proof only_repeats_are_refused(receiver.trusted, extents, arrivals[..i], number, flight.size)
    spec trusted = receiver.trusted
    receiver.receive(outbox.frame(number), edit reception)
    if reception.verdict() is :trusted(frame) {
      one = Yield { first_index: frame.first_index, observations: frame.observations.list() }
      proof yield_is_new(yields, trusted, one, extents[number])
      yields.push(one)
    }
  }

  Landing {
    yields,
    missing: receiver.missing(),
    length: receiver.length(),
    is_complete: receiver.is_complete(),
  }
}

spec fn Yield.end(self) -> Int { @first_index + @observations.size }

spec fn Yield.is_part_of(self, flight: [Shape]) -> Bool {
  0 <= @first_index and @end() <= flight.size and @observations == flight[@first_index..@end()]
}

spec fn are_disjoint(yields: [Yield]) -> Bool {
  every i, one in yields {
    every other in yields[..i] {
      max(one.first_index, other.first_index) >= min(one.end(), other.end())
    }
  }
}

spec fn is_yielded(yields: [Yield], index: Int) -> Bool {
  any one in yields { one.first_index <= index < one.end() }
}

// A sound frame with two or three flipped bits is doubtful, whatever the receiver knows. Each
// word that no flip landed in yields the phrase that was sent.
pub fn receive_flipped(
  edit receiver: Receiver,
  packet: [u8],
  frame: ProofOnly<List<u8>>,
  bits: ProofOnly<List<Size>>,
) -> Reception {
  spec dictionary = old receiver.dictionary
  proved require is_sound(receiver.dictionary, frame),
    are_few(bits, frame),
    bits.size >= 2,
    packet == flipped(frame, bits)

  proved require blind_spots.are_all_known()

  spec count = words_in(stream_in(frame).size)
  claim result.verdict() is :doubtful(doubtful)
    and doubtful.guesses == kept_before(dictionary, stream_in(frame), stream_in(packet), count)

  proof repair.more_flips_are_not_repaired(dictionary, frame, bits)
  proof readings.reading_is_word_by_word(dictionary, stream_in(packet))
  proof intact_words_are_kept(dictionary, stream_in(frame), stream_in(packet), count)
  var reception = Reception.new()
  receiver.receive(packet, edit reception)
  reception
}

// Of two receivers that know the same, one gets a sound frame, and the other gets it with one bit
// flipped. They yield the same, and still know the same. A frame of up to 375 bytes always
// qualifies.
pub fn receive_repaired(
  edit clean: Receiver,
  edit hit: Receiver,
  frame: [u8],
  packet: [u8],
  bit: ProofOnly<Size>,
) -> (Reception, Reception) {
  proved require identical(clean.dictionary, hit.dictionary), clean.trusted == hit.trusted
  proved require is_sound(hit.dictionary, frame),
    bit < 8 * frame.size,
    packet == flipped(frame, [bit])
  proved require frame.size <= 375 or not is_three_from_sound(hit.dictionary, packet)
  proved require blind_spots.are_all_known()

  claim differ_only_by_repair(result.0.verdict(), result.1.verdict())
  claim clean.trusted == hit.trusted
  claim if old clean.has_conflict == old hit.has_conflict { clean.has_conflict == hit.has_conflict }

  proof repair.one_flip_is_repaired(hit.dictionary, frame, bit)
  var undamaged = Reception.new(), repaired = Reception.new()
  clean.receive(frame, edit undamaged)
  hit.receive(packet, edit repaired)
  (undamaged, repaired)
}

spec fn differ_only_by_repair(undamaged: Verdict, repaired: Verdict) -> Bool {
  if undamaged is :conflicting { return repaired is :conflicting }
  :trusted(sent) = undamaged else return undamaged is :surplus and repaired is :surplus
  repaired is :trusted(got)
    and got.first_index == sent.first_index
    and got.observations == sent.observations
    and got.is_repaired
    and not sent.is_repaired
}

// Whatever packets arrive, and whether or not they're repaired, no index is yielded twice.
pub fn receive_anything(dictionary: Dictionary, packets: [List<u8>]) -> List<Yield> {
  claim are_disjoint(result)

  var receiver = Receiver.new(dictionary), reception = Reception.new(), yields = List<Yield>()
  for packet in packets {
    // Each yield is a trusted frame's, so a frame that overlaps one is refused.
    invariant are_yields_of(yields, receiver.trusted) and are_disjoint(yields)

    spec trusted = receiver.trusted
    receiver.receive(packet, edit reception)
    if reception.verdict() is :trusted(frame) {
      one = Yield { first_index: frame.first_index, observations: frame.observations.list() }
      proof yield_is_new(
        yields,
        trusted,
        one,
        extent_of(dictionary, reception.repair() else packet),
      )
      yields.push(one)
    }
  }

  yields
}

// Whatever packets arrive, a flight that's called complete hasn't been cut short of any sound frame
// among them, repaired or not, and ends where each last frame says that it does.
pub fn length_if_complete(dictionary: Dictionary, packets: [List<u8>]) -> Int? {
  proved require blind_spots.are_all_known()

  claim if result is some(length) {
    every packet in packets {
      if sound_extent(dictionary, packet) is some(frame) {
        if frame.is_last { frame.end == length } else { frame.end <= length }
      }
    }
  }

  var receiver = Receiver.new(dictionary), reception = Reception.new()
  for i, packet in packets {
    invariant identical(receiver.dictionary, dictionary)
    invariant receiver.has_conflict or every earlier in packets[..i] {
      if sound_extent(dictionary, earlier) is some(frame) { is_reached(receiver.trusted, frame) }
    }

    receiver.receive(packet, edit reception)
  }

  if receiver.is_complete() { receiver.length() } else { none }
}

// The ground loses nothing by ignoring a surplus frame. It isn't waiting for any of the frame's
// indexes, or for the length that it gives.
pub fn receive_surplus(edit receiver: Receiver, packet: [u8]) -> Reception {
  proved require blind_spots.are_all_known()

  claim if result.verdict() is :surplus {
    sound_extent(receiver.dictionary, packet) is some(frame)
      and frame.end <= receiver.reach()
      and (every index in frame.start..frame.end { not is_in_gap(receiver.missing(), index) })
      and (not frame.is_last or receiver.length() == frame.end)
  }

  var reception = Reception.new()
  receiver.receive(packet, edit reception)
  reception
}

// The extent of the sound frame that a packet is, or is repaired to.
spec fn sound_extent(dictionary: Dictionary, packet: [u8]) -> Extent? {
  frame = repair_of(dictionary, packet) else packet
  if is_sound(dictionary, frame) { extent_of(dictionary, frame) } else { none }
}

// A receiver that has found a frame conflicting never calls its flight complete, whatever follows.
pub fn conflict_is_final(edit receiver: Receiver, packet: [u8], later: [List<u8>]) -> Bool {
  claim result

  var reception = Reception.new()
  receiver.receive(packet, edit reception)
  if reception.verdict() is not :conflicting { return true }

  for other in later {
    invariant receiver.has_conflict

    receiver.receive(other, edit reception)
  }

  not receiver.is_complete()
}

// Which of a flight's frames a packet was sent as, and which of its bits were flipped on the way.
pub spec data Origin { number: Size, bits: List<Size> }

// A flight's own frames never conflict, however they're lost, repeated or reordered, even with up
// to three flipped bits in each.
pub fn own_frames_agree(
  dictionary: Dictionary,
  outbox: Outbox,
  packets: [List<u8>],
  origins: ProofOnly<List<Origin>>,
  flight: ProofOnly<List<Shape>>,
) -> Bool {
  proved require carry(dictionary, 1024, outbox.frames, flight, flight.size, true)
  proved require origins.size == packets.size,
    every i, packet in packets { origins[i].explains(outbox.frames, packet) }

  proved require blind_spots.are_all_known()

  claim result

  spec extents = extents_of(dictionary, outbox.frames)
  var receiver = Receiver.new(dictionary), reception = Reception.new()
  for i, packet in packets {
    invariant identical(receiver.dictionary, dictionary)
    invariant every frame in receiver.trusted { extents.has(frame) }

    spec origin = origins[i]
    proof few_flips_move_no_frame(dictionary, outbox.frames[origin.number], origin.bits)
    proof own_frame_could_be_repeat(receiver.trusted, extents, origin.number, flight.size)
    receiver.receive(packet, edit reception)
    if reception.verdict() is :conflicting { return false }
  }

  true
}

spec fn Origin.explains(self, frames: [List<u8>], packet: [u8]) -> Bool {
  frames.get(@number) is some(frame)
    and (@bits.size == 0 or are_few(@bits, frame))
    and packet == flipped(frame, @bits)
}
