// The laws of sound frames that repeat others, or disagree with them.

part of proved

// Whatever packets arrive, a flight that's called complete hasn't been cut short of any sound frame
// among them, repaired or not, and ends where each last frame says that it does.
pub fn complete_flight_is_not_cut_short(dictionary: Dictionary, packets: [List<u8>]) -> Int? {
  proved require blind_spots.are_all_known()

  claim if result is some(length) {
    every packet in packets {
      if sound_extent(dictionary, packet) is some(frame) {
        if frame.is_last { frame.end == length } else { frame.end <= length }
      }
    }
  }

  var receiver = Receiver.new(dictionary), reception = Reception.new()
  for i, packet in packets {
    invariant identical(receiver.dictionary, dictionary)
    invariant receiver.has_conflict or every earlier in packets[..i] {
      if sound_extent(dictionary, earlier) is some(frame) { is_reached(receiver.trusted, frame) }
    }

    receiver.receive(packet, edit reception)
  }

  if receiver.is_complete() { receiver.length() } else { none }
}

// The ground loses nothing by ignoring a surplus frame. It isn't waiting for any of the frame's
// indexes, or for the length that it gives.
pub fn surplus_brings_nothing_new(edit receiver: Receiver, packet: [u8]) -> Reception {
  proved require blind_spots.are_all_known()

  claim if result.verdict() is :surplus {
    sound_extent(receiver.dictionary, packet) is some(frame)
      and frame.end <= receiver.reach()
      and (every index in frame.start..frame.end { not is_in_gap(receiver.missing(), index) })
      and (not frame.is_last or receiver.length() == frame.end)
  }

  var reception = Reception.new()
  receiver.receive(packet, edit reception)
  reception
}

// The extent of the sound frame that a packet is, or is repaired to.
spec fn sound_extent(dictionary: Dictionary, packet: [u8]) -> Extent? {
  frame = repair_of(dictionary, packet) else packet
  if is_sound(dictionary, frame) { extent_of(dictionary, frame) } else { none }
}

// A receiver that has found a frame conflicting never calls its flight complete, whatever follows.
pub fn conflict_is_final(edit receiver: Receiver, packet: [u8], later: [List<u8>]) -> Bool {
  claim result

  var reception = Reception.new()
  receiver.receive(packet, edit reception)
  if reception.verdict() is not :conflicting { return true }

  for other in later {
    invariant receiver.has_conflict

    receiver.receive(other, edit reception)
  }

  not receiver.is_complete()
}

// Which of a flight's frames a packet was sent as, and which of its bits were flipped on the way.
pub spec data Origin { number: Size, bits: List<Size> }

// A flight's own frames never conflict, however they're lost, repeated or reordered, even with up
// to three flipped bits in each.
pub fn own_frames_agree(
  dictionary: Dictionary,
  outbox: Outbox,
  packets: [List<u8>],
  origins: ProofOnly<List<Origin>>,
  flight: ProofOnly<List<Shape>>,
) -> Bool {
  proved require carry(dictionary, 1024, outbox.frames, flight, flight.size, true)
  proved require origins.size == packets.size,
    every i, packet in packets { origins[i].explains(outbox.frames, packet) }

  proved require blind_spots.are_all_known()

  claim result

  spec extents = extents_of(dictionary, outbox.frames)
  var receiver = Receiver.new(dictionary), reception = Reception.new()
  for i, packet in packets {
    invariant identical(receiver.dictionary, dictionary)
    invariant every frame in receiver.trusted { extents.has(frame) }

    spec origin = origins[i]
    proof few_flips_move_no_frame(dictionary, outbox.frames[origin.number], origin.bits)
    proof only_repeats_are_refused(receiver.trusted, extents, origin.number, flight.size)
    receiver.receive(packet, edit reception)
    if reception.verdict() is :conflicting { return false }
  }

  true
}

spec fn Origin.explains(self, frames: [List<u8>], packet: [u8]) -> Bool {
  frames.get(@number) is some(frame)
    and (@bits.size == 0 or are_few(@bits, frame))
    and packet == flipped(frame, @bits)
}
