// The laws of sending a flight in frames, and receiving them in any order.

part of proved

// How many observations a payload pushes at once, and whether it then flushes.
pub data Piece { size: Size, is_flushed: Bool }

// However a payload pushes and flushes, its frames are within their size, and carry the whole
// flight in order. Without flushes, they're the same whatever the sizes of the pieces.
pub fn frames_carry_the_flight(
  dictionary: Dictionary,
  frame_size: Int,
  flight: [Shape],
  pieces: [Piece],
) -> Outbox {
  require 13 <= frame_size <= 1024, flight.size < 1 << 40

  spec start = Cutting { frames: [], first: 0, waiting: [] }
  claim succeeds and carry(dictionary, frame_size, result.frames, flight, flight.size, true)
  claim if every piece in pieces { not piece.is_flushed } {
    succeeds
      and result.frames == start.along(dictionary, frame_size, flight).cut(dictionary, true).frames
  }

  var sender = Sender.new(dictionary, frame_size), outbox = Outbox.new(), done: Size = 0
  for i in 0..pieces.size + 1 {
    invariant done <= flight.size and (i <= pieces.size or done == flight.size)
    invariant has_cut(sender.cutting(outbox), dictionary, frame_size, flight, done)
    invariant if every piece in pieces { not piece.is_flushed } {
      sender.cutting(outbox) == start.along(dictionary, frame_size, flight[..done])
    }

    piece = pieces.get(i) else Piece { size: flight.size, is_flushed: false }
    observations = flight[done..].first_items(piece.size)
    proof push_cuts_on(
      sender.cutting(outbox),
      dictionary,
      frame_size,
      flight,
      done,
      done + observations.size,
    )
    proof cuttings_join(start, dictionary, frame_size, flight[..done], observations)
    sender.push(observations, edit outbox)
    done += observations.size
    if piece.is_flushed {
      proof cut_carries_on(sender.cutting(outbox), dictionary, frame_size, flight, done, false)
      sender.flush(edit outbox)
    }
  }

  proof cut_carries_on(sender.cutting(outbox), dictionary, frame_size, flight, done, true)
  sender.finish(edit outbox)
  outbox
}

// Whether the frames are sound, and have flight[..end] between them, each from where the one before
// ends. Only the last frame of a finished flight says that it's the last.
spec fn carry(
  dictionary: Dictionary,
  frame_size: Int,
  frames: [List<u8>],
  flight: [Shape],
  end: Int,
  is_finished: Bool,
) -> Bool {
  (every frame in frames {
    frame.size <= frame_size and is_from(dictionary, flight, frame)
  }) and tile(extents_of(dictionary, frames), end, is_finished)
}

// Whether a frame is sound, and has the observations that were made at its indexes.
spec fn is_from(dictionary: Dictionary, flight: [Shape], frame: [u8]) -> Bool {
  extent = extent_of(dictionary, frame)
  is_sound(dictionary, frame)
    and 0 <= extent.start
    and extent.end <= flight.size
    and reading_of(dictionary, frame).observations == flight[extent.start..extent.end]
}

spec fn extents_of(dictionary: Dictionary, frames: [List<u8>]) -> [Extent] {
  frames.map(frame => extent_of(dictionary, frame))
}

spec fn tile(extents: [Extent], end: Int, is_finished: Bool) -> Bool {
  (extents.last()?.end else 0) == end
    and (extents.size > 0 or not is_finished)
    and every i, extent in extents {
      extent.start == (extents.get(i - 1)?.end else 0)
        and extent.start <= extent.end <= end
        and extent.is_last == (is_finished and i == extents.size - 1)
        and every earlier in 0..i { extents[earlier].end <= extent.start }
    }
}

// What a trusted verdict gave the ground.
pub data Yield { first_index: Int, observations: List<Shape> }

pub data Landing { yields: List<Yield>, missing: List<Gap>, length: Int?, is_complete: Bool }

// The frames that `arrivals` numbers reach the ground, so any may be lost, repeated or reordered.
pub fn any_order_yields_what_arrived(
  dictionary: Dictionary,
  outbox: Outbox,
  arrivals: [Size],
  flight: ProofOnly<List<Shape>>,
) -> Landing {
  require every number in arrivals { number < outbox.size() }
  proved require carry(dictionary, 1024, outbox.frames, flight, flight.size, true)

  spec extents = extents_of(dictionary, outbox.frames)
  claim never panics

  // Each trusted observation is the one that was made at its index, and is yielded once.
  claim every one in result.yields { one.is_part_of(flight) }
  claim are_disjoint(result.yields)

  // Each observation that arrived is yielded, and the gaps are exactly the rest, up to the furthest
  // reach.
  claim every index in 0..flight.size {
    is_yielded(result.yields, index)
      == any number in arrivals { extents[number].start <= index < extents[number].end }
  }

  claim every index: Int {
    is_in_gap(result.missing, index)
      == (index >= 0
        and not is_yielded(result.yields, index)
        and any number in arrivals { index < extents[number].end })
  }

  claim result.length == if arrivals.has(outbox.size() - 1) { some(flight.size) } else { none }
  claim result.is_complete
    == (result.length is not none
      and every index in 0..flight.size { is_yielded(result.yields, index) })

  var receiver = Receiver.new(dictionary), reception = Reception.new(), yields = List<Yield>()
  for i, number in arrivals {
    invariant are_yields_of(yields, receiver.trusted)
    invariant have_arrived(receiver.trusted, extents, arrivals[..i]) and not receiver.has_conflict

    proof only_repeats_are_refused(receiver.trusted, extents, number, flight.size)
    spec trusted = receiver.trusted
    receiver.receive(outbox.frame(number), edit reception)
    if reception.verdict() is :trusted(frame) {
      one = Yield { first_index: frame.first_index, observations: frame.observations.list() }
      proof yield_is_new(yields, trusted, one, extents[number])
      yields.push(one)
    }
  }

  Landing {
    yields,
    missing: receiver.missing(),
    length: receiver.length(),
    is_complete: receiver.is_complete(),
  }
}

// Whatever packets arrive, and whether or not they're repaired, no index is yielded twice.
pub fn no_index_is_yielded_twice(dictionary: Dictionary, packets: [List<u8>]) -> List<Yield> {
  claim are_disjoint(result)

  var receiver = Receiver.new(dictionary), reception = Reception.new(), yields = List<Yield>()
  for packet in packets {
    // Each yield is a trusted frame's, so a frame that overlaps one is refused.
    invariant are_yields_of(yields, receiver.trusted) and are_disjoint(yields)

    spec trusted = receiver.trusted
    receiver.receive(packet, edit reception)
    if reception.verdict() is :trusted(frame) {
      one = Yield { first_index: frame.first_index, observations: frame.observations.list() }
      proof yield_is_new(
        yields,
        trusted,
        one,
        extent_of(dictionary, reception.repair() else packet),
      )
      yields.push(one)
    }
  }

  yields
}

spec fn Yield.end(self) -> Int { @first_index + @observations.size }

spec fn Yield.is_part_of(self, flight: [Shape]) -> Bool {
  0 <= @first_index and @end() <= flight.size and @observations == flight[@first_index..@end()]
}

spec fn are_disjoint(yields: [Yield]) -> Bool {
  every i, one in yields {
    every other in yields[..i] {
      max(one.first_index, other.first_index) >= min(one.end(), other.end())
    }
  }
}

spec fn is_yielded(yields: [Yield], index: Int) -> Bool {
  any one in yields { one.first_index <= index < one.end() }
}
