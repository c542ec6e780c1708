// Why a flight's frames carry it to the ground, in whatever order they arrive.

part of proved

proof fn frame_reads_back(
  dictionary: Dictionary,
  is_last: Bool,
  first: Int,
  observations: [Shape],
) {
  require 0 <= first < index_limit, fits(dictionary, 1024, observations)

  spec frame = frame_of(dictionary, is_last, first, observations)
  claim is_sound(dictionary, frame) and reading_of(dictionary, frame).observations == observations
  claim extent_of(dictionary, frame)
    == Extent { is_last, start: first, end: first + observations.size }

  words = encoder.words_for(dictionary, observations)
  framing.sealed_reads_back(framing.seed_of(dictionary), is_last, first, packing.packed(words))
  encoder.words_spell_observations(dictionary, observations)
  readings.no_reports_if_assigned(Reading {}, dictionary, words[..words.size - 1], 0)
}

// Whether a sender is right to be in this state once it has been given flight[..done].
spec fn has_cut(
  state: Cutting,
  dictionary: Dictionary,
  size: Int,
  flight: [Shape],
  done: Int,
) -> Bool {
  0 <= state.first <= done <= flight.size
    and state.waiting == flight[state.first..done]
    and fits(dictionary, size, state.waiting)
    and carry(dictionary, size, state.frames, flight, state.first, false)
}

proof fn cut_carries_on(
  state: Cutting,
  dictionary: Dictionary,
  size: Int,
  flight: [Shape],
  done: Int,
  is_last: Bool,
) {
  require 13 <= size <= 1024,
    flight.size < index_limit,
    has_cut(state, dictionary, size, flight, done)

  claim carry(dictionary, size, state.cut(dictionary, is_last).frames, flight, done, is_last)

  frame_reads_back(dictionary, is_last, state.first, state.waiting)
  extent = Extent { is_last, start: state.first, end: done }
  prove extents_of(dictionary, state.cut(dictionary, is_last).frames)
    == extents_of(dictionary, state.frames) + [extent]
}

proof fn push_cuts_on(
  state: Cutting,
  dictionary: Dictionary,
  size: Int,
  flight: [Shape],
  done: Int,
  end: Int,
) {
  require 13 <= size <= 1024,
    done <= end <= flight.size < index_limit,
    has_cut(state, dictionary, size, flight, done)
  decreases end - done

  claim has_cut(state.along(dictionary, size, flight[done..end]), dictionary, size, flight, end)

  if done < end {
    push_cuts_on(state, dictionary, size, flight, done, end - 1)
    before = state.along(dictionary, size, flight[done..end - 1])
    cut_carries_on(before, dictionary, size, flight, end - 1, false)
  }
}

proof fn cuttings_join(
  start: Cutting,
  dictionary: Dictionary,
  size: Int,
  front: [Shape],
  back: [Shape],
) {
  claim start.along(dictionary, size, front + back)
    == start.along(dictionary, size, front).along(dictionary, size, back)

  if back.size > 0 {
    cuttings_join(start, dictionary, size, front, back[..back.size - 1])
  }
}

spec fn are_yields_of(yields: [Yield], trusted: [Extent]) -> Bool {
  yields.size == trusted.size and every i, one in yields {
    one.first_index == trusted[i].start and one.end() == trusted[i].end
  }
}

// Whether the trusted frames are just those that have arrived.
spec fn have_arrived(trusted: [Extent], extents: [Extent], arrivals: [Size]) -> Bool {
  (every number in arrivals { number < extents.size and trusted.has(extents[number]) })
    and every frame in trusted {
      any number in arrivals { extents.get(number) == frame }
    }
}

// If a receiver has trusted only a flight's own frames, it refuses another only for being one of
// them.
proof fn only_repeats_are_refused(trusted: [Extent], extents: [Extent], number: Size, length: Int) {
  require number < extents.size, tile(extents, length, true)
  require every frame in trusted { extents.has(frame) }

  claim if judging.is_refused(trusted, extents[number]) {
    trusted.has(extents[number]) and judging.could_be_repeat(trusted, extents[number])
  }
}

proof fn yield_is_new(yields: [Yield], trusted: [Extent], one: Yield, extent: Extent) {
  require are_yields_of(yields, trusted),
    are_disjoint(yields),
    not judging.is_refused(trusted, extent)
  require one.first_index == extent.start, one.end() == extent.end

  claim are_disjoint(yields + [one])

  prove every i, other in yields {
    max(one.first_index, other.first_index) >= min(one.end(), other.end())
  } by {
    index = max(one.first_index, other.first_index)
    prove if index < trusted[i].end { judging.brings(trusted, index) }
  }
}

// Whether a trusted frame reaches as far as this one, and ends the flight there if this one does.
spec fn is_reached(trusted: [Extent], frame: Extent) -> Bool {
  any other in trusted {
    if frame.is_last { other.is_last and other.end == frame.end } else { frame.end <= other.end }
  }
}

// Up to three flips leave a frame doubtful, or judged as the one that was sent.
proof fn few_flips_move_no_frame(dictionary: Dictionary, frame: [u8], bits: [Size]) {
  require blind_spots.are_all_known(), is_sound(dictionary, frame)
  require bits.size == 0 or are_few(bits, frame)

  claim if sound_extent(dictionary, flipped(frame, bits)) is some(extent) {
    extent == extent_of(dictionary, frame)
  }

  if bits.size >= 2 {
    repair.more_flips_are_not_repaired(dictionary, frame, bits)
  } else if bits.size == 1 {
    if not is_three_from_sound(dictionary, flipped(frame, bits)) {
      repair.one_flip_is_repaired(dictionary, frame, bits[0])
    }
  }
}
