// Decodes a long stream on every core, by cutting it into shares.

part of decoder

// How many pairs of words a core decodes at a time.
const share_pairs = 1 << 13

// Its bytes include the next share's first, since a pair is read as four bytes.
data Share { words_before: Size, bytes: [u8] } where bytes.size <= 1 << 32

// Adds up the size of each share's phrases first, so that they can all be written in place.
fn decode_on_all_cores(dictionary: Dictionary, stream: [u8], share_size: u16) -> Decoded {
  require share_size > 0

  claim result.reading() == Reading {}.ended(dictionary, stream, 0)

  pairs = pairs_before_end(stream.size)
  shares = cut_shares(stream, share_size)
  bounds = measure_shares(dictionary, shares)
  total = bounds[shares.size]

  // A list of plates is all zeros, so it's made without touching its memory. The spare room is for
  // the ending.
  var observations = List.filled(total + 2 * Int(dictionary.stamps.longest), Shape.plate)
  observations.truncate(total)
  damage_by_share = decode_shares(dictionary, shares, bounds, edit observations)

  var damage = List<Damage>()
  for i, share_damage in damage_by_share {
    spec done = min(i * share_size, pairs)

    invariant reading(observations[..bounds[i]], damage)
      == Reading {}.after(dictionary, pairs_in(stream, 0, done), 0)

    spec so_far = reading(observations[..bounds[i]], damage)
    spec own = reading(observations[bounds[i]..bounds[i + 1]], share_damage)
    prove shares[i].is_cut_from(stream, share_size, i) and own == shares[i].reading(dictionary)
    proof share_carries_on(dictionary, stream, share_size, i, shares[i])
    prove observations[..bounds[i + 1]] == so_far.observations + own.observations
    prove every k, report in share_damage {
      report.position == own.reports[k].2 and report.position <= bounds[i + 1] - bounds[i]
    }

    add_damage(edit damage, share_damage, bounds[i])
  }

  prove shares.size * share_size >= pairs
  var decoded = Decoded { observations, damage }
  proof ends_after_pairs(Reading {}, dictionary, stream, pairs, 0)
  decoded.add_ending(dictionary, stream[pairs * pair_size..], 2 * pairs)
  decoded
}

// Shares out all the pairs but the last.
fn cut_shares(stream: [u8], share_size: u16) -> List<Share> {
  require share_size > 0

  claim result.size == pairs_before_end(stream.size).ceil_div(share_size)
  claim every i, share in result { share.is_cut_from(stream, share_size, i) }

  List.filled_by(pairs_before_end(stream.size).ceil_div(share_size), i => {
    first = i * share_size
    Share {
      words_before: 2 * first,
      bytes: stream[first * pair_size..].first_items(Int(share_size) * pair_size + 1),
    }
  })
}

// Returns where each share's phrases start, and then where the last one's end.
fn measure_shares(dictionary: Dictionary, shares: [Share]) -> List<Int> {
  claim are_bounds(dictionary, shares, result)

  var bounds: List<Int> = [0], total: Size = 0
  sizes = parallel.map(shares, share => phrases_size(dictionary, share))
  for i, size in sizes {
    invariant are_bounds(dictionary, shares[..i], bounds) and bounds[i] == total

    total = Size.of(total + size) else out_of_memory()
    bounds.push(total)
  }

  bounds
}

simd fn phrases_size(dictionary: Dictionary, share: Share) -> Size {
  claim never allocates
  claim result == phrases_of(dictionary, share.words()).size

  var size = 0
  for pair in 0..pairs_before_end(share.bytes.size) {
    invariant size == phrases_of(dictionary, pairs_in(share.bytes, 0, pair)).size
      and size <= pair << 17

    (first, second) = pair_at(share.bytes, pair)
    size += Int(dictionary.stamps.size_of(first)) + dictionary.stamps.size_of(second)
  }

  size
}

// Returns each share's damage, with positions from the start of that share's phrases.
fn decode_shares(
  dictionary: Dictionary,
  shares: [Share],
  bounds: [Int],
  edit observations: [Shape],
) -> List<List<Damage>> {
  proved require are_bounds(dictionary, shares, bounds), bounds[shares.size] == observations.size
  proved require is_blank(observations, 0, :plate)

  claim result.size == shares.size
  claim every i, share in shares {
    observations[bounds[i]..bounds[i + 1]] == share.reading(dictionary).observations
  }

  claim every i, share in shares { reports(result[i]) == share.reading(dictionary).reports }

  parallel.map_parts(edit observations, bounds, (i, edit out) => {
    invariant every j in 0..i {
      observations[bounds[j]..bounds[j + 1]] == shares[j].reading(dictionary).observations
    }

    decode_share(dictionary, shares[i], edit out)
  })
}

simd fn decode_share(dictionary: Dictionary, share: Share, edit out: [Shape]) -> List<Damage> {
  proved require out.size == phrases_of(dictionary, share.words()).size, is_blank(out, 0, :plate)

  claim out == share.reading(dictionary).observations
  claim reports(result) == share.reading(dictionary).reports

  if dictionary.stamps.common != :plate { out.fill(dictionary.stamps.common) }
  var damage = List<Damage>()
  (_done, _) =
    write_pairs_until_full(dictionary, share.bytes, 0, share.words_before, edit out, 0, edit damage)
  proof next_pair_fits(dictionary, share.bytes, _done, pairs_before_end(share.bytes.size))

  // It only stops early for lack of room, and `out` was measured for all of the share's phrases.
  prove _done == pairs_before_end(share.bytes.size)
  damage
}

// Appends the reports of a share whose phrases start at `start`.
fn add_damage(edit damage: List<Damage>, share_damage: [Damage], start: Size) {
  proved require every report in share_damage { start + report.position <= 1 << 56 }

  claim reports(damage) == reports(old damage) + moved(reports(share_damage), start)

  for report in share_damage {
    damage.push(Damage { ..report, position: start + report.position })
  }
}
