// The decoder's inner loops, which write the phrases of a pair of words at a time.
//
// The first two cope with any words. They write by stamps where they can, which is quick, and
// otherwise by copying.

part of decoder

// Writes the phrases of the pairs from `from` on, for as long as they fit in out[start..], which
// has to hold only the common shape. Returns the next pair, and where its phrases would go.
inline fn write_pairs_until_full(
  dictionary: Dictionary,
  bytes: [u8],
  from: Size,
  words_before: Int,
  edit out: [Shape],
  start: Size,
  edit damage: List<Damage>,
) -> (Size, Size) {
  proved require start <= out.size,
    from <= pairs_before_end(bytes.size),
    0 <= words_before < 1 << 60
  proved require is_blank(out, start, dictionary.stamps.common)

  spec before = reading((old out)[..start], old damage)
  claim from <= result.0 <= pairs_before_end(bytes.size)
    and is_blank(out, result.1, dictionary.stamps.common)
  claim reading(out[..result.1], damage)
    == before.after(dictionary, pairs_in(bytes, from, result.0), words_before + 2 * from)
  claim result.0 == pairs_before_end(bytes.size)
    or result.1 + phrases_of(dictionary, pairs_in(bytes, result.0, result.0 + 1)).size > out.size

  pairs = pairs_before_end(bytes.size)
  var pair = from, at = start
  loop {
    invariant from <= pair <= pairs and is_blank(out, at, dictionary.stamps.common)
    invariant reading(out[..at], damage)
      == before.after(dictionary, pairs_in(bytes, from, pair), words_before + 2 * from)
    decreases pairs - pair

    spec so_far = reading(out[..at], damage)
    (next, written) =
      write_pairs_by_stamps(dictionary, bytes, pair, edit out[at..].first_items(window_size))
    prove out[..at + written]
      == so_far.observations + phrases_of(dictionary, pairs_in(bytes, pair, next))
    proof no_reports_if_assigned(
      so_far,
      dictionary,
      pairs_in(bytes, pair, next),
      words_before + 2 * pair,
    )
    proof pairs_join(before, dictionary, bytes, from, pair, next, words_before)
    (pair, at) = (next, at + written)
    prove is_blank(out, at, dictionary.stamps.common)
    if pair == pairs { break }
    proof pairs_join(before, dictionary, bytes, from, pair, pair + 1, words_before)
    prove pairs_in(bytes, pair, pair + 1) == [pair_at(bytes, pair).0, pair_at(bytes, pair).1]
    at = write_pair_by_copying(
      dictionary,
      pair_at(bytes, pair),
      words_before + 2 * pair,
      edit out,
      at,
      edit damage,
    ) else break
    pair += 1
  }

  (pair, at)
}

// Writes one pair's phrases, where there's room for any pair's. Returns where they end.
inline fn write_pair_with_room(
  dictionary: Dictionary,
  words: (Word, Word),
  word_index: Int,
  edit out: [Shape],
  at: Size,
  edit damage: List<Damage>,
) -> Size {
  proved require is_blank(out, at, dictionary.stamps.common), 0 <= word_index < 1 << 61
  proved require at + 2 * dictionary.stamps.longest <= out.size

  claim is_blank(out, result, dictionary.stamps.common)
  claim reading(out[..result], damage)
    == reading((old out)[..at], old damage).after(dictionary, [words.0, words.1], word_index)

  written = dictionary.stamps.write(words.0, words.1, edit out[at..].first_items(window_size), 0)
    else return write_pair_by_copying(dictionary, words, word_index, edit out, at, edit damage)
      else never
  at + written
}

// The quick way, which stops at a word that has no stamp, or near the end of the window. Returns
// the next pair, and where its phrases would go.
inline fn write_pairs_by_stamps(
  dictionary: Dictionary,
  bytes: [u8],
  from: Size,
  edit window: [Shape],
) -> (Size, u16) {
  proved require window.size <= window_size, from <= pairs_before_end(bytes.size)
  proved require is_blank(window, 0, dictionary.stamps.common)

  claim never allocates
  claim from <= result.0 <= pairs_before_end(bytes.size) and result.1 <= window.size
  claim is_stamped(dictionary, pairs_in(bytes, from, result.0), window, result.1)

  pairs = pairs_before_end(bytes.size)
  var at: u16 = 0
  for pair in from..pairs {
    invariant is_stamped(dictionary, pairs_in(bytes, from, pair), window, at)

    (first, second) = pair_at(bytes, pair)
    proof pair_is_spelled(dictionary, first, second)
    at = dictionary.stamps.write(first, second, edit window, at) else return (pair, at)
  }

  (pairs, at)
}

// The slow way, which copes with any word, and needs no spare room. Returns where the phrases end,
// or none if they don't fit.
fn write_pair_by_copying(
  dictionary: Dictionary,
  words: (Word, Word),
  word_index: Int,
  edit out: [Shape],
  start: Size,
  edit damage: List<Damage>,
) -> Size? {
  require start <= out.size, 0 <= word_index < 1 << 61

  spec before = reading((old out)[..start], old damage)
  claim if result is some(end) {
    start <= end <= out.size
      and out[end..] == (old out)[end..]
      and reading(out[..end], damage) == before.after(dictionary, [words.0, words.1], word_index)
  } else {
    out == old out
      and damage == old damage
      and start + phrases_of(dictionary, [words.0, words.1]).size > out.size
  }

  (first, second) = (dictionary.phrase(words.0), dictionary.phrase(words.1))
  middle = start + (first else []).size
  end = middle + (second else []).size
  if end > out.size { return none }

  if first is some(phrase) {
    out[start..middle].copy_from(phrase)
  } else {
    damage.push(unassigned(word_index, start))
  }

  if second is some(phrase) {
    out[middle..end].copy_from(phrase)
  } else {
    damage.push(unassigned(word_index + 1, middle))
  }

  end
}

fn unassigned(word_index: Int, position: Size) -> Damage {
  Damage { cause: :unassigned_word, word_index, position }
}
