// Keeps track of which of a flight's observations have arrived.

import sorted { SortedMap }
import ./framing { Index, index_limit }

// Some observations in a row that haven't arrived. It includes both `first` and `last`.
pub data Gap { first: Int, last: Int }

// This is past the reach of any frame.
pub const horizon = 1 << 57

pub type Coverage {
  // The furthest that any frame has reached.
  pub readonly reach: Int,

  // The indexes that haven't arrived, as a map from the end of each range to its start. The last
  // range runs on to the horizon, so a frame only ever splits a range, and none has to be merged.
  // A List would take quadratic time when frames are both lost and out of order.
  vacant: SortedMap<Int, Int>,
}
  claim @vacant.is_valid() and 0 <= @reach < horizon
  claim @vacant.get(horizon) is some(start) and start <= @reach
  claim every range in @vacant.entries() {
    0 <= range.value < range.key and (range.key < index_limit or range.key == horizon)
  }

  // The ranges never touch, so there's one for each gap, and at most one more.
  claim every range in @vacant.entries() {
    every later in @vacant.entries() { later.key <= range.key or range.key < later.value }
  }

pub spec fn Coverage.lacks(self, index: Int) -> Bool {
  any range in @vacant.entries() { range.value <= index < range.key }
}

pub fn Coverage.new() -> Coverage {
  claim result.reach == 0 and every index in 0..horizon { result.lacks(index) }

  var vacant = SortedMap<Int, Int>.new()
  _ = vacant.put(horizon, 0)
  Coverage { reach: 0, vacant }
}

// Records a frame that has the indexes from `start` up to `end`. If one of them has already
// arrived, it returns false and changes nothing.
pub fn Coverage.add(edit self, start: Index, end: Int) -> Bool {
  require start <= end < horizon

  claim never panics
  claim result == every index in start..end { (old self).lacks(index) }
  claim if result { @reach == max(old @reach, end) } else { identical(self, old self) }
  claim if result {
    every index in 0..horizon {
      @lacks(index) == ((old self).lacks(index) and not (start <= index < end))
    }
  }

  if start < end {
    (from, to) = @vacancy_after(start)
    if start < from or to < end { return false }

    // Each range ends at a different index, so the map never reaches its limit of 2^48 entries.
    proof pigeonhole_in_range(
      @vacant.entries(),
      range => min(range.key, index_limit),
      0,
      index_limit + 1,
    )
    _ = if end < to { @vacant.put(to, end) } else { @vacant.remove(to) }
    if from < start { _ = @vacant.put(start, from) }
  }

  @reach = max(@reach, end)
  true
}

// Whether every index from `start` up to `end` has arrived.
pub fn Coverage.has_all(self, start: Index, end: Int) -> Bool {
  claim result == every index in start..end { not @lacks(index) }

  (from, _) = @vacancy_after(start)
  first_vacant = max(from, start)
  prove @lacks(first_vacant)
  end <= first_vacant
}

// The start and the end of the first vacant range that ends after `index`.
fn Coverage.vacancy_after(self, index: Int) -> (Int, Int) {
  require index < horizon

  claim index < result.1 and @vacant.get(result.1) == result.0
  claim every range in @vacant.entries() { range.key <= index or result.1 <= range.key }

  var later = @vacant.iter().greater_than(index)
  range = later.next() else never
  (range.value, range.key)
}

// What's missing before the furthest reach, in order.
pub fn Coverage.gaps(self) -> List<Gap> {
  claim are_apart(result, @reach)
  claim every index in 0..@reach { is_in_gap(result, index) == @lacks(index) }

  var gaps = List<Gap>()
  spec all = @vacant.entries()
  for range in @vacant.iter() {
    spec done = all.size - _rest.entries().size

    invariant 0 <= done <= all.size and _rest.entries() == all[done..]
    invariant every index in 0..@reach {
      is_in_gap(gaps, index) == any i in 0..done { all[i].value <= index < all[i].key }
    }

    if range.value < @reach {
      gaps.push(Gap { first: range.value, last: min(range.key, @reach) - 1 })
    }
  }

  gaps
}

pub fn Coverage.has_gaps(self) -> Bool {
  claim result == any index in 0..@reach { @lacks(index) }

  (first, _) = @vacancy_after(0)
  prove @lacks(first)
  first < @reach
}

// Whether the gaps are in order before `reach`, and none is empty or touches the next.
pub spec fn are_apart(gaps: [Gap], reach: Int) -> Bool {
  (every gap in gaps { 0 <= gap.first <= gap.last < reach })
    and every i in 1..gaps.size { gaps[i - 1].last + 1 < gaps[i].first }
}

pub spec fn is_in_gap(gaps: [Gap], index: Int) -> Bool {
  any gap in gaps { gap.first <= index <= gap.last }
}
