// Keeps track of which of a flight's observations have arrived.

import sorted { SortedMap }

// Some observations in a row that haven't arrived. It includes both `first` and `last`.
pub data Gap { first: Int, last: Int }

// This is past the reach of any frame.
const horizon = 1 << 57

pub type Coverage {
  // The furthest that any frame has reached.
  pub readonly reach: Int,

  // The indexes that haven't arrived, as a map from the end of each range to its start. The last
  // range runs on to the horizon, so a frame only ever splits a range, and none has to be merged.
  // A List would take quadratic time when frames are both lost and out of order.
  vacant: SortedMap<Int, Int>,
}

pub fn Coverage.new() -> Coverage {
  var vacant = SortedMap<Int, Int>.new()
  _ = vacant.put(horizon, 0)
  Coverage { reach: 0, vacant }
}

// Records a frame that has the indexes from `start` up to `end`. If one of them has already
// arrived, it returns false and changes nothing.
pub fn Coverage.add(edit self, start: Int, end: Int) -> Bool {
  require 0 <= start <= end < horizon

  if start < end {
    (from, to) = @vacancy_after(start)
    if start < from or to < end { return false }

    _ = if end < to { @vacant.put(to, end) } else { @vacant.remove(to) }
    if from < start { _ = @vacant.put(start, from) }
  }

  @reach = max(@reach, end)
  true
}

// The start and the end of the first vacant range that ends after `index`.
fn Coverage.vacancy_after(self, index: Int) -> (Int, Int) {
  require index < horizon

  var later = @vacant.iter().greater_than(index)
  range = later.next() else never
  (range.value, range.key)
}

// What's missing before the furthest reach, in order.
pub fn Coverage.gaps(self) -> List<Gap> {
  var gaps = List<Gap>()
  for range in @vacant.iter() {
    if range.value < @reach {
      gaps.push(Gap { first: range.value, last: min(range.key, @reach) - 1 })
    }
  }

  gaps
}

pub fn Coverage.has_gaps(self) -> Bool { @vacancy_after(0).0 < @reach }
