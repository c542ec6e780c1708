type Spot = Int where 0 <= it <= 24
type Count = Int where 0 <= it <= 4

test "it agrees with a flag for each index" (frames: List<(Spot, Count)>) {
  var coverage = Coverage.new(), arrived = List<Bool>()
  for (start, count) in frames {
    end = start + count
    is_old = every index in start..end { arrived.get(index) == true }
    expect coverage.has_all(start, end) == is_old
    is_new = every index in start..end { arrived.get(index) != true }
    expect coverage.add(start, end) == is_new
    if is_new {
      arrived.grow_to(end, false)
      arrived[start..end].fill(true)
    }

    var gaps = List<Gap>()
    for index, has_arrived in arrived {
      if has_arrived { continue }
      if index == 0 or arrived[index - 1] { gaps.push(Gap { first: index, last: index }) }
      gaps[gaps.size - 1].last = index
    }

    expect coverage.reach == arrived.size and coverage.gaps() == gaps
    expect coverage.has_gaps() == arrived.has(false)
    expect coverage.vacant.size <= gaps.size + 1
  }
}

test "an empty frame moves the reach, and never splits a gap" {
  var coverage = Coverage.new()
  expect coverage.add(5, 5) and coverage.add(9, 9) and coverage.add(2, 2)
  expect coverage.gaps() == [Gap { first: 0, last: 8 }]
  expect coverage.add(7, 12) and coverage.add(8, 8)
  expect coverage.gaps() == [Gap { first: 0, last: 6 }]
}

test "thousands of gaps are forgotten as they're filled" {
  var coverage = Coverage.new()
  for i in reverse 0..3000 { expect coverage.add(20 * i + 10, 20 * i + 20) }
  expect coverage.gaps() == List.filled_by(3000, i => Gap { first: 20 * i, last: 20 * i + 9 })

  for i in 0..3000 {
    start = i * 7 % 3000 * 20
    expect not coverage.add(start, start + 11) and coverage.add(start, start + 10)
  }

  expect not coverage.has_gaps() and coverage.vacant.size == 1
}
