// Why hopping from one rare shape to the next writes the plain walk's words.

part of walking

// Whether this walk stands for `goal`, once its run of the common shape has got as far as `end`.
spec fn Walk.is_at(self, layout: Layout, slots: [u8], end: Int, goal: Trail) -> Bool {
  branch = layout.branch_at(@base) else return false
  here = Trail { words: slotted(slots, @count), end: branch }
  @run_start <= end and here.along(layout.steps, run_of(layout.common, end - @run_start)) == goal
}

// Whether the mask has a bit for each of the block's rare shapes from `from` on, and no others.
spec fn marks_rares(mask: u64, block: [Shape], common: Shape, from: Int) -> Bool {
  every k in 0..64 {
    has_bit(mask, k) == (from <= k < block.size and block[k] != common)
  }
}

spec fn Walk.is_at_next_rare(
  self,
  layout: Layout,
  slots: [u8],
  so_far: Trail,
  block: [Shape],
  rare: u64,
) -> Bool {
  next = min(masks.first_set_bit(rare), block.size)
  marks_rares(rare, block, layout.common, next)
    and @is_at(layout, slots, next, so_far.along(layout.steps, block[..next]))
}

proof fn reaches_next_rare(
  layout: Layout,
  walk: Walk,
  slots: [u8],
  so_far: Trail,
  block: [Shape],
  rare: u64,
  from: Int,
) {
  require 0 <= from <= min(block.size, 64), marks_rares(rare, block, layout.common, from)
  require walk.is_at(layout, slots, from, so_far.along(layout.steps, block[..from]))

  claim walk.is_at_next_rare(layout, slots, so_far, block, rare)

  next = min(masks.first_set_bit(rare), block.size)
  here = Trail { words: slotted(slots, walk.count), end: layout.branch_at(walk.base) else 0 }
  (run, more) = (run_of(layout.common, from - walk.run_start), run_of(layout.common, next - from))
  prove every k in from..next { not has_bit(rare, k) and block[k] == layout.common }
  steps.along_join(layout.steps, so_far, block[..from], more)
  steps.along_join(layout.steps, here, run, more)
}

proof fn hop_passes_rare(
  layout: Layout,
  walk: Walk,
  slots: [u8],
  so_far: Trail,
  block: [Shape],
  at: Int,
  hop: Hop,
) {
  require 0 <= at < block.size, block[at] != layout.common
  require walk.is_at(layout, slots, at, so_far.along(layout.steps, block[..at]))
  require layout.is_hop(layout.branch_at(walk.base) else 0, at - walk.run_start, block[at], hop)

  spec goal = so_far.along(layout.steps, block[..at + 1])
  claim goal.words == slotted(slots, walk.count) + hop.completed()
  claim layout.branch_at(hop.next) == goal.end
}

// A hop over `run` of the common shape leaves the walk standing for the same trail.
proof fn stop_keeps_trail(
  layout: Layout,
  walk: Walk,
  slots: [u8],
  end: Int,
  goal: Trail,
  run: Int,
  hop: Hop,
) {
  require walk.is_at(layout, slots, end, goal), 0 <= run <= end - walk.run_start
  require layout.is_hop(layout.branch_at(walk.base) else 0, run, layout.common, hop)

  spec landing = Trail {
    words: slotted(slots, walk.count) + hop.completed(),
    end: layout.branch_at(hop.next) else 0,
  }

  spec left = end - walk.run_start - run + hop.second()
  claim landing.along(layout.steps, run_of(layout.common, left)) == goal
  claim walk.count + hop.count() <= goal.words.size

  steps.runs_join(
    layout.steps,
    layout.branch_at(walk.base) else 0,
    layout.common,
    run - hop.second(),
    left,
  )
}
