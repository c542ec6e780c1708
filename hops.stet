// The table that lets the encoder walk the tree a hop at a time. A hop passes a run of the
// commonest shape and the rare shape that ends it, so the work goes by the number of rare ones.
//
// Between hops the walk is at a base, which is the root or a branch that ends with a rare shape.

import ./packing { Word, word_count }
import ./shapes { Frequencies, Shape, shape_count }
import ./steps {
  Step, Trail, are_steps_of, full_run_makes_one_word, run_grows, run_of, runs_join, trail,
}
import ./tree { Branch, Edge, branch_count, edge_count, edge_from }

part proofs/hops

// A base is named by where its hops start in a column. The root's is 0.
pub type Base = u32

// A hop completes up to two words, and lands at `next`. `words` has one in each half, and says in
// its top two bits how many count. The table has to be small to stay in the processor's cache.
//
// A hop by the common shape stands for the run alone, with nothing after it. That completes at most
// one word, so its second says how much of the run is left over past `next`. If it completes none,
// its first is the closing word for the place where it stops.
pub data Hop { words: u32, next: Base }

fn Hop.new(first: Word, second: Word, count: Int, next: Base) -> Hop {
  require 0 <= count <= 2

  claim result.first() == first and result.second() == second and result.count() == count
  claim result.next == next

  Hop { words: u32(first) | (u32(second) << 16) | (u32(count) << 30), next }
}

pub fn Hop.first(self) -> Word { u16(@words & 0xfff) }
pub fn Hop.second(self) -> Word { u16((@words >> 16) & 0xfff) }
pub fn Hop.count(self) -> Int { Int(@words >> 30) }

pub spec fn Hop.completed(self) -> [Word] { [@first(), @second()][..min(@count(), 2)] }

pub type Hops {
  pub readonly common: Shape,

  // The size of the phrase that has only the common shape. A run this long completes exactly one
  // word from any base, since a run is likelier from the root than from anywhere else.
  pub readonly full_run: u16,

  // There's a column for each shape. In it, each base has a hop for each run from 0 to full_run.
  column_size: u32,
  table: List<Hop>,

  pub readonly layout: ProofOnly<Layout>,
}
  claim @layout.common == @common and @layout.full_run == @full_run and @layout.branch_at(0) == 0
  claim @full_run >= 1 and is_table(@layout, @column_size, @table)

// What a table was made from. `bases` has the branch of each base, in order.
pub spec data Layout { steps: List<Step>, common: Shape, full_run: Int, bases: List<Branch> }

// The branch that a base stands for, or none if there's no such base.
pub spec fn Layout.branch_at(self, base: Int) -> Branch? {
  opaque

  if @full_run < 1 or base < 0 or base % (@full_run + 1) != 0 { return none }
  @bases.get(base / (@full_run + 1))
}

pub spec fn Layout.after_run(self, start: Branch, run: Int) -> Trail {
  trail(@steps, start, run_of(@common, run))
}

// Whether a hop does what the plain walk would, for a run from `start` and then the shape.
pub spec fn Layout.is_hop(self, start: Branch, run: Int, shape: Shape, hop: Hop) -> Bool {
  next = @branch_at(hop.next) else return false
  landing = Trail { words: hop.completed(), end: next }
  if shape != @common {
    return hop.count() <= 2 and landing == @after_run(start, run).then(@steps, shape)
  }

  left = Int(hop.second())
  rest = @after_run(next, left)
  left <= run
    and landing == @after_run(start, run - left)
    and rest.words.size == 0
    and if hop.count() == 0 {
      left == run and run < @full_run and hop.first() == rest.end
    } else {
      left < run and hop.count() == 1
    }
}

internal fn Hops.new(frequencies: Frequencies, extended: [Edge], steps: [Step]) -> Hops {
  require extended.size == branch_count - 1, steps.size == edge_count
  proved require are_steps_of(steps, extended), tree.is_greedy(frequencies, extended)

  claim result.layout.steps == steps

  common = frequencies.commonest()
  full_run = full_run_of(common, proof_only(extended), steps)
  proof full_run_makes_one_word(frequencies, extended, steps, common, full_run)
  (bases, base_of) = find_bases(common, full_run, extended)
  layout: ProofOnly<Layout> = proof_only(Layout { steps, common, full_run, bases })
  proof bases_are_named(layout, extended, base_of)

  column_size = bases.size * (full_run + 1)
  var table = List.filled(shape_count * column_size, Hop { words: 0, next: 0 })
  for i, branch in bases {
    var spot = Spot { at: branch, base: u32(i * (full_run + 1)) }
    for run in 0..full_run + 1 {
      invariant run > full_run or layout.is_spot(branch, run, spot)

      row = i * (full_run + 1) + run
      proof rows_of_base(layout, i, run)
      for column, shape in Shape.all {
        invariant has_rows(layout, column_size, table, row)
        invariant every done in 0..column {
          layout.is_in_row(row, Shape.all[done], table[done * column_size + row])
        }

        step = steps[edge_from(spot.at, shape)]
        hop = if shape == common { spot.stop() } else { spot.land(step, base_of[step.next]) }
        proof spot_gives_hop(layout, branch, run, spot, shape, base_of[step.next])
        prove layout.is_in_row(row, shape, hop)
        table[column * column_size + row] = hop
      }

      proof if run < full_run { spot_moves_on(layout, branch, run, spot) }
      spot = spot.after(steps[edge_from(spot.at, common)])
    }
  }

  Hops { common, full_run: u16(full_run), column_size: u32(column_size), table, layout }
}

// Returns the branch of each base, and the base of each branch that is one.
fn find_bases(common: Shape, full_run: Int, extended: [Edge]) -> (List<Branch>, List<Base>) {
  require extended.size == branch_count - 1, 1 <= full_run <= branch_count

  claim 1 <= result.0.size <= branch_count and result.1.size == branch_count
  claim are_bases(common, full_run, extended, result.0, result.1)

  var bases: List<Branch> = [0], base_of: List<Base> = List.filled(branch_count, 0)
  for i, edge in extended {
    if edge % shape_count != Int(common) {
      base_of[i + 1] = u32(bases.size * (full_run + 1))
      bases.push(i + 1)
    }
  }

  (bases, base_of)
}

fn full_run_of(common: Shape, extended: ProofOnly<List<Edge>>, steps: [Step]) -> Int {
  require steps.size == edge_count

  proved require are_steps_of(steps, extended)

  claim 1 <= result <= branch_count
  claim trail(steps, 0, run_of(common, result - 1)).words.size == 0
  claim trail(steps, 0, run_of(common, result)).words.size == 1

  var at: Branch = 0
  for size in 1..branch_count {
    invariant at >= size - 1
    invariant trail(steps, 0, run_of(common, size - 1)).end == at

    at = steps[edge_from(at, common)].next
    if at == 0 { return size }
  }

  // Every step leads to a later branch, and there's none after this one.
  proof run_grows(steps, 0, common, branch_count - 1)
  branch_count
}

// A place on the way along a run. It's the branch that's `run` steps past `base`, and a word may
// have been completed before it.
data Spot { at: Branch, base: Base, run: Word = 0, completed: Word? = none }

fn Spot.after(self, step: Step) -> Spot {
  require @run + 1 < word_count

  if step.next == 0 {
    Spot { at: 0, base: 0, completed: step.word }
  } else {
    Spot { ..self, at: step.next, run: @run + 1 }
  }
}

fn Spot.stop(self) -> Hop {
  Hop.new(@completed else u16(@at), @run, Int(@completed is not none), @base)
}

fn Spot.land(self, step: Step, next: Base) -> Hop {
  count = Int(@completed is not none) + Int(step.next == 0)
  Hop.new(@completed else step.word, step.word, count, next)
}

internal inline fn Hops.at(self, base: Base, run: Int, shape: Shape) -> Hop {
  require -(1 << 20) <= run <= 1 << 20
  proved require @layout.branch_at(base) is not none, 0 <= run <= @full_run

  claim @layout.is_hop(@layout.branch_at(base) else 0, run, shape, result)

  proof hop_is_in_table(
    @layout,
    @column_size,
    @table,
    base,
    @layout.branch_at(base) else 0,
    run,
    shape,
  )
  @table[Int(shape) * @column_size + run + base]
}
