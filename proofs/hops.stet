// Why each hop in the table is right, and is where the encoder looks for it.

part of hops

spec fn is_table(layout: Layout, column_size: Int, table: [Hop]) -> Bool {
  opaque

  column_size == layout.bases.size * (layout.full_run + 1)
    and table.size == shape_count * column_size
    and has_rows(layout, column_size, table, column_size)
}

// Whether the first `count` rows are filled in.
spec fn has_rows(layout: Layout, column_size: Int, table: [Hop], count: Int) -> Bool {
  0 <= count <= column_size and table.size == shape_count * column_size and every row in 0..count {
    every column in 0..shape_count {
      layout.is_in_row(row, Shape.all[column], table[column * column_size + row])
    }
  }
}

spec fn Layout.is_in_row(self, row: Int, shape: Shape, hop: Hop) -> Bool {
  opaque

  if @full_run < 1 { return false }
  start = @bases.get(row / (@full_run + 1)) else return false
  @is_hop(start, row % (@full_run + 1), shape, hop)
}

// Whether the root and each of these edges that ends with a rare shape has a base.
spec fn are_bases(
  common: Shape,
  full_run: Int,
  extended: [Edge],
  bases: [Branch],
  base_of: [Base],
) -> Bool {
  full_run >= 1 and bases.first() == 0 and base_of.first() == 0 and every i, edge in extended {
    edge % shape_count == Int(common)
      or (base_of.get(i + 1) is some(base)
        and base % (full_run + 1) == 0
        and bases.get(base / (full_run + 1)) is some(branch)
        and branch == i + 1)
  }
}

// Whether this is where a run from `start` leads.
spec fn Layout.is_spot(self, start: Branch, run: Int, spot: Spot) -> Bool {
  base = @branch_at(spot.base) else return false
  words: [Word] = if spot.completed is some(word) { [word] } else { [] }
  spot.run <= run
    and (spot.completed is none) == (spot.run == run)
    and @after_run(start, run - spot.run) == Trail { words, end: base }
    and @after_run(base, spot.run) == Trail { words: [], end: spot.at }
}

proof fn bases_are_named(layout: Layout, extended: [Edge], base_of: [Base]) {
  require are_steps_of(layout.steps, extended), base_of.size == branch_count
  require are_bases(layout.common, layout.full_run, extended, layout.bases, base_of)

  claim layout.branch_at(0) == 0
  claim every edge, step in layout.steps {
    edge % shape_count == Int(layout.common) or layout.branch_at(base_of[step.next]) == step.next
  }
}

proof fn rows_of_base(layout: Layout, i: Int, run: Int) {
  require layout.full_run >= 1, 0 <= i < layout.bases.size, 0 <= run <= layout.full_run

  spec base = i * (layout.full_run + 1)
  claim 0 <= base and base + run < layout.bases.size * (layout.full_run + 1)
  claim layout.branch_at(base) == layout.bases[i]
  claim every shape: Shape {
    every hop: Hop {
      layout.is_in_row(base + run, shape, hop) == layout.is_hop(layout.bases[i], run, shape, hop)
    }
  }
}

proof fn spot_gives_hop(
  layout: Layout,
  start: Branch,
  run: Int,
  spot: Spot,
  shape: Shape,
  next: Base,
) {
  require layout.steps.size == edge_count,
    0 <= run <= layout.full_run,
    layout.is_spot(start, run, spot)
  require layout.after_run(start, layout.full_run).words.size == 1

  spec step = layout.steps[edge_from(spot.at, shape)]
  claim if shape == layout.common { layout.is_hop(start, run, shape, spot.stop()) }
  claim if shape != layout.common and layout.branch_at(next) == step.next {
    layout.is_hop(start, run, shape, spot.land(step, next))
  }

  runs_join(layout.steps, start, layout.common, run - spot.run, spot.run)
}

proof fn spot_moves_on(layout: Layout, start: Branch, run: Int, spot: Spot) {
  require layout.steps.size == edge_count,
    0 <= run < layout.full_run <= branch_count,
    layout.is_spot(start, run, spot)
  require layout.after_run(start, layout.full_run).words.size == 1, layout.branch_at(0) == 0

  claim layout.is_spot(start, run + 1, spot.after(layout.steps[edge_from(spot.at, layout.common)]))

  runs_join(layout.steps, start, layout.common, run - spot.run, spot.run)
  runs_join(layout.steps, start, layout.common, run + 1, layout.full_run - run - 1)
}

proof fn hop_is_in_table(
  layout: Layout,
  column_size: Int,
  table: [Hop],
  base: Int,
  start: Branch,
  run: Int,
  shape: Shape,
) {
  require is_table(layout, column_size, table),
    layout.branch_at(base) == start,
    0 <= run <= layout.full_run

  spec at = Int(shape) * column_size + run + base
  claim 0 <= at < table.size and layout.is_hop(start, run, shape, table[at])

  prove layout.is_in_row(
    base + run,
    Shape.all[Int(shape)],
    table[Int(shape) * column_size + (base + run)],
  )
}
