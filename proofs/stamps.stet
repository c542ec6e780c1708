// Why each stamp, written over the common shape, gives its word's phrase.

part of stamps

// What a core leaves at position `i`, if it's written after `lead` of the common shape.
spec fn drawn(common: Shape, cores: [Shape], lead: Int, core: Int, i: Int) -> Shape {
  if lead <= i < lead + core_size { cores.get(core + i - lead) else common } else { common }
}

// Whether a core leaves these shapes, and only the common one after them.
spec fn core_draws(shapes: [Shape], common: Shape, cores: [Shape], lead: Int, core: Int) -> Bool {
  opaque

  0 <= lead <= shapes.size and every i in 0..shapes.size + core_size {
    drawn(common, cores, lead, core, i) == (shapes.get(i) else common)
  }
}

spec fn Stamp.draws(self, phrase: [Shape], common: Shape, cores: [Shape]) -> Bool {
  phrase.size == @size
    and phrase.last() == @last
    and core_draws(phrase[..phrase.size - 1], common, cores, @lead, @core)
}

spec fn Stamp.stands_for(self, phrase: [Shape]?, common: Shape, cores: [Shape]) -> Bool {
  @size == never_fits or (phrase is some(shapes) and @draws(shapes, common, cores))
}

// Whether a branch is the root, or one of the first `done` edges.
spec fn Source.has_reached(self, done: Int, branch: Int) -> Bool {
  branch == 0 or (@extended.get(branch - 1) is some(edge) and edge < done)
}

// Whether a core belongs to a branch that has been reached, so that it won't be written again.
spec fn Source.is_settled(self, done: Int, core: Int) -> Bool {
  core % core_size == 0 and @has_reached(done, core / core_size)
}

spec fn Source.has_stem(
  self,
  done: Int,
  common: Shape,
  cores: [Shape],
  branch: Int,
  stem: Stem,
) -> Bool {
  shapes = stem_of(@extended, branch)
  stem.size == shapes.size
    and if stem.core is some(core) {
      @is_settled(done, core) and core_draws(shapes, common, cores, stem.lead, core)
    } else {
      true
    }
}

// Whether the stems and stamps are right, as far as the first `done` edges go.
spec fn Source.is_drawn(
  self,
  done: Int,
  common: Shape,
  cores: [Shape],
  stems: [Stem],
  of_word: [Stamp],
) -> Bool {
  opaque

  cores.size == cores_size
    and stems.size == branch_count
    and of_word.size == word_count
    and (every branch, stem in stems {
      not @has_reached(done, branch) or @has_stem(done, common, cores, branch, stem)
    })
    and every word, stamp in of_word {
      @is_settled(done, stamp.core) and stamp.stands_for(@phrases.get(word), common, cores)
    }
}

// The same for the words' sizes.
spec fn Source.is_measured(self, done: Int, sizes: [u16], longest: Int) -> Bool {
  sizes.size == word_count
    and (every word, size in sizes { size <= longest and (word < @phrases.size or size == 0) })
    and every edge, step in @steps {
      edge >= done or step.next != 0 or sizes[step.word] == (@phrases.get(step.word) else []).size
    }
}

// What `add_core` does.
spec fn is_core_added(
  before: [Shape],
  cores: [Shape],
  parent: Stem,
  shape: Shape,
  branch: Int,
  added: Core?,
) -> Bool {
  core = added else return cores == before
  from = parent.core else return false
  at = parent.size - parent.lead
  core == branch * core_size
    and at < core_size
    and cores.size == before.size == cores_size
    and every i in 0..cores_size {
      cores[i]
        == if i == core + at {
          shape
        } else if core <= i < core + core_size {
          before[from + i - core]
        } else {
          before[i]
        }
    }
}

proof fn nothing_is_drawn(
  source: Source,
  common: Shape,
  cores: [Shape],
  stems: [Stem],
  of_word: [Stamp],
) {
  require cores.size == cores_size, every shape in cores { shape == common }
  require stems.size == branch_count, stems[0].size == 0, stems[0].core == 0
  require of_word.size == word_count, every stamp in of_word { stamp == no_stamp }

  claim source.is_drawn(0, common, cores, stems, of_word)
}

proof fn branch_is_drawn(
  source: Source,
  edge: Edge,
  common: Shape,
  before: [Shape],
  cores: [Shape],
  stems: [Stem],
  of_word: [Stamp],
  longer: Stem,
) {
  require source.is_sound(), source.steps[edge].next != 0, stems.size == branch_count
  require source.is_drawn(edge, common, before, stems, of_word)

  spec next = source.steps[edge].next
  spec stem = stems[edge / shape_count]

  require is_longer(stem, longer, shape_of(edge), next, common, before, cores)

  claim next > edge / shape_count
  claim source.is_drawn(edge + 1, common, cores, stems.with_item_at(next, longer), of_word)

  shapes = stem_of(source.extended, edge / shape_count)
  prove source.has_reached(edge, edge / shape_count) and not source.has_reached(edge, next)

  prove stem_of(source.extended, next) == shapes + [shape_of(edge)]
  longer_is_drawn(shapes, stem, longer, shape_of(edge), next, common, before, cores)
  prove agree_outside(before, cores, next)
  prove every branch, other in stems {
    not source.has_reached(edge, branch) or source.has_stem(edge + 1, common, cores, branch, other)
  } by {
    if other.core is some(core) {
      core_is_kept(stem_of(source.extended, branch), common, before, cores, other.lead, core, next)
    }
  }

  prove every word, stamp in of_word {
    stamp.stands_for(source.phrases.get(word), common, cores)
  } by {
    if source.phrases.get(word) is some(phrase) and phrase.size > 0 {
      core_is_kept(phrase[..phrase.size - 1], common, before, cores, stamp.lead, stamp.core, next)
    }
  }
}

// How `Stamps.new` makes the stem of branch `next` from its parent's.
spec fn is_longer(
  stem: Stem,
  longer: Stem,
  shape: Shape,
  next: Int,
  common: Shape,
  before: [Shape],
  cores: [Shape],
) -> Bool {
  longer.size == stem.size + 1
    and if shape == common {
      cores == before
        and longer.core == stem.core
        and longer.lead == stem.lead + Int(stem.lead == stem.size)
    } else {
      longer.lead == stem.lead and is_core_added(before, cores, stem, shape, next, longer.core)
    }
}

proof fn longer_is_drawn(
  shapes: [Shape],
  stem: Stem,
  longer: Stem,
  shape: Shape,
  next: Int,
  common: Shape,
  before: [Shape],
  cores: [Shape],
) {
  require stem.size == shapes.size, is_longer(stem, longer, shape, next, common, before, cores)
  require if stem.core is some(core) { core_draws(shapes, common, before, stem.lead, core) }

  claim if longer.core is some(core) {
    core_draws(shapes + [shape], common, cores, longer.lead, core)
  }
}

spec fn agree_outside(before: [Shape], cores: [Shape], branch: Int) -> Bool {
  cores.size == before.size
    and every i in 0..cores.size { i / core_size == branch or cores[i] == before[i] }
}

proof fn core_is_kept(
  shapes: [Shape],
  common: Shape,
  before: [Shape],
  cores: [Shape],
  lead: Int,
  core: Core,
  branch: Int,
) {
  require agree_outside(before, cores, branch)

  claim if core % core_size == 0
      and core / core_size != branch
      and core_draws(shapes, common, before, lead, core) {
    core_draws(shapes, common, cores, lead, core)
  }
}
