// The terms and lemmas in the proof of `fill.surface`.
part of fill

spec fn Filler.has_settled(self, cell: Cell) -> Bool {
  @is_settled.extent.has(cell) and @is_settled.at(cell)
}

spec fn Filler.has_unsettled(self, cell: Cell) -> Bool {
  @is_settled.extent.has(cell) and not @is_settled.at(cell)
}

// What holds once every shore that's lower than `reached` has been taken from the queue.
spec fn Filler.is_sound(self, heights: Grid<Height>, max_depth: Depth, reached: Int) -> Bool {
  @levels.extent == heights.extent and @has_queue(reached) and every cell: Cell {
    if heights.extent.has(cell) { @is_sound_at(heights, max_depth, reached, cell) }
  }
}

spec fn Filler.is_sound_at(
  self,
  heights: Grid<Height>,
  max_depth: Depth,
  reached: Int,
  cell: Cell,
) -> Bool {
  if not (heights.extent.has(cell) and @levels.extent.has(cell)) { return false }
  (level, ground) = (@levels.at(cell), heights.at(cell))
  if is_outlet(heights, cell, max_depth) { return @has_settled(cell) and level == ground }
  if not @has_settled(cell) { return level == ground }
  (any other: Cell {
    @has_settled(other) and is_lower_neighbor(@levels, cell, other)
  }) and (level == ground or (ground < level <= reached + 1 and @is_just_high_enough(cell)))
}

spec fn Filler.is_just_high_enough(self, cell: Cell) -> Bool {
  every other: Cell {
    if @has_settled(other) and is_lower_neighbor(@levels, cell, other) {
      @levels.at(cell) == @levels.at(other) + 1
    }
  }
}

spec fn Filler.has_queue(self, reached: Int) -> Bool {
  @is_settled.extent == @levels.extent
    and is_heap(@shores.items(), is_lower)
    and every shore in @shores.items() {
      @has_settled(shore.cell) and shore.level == @levels.at(shore.cell) and shore.level >= reached
    }
}

// Whether each settled cell that has an unsettled neighbor is in the queue, or was just `taken`.
spec fn Filler.has_every_shore(self, taken: Shore?) -> Bool {
  @is_settled.extent == @levels.extent and every cell: Cell, other: Cell {
    if @has_settled(cell) and @has_unsettled(other) and is_near(cell, other) {
      taken?.cell == cell or any shore in @shores.items() { shore.cell == cell }
    }
  }
}

// Whether it's `before`, with one more cell settled and queued.
spec fn Filler.differs_at(self, before: Filler, cell: Cell) -> Bool {
  extent = before.levels.extent
  extent.has(cell)
    and before.is_settled.extent == extent
    and @levels.extent == extent
    and @is_settled.extent == extent
    and @has_settled(cell)
    and (every other: Cell {
      if extent.has(other) and other != cell {
        @levels.at(other) == before.levels.at(other)
          and @is_settled.at(other) == before.is_settled.at(other)
      }
    })
    and is_permutation(
      @shores.items(),
      before.shores.items() + [Shore { level: @levels.at(cell), cell }],
    )
    and (is_heap(@shores.items(), is_lower) or not is_heap(before.shores.items(), is_lower))
}

proof fn Filler.stays_sound(
  self,
  before: Filler,
  heights: Grid<Height>,
  max_depth: Depth,
  shore: Shore,
  cell: Cell,
) {
  require before.is_sound(heights, max_depth, shore.level), before.has_every_shore(shore)
  require before.has_settled(shore.cell), before.levels.at(shore.cell) == shore.level
  require before.has_unsettled(cell), is_near(shore.cell, cell), @differs_at(before, cell)
  require @levels.at(cell) == max(before.levels.at(cell), shore.level + 1)
  claim @is_sound(heights, max_depth, shore.level) and @has_every_shore(shore)

  prove @has_queue(shore.level)
  prove @has_settled(shore.cell) and is_lower_neighbor(@levels, cell, shore.cell)

  prove @is_sound_at(heights, max_depth, shore.level, cell)
  prove every other: Cell {
    if heights.extent.has(other) and other != cell {
      @is_sound_at(heights, max_depth, shore.level, other)
    }
  } by {
    prove before.is_sound_at(heights, max_depth, shore.level, other)
  }
}

// Any surface that drains has a way down from each cell, which is at least as high as the fill's.
proof fn Filler.is_under_any_surface(
  self,
  heights: Grid<Height>,
  max_depth: Depth,
  reached: Int,
  taken: Shore?,
  surface: Grid<Height>,
  cell: Cell,
) {
  require @is_sound(heights, max_depth, reached), @has_every_shore(taken)
  require if taken is some(shore) {
    @has_settled(shore.cell) and @levels.at(shore.cell) == reached
  }

  require drains(heights, surface, max_depth), heights.extent.has(cell)
  decreases surface.at(cell) + 1_000_000_000
  claim surface.at(cell) >= if @has_settled(cell) { @levels.at(cell) } else { reached + 1 }

  prove @is_sound_at(heights, max_depth, reached, cell)
  prove every lower: Cell {
    if is_lower_neighbor(surface, cell, lower) {
      surface.at(lower) >= if @has_settled(lower) { @levels.at(lower) } else { reached + 1 }
    }
  } by {
    @is_under_any_surface(heights, max_depth, reached, taken, surface, lower)
  }
}

proof fn Filler.settles_every_cell(
  self,
  heights: Grid<Height>,
  max_depth: Depth,
  reached: Int,
  cell: Cell,
) {
  require @is_sound(heights, max_depth, reached), @has_every_shore(none), @shores.items().is_empty()
  require heights.extent.has(cell)
  decreases cell.row
  claim @has_settled(cell)

  if not heights.extent.has_on_edge(cell) {
    @settles_every_cell(heights, max_depth, reached, Cell { ..cell, row: cell.row - 1 })
  }
}

proof fn Filler.ends_as_the_fill(self, heights: Grid<Height>, max_depth: Depth, reached: Int) {
  require @is_sound(heights, max_depth, reached), @has_every_shore(none), @shores.items().is_empty()
  claim is_fill(heights, @levels, max_depth)

  prove every cell: Cell {
    if heights.extent.has(cell) { @has_settled(cell) }
  } by {
    @settles_every_cell(heights, max_depth, reached, cell)
  }

  prove every surface: Grid<Height>, cell: Cell {
    if drains(heights, surface, max_depth) and heights.extent.has(cell) {
      @levels.at(cell) <= surface.at(cell)
    }
  } by {
    @is_under_any_surface(heights, max_depth, reached, none, surface, cell)
  }
}
