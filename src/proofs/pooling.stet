// The terms and lemmas in the proof of `depths.measure`.
part of depths

spec fn Pools.cell(self, slot: Int) -> Cell { @heights.extent.cell_at(slot) }

// What holds once the water has reached `level`.
spec fn Pools.is_sound(self, level: Int) -> Bool {
  @is_forest()
    and @has_measured()
    and every slot in 0..@roots.size { @is_linked_to_root(slot, level) }
}

// Parents lead down to the root that `roots` lists, and never round a loop.
spec fn Pools.is_forest(self) -> Bool {
  @parents.size == @heights.values.size
    and @roots.size == @parents.size
    and (every slot, root in @roots {
      root < @roots.size and @roots[root] == root and floor(@heights, root) <= floor(@heights, slot)
    })
    and every slot, parent in @parents {
      parent < @parents.size
        and @roots[parent] == @roots[slot]
        and if parent == slot { @roots[slot] == slot } else { comes_first(@heights, parent, slot) }
    }
}

spec fn comes_first(heights: Grid<Height>, a: Size, b: Size) -> Bool {
  floor(heights, a) < floor(heights, b) or (floor(heights, a) == floor(heights, b) and a < b)
}

spec fn Pools.is_linked_to_root(self, slot: Int, level: Int) -> Bool {
  @roots[slot] == slot or are_linked(@heights, @cell(slot), @cell(@roots[slot]), level)
}

// A cell that's no longer a root has its depth, or waits for that of one which outlasted it.
spec fn Pools.has_measured(self) -> Bool {
  @depths.size == @roots.size
    and (every slot, depth in @depths {
      if @roots[slot] == slot {
        depth == 0
      } else {
        has_depth(@heights, @cell(slot), depth) or any tie in @ties { tie.0 == slot }
      }
    })
    and every at, tie in @ties {
      tie.0 < @roots.size
        and tie.1 < @roots.size
        and @roots[tie.0] != tie.0
        and are_as_deep(@heights, @cell(tie.0), @cell(tie.1))
        and every earlier in 0..=at { @ties[earlier].0 != tie.1 }
    }
}

spec fn are_as_deep(heights: Grid<Height>, a: Cell, b: Cell) -> Bool {
  every depth: Depth {
    if has_depth(heights, b, depth) { has_depth(heights, a, depth) }
  }
}

// Whether a cell shares a pool with each neighbor that's no higher.
spec fn Pools.is_submerged(self, slot: Int) -> Bool {
  every other: Cell {
    if is_near(@cell(slot), other) and is_under(@heights, other, @heights.values[slot]) {
      @roots[@heights.extent.slot_of(other)] == @roots[slot]
    }
  }
}

spec fn Pools.is_submerged_below(self, level: Int) -> Bool {
  every slot, height in @heights.values {
    if height < level { @is_submerged(slot) }
  }
}

spec fn Pools.has_grown_from(self, before: Pools) -> Bool {
  @heights == before.heights and @roots.size == before.roots.size and every a in 0..@roots.size {
    every b in 0..@roots.size {
      if before.roots[a] == before.roots[b] { @roots[a] == @roots[b] }
    }
  }
}

proof fn Pools.water_rises(self, from: Int, to: Int) {
  require @is_sound(from), from <= to
  claim @is_sound(to)

  prove every slot in 0..@roots.size { @is_linked_to_root(slot, to) } by {
    if @roots[slot] != slot {
      routes.link_stays(@heights, @cell(slot), @cell(@roots[slot]), from, @heights, to)
    }
  }
}

proof fn Pools.roots_are_linked(self, a: Size, b: Size, level: Int) {
  require @is_sound(level), a < @roots.size, b < @roots.size
  require are_linked(@heights, @cell(a), @cell(b), level)

  spec first = @cell(@roots[a])
  spec second = @cell(@roots[b])
  claim are_linked(@heights, first, second, level) and are_linked(@heights, second, first, level)

  if @roots[b] != b {
    routes.links_join_up(@heights, @cell(a), @cell(b), second, level)
  }

  routes.links_go_both_ways(@heights, @cell(a), second, level)
}

// A route that's under water stays in one pool, where nothing is lower than the root.
proof fn Pools.root_has_no_way_out(self, root: Size, limit: Int) {
  require @is_forest(), @is_submerged_below(limit + 1), root < @roots.size, @roots[root] == root
  require not @heights.extent.has_on_edge(@cell(root))
  claim not has_way_out(@heights, @cell(root), limit)

  prove every end: Cell {
    if are_linked(@heights, @cell(root), end, limit) {
      not routes.is_exit(@heights, @cell(root), end)
    }
  } by {
    routes.link_keeps(@heights, @cell(root), end, limit, cell => @root_at(cell))
  }
}

spec fn Pools.root_at(self, cell: Cell) -> Int {
  if not @heights.extent.has(cell) { return -1 }
  @roots.get(@heights.extent.slot_of(cell)) else -1
}

// What's known of a root when its pool meets one whose floor is no higher.
proof fn Pools.root_spills(self, higher: Size, lower: Size, level: Height) {
  require @is_forest(), @is_submerged_below(level), higher < @roots.size, lower < @roots.size
  require @roots[higher] == higher, @roots[lower] == lower
  require are_linked(@heights, @cell(higher), @cell(lower), level)
  claim if floor(@heights, lower) < floor(@heights, higher) {
    has_depth(@heights, @cell(higher), level - @heights.values[higher])
  }

  claim if floor(@heights, lower) == floor(@heights, higher) {
    are_as_deep(@heights, @cell(higher), @cell(lower))
  }

  (from, to) = (@cell(higher), @cell(lower))
  if @heights.extent.has_on_edge(from) {
    routes.edge_has_no_depth(@heights, from)
    if @heights.extent.has_on_edge(to) { routes.edge_has_no_depth(@heights, to) }
  } else {
    prove every limit: Int {
      if limit < level { not has_way_out(@heights, from, limit) }
    } by {
      @root_has_no_way_out(higher, limit)
    }

    prove every limit: Int {
      if limit >= level { are_linked(@heights, from, to, limit) }
    } by {
      routes.link_stays(@heights, from, to, level, @heights, limit)
    }

    if floor(@heights, lower) == floor(@heights, higher) {
      prove every limit: Int {
        has_way_out(@heights, from, limit) == has_way_out(@heights, to, limit)
      } by {
        // Below the level neither has a way out, and from there up each can take the other's.
        if limit < level {
          @root_has_no_way_out(lower, limit)
        } else {
          routes.links_go_both_ways(@heights, from, to, limit)
          routes.way_out_is_shared(@heights, from, to, limit)
          routes.way_out_is_shared(@heights, to, from, limit)
        }
      }
    }
  }
}

proof fn Pools.last_root_is_on_edge(self, level: Int, root: Size) {
  require @is_sound(level), root < @roots.size, @roots[root] == root
  require every slot in 0..@roots.size { @is_submerged(slot) }
  claim has_depth(@heights, @cell(root), 0)

  if not @heights.extent.has_on_edge(@cell(root)) {
    routes.every_cell_has_a_way_out(@heights, @cell(root))
    @root_has_no_way_out(root, 1_000_000_000)
  }
}
