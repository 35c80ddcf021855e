// Finds how deep every sink is, by letting water rise over the whole terrain at once.
//
// The cells that are under water make up pools, which run together as it rises. A sink's way out
// opens when its pool first meets the edge or lower ground, so that level is its route's high
// point.
part proofs/pooling

import ./grid { Grid }
import ./layout { Cell }
import ./routes { are_linked, has_depth, has_way_out, is_under }
import ./rules { is_near }
import ./slope { Direction, Height }

// In millimeters. A sink at the lowest height can have a rim at the highest.
pub type Depth = Int where 0 <= it <= 2_000_000_000

// A cell that's on the edge or has a lower neighbor gets 0.
pub fn measure(heights: Grid<Height>) -> Grid<Depth> {
  claim result.extent == heights.extent
  claim every cell: Cell {
    if heights.extent.has(cell) { has_depth(heights, cell, result.at(cell)) }
  }

  var order = List.filled_by(heights.values.size, slot => Size(slot))
  spec unsorted = order
  order.sort_by_int(slot => heights.values[slot])
  prove every slot in 0..heights.values.size { order.has(slot) } by { prove unsorted[slot] == slot }

  var pools = Pools(heights)
  spec var level = -1_000_000_000
  for at, slot in order {
    // The water only rises, and has covered every cell so far.
    invariant pools.heights == heights and pools.is_sound(level)
    invariant every later in at..order.size { level <= heights.values[order[later]] }
    invariant every done in 0..at { pools.is_submerged(order[done]) }

    proof pools.water_rises(level, heights.values[slot])
    spec level = heights.values[slot]
    prove every other in 0..heights.values.size {
      if heights.values[other] < level { pools.is_submerged(other) }
    }

    pools.submerge(slot)
  }

  prove every slot in 0..heights.values.size { pools.is_submerged(slot) }
  prove every slot in 0..heights.values.size {
    if pools.roots[slot] == slot { has_depth(heights, pools.cell(slot), pools.depths[slot]) }
  } by {
    pools.last_root_is_on_edge(level, slot)
  }

  Grid { extent: heights.extent, values: pools.into_depths() }
}

// A union-find over the cells' slots, in which a pool's root is the cell with the lowest `floor`.
//
// `ties` has each root that gave way to another with the same floor, along with that other. Neither
// is a way out for the other, so both have the depth that the second gets later.
type Pools {
  heights: read Grid<Height>,
  parents: List<Size>,
  depths: List<Depth>,
  ties: List<(Size, Size)>,
  roots: ProofOnly<List<Size>>,
}

fn Pools.new(heights: Grid<Height>) -> Pools {
  claim result.heights == heights and every level: Int { result.is_sound(level) }

  parents = List.filled_by(heights.values.size, slot => Size(slot))
  depths = List.filled(heights.values.size, Depth(0))
  Pools { heights, roots: proof_only(parents), parents, depths, ties: [] }
}

// The edge is a way out for every sink, as if it were lower than any.
fn floor(heights: Grid<Height>, slot: Size) -> Int {
  is_on_edge = heights.extent.has_on_edge(heights.extent.cell_at(slot))
  if is_on_edge { Int.min_value() } else { heights.values[slot] }
}

// Lets the water cover a cell, once it has covered all that are lower.
fn Pools.submerge(edit self, slot: Size) {
  proved require slot < @heights.values.size
  proved require @is_sound(@heights.values[slot]) and @is_submerged_below(@heights.values[slot])
  claim @has_grown_from(old self) and @is_sound(@heights.values[slot]) and @is_submerged(slot)

  extent = @heights.extent
  (cell, level) = (extent.cell_at(slot), @heights.values[slot])
  for index, way in Direction.all {
    invariant @has_grown_from(old self) and @is_sound(level)
    invariant every other: Cell {
      if is_near(cell, other)
          and Int(rules.way_to(cell, other)) < index
          and is_under(@heights, other, level) {
        @roots[extent.slot_of(other)] == @roots[slot]
      }
    }

    neighbor = cell.step(way)
    if extent.has(neighbor) and @heights.at(neighbor) <= level {
      proof routes.neighbors_are_linked(@heights, cell, neighbor, level)
      @join(slot, extent.slot_of(neighbor), level)
    }
  }
}

// Halves the path that it follows, so that later searches are short.
fn Pools.root(edit self, slot: Size) -> Size {
  proved require @is_forest() and slot < @parents.size
  claim @is_forest() and result == @roots[slot]
  claim identical(self, Pools { ..old self, parents: @parents })

  var at = slot
  while @parents[at] != at {
    @parents[at] = @parents[@parents[at]]
    at = @parents[at]
  }

  at
}

// Runs two cells' pools together, now that the water has reached `level`.
fn Pools.join(edit self, a: Size, b: Size, level: Height) {
  proved require @is_sound(level) and @is_submerged_below(level)
  proved require a < @parents.size and b < @parents.size
  proved require are_linked(@heights, @cell(a), @cell(b), level)
  claim @has_grown_from(old self) and @is_sound(level) and @roots[a] == @roots[b]

  (first, second) = (@root(a), @root(b))
  if first == second { return }

  proof @roots_are_linked(a, b, level)
  is_first_lower = (floor(@heights, first), first) < (floor(@heights, second), second)
  (lower, higher) = if is_first_lower { (first, second) } else { (second, first) }
  proof @root_spills(higher, lower, level)
  spec before = self
  @parents[higher] = lower
  @roots = proof_only(@roots.map(root => if root == higher { lower } else { root }))
  if floor(@heights, higher) == floor(@heights, lower) {
    @ties.push((higher, lower))
  } else {
    @depths[higher] = level - @heights.values[higher]
  }

  prove every slot in 0..@roots.size { @is_linked_to_root(slot, level) } by {
    if before.roots[slot] == higher and slot != higher {
      routes.links_join_up(@heights, @cell(slot), @cell(higher), @cell(lower), level)
    }
  }
}

fn Pools.into_depths(take self) -> List<Depth> {
  proved require @is_forest() and @has_measured()
  proved require every slot in 0..@roots.size {
    if @roots[slot] == slot { has_depth(@heights, @cell(slot), @depths[slot]) }
  }

  claim result.size == @heights.values.size
  claim every slot, depth in result { has_depth(@heights, @cell(slot), depth) }

  for at, (slot, other) in reverse @ties {
    invariant every each, depth in @depths {
      has_depth(@heights, @cell(each), depth) or any waiting in 0..at { @ties[waiting].0 == each }
    }

    @depths[slot] = @depths[other]
  }

  @depths
}
