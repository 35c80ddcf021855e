// Finds how deep every sink is, by letting water rise over the whole terrain at once.
//
// The cells that are under water make up pools, which run together as it rises. A sink's way out
// opens when its pool first meets the edge or lower ground, so that level is its route's high
// point.
import ./grid { Grid }
import ./layout { Cell }
import ./slope { Direction, Height }

// In millimeters. A sink at the lowest height can have a rim at the highest.
pub type Depth = Int where 0 <= it <= 2_000_000_000

// A cell that's on the edge or has a lower neighbor gets 0.
pub fn measure(heights: Grid<Height>) -> Grid<Depth> {
  extent = heights.extent
  var order = List.filled_by(extent.cell_count(), slot => Size(slot))
  order.sort_by_int(slot => heights.values[slot])
  var pools = Pools(heights)
  for slot in order {
    (cell, level) = (extent.cell_at(slot), heights.values[slot])
    for way in Direction.all {
      neighbor = cell.step(way)
      if extent.has(neighbor) and heights.at(neighbor) <= level {
        pools.join(slot, extent.slot_of(neighbor), level)
      }
    }
  }

  Grid { extent, values: pools.into_depths() }
}

// A union-find over the cells' slots. Each pool's root is one of its lowest cells, but for the pool
// that has the edge, whose root is `outside`.
//
// `ties` has each root that gave way to another at the same height, along with that other. Neither
// is a way out for the other, so both have the depth that the second gets later.
type Pools {
  heights: read Grid<Height>,
  parents: List<Size>,
  depths: List<Depth>,
  ties: List<(Size, Size)>,
}

// The slot of the northwest corner, which stands for the whole edge.
const outside = 0

fn Pools.new(heights: Grid<Height>) -> Pools {
  extent = heights.extent
  parents = List.filled_by(
    extent.cell_count(),
    slot => if extent.has_on_edge(extent.cell_at(slot)) { Size(outside) } else { Size(slot) },
  )

  Pools { heights, parents, depths: List.filled(extent.cell_count(), Depth(0)), ties: [] }
}

// Halves the path that it follows, so that later searches are short.
fn Pools.root(edit self, slot: Size) -> Size {
  var at = slot
  while @parents[at] != at {
    @parents[at] = @parents[@parents[at]]
    at = @parents[at]
  }

  at
}

// The edge is a way out for every sink, as if it were lower than any.
fn Pools.floor(self, root: Size) -> Int {
  if root == outside { Int.min_value() } else { @heights.values[root] }
}

// Runs two cells' pools together, now that the water has reached `level`.
fn Pools.join(edit self, a: Size, b: Size, level: Height) {
  (first, second) = (@root(a), @root(b))
  if first == second { return }

  (higher, lower) = if @floor(first) < @floor(second) { (second, first) } else { (first, second) }
  @parents[higher] = lower
  if @floor(higher) == @floor(lower) {
    @ties.push((higher, lower))
  } else {
    @depths[higher] = level - @heights.values[higher]
  }
}

fn Pools.into_depths(take self) -> List<Depth> {
  var depths = take @depths
  for (slot, other) in reverse @ties { depths[slot] = depths[other] }
  depths
}
