// The rule for which way water leaves a cell.

// Millimeters above the datum. A thousand kilometers each way is more than any terrain needs, and
// lets slopes be compared exactly in 64 bits.
pub type Height = Int where -1_000_000_000 <= it <= 1_000_000_000

// The neighbors are in the order that settles ties, which is clockwise from north. `code` is what
// GIS programs call the direction, and is also how a page stores it.
pub table Direction | east_step: Int | south_step: Int | code: u8 {
  north             | 0              | -1              | 64
  northeast         | 1              | -1              | 128
  east              | 1              | 0               | 1
  southeast         | 1              | 1               | 2
  south             | 0              | 1               | 4
  southwest         | -1             | 1               | 8
  west              | -1             | 0               | 16
  northwest         | -1             | -1              | 32
  sink              | 0              | 0               | 0
}

// The heights of a cell's neighbors in the order of `Direction`, with none beyond the grid's edge.
pub type Neighbors = [Height?; 8]

// Returns twice the square of the downward slope, which orders slopes without a square root, or 0
// if the neighbor isn't lower.
fn steepness(height: Height, neighbor: Height?, is_diagonal: Bool) -> Int {
  other = neighbor else return 0
  if other >= height { return 0 }
  drop = height - other
  if is_diagonal { drop * drop } else { 2 * drop * drop }
}

pub fn downhill(height: Height, neighbors: Neighbors) -> Direction {
  // Water never runs uphill, along the level or off the grid.
  claim if result != :sink { is_lower(height, neighbors, result) }

  // It only stays where it has nowhere to go.
  claim (result == :sink) == every way: Direction { not is_lower(height, neighbors, way) }

  // No way is steeper than the one it takes, and that's steeper than any that comes before it.
  claim every way: Direction {
    if is_lower(height, neighbors, way) {
      not is_steeper(height, neighbors, way, result)
        and (Int(way) >= Int(result) or is_steeper(height, neighbors, result, way))
    }
  }

  var best = Direction.sink, steepest = 0
  for index, neighbor in neighbors {
    invariant steepest == steepness_toward(height, neighbors, best)
    invariant every way: Direction {
      if Int(way) < index {
        steepness_toward(height, neighbors, way) <= steepest
          and (steepest == 0
            or Int(way) >= Int(best)
            or steepness_toward(height, neighbors, way) < steepest)
      }
    }

    invariant best == :sink or Int(best) < index

    slope = steepness(height, neighbor, index % 2 == 1)
    if slope > steepest { (best, steepest) = (Direction.all[index], slope) }
  }

  proof steepness_orders_slopes(height, neighbors)
  best
}

// Returns the direction of `row[column]`. A row beyond the grid's edge is empty.
pub fn downhill_in_row(above: [Height], row: [Height], below: [Height], column: Size) -> Direction {
  downhill(row[column], [
    above.get(column),
    above.get(column + 1),
    row.get(column + 1),
    below.get(column + 1),
    below.get(column),
    below.get(column - 1),
    row.get(column - 1),
    above.get(column - 1),
  ])
}

spec fn steepness_toward(height: Height, neighbors: Neighbors, way: Direction) -> Int {
  if way == :sink { 0 } else { steepness(height, neighbors[Int(way)], Int(way) % 2 == 1) }
}

proof fn steepness_orders_slopes(height: Height, neighbors: Neighbors) {
  claim every way: Direction {
    is_lower(height, neighbors, way) == (steepness_toward(height, neighbors, way) > 0)
  }

  claim every a: Direction, b: Direction {
    if is_lower(height, neighbors, a) and is_lower(height, neighbors, b) {
      is_steeper(height, neighbors, a, b)
        == (steepness_toward(height, neighbors, a) > steepness_toward(height, neighbors, b))
    }
  }
}

spec fn drop_toward(height: Height, neighbors: Neighbors, way: Direction) -> Int {
  if way == :sink { 0 } else { height - (neighbors[Int(way)] else height) }
}

spec fn is_lower(height: Height, neighbors: Neighbors, way: Direction) -> Bool {
  drop_toward(height, neighbors, way) > 0
}

spec fn squared_distance(way: Direction) -> Int {
  way.east_step * way.east_step + way.south_step * way.south_step
}

// Compares drop over distance for two lower neighbors, with both sides squared and multiplied out.
spec fn is_steeper(height: Height, neighbors: Neighbors, a: Direction, b: Direction) -> Bool {
  drop_a = drop_toward(height, neighbors, a)
  drop_b = drop_toward(height, neighbors, b)
  drop_a * drop_a * squared_distance(b) > drop_b * drop_b * squared_distance(a)
}
