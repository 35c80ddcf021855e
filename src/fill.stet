// Works out a fill, which raises the ground as little as lets every cell drain to a pond or the
// edge. fill_rules.stet says exactly what that means.
part proofs/filling

import ./depths { Depth }
import ./failures { Refused }
import ./fill_rules { drains, is_fill, is_lower_neighbor, is_outlet }
import ./grid { Grid }
import ./layout { Cell }
import ./rules { is_near }
import ./slope { Direction, Height }

// Returns the heights after a fill. Sinks that are deeper than `max_depth` are ponds.
//
// It works uphill from the ponds and the edge, always from the lowest shore. So each cell is first
// reached from what will be its lowest neighbor, and has to end up at least a millimeter above
// that.
pub fn surface(heights: Grid<Height>, max_depth: Depth) -> Grid<Height> {
  claim if succeeds { is_fill(heights, result, max_depth) }

  // It's refused only if no surface within the limit would do.
  claim if fails {
    every other: Grid<Height> { not drains(heights, other, max_depth) }
  }

  var filler = Filler(heights, max_depth)
  spec var reached = -1_000_000_000
  while filler.shores.pop(is_lower) is some(shore) {
    invariant filler.is_sound(heights, max_depth, reached) and filler.has_every_shore(none)

    spec reached = shore.level
    for index, way in Direction.all {
      invariant filler.is_sound(heights, max_depth, reached) and filler.has_every_shore(shore)
      invariant filler.has_settled(shore.cell) and filler.levels.at(shore.cell) == reached
      invariant every other: Cell {
        if is_near(shore.cell, other) and Int(rules.way_to(shore.cell, other)) < index {
          not filler.has_unsettled(other)
        }
      }

      cell = shore.cell.step(way)
      if not heights.extent.has(cell) or filler.is_settled.at(cell) { continue }
      prove every other: Grid<Height> {
        if drains(heights, other, max_depth) { other.at(cell) > reached }
      } by {
        filler.is_under_any_surface(heights, max_depth, reached, shore, other, cell)
      }

      level = Height.of(max(filler.levels.at(cell), shore.level + 1))
        else fail Refused { reason: "the fill would raise {cell} past the limit on heights" }
      spec before = filler
      filler.settle(cell, level)
      proof filler.stays_sound(before, heights, max_depth, shore, cell)
    }
  }

  proof filler.ends_as_the_fill(heights, max_depth, reached)
  filler.levels
}

// A cell whose level is settled, but whose neighbors' may not be.
data Shore { level: Height, cell: Cell }

fn is_lower(a: Shore, b: Shore) -> Bool { a.level < b.level }

type Filler { levels: Grid<Height>, is_settled: Grid<Bool>, shores: Heap<Shore> }

// Settles the ponds and the edge. Any cell with a depth above 0 is a sink.
fn Filler.new(heights: Grid<Height>, max_depth: Depth) -> Filler {
  claim result.is_sound(heights, max_depth, -1_000_000_000) and result.has_every_shore(none)

  extent = heights.extent
  measured = depths.measure(heights)
  is_settled = Grid { extent, values: List.filled(extent.cell_count(), false) }
  var filler = Filler { levels: heights, is_settled, shores: Heap() }
  for slot, depth in measured.values {
    invariant filler.has_queue(-1_000_000_000) and filler.has_every_shore(none)
    invariant every cell: Cell {
      if extent.has(cell) {
        filler.levels.at(cell) == heights.at(cell)
          and filler.is_settled.at(cell)
            == (extent.slot_of(cell) < slot and is_outlet(heights, cell, max_depth))
      }
    }

    cell = extent.cell_at(slot)
    if depth > max_depth or extent.has_on_edge(cell) { filler.settle(cell, heights.at(cell)) }
  }

  filler
}

fn Filler.settle(edit self, cell: Cell, level: Height) {
  proved require @has_unsettled(cell) and @is_settled.extent == @levels.extent
  claim @differs_at(old self, cell) and @levels.at(cell) == level

  @levels.at(cell) = level
  @is_settled.at(cell) = true
  @shores.push(Shore { level, cell }, is_lower)
}
