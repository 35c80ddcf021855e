// A slow, plain terrain, written from SPEC.md and NOTES.md. It calls nothing of the engine's.
import random

// `heights` are in millimeters, row by row.
pub data Model { columns: Int, rows: Int, heights: List<Int> }

// Steps east and south, and the GIS code, clockwise from north.
const compass: List<(Int, Int, Int)> = [
  (0, -1, 64),
  (1, -1, 128),
  (1, 0, 1),
  (1, 1, 2),
  (0, 1, 4),
  (-1, 1, 8),
  (-1, 0, 16),
  (-1, -1, 32),
]

// Rough ground on a slope to the southeast. With few `levels` it has many ties, and with a large
// `tilt` it has long courses.
pub fn rough(columns: Int, rows: Int, levels: Int, tilt: Int, seed: u64) -> Model {
  var rng = random.new(seed)
  heights =
    List.filled_by(columns * rows, at => rng.below(levels) - tilt * (at % columns + at / columns))
  Model { columns, rows, heights }
}

// Returns the cell that `at` drains into and the direction's code, or none for a sink.
fn Model.receiver(self, at: Int) -> (Int, Int)? {
  var best: (Int, Int)? = none, steepest = 0.0
  for (east, south, code) in compass {
    (column, row) = (at % @columns + east, at / @columns + south)
    if not (0 <= column < @columns and 0 <= row < @rows) { continue }
    other = row * @columns + column
    slope = F64(@heights[at] - @heights[other]) / F64(east * east + south * south).sqrt()
    if slope > steepest { (best, steepest) = ((other, code), slope) }
  }

  best
}

pub fn Model.codes(self) -> List<Int> {
  List.filled_by(@heights.size, at => if @receiver(at) is some((_, code)) { code } else { 0 })
}

// Follows a drop of rain from every cell to its sink.
pub fn Model.areas(self) -> List<Int> {
  receivers = List.filled_by(@heights.size, at => @receiver(at))
  var areas = List.filled(@heights.size, 0)
  for start in 0..@heights.size {
    var at = start
    loop {
      areas[at] += 1
      (next, _) = receivers[at] else break
      at = next
    }
  }

  areas
}
