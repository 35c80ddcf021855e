// A slow, plain terrain, written from SPEC.md and NOTES.md. It calls nothing of the engine's.
import random

// `heights` are in millimeters, row by row.
pub data Model { columns: Int, rows: Int, heights: List<Int> }

// Steps east and south, and the GIS code, clockwise from north.
const compass: List<(Int, Int, Int)> = [
  (0, -1, 64),
  (1, -1, 128),
  (1, 0, 1),
  (1, 1, 2),
  (0, 1, 4),
  (-1, 1, 8),
  (-1, 0, 16),
  (-1, -1, 32),
]

// Rough ground on a slope to the southeast. With few `levels` it has many ties, and with a large
// `tilt` it has long courses.
pub fn rough(columns: Int, rows: Int, levels: Int, tilt: Int, seed: u64) -> Model {
  var rng = random.new(seed)
  heights =
    List.filled_by(columns * rows, at => rng.below(levels) - tilt * (at % columns + at / columns))
  Model { columns, rows, heights }
}

// Three rows, with `floor` along the middle one from the western edge, and `wall` everywhere else.
pub fn trench(floor: [Int], wall: Int) -> Model {
  side = List.filled(floor.size + 1, wall)
  Model { columns: side.size, rows: 3, heights: side + floor + [wall] + side }
}

// Returns the cell that `at` drains into and the direction's code, or none for a sink.
fn Model.receiver(self, at: Int) -> (Int, Int)? {
  var best: (Int, Int)? = none, steepest = 0.0
  for (east, south, code) in compass {
    (column, row) = (at % @columns + east, at / @columns + south)
    if not (0 <= column < @columns and 0 <= row < @rows) { continue }
    other = row * @columns + column
    slope = F64(@heights[at] - @heights[other]) / F64(east * east + south * south).sqrt()
    if slope > steepest { (best, steepest) = ((other, code), slope) }
  }

  best
}

pub fn Model.codes(self) -> List<Int> {
  List.filled_by(@heights.size, at => if @receiver(at) is some((_, code)) { code } else { 0 })
}

// Follows a drop of rain from every cell to its sink.
pub fn Model.areas(self) -> List<Int> {
  receivers = List.filled_by(@heights.size, at => @receiver(at))
  var areas = List.filled(@heights.size, 0)
  for start in 0..@heights.size {
    var at = start
    loop {
      areas[at] += 1
      (next, _) = receivers[at] else break
      at = next
    }
  }

  areas
}

// Follows a drop of rain from every cell, and counts those that come to any of the `culverts`.
pub fn Model.land_through(self, culverts: [Int]) -> Int {
  List.filled_by(@heights.size, at => at).count(start => {
    var at = start
    while not culverts.has(at) {
      (next, _) = @receiver(at) else return false
      at = next
    }

    true
  })
}

fn Model.neighbors(self, at: Int) -> List<Int> {
  compass.filter_map(((east, south, _)) => {
    (column, row) = (at % @columns + east, at / @columns + south)
    if 0 <= column < @columns and 0 <= row < @rows { row * @columns + column } else { none }
  })
}

pub fn Model.is_on_edge(self, at: Int) -> Bool { @neighbors(at).size < 8 }

// Whether some route from `start` gets to a lower cell or the edge, with no point above `limit`.
fn Model.has_way_out(self, start: Int, limit: Int) -> Bool {
  var seen = Set.of([start]), ends: List<Int> = [start]
  while ends.pop() is some(at) {
    if @heights[at] > limit { continue }
    if @heights[at] < @heights[start] or @is_on_edge(at) { return true }
    for next in @neighbors(at).filter(other => not seen.has(other)) {
      seen.add(next)
      ends.push(next)
    }
  }

  false
}

// Tries each height as the high point, from the lowest. Only a sink away from the edge has a depth.
pub fn Model.depth(self, at: Int) -> Int? {
  if @receiver(at) is not none or @is_on_edge(at) { return none }
  high_point = Set.of(@heights).keys().sorted().first_where(limit => @has_way_out(at, limit))
    else panic("no route reaches the edge")
  high_point - @heights[at]
}

pub fn Model.is_pond(self, at: Int, max_depth: Int) -> Bool {
  @depth(at) is some(depth) and depth > max_depth
}

// Raises any cell that needs a lower neighbor by a millimeter, until none does. No other cell can
// come down to meet it, so every one of those millimeters is needed.
pub fn Model.filled(self, max_depth: Int) -> Model {
  movable = List
    .filled_by(@heights.size, at => at)
    .filter(at => not @is_on_edge(at) and not @is_pond(at, max_depth))
  var after = self
  while movable.first_where(at => after.receiver(at) is none) is some(sink) {
    after.heights[sink] += 1
  }

  after
}
