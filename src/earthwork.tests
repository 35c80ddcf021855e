import ./layout { max_side }

fn point(column: Int, row: Int, height: Height) -> Point {
  Point { cell: Cell { column, row }, height }
}

test "a course keeps near its line, on an even grade" {
  expect course(point(3, 0, 100), point(0, 1, 0))
    == [point(3, 0, 100), point(2, 0, 75), point(1, 0, 50), point(1, 1, 25), point(0, 1, 0)]
}

type Near = Int where 0 <= it < 20

test "a course stays between its ends" (a: (Near, Near, Height), b: (Near, Near, Height)) {
  (from, to) = (point(a.0, a.1, a.2), point(b.0, b.1, b.2))
  if from.cell == to.cell { return }
  points = course(from, to)
  for each in points {
    expect min(a.0, b.0) <= each.cell.column <= max(a.0, b.0)
    expect min(a.1, b.1) <= each.cell.row <= max(a.1, b.1)
  }

  heights = points.map(each => each.height)
  expect heights.is_sorted() or heights.reversed().is_sorted()
  expect points.last() == to
}

test "the longest and steepest grade doesn't overflow" {
  steps = 2 * (max_side - 1)
  expect share(2_000_000_000, steps, steps) == 2_000_000_000
}
