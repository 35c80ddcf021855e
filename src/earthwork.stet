// The shape of a ditch or a bank: one cell wide, straight, and on an even grade.
import ./layout { Cell }
import ./slope { Height }

pub data Point { cell: Cell, height: Height }

pub type Kind = ditch | bank

// A ditch only digs and a bank only fills, so each leaves alone the ground that's past its grade.
pub fn Kind.shape(self, ground: Height, grade: Height) -> Height {
  match self {
    :ditch => min(ground, grade)
    :bank => max(ground, grade)
  }
}

// Returns the cells from one point to the other, each with its height on the grade.
pub fn course(from: Point, to: Point) -> List<Point> {
  require from.cell != to.cell
  claim result.first() == from and result.last() == to

  // Each cell shares a side with the next, since water would slip between two that met at a corner.
  claim every i in 1..result.size { distance(result[i - 1].cell, result[i].cell) == 1 }

  (columns, rows) = ((to.cell.column - from.cell.column).abs(), (to.cell.row - from.cell.row).abs())
  var points: List<Point> = [from], across = 0, down = 0
  while across + down < columns + rows {
    invariant 0 <= across <= columns and 0 <= down <= rows
    invariant points.first() == from
      and points.last()?.cell == cell_toward(from.cell, to.cell, across, down)

    // Step over whichever side of this cell the straight line crosses first.
    if down == rows or (across < columns and (2 * across + 1) * rows <= (2 * down + 1) * columns) {
      across += 1
    } else {
      down += 1
    }

    climb = share((to.height - from.height).abs(), across + down, columns + rows)
    points.push(Point {
      cell: cell_toward(from.cell, to.cell, across, down),
      height: toward(from.height, to.height, climb),
    })
  }

  points
}

fn cell_toward(from: Cell, to: Cell, across: Int, down: Int) -> Cell {
  Cell { column: toward(from.column, to.column, across), row: toward(from.row, to.row, down) }
}

fn toward(from: Int, to: Int, amount: Int) -> Int {
  if to < from { from - amount } else { from + amount }
}

// Returns `step` parts in `steps` of the whole, rounded to the nearest.
fn share(whole: Size, step: Size, steps: Size) -> Int {
  claim if step == steps { result == whole }

  (2 * whole * step + steps) / (2 * steps)
}

spec fn distance(a: Cell, b: Cell) -> Int { (a.column - b.column).abs() + (a.row - b.row).abs() }
