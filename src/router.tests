import ./layout { Cell }

const three_tiles = Layout { columns: 6, rows: 1, tile_side: 2 }

fn parcel(column: Int, amount: Int, height: Height) -> Parcel {
  Parcel { cell: Cell { column, row: 0 }, amount, height }
}

fn Router.deliver(edit self, carry: fn(TileId, [Parcel]) -> List<Parcel>) {
  while @take_batch() is some((id, parcels)) { @send_all(carry(id, parcels)) }
}

test "a low tile is visited once, after the tiles that feed it" {
  var router = Router(three_tiles), visits = List<(TileId, List<Int>)>()
  router.send(parcel(2, 1, height: 3))
  router.send(parcel(4, 2, height: 7))
  router.send(parcel(0, 3, height: 5))
  router.send(parcel(1, 4, height: 9))
  router.deliver((id, parcels) => {
    visits.push((id, parcels.map(each => each.amount)))
    if id == 1 { [] } else { [parcel(3, 10 + id, height: 4)] }
  })

  expect visits == [(0, [3, 4]), (2, [2]), (1, [1, 10, 12])]
}

type Column = Int where 0 <= it < 6
type LowHeight = Int where 0 <= it < 4

test "every parcel reaches its own tile once" (sent: List<(Column, LowHeight)>) {
  var router = Router(three_tiles), received = List<Int>()
  for number, (column, height) in sent { router.send(parcel(column, number, height)) }
  router.deliver((id, parcels) => {
    expect parcels.all(each => each.cell.column / 2 == id)
    received.extend(parcels.map(each => each.amount))
    []
  })

  expect received.sorted() == List.filled_by(sent.size, number => number)
}
