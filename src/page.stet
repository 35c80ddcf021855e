// A page is a tile as it's saved: a record for each cell, and then a checksum. The pages lie end to
// end in one file, and never change their size, so each can be rewritten in place.
import ./checksum
import ./layout { Layout, TileId }
import ./slope { Direction, Height }
import ./tile { Ground, Tile }

// A record is a signed 32-bit height, a direction's code and a 64-bit area, all little-endian.
const direction_offset = 4
const area_offset = 5
const record_size = 13

const directions_by_code: List<Direction?> =
  List.filled_by(256, code => Direction.all.first_where(way => way.code == code))

proof fn codes_read_back() {
  claim every way: Direction { directions_by_code[way.code] == way }
  claim every code: u8 {
    if directions_by_code[code] is some(way) { way.code == code }
  }
}

pub fn offset(layout: Layout, id: TileId) -> Size {
  layout.cells_before(id) * record_size + id * checksum.size
}

pub fn size(layout: Layout, id: TileId) -> Size {
  layout.extent_of(id).cell_count() * record_size + checksum.size
}

pub proof fn pages_dont_overlap(layout: Layout, earlier: TileId, later: TileId) {
  require earlier < layout.tile_count(), later < layout.tile_count()
  claim if earlier < later {
    offset(layout, earlier) + size(layout, earlier) <= offset(layout, later)
  }

  if earlier < later { layout.tiles_lie_in_order(earlier, later) }
}

fn label(id: TileId) -> Text { "tile {id}" }

// Whether `page` is this tile's page.
pub spec fn spells(page: [u8], id: TileId, tile: Tile) -> Bool {
  opaque

  page.size == tile.cells.size * record_size + checksum.size
    and checksum.is_sealed(label(id), page)
    and every slot, ground in tile.cells { has_record(page, slot * record_size, ground) }
}

spec fn has_record(records: [u8], at: Int, ground: Ground) -> Bool {
  0 <= at <= records.size - record_size
    and records.load_le32(at) == u32.wrap(ground.height)
    and records[at + direction_offset] == ground.direction.code
    and records.load_le64(at + area_offset) == ground.area
}

pub fn encode(id: TileId, tile: Tile) -> List<u8> {
  claim spells(result, id, tile)

  var records = List.filled(tile.cells.size * record_size, u8(0))
  for slot, ground in tile.cells {
    invariant every done in 0..slot { has_record(records, done * record_size, tile.cells[done]) }

    at = slot * record_size
    records.store_le32(at, u32.wrap(ground.height))
    records[at + direction_offset] = ground.direction.code
    records.store_le64(at + area_offset, u64(ground.area))
  }

  checksum.seal(label(id), records)
}

// Returns none if the page is damaged, or is another tile's.
pub fn decode(layout: Layout, id: TileId, page: [u8]) -> Tile? {
  // A page is only ever read as the tile that it was written for.
  claim if result is some(tile) {
    tile.extent == layout.extent_of(id) and spells(page, id, tile)
  }

  // And it does read back, if its totals are counts.
  claim every tile: Tile {
    if tile.extent == layout.extent_of(id)
        and spells(page, id, tile)
        and every ground in tile.cells { ground.area <= layout.cell_count() } {
      result == tile
    }
  }

  if page.size != size(layout, id) { return none }
  records = try checksum.unseal(label(id), page)
  var cells = List<Ground>()
  cells.reserve(records.size / record_size)
  proof codes_read_back()
  for slot in 0..records.size / record_size {
    invariant cells.size == slot
      and every done, ground in cells { has_record(page, done * record_size, ground) }

    record = records[slot * record_size..(slot + 1) * record_size]
    cells.push(Ground {
      height: try Height.of(i32.wrap(record.load_le32(0))),
      direction: try directions_by_code[record[direction_offset]],
      area: try Size.of(record.load_le64(area_offset)),
    })
  }

  Tile { extent: layout.extent_of(id), cells }
}
