// What a record's writes do to one byte of the file.
part of replay

proof fn leaves_the_rest(record: Record, file: [u8], writes: [Write], byte: Int) {
  require 0 <= byte < file.size, is_part_of(record, writes)
  claim is_rewritten(record, byte) or written(file, writes)[byte] == file[byte]
}

proof fn in_one_page(grid: Layout, id: TileId, byte: Int) {
  require is_in_page(grid, id, byte)
  claim byte >= page_file.stamp_size
  claim every other: TileId {
    if is_in_page(grid, other, byte) { other == id }
  } by {
    page.pages_dont_overlap(grid, id, other)
    page.pages_dont_overlap(grid, other, id)
  }
}

// Two of a record's writes that meet are the same write.
proof fn writes_agree(record: Record, a: Write, b: Write, byte: Int) {
  require record.has_write(a.at, a.data),
    record.has_write(b.at, b.data),
    a.covers(byte),
    b.covers(byte)
  claim a.at == b.at and a.data == b.data

  grid = record.catalog.layout
  prove every id: TileId, other: TileId {
    if is_in_page(grid, id, byte) and is_in_page(grid, other, byte) { id == other }
  } by {
    in_one_page(grid, id, byte)
  }
}

proof fn holds_its_write(record: Record, file: [u8], writes: [Write], write: Write, byte: Int) {
  require 0 <= byte < file.size, is_part_of(record, writes), write.covers(byte)
  require any other in writes { other.at == write.at and other.data == write.data }
  claim written(file, writes)[byte] == write.data[byte - write.at]

  last = writes[writes.size - 1]
  if last.covers(byte) {
    writes_agree(record, write, last, byte)
  } else {
    holds_its_write(record, file, writes[..writes.size - 1], write, byte)
  }
}

proof fn page_byte(
  record: Record,
  before: [u8],
  crashed: [u8],
  writes: [Write],
  id: TileId,
  byte: Int,
) {
  spec grid = record.catalog.layout

  require is_crash_of(record, crashed, before),
    is_all_of(record, writes),
    is_in_page(grid, id, byte),
    byte < before.size

  claim if record.pages.get(id) is some(saved) {
    saved.size == page.size(grid, id)
      and written(crashed, writes)[byte] == saved[byte - page_file.start_of(grid, id)]
  } else {
    written(crashed, writes)[byte] == before[byte]
  }

  in_one_page(grid, id, byte)
  start = page_file.start_of(grid, id)
  if record.pages.get(id) is some(saved) {
    in_one_page(grid, id, start)

    holds_its_write(record, crashed, writes, Write { at: start, data: saved }, byte)
  } else {
    leaves_the_rest(record, crashed, writes, byte)
  }
}
