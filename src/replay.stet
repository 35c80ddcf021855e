// Rule 5 of NOTES.md, on a model of the file of pages. Nothing here runs.
//
// `store.checkpoint` claims that each write it makes is one of its record's, and that it makes them
// all before it removes the log. These lemmas say what such writes do to the file's bytes, in any
// order.
part proofs/writing

import ./layout { Layout, TileId }
import ./page
import ./page_file
import ./redo { Record }

pub spec data Write { at: Int, data: List<u8> }

spec fn Write.covers(self, byte: Int) -> Bool { @at <= byte < @at + @data.size }

// Returns the file after these writes.
pub spec fn written(file: [u8], writes: [Write]) -> [u8] {
  claim result.size == file.size

  write = writes.last() else return file
  before = written(file, writes[..writes.size - 1])
  range_list(0, file.size)
    .map(byte => if write.covers(byte) { write.data[byte - write.at] } else { before[byte] })
}

// Whether a checkpoint of the record could have made these writes before it was interrupted.
pub spec fn is_part_of(record: Record, writes: [Write]) -> Bool {
  every write in writes { record.has_write(write.at, write.data) }
}

// Whether they're those of a checkpoint that got as far as its last sync.
pub spec fn is_all_of(record: Record, writes: [Write]) -> Bool {
  spec grid = record.catalog.layout
  is_part_of(record, writes)
    and (any write in writes {
      write.at == 0 and write.data == page_file.stamp_of(record.catalog)
    })
    and every id, saved in record.pages {
      id < grid.tile_count() and any write in writes {
        write.at == page_file.start_of(grid, id) and write.data == saved
      }
    }
}

// Whether any number of interrupted checkpoints could have left `crashed`, starting from `before`.
// A write that's torn or lost may leave anything at all in the bytes that it was meant for.
pub spec fn is_crash_of(record: Record, crashed: [u8], before: [u8]) -> Bool {
  crashed.size == before.size
    and every byte in 0..before.size { crashed[byte] == before[byte] or is_rewritten(record, byte) }
}

spec fn is_rewritten(record: Record, byte: Int) -> Bool {
  byte < page_file.stamp_size
    or any id, _ in record.pages { is_in_page(record.catalog.layout, id, byte) }
}

spec fn is_in_page(grid: Layout, id: TileId, byte: Int) -> Bool {
  id < grid.tile_count() and 0 <= byte - page_file.start_of(grid, id) < page.size(grid, id)
}

// A recovery that's interrupted leaves the file fit for the next one.
pub proof fn interruption_does_no_harm(
  record: Record,
  before: [u8],
  crashed: [u8],
  writes: [Write],
) {
  require is_crash_of(record, crashed, before), is_part_of(record, writes)
  claim is_crash_of(record, written(crashed, writes), before)
}

// A recovery that finishes leaves each tile's page as the log has it, or else as it was before.
pub proof fn recovery_gives_the_edit(
  record: Record,
  before: [u8],
  crashed: [u8],
  writes: [Write],
  id: TileId,
) {
  spec grid = record.catalog.layout

  require is_crash_of(record, crashed, before), is_all_of(record, writes), id < grid.tile_count()

  spec start = page_file.start_of(grid, id)
  spec end = start + page.size(grid, id)

  require end <= before.size

  claim written(crashed, writes)[start..end] == (record.pages.get(id) else before[start..end])

  page_byte(record, before, crashed, writes, id, start)
  after = written(crashed, writes)[start..end]
  expected = record.pages.get(id) else before[start..end]
  prove every at in 0..end - start { after[at] == expected[at] } by {
    page_byte(record, before, crashed, writes, id, start + at)
  }
}

// Replaying a log again, in whole or in part, changes nothing.
pub proof fn second_replay_changes_nothing(
  record: Record,
  file: [u8],
  first: [Write],
  second: [Write],
) {
  require is_all_of(record, first), is_part_of(record, second)

  spec once = written(file, first)
  claim written(once, second) == once

  prove every byte in 0..file.size { written(once, second)[byte] == once[byte] } by {
    if second.first_where(write => write.covers(byte)) is some(write) {
      holds_its_write(record, file, first, write, byte)
      holds_its_write(record, once, second, write, byte)
    }
  }
}
