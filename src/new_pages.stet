// The pages of a store that's being created, and the checksums that its catalog will list.
import ./checksum
import ./layout { Layout, TileId }
import ./page
import ./page_file { PageFile }
import ./rules { Terrain }
import ./tile { Tile }

// For proofs, `written` has each tile as it was last written, and `reads_agree` is whether every
// read has given that back. The checksums test it as the program runs.
pub type NewPages {
  pub readonly file: PageFile,
  pub readonly checksums: List<u32>,
  pub readonly written: ProofOnly<Terrain>,
  pub readonly reads_agree: ProofOnly<Bool>,
}
  claim @written.layout == @file.layout

  // It grows with the tiles that arrive, since the layout is only what a grid's header promises.
  claim @checksums.size == @written.tiles.size

pub fn NewPages.new(take file: PageFile) -> NewPages {
  claim result.written.tiles.is_empty() and result.reads_agree

  NewPages {
    checksums: [],
    written: proof_only(Terrain { layout: file.layout, tiles: [] }),
    reads_agree: proof_only(true),
    file,
  }
}

pub fn NewPages.layout(self) -> Layout { @file.layout }

// The tiles are first written in order.
pub fn NewPages.write(edit self, id: TileId, tile: Tile) {
  proved require id <= @written.tiles.size
  claim @reads_agree == old @reads_agree
  claim if succeeds { @written == (old @written).with_tile(id, tile) }
  claim if succeeds {
    PageFile.write(id: id, encoded: page.encode(id, tile)) returned _
  }

  encoded = page.encode(id, tile)
  @file.write(id, encoded)
  latest = checksum.stored_in(encoded)
  if id < @checksums.size { @checksums[id] = latest } else { @checksums.push(latest) }
  @written = proof_only(@written.with_tile(id, tile))
}

pub fn NewPages.read(edit self, id: TileId) -> Tile {
  claim @written == old @written
  claim if succeeds {
    @reads_agree == (old @reads_agree and @written.tiles.get(id) == result)
  }

  tile = page_file.decode(@layout(), id, @file.read(id), @checksums[id])
  @reads_agree = proof_only(@reads_agree and @written.tiles.get(id) == tile)
  tile
}
