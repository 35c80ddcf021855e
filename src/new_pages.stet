// The pages of a store that's being created, and the checksums that its catalog will list.
import ./checksum
import ./layout { Layout, TileId }
import ./page
import ./page_file { PageFile }
import ./tile { Tile }

pub type NewPages { pub readonly file: PageFile, pub readonly checksums: List<u32> }

pub fn NewPages.new(take file: PageFile) -> NewPages {
  NewPages { checksums: List.filled(file.layout.tile_count(), u32(0)), file }
}

pub fn NewPages.layout(self) -> Layout { @file.layout }

pub fn NewPages.write(edit self, id: TileId, tile: Tile) {
  encoded = page.encode(id, tile)
  @file.write(id, encoded)
  @checksums[id] = checksum.stored_in(encoded)
}

pub fn NewPages.read(self, id: TileId) -> Tile {
  page_file.decode(@layout(), id, @file.read(id), @checksums[id])
}
