// The file that holds every tile's page.
import io
import ./failures { Damaged }
import ./layout { Layout, TileId }
import ./page
import ./tile { Tile }

pub data PageFile { file: io.File, layout: Layout }

pub fn PageFile.read(self, id: TileId) -> Tile {
  saved = @file.read_exact(page.offset(@layout, id), page.size(@layout, id))
    else fail Damaged { reason: "tile {id} is cut short" }
  decode(@layout, id, saved)
}

pub fn decode(layout: Layout, id: TileId, saved: [u8]) -> Tile {
  page.decode(layout, id, saved) else fail Damaged { reason: "tile {id} fails its checksum" }
}

// The page isn't durable until the file is synced.
pub fn PageFile.write(self, id: TileId, encoded: [u8]) {
  require encoded.size == page.size(@layout, id)

  @file.write_at(page.offset(@layout, id), encoded)
}
