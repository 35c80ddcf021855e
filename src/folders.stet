// The names of a store's files, and whether a folder holds a store.
import file_details
import io
import ./failures { Damaged, Refused }

pub const tiles_name = "tiles"
pub const catalog_name = "catalog"
pub const log_name = "log"

// `create` writes its pages under this name. The store exists once they're renamed.
pub const unfinished_name = "tiles.unfinished"

pub fn tiles_in(path: Path) -> Path { "{path}/{tiles_name}" }

type Holding = store | store_without_tiles | no_store

// A catalog with no tiles is what's left of a store, unless a `create` has yet to rename them.
fn look_in(path: Path) -> Holding {
  if io.exists(tiles_in(path)) { return :store }
  has_catalog = file_details.metadata("{path}/{catalog_name}", follow: false)?.kind == :file
  if has_catalog and not io.exists("{path}/{unfinished_name}") {
    :store_without_tiles
  } else {
    :no_store
  }
}

fn no_store(path: Path) -> Refused { Refused { reason: "{path.display()} holds no store" } }

pub fn refuse_if_store(path: Path) {
  if look_in(path) == :store {
    fail Refused { reason: "{path.display()} already holds a store" }
  }
}

// This is for before a command's turn, so it doesn't report lost tiles. Until then, a `create` that
// ends between two looks would pass for that.
pub fn refuse_unless_store(path: Path) {
  if look_in(path) == :no_store { fail no_store(path) }
}

// This is for once the turn has come, when `turns.lock` has seen that the path is still the
// folder's.
pub fn require_tiles(path: Path) {
  match look_in(path) {
    :store => {}
    :store_without_tiles => fail Damaged { reason: "the tiles are missing" }
    :no_store => fail no_store(path)
  }
}
