// Waits for a turn at a store's folder. Readers share one, and an edit or a `create` has it alone.
//
// The folder's lock is what keeps them apart, but it would let readers go ahead of an edit for as
// long as they overlap. So flags set the order:
// - `edit_next` is up from when an edit is next in line until it ends. New readers wait behind it.
// - `reader_next` is up while one of those waits, so that it goes ahead of the edit after that.
// - `lingering` is up while a reader keeps the store as it prints. Its output may be read by a
//   script that's waiting for another reader, so new readers go in after all. That costs the edit
//   little, since it couldn't begin yet, and since none of them may linger in turn.
import file_details
import io
import system { Disk }
import tasks
import ./failures { Refused }
import ./folders { tiles_name }

// A flag is a shared lock on one byte of the file of pages, far past its end. So it writes nothing,
// and comes down when its process ends, however that happens.
type Flag = edit_next | reader_next | lingering

fn Flag.at(self) -> Int { (1 << 61) + Int(self) }

fn Flag.set(self, tiles: io.File, is_up: Bool) {
  mode: system.Lock = if is_up { :shared } else { :unlock }
  if Disk.lock(tiles.handle, @at(), 1, mode) is :failed(reason) { fail tiles.error(reason) }
}

// Whether anyone else has raised it.
fn Flag.is_up(self, tiles: io.File) -> Bool {
  match Disk.is_locked(tiles.handle, @at(), 1) {
    :locked => true
    :unlocked => false
    :failed(reason) => fail tiles.error(reason)
  }
}

// This lasts until it's dropped. A damaged store may have no `tiles` to put flags on.
pub type Turn { lock: io.Lock, tiles: io.File? }

// If there's no such file, what's wrong with the store is reported once the turn comes.
fn open_for_flags(folder: io.Folder) -> io.File? {
  folder.open(tiles_name) catch io.Error { reason: :missing | :is_folder | :not_file | :link, .. } {
    return none
  }
}

pub fn to_read(path: Path, folder: io.Folder) -> Turn {
  tiles = open_for_flags(folder)
  if tiles is some(file) and is_edit_ahead(file) {
    Flag.reader_next.set(file, is_up: true)
    wait_while(folder, () => is_edit_ahead(file))
    held = lock(path, folder, shared: true)
    Flag.reader_next.set(file, is_up: false)
    return Turn { lock: held, tiles }
  }

  Turn { lock: lock(path, folder, shared: true), tiles }
}

fn is_edit_ahead(tiles: io.File) -> Bool {
  Flag.edit_next.is_up(tiles) and not Flag.lingering.is_up(tiles)
}

pub fn to_edit(path: Path, folder: io.Folder) -> Turn {
  tiles = open_for_flags(folder)
  if tiles is some(file) {
    // Two edits may both get past this, which is harmless, since the lock keeps them apart.
    wait_while(folder, () => Flag.edit_next.is_up(file) or Flag.reader_next.is_up(file))
    Flag.edit_next.set(file, is_up: true)
  }

  Turn { lock: lock(path, folder, shared: false), tiles }
}

// A reader has to ask this before it waits for anything, even for its output to be read. If an
// edit is waiting, the answer is false, and the reader has to end its turn first.
pub fn Turn.try_to_linger(self) -> Bool {
  tiles = @tiles else return false
  if Flag.edit_next.is_up(tiles) { return false }
  Flag.lingering.set(tiles, is_up: true)
  true
}

// Like the folder's lock, this looks less often as time goes on, and after 10 s says why it waits.
fn wait_while(folder: io.Folder, must_wait: fn() -> Bool fails io.Error) {
  start = Clock.monotonic()
  var has_said_why = false
  while must_wait() {
    waited = Clock.monotonic() - start
    if waited >= 10s and not has_said_why {
      Log.line("drainage: waiting for other commands to finish with {folder.name}")
      has_said_why = true
    }

    interval = min(1ms + waited / 128, 64ms)
    if tasks.sleep(interval) is not :woke { fail folder.error("", :canceled) }
  }
}

// The lock is on the folder and not on its name, which may lead elsewhere by the end of the wait.
pub fn lock(path: Path, folder: io.Folder, shared: Bool) -> io.Lock {
  held = folder.lock(shared: shared)
  is_in_place = file_details.metadata(path, follow: true) is some(found)
    and found.is_same_file(file_details.metadata_of(folder))
  if not is_in_place {
    fail Refused {
      reason: "{folder.name} was moved, deleted or replaced while this command waited for it",
    }
  }

  held
}
