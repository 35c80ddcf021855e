// Waits for a turn at a store's folder. Readers share one, and an edit or an import has it alone.
import file_details
import io
import ./failures { Refused }

// The lock is on the folder and not on its name, which may lead elsewhere by the end of the wait.
pub fn lock(path: Path, folder: io.Folder, shared: Bool) -> io.Lock {
  held = folder.lock(shared: shared)
  is_in_place = file_details.metadata(path, follow: true) is some(found)
    and found.is_same_file(file_details.metadata_of(folder))
  if not is_in_place {
    fail Refused {
      reason: "{folder.name} was moved, deleted or replaced while this command waited for it",
    }
  }

  held
}
