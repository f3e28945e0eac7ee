// Writers take turns. Readers need no lock, since the catalog is replaced in one step.
import io
import ./catalog_file { CatalogProblem }

// A store's folder, which no other writer can have while this value lasts. Each function that
// changes a file takes one, so it can't be called without the lock, or after letting it go.
pub type LockedFolder { pub readonly path: Path, lock: io.Lock }

// The slash makes this a lock on the folder itself, which no save replaces.
fn lock_path(folder: Path) -> Path { "{folder}/" }

// Waits until the other writers have finished.
pub fn lock(folder: Path) -> LockedFolder {
  claim before io.lock(path, _, is_shared) { path == lock_path(folder) and not is_shared }
  claim if succeeds { result.path == folder }

  held = io.lock(lock_path(folder)) catch io.Error { reason: :missing, .. } {
    fail CatalogProblem.missing
  }

  LockedFolder { path: folder, lock: held }
}
