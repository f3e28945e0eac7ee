// The storage engine: each operation on a store's folder, with its steps in a crash-safe order.
import file_trees
import io
import ./catalog { Catalog, Limits }
import ./catalog_file

pub data FolderNotEmpty {}

// Makes a store in a folder that's new or empty. Any other might be a store that lost its catalog.
pub fn create(folder: Path, limits: Limits) {
  io.make_folders(folder)
  _lock = lock(folder)
  if not io.list_names(folder).all(name => file_trees.is_unfinished(name)) {
    fail FolderNotEmpty {}
  }

  catalog_file.save(folder, Catalog(limits))
}

// Changes the limits that are given, and returns them all.
pub fn set_limits(folder: Path, max_age_days: Size?, quota_bytes: Size?) -> Limits {
  _lock = lock(folder)
  var catalog = catalog_file.load(folder)
  catalog.set_limits(Limits {
    max_age_days: max_age_days else catalog.limits.max_age_days,
    quota_bytes: quota_bytes else catalog.limits.quota_bytes,
  })

  catalog_file.save(folder, catalog)
  catalog.limits
}

// Writers take turns. Readers need no lock, since the catalog is replaced in one step.
fn lock(folder: Path) -> io.Lock {
  io.lock("{folder}/") catch io.Error { reason: :missing, .. } {
    fail catalog_file.CatalogProblem.missing
  }
}
