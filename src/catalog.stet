// The catalog is the store's one record of what it has confirmed. The rules for changing it are
// here, and touch no files.
import bytes { Bytes }

pub data Limits { max_age_days: Size, quota_bytes: Size }

pub type Catalog { pub readonly limits: Limits }

pub Catalog is Bytes { is_saved = true }

pub fn Catalog.new(limits: Limits) -> Catalog { Catalog { limits } }

pub fn Catalog.set_limits(edit self, limits: Limits) { @limits = limits }
