// The catalog is the store's one record of what it has confirmed. The rules for changing it are
// here, and touch no files.
import bytes { Bytes }
import ./days { Day }

pub data Limits { max_age_days: Size, quota_bytes: Size }

// The confirmed part of a day's file, which begins at its first byte.
pub data Extent { readings: Size = 0, bytes: Size = 0, checksum: u32 = 0 }

pub type Catalog { pub readonly limits: Limits, pub readonly kept: Map<Day, Extent> = Map() }

pub Catalog is Bytes { is_saved = true }

pub fn Catalog.new(limits: Limits) -> Catalog { Catalog { limits } }

pub fn Catalog.set_limits(edit self, limits: Limits) { @limits = limits }

pub fn Catalog.size(self) -> Int { @kept.values().sum(extent => extent.bytes) }

pub fn Catalog.record(edit self, day: Day, extent: Extent) { @kept[day] = extent }
