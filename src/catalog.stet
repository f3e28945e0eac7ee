// The catalog is the store's one record of what it has confirmed. The rules for changing it are
// here, and touch no files.
import bytes { Bytes }
import ./days { Day }

pub data Limits { max_age_days: Size, quota_bytes: Size }

// The confirmed part of a day's file, which begins at its first byte.
pub data Extent { readings: Size = 0, bytes: Size = 0, checksum: u32 = 0 }

pub type Catalog {
  pub readonly limits: Limits,
  pub readonly kept: Map<Day, Extent> = Map(),
  pub readonly expired: Set<Day> = Set(),
}

pub Catalog is Bytes { is_saved = true }

pub fn Catalog.new(limits: Limits) -> Catalog { Catalog { limits } }

pub fn Catalog.set_limits(edit self, limits: Limits) { @limits = limits }

pub fn Catalog.size(self) -> Int { @kept.values().sum(extent => extent.bytes) }

// Returns how many bytes the store is over its quota by, or none if it fits.
pub fn Catalog.excess(self) -> Int? {
  excess = @size() - @limits.quota_bytes
  if excess > 0 { excess } else { none }
}

pub fn Catalog.record(edit self, day: Day, extent: Extent) {
  require not @expired.has(day)

  @kept[day] = extent
}

// Readings are still arriving for today, and all the rest of them would be refused.
fn Catalog.is_protected(self, day: Day, today: Day) -> Bool { day >= today }

fn Limits.is_too_old(self, day: Day, today: Day) -> Bool { Int(today) - Int(day) > @max_age_days }

// Expires the days that the limits call for, and returns them, oldest first.
pub fn Catalog.expire(edit self, today: Day) -> List<Day> {
  var size = @size(), gone = List<Day>()
  for day in @kept.keys().sorted() {
    if @is_protected(day, today) { continue }
    if @limits.is_too_old(day, today) or size > @limits.quota_bytes {
      size -= @kept[day].bytes
      @kept.swap_remove(day)
      @expired.add(day)
      gone.push(day)
    }
  }

  gone
}
