// The catalog is the store's one record of what it has confirmed. The rules for changing it are
// here, and touch no files.
import bytes { Bytes }
import ./days { Day, Period }
import ./readings { Name }

pub data Limits { max_age_days: Size, quota_bytes: Size }

// The confirmed part of a day's file, which begins at its first byte.
pub data Extent { readings: Size = 0, bytes: Size = 0, checksum: u32 = 0 }

// Holds have names, so that one inspector's release doesn't expose a day that another still needs.
// A name may have several periods.
pub data Hold { name: Name, period: Period }

pub data AlreadyExpired { day: Day }
pub data NoSuchHold {}

pub type Catalog {
  pub readonly limits: Limits,
  pub readonly kept: Map<Day, Extent> = Map(),
  pub readonly expired: Set<Day> = Set(),
  pub readonly holds: List<Hold> = [],
}

pub Catalog is Bytes { is_saved = true }

pub fn Catalog.new(limits: Limits) -> Catalog { Catalog { limits } }

pub fn Catalog.set_limits(edit self, limits: Limits) { @limits = limits }

pub fn Catalog.size(self) -> Int { @kept.values().sum(extent => extent.bytes) }

// Returns how many bytes the store is over its quota by, or none if it fits.
pub fn Catalog.excess(self) -> Int? {
  excess = @size() - @limits.quota_bytes
  if excess > 0 { excess } else { none }
}

pub fn Catalog.record(edit self, day: Day, extent: Extent) {
  require not @expired.has(day)

  @kept[day] = extent
}

pub fn Catalog.is_held(self, day: Day) -> Bool { @holds.any(hold => hold.period.has(day)) }

// A hold promises all of its days, so it's refused if one has gone. It names the latest of those.
pub fn Catalog.place_hold(edit self, hold: Hold) {
  if @expired.keys().filter(day => hold.period.has(day)).max() is some(day) {
    fail AlreadyExpired { day }
  }

  @holds.push_unique(hold)
}

pub fn Catalog.release(edit self, name: Name) {
  if not @holds.any(hold => hold.name == name) { fail NoSuchHold {} }
  @holds.retain(hold => hold.name != name)
}

// Readings are still arriving for today, and if it expired, all the rest would be refused.
fn Catalog.is_protected(self, day: Day, today: Day) -> Bool { day >= today or @is_held(day) }

fn Limits.is_too_old(self, day: Day, today: Day) -> Bool { Int(today) - Int(day) > @max_age_days }

// Expires the days that the limits call for, and returns them, oldest first.
pub fn Catalog.expire(edit self, today: Day) -> List<Day> {
  var size = @size(), gone = List<Day>()
  for day in @kept.keys().sorted() {
    if @is_protected(day, today) { continue }
    if @limits.is_too_old(day, today) or size > @limits.quota_bytes {
      size -= @kept[day].bytes
      @kept.swap_remove(day)
      @expired.add(day)
      gone.push(day)
    }
  }

  gone
}
