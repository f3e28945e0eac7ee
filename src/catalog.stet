// The catalog is the store's one record of what it has confirmed. The rules for changing it are
// here, and touch no files.
import bytes { Bytes }
import ./days { Day, Period }
import ./readings { Name }

pub data Limits { max_age_days: Size, quota_bytes: Size }

// The confirmed part of a day's file, which begins at its first byte.
pub data Extent { readings: Size = 0, bytes: Size = 0, checksum: u32 = 0 }

pub Extent is Bytes

// One of a day's files. A day that has never been damaged has only number 0.
pub data DayFile { day: Day, number: Size }

// A day's readings are in parts, oldest first, each in a file of its own. Only the last part grows,
// and a new one begins only if that one is damaged.
//
// The files are numbered upward from `first_number`. A restore joins the parts in a file that has
// the next number, so it harms none of them, and takes effect when a catalog makes that the first.
// The file is then renamed to number 0, so the first part may be under either number.
pub data KeptDay { parts: List<Extent> = [], first_number: Size = 0 }

pub KeptDay is Bytes {
  version = 2
  fn upgrade(take old: Extent) -> KeptDay { KeptDay { parts: [old] } }
}

pub fn KeptDay.readings(self) -> Int { @parts.sum(extent => extent.readings) }

pub spec fn bytes_of(kept: KeptDay) -> Int { kept.parts.sum(extent => extent.bytes) }

pub fn KeptDay.bytes(self) -> Int { @parts.sum(extent => extent.bytes) }

pub fn KeptDay.has_readings(self) -> Bool {
  not @parts.is_empty() and @parts.all(extent => extent.readings > 0)
}

// Whether each of the earlier parts is still in the same file, and is no shorter.
pub spec fn KeptDay.extends(self, earlier: KeptDay) -> Bool {
  @first_number == earlier.first_number and every at, extent in earlier.parts {
    @parts.get(at) is some(now) and now.bytes >= extent.bytes
  }
}

pub fn KeptDay.next_number(self) -> Size { @first_number + @parts.size }

// Returns the position of the part that this file has, had or would have.
pub fn KeptDay.part_in(self, number: Size) -> Int {
  if number == 0 { 0 } else { number - @first_number }
}

// Whether this file has the last part, or would begin the next.
pub spec fn KeptDay.may_grow_in(self, number: Size) -> Bool {
  max(@parts.size - 1, 0) <= @part_in(number) <= @parts.size
}

pub fn KeptDay.extent_in(self, number: Size) -> Extent? { @parts.get(@part_in(number)) }

pub fn KeptDay.with_extent(self, number: Size, extent: Extent) -> KeptDay {
  KeptDay { parts: @parts[..@part_in(number)] + [extent], first_number: @first_number }
}

pub fn KeptDay.restored_as(self, extent: Extent) -> KeptDay {
  KeptDay { parts: [extent], first_number: @next_number() }
}

// Holds have names, so that one inspector's release doesn't expose a day that another still needs.
// A name may have several periods.
pub data Hold { name: Name, period: Period }

// The SHA-256 of a catalog's file, by which the folder knows the last one that it confirmed.
pub data Stamp { digest: List<u8> }

// Why a day takes no readings.
pub table WhyClosed | message: Str {
  expired           | "has expired"
  after_tomorrow    | "is after tomorrow"
}

// Why a day can't be discarded.
pub table WhyNotDiscarded | message: Str {
  not_over                | "is today or later, so readings are still arriving"
  no_readings             | "never had readings"
  held                    | "is held"
}

pub data AlreadyExpired { day: Day }
pub data NoSuchHold {}

pub type Catalog {
  pub readonly limits: Limits,
  pub readonly kept: Map<Day, KeptDay> = Map(),
  pub readonly expired: Set<Day> = Set(),
  pub readonly holds: List<Hold> = [],
  pub readonly follows: Stamp? = none,  // the folder's stamp when this catalog was first saved
}
  // A held day is never expired.
  // allow(slow-guard): a store has one entry for each expired day, and few holds.
  claim every day in @expired {
    every hold in @holds { day < hold.period.first or day > hold.period.last }
  }

  // A day is kept only once it has a reading.
  claim every _, kept in @kept { kept.has_readings() }

  // A day that has expired has no readings, and stays expired.
  claim every day in @expired { not @kept.has(day) }
  claim every method {
    every day in old @expired { @expired.has(day) }
  }

  // A day's readings leave the catalog only when it expires, or when its parts are joined.
  claim every method except [record_restored] {
    every day, kept in old @kept {
      @expired.has(day) or (@kept.get(day) is some(now) and now.extends(kept))
    }
  }

  // A day expires only by `expire` or `discard`, and only if it had readings.
  claim every method except [expire, discard] {
    every day in @expired { (old @expired).has(day) }
  }

  claim every method {
    every day in @expired {
      (old @expired).has(day) or ((old @kept).get(day) is some(kept) and kept.has_readings())
    }
  }

  // Only a release removes a hold.
  claim every method except [release] {
    every hold in old @holds { @holds.has(hold) }
  }

// Earlier versions saved it as it is. See packing.stet for how it's saved now.
pub Catalog is Bytes { is_saved = true }

pub fn Catalog.new(limits: Limits) -> Catalog { Catalog { limits } }

// Returns none if these would break one of the rules above.
pub fn Catalog.from_saved(
  limits: Limits,
  take kept: Map<Day, KeptDay>,
  take expired: Set<Day>,
  take holds: List<Hold>,
  take follows: Stamp?,
) -> Catalog? {
  if expired.any(day => kept.has(day) or holds.any(hold => hold.period.has(day))) { return none }
  if not kept.all((_, day) => day.has_readings()) { return none }
  Catalog { limits, kept, expired, holds, follows }
}

pub fn Catalog.set_limits(edit self, limits: Limits) { @limits = limits }

pub fn Catalog.following(self, stamp: Stamp?) -> Catalog {
  claim result.follows == stamp and result.limits == @limits and identical(result.kept, @kept)
  claim identical(result.expired, @expired) and identical(result.holds, @holds)

  Catalog { ..self, follows: stamp }
}

pub spec fn total_bytes(days: Map<Day, KeptDay>) -> Int {
  days.values().sum(kept => bytes_of(kept))
}

// Whether the day is over, and no hold covers it.
pub spec fn may_go(day: Day, today: Day, holds: [Hold]) -> Bool {
  day < today and every hold in holds { day < hold.period.first or day > hold.period.last }
}

pub fn Catalog.size(self) -> Int { @kept.values().sum(kept => kept.bytes()) }

// Returns how many bytes the store is over its quota by, or none if it fits.
pub fn Catalog.excess(self) -> Int? {
  claim (result is not none) == (total_bytes(@kept) > @limits.quota_bytes)
  claim if result is some(bytes) { bytes == total_bytes(@kept) - @limits.quota_bytes }

  excess = @size() - @limits.quota_bytes
  if excess > 0 { excess } else { none }
}

// Returns the kept days of the period, or else all of them, oldest first.
pub fn Catalog.days_in(self, period: Period?) -> List<Day> {
  claim every day: Day {
    result.has(day)
      == (@kept.has(day)
        and if period is some(given) { given.first <= day <= given.last } else { true })
  }

  wanted = period else return @kept.keys().sorted()
  @kept.keys().filter(day => wanted.has(day)).sorted()
}

// Returns the expired days of the period, in no set order.
pub fn Catalog.expired_in(self, period: Period) -> List<Day> {
  @expired.keys().filter(day => period.has(day))
}

// Returns none if the day takes readings. One that has some does, even if the clock has gone back.
pub fn Catalog.why_closed(self, day: Day, today: Day) -> WhyClosed? {
  claim (result == :expired) == @expired.has(day)
  claim (result is none)
    == (@kept.has(day) or (not @expired.has(day) and Int(day) - Int(today) < 2))

  if @expired.has(day) { return :expired }
  if not @kept.has(day) and Int(day) > Int(today) + 1 { :after_tomorrow } else { none }
}

// Returns none if nothing in the file is confirmed.
pub fn Catalog.extent_of(self, file: DayFile) -> Extent? {
  (try @kept.get(file.day)).extent_in(file.number)
}

pub fn Catalog.record(edit self, day: Day, kept: KeptDay) {
  proved require not @expired.has(day)
  proved require kept.has_readings()
  proved require if @kept.get(day) is some(before) { kept.extends(before) }
  claim @kept.get(day) == kept

  @kept[day] = kept
}

pub fn Catalog.record_restored(edit self, day: Day, extent: Extent) {
  proved require @kept.has(day) and extent.readings > 0
  claim @kept.get(day) == (old @kept)[day].restored_as(extent)
  claim every other: Day { other == day or @kept.get(other) == (old @kept).get(other) }

  @kept[day] = @kept[day].restored_as(extent)
}

// Whether the day has expired or been restored since then, so that its files may have gone.
pub fn Catalog.has_retired_files(self, earlier: Catalog, day: Day) -> Bool {
  @kept.get(day)?.first_number != earlier.kept.get(day)?.first_number
}

pub fn Catalog.is_held(self, day: Day) -> Bool { @holds.any(hold => hold.period.has(day)) }

// A hold promises all of its days, so it's refused if one has gone. It names the latest of those.
pub fn Catalog.place_hold(edit self, hold: Hold) {
  claim fails == any day in old @expired { hold.period.first <= day <= hold.period.last }
  claim if succeeds { @holds.has(hold) } else { identical(self, old self) }

  if @expired_in(hold.period).max() is some(day) { fail AlreadyExpired { day } }
  @holds.push_unique(hold)
}

pub fn Catalog.release(edit self, name: Name) {
  claim every hold in old @holds { @holds.has(hold) == (hold.name != name) }
  claim if fails { identical(self, old self) }

  if not @holds.any(hold => hold.name == name) { fail NoSuchHold {} }
  @holds.retain(hold => hold.name != name)
}

// Readings are still arriving for today, and if it expired, all the rest would be refused.
fn Catalog.is_protected(self, day: Day, today: Day) -> Bool { day >= today or @is_held(day) }

fn Limits.is_too_old(self, day: Day, today: Day) -> Bool { Int(today) - Int(day) > @max_age_days }

// Expires the days that the limits call for, and returns them, oldest first.
pub fn Catalog.expire(edit self, today: Day) -> List<Day> {
  spec oldest_allowed = Int(today) - (old @limits).max_age_days
  spec quota = (old @limits).quota_bytes

  // Held days, today and later days are left exactly as they were.
  claim every day, kept in old @kept {
    if not may_go(day, today, @holds) { @kept.get(day) == kept }
  }

  // So is every other day that stays.
  claim every day, kept in @kept { (old @kept).get(day) == kept }

  // The result has just the days that have now expired.
  claim every day: Day {
    result.has(day) == ((old @kept).has(day) and @expired.has(day))
  }

  // Any other day is left only if it's within the age limit and the store fits its quota.
  claim every day, _ in @kept {
    if may_go(day, today, @holds) { Int(day) >= oldest_allowed and total_bytes(@kept) <= quota }
  }

  // The oldest go first.
  claim every day, _ in @kept {
    if may_go(day, today, @holds) {
      every expired in result { expired < day }
    }
  }

  // No day goes without need: it was too old, or the store wouldn't fit with it.
  claim if result.last() is some(newest) {
    Int(newest) < oldest_allowed
      or ((old @kept).get(newest) is some(kept) and total_bytes(@kept) + bytes_of(kept) > quota)
  }

  claim result.is_sorted()

  var size = @size(), gone = List<Day>()
  days = @kept.keys().sorted()
  for at, day in days {
    invariant size == total_bytes(@kept)
    invariant every left, _ in @kept {
      days[at..].has(left)
        or not may_go(left, today, @holds)
        or (Int(left) >= oldest_allowed
          and size <= quota
          and (every expired in gone { expired < left })
          and every later in days[at..] { later > left })
    }

    invariant every expired in gone {
      every later in days[at..] { expired < later }
    }

    if @is_protected(day, today) { continue }
    if @limits.is_too_old(day, today) or size > @limits.quota_bytes {
      size -= @kept[day].bytes()
      @kept.swap_remove(day)
      @expired.add(day)
      gone.push(day)
    }
  }

  gone
}

// Expires one day, whatever the limits are. One that has gone already is never refused, even if the
// clock has gone back.
pub fn Catalog.discard(edit self, day: Day, today: Day) {
  if @expired.has(day) { return }
  if day >= today { fail WhyNotDiscarded.not_over }
  if not @kept.has(day) { fail WhyNotDiscarded.no_readings }
  if @is_held(day) { fail WhyNotDiscarded.held }

  @kept.swap_remove(day)
  @expired.add(day)
}
