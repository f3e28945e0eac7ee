// The storage engine: each operation on a store's folder, with its steps in a crash-safe order.
//
// An operation that writes saves the catalog even if nothing in it has changed. An earlier run may
// have been killed after its catalog became visible and before it was durable, and this run is
// about to confirm what that one did. For the same reason, a hold or a release that's refused saves
// it too: the reason for the refusal, such as that a day has expired, has to outlast a power cut.
import file_trees
import io
import ./additions { DayPlan, plan_addition }
import ./backups { Backup }
import ./catalog { Catalog, Hold, KeptDay, Limits, WhyClosed }
import ./catalog_file
import ./day_file { Addition }
import ./day_parts { Contents, Damage }
import ./days { Day, Period }
import ./locking
import ./readings { Name, Reading }
import ./reserve
import ./restoring
import ./rules
import ./sweeping

pub data FolderNotEmpty {}

// Makes a store in a folder that's new or empty. Any other might be a store that lost its catalog.
pub fn create(folder: Path, limits: Limits) {
  io.make_folders(folder)
  locked = locking.lock(folder)
  if not io.list_names(folder).all(name => file_trees.is_unfinished(name)) {
    fail FolderNotEmpty {}
  }

  catalog_file.save(locked, Catalog(limits))
}

// Changes the limits that are given, and returns them all.
pub fn set_limits(folder: Path, max_age_days: Size?, quota_bytes: Size?) -> Limits {
  locked = locking.lock(folder)
  var catalog = catalog_file.load(folder)
  catalog.set_limits(Limits {
    max_age_days: max_age_days else catalog.limits.max_age_days,
    quota_bytes: quota_bytes else catalog.limits.quota_bytes,
  })

  catalog_file.save(locked, catalog)
  catalog.limits
}

// Returns the damage in the hold's period.
pub fn place_hold(folder: Path, hold: Hold) -> Map<Day, Damage> {
  // A hold is confirmed only once a catalog that has it is durable.
  claim if succeeds {
    last catalog_file.save(_, saved) returned _ and saved.holds.has(hold)
  }

  locked = locking.lock(folder)
  var catalog = catalog_file.load(folder)
  is_new = not catalog.holds.has(hold)
  catalog.place_hold(hold) catch refusal {
    catalog_file.save(locked, catalog)
    fail refusal
  }

  damaged = find_damage(folder, catalog, catalog.days_in(hold.period))
  if is_new { reserve.require_room_for_expiry(locked, catalog) }
  catalog_file.save(locked, catalog)
  damaged
}

pub fn release(folder: Path, name: Name) {
  locked = locking.lock(folder)
  var catalog = catalog_file.load(folder)
  catalog.release(name) catch refusal {
    catalog_file.save(locked, catalog)
    fail refusal
  }

  catalog_file.save(locked, catalog)
}

pub data Refusal { readings: Size, reason: WhyClosed }

pub data Receipt {
  added: Size = 0,
  repeated: Size = 0,
  refused: Map<Day, Refusal> = Map(),
  damaged: List<Day> = [],
}

spec fn Receipt.refuses_just_closed_days(
  self,
  batch: [Reading],
  catalog: Catalog,
  today: Day,
) -> Bool {
  (every day, refusal in @refused { catalog.why_closed(day, today) == refusal.reason })
    and every reading in batch {
      catalog.why_closed(reading.day(), today) is none or @refused.has(reading.day())
    }
}

data Plan { receipt: Receipt = Receipt {}, additions: Map<Day, Addition> = Map() }

// Whether `now` is `was` with these additions, and no other change.
spec fn differs_by(was: Catalog, now: Catalog, additions: Map<Day, Addition>) -> Bool {
  (every day, addition in additions {
    kept = was.kept.get(day) else KeptDay {}
    addition.file.day == day
      and not was.expired.has(day)
      and addition.continues(kept)
      and now.kept.get(day) is some(grown)
      and addition.turns(kept, grown)
  })
    and (every day: Day { additions.has(day) or now.kept.get(day) == was.kept.get(day) })
    and now.limits == was.limits
    and identical(now.expired, was.expired)
    and identical(now.holds, was.holds)
}

spec fn is_planned(day: Day, plan: Plan) -> Bool {
  plan.receipt.refused.has(day) or any plan_addition(_, planned, _, _) returned made {
    planned == day and (made.addition.lines.is_empty() or plan.additions.get(day) == made.addition)
  }
}

spec fn was_planned(addition: Addition) -> Bool {
  any plan_addition returned made { made.addition == addition }
}

// Works out what to write for each day, and records that in the catalog. It changes no file.
fn plan_batch(folder: Path, edit catalog: Catalog, batch: [Reading], today: Day) -> Plan {
  claim if succeeds { differs_by(old catalog, catalog, result.additions) }
  claim if succeeds {
    result.receipt.refuses_just_closed_days(batch, old catalog, today)
  }

  claim if succeeds {
    every day, _ in result.additions { (old catalog).why_closed(day, today) is none }
  }

  // Each day that isn't refused is planned with just its own readings, and no plan is dropped.
  claim before plan_addition(_, day, _, arrivals) {
    identical(arrivals, batch.filter(reading => reading.day() == day))
  }

  claim if succeeds {
    every reading in batch { is_planned(reading.day(), result) }
  }

  claim if succeeds {
    every _, addition in result.additions { was_planned(addition) }
  }

  var plan = Plan {}
  by_day = batch.group_by(reading => reading.day())
  for day, arrivals in by_day {
    invariant every planned, _ in plan.additions { not _rest.has(planned) }
    invariant differs_by(old catalog, catalog, plan.additions)
    invariant every done, _ in by_day { _rest.has(done) or is_planned(done, plan) }

    if catalog.why_closed(day, today) is some(reason) {
      plan.receipt.refused[day] = Refusal { readings: arrivals.size, reason }
      continue
    }

    kept = catalog.kept.get(day) else KeptDay {}
    DayPlan { addition, added, is_damaged } = take plan_addition(folder, day, kept, arrivals)
    if is_damaged { plan.receipt.damaged.push(day) }
    plan.receipt.added += added
    plan.receipt.repeated += arrivals.size - added
    if added > 0 {
      catalog.record(day, kept.with_extent(addition.file.number, addition.extent))
      plan.additions[day] = addition
    }
  }

  plan
}

// The lines go to the day files first, and count for nothing until the catalog is saved. So a
// crash keeps the whole batch or none of it, however many days it has.
pub fn add(folder: Path, batch: [Reading]) -> Receipt {
  // Nothing is written for a day that has expired, or is closed by the clock.
  claim before day_file.append(_, addition) {
    last catalog_file.load(_) returned loaded
      and last Clock.now() returned moment
      and loaded.why_closed(addition.file.day, Day.containing(moment)) is none
  }

  // Such a day's readings are refused, and no others are.
  claim if succeeds {
    last catalog_file.load(_) returned loaded
      and last Clock.now() returned moment
      and result.refuses_just_closed_days(batch, loaded, Day.containing(moment))
  }

  // All that's planned for the batch is written, and nothing else.
  claim before plan_batch(_, _, planned, _) { identical(planned, batch) }
  claim before day_file.append(_, addition) { was_planned(addition) }
  claim if succeeds {
    last plan_batch returned plan
      and every _, addition in plan.additions { day_file.append(_, addition) returned _ }
  }

  // The catalog is saved last, and only if all the lines are on the disk.
  claim before day_file.append(_, _) { catalog_file.save never called }
  claim before catalog_file.save(_, _) { day_file.append never failed }
  claim if succeeds { catalog_file.save returned _ }

  locked = locking.lock(folder)
  var catalog = catalog_file.load(folder)

  // The clock is read under the lock, since the wait for that may have run past midnight.
  today = Day.containing(Clock.now())
  Plan { receipt, additions } = take plan_batch(folder, edit catalog, batch, today)

  // This comes first, so that readings never take the room that expiry needs.
  reserve.keep(locked, catalog)
  for _, addition in additions {
    invariant every day_file.append(_, done) returned _ { not _rest.has(done.file.day) }
    invariant every day, planned in additions {
      _rest.has(day) or day_file.append(_, planned) returned _
    }

    day_file.append(locked, addition)
  }

  catalog_file.save(locked, catalog)
  receipt
}

// Readers take no lock, so a day may look damaged just because a writer has done away with its
// files. Returns the latest catalog, to read again by, if that may be so of any of these days.
fn catalog_for_retry(folder: Path, catalog: Catalog, damaged: [Day]) -> Catalog? {
  if damaged.is_empty() { return none }
  latest = catalog_file.load(folder)
  if damaged.any(day => latest.has_retired_files(catalog, day)) { latest } else { none }
}

// Returns what a day had when this catalog was loaded, or none if it has expired. Each reading is
// there once, in order of time and then of flue.
pub fn read_day(folder: Path, catalog: Catalog, day: Day) -> Contents? {
  kept = try catalog.kept.get(day)
  var contents = day_parts.load(folder, day, kept)
  if contents.is_damaged() and catalog_for_retry(folder, catalog, [day]) is some(latest) {
    return read_day(folder, latest, day)
  }

  if kept.parts.size > 1 {
    var seen = Set<Text>()
    contents.readings.retain(reading => seen.add(reading.line()))
  }

  contents.readings.sort_by(reading => (reading.time, reading.flue[..], reading.celsius))
  contents
}

spec fn has_loaded_in_full(day: Day, kept: KeptDay?) -> Bool {
  any day_parts.load(_, loaded_day, loaded) returned contents {
    loaded_day == day and kept == loaded and not contents.is_damaged()
  }
}

pub spec fn has_passed(catalog: Catalog, period: Period?) -> Bool {
  every day, kept in catalog.kept {
    (period is some(wanted) and (day < wanted.first or day > wanted.last))
      or has_loaded_in_full(day, kept)
  }
}

// Returns the damage in these kept days. It loads them just as `read` does, so that the two can't
// disagree.
fn find_damage(folder: Path, catalog: Catalog, days: [Day]) -> Map<Day, Damage> {
  claim every day in days {
    result.has(day) or has_loaded_in_full(day, catalog.kept.get(day))
  }

  var damaged = Map<Day, Damage>()
  for day in days {
    if day_parts.load(folder, day, catalog.kept[day]).damage is some(damage) {
      damaged[day] = damage
    }
  }

  damaged
}

pub data Findings { catalog: Catalog, checked: Size, damaged: Map<Day, Damage> }

pub fn check(folder: Path, period: Period?) -> Findings {
  claim if succeeds { catalog_file.load(folder) returned result.catalog }
  claim if succeeds and result.damaged.is_empty() { has_passed(result.catalog, period) }

  var catalog = catalog_file.load(folder)
  loop {
    days = catalog.days_in(period)
    damaged = find_damage(folder, catalog, days)
    latest = catalog_for_retry(folder, catalog, damaged.keys())
      else return Findings { catalog, checked: days.size, damaged }

    catalog = latest
  }
}

pub data Expiry { days: List<Day>, catalog: Catalog, sweep_errors: List<io.Error> }

// The days are gone once the catalog is saved. If a crash or an error then leaves their files
// behind, nothing reads them, and the next expiry deletes them.
pub fn expire(folder: Path) -> Expiry {
  // No file is deleted until the catalog that expires its day is durable.
  claim before sweeping.sweep(_, swept, scope) {
    last catalog_file.save(_, saved) returned _ and identical(saved, swept) and scope is :all_days
  }

  claim after catalog_file.save(_, _) returned _ { sweeping.sweep called }

  // Unlike `add` and `discard`, this reads the clock before the lock. If the wait for that runs
  // past midnight, it goes by the earlier day, and the next expiry takes what has come due since.
  today = Day.containing(Clock.now())
  locked = locking.lock(folder)
  var catalog = catalog_file.load(folder)
  days = catalog.expire(today)
  catalog_file.save(locked, catalog)
  sweep_errors = sweeping.sweep(locked, catalog, :all_days)
  Expiry { days, catalog, sweep_errors }
}

// Expires one day, in the same order of steps as `expire`. A refusal writes nothing.
pub fn discard(folder: Path, day: Day) -> Expiry {
  locked = locking.lock(folder)
  var catalog = catalog_file.load(folder)

  // As in `add`, the clock is read under the lock, so a day that ended during the wait is over.
  today = Day.containing(Clock.now())
  catalog.discard(day, today)
  catalog_file.save(locked, catalog)
  sweep_errors = sweeping.sweep(locked, catalog, :just(Set.of([day])))
  Expiry { days: [day], catalog, sweep_errors }
}

// What became of a damaged day.
pub type Repair = restored | no_good_copy | read_failed(io.Error) | write_failed(io.Error)

// Whether the day now has just the file that was planned from all of its parts, and written.
pub spec fn has_restored(was: Catalog, day: Day, now: KeptDay) -> Bool {
  any restoring.plan_restoration(_, _, planned, kept) returned :rewrite(addition) {
    planned == day
      and was.kept.get(day) == kept
      and day_file.append(_, addition) returned _
      and now.first_number == addition.file.number
      and now.parts == [addition.extent]
  }
}

// Writes the day's new file, and records it in the catalog. Returns none if it needs no repair.
fn repair_day(
  folder: locking.LockedFolder,
  backup: Backup,
  edit catalog: Catalog,
  day: Day,
) -> Repair? {
  // No other day changes, and this one does only once its new file has been written.
  claim rules.has_same_days_and_holds(old catalog, catalog)
  claim every other: Day {
    other == day or catalog.kept.get(other) == (old catalog).kept.get(other)
  }

  claim catalog.kept.get(day) == (old catalog).kept.get(day)
    or (catalog.kept.get(day) is some(now) and has_restored(old catalog, day, now))

  // A file that's written is this day's, and is recorded.
  claim every day_file.append(_, done) returned _ {
    done.file.day == day and rules.confirmed_part(catalog, done.file) == done.extent
  }

  addition = match take restoring.plan_restoration(folder.path, backup, day, catalog.kept[day]) {
    :rewrite(planned) => planned
    :no_good_copy => return :no_good_copy
    :read_failed(error) => return :read_failed(error)
    :sound_after_all => return none
  }

  reserve.keep(folder, catalog) catch error { return :write_failed(error) }
  day_file.append(folder, addition) catch error { return :write_failed(error) }
  catalog.record_restored(day, addition.extent)
  :restored
}

// Returns the days in which a restore may have left files behind. Those are the ones whose new file
// has just failed, and all that were ever restored, since the catalog doesn't say whether an
// earlier run was killed before it had tidied up. Other days' leftovers are for `expire`.
fn days_to_tidy(catalog: Catalog, repairs: Map<Day, Repair>) -> Set<Day> {
  Set.of(catalog.kept.keys().filter(day => {
    was_ever_restored = catalog.kept[day].first_number > 0
    was_ever_restored or repairs.get(day) is some(:write_failed(_))
  }))
}

pub data Restoration { repairs: Map<Day, Repair>, sweep_errors: List<io.Error> }

// The new files count for nothing until the catalog is saved, and the old ones aren't touched
// until then. If a crash leaves those behind, the next restore or expiry deletes them.
pub fn restore(folder: Path, backup_folder: Path) -> Restoration {
  locked = locking.lock(folder)
  var catalog = catalog_file.load(folder)
  backup = Backup.open(backup_folder)
  var repairs = Map<Day, Repair>()
  spec loaded = catalog
  damaged = find_damage(folder, catalog, catalog.days_in(none))
  for day, _ in damaged {
    invariant rules.has_same_days_and_holds(loaded, catalog) and catalog.limits == loaded.limits
    invariant every other, kept in catalog.kept {
      loaded.kept.get(other) == kept or (not _rest.has(other) and has_restored(loaded, other, kept))
    }

    invariant every day_file.append(_, done) returned _ {
      not _rest.has(done.file.day) and rules.confirmed_part(catalog, done.file) == done.extent
    }

    if repair_day(locked, backup, edit catalog, day) is some(repair) { repairs[day] = repair }
  }

  catalog_file.save(locked, catalog)
  sweep_errors = sweeping.sweep(locked, catalog, :just(days_to_tidy(catalog, repairs)))
  Restoration { repairs, sweep_errors }
}
