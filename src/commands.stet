// Each command's messages and exit code. The work itself is in store.stet.
//
// A command gives its warnings before it prints anything, since printing to a closed pipe ends the
// program. Only `read` doesn't, as it warns and prints a day at a time.
import io
import ./batches { BadLine, read_batch }
import ./catalog { AlreadyExpired, Catalog, Hold, Limits, NoSuchHold, WhyNotDiscarded }
import ./catalog_file { CatalogProblem }
import ./command_line {
  BackwardPeriod, Command, FirstLimits, NewLimits, ReadFilter, ReadingWords, period_of,
}
import ./day_file { DamagedDay }
import ./day_parts { Damage }
import ./days { Day, Period }
import ./locking
import ./readings { Name }
import ./rules
import ./run_facts { has_warned_of_quota, is_confirmed, is_discardable }
import ./store
import ./sweeping

pub table Outcome | exit_code: u8 {
  done            | 0
  refused         | 1
  bad_input       | 2
  failed          | 3
  over_quota      | 4
}

fn warn(message: Str) { io.print_error("flues: {message}") }

fn complain(outcome: Outcome, message: Str) -> Outcome {
  warn(message)
  outcome
}

// The number has no commas in it, so that a script can read it.
fn counted(count: Int, noun: Str) -> Text {
  if count == 1 { "1 {noun}" } else { "{count} {noun}s" }
}

fn print_limits(limits: Limits) {
  Console.print("max age {counted(limits.max_age_days, "day")}")
  Console.print("quota {counted(limits.quota_bytes, "byte")}")
}

fn print_size(catalog: Catalog) {
  note = if catalog.excess() is some(excess) { ", over quota by {excess}" } else { "" }
  Console.print("size {counted(catalog.size(), "byte")}{note}")
}

fn init(folder: Path, given: FirstLimits) -> Outcome {
  limits = Limits { max_age_days: given.max_age, quota_bytes: given.quota.bytes }
  store.create(folder, limits) catch store.FolderNotEmpty(_) {
    return complain(:refused, "a new store needs a folder that's new or empty")
  }

  print_limits(limits)
  :done
}

fn change_limits(folder: Path, given: NewLimits) -> Outcome {
  print_limits(store.set_limits(folder, given.max_age, given.quota?.bytes))
  :done
}

fn add(folder: Path, words: ReadingWords) -> Outcome {
  claim before store.add(_, stored) {
    last read_batch returned parsed and identical(stored, parsed)
  }

  // All input is read before the store is locked, so that a slow sender holds nobody up.
  batch = read_batch(words) catch e {
    reason = match e {
      readings.LineProblem(problem) => "{problem.message}"
      BadLine(line) => "line {line.number}: {line.problem.message}"
      io.Error(error) => error.unquoted()
    }

    return complain(:bad_input, "nothing was added: {reason}")
  }

  receipt = store.add(folder, batch)

  for day, refusal in receipt.refused {
    warn("refused {counted(refusal.readings, "reading")} for {day}, which {refusal.reason.message}")
  }

  for day in receipt.damaged { warn("{DamagedDay { day }}") }
  Console.print("added {counted(receipt.added, "reading")}")
  if receipt.repeated > 0 {
    Console.print("already had {counted(receipt.repeated, "reading")}")
  }

  if receipt.refused.is_empty() { :done } else { :refused }
}

fn print_readings(folder: Path, period: Period?, filter: ReadFilter) -> Outcome {
  catalog = catalog_file.load(folder)

  // Someone who names a period is told of its expired days, lest they pass for days with no
  // readings.
  var days = catalog.days_in(period)
  if period is some(named) { days = (days + catalog.expired_in(named)).sorted() }

  var has_damage = false, has_expired = false
  for day in days {
    contents = store.read_day(folder, catalog, day) else {
      warn("{day} has expired")
      has_expired = true
      continue
    }

    if contents.damage is some(damage) {
      has_damage = true
      for problem in damage.problems { warn("{problem}") }
    }

    for reading in contents.readings {
      if filter.flue is none or filter.flue == reading.flue { Console.print(reading.line()) }
    }
  }

  if has_damage { :failed } else if has_expired { :refused } else { :done }
}

fn warn_of_failed_reads(damage: Damage) {
  for problem in damage.problems {
    if problem is :read_failed(_) { warn("{problem}") }
  }
}

fn place_hold(folder: Path, hold: Hold) -> Outcome {
  damaged = store.place_hold(folder, hold) catch AlreadyExpired(gone) {
    return complain(:refused, "nothing was held: {gone.day} has expired")
  }

  for day, damage in damaged {
    warn("{DamagedDay { day }}")
    warn_of_failed_reads(damage)
  }

  Console.print("held {hold.period} for {hold.name}")
  :done
}

fn release(folder: Path, name: Name) -> Outcome {
  store.release(folder, name) catch NoSuchHold(_) {
    return complain(:refused, "there's no hold named {name}")
  }

  Console.print("released {name}")
  :done
}

fn warn_of_leftover(error: io.Error) {
  claim not has_warned_of_quota()

  warn("couldn't clean up {error.unquoted()}")

  // Whatever the folder is called, this message parts from the other right after "flues: ".
  prove every io.print_error(text) returned _ { text.size > 7 and text[7] == 'c' }
}

fn report_expiry(expiry: store.Expiry) {
  for error in expiry.sweep_errors { warn_of_leftover(error) }
  for day in expiry.days { Console.print("expired {day}") }
  print_size(expiry.catalog)
}

fn expire(folder: Path) -> Outcome {
  // The warning is given just when the saved catalog is over quota, and before any other output.
  claim before Console.print(_) {
    last catalog_file.save(_, saved) returned _
      and rules.is_over_quota(saved) == has_warned_of_quota()
  }

  // That holds whatever fails after the save.
  claim catalog_file.save never returned _
    or (last catalog_file.save(_, saved) returned _
      and rules.is_over_quota(saved) == has_warned_of_quota())

  expiry = store.expire(folder)
  excess = expiry.catalog.excess()
  if excess is some(bytes) {
    warn("still over quota by {counted(bytes, "byte")}: what's left is held, or from today on")
  }

  report_expiry(expiry)
  if not expiry.sweep_errors.is_empty() { return :failed }
  if excess is none { :done } else { :over_quota }
}

fn discard(folder: Path, day: Day) -> Outcome {
  // It saves only if the day may be discarded, and refuses only if it may not.
  claim before catalog_file.save(_, _) { is_discardable(day) }
  claim if succeeds { (result is :refused) == not is_discardable(day) }

  // A refusal changes nothing.
  claim never uses files except [files.read, locking.lock, catalog_file.save, sweeping.sweep]
  claim if succeeds and result is :refused {
    catalog_file.save never called and sweeping.sweep never called
  }

  // No other day loses a reading, from the catalog or from its files.
  claim before catalog_file.save(_, now) {
    last catalog_file.load(_) returned was and rules.keeps_other_days(was, now, day)
  }

  claim before sweeping.delete(_, file) { file.day == day }
  claim day_file.open_at never called and sweeping.move_into_place never called

  // The day's files are swept, even if it had expired before.
  claim catalog_file.save never returned _
    or (last sweeping.sweep(_, swept, scope) returned _
      and scope.has(day)
      and not swept.kept.has(day))

  // It's done only once the day is gone for good, and no deletion has failed.
  claim if succeeds and result is :done { is_confirmed(:discard(day)) }
  claim sweeping.delete never failed or (succeeds and result is :failed)

  expiry = store.discard(folder, day) catch WhyNotDiscarded(reason) {
    return complain(:refused, "nothing was discarded: {day} {reason.message}")
  }

  report_expiry(expiry)
  if expiry.sweep_errors.is_empty() { :done } else { :failed }
}

fn held_note(catalog: Catalog, day: Day) -> Text {
  if catalog.is_held(day) { ", held" } else { "" }
}

fn status(folder: Path) -> Outcome {
  catalog = catalog_file.load(folder)
  print_limits(catalog.limits)
  print_size(catalog)
  Console.print("expired {counted(catalog.expired.size, "day")}")
  for hold in catalog.holds { Console.print("hold {hold.name}: {hold.period}") }
  for day in catalog.kept.keys().sorted() {
    kept = catalog.kept[day]
    note = held_note(catalog, day)
    Console.print("day {day}: {counted(kept.readings(), "reading")}, {kept.bytes()} bytes{note}")
  }

  :done
}

fn check(folder: Path, period: Period?) -> Outcome {
  // It changes nothing, and holds nobody up.
  claim never uses files except [files.read]
  claim never uses io.lock

  // It passes only if each kept day of the period has loaded in full, as it would for `read`.
  claim if succeeds and result is :done {
    any catalog_file.load(_) returned catalog { store.has_passed(catalog, period) }
  }

  found = store.check(folder, period)

  for _, damage in found.damaged { warn_of_failed_reads(damage) }
  for day, damage in found.damaged {
    note = held_note(found.catalog, day)
    Console.print("damaged {day}: {counted(damage.unreadable, "reading")} unreadable{note}")
  }

  Console.print("checked {counted(found.checked, "day")}, {found.damaged.size} damaged")
  if found.damaged.is_empty() { :done } else { :failed }
}

fn restore(folder: Path, backup: Path) -> Outcome {
  found = io.stat(backup) catch io.Error { reason: :invalid, .. } { none }
  if found?.kind != :folder {
    return complain(:bad_input, "{backup.display()} isn't a folder")
  }

  restoration = store.restore(folder, backup)

  for day, repair in restoration.repairs {
    if repair is :read_failed(error) | :write_failed(error) {
      warn("couldn't restore {day}: {error.unquoted()}")
    }
  }

  for error in restoration.sweep_errors { warn_of_leftover(error) }
  if restoration.repairs.is_empty() { Console.print("nothing to restore") }
  for day, repair in restoration.repairs {
    match repair {
      :restored => Console.print("restored {day}")
      :no_good_copy | :read_failed(_) => Console.print("no good copy of {day}")
      :write_failed(_) => {}
    }
  }

  is_sound = restoration.repairs.all((_, repair) => repair is :restored)
  if is_sound and restoration.sweep_errors.is_empty() { :done } else { :failed }
}

fn dispatch(folder: Path, command: Command) -> Outcome {
  match command {
    :init(limits) => init(folder, limits)
    :limits(limits) => change_limits(folder, limits)
    :add(words) => add(folder, words)
    :read(first, last, filter) =>
      print_readings(folder, first.map(day => period_of(day, last)), filter)
    :hold(name, first, last) => place_hold(folder, Hold { name, period: period_of(first, last) })
    :release(name) => release(folder, name)
    :expire => expire(folder)
    :discard(day) => discard(folder, day)
    :status => status(folder)
    :restore(backup) => restore(folder, backup.path())
    :check(first, last) => check(folder, first.map(day => period_of(day, last)))
  }
}

pub fn run(folder: Path, command: Command) -> Outcome {
  dispatch(folder, command) catch e {
    match e {
      BackwardPeriod(_) => complain(:bad_input, "the last day is before the first")
      CatalogProblem(problem) => complain(:failed, problem.message)
      io.Error(error) => complain(:failed, error.unquoted())
    }
  }
}
