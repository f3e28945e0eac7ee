// A slow and obvious store, written from the spec. It shares no code with the real one.
import server/scenarios { CommandResult }

pub type DayOfJanuary = Int where 1 <= it <= 6
pub type Hour = Int where 0 <= it <= 2
pub type Inspector = ann | bob
pub type MaxAge = Int where 0 <= it <= 6
pub type Quota = Int where 0 <= it <= 210

pub type Step =
  | add(List<(DayOfJanuary, Hour)>)
  | hold(Inspector, DayOfJanuary, DayOfJanuary)
  | release(Inspector)
  | set_limits(MaxAge, Quota)
  | expire_on(DayOfJanuary)
  | discard(DayOfJanuary)
  | restore

pub fn line(day: DayOfJanuary, hour: Hour) -> Text {
  "2027-01-0{day}T0{hour}:00:00.000Z north 1{day}{hour}\n"
}

const line_size = 35
const all_days: List<DayOfJanuary> = [1, 2, 3, 4, 5, 6]

// A day's first file has the name 0. A line on the disk is none if it's been spoiled.
pub data File {
  day: DayOfJanuary,
  name: Int,
  confirmed: List<Hour> = [],
  on_disk: List<Hour?> = [],
}

fn File.is_in(self, lines: [Hour?]) -> Bool {
  lines.first_items(@confirmed.size) == @confirmed.map(hour => some(hour))
}

fn File.is_sound(self) -> Bool { @is_in(@on_disk) }

pub data Model {
  max_age: Int,
  quota: Int,
  files: List<File> = [],
  names_used: Int = 0,
  backup: List<File> = [],
  holds: List<(Inspector, Int, Int)> = [],
  gone: List<Int> = [],
  today: Int = 6,  // the clock stays where the last expiry set it
}

fn date(day: Int) -> Text { "2027-01-0{day}" }

fn period(first: Int, last: Int) -> Text {
  if first == last { date(first) } else { "{date(first)} to {date(last)}" }
}

fn some_of(count: Int, noun: Str) -> Text { "{count} {noun}{if count == 1 { "" } else { "s" }}" }

pub fn complaint(exit_code: Int, message: Str, stdout: Str = "") -> CommandResult {
  CommandResult { exit_code, stdout, stderr: "flues: {message}\n" }
}

fn Model.size(self) -> Int { @files.sum(file => file.confirmed.size) * line_size }

fn Model.files_of(self, day: Int) -> List<File> { @files.filter(file => file.day == day) }

fn Model.unreadable(self, day: Int) -> Int {
  @files_of(day).filter(file => not file.is_sound()).sum(file => file.confirmed.size)
}

fn Model.damage_note(self, day: Int) -> Text {
  if @unreadable(day) > 0 { "flues: the file for {date(day)} is damaged\n" } else { "" }
}

fn Model.is_held(self, day: Int) -> Bool { @holds.any(((_, first, last)) => first <= day <= last) }

fn Model.limits_text(self) -> Text {
  "max age {some_of(@max_age, "day")}\nquota {some_of(@quota, "byte")}\n"
}

fn Model.size_text(self) -> Text {
  note = if @size() > @quota { ", over quota by {@size() - @quota}" } else { "" }
  "size {@size()} bytes{note}\n"
}

// Returns the lines that can be read.
pub fn Model.lines_of(self, day: Int) -> List<Text> {
  sound = @files_of(day).filter(file => file.is_sound())
  Set.of(sound.flat_map(file => file.confirmed.map(hour => line(file.day, hour)))).keys().sorted()
}

pub fn Model.listing(self) -> Text { all_days.flat_map(day => @lines_of(day)).join("") }

// What `read` gives for the whole of January.
pub fn Model.read_january(self) -> CommandResult {
  var ended = CommandResult { exit_code: if @gone.is_empty() { 0 } else { 1 }, stdout: @listing() }
  for day in all_days {
    if @gone.has(day) { ended.stderr.add("flues: {date(day)} has expired\n") }
    if @unreadable(day) > 0 { ended.exit_code = 3 }
    ended.stderr.add(@damage_note(day))
  }

  ended
}

pub fn Model.check(self) -> CommandResult {
  damaged = all_days.filter(day => @unreadable(day) > 0)
  var stdout = ""
  for day in damaged {
    note = if @is_held(day) { ", held" } else { "" }
    stdout.add("damaged {date(day)}: {some_of(@unreadable(day), "reading")} unreadable{note}\n")
  }

  kept = all_days.count(day => not @files_of(day).is_empty())
  stdout.add("checked {some_of(kept, "day")}, {damaged.size} damaged\n")
  CommandResult { exit_code: if damaged.is_empty() { 0 } else { 3 }, stdout }
}

pub fn Model.status(self) -> Text {
  var text = "{@limits_text()}{@size_text()}expired {some_of(@gone.size, "day")}\n"
  for (inspector, first, last) in @holds { text.add("hold {inspector}: {period(first, last)}\n") }
  for day in 1..=6 {
    count = @files_of(day).sum(file => file.confirmed.size)
    if count == 0 { continue }
    note = if @is_held(day) { ", held" } else { "" }
    text.add("day {date(day)}: {some_of(count, "reading")}, {count * line_size} bytes{note}\n")
  }

  text
}

// Takes the step, and returns how the command should end.
pub fn Model.apply(edit self, step: Step) -> CommandResult {
  match step {
    :add(batch) => @add(batch)
    :hold(inspector, first, last) => {
      if last < first { return complaint(2, "the last day is before the first") }
      if @gone.filter(day => first <= day <= last).max() is some(day) {
        return complaint(1, "nothing was held: {date(day)} has expired")
      }

      @holds.push_unique((inspector, first, last))
      stderr = all_days.filter(day => first <= day <= last).map(day => @damage_note(day)).join("")
      CommandResult { stdout: "held {period(first, last)} for {inspector}\n", stderr }
    }
    :release(inspector) => {
      if not @holds.any(hold => hold.0 == inspector) {
        return complaint(1, "there's no hold named {inspector}")
      }

      @holds.retain(hold => hold.0 != inspector)
      CommandResult { stdout: "released {inspector}\n" }
    }
    :set_limits(max_age, quota) => {
      (@max_age, @quota) = (max_age, quota)
      CommandResult { stdout: @limits_text() }
    }
    :expire_on(today) => @expire(today)
    :discard(day) => @discard(day)
    :restore => @restore()
  }
}

fn Model.add(edit self, batch: [(DayOfJanuary, Hour)]) -> CommandResult {
  var added = 0, repeated = 0, refused = Map<Int, Int>()
  for reading in batch {
    is_new_day = @files_of(reading.0).is_empty()
    if @gone.has(reading.0) or (is_new_day and reading.0 >= @today + 2) {
      refused.increment(reading.0)
    } else if @lines_of(reading.0).has(line(reading.0, reading.1)) {
      repeated += 1
    } else {
      @write(reading.0, reading.1)
      added += 1
    }
  }

  var ended = CommandResult { stdout: "added {some_of(added, "reading")}\n" }
  if repeated > 0 {
    ended.stdout.add("already had {some_of(repeated, "reading")}\n")
  }

  for day, count in refused {
    ended.exit_code = 1
    why = if @gone.has(day) { "has expired" } else { "is after tomorrow" }
    ended.stderr.add("flues: refused {some_of(count, "reading")} for {date(day)}, which {why}\n")
  }

  for day in Set.of(batch.map(reading => reading.0)) { ended.stderr.add(@damage_note(day)) }
  ended
}

fn Model.write(edit self, day: DayOfJanuary, hour: Hour) {
  match @files_of(day).last()?.is_sound() {
    none => @files.push(File { day, name: 0 })
    some(false) => {
      @names_used += 1
      @files.push(File { day, name: @names_used })
    }
    some(true) => {}
  }

  at = @files.find_last_where(file => file.day == day) else panic("it has one now")
  @files[at].confirmed.push(hour)
  @files[at].on_disk.push(hour)
}

fn File.is_mended_by(self, copied: [Hour?]) -> Bool {
  @is_in(copied + @on_disk[min(copied.size, @on_disk.size)..])
}

// The copy is the backup's file of that name, or else all its files for the day together.
fn Model.has_good_copy(self, file: File) -> Bool {
  copies = @backup.filter(other => other.day == file.day)
  var together = List<Hour?>()
  for other in copies {
    for hour in other.on_disk { together.push_unique(hour) }
  }

  file.is_mended_by(together)
    or copies.any(other => other.name == file.name and file.is_mended_by(other.on_disk))
}

fn Model.restore(edit self) -> CommandResult {
  var ended = CommandResult {}
  for day in all_days.filter(day => @unreadable(day) > 0) {
    files = @files_of(day)
    if files.all(file => file.is_sound() or @has_good_copy(file)) {
      @files.retain(file => file.day != day)
      for hour in Set.of(files.flat_map(file => file.confirmed)) { @write(day, hour) }
      ended.stdout.add("restored {date(day)}\n")
    } else {
      ended.exit_code = 3
      ended.stdout.add("no good copy of {date(day)}\n")
    }
  }

  if ended.stdout.is_empty() { ended.stdout = "nothing to restore\n" }
  ended
}

fn Model.expire(edit self, today: Int) -> CommandResult {
  @today = today
  gone_before = @gone.size
  for day in 1..today - @max_age { @expire_unless_held(day) }
  for day in 1..today {
    if @size() > @quota { @expire_unless_held(day) }
  }

  stdout = @gone[gone_before..].map(day => "expired {date(day)}\n").join("") + @size_text()
  if @size() <= @quota { return CommandResult { stdout } }
  excess = some_of(@size() - @quota, "byte")
  complaint(4, "still over quota by {excess}: what's left is held, or from today on", stdout)
}

fn Model.discard(edit self, day: Int) -> CommandResult {
  if not @gone.has(day) {
    refusal = "nothing was discarded: {date(day)}"
    if day >= @today {
      return complaint(1, "{refusal} is today or later, so readings are still arriving")
    }

    if @files_of(day).is_empty() { return complaint(1, "{refusal} never had readings") }
    if @is_held(day) { return complaint(1, "{refusal} is held") }
    @expire_unless_held(day)
  }

  CommandResult { stdout: "expired {date(day)}\n{@size_text()}" }
}

fn Model.expire_unless_held(edit self, day: Int) {
  if @is_held(day) { return }
  if @files.any(file => file.day == day) { @gone.push(day) }
  @files.retain(file => file.day != day)
}
