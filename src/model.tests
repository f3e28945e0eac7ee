// A slow and obvious store, written from the spec. It shares no code with the real one.
import server/scenarios { CommandResult }

pub type DayOfJanuary = Int where 1 <= it <= 6
pub type Hour = Int where 0 <= it <= 2
pub type Inspector = ann | bob
pub type MaxAge = Int where 0 <= it <= 6
pub type Quota = Int where 0 <= it <= 210

pub type Step =
  | add(List<(DayOfJanuary, Hour)>)
  | hold(Inspector, DayOfJanuary, DayOfJanuary)
  | release(Inspector)
  | set_limits(MaxAge, Quota)
  | expire_on(DayOfJanuary)

pub fn line(day: DayOfJanuary, hour: Hour) -> Text {
  "2027-01-0{day}T0{hour}:00:00.000Z north 1{day}{hour}\n"
}

const line_size = 35

pub data Model {
  max_age: Int,
  quota: Int,
  readings: List<(DayOfJanuary, Hour)> = [],
  holds: List<(Inspector, Int, Int)> = [],
  gone: List<Int> = [],
  today: Int = 6,  // the clock stays where the last expiry set it
}

fn date(day: Int) -> Text { "2027-01-0{day}" }

fn period(first: Int, last: Int) -> Text {
  if first == last { date(first) } else { "{date(first)} to {date(last)}" }
}

fn some_of(count: Int, noun: Str) -> Text { "{count} {noun}{if count == 1 { "" } else { "s" }}" }

pub fn complaint(exit_code: Int, message: Str, stdout: Str = "") -> CommandResult {
  CommandResult { exit_code, stdout, stderr: "flues: {message}\n" }
}

fn Model.size(self) -> Int { @readings.size * line_size }

fn Model.is_held(self, day: Int) -> Bool { @holds.any(((_, first, last)) => first <= day <= last) }

fn Model.limits_text(self) -> Text {
  "max age {some_of(@max_age, "day")}\nquota {some_of(@quota, "byte")}\n"
}

fn Model.size_text(self) -> Text {
  note = if @size() > @quota { ", over quota by {@size() - @quota}" } else { "" }
  "size {@size()} bytes{note}\n"
}

pub fn Model.lines_of(self, wanted: Int) -> List<Text> {
  @readings.filter(((day, _)) => day == wanted).sorted().map(((day, hour)) => line(day, hour))
}

pub fn Model.listing(self) -> Text {
  @readings.sorted().map(((day, hour)) => line(day, hour)).join("")
}

// What `read` gives for the whole of January.
pub fn Model.read_january(self) -> CommandResult {
  CommandResult {
    exit_code: if @gone.is_empty() { 0 } else { 1 },
    stdout: @listing(),
    stderr: @gone.sorted().map(day => "flues: {date(day)} has expired\n").join(""),
  }
}

pub fn Model.status(self) -> Text {
  var text = "{@limits_text()}{@size_text()}expired {some_of(@gone.size, "day")}\n"
  for (inspector, first, last) in @holds { text.add("hold {inspector}: {period(first, last)}\n") }
  for day in 1..=6 {
    count = @lines_of(day).size
    if count == 0 { continue }
    note = if @is_held(day) { ", held" } else { "" }
    text.add("day {date(day)}: {some_of(count, "reading")}, {count * line_size} bytes{note}\n")
  }

  text
}

// Takes the step, and returns how the command should end.
pub fn Model.apply(edit self, step: Step) -> CommandResult {
  match step {
    :add(batch) => @add(batch)
    :hold(inspector, first, last) => {
      if last < first { return complaint(2, "the last day is before the first") }
      if @gone.filter(day => first <= day <= last).max() is some(day) {
        return complaint(1, "nothing was held: {date(day)} has expired")
      }

      @holds.push_unique((inspector, first, last))
      CommandResult { stdout: "held {period(first, last)} for {inspector}\n" }
    }
    :release(inspector) => {
      if not @holds.any(hold => hold.0 == inspector) {
        return complaint(1, "there's no hold named {inspector}")
      }

      @holds.retain(hold => hold.0 != inspector)
      CommandResult { stdout: "released {inspector}\n" }
    }
    :set_limits(max_age, quota) => {
      (@max_age, @quota) = (max_age, quota)
      CommandResult { stdout: @limits_text() }
    }
    :expire_on(today) => @expire(today)
  }
}

fn Model.add(edit self, batch: [(DayOfJanuary, Hour)]) -> CommandResult {
  var added = 0, repeated = 0, refused = Map<Int, Int>()
  for reading in batch {
    is_new_day = @lines_of(reading.0).is_empty()
    if @gone.has(reading.0) or (is_new_day and reading.0 >= @today + 2) {
      refused.increment(reading.0)
    } else if @readings.has(reading) {
      repeated += 1
    } else {
      @readings.push(reading)
      added += 1
    }
  }

  var ended = CommandResult { stdout: "added {some_of(added, "reading")}\n" }
  if repeated > 0 {
    ended.stdout.add("already had {some_of(repeated, "reading")}\n")
  }

  for day, count in refused {
    ended.exit_code = 1
    why = if @gone.has(day) { "has expired" } else { "is after tomorrow" }
    ended.stderr.add("flues: refused {some_of(count, "reading")} for {date(day)}, which {why}\n")
  }

  ended
}

fn Model.expire(edit self, today: Int) -> CommandResult {
  @today = today
  gone_before = @gone.size
  for day in 1..today - @max_age { @expire_unless_held(day) }
  for day in 1..today {
    if @size() > @quota { @expire_unless_held(day) }
  }

  stdout = @gone[gone_before..].map(day => "expired {date(day)}\n").join("") + @size_text()
  if @size() <= @quota { return CommandResult { stdout } }
  excess = some_of(@size() - @quota, "byte")
  complaint(4, "still over quota by {excess}: what's left is held, or from today on", stdout)
}

fn Model.expire_unless_held(edit self, day: Int) {
  if @is_held(day) { return }
  if @readings.any(reading => reading.0 == day) { @gone.push(day) }
  @readings.retain(reading => reading.0 != day)
}
