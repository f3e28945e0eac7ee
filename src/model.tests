// A slow and obvious store, written from the spec. It shares no code with the real one.

pub type DayOfJanuary = Int where 1 <= it <= 6
pub type Hour = Int where 0 <= it <= 2
pub type Inspector = ann | bob
pub type MaxAge = Int where 0 <= it <= 6
pub type Quota = Int where 0 <= it <= 210

pub type Step =
  | add(List<(DayOfJanuary, Hour)>)
  | hold(Inspector, DayOfJanuary, DayOfJanuary)
  | release(Inspector)
  | set_limits(MaxAge, Quota)
  | expire_on(DayOfJanuary)

pub fn line(day: DayOfJanuary, hour: Hour) -> Text {
  "2027-01-0{day}T0{hour}:00:00.000Z north 1{day}{hour}\n"
}

pub data Model {
  max_age: Int,
  quota: Int,
  readings: List<(DayOfJanuary, Hour)> = [],
  holds: List<(Inspector, Int)> = [],
  gone: List<Int> = [],
}

pub fn Model.listing(self) -> Text {
  @readings.sorted().map(((day, hour)) => line(day, hour)).join("")
}

fn Model.is_over_quota(self) -> Bool { @listing().size > @quota }

// Takes the step, and returns the exit code that the command should have.
pub fn Model.apply(edit self, step: Step) -> Int {
  match step {
    :add(batch) => {
      for reading in batch {
        if not @gone.has(reading.0) { @readings.push_unique(reading) }
      }

      if batch.any(((day, _)) => @gone.has(day)) { return 1 }
    }
    :hold(inspector, first, last) => {
      if last < first { return 2 }
      if @gone.any(day => first <= day <= last) { return 1 }
      for day in first..=last { @holds.push((inspector, day)) }
    }
    :release(inspector) => {
      if not @holds.any(hold => hold.0 == inspector) { return 1 }
      @holds.retain(hold => hold.0 != inspector)
    }
    :set_limits(max_age, quota) => (@max_age, @quota) = (max_age, quota)
    :expire_on(today) => {
      for day in 1..today - @max_age { @expire_unless_held(day) }
      for day in 1..today {
        if @is_over_quota() { @expire_unless_held(day) }
      }

      if @is_over_quota() { return 4 }
    }
  }

  0
}

fn Model.expire_unless_held(edit self, day: Int) {
  if @holds.any(hold => hold.1 == day) { return }
  if @readings.any(reading => reading.0 == day) { @gone.push(day) }
  @readings.retain(reading => reading.0 != day)
}
