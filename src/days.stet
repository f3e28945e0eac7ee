// Calendar days in UTC, which are the unit of storage, expiry and holds.
import bytes { Bytes }
import time

// The number of days since 1970-01-01, within the years 0 to 9999.
pub type Day = distinct Int where -719_528 <= Int(it) <= 2_932_896

// The same as a plain number, which is saved in fewer bytes than a Day's text.
pub type DayNumber = Int where -719_528 <= it <= 2_932_896

pub fn Day.containing(moment: Moment) -> Day { Day(time.date(moment).day_number()) }

pub Day is Shown {
  fn text(self) -> Text { "{time.Date.from_day_number(Int(self))}" }
}

pub Day is FromText {
  misfit = "has to be a date, such as 2027-01-06"

  fn read(text: Str) -> Day? { time.Date.parse(text).map(date => Day(date.day_number())) }
}

// The days from first to last, including both.
pub data Period { first: Day, last: Day }

pub Period is Bytes

pub Period is Shown {
  fn text(self) -> Text {
    if @first == @last { "{@first}" } else { "{@first} to {@last}" }
  }
}

pub fn Period.has(self, day: Day) -> Bool { @first <= day <= @last }

test "a day reads back from its text" (day: Day) { expect Day.read("{day}") == day }

expect "{Day.containing(Moment.from_seconds(86_399))}" == "1970-01-01"
expect "{Day.containing(Moment.from_seconds(86_400))}" == "1970-01-02"
expect "{Day.containing(Moment.from_seconds(-1))}" == "1969-12-31"
