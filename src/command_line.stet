// What can be typed. The comments on the commands and their options are the text of --help.
import cli
import settings
import ./days { Day, Period }
import ./readings { Name }

// Keeps flue temperatures in daily files, and expires them by age and quota unless they're held.
pub data Options { store: cli.File, command: Command }

pub type Command =
  | init(FirstLimits)  // make a store in a new or empty folder
  | limits(NewLimits)  // change the age limit or the quota
  | add(reading: ReadingWords)  // add TIME FLUE CELSIUS, or else such lines from standard input
  | read(first: Day?, last: Day?, ReadFilter)  // print the readings of a day, a period or all days
  | hold(name: NewHoldName, first: Day, last: Day?)  // protect a day or a period from expiry
  | release(name: Name)  // remove the holds that have this name
  | expire  // delete the oldest days, as the limits require
  | discard(day: Day)  // expire one past day now, damaged or sound, unless it's held
  | status  // show what the store has
  | check(first: Day?, last: Day?)  // look for damage in a day, a period or all days
  | restore(folder: cli.File)  // mend the damaged days from a backup of the store's folder

pub data FirstLimits {
  max_age: Size,     // how many days to keep before today
  quota: ByteCount,  // how large the day files may be in all, such as 500M
}

pub data NewLimits {
  max_age: Size?,     // how many days to keep before today
  quota: ByteCount?,  // how large the day files may be in all, such as 500M
}

pub type ReadingWords = List<Text> where it.size is 0 | 3, "has to be TIME FLUE CELSIUS"

// If the name were left out, the first day would take its place. Older stores may have such names,
// so `release` takes any.
pub type NewHoldName = Name where not is_shaped_like_date(it), "a hold's name can't be a date"

fn is_shaped_like_date(text: Str) -> Bool {
  text.size == 10 and every at, byte in text.bytes {
    if at is 4 | 7 { byte == '-' } else { '0' <= byte <= '9' }
  }
}

pub data ReadFilter {
  flue: Name?,  // print only this flue's readings
}

pub Options is cli.Cli { store as "STORE", command as "COMMAND" }
pub FirstLimits is cli.Cli { max_age as "--max-age DAYS", quota as "--quota SIZE" }
pub NewLimits is cli.Cli { max_age as "--max-age DAYS", quota as "--quota SIZE" }
pub ReadFilter is cli.Cli { flue as "--flue NAME" }

pub data ByteCount { bytes: Size }

pub ByteCount is Shown {
  fn text(self) -> Text { "{@bytes}" }
}

pub ByteCount is FromText {
  misfit = "has to be a size, such as 4096, 64K, 500M or 2G"

  fn read(text: Str) -> ByteCount? {
    ByteCount { bytes: try Size.of(try settings.SizeBase.binary.parse_size(text)) }
  }
}

pub data BackwardPeriod {}

// With no last day, the period is the first day alone.
pub fn period_of(first: Day, last: Day?) -> Period {
  period = Period { first, last: last else first }
  if period.last < first { fail BackwardPeriod {} }
  period
}
