// A reading, and the line of text that stands for it in the input, in the output and on disk.
import time
import ./days { Day }

pub type Name = Text where is_name(it), "has to be one word"

pub data Reading { time: Moment, flue: Name, celsius: F64 }

pub table LineProblem | message: Str {
  not_utf8            | "it isn't UTF-8"
  bad_shape           | "expected TIME FLUE CELSIUS"
  bad_time            | "the time has to be like 2027-01-06T08:00:00Z"
  bad_flue            | "the flue's name has a control character in it"
  bad_temperature     | "the temperature has to be a number"
  unfinished          | "it has no line feed, so it may be cut short"
}

fn is_name(text: Str) -> Bool {
  if text.is_empty() { return false }
  for char in text.chars {
    if char.is_space() or char.is_unsafe_to_print() { return false }
  }

  true
}

pub fn Reading.parse(line: [u8]) -> Reading {
  text = line.utf8() else fail LineProblem.not_utf8
  [timestamp, flue, celsius] = text.words().list() else fail LineProblem.bad_shape
  Reading {
    time: time.parse(timestamp) else fail LineProblem.bad_time,
    flue: Name.of(flue) else fail LineProblem.bad_flue,
    celsius: celsius.to_float() else fail LineProblem.bad_temperature,
  }
}

// However a reading was spelled when it came in, it has just this one line, with no line feed.
pub fn Reading.line(self) -> Text { "{time.format(@time)} {@flue} {@celsius}" }

pub fn Reading.day(self) -> Day { Day.containing(@time) }
