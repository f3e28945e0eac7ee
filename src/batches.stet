// Reads what `add` is given, from its arguments or else from standard input.
import io
import ./command_line { ReadingWords }
import ./readings { Reading }

const byte_order_mark = "\u{feff}"

pub data BadLine { number: Int, problem: readings.LineProblem }

pub fn read_batch(words: ReadingWords) -> List<Reading> {
  // Once they're joined, a blank argument would let another that has two words fill its place.
  if words.any(word => word.trim().is_empty()) { fail readings.LineProblem.bad_shape }
  if not words.is_empty() { return [Reading.parse(words.join(" "))] }

  input = io.read_stdin()
  lines = (input.strip_prefix(byte_order_mark) else input[..]).split('\n').list()
  var batch = List<Reading>()
  for at, line in lines {
    if line.trim().is_empty() { continue }
    number = at + 1

    // A sender that dies partway through "182.5" leaves "18", which would pass for a temperature.
    if number == lines.size { fail BadLine { number, problem: :unfinished } }
    batch.push(Reading.parse(line) catch problem { fail BadLine { number, problem } })
  }

  batch
}
