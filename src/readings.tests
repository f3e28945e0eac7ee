fn respelled(line: Str) -> Text { Reading.parse(line).line() }

expect respelled("2027-01-06T08:00:00Z north 182.50") == "2027-01-06T08:00:00.000Z north 182.5"
expect respelled(" 2027-01-06T09:00:00+01:00\tsüd  -4 ") == "2027-01-06T08:00:00.000Z süd -4"

expect respelled("2027-01-06T08:00:00.000001Z 1 0.0078125")
  == "2027-01-06T08:00:00.000001Z 1 0.0078125"

expect "{Reading.parse("2027-01-06T00:30:00+01:00 north 1").day()}" == "2027-01-05"

test "a line that isn't a reading says what's wrong with it" {
  expect Reading.parse([0xff]) fails :not_utf8
  expect Reading.parse("2027-01-06T08:00:00Z north") fails :bad_shape
  expect Reading.parse("2027-01-06T08:00:00Z north 1 2") fails :bad_shape
  expect Reading.parse("2027-02-30T08:00:00Z north 1") fails :bad_time
  expect Reading.parse("2027-01-06T08:00:00 north 1") fails :bad_time
  expect Reading.parse("2027-01-06T08:00:00Z a\u{1b}b 1") fails :bad_flue
  expect Reading.parse(
    "2027-01-06T08:00:00Z north {each("hot", "nan", "inf", "1e999")}"
  ) fails :bad_temperature
}

type Millis = Int where time.min_millis <= it <= time.max_millis
type Micros = Int where 0 <= it < 1000
type Finite = F64 where it.is_finite()

test "a reading reads back from its line" (
  ms: Millis,
  micros: Micros,
  flue: Name,
  celsius: Finite,
) {
  reading = Reading { time: Moment.from_ms(ms) + 1us * micros, flue, celsius }
  expect Reading.parse(reading.line()) == reading
  expect not reading.line().has('\n')
}
