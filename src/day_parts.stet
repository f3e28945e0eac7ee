// Reads a day's parts, and judges each one sound or damaged.
//
// A part is sound if it passes two tests: `read_part` finds its confirmed length and checksum, and
// `parse` finds that its lines are readings. Any problem is damage, even an error from the system.
// That's how `read`, `check`, `hold` and `restore` judge it, all by `load_part`.
//
// `add` is meant to differ in two ways, which `readable_lines` gives.
import crc
import io
import ./catalog { DayFile, Extent, KeptDay }
import ./day_file { DamagedDay, confirmed_bytes, is_confirmed_by }
import ./days { Day }
import ./readings { Reading }

// Why a file gave no readings. One that the system won't let us open or read may still be sound.
pub type Problem = wrong(DamagedDay) | read_failed(io.Error)

pub Problem is Shown {
  fn text(self) -> Text {
    match self {
      :wrong(damage) => "{damage}"
      :read_failed(error) => error.unquoted()
    }
  }
}

// Returns the error if it's the disk's or the system's, and so says nothing about this one file.
fn Problem.system_error(self) -> io.Error? {
  :read_failed(error) = self else return none
  if error.reason is :denied | :is_folder | :not_file | :invalid { none } else { error }
}

// How many of a day's readings can't be read, and why.
pub data Damage { unreadable: Int = 0, problems: List<Problem> = [] }

// Returns the files that a part may be in. A reader that tries them in this order can't miss a
// restored file as it's renamed.
pub fn places_of(day: Day, kept: KeptDay, at: Size) -> List<DayFile> {
  file = DayFile { day, number: kept.first_number + at }
  if at == 0 and file.number > 0 { [file, DayFile { day, number: 0 }] } else { [file] }
}

// The confirmed lines of one of a day's parts, and the file that has them.
data ConfirmedPart { file: DayFile, lines: List<u8> }

fn read_part(folder: Path, day: Day, kept: KeptDay, at: Size) -> ConfirmedPart {
  claim if succeeds { is_confirmed_by(result.lines, kept.parts[at]) }
  claim if succeeds {
    result.file.day == day and kept.part_in(result.file.number) == at
  }

  for file in places_of(day, kept, at) {
    lines = confirmed_bytes(folder, file, kept.parts[at]) catch e {
      match e {
        DamagedDay(_) => continue
        io.Error(error) => fail Problem.read_failed(error)
      }
    }

    return ConfirmedPart { file, lines }
  }

  fail Problem.wrong(DamagedDay { day })
}

fn parse(day: Day, lines: [u8]) -> List<Reading> {
  var parsed = List<Reading>()
  for line in lines.split('\n') {
    if line.is_empty() { continue }
    parsed.push(Reading.parse(line) catch _ { fail Problem.wrong(DamagedDay { day }) })
  }

  parsed
}

// Whether these lines, from anywhere, would load as the part that has this extent.
pub fn is_sound(day: Day, lines: [u8], extent: Extent) -> Bool {
  if lines.size != extent.bytes or crc.crc32(0, lines) != extent.checksum { return false }
  _ = parse(day, lines) catch _ { return false }
  true
}

pub data SoundPart { lines: List<u8>, readings: List<Reading> }

// Fails with a Problem if the part is damaged.
pub fn load_part(folder: Path, day: Day, kept: KeptDay, at: Size) -> SoundPart {
  ConfirmedPart { lines, .. } = take read_part(folder, day, kept, at)
  readings = parse(day, lines)
  SoundPart { lines, readings }
}

// The readings of a day's sound parts, and what's wrong with any others.
pub data Contents { readings: List<Reading>, damage: Damage? }

pub fn Contents.is_damaged(self) -> Bool { @damage is not none }

// The readings are in the order of the files' lines, and one may be in several files.
pub fn load(folder: Path, day: Day, kept: KeptDay) -> Contents {
  // Only confirmed lines become readings, and the day is damaged unless all of its parts did.
  claim before parse(_, lines) { last read_part returned sound and lines == sound.lines }
  claim every at in 0..kept.parts.size { read_part(folder, day, kept, at) called }
  claim result.is_damaged() == (read_part failed or parse failed)

  var readings = List<Reading>(), damage = Damage {}
  for at, extent in kept.parts {
    // The lines are freed here, before the readings are gathered, since a busy day's are large.
    parsed = load_part(folder, day, kept, at).readings catch problem {
      damage.unreadable += extent.readings
      damage.problems.push_unique(problem)
      continue
    }

    readings.append(parsed)
  }

  Contents { readings, damage: if damage.problems.is_empty() { none } else { damage } }
}

// The lines of a day's sound files, and the file that takes its next ones.
pub data Readable { parts: List<List<u8>>, next_file: DayFile, is_damaged: Bool }

// Judges a day's parts for `add`.
// - It doesn't parse them, since `add` only compares lines, and a logger runs it for every batch.
// - It fails on an error that's the disk's or the system's. To take that for damage would give a
//   sound day a second file.
pub fn readable_lines(folder: Path, day: Day, kept: KeptDay) -> Readable {
  claim if succeeds {
    result.next_file.day == day and kept.may_grow_in(result.next_file.number)
  }

  claim if succeeds {
    every at in 0..kept.parts.size { read_part(folder, day, kept, at) called }
  }

  claim if succeeds {
    every lines: List<u8> {
      result.parts.has(lines) == any read_part returned sound { sound.lines == lines }
    }
  }

  var parts = List<List<u8>>(), is_damaged = false
  var next_file = DayFile { day, number: kept.next_number() }
  for at in 0..kept.parts.size {
    sound = read_part(folder, day, kept, at) catch problem {
      if problem.system_error() is some(error) { fail error }
      is_damaged = true
      continue
    }

    if at == kept.parts.size - 1 { next_file = sound.file }
    parts.push(take sound.lines)
  }

  Readable { parts, next_file, is_damaged }
}
