// A day's file has a line for each reading. It only ever grows at its end, a batch at a time, but a
// batch's lines may not be in the order in which they arrived. The catalog says how much of the
// file is confirmed, so whatever a crash has left after that is ignored, and needs no parsing.
//
// A damaged file is never written to. The day's later readings go to a file with the next number.
import crc
import io
import ./catalog { DayFile, Extent, KeptDay }
import ./days { Day }
import ./line_sets { has_line, remove_lines }
import ./locking { LockedFolder }
import ./readings { Reading }

// The file is missing, is too short, or doesn't have the checksum that the catalog has.
pub data DamagedDay { day: Day }

pub DamagedDay is Shown {
  fn text(self) -> Text { "the file for {@day} is damaged" }
}

// The lines to write after the part of a day's file that's confirmed, and its extent with them.
pub data Addition { file: DayFile, start: Size, lines: List<u8>, extent: Extent }

// Whether the lines go right after all that the day has, and the new extent covers just them and
// what their file had.
pub spec fn Addition.continues(self, kept: KeptDay) -> Bool {
  extent = kept.extent_in(@file.number) else Extent {}
  kept.may_grow_in(@file.number)
    and @start == extent.bytes
    and @extent.bytes == extent.bytes + @lines.size
    and @extent.checksum == crc.crc32(extent.checksum, @lines)
}

// Whether `now` ends with this file's new extent, and has all the earlier parts as they were.
pub spec fn Addition.turns(self, was: KeptDay, now: KeptDay) -> Bool {
  position = was.part_in(@file.number)
  now.first_number == was.first_number
    and now.parts.size == position + 1
    and now.parts.get(position) == @extent
    and every at in 0..position { now.parts.get(at) == was.parts.get(at) }
}

fn name_of(file: DayFile) -> Text {
  if file.number == 0 { "{file.day}.day" } else { "{file.day}.part{file.number}.day" }
}

pub fn path(folder: Path, file: DayFile) -> Path { "{folder}/{name_of(file)}" }

pub fn file_named(name: Str) -> DayFile? {
  (date, digits) = (try name.strip_suffix(".day")).cut_text(".part")
  number = try Size.of(try (digits else "0").parse_digits(10))
  file = DayFile { day: try Day.read(date), number }
  if name_of(file) == name { file } else { none }
}

test "a file is known by its name" (file: DayFile) { expect file_named(name_of(file)) == file }

expect file_named("2027-01-01.part{each("", "0", "01", "x")}.day") is none

pub spec fn is_confirmed_by(lines: [u8], extent: Extent) -> Bool {
  lines.size == extent.bytes and crc.crc32(0, lines) == extent.checksum
}

pub fn confirmed_bytes(folder: Path, file: DayFile, extent: Extent) -> List<u8> {
  claim if succeeds { is_confirmed_by(result, extent) }

  damage = DamagedDay { day: file.day }
  opened = open_if_present(folder, file) else fail damage
  confirmed = opened.read_exact(0, extent.bytes) else fail damage
  if crc.crc32(0, confirmed) != extent.checksum { fail damage }
  confirmed
}

// The confirmed lines of one of a day's parts, and the file that has them.
pub data SoundPart { file: DayFile, lines: List<u8> }

// Returns the files that a part may be in. A reader that tries them in this order can't miss a
// restored file as it's renamed.
pub fn places_of(day: Day, kept: KeptDay, at: Size) -> List<DayFile> {
  file = DayFile { day, number: kept.first_number + at }
  if at == 0 and file.number > 0 { [file, DayFile { day, number: 0 }] } else { [file] }
}

pub fn read_part(folder: Path, day: Day, kept: KeptDay, at: Size) -> SoundPart {
  claim if succeeds { is_confirmed_by(result.lines, kept.parts[at]) }
  claim if succeeds {
    result.file.day == day and kept.part_in(result.file.number) == at
  }

  for file in places_of(day, kept, at) {
    lines = confirmed_bytes(folder, file, kept.parts[at]) catch DamagedDay(_) { continue }
    return SoundPart { file, lines }
  }

  fail DamagedDay { day }
}

pub fn parse(day: Day, lines: [u8]) -> List<Reading> {
  var parsed = List<Reading>()
  for line in lines.split('\n') {
    if line.is_empty() { continue }
    parsed.push(Reading.parse(line) catch _ { fail DamagedDay { day } })
  }

  parsed
}

// Why a file gave no readings. One that the system won't let us open or read may still be sound.
pub type Problem = wrong(DamagedDay) | read_failed(io.Error)

pub Problem is Shown {
  fn text(self) -> Text {
    match self {
      :wrong(damage) => "{damage}"
      :read_failed(error) => error.unquoted()
    }
  }
}

// The readings of a day's sound files, how many the others have, and what's wrong with those.
pub data Contents {
  readings: List<Reading> = [],
  unreadable: Int = 0,
  problems: List<Problem> = [],
}

pub fn Contents.is_damaged(self) -> Bool { not @problems.is_empty() }

// The readings are in the order of the files' lines, and one may be in several files.
pub fn load(folder: Path, day: Day, kept: KeptDay) -> Contents {
  // Only confirmed lines become readings, and the day is damaged unless all of its parts did.
  claim before parse(_, lines) { last read_part returned sound and lines == sound.lines }
  claim every at in 0..kept.parts.size { read_part(folder, day, kept, at) called }
  claim result.is_damaged() == (read_part failed or parse failed)

  var contents = Contents {}
  for at, extent in kept.parts {
    parsed = parse(day, read_part(folder, day, kept, at).lines) catch e {
      contents.unreadable += extent.readings
      contents.problems.push_unique(match e {
        DamagedDay(damage) => :wrong(damage)
        io.Error(error) => :read_failed(error)
      })

      continue
    }

    contents.readings.append(parsed)
  }

  contents
}

// The lines of a day's sound files, and the file that takes its next ones.
data Readable { parts: List<List<u8>>, next_file: DayFile, is_damaged: Bool }

// It fails on an error that's the disk's or the system's, and not one file's.
fn readable_lines(folder: Path, day: Day, kept: KeptDay) -> Readable {
  claim if succeeds {
    result.next_file.day == day and kept.may_grow_in(result.next_file.number)
  }

  claim if succeeds {
    every at in 0..kept.parts.size { read_part(folder, day, kept, at) called }
  }

  claim if succeeds {
    every lines: List<u8> {
      result.parts.has(lines) == any read_part returned sound { sound.lines == lines }
    }
  }

  var parts = List<List<u8>>(), is_damaged = false
  var next_file = DayFile { day, number: kept.next_number() }
  for at in 0..kept.parts.size {
    sound = read_part(folder, day, kept, at) catch e {
      if e is io.Error(error) and error.reason is not :denied | :is_folder | :not_file | :invalid {
        fail error
      }

      is_damaged = true
      continue
    }

    if at == kept.parts.size - 1 { next_file = sound.file }
    parts.push(take sound.lines)
  }

  Readable { parts, next_file, is_damaged }
}

// Leaves out the readings that the day already has, so that a logger can safely send again
// whatever it has no confirmation for.
fn new_lines(parts: [List<u8>], arrivals: [Reading]) -> Set<List<u8>> {
  // No other reading is left out, and none is made up.
  claim every line: List<u8> {
    result.has(line)
      == (arrivals.any(reading => reading.line().bytes == line) and not has_line(parts, line))
  }

  var fresh = Set<List<u8>>()
  for reading in arrivals { fresh.put(reading.line().into_bytes()) }
  for confirmed in parts { remove_lines(edit fresh, confirmed) }
  fresh
}

pub data DayPlan { addition: Addition, added: Size, is_damaged: Bool }

pub fn plan_addition(folder: Path, day: Day, kept: KeptDay, arrivals: [Reading]) -> DayPlan {
  claim if succeeds {
    result.addition.file.day == day and result.addition.continues(kept)
  }

  // The lines are those of the arrivals that aren't among the day's readable ones.
  claim before new_lines(confirmed, given) {
    last readable_lines(folder, day, kept) returned readable
      and confirmed == readable.parts
      and identical(given, arrivals)
  }

  claim if succeeds {
    last new_lines returned fresh
      and result.addition.lines == fresh.keys().flat_map(line => line + ['\n'])
      and result.added == fresh.size
  }

  claim if succeeds {
    before = kept.extent_in(result.addition.file.number) else Extent {}
    result.addition.extent.readings == before.readings + result.added
  }

  claim if succeeds { result.addition.lines.is_empty() or result.added > 0 }

  readable = readable_lines(folder, day, kept)
  fresh = new_lines(readable.parts, arrivals)
  file = readable.next_file
  addition = addition_to(file, kept.extent_in(file.number) else Extent {}, fresh)
  DayPlan { addition, added: fresh.size, is_damaged: readable.is_damaged }
}

pub fn addition_to(file: DayFile, extent: Extent, fresh: Set<List<u8>>) -> Addition {
  lines = line_sets.to_bytes(fresh)
  grown = Extent {
    readings: extent.readings + fresh.size,
    bytes: extent.bytes + lines.size,
    checksum: crc.crc32(extent.checksum, lines),
  }

  Addition { file, start: extent.bytes, lines, extent: grown }
}

pub fn open_if_present(folder: Path, file: DayFile) -> io.File? {
  io.open(path(folder, file)) catch io.Error { reason: :missing, .. } { return none }
}

// Opens a day's file to add to it, and cuts off whatever comes after this many bytes.
pub fn open_at(folder: LockedFolder, file: DayFile, size: Size) -> io.Appender {
  claim never uses files except [io.open_appender, io.Appender.cut_to]
  claim before io.open_appender(opened) { opened == path(folder.path, file) }
  claim before io.Appender.cut_to(_, end) { end == size }

  var log = io.open_appender(path(folder.path, file))
  log.cut_to(size)
  log
}

// When this returns, the lines and the file's name are on the disk.
pub fn append(folder: LockedFolder, addition: Addition) {
  claim never uses files except [open_at, io.Appender.add, io.Appender.sync]
  claim if succeeds {
    last io.Appender.sync(log) returned _
      and log.file.name == path(folder.path, addition.file).display()
      and log.added == addition.lines
      and log.size == addition.start + addition.lines.size
  }

  claim before io.Appender.add(_, _) { io.Appender.sync never called }

  var log = open_at(folder, addition.file, addition.start)
  log.add(addition.lines)
  log.sync()
}
