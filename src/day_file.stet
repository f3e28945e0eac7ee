// One of a day's files: its name, and how its confirmed part is read and extended.
//
// A day's file has a line for each reading. It only ever grows at its end, a batch at a time, but a
// batch's lines may not be in the order in which they arrived. The catalog says how much of the
// file is confirmed, so whatever a crash has left after that is ignored, and needs no parsing.
//
// A damaged file is never written to. The day's later readings go to a file with the next number.
import crc
import io
import ./catalog { DayFile, Extent, KeptDay }
import ./days { Day }
import ./line_sets
import ./locking { LockedFolder }

fn name_of(file: DayFile) -> Text {
  if file.number == 0 { "{file.day}.day" } else { "{file.day}.part{file.number}.day" }
}

pub fn path(folder: Path, file: DayFile) -> Path { "{folder}/{name_of(file)}" }

pub fn file_named(name: Str) -> DayFile? {
  (date, digits) = (try name.strip_suffix(".day")).cut_text(".part")
  number = try Size.of(try (digits else "0").parse_digits(10))
  file = DayFile { day: try Day.read(date), number }
  if name_of(file) == name { file } else { none }
}

test "a file is known by its name" (file: DayFile) { expect file_named(name_of(file)) == file }

expect file_named("2027-01-01.part{each("", "0", "01", "x")}.day") is none

// The file is missing, is too short, or doesn't have the checksum that the catalog has.
pub data DamagedDay { day: Day }

pub DamagedDay is Shown {
  fn text(self) -> Text { "the file for {@day} is damaged" }
}

pub fn open_if_present(folder: Path, file: DayFile) -> io.File? {
  io.open(path(folder, file)) catch io.Error { reason: :missing, .. } { return none }
}

pub spec fn is_confirmed_by(lines: [u8], extent: Extent) -> Bool {
  lines.size == extent.bytes and crc.crc32(0, lines) == extent.checksum
}

pub fn confirmed_bytes(folder: Path, file: DayFile, extent: Extent) -> List<u8> {
  claim if succeeds { is_confirmed_by(result, extent) }

  damage = DamagedDay { day: file.day }
  opened = open_if_present(folder, file) else fail damage
  confirmed = opened.read_exact(0, extent.bytes) else fail damage
  if crc.crc32(0, confirmed) != extent.checksum { fail damage }
  confirmed
}

// The lines to write after the part of a day's file that's confirmed, and its extent with them.
pub data Addition { file: DayFile, start: Size, lines: List<u8>, extent: Extent }

// Whether the lines go right after all that the day has, and the new extent covers just them and
// what their file had.
pub spec fn Addition.continues(self, kept: KeptDay) -> Bool {
  extent = kept.extent_in(@file.number) else Extent {}
  kept.may_grow_in(@file.number)
    and @start == extent.bytes
    and @extent.bytes == extent.bytes + @lines.size
    and @extent.checksum == crc.crc32(extent.checksum, @lines)
}

// Whether `now` ends with this file's new extent, and has all the earlier parts as they were.
pub spec fn Addition.turns(self, was: KeptDay, now: KeptDay) -> Bool {
  position = was.part_in(@file.number)
  now.first_number == was.first_number
    and now.parts.size == position + 1
    and now.parts.get(position) == @extent
    and every at in 0..position { now.parts.get(at) == was.parts.get(at) }
}

pub fn addition_to(file: DayFile, extent: Extent, fresh: Set<List<u8>>) -> Addition {
  lines = line_sets.to_bytes(fresh)
  grown = Extent {
    readings: extent.readings + fresh.size,
    bytes: extent.bytes + lines.size,
    checksum: crc.crc32(extent.checksum, lines),
  }

  Addition { file, start: extent.bytes, lines, extent: grown }
}

// Opens a day's file to add to it, and cuts off whatever comes after this many bytes.
pub fn open_at(folder: LockedFolder, file: DayFile, size: Size) -> io.Appender {
  claim never uses files except [io.open_appender, io.Appender.cut_to]
  claim before io.open_appender(opened) { opened == path(folder.path, file) }
  claim before io.Appender.cut_to(_, end) { end == size }

  var log = io.open_appender(path(folder.path, file))
  log.cut_to(size)
  log
}

// When this returns, the lines and the file's name are on the disk.
pub fn append(folder: LockedFolder, addition: Addition) {
  claim never uses files except [open_at, io.Appender.add, io.Appender.sync]
  claim if succeeds {
    last io.Appender.sync(log) returned _
      and log.file.name == path(folder.path, addition.file).display()
      and log.added == addition.lines
      and log.size == addition.start + addition.lines.size
  }

  claim before io.Appender.add(_, _) { io.Appender.sync never called }

  var log = open_at(folder, addition.file, addition.start)
  log.add(addition.lines)
  log.sync()
}
