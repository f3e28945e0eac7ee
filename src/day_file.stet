// A day's file has a line for each reading, in the order in which they arrived. It only ever grows
// at its end. The catalog says how much of it is confirmed, so whatever a crash has left after
// that is ignored, and needs no parsing.
import crc
import io
import ./catalog { Catalog, Extent }
import ./days { Day }
import ./locking { LockedFolder }
import ./readings { Reading }

// The file is missing, is too short, or doesn't have the checksum that the catalog has.
pub data DamagedDay { day: Day }

pub DamagedDay is Shown {
  fn text(self) -> Text { "the file for {@day} is damaged" }
}

// The lines to write after the part of a day's file that's confirmed, and its extent with them.
pub data Addition { day: Day, start: Size, lines: List<u8>, extent: Extent }

// Whether the lines go right after this extent, and the new extent covers just it and them.
pub spec fn Addition.continues(self, extent: Extent) -> Bool {
  @start == extent.bytes
    and @extent.bytes == extent.bytes + @lines.size
    and @extent.checksum == crc.crc32(extent.checksum, @lines)
}

fn path(folder: Path, day: Day) -> Path { "{folder}/{day}.day" }

fn day_of(name: Str) -> Day? { Day.read(try name.strip_suffix(".day")) }

fn confirmed_bytes(folder: Path, day: Day, extent: Extent) -> List<u8> {
  claim if succeeds {
    result.size == extent.bytes and (result.is_empty() or crc.crc32(0, result) == extent.checksum)
  }

  if extent.bytes == 0 { return [] }
  file = io.open(path(folder, day)) catch io.Error { reason: :missing, .. } {
    fail DamagedDay { day }
  }

  confirmed = file.read_exact(0, extent.bytes) else fail DamagedDay { day }
  if crc.crc32(0, confirmed) != extent.checksum { fail DamagedDay { day } }
  confirmed
}

// Returns the day's confirmed readings, in order of time and then of flue.
pub fn load(folder: Path, day: Day, extent: Extent) -> List<Reading> {
  var loaded = List<Reading>()
  for line in confirmed_bytes(folder, day, extent).split('\n') {
    if line.is_empty() { continue }
    loaded.push(Reading.parse(line) catch _ { fail DamagedDay { day } })
  }

  loaded.sort_by(reading => (reading.time, reading.flue[..], reading.celsius))
  loaded
}

// Leaves out the readings that the day already has, so that a logger can safely send again
// whatever it has no confirmation for.
fn new_lines(confirmed: [u8], arrivals: [Reading]) -> Set<List<u8>> {
  // No other reading is left out, and none is made up.
  claim every line: List<u8> {
    result.has(line)
      == (arrivals.any(reading => reading.line().bytes == line)
        and not confirmed.split('\n').remaining().has(line))
  }

  var fresh = Set<List<u8>>()
  for reading in arrivals { fresh.put(reading.line().into_bytes()) }
  for line in confirmed.split('\n') { fresh.swap_remove(line) }
  fresh
}

pub fn plan_addition(folder: Path, day: Day, extent: Extent, arrivals: [Reading]) -> Addition {
  claim if succeeds { result.day == day and result.continues(extent) }

  // The lines are those of the arrivals that aren't among the day's confirmed ones.
  claim before new_lines(confirmed, given) {
    last confirmed_bytes(folder, day, extent) returned confirmed_now
      and confirmed == confirmed_now
      and identical(given, arrivals)
  }

  claim if succeeds {
    last new_lines returned fresh
      and result.lines == fresh.keys().flat_map(line => line + ['\n'])
      and result.extent.readings == extent.readings + fresh.size
  }

  claim if succeeds {
    result.lines.is_empty() or result.extent.readings > extent.readings
  }

  fresh = new_lines(confirmed_bytes(folder, day, extent), arrivals)
  var lines = List<u8>()
  for line in fresh {
    lines.extend(line)
    lines.push('\n')
  }

  grown = Extent {
    readings: extent.readings + fresh.size,
    bytes: extent.bytes + lines.size,
    checksum: crc.crc32(extent.checksum, lines),
  }

  Addition { day, start: extent.bytes, lines, extent: grown }
}

// Opens a day's file to add to it, and cuts off whatever comes after this many bytes.
fn open_at(folder: LockedFolder, day: Day, size: Size) -> io.Appender {
  claim never uses files except [io.open_appender, io.Appender.cut_to]
  claim before io.open_appender(opened) { opened == path(folder.path, day) }
  claim before io.Appender.cut_to(_, end) { end == size }

  var log = io.open_appender(path(folder.path, day))
  log.cut_to(size)
  log
}

// When this returns, the lines and the file's name are on the disk.
pub fn append(folder: LockedFolder, addition: Addition) {
  claim never uses files except [open_at, io.Appender.add, io.Appender.sync]
  claim if succeeds {
    last io.Appender.sync(log) returned _
      and log.file.name == path(folder.path, addition.day).display()
      and log.added == addition.lines
      and log.size == addition.start + addition.lines.size
  }

  claim before io.Appender.add(_, _) { io.Appender.sync never called }

  var log = open_at(folder, addition.day, addition.start)
  log.add(addition.lines)
  log.sync()
}

spec fn has_swept(name: Str, catalog: Catalog) -> Bool {
  if day_of(name) is some(day) {
    if catalog.kept.has(day) { trim(_, day) called } else { delete(_, day) called }
  }
}

// Deletes all that the catalog doesn't have: the files of expired days, and what an unfinished
// `add` wrote. The catalog has to be durable, or a power cut could bring back one that has more.
// Returns what went wrong, since one bad file mustn't keep the others on the disk.
pub fn sweep(folder: LockedFolder, catalog: Catalog) -> List<io.Error> {
  claim before delete(_, day) { not catalog.kept.has(day) }
  claim never uses io.remove except [delete]

  // Every day's file gets its turn, whatever goes wrong with the others.
  claim io.list_names failed
    or (last io.list_names(listed) returned names
      and listed == folder.path
      and every name in names { has_swept(name, catalog) })

  // And no file that stays goes unreported.
  claim not result.is_empty() or (io.list_names never failed and delete never failed)

  names = io.list_names(folder.path) catch error { return [error] }
  var errors = List<io.Error>()
  for name in names {
    day = day_of(name) else continue
    if catalog.kept.get(day) is some(extent) {
      trim(folder, day, extent) catch error { errors.push(error) }
    } else {
      delete(folder, day) catch error { errors.push(error) }
    }
  }

  errors
}

fn delete(folder: LockedFolder, day: Day) {
  claim never uses files except [io.remove]
  claim before io.remove(removed, _) { removed == path(folder.path, day) }

  io.remove(path(folder.path, day))
}

fn trim(folder: LockedFolder, day: Day, extent: Extent) {
  stat = io.stat(path(folder.path, day)) else return
  if stat.size <= extent.bytes { return }

  // If the file is longer because someone has edited it, its end may have confirmed readings.
  _ = confirmed_bytes(folder.path, day, extent) catch DamagedDay(_) { return }
  var log = open_at(folder, day, extent.bytes)
  log.sync()
}
