// Finds a good copy of a day's part in a backup. Nothing in a backup is trusted, and not even its
// catalog is read. The store's own checksum decides.
import crc
import io
import ./catalog { DayFile, Extent, KeptDay }
import ./day_file { file_named, is_confirmed_by, open_if_present }
import ./day_parts { parse, places_of }
import ./days { Day }
import ./line_sets { put_lines }

// Returns `start` and what comes after it in the store's file, if that's just what was confirmed.
fn completed(start: [u8], folder: Path, file: DayFile, extent: Extent) -> List<u8>? {
  var lines = copy start
  if start.size < extent.bytes {
    remains = try open_if_present(folder, file)
    lines.append(try remains.read_exact(start.size, extent.bytes - start.size))
  }

  if crc.crc32(0, lines) != extent.checksum { return none }
  _ = parse(file.day, lines) catch _ { return none }
  lines
}

// A backup's folder, and each day's files in it, oldest first. If it can't be listed, a file can
// still be found by its name.
pub type Backup { folder: Path, files: Map<Day, List<DayFile>>, listing_error: io.Error? = none }

pub fn Backup.open(folder: Path) -> Backup {
  names = io.list_names(folder) catch error {
    return Backup { folder, files: Map(), listing_error: error }
  }

  files = names.filter_map(name => file_named(name)).sorted_by(file => file.number)
  Backup { folder, files: files.group_by(file => file.day) }
}

// A way to read a backup as a copy of one part. A file may end in a torn line, which a crash left
// and the store has since written over. Joining files leaves those out, and takes each line once.
type Source = as_it_is(DayFile) | joined(List<DayFile>)

// The part's own file comes first. But a restore since the backup may have joined the day's files.
fn Backup.sources(self, day: Day, places: [DayFile]) -> List<Source> {
  var sources = places.flat_map(file => [Source.as_it_is(file), :joined([file])])
  if @files.get(day) is some(files) { sources.push_unique(:joined(files)) }
  sources
}

// Returns at most this many bytes of the copy, or none if the backup has no such copy.
fn copy_start(backup: Path, source: Source, max_bytes: Size) -> List<u8>? {
  match source {
    :as_it_is(file) => {
      opened = try open_if_present(backup, file)
      opened.read_exact(0, min(opened.size(), max_bytes))
    }
    :joined(files) => {
      var lines = Set<List<u8>>()
      for file in files {
        contents = (try open_if_present(backup, file)).read_all()
        if contents.find_last('\n') is some(end) { put_lines(edit lines, contents[..end]) }
      }

      var joined = line_sets.to_bytes(lines)
      joined.truncate(max_bytes)
      joined
    }
  }
}

fn part_from_copy(
  folder: Path,
  backup: Path,
  source: Source,
  places: [DayFile],
  extent: Extent,
) -> List<u8>? {
  start = try copy_start(backup, source, extent.bytes)
  for file in places {
    if completed(start, folder, file, extent) is some(lines) { return lines }
  }

  none
}

// A copy that can't be read or completed doesn't stop another from serving. If none serves, this
// fails with the first such error.
pub fn part_from_backup(
  folder: Path,
  backup: Backup,
  day: Day,
  kept: KeptDay,
  at: Size,
) -> List<u8>? {
  claim if succeeds and result is some(lines) { is_confirmed_by(lines, kept.parts[at]) }

  places = places_of(day, kept, at)
  var errors = List<io.Error>()
  for source in backup.sources(day, places) {
    found = part_from_copy(folder, backup.folder, source, places, kept.parts[at]) catch error {
      errors.push(error)
      continue
    }

    if found is some(lines) { return lines }
  }

  if errors.first() is some(error) { fail error }
  if backup.listing_error is some(error) { fail error }
  none
}
