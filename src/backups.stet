// Finds a good copy of a day's part in a backup. Nothing in a backup is trusted, and not even its
// catalog is read. The store's own checksum decides.
import io
import ./catalog { DayFile, Extent, KeptDay }
import ./day_file { file_named, is_confirmed_by, open_if_present }
import ./day_parts { places_of }
import ./days { Day }
import ./line_sets { put_lines }

// A backup's folder, and each day's files in it, oldest first. If it can't be listed, a file can
// still be found by its name.
pub type Backup { folder: Path, files: Map<Day, List<DayFile>>, listing_error: io.Error? = none }

pub fn Backup.open(folder: Path) -> Backup {
  names = io.list_names(folder) catch error {
    return Backup { folder, files: Map(), listing_error: error }
  }

  files = names.filter_map(name => file_named(name)).sorted_by(file => file.number)
  Backup { folder, files: files.group_by(file => file.day) }
}

// A way to read a backup as a copy of one part. A file may end in a piece of a line, and only the
// checksum can tell whether that's the start of a confirmed line, or a torn one that a crash left.
type Source =
  | every_byte_of(DayFile)
  | whole_lines_of(List<DayFile>)  // each line once, and no file's torn last line

// The part's own file comes first. But a restore since the backup may have joined the day's files.
fn Backup.sources(self, day: Day, places: [DayFile]) -> List<Source> {
  var sources = places.flat_map(file => [Source.every_byte_of(file), :whole_lines_of([file])])
  if @files.get(day) is some(files) { sources.push_unique(:whole_lines_of(files)) }
  sources
}

// Returns at most this many bytes of the copy, unchecked, or none if one of its files is missing.
fn Backup.read_copy(self, source: Source, max_bytes: Size) -> List<u8>? {
  match source {
    :every_byte_of(file) => {
      opened = try open_if_present(@folder, file)
      opened.read_exact(0, min(opened.size(), max_bytes))
    }
    :whole_lines_of(files) => {
      var lines = Set<List<u8>>()
      for file in files {
        contents = (try open_if_present(@folder, file)).read_all()
        if contents.find_last('\n') is some(end) { put_lines(edit lines, contents[..end]) }
      }

      var copied = line_sets.to_bytes(lines)
      copied.truncate(max_bytes)
      copied
    }
  }
}

// A copy lacks the readings that came after the backup, which the store's damaged file may still
// have. Returns the copy, brought up to this size from there, or none if that file is too short.
fn with_rest_from_store(copied: [u8], folder: Path, file: DayFile, size: Size) -> List<u8>? {
  var lines = copy copied
  if copied.size < size {
    damaged = try open_if_present(folder, file)
    lines.append(try damaged.read_exact(copied.size, size - copied.size))
  }

  lines
}

// Returns the part's confirmed lines, or none if this isn't a good copy of them.
fn Backup.try_copy(
  self,
  source: Source,
  folder: Path,
  places: [DayFile],
  extent: Extent,
) -> List<u8>? {
  copied = try @read_copy(source, extent.bytes)
  for file in places {
    lines = with_rest_from_store(copied, folder, file, extent.bytes) else continue
    if day_parts.is_sound(file.day, lines, extent) { return lines }
  }

  none
}

// Returns the confirmed lines of a part of the store in this folder, from the first good copy. One
// that can't be read doesn't stop another from serving. If none serves, this fails with the first
// such error, or else returns none.
pub fn Backup.find_part(self, folder: Path, day: Day, kept: KeptDay, at: Size) -> List<u8>? {
  claim if succeeds and result is some(lines) { is_confirmed_by(lines, kept.parts[at]) }

  places = places_of(day, kept, at)
  var errors = List<io.Error>()
  for source in @sources(day, places) {
    found = @try_copy(source, folder, places, kept.parts[at]) catch error {
      errors.push(error)
      continue
    }

    if found is some(lines) { return lines }
  }

  if errors.first() is some(error) { fail error }
  if @listing_error is some(error) { fail error }
  none
}
