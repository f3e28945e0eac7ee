// Plans the one file that takes the place of a damaged day's files.
import ./backups { Backup }
import ./catalog { DayFile, Extent, KeptDay }
import ./day_file { Addition, addition_to, is_confirmed_by }
import ./day_parts { load_part }
import ./days { Day }
import ./line_sets { distinct_lines }

// All of the day's files can be read after all.
pub data NotDamaged {}

// Plans a new file that has each of the day's confirmed lines once. Returns none if one of its
// parts is damaged and has no good copy.
pub fn plan_restoration(folder: Path, backup: Backup, day: Day, kept: KeptDay) -> Addition? {
  claim if succeeds and result is some(addition) {
    addition.file.day == day
      and addition.file.number == kept.first_number + kept.parts.size
      and addition.start == 0
      and is_confirmed_by(addition.lines, addition.extent)
      and addition.extent.readings > 0
  }

  // Wherever each part came from, it's just what the store confirmed.
  claim before distinct_lines(found) {
    found.size == kept.parts.size
      and every at, extent in kept.parts { is_confirmed_by(found[at], extent) }
  }

  claim if succeeds and result is some(addition) {
    last distinct_lines returned joined
      and addition.lines == joined.keys().flat_map(line => line + ['\n'])
      and addition.extent.readings == joined.size
  }

  var parts = List<List<u8>>(), is_damaged = false
  for at in 0..kept.parts.size {
    lines = load_part(folder, day, kept, at).lines catch _ {
      is_damaged = true
      try backup.find_part(folder, day, kept, at)
    }

    parts.push(lines)
  }

  if not is_damaged { fail NotDamaged {} }
  lines = distinct_lines(parts)
  if lines.is_empty() { return none }
  addition_to(DayFile { day, number: kept.next_number() }, Extent {}, lines)
}
