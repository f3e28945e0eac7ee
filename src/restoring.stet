// Plans the one file that takes the place of a damaged day's files.
import io
import ./backups { Backup }
import ./catalog { DayFile, Extent, KeptDay }
import ./day_file { Addition, addition_to, is_confirmed_by }
import ./day_parts { load_part }
import ./days { Day }
import ./line_sets { distinct_lines }

pub type Plan =
  | rewrite(Addition)      // a new file that has each of the day's confirmed lines once
  | no_good_copy           // a damaged part has none in this backup
  | read_failed(io.Error)  // the same, but a copy that couldn't be read might have served
  | sound_after_all

// The day has just been found damaged, but a failed read counts as that, and may not fail again. So
// this judges each part afresh, and leaves alone a day whose parts all load.
pub fn plan_restoration(folder: Path, backup: Backup, day: Day, kept: KeptDay) -> Plan {
  claim if result is :rewrite(addition) {
    addition.file.day == day
      and addition.file.number == kept.first_number + kept.parts.size
      and addition.start == 0
      and is_confirmed_by(addition.lines, addition.extent)
      and addition.extent.readings > 0
  }

  // Wherever each part came from, it's just what the store confirmed.
  claim before distinct_lines(found) {
    found.size == kept.parts.size
      and every at, extent in kept.parts { is_confirmed_by(found[at], extent) }
  }

  claim if result is :rewrite(addition) {
    last distinct_lines returned joined
      and addition.lines == joined.keys().flat_map(line => line + ['\n'])
      and addition.extent.readings == joined.size
  }

  var parts = List<List<u8>>(), is_damaged = false
  for at in 0..kept.parts.size {
    sound = load_part(folder, day, kept, at) catch _ {
      is_damaged = true
      copied = backup.find_part(folder, day, kept, at) catch error { return :read_failed(error) }
      parts.push(copied else return :no_good_copy)
      continue
    }

    parts.push(take sound.lines)
  }

  if not is_damaged { return :sound_after_all }
  lines = distinct_lines(parts)
  if lines.is_empty() { return :no_good_copy }
  :rewrite(addition_to(DayFile { day, number: kept.next_number() }, Extent {}, lines))
}
