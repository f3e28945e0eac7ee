// Plans what a batch adds to one day.
import ./catalog { Extent, KeptDay }
import ./day_file { Addition, addition_to }
import ./day_parts { readable_lines }
import ./days { Day }
import ./line_sets { has_line, remove_lines }
import ./readings { Reading }

// Leaves out the readings that the day already has, so that a logger can safely send again
// whatever it has no confirmation for.
fn new_lines(parts: [List<u8>], arrivals: [Reading]) -> Set<List<u8>> {
  // No other reading is left out, and none is made up.
  claim every line: List<u8> {
    result.has(line)
      == (arrivals.any(reading => reading.line().bytes == line) and not has_line(parts, line))
  }

  var fresh = Set<List<u8>>()
  for reading in arrivals { fresh.put(reading.line().into_bytes()) }
  for confirmed in parts { remove_lines(edit fresh, confirmed) }
  fresh
}

pub data DayPlan { addition: Addition, added: Size, is_damaged: Bool }

pub fn plan_addition(folder: Path, day: Day, kept: KeptDay, arrivals: [Reading]) -> DayPlan {
  claim if succeeds {
    result.addition.file.day == day and result.addition.continues(kept)
  }

  // The lines are those of the arrivals that aren't among the day's readable ones.
  claim before new_lines(confirmed, given) {
    last readable_lines(folder, day, kept) returned readable
      and confirmed == readable.parts
      and identical(given, arrivals)
  }

  claim if succeeds {
    last new_lines returned fresh
      and result.addition.lines == fresh.keys().flat_map(line => line + ['\n'])
      and result.added == fresh.size
  }

  claim if succeeds {
    before = kept.extent_in(result.addition.file.number) else Extent {}
    result.addition.extent.readings == before.readings + result.added
  }

  claim if succeeds { result.addition.lines.is_empty() or result.added > 0 }

  readable = readable_lines(folder, day, kept)
  fresh = new_lines(readable.parts, arrivals)
  file = readable.next_file
  addition = addition_to(file, kept.extent_in(file.number) else Extent {}, fresh)
  DayPlan { addition, added: fresh.size, is_damaged: readable.is_damaged }
}
