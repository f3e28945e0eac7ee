// Where the program starts, and the claims on a whole run.
import cli
import file_trees
import io
import ./catalog_file
import ./command_line { Options }
import ./commands
import ./day_file
import ./days { Day }
import ./locking
import ./reserve
import ./rules
import ./run_facts { has_appended, has_asked_limits, is_asked, is_confirmed, is_restore_asked }
import ./store
import ./sweeping

fn main() -> u8 {
  claim result != 0
    or cli.read<Options> failed
    or (last cli.read<Options> returned options and is_confirmed(options.command))

  // Unless `expire` fails, it exits with 4 if the saved catalog is over quota, and else with 0.
  claim not is_asked(:expire)
    or result == 3
    or (last catalog_file.save(_, saved) returned _
      and result == if rules.is_over_quota(saved) { 4 } else { 0 })

  // A file that couldn't be deleted never passes for one that was.
  claim result == 3 or sweeping.delete never failed
  claim not is_asked(:expire) or result == 3 or sweeping.sweep called

  options = cli.read<Options>("flues") catch e { return cli.report(e) }
  commands.run(options.store.path(), options.command).exit_code
}

// The rules below are about a whole run, so a command that's added later has to keep them too.

// Only these functions change a file, and those that write to a store take a LockedFolder.
claim never uses files except [
  files.read,
  io.make_folders,
  locking.lock,
  catalog_file.save,
  reserve.grow,
  reserve.grow_or_undo,
  day_file.append,
  day_file.open_at,
  sweeping.delete,
  sweeping.move_into_place,
  io.Appender.sync,
]

// A run takes the lock just once, and before it looks at the store. So what it has seen is still
// true when it writes.
claim before locking.lock(_) {
  locking.lock never called and catalog_file.load never called and io.list_names never called
}

// A run saves one catalog at most. It has loaded the one that this replaces, or else has found the
// folder empty.
claim before catalog_file.save(folder, _) {
  catalog_file.save never called
    and ((last catalog_file.load(source) returned _ and source == folder.path)
      or (last io.list_names(listed) returned names
        and listed == folder.path
        and names.all(name => file_trees.is_unfinished(name))))
}

// No save loses a kept day's readings, expires a held day or brings back an expired one. A restore
// puts a day's readings in a new file, which a later claim covers.
claim before catalog_file.save(_, now) {
  every catalog_file.load(_) returned was {
    if is_restore_asked() {
      rules.has_same_days_and_holds(was, now)
    } else {
      rules.keeps_readings(was, now)
    }
  }
}

claim before catalog_file.save(_, now) {
  every catalog_file.load(_) returned was { rules.keeps_held_days(was, now) }
}

claim before catalog_file.save(_, now) {
  every catalog_file.load(_) returned was { rules.keeps_expired_days_gone(was, now) }
}

// A hold stays until the command line says to release its name.
claim before catalog_file.save(_, now) {
  every catalog_file.load(_) returned was {
    every hold in was.holds { now.holds.has(hold) or is_asked(:release(hold.name)) }
  }
}

// A new hold is saved only once there's room for expiry after it.
claim before catalog_file.save(_, now) {
  every catalog_file.load(_) returned was {
    (every hold in now.holds { was.holds.has(hold) })
      or (last reserve.require_room_for_expiry(_, checked) returned _ and identical(checked, now))
  }
}

// A day expires only if the command is `expire`, or `discard` of that day, and it had readings.
claim before catalog_file.save(_, now) {
  every catalog_file.load(_) returned was {
    every day in now.expired {
      was.expired.has(day)
        or ((is_asked(:expire) or is_asked(:discard(day)))
          and was.kept.get(day) is some(kept)
          and kept.has_readings())
    }
  }
}

// `expire` takes the days that are due by the clock, under limits that only `limits` changes.
claim before catalog_file.save(_, now) {
  every catalog_file.load(_) returned was {
    not is_asked(:expire)
      or any Clock.now() returned moment { rules.is_due_expiry(was, now, Day.containing(moment)) }
  }
}

claim before catalog_file.save(_, now) {
  last cli.read<Options> returned options and has_asked_limits(now, options.command)
}

// The store gains no day that's after tomorrow by the clock.
claim before catalog_file.save(_, now) {
  every catalog_file.load(_) returned was {
    (every day, _ in now.kept { was.kept.has(day) })
      or any Clock.now() returned moment {
        rules.begins_no_far_day(was, now, Day.containing(moment))
      }
  }
}

// A day's file is cut only where its confirmed part ends, by the store's latest catalog. It's never
// cut between this run's adding to it and confirming that.
claim before day_file.open_at(folder, file, size) {
  if catalog_file.save called {
    last catalog_file.save(_, saved) returned _ and size == rules.confirmed_size(saved, file)
  } else {
    (every day_file.append(_, earlier) returned _ { earlier.file.day != file.day })
      and last catalog_file.load(source) returned loaded
      and source == folder.path
      and size == rules.confirmed_size(loaded, file)
  }
}

// A catalog confirms more of a day, or its restored file, only once just those lines are on the
// disk.
claim before catalog_file.save(_, now) {
  every day, kept in now.kept {
    last catalog_file.load(_) returned was
      and (was.kept.get(day) == kept
        or has_appended(was, day, kept)
        or store.has_restored(was, day, kept))
  }
}

// And it confirms all the lines that have been written.
claim before catalog_file.save(_, now) {
  every day_file.append(_, addition) returned _ {
    rules.confirmed_part(now, addition.file) == addition.extent
  }
}

claim never uses day_file.append except [store.add, store.restore]

// A day's file is deleted only after saving a catalog that confirms none of it.
claim before sweeping.delete(_, file) {
  last catalog_file.save(_, saved) returned _ and rules.confirmed_part(saved, file) is none
}

// A file takes its day's plain name only once a durable catalog has it as that day's first.
claim before sweeping.move_into_place(_, file, extent) {
  last catalog_file.save(_, saved) returned _
    and saved.kept.get(file.day) is some(kept)
    and file.number == kept.first_number
    and kept.parts.first() == extent
}

claim never uses sweeping.sweep except [store.expire, store.discard, store.restore]
claim never uses sweeping.delete except [sweeping.sweep]
