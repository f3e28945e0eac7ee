// What a run has been asked, and what it has done so far. The claims on commands and on a whole run
// are worded in these. rules.stet has the terms that only compare catalogs.
import cli
import io
import ./catalog { Catalog, Hold, KeptDay }
import ./catalog_file
import ./command_line { Command, Options }
import ./day_file
import ./days { Day, Period }
import ./rules
import ./store

pub spec fn is_asked(command: Command) -> Bool {
  last cli.read<Options> returned options and options.command == command
}

pub spec fn is_restore_asked() -> Bool {
  last cli.read<Options> returned options and options.command is :restore(_)
}

pub spec fn has_asked_limits(now: Catalog, command: Command) -> Bool {
  match command {
    :init(given) => catalog_file.load never called
      and now.limits.max_age_days == given.max_age
      and now.limits.quota_bytes == given.quota.bytes
    :limits(given) => every catalog_file.load(_) returned was {
      now.limits.max_age_days == (given.max_age else was.limits.max_age_days)
        and now.limits.quota_bytes == (given.quota?.bytes else was.limits.quota_bytes)
    }
    else => every catalog_file.load(_) returned was { now.limits == was.limits }
  }
}

pub spec fn has_appended(was: Catalog, day: Day, now: KeptDay) -> Bool {
  kept = was.kept.get(day) else KeptDay {}
  any day_file.append(_, addition) returned _ {
    addition.file.day == day and addition.continues(kept) and addition.turns(kept, now)
  }
}

pub spec fn is_discardable(day: Day) -> Bool {
  last catalog_file.load(_) returned was
    and last Clock.now() returned moment
    and rules.may_discard(was, day, Day.containing(moment))
}

pub spec fn has_warned_of_quota() -> Bool {
  any io.print_error(text) returned _ { text.starts_with("flues: still over quota by ") }
}

// Whether a catalog has been saved that has what the command asks for.
pub spec fn is_confirmed(command: Command) -> Bool {
  match command {
    :read(_, _, _) | :status | :check(_, _) => true
    :init(_) | :limits(_) | :expire | :restore(_) => catalog_file.save returned _
    :add(_) => last store.add returned receipt and receipt.refused.is_empty()
    :hold(name, first, last) => last catalog_file.save(_, saved) returned _
      and saved.holds.has(Hold { name, period: Period { first, last: last else first } })
    :release(name) => last catalog_file.save(_, saved) returned _
      and every hold in saved.holds { hold.name != name }
    :discard(day) => last catalog_file.save(_, saved) returned _
      and saved.expired.has(day)
      and not saved.kept.has(day)
  }
}
