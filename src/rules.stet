// NOTES.md's rules, as what may differ between one saved catalog and the next. main.stet claims
// them of every save. They call none of the code that they judge.
import ./catalog { Catalog, DayFile, Extent, bytes_of, may_go, total_bytes }
import ./days { Day }

pub spec fn confirmed_part(catalog: Catalog, file: DayFile) -> Extent? {
  kept = try catalog.kept.get(file.day)
  kept.parts.get(if file.number == 0 { 0 } else { file.number - kept.first_number })
}

pub spec fn confirmed_size(catalog: Catalog, file: DayFile) -> Int {
  if confirmed_part(catalog, file) is some(extent) { extent.bytes } else { 0 }
}

// Rule 1. None of a day's confirmed parts shrinks, until the day expires.
pub spec fn keeps_readings(was: Catalog, now: Catalog) -> Bool {
  every day, kept in was.kept {
    now.expired.has(day) or (now.kept.get(day) is some(later) and later.extends(kept))
  }
}

// Rules 1, 2 and 4. A restore brings in no day and drops none, and leaves the holds alone.
pub spec fn has_same_days_and_holds(was: Catalog, now: Catalog) -> Bool {
  (every day: Day { now.kept.has(day) == was.kept.has(day) })
    and identical(now.expired, was.expired)
    and identical(now.holds, was.holds)
}

// Rule 3. A held day is never expired.
pub spec fn keeps_held_days(was: Catalog, now: Catalog) -> Bool {
  every day in now.expired {
    every hold in was.holds { day < hold.period.first or day > hold.period.last }
  }
}

// Rule 4. A day that has expired stays gone.
pub spec fn keeps_expired_days_gone(was: Catalog, now: Catalog) -> Bool {
  every day in was.expired { now.expired.has(day) and not now.kept.has(day) }
}

// A day after tomorrow never gets its first reading, since no expiry could then remove it.
pub spec fn begins_no_far_day(was: Catalog, now: Catalog, today: Day) -> Bool {
  every day, _ in now.kept { was.kept.has(day) or Int(day) - Int(today) <= 1 }
}

// Rule 5. `expire` takes the oldest days first, and just those that the limits call for.
pub spec fn is_due_expiry(was: Catalog, now: Catalog, today: Day) -> Bool {
  oldest_allowed = Int(today) - was.limits.max_age_days
  room = was.limits.quota_bytes - total_bytes(now.kept)

  // Held days, today and later days stay.
  (every day, _ in was.kept { may_go(day, today, was.holds) or now.kept.has(day) })
    // Any other stays only if both limits allow it, and no later day has gone.
    and (every day, _ in now.kept {
      if may_go(day, today, was.holds) {
        Int(day) >= oldest_allowed
          and room >= 0
          and every other, _ in was.kept { other < day or now.kept.has(other) }
      }
    })
    // The latest day that went was too old, or there's no room for it.
    and every day, kept in was.kept {
      now.kept.has(day)
        or (any later, _ in was.kept { later > day and not now.kept.has(later) })
        or Int(day) < oldest_allowed
        or bytes_of(kept) > room
    }
}

// `discard` takes a day that has expired already, or has readings and is over and unheld.
pub spec fn may_discard(catalog: Catalog, day: Day, today: Day) -> Bool {
  catalog.expired.has(day) or (catalog.kept.has(day) and may_go(day, today, catalog.holds))
}

// Rule 1. After a discard, every other day has just what it had.
pub spec fn keeps_other_days(was: Catalog, now: Catalog, day: Day) -> Bool {
  every other: Day { other == day or now.kept.get(other) == was.kept.get(other) }
}

pub spec fn is_over_quota(catalog: Catalog) -> Bool {
  total_bytes(catalog.kept) > catalog.limits.quota_bytes
}
