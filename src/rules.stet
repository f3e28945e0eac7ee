// NOTES.md's rules, as what may differ between one saved catalog and the next. main.stet claims
// them of every save. They call none of the code that they judge.
import ./catalog { Catalog }

// Rule 1. A day's confirmed part never shrinks, until the day expires.
pub spec fn keeps_readings(was: Catalog, now: Catalog) -> Bool {
  every day, extent in was.kept {
    now.expired.has(day) or (now.kept.get(day) is some(later) and later.bytes >= extent.bytes)
  }
}

// Rule 3. A held day is never expired.
pub spec fn keeps_held_days(was: Catalog, now: Catalog) -> Bool {
  every day in now.expired {
    every hold in was.holds { day < hold.period.first or day > hold.period.last }
  }
}

// Rule 4. A day that has expired stays gone.
pub spec fn keeps_expired_days_gone(was: Catalog, now: Catalog) -> Bool {
  every day in was.expired { now.expired.has(day) and not now.kept.has(day) }
}
