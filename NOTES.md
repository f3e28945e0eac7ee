# Notes

## Open questions
SPEC.md is silent on these. Each has the answer that the program gives today.

- **May the quota expire today?** No, and nor a later day. An expired day refuses readings, so the
  plant would lose the rest of today's too. The store stays over quota, and says so.
- **Does a day with no readings expire?** No. Only a day that `expire` has deleted refuses
  readings. So an old day can be filled in, and one run with a wrong clock can't shut the store to
  all the days up to that date. Such a run does delete the unheld days that look too old to it.
- **Whose midnight ends a day?** UTC's, whatever offset a reading was written with.
- **What does the quota count?** The bytes of confirmed readings in the day files. It leaves out
  the store's own bookkeeping, and the disk's rounding to blocks.
- **Should the quota take days even if the store still won't fit?** Yes. If held days alone are over
  it, `expire` deletes every unheld day up to yesterday. The alternative is a floor of recent days.
- **Should a damaged day block new readings?** It does, so one bad byte in today's file stops the
  logging until midnight, and no command repairs it. Nor do `status` and `hold` notice the damage.
  The alternative is a command that checks the files, and sets a damaged one aside.
- **Is a last line with no line feed a reading?** No, it stops the batch, since "182.5" may have
  been cut to "18". A logger that leaves off its last line feed has to add one.

## Rules that must always hold
1. A reading that was confirmed is still there, unchanged, until its day expires, whenever the
   process is killed or the power fails.
2. A hold that was confirmed is still there until I release it.
3. A held day is never expired.
4. A day that has expired stays gone. It shows no readings and takes none, even after a crash
   halfway through its deletion.
5. Expiry takes the oldest days first, and only those that the age limit or the quota calls for.
6. If expiry leaves the store over quota, I'm told.
7. I'm never shown a reading that nobody added, such as half of one or a damaged one.
8. Putting back an older catalog alone never costs me a reading or a hold, and never reopens an
   expired day.
9. No crash ever locks me out of my store.
10. A reading is refused only if its day has expired, or is after tomorrow and has no readings yet.

## Other rules
- A time is in RFC 3339 with an offset, and is kept to the microsecond. A leap second counts as the
  next day's first. A temperature is any finite number, kept as a 64-bit float. A flue's or a hold's
  name is one word.
- `init` refuses a folder that has only `lost+found`, so on a disk of its own, use a subfolder.
- `add` reads all of its input before it stores any, so a logger runs it once for each batch. It
  skips blank lines, and one malformed line stops the whole batch.
- A reading with the same time, flue and temperature as a stored one is kept once. If only the
  temperature differs, both are kept.
- A day after tomorrow that has readings already stays, and counts toward the quota. A refusal
  leaves no mark, so a day takes readings when its time comes. An expired day is refused as expired,
  whatever the clock says.
- A hold may cover days that have no readings yet, however far ahead. A name may have several
  periods, and `release` removes them all. A day stays held while any hold covers it.
- A new hold's name can't have the shape `0000-00-00`, with any digits, whether or not there's such
  a day. A hold that already has such a name stays, and can be released.
- If any day of a hold has expired, none of its days is held.
- `read` prints in order of time, and then of flue. If its period has expired days, it prints the
  rest, names those days and exits with 1. So it does for a day that expires while it runs.
- Commands that write wait for each other. `read` and `status` hold nobody up, and so may show a
  change just before it's confirmed.
- A day whose file is damaged or can't be read is named and skipped by `read`, which exits with 3.
  It fails any batch that has a reading for it, until its file is restored or the day expires. A
  missing or damaged catalog stops every command.
- A catalog is out of date once a later change is confirmed, even if other changes have canceled
  that one out. A command that changes nothing, such as an `expire` that takes no day, leaves copies
  of the catalog good.
- A refused `hold` or `release` still saves the catalog, so that its reason survives a power cut.
  If that save fails, it exits with 3.
- If `expire` can't delete or examine a day's file, it does all the rest, names that file and exits
  with 3. It still says which days expired, and whether the store is over quota.
- `status` shows when the store is over quota, and still exits with 0. The quota never stops `add`.
- In a size, K, M and G are powers of 1,024.
