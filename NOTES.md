# Notes

## Open questions
None.

## Rules that must always hold
1. Until a day expires, it has exactly its confirmed readings. No kill, power cut, logging through
   damage, restore or discard of another day loses or changes one. I'm never shown half of a
   reading, a damaged one or one that nobody added, and neither logging through damage nor a restore
   brings in one that wasn't confirmed.
2. A hold that was confirmed is still there until I release it.
3. A held day is never expired.
4. A day that has expired stays gone. It shows no readings and takes none, and no backup brings it
   back. After a kill or a power cut in `expire` or `discard`, a day is either as it was or gone for
   good.
5. `expire` takes the oldest days first, and only those that the age limit or the quota calls for.
6. If expiry leaves the store over quota, I'm told.
7. Putting back an older catalog alone never costs me a reading or a hold, and never reopens an
   expired day.
8. No crash ever locks me out of my store.
9. A reading is refused only if its day has expired, or is after tomorrow and has no readings yet.
10. `check` never passes a day that `read` can't show in full.
11. No hold ever leaves expiry without room on a full disk.
12. Every backup that served an earlier version still serves.

## Other rules

### Making a store
- `init` refuses a folder that has only `lost+found`, so on a disk of its own, use a subfolder.
- In a size, K, M and G are powers of 1,024.

### Adding and reading
- A time is in RFC 3339 with an offset, and is kept to the microsecond. A leap second counts as the
  next day's first. A temperature is any finite number, kept as a 64-bit float. A flue's or a hold's
  name is one word.
- `add` reads all of its input before it stores any, so a logger runs it once for each batch. It
  skips blank lines, and one malformed line stops the whole batch.
- A reading with the same time, flue and temperature as a readable one is kept once. If only the
  temperature differs, both are kept.
- A day that was refused as after tomorrow takes readings when its time comes. An expired day is
  refused as expired, whatever the clock says.
- `read` prints in order of time, and then of flue. If its period has expired days, it prints the
  rest, names those days and exits with 1. So it does for a day that expires while it runs.
- Commands that write wait for each other. `read`, `check` and `status` hold nobody up, and so may
  show a change just before it's confirmed.

### Holds
- A hold may cover days that have no readings yet, however far ahead. A name may have several
  periods, and `release` removes them all. A day stays held while any hold covers it.
- A new hold's name can't have the shape `0000-00-00`, with any digits, whether or not there's such
  a day.
- If any day of a hold has expired, none of its days is held.
- A `hold` or `release` that's refused with 1 still saves the catalog, so that its reason survives a
  power cut. If that save fails, it exits with 3.
- On a full disk, a hold is refused up to 64 bytes early, since `limits` may yet make the catalog
  that much larger. Placing a hold that's there already is never refused for that.

### Expiry and the quota
- The quota takes every unheld day before today if need be, even if the store still won't fit.
- The quota leaves out the store's own bookkeeping, and the disk's rounding to blocks.
- `status` shows when the store is over quota, and still exits with 0. The quota never stops `add`.
- A day with no readings doesn't expire, so an old day can be filled in.
- If the system's clock is wrong, `expire` deletes the unheld days that look too old.
- If `expire` can't delete or examine a day's file, it does all the rest, names that file and exits
  with 3. It still says which days expired, and whether the store is over quota.

### Damage and restoring
- A day is damaged if any of its files is.
- `add` logs through a file that's wrong, missing, forbidden or not a file. Any other error in
  reading it, such as an I/O error, fails the batch, though `check`, `hold` and `restore` count that
  as damage.
- `add` names only the damaged days that its batch has readings for. A refused `hold` names none.
- `check` leaves out a day that has expired, even while it runs, and says nothing of it.
- A reading that was sent again after damage counts twice, in `status` and toward the quota, until
  `restore` mends its day. A day that was mended by hand isn't damaged, so `restore` leaves it
  with its files and its count.
- `restore` mends a day only if that one backup has a good copy of each of its damaged files. That's
  its file of the same name, or all its files for the day together, which may stand for any of the
  store's.
- A copy that can't be read isn't a good one, and is named on standard error unless another serves.
  Nor is a copy good if it has whole unconfirmed lines where the store has since confirmed others.
- If `restore` can't write a day or clear away its old files, it does all the rest, says so on
  standard error and exits with 3. A day that it couldn't write gets no line on standard output.
  The next `restore` or `expire` clears away what's left.

### Discarding
- `discard` answers for an expired day as expired, whatever the clock says. If it has several
  reasons to refuse a day, it gives the first of these: it's today or later, it never had readings,
  it's held.
- A refused `discard` writes nothing, so like `status` it may go by a hold that was never confirmed.
- `discard` clears away only its own day's files. If it can't delete one, it deletes the rest, names
  that file, prints its two lines and exits with 3. The day has still expired.
- `discard` tells of being over quota only in its size line.

### The catalog
- A catalog is out of date once a later change is confirmed, even if other changes have canceled
  that one out. A command that changes nothing, such as an `expire` that takes no day, leaves copies
  of the catalog good.
