# flues

A crash-safe store for flue temperatures. It keeps one file for each day, expires the oldest days
by age and quota, and never expires a day that's held for an inspector.

## Using it
`stet build` writes the program to tmp/main. From the project's folder:

```sh
flues() { tmp/main data "$@"; }                 # data is the store's folder

flues init --max-age 30 --quota 500M
flues add 2020-03-01T08:00:00Z north 182.5      # TIME FLUE CELSIUS
flues add <<END
2020-03-01T08:00:00Z south 171
2020-03-02T08:00:00Z north 183.25
END
flues hold audit-17 2020-03-01                  # NAME FIRST [LAST]; NAME can't be a date
flues expire                                    # expired 2020-03-02
flues add 2020-03-02T09:00:00Z north 180        # refused: that day has expired
flues read 2020-03-01 --flue north              # [FIRST [LAST]]
flues limits --quota 50
flues expire                                    # says that it's still over quota
flues status
flues check                                     # [FIRST [LAST]]
cp -r data backup
flues restore backup                            # nothing to restore
flues release audit-17
flues discard 2020-03-01                        # expired 2020-03-01
```

Only `expire` applies the limits, so run it daily. It goes by the system's clock. `--max-age 30`
keeps today and the 30 days before it. Days end at UTC midnight, whatever offset a reading was
written with. The quota then takes the oldest unheld days before today, until the day files fit.

`discard DAY` expires that one day now, damaged or sound, and deletes all its files. No `restore`
brings it back. It prints the day and the store's size, and exits with 0 even if that's over quota.
A day that has already expired gets the same answer. It refuses today and later days, a day that
never had readings, and a held day, even a damaged one, whose holds you have to release first.
Before you release a period to discard one of its days, hold the days on each side under another
name.

Each line given to `add` has to end with a line feed, even the last. `add` refuses a reading whose
UTC day is after tomorrow by the system's clock, held or not, unless that day has readings already.

| Exit code | Meaning |
|-|-|
| 0 | Done. The change is confirmed, and survives a kill or a power cut. |
| 1 | Refused: the day has expired or is after tomorrow, the hold is unknown, the day can't be discarded, or `init` found files. The rest of an `add` is confirmed. |
| 2 | A mistake in the arguments or the input, such as a backup that isn't a folder. Nothing has changed. |
| 3 | There's no store, `read` or `check` found damage or `restore` left some, the catalog is damaged or out of date, or the disk failed. Nothing is confirmed, except the days that `expire`, `discard` or `restore` lists as done. |
| 4 | `expire` is done, but the store is still over quota. |
| 101 | Standard output couldn't be written, as on a full disk, and standard error says so. This only takes the place of 0, so the change is confirmed. With any other message, 101 is a bug. |
| 141 | Standard output was a closed pipe, as after `\| head`. The change is confirmed, and a refused reading, or being over quota after `expire`, is still reported on standard error. |

A command that was killed or exited with 3 has taken effect either fully or not at all, and it's
safe to run again. For `restore`, that's true of each day. NOTES.md has the smaller rules.

## Damage
One wrong byte makes all the readings in its file unreadable.
- `check` lists the damaged days, so run it before each backup. `hold` names those of its period.
  If the system won't let them open or read a file, they also give its name and the reason on
  standard error, as `read` does.
- `add` names a damaged day, leaves its file alone and puts the readings in a new one. `read` shows
  those, names the day and exits with 3. A logger can send the unreadable ones again.
- `restore FOLDER` mends each damaged day for which that backup has a good copy, and gives it one
  file again. A copy is good if it gives just what the store's checksum confirms. A shorter one is
  completed from the store's own file. The backup's files for one day also serve together as one
  copy: oldest first, with a repeated reading counted once and torn last lines ignored. The disk
  needs room for a second copy of the days to be mended. If it fills, run `restore` again for the
  rest. Then make a new backup.
- `discard DAY` gives up a day that has no good copy, so that `check` passes again. The day's
  readable readings go too. **First rule out a file that just couldn't be read.** If `check` gives a
  reason on standard error, such as denied access or an I/O error, the file may be sound. Put that
  right, and run `check` again.

You can also copy a good file back by hand. `read` then shows each reading once, but the day keeps
its several files, and a reading that was sent again still counts twice in `status`. If the good
copies of one day's files are in different backups, gather them in one folder and restore from that.

## A full disk
- `expire`, `discard`, `release` and `limits` work, whatever holds came before.
- A store that was last written while there was room takes at least five more holds, with names of
  up to 20 bytes.
- Beyond that, a hold that would leave expiry no room changes nothing, says that the disk is full
  and exits with 3. `add` and `restore` fail before they'd take any of this room.

This goes for a disk with blocks of 4 KiB, where no other program takes those that the store frees.

An earlier version's store has only the room that that version set aside. This version's catalog is
smaller, so that's enough to expire, and usually to hold. It's enough even if an ordinary hold had
stopped that version's expiry. If a hold with a very long name did, release that one first. If the
stopped version was from before stamps, a command that changes nothing says that the disk is full
and exits with 3, until one has changed the store.

## The store's folder
- `2020-03-01.day` has that day's readings, as lines of text. Don't edit it.
- `2020-03-01.part1.day`, and so on, have the readings that came after damage. `restore` writes the
  whole day under the next such name, and renames it once the catalog confirms it. After a crash in
  between, the day is read from there until the next `restore` or `expire` renames it.
- `catalog` has the limits, the holds, the expired days, and the confirmed length and checksum of
  each day's file. A command takes effect when it replaces this file. `add` writes its lines before
  that, and `expire` and `discard` delete their files after that, so there's nothing to repair on
  restart. What a crash leaves behind is ignored, and the next `expire` deletes it.
- `stamp` has the SHA-256 of the last catalog that was confirmed. If it's damaged, every command
  stops, and says so or else that the catalog is out of date. Delete it only if you're sure that the
  catalog is the newest.
- `reserve` is a little spare room, so that holds and expiry work on a full disk. A command that
  uses it takes the room back afterward, even if it fails, unless it's killed or another program
  gets there first.

Back up the folder as a whole, while no command is writing, and restore it to an empty folder. Use
real copies, since a command in a copy made of hard links can cut the original's files. A link that
leads out of the folder isn't followed.

Stores and backups from earlier versions work as they are. Once this version has changed a store,
those versions call its catalog damaged. A hold that one of them named like a date stays, and can be
released.

### An older catalog
If the catalog is from before the folder's last confirmed change, every command but `init` says
that it's out of date, exits with 3 and changes no file. Put the newest one back, and all works
again.

Only `stamp` shows this, so an older catalog is **not** noticed if:
- `stamp` was put back with it, as when a whole backup is copied over a folder that's in use.
- `stamp` is missing. It may have been deleted, or the store may be from a version that had none.
  The next command that writes makes one, and from then on older versions may not open the store.
- The only changes that it lacks were never confirmed, since their commands were killed or failed.

In the first two cases, the next `add` or `expire` can delete all that came after that catalog, held
or not. So never delete `stamp` to make an older catalog open.

### If the newest catalog is lost
The readings are still in the day files. Leave that folder as it is, and add them to a new store:

```sh
tmp/main rescued init --max-age 30 --quota 500M
for file in data/*.day; do
  head -n "$(wc -l < "$file")" "$file" | tmp/main rescued add  # leaves out a torn last line
done
```

**Place the holds again before you run `expire`.** To see an older catalog's holds and limits, copy
it alone to an empty folder, and run `status` there. Later holds are lost with the catalog.

So is the list of expired days, and those days take readings again. Lines that a crash left
unconfirmed come back too, and no checksum vouches for any line. If `add` names a bad line, it has
stored none of that day, so add a copy of the file without that line. A day after tomorrow is
refused until its time comes.

## How sure it is
**Proved,** of how any command changes the catalog:
- Until a day expires, the confirmed part of each of its files never gets shorter, unless `restore`
  joins them in a new file.
- `restore` leaves the same days kept and expired, and the same holds.
- A hold stays until `release` is given its name.
- A held day is never expired. An expired day stays expired, and has no readings.
- A day expires only by `expire` or by `discard` of that day, and only if it had readings.
- `discard` expires neither today nor a later day, and leaves every other day just as it was.
- No day after tomorrow gets its first reading.
- `expire` leaves held days, today and later days alone. It takes the oldest of the others first,
  until both limits are met, and stops as soon as it can. Only `limits` changes the limits.
- A catalog's bytes read back as the same catalog, and loading never makes one up.
- If there's a stamp, a catalog loads only if it's the stamped one, or is marked as coming next.

**Proved,** of the file operations that any command makes:
- If it writes, it holds the folder's lock from before it loads the catalog until its last write.
- `check` changes no file, and takes no lock.
- A day's file is cut only where its confirmed part ends.
- Only `expire`, `discard` and `restore` delete a day's file, and only after saving the catalog.
  Either that confirms none of the file, or the day's verified, restored file is taking its place.
- `expire` tries to delete every unconfirmed day file that it finds, whatever goes wrong with others.
- Once it has saved, `discard` tries to delete each file of its day that it finds. It deletes, cuts
  and renames no other day's. If it refuses, it changes no file.
- The saved catalog confirms more of a day just when those lines were added to its file and synced.
- A save puts the catalog safely on the disk first, and only then its stamp.
- A new hold is saved only after a check for room has passed, on the very catalog that's saved. The
  number of blocks that's worked out for a size fits any two catalogs of up to that size side by
  side. That the check asks for the right size, and gets those blocks, is only tested.
- `add` refuses a reading just when its day has expired, or is after tomorrow and has no readings.
  It writes one line for each other reading, unless an undamaged file has that line already, and
  no other lines. That the line has the reading's exact time, flue and temperature is only tested.
- `restore` confirms a day's new file only once it's synced. That has each line of the day's parts
  once, and no other, and each part had the length and checksum that the catalog confirms.

**Proved,** of what you're told:
- A command that changes the store exits with 0 only after a durable save of the catalog. That has
  the hold that was asked for, or has none of the released name. For `add`, no reading was refused.
  For `discard`, the day has expired, and no deletion failed.
- `discard` never refuses a day that has already expired. Unless it fails, it refuses any other just
  when that day is held, is today or later, or has no readings.
- Unless `expire` fails with 3, it exits with 4 if the saved catalog is over quota, and otherwise
  with 0. It exits with 3 if a deletion failed.
- Once `expire` has saved both the catalog and the stamp, it warns just when the store is over quota,
  even if it then exits with 3. The warning comes before anything on standard output.
- `check` finds a period sound only if every file of its kept days was verified and parsed. It's only
  tested that this is the period you typed, that the exit code says what was found, and that `read`
  then shows those days in full.

**Where the proofs stop.** They're about one run, and say which calls it makes and in what order.
They don't model the disk or a crash. They take it that a lock, a sync and an atomic save do their
jobs, that the store's files all have different names and aren't links to each other, and that
nothing else edits the folder. They start from the parsed command line, readings and stamp, and from
the day that a time or a file's name is found to belong to. They end at the exit code, which lost
output can turn into 101 or 141. With `-h` or `--help`, even in place of a name, a command only
prints its help and exits with 0. No proof says that a command succeeds. The quota goes by the
confirmed bytes in the catalog, so the folder can be larger. A file is verified by its length and
CRC-32, which catch accidents and not forgery.

**Only tested:**
- That the store really survives a kill, a power cut, a full or failing disk, and other commands at
  the same time. A simulation tries faults inside commands, on fixed and generated stores. The built
  program is killed at random, and by strace at each write, cut, sync, rename and deletion of seven
  commands. Without strace, that part is reported as skipped.
- That an older catalog never matches the stamp, and so is refused, and that no fault or other
  command causes that refusal. Also that a store with no stamp opens, and the rescue above.
- That valid commands are accepted.
- All that "A full disk" says. Generated holds and earlier versions' stores are tried on a simulated
  disk that counts blocks, with the catalog near a block's end. So is a kill in a hold.
- What `read`, `check` and `status` show, which copies `restore` finds good, the other messages and
  the other exit codes. Generated commands, damage and backups are compared with a plain model of
  the store, and the rest have examples.
- That `check` and `hold` give the reason for each file that they couldn't read.
- That a damaged file stays untouched, and that a command beside `read` or `check` causes no false
  alarm.
- Parsing, refusing input that's cut short or a hold's name that's a date, finding a time's day,
  telling which day a file belongs to, and what happens when output is lost.

**Checked on every run:** the checksum of the catalog, and of each day that's read, checked, held,
added to or restored. A catalog that's loaded is also refused if it has a day that's both expired
and kept, both expired and held, or kept with no readings.
