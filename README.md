# flues

A boiler plant logs the temperatures of its flues, and `flues` is the command that stores them. It
keeps one file for each day, and expires the oldest days when they pass an age limit or outgrow a
quota. A day that you hold for an inspector never expires. Whatever it has confirmed survives a kill
or a power cut.

## An example
Run `stet build` in the project's folder, which writes the program to tmp/main. These commands then
make a store in the folder `data`, log two days, hold the first and expire the other.

```console
$ flues() { tmp/main data "$@"; }
$ flues init --max-age 30 --quota 500M
max age 30 days
quota 524288000 bytes
$ flues add 2020-03-01T08:00:00Z north 182.5
added 1 reading
$ flues add 2020-03-02T08:00:00Z north 183.25
added 1 reading
$ flues hold audit-17 2020-03-01
held 2020-03-01 for audit-17
$ flues expire
expired 2020-03-02
size 37 bytes
$ flues read
2020-03-01T08:00:00.000Z north 182.5
```

Both days are more than 30 days old, but March 1 stays because it's held. March 2 is gone for good,
and a late reading for it would be refused.

## Everyday use
Have your logger run `add` for each batch of readings, and run `expire` once a day.

| Command | What it does |
|-|-|
| `init --max-age DAYS --quota SIZE` | Makes a store in a new or empty folder. |
| `add [TIME FLUE CELSIUS]` | Adds that reading, or else such lines from standard input. |
| `read [FIRST [LAST]] [--flue NAME]` | Prints the readings of all days, one day or a period. |
| `hold NAME FIRST [LAST]` | Protects a day or a period from expiry. The name can't be a date. |
| `release NAME` | Removes the holds that have this name. |
| `expire` | Deletes the oldest days, as the limits require. |
| `limits [--max-age DAYS] [--quota SIZE]` | Changes the limits. |
| `status` | Shows the limits, the size, the holds and the days. |
| `check [FIRST [LAST]]` | Lists the damaged days. |
| `restore FOLDER` | Mends the damaged days from a backup. |
| `discard DAY` | Expires one past day now. |

Days end at UTC midnight, whatever offset a reading was written with, and the system's clock says
which day it is. NOTES.md has the smaller rules.

### Adding readings
Each line that you give to `add` has to end with a line feed, even the last, since "182.5" may have
been cut to "18". A reading is refused if its day has expired. It's also refused if its day is after
tomorrow, held or not, unless that day has readings already.

### Expiry
Only `expire` applies the limits. With `--max-age 30`, it keeps today and the 30 days before it. The
quota then takes the oldest unheld days before today, until the day files fit. If they still don't,
`expire` says so.

### Discarding a day
`discard DAY` expires that day, damaged or sound, and deletes all its files. No `restore` brings it
back. It prints the day and the store's size, and exits with 0 even if that's over quota. A day that
has already expired gets the same answer. It refuses today and later days, a day that never had
readings, and a held day, even a damaged one, until all its holds are released.

**Before you release a period to discard one of its days, hold the days on each side** under another
name. The release leaves them open to `expire`, and a hold can't cover a day that has expired. If
`audit-17` holds March 1 to 5, this gives up just the 3rd:

```sh
flues hold audit-17b 2020-03-01 2020-03-02
flues hold audit-17b 2020-03-04 2020-03-05
flues release audit-17
flues discard 2020-03-03
```

### Exit codes
| Code | Meaning |
|-|-|
| 0 | The command is done. Its change is confirmed, and survives a kill or a power cut. |
| 1 | Something was refused: the day has expired or is after tomorrow, the hold is unknown, the day can't be discarded, or `init` found files. The rest of an `add` is confirmed. |
| 2 | There's a mistake in the arguments or the input, such as a backup that isn't a folder. Nothing has changed. |
| 3 | There's no store, `read` or `check` found damage or `restore` left some, the catalog is damaged or out of date, or the disk failed. Nothing is confirmed, except the days that `expire`, `discard` or `restore` lists as done. |
| 4 | `expire` is done, but the store is still over quota. |
| 101 | Standard output couldn't be written, as on a full disk, and standard error says so. This only takes the place of 0, so the change is confirmed. With any other message, 101 is a bug. |
| 141 | Standard output was a closed pipe, as after `\| head`. The change is confirmed, and a refused reading, or being over quota after `expire`, is still reported on standard error. |

A command that was killed or exited with 3 has taken effect either fully or not at all, and it's
safe to run again. For `restore`, that's true of each day.

## Backups
Run `check` first, and then copy the whole folder while no command is writing.

```sh
backup=backup-$(date +%F)
flues check && mkdir "$backup" && cp -r data/. "$backup"
```

- **Make each backup in a new folder.** If you run `cp -r data backup` twice, the second copy lands
  in `backup/data`, where `restore backup` doesn't look.
- **After a killed `restore`, run it again before the next backup.** A backup that's made in between
  may serve only once.
- **Stop the writers before you put a whole backup back,** and put it in an empty folder. A command
  that's still running can lose its readings and spoil the new folder.
- **Make real copies.** A command in a copy made of hard links can cut the original's files.

## Damage
One wrong byte makes all the readings in its file unreadable. `check` lists the damaged days, and
`hold` names those of its period. If the system won't let them open or read a file, they also give
its name and the reason on standard error, as `read` does.

Logging goes on. `add` names a damaged day, leaves its file alone and puts the readings in a new
one, and a logger can send the unreadable ones again. `read` shows what it can, names the day and
exits with 3.

### Mending a day
`restore FOLDER` mends each damaged day for which that backup has a good copy, and gives it one file
again. The disk needs room for a second copy of those days. If it fills, run `restore` again for the
rest. Then make a new backup.

A copy is good if it gives just what the store's checksum confirms. A shorter one is completed from
the store's own file. A backup's files for one day also serve together as one copy, oldest first,
with a repeated reading counted once. A torn last line is ignored, however long it is. If the good
copies of one day's files are in different backups, gather them in one folder and restore from that.

**Don't copy a shorter file back by hand,** since that loses the later readings. Use `restore`. A
file that has all of its confirmed readings can be copied back, and `read` then shows each reading
once. But the day keeps its several files, and a reading that was sent again still counts twice.

### Giving up a day
If a day has no good copy, `discard` it, so that `check` passes again. Its readable readings go too.

**First rule out a file that just couldn't be read.** If `check` gives a reason on standard error,
such as denied access or an I/O error, the file may be sound. Put that right, and run `check` again.

## A full disk
- `expire`, `discard`, `release` and `limits` work, whatever holds came before.
- A store that was last written while there was room takes at least five more holds, with names of
  up to 20 bytes.
- Beyond that, a hold that would leave expiry no room changes nothing, says that the disk is full
  and exits with 3. `add` and `restore` fail before they'd take any of this room.

This goes for a disk with blocks of 4 KiB, where no other program takes those that the store frees.

## The store's folder
- `2020-03-01.day` has that day's readings, as lines of text. Don't edit it.
- `2020-03-01.part1.day`, and so on, have the readings that came after damage. `restore` writes the
  whole day under the next such name, and renames it once the catalog confirms it. After a crash in
  between, the day is read from there until the next `restore` or `expire` renames it.
- `catalog` has the limits, the holds, the expired days, and the confirmed length and checksum of
  each day's file. If it's missing or damaged, every command stops.
- `stamp` has the SHA-256 of the last catalog that was confirmed. If it's damaged, every command
  stops, and says so or else that the catalog is out of date. Delete it only if you're sure that the
  catalog is the newest.
- `reserve` is a little spare room, so that holds and expiry work on a full disk. A command that
  uses it takes the room back afterward, even if it fails, unless it's killed or another program
  gets there first.

A command takes effect when it replaces the catalog. `add` writes its lines before that, and
`expire` and `discard` delete their files after that, so there's nothing to repair on restart. What
a crash leaves behind is ignored, and the next `expire` deletes it. A link that leads out of the
folder isn't followed.

### If an older catalog is put back
If the catalog is from before the folder's last confirmed change, every command but `init` says
that it's out of date, exits with 3 and changes no file. Put the newest one back, and all works
again.

Only `stamp` shows this, so an older catalog is **not** noticed if:
- `stamp` was put back with it, as when a whole backup is copied over a folder that's in use.
- `stamp` is missing. The store then opens, and the next command that writes makes a new one.
- The only changes that it lacks were never confirmed, since their commands were killed or failed.

In the first two cases, the next `add` or `expire` can delete all that came after that catalog, held
or not. So never delete `stamp` to make an older catalog open.

### If the newest catalog is lost
The readings are still in the day files. Leave that folder as it is, and add them to a new store:

```sh
tmp/main rescued init --max-age 30 --quota 500M
for file in data/*.day; do
  head -n "$(wc -l < "$file")" "$file" | tmp/main rescued add  # leaves out a torn last line
done
```

**Place the holds again before you run `expire`.** To see an older catalog's holds and limits, copy
it alone to an empty folder, and run `status` there. Later holds are lost with the catalog.

So is the list of expired days, and those days take readings again. Lines that a crash left
unconfirmed come back too, and no checksum vouches for any line. If `add` names a bad line, it has
stored none of that day, so add a copy of the file without that line. A day after tomorrow is
refused until its time comes.

## Stores from earlier versions
Stores and backups from earlier versions work as they are. Once this version has changed a store,
those versions call its catalog damaged.

- The earliest stores have no stamp, so an older catalog isn't noticed in them. The next command
  that writes makes one, and from then on older versions may not open the store.
- A hold that's named like a date stays, and can be released. A day after tomorrow that has readings
  stays too, and counts toward the quota.
- On a full disk, a store has only the room that its version set aside. This version's catalog is
  smaller, so that's enough to expire, and usually to hold.
- It's enough even if an ordinary hold had stopped that version's expiry. If a hold with a very long
  name did, release that one first. If the stopped store has no stamp, a command that changes
  nothing says that the disk is full and exits with 3, until one has changed the store.

## What's proved, and what's only tested
The compiler proves that every command keeps the rules for holds and expiry, and makes its writes in
a safe order. That this order really survives a crash is only tested, and so is most of what the
commands print. `stet prove` checks the proofs, and `stet test --scripts` runs the tests.

### Proved

**Readings are kept.**
- `add` refuses a reading just when its day has expired, or is after tomorrow and has no readings.
- It writes one line for each other reading, unless an undamaged file has that line already. It
  writes no other lines.
- The catalog confirms more of a day just when those lines have been written and synced.
- Until a day expires, what's confirmed of its files never shrinks, unless `restore` joins them.
- A day's file is cut only where its confirmed part ends.
- Only `expire`, `discard` and `restore` delete a day's file. They first save a catalog that
  confirms none of it, or that has the day's verified, restored file in its place.

**Holds are honored.**
- A held day never expires, and a hold stays until `release` is given its name.
- A new hold is saved only after a check for room has passed, on the very catalog that's saved.
- The number of blocks that's worked out for a size has room for any two catalogs of up to that
  size, side by side.

**Only the right days expire.**
- A day expires only by `expire` or by `discard` of that day, and only if it had readings. It then
  stays expired, and has none.
- `expire` leaves held days, today and later days alone. It takes the oldest of the others first,
  until both limits are met, and stops as soon as it can. Only `limits` changes the limits.
- `discard` never refuses a day that has already expired. Unless it fails, it refuses any other just
  when that day is held, is today or later, or has no readings.
- `discard` leaves every other day and its files as they were. If it refuses, it changes no file.
- `expire` tries to delete every unconfirmed day file that it finds, whatever goes wrong with the
  others. Once it has saved, `discard` does so for its own day's files.

**Damage isn't passed off as sound.**
- `check` finds a period sound only if every file of its kept days was verified and parsed. It
  changes no file and takes no lock.
- `restore` builds a day from parts that each have their confirmed length and checksum. The new file
  has each of their lines once, and no other, and is confirmed only once it's synced.
- `restore` leaves the same days kept and expired, and the same holds.

**The catalog is saved safely.**
- A command that writes holds the folder's lock from before it loads the catalog until its last
  write. It puts the catalog safely on the disk first, and only then its stamp.
- A catalog's bytes read back as the same catalog, and loading never makes one up.
- If there's a stamp, a catalog loads only if it's the stamped one, or is marked as coming next.

**Exit code 0 can be believed, and you're told of being over quota.**
- A command that changes the store exits with 0 only after it has durably saved the catalog.
- The hold is then placed, or the name released. `add` has refused no reading. `discard` has expired
  its day, and no deletion has failed.
- Unless `expire` fails with 3, it exits with 4 if the store is over quota, and otherwise with 0. It
  exits with 3 if a deletion failed.
- Once `expire` has saved the catalog and the stamp, it warns just when the store is over quota,
  even if it then exits with 3. The warning comes before anything on standard output.

### Where the proofs stop
- They're about one run, and say which calls it makes and in what order. They don't model the disk
  or a crash, and none says that a command succeeds.
- They take it that a lock, a sync and an atomic save do their jobs. They also take it that the
  store's files have different names and aren't links to each other, and that nothing else edits the
  folder.
- They start from the parsed command line, readings and stamp, and from the day that a time or a
  file's name is found to belong to.
- They end at the exit code, which lost output can turn into 101 or 141. With `-h` or `--help`, even
  in place of a name, a command only prints its help and exits with 0.
- The quota goes by the confirmed bytes in the catalog, so the folder can be larger.
- A file is verified by its length and CRC-32, which catch accidents and not forgery.

### Only tested
- **The store survives** a kill, a power cut, a failing disk and other commands at the same time. A
  simulation tries faults inside commands, on fixed and generated stores. The built program is
  killed at random, and by strace at each write, cut, sync, rename and deletion of seven commands.
  Without strace, that part is reported as skipped.
- **A full disk** behaves as described above, for earlier versions' stores too. That includes that a
  hold's check for room asks for the right size, and gets it. Generated holds and stores, and a kill
  in a hold, are tried on a simulated disk that counts blocks.
- **An older catalog is refused,** and no fault or other command causes that refusal. A store with
  no stamp opens, and the rescue of a lost catalog works.
- **Input is read correctly.** Valid commands are accepted, while input that's cut short and a
  hold's name that's a date are refused. A stored line has its reading's exact time, flue and
  temperature, and times and files are matched with the right days.
- **The answers are right.** This covers what `read`, `check` and `status` show, which copies
  `restore` finds good, the other messages and exit codes, and lost output. Generated commands,
  damage and backups are compared with a plain model of the store, and the rest have examples.
- **`check` can be believed.** It looks at the period that you typed, its exit code says what it
  found, and `read` shows in full the days that it passes. It and `hold` give the reason for each
  file that they couldn't read.
- **A damaged file stays untouched,** and a command beside `read` or `check` causes no false alarm.

### Checked on every run
Each command checks the checksum of the catalog, and of each day that it reads, checks, holds, adds
to or restores. It also refuses a catalog in which a day is both expired and kept, both expired and
held, or kept with no readings.

## Finding your way in the code
| Files in src/ | Their job |
|-|-|
| main, rules, run_facts | They have the claims on a whole run, and the terms that those use. |
| command_line, batches, commands | They read the arguments and the input, and print the answers. |
| store, locking | They take each operation's steps in a crash-safe order. |
| catalog, packing, catalog_file | They change, encode and save the record of what's confirmed. |
| reserve | It has the rules for a full disk. |
| day_file, day_parts | They read and write one file, and judge a day's files sound or damaged. |
| additions, restoring, backups, sweeping | They plan an `add` or a `restore`, and clear away leftovers. |
| days, readings, line_sets | They have the plain values that the others share. |

The tests are in src/tests/, by subject, and helpers.tests there has what they share.
src/model.tests is the plain model, and the scripts in test/ run the built program.
