# Reviews

## 2027-01-06, at 1a3a651
One bug, in `restore`. None was found in `discard`.

### Bug: a backup with a torn last line is refused if the torn piece is long
```sh
flues() { tmp/main data "$@"; }
flues init --max-age 36500 --quota 1M
flues add 2020-03-01T08:00:00Z north 181
printf '2020-03-01T09:00:00.000Z north 182.' >> data/2020-03-01.day  # as a killed add leaves it
flues check && cp -r data backup                                     # 0 damaged
flues add 2020-03-01T10:00:00Z north 180
sed -i s/181/131/ data/2020-03-01.day                                # damage in the first line
flues restore backup
```
- **Right:** `restored 2020-03-01`, exit 0. The backup has the first reading, and the second is
  intact in the store. NOTES.md says "A shorter copy's torn last line is ignored". This copy is a
  reading shorter, and only its torn piece brings it up to the store's 70 bytes. It has no whole
  unconfirmed line, so it isn't the case that the owner settled.
- **Seen:** `no good copy of 2020-03-01`, exit 3. With the piece one byte shorter (`182`), the day is
  restored. A real kill inside `add`, which left `182.2`, gave the same refusal.
- **Harm:** it's rare, but README.md's next step for a day with no good copy is `discard`, which
  loses for good a day that could have been mended.

### For the owner to decide
Each of these was seen. README.md or NOTES.md allows it, but it could cost readings.
1. **A backup copied over the live folder isn't noticed.** After `cp backup/* data`, a discarded day
   was back, and `expire` deleted a day that had been added and held since. It exited with 0, and
   didn't name that day.
2. **Discarding a held day exposes the rest of its hold.** Hold March 1 to 3, release it as README.md
   says to, and discard the 2nd. The same hold is now refused with exit 1, and `expire` takes the 1st
   and the 3rd. Only NOTES.md says to hold each side first.
3. **A backup of a day in two files serves only once.** Restore from it, lose the day's file again,
   and `restore` says `no good copy`, though the backup has every reading and passes `check`. Joining
   its two files with `cat` mended the day.
4. **A reading that's sent again after damage can push another day out.** Three days of 35 bytes fit
   a quota of 105. Damage one, send its reading again, and copy the good file back by hand. `restore`
   has nothing to do, the reading still counts twice, and `expire` takes the oldest day.
5. **A day with no backup fails `check` even once all its readings have been sent again.** `discard`
   clears that, but takes those readings too.
6. **Links can cost a held day.** `expire` in a copy made by `cp -al` cut a held day of the original.
   So did `add` for a new day whose file name was a symbolic link to the held day's. Both exited with 0.
7. **The rescue for a lost catalog takes wrong readings without a word.** A damaged 183 came back as
   133, and a day came back whose `discard` was killed before it deleted the file.
8. **If the stamp can't be saved, `expire` exits with 3 and doesn't say which days it expired.** A
   second run deletes their files, and doesn't name them either.

### What else was tried, on the built program
- About 34,000 random commands against a separate model, with damage and backups between them. Some
  6,400 were broken off by a kill, an I/O error or a full disk, injected by strace.
- 300 races of `discard`, `hold`, `add`, `expire`, `read` and `check` on one day, and `read | add`.
- Edge dates, offsets, leap seconds, temperatures, sizes and names. Closed and full output.
- Links, pipes and folders in place of a day's file, stray files, odd paths, and a backup inside its
  store and the reverse.
- 10,951 days, one with 4.3 million readings. Restoring them all took 20 s, and any other command
  under 4 s.

Not tried: a real power cut or full disk, a changing clock, and a user other than root.
