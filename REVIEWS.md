# Reviews

## 2027-01-06, at 1a3a651
One bug, in `restore`. None was found in `discard`.

### Bug: a backup with a torn last line is refused if the torn piece is long
```sh
flues() { tmp/main data "$@"; }
flues init --max-age 36500 --quota 1M
flues add 2020-03-01T08:00:00Z north 181
printf '2020-03-01T09:00:00.000Z north 182.' >> data/2020-03-01.day  # as a killed add leaves it
flues check && cp -r data backup                                     # 0 damaged
flues add 2020-03-01T10:00:00Z north 180
sed -i s/181/131/ data/2020-03-01.day                                # damage in the first line
flues restore backup
```
- **Right:** `restored 2020-03-01`, exit 0. The backup has the first reading, and the second is
  intact in the store. NOTES.md says "A shorter copy's torn last line is ignored". This copy is a
  reading shorter, and only its torn piece brings it up to the store's 70 bytes. It has no whole
  unconfirmed line, so it isn't the case that the owner settled.
- **Seen:** `no good copy of 2020-03-01`, exit 3. With the piece one byte shorter (`182`), the day is
  restored. A real kill inside `add`, which left `182.2`, gave the same refusal.
- **Harm:** it's rare, but README.md's next step for a day with no good copy is `discard`, which
  loses for good a day that could have been mended.

### For the owner to decide
Each of these was seen. README.md or NOTES.md allows it, but it could cost readings.
1. **A backup copied over the live folder isn't noticed.** After `cp backup/* data`, a discarded day
   was back, and `expire` deleted a day that had been added and held since. It exited with 0, and
   didn't name that day.
2. **Discarding a held day exposes the rest of its hold.** Hold March 1 to 3, release it as README.md
   says to, and discard the 2nd. The same hold is now refused with exit 1, and `expire` takes the 1st
   and the 3rd. Only NOTES.md says to hold each side first.
3. **A backup of a day in two files serves only once.** Restore from it, lose the day's file again,
   and `restore` says `no good copy`, though the backup has every reading and passes `check`. Joining
   its two files with `cat` mended the day.
4. **A reading that's sent again after damage can push another day out.** Three days of 35 bytes fit
   a quota of 105. Damage one, send its reading again, and copy the good file back by hand. `restore`
   has nothing to do, the reading still counts twice, and `expire` takes the oldest day.
5. **A day with no backup fails `check` even once all its readings have been sent again.** `discard`
   clears that, but takes those readings too.
6. **Links can cost a held day.** `expire` in a copy made by `cp -al` cut a held day of the original.
   So did `add` for a new day whose file name was a symbolic link to the held day's. Both exited with 0.
7. **The rescue for a lost catalog takes wrong readings without a word.** A damaged 183 came back as
   133, and a day came back whose `discard` was killed before it deleted the file.
8. **If the stamp can't be saved, `expire` exits with 3 and doesn't say which days it expired.** A
   second run deletes their files, and doesn't name them either.

### What else was tried, on the built program
- About 34,000 random commands against a separate model, with damage and backups between them. Some
  6,400 were broken off by a kill, an I/O error or a full disk, injected by strace.
- 300 races of `discard`, `hold`, `add`, `expire`, `read` and `check` on one day, and `read | add`.
- Edge dates, offsets, leap seconds, temperatures, sizes and names. Closed and full output.
- Links, pipes and folders in place of a day's file, stray files, odd paths, and a backup inside its
  store and the reverse.
- 10,951 days, one with 4.3 million readings. Restoring them all took 20 s, and any other command
  under 4 s.

Not tried: a real power cut or full disk, a changing clock, and a user other than root.

## 2027-01-06, a second review, at cdd857d
Two bugs, both on a full disk. The bug above is still open.

No small disk could be mounted here, so a ptrace wrapper stood in for one. It let the store's files
take no more 4 KiB blocks in all than they had when the disk "filled", and failed any write beyond
that with ENOSPC. Freed blocks could be used again, and no other program took any.

### Bug 1: an earlier version's store can't expire or hold anything on a full disk
```sh
days() { for n in $(seq $1); do date -ud "$n days ago" '+%FT08:00:00Z north 180'; done; }
old data init --max-age 729 --quota 1G   # old is the program as built at a772d62
days 730 | old data add
# The disk fills here.
tmp/main data expire
```
- **Right:** the oldest day expires, exit 0, as it does with `old` on the same full disk. README.md
  says that earlier versions' stores "work as they are", and that "holds and expiry work on a full
  disk".
- **Seen:** `catalog: the disk is full`, exit 3, and `reserve` is gone. `hold`, `discard` and
  `limits --max-age 1` then fail too, so none of them can make room.
- **When:** the disk is full before this version first writes to the store. It failed with 460, 730,
  1,095 and 3,650 days, and worked with 365, 400, 450 and 500. With 365 days and a hold from 0ecf4fa,
  `expire` worked and the `discard` after it failed.

### Bug 2: one hold on a full disk can stop expiry
```sh
tmp/main data init --max-age 338 --quota 1G
days 339 | tmp/main data add
# The disk fills here.
tmp/main data hold audit-17 2027-01-01   # exit 0
tmp/main data expire
```
- **Right:** the oldest day expires, exit 0, by the same sentence of README.md. It also says that a
  command that uses the reserve "takes the room back afterward, unless it's killed or another program
  gets there first".
- **Seen:** `catalog: the disk is full`, exit 3, and `reserve` is gone, so any program can take its
  room. Another `expire`, `hold`, `discard` and `limits --max-age 1` fail too. Expiry worked again
  once the inspector's hold was released.
- **When:** it's rare. Here the hold takes the catalog from 12,274 bytes to 12,315, which is one more
  block. It also happened with 453 days, and with 111 or 225 a second hold failed. The same steps
  pass on the tests' simulated disk with `fill_disk()`, so that won't show it.

### For the owner to decide
Each of these was seen, and none is ruled out by README.md or NOTES.md.
1. **One `expire` under a wrong clock also stops the logger.** With the clock a year ahead, it took
   every day, even the real today. Once the clock was right, today's readings were refused as expired.
2. **Copying a "good" file back by hand can lose readings.** README.md counts a shorter copy as good,
   and `restore` mended a day from one. Copying that file by hand wiped out the later reading, and
   `restore` then said `no good copy`.
3. **A day that could be kept can look like one to `discard`.** `check` calls a sound file damaged,
   with no reason given, if it may not open it. `restore` says `no good copy` of a folder that isn't
   a backup at all. And README.md's `cp -r data backup`, run twice, puts the newer backup in
   `backup/data`, where `restore backup` doesn't look.
4. **Replacing the folder under a running command spoils the new one.** With `mv data data.old;
   cp -r backup data` during an `add`, that exited with 0, neither folder showed its reading, and the
   new one had two damaged days. During a `hold`, the new one's catalog was left "out of date".
   README.md says to stop writers for a backup, but not for putting one back.
5. **A hold with no name can still pass for a shorter one.** `hold 2020-3-1 2020-03-05` holds only the
   5th, and exits with 0. So does `hold 2020-03-01T00:00:00Z 2020-03-05`.
6. **A day's file that can be read but not written fails `add`,** which doesn't log through it. And
   `restore` doesn't keep a file's mode: 600 became 644, and 660 became 600 under umask 077.

### What else was tried, on the built program
- Stores made by four earlier versions. `status` and `read` gave the same answers as theirs.
- A faked clock: each side of UTC midnight, 1969, 1970, 2038 and 2262, and a far time zone.
- A user's disk quota (EDQUOT), and blocks of 512 bytes and 32 KiB, on a small store.
- 300 races of two `restore`s, two `add`s, `discard`, `expire`, `read` and `check` on damaged days.
- The catalog and the stamp cut at each byte, and with each bit flipped.
- A lock, a sync, a read, a sender and a reader of the output that each took 70 s.
- TERM, INT and HUP in the middle of a batch. Closed and non-blocking streams, and odd arguments.

Not tried: a real power cut or full disk, and a user other than root. Denied access was injected.
