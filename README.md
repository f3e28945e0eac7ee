# flues

A crash-safe store for flue temperatures. It keeps one file for each day, expires the oldest days
by age and quota, and never expires a day that's held for an inspector.

## Using it
`stet build` writes the program to tmp/main. From the project's folder:

```sh
flues() { tmp/main data "$@"; }                 # data is the store's folder

flues init --max-age 30 --quota 500M
flues add 2020-03-01T08:00:00Z north 182.5      # TIME FLUE CELSIUS
flues add <<END
2020-03-01T08:00:00Z south 171
2020-03-02T08:00:00Z north 183.25
END
flues hold audit-17 2020-03-01                  # NAME FIRST [LAST]
flues expire                                    # expired 2020-03-02
flues add 2020-03-02T09:00:00Z north 180        # refused: that day has expired
flues read 2020-03-01 --flue north              # [FIRST [LAST]]
flues limits --quota 50
flues expire                                    # says that it's still over quota
flues status
flues release audit-17
```

Only `expire` deletes days, so run it daily. It goes by the system's clock. `--max-age 30` keeps
today and the 30 days before it, in UTC. The quota then takes the oldest unheld days before today,
until the day files fit.

| Exit code | Meaning |
|-|-|
| 0 | Done. The change is confirmed, and survives a kill or a power cut. |
| 1 | Refused: the day has expired, the hold is unknown, or `init` found files. The rest of an `add` is confirmed. |
| 2 | A mistake in the arguments or the input. Nothing has changed. |
| 3 | There's no store, a file is damaged, or the disk failed. Nothing is confirmed. |
| 4 | Expiry is done, but the store is still over quota. |
| 101 | Standard output couldn't be written, as on a full disk. This only takes the place of 0, so the change is confirmed. Standard error says that the output was lost. With any other message, it's a bug. |
| 141 | Standard output was a closed pipe, as after `\| head`. The change is confirmed, and a refused reading or being over quota is still reported on standard error. |

A command that was killed or exited with 3 has taken effect either fully or not at all, and it's
safe to run again. NOTES.md has the smaller rules.

## The store's folder
- `2020-03-01.day` has that day's readings, as lines of text. Don't edit it.
- `catalog` has the limits, the holds, the expired days, and the confirmed length and checksum of
  each day's file. A command takes effect when it replaces this file. `add` writes its lines before
  that, and `expire` deletes its files after that, so there's nothing to repair on restart. What a
  crash leaves behind is ignored, and the next `expire` deletes it.
- `reserve` is a little spare room, so that holds and expiry work on a full disk.

## How sure it is
**Proved,** of the catalog in memory:
- A held day is never expired, and a hold is refused just when one of its days has expired. Only a
  release of its name removes a hold.
- An expired day stays expired and has no readings. No other day's confirmed length ever shrinks.
- Expiry leaves held days, today and later days alone. Any other day is left only if it's within
  the age limit and the store fits its quota.
- Expiry takes the oldest days first, and stops as soon as it can: the last day that it takes was
  too old, or the store wouldn't fit with it.

**Proved,** of the order of the file operations:
- `add` writes nothing for an expired day, and saves the catalog last, if no write has failed.
- `add` and `hold` succeed only after saving the catalog, which for `hold` has that hold.
- `expire` deletes a day's file only after saving a catalog that doesn't keep that day.

**Only tested:** that those operations really survive a kill, a power cut, a full or failing disk,
and other commands at the same time. So are parsing, finding a reading's day, reading back, and all
messages and exit codes, including the one for being over quota. The tests use a simulated disk and
clock, a plain model of the store, and real kills of the built program.

**Checked on every run:** the checksums of the catalog, and of each day that's read or added to.
