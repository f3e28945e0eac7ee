#!/bin/sh
# Runs each command on ten years of hourly readings, and on a day of eight flues at one a second.
set -eu

python3 - <<'PYTHON'
import datetime

with open("years", "w") as out:
    for number in range(3650):
        day = datetime.date(2010, 1, 1) + datetime.timedelta(number)
        out.writelines(f"{day}T{hour:02}:00:00.000Z north {150 + hour}.5\n" for hour in range(24))

with open("busy_day", "w") as out:
    for second in range(86400):
        time = f"2020-01-01T{second // 3600:02}:{second // 60 % 60:02}:{second % 60:02}.000Z"
        out.writelines(f"{time} flue-{flue} {150 + second % 97}.25\n" for flue in range(8))
PYTHON

"$PROGRAM" store init --max-age 30 --quota 1G > /dev/null
"$PROGRAM" store add < years | grep -qx "added 87600 readings"
"$PROGRAM" store add < busy_day | grep -qx "added 691200 readings"
"$PROGRAM" store add < busy_day | grep -qx "already had 691200 readings"
"$PROGRAM" store read > all
cat years busy_day | cmp - all

# Every day is damaged, and takes all of its readings again, before it's restored.
"$PROGRAM" store check | grep -qx "checked 3651 days, 0 damaged"
cp -r store backup
truncate -s 10 store/*.day
cat years busy_day | "$PROGRAM" store add 2> /dev/null | grep -qx "added 778800 readings"
"$PROGRAM" store check | grep -qx "checked 3651 days, 3651 damaged"
"$PROGRAM" store restore backup > restored
test "$(grep -c '^restored ' restored)" = 3651
diff -r -x catalog -x reserve -x stamp store backup

# The busy day is mended from a backup that has it in two files, which overlap.
mkdir halves
head -n 400000 busy_day > halves/2020-01-01.day
tail -n 400000 busy_day > halves/2020-01-01.part1.day
rm store/2020-01-01.day
"$PROGRAM" store restore halves | grep -qx "restored 2020-01-01"

# The busy day is discarded from the copy, and all the others stay.
"$PROGRAM" backup discard 2020-01-01 > /dev/null
"$PROGRAM" backup read | cmp - years

"$PROGRAM" store hold audit 2020-01-01 > /dev/null
"$PROGRAM" store expire > expiry
test "$(grep -c '^expired ' expiry)" = 3650
"$PROGRAM" store read | cmp - busy_day
test "$(ls store | tr '\n' ' ')" = "2020-01-01.day catalog reserve stamp "
