#!/bin/sh
# Drives the built program, $PROGRAM, on a real disk and the real clock. Each story is a function,
# which starts in an empty folder of its own.
set -eu

# ---- Helpers ----

output=out

# Runs a command on the store, saves what it prints in $output and err, and checks its exit code.
expect_exit() {
  expected_code=$1
  shift
  code=0
  "$PROGRAM" store "$@" > "$output" 2> err || code=$?
  if [ "$code" != "$expected_code" ]; then
    echo "$*: expected exit code $expected_code, but got $code: $(cat err)"
    exit 1
  fi
}

expect_text() {
  grep -qF -- "$2" "$1" || { echo "expected '$2' in $1, but got: $(cat "$1")"; exit 1; }
}

expect_output() { printf '%s\n' "$@" | diff - out; }

days_ago() { date -u -d "$1 days ago" +%F; }
held=$(days_ago 50)
old=$(days_ago 40)
recent=$(days_ago 10)

# Makes a store that's over quota, with two readings on the day $held. The day $old has expired.
make_store_over_quota() {
  expect_exit 0 init --max-age 30 --quota 10
  for day in "$held" "$old"; do expect_exit 0 add "${day}T08:00:00Z" north 181.5; done
  expect_exit 0 add "${held}T09:00:00Z" north -4
  expect_exit 0 hold audit "$held"
  expect_exit 4 expire
}

# ---- Stories ----

help_lists_the_commands() {
  "$PROGRAM" --help > out
  expect_text out discard
}

days_expire_unless_held() {
  expect_exit 3 status
  expect_text err "there's no store"

  expect_exit 0 init --max-age 30 --quota 1M
  expect_exit 0 status
  expect_text out "quota 1048576 bytes"

  for day in "$held" "$old" "$recent"; do expect_exit 0 add "${day}T08:00:00Z" north 181.5; done
  expect_exit 0 hold audit "$held"
  expect_exit 0 expire
  expect_text out "expired $old"
  test ! -e "store/$old.day"

  expect_exit 1 add "${old}T09:00:00Z" north 180
  expect_exit 0 add "${held}T09:00:00Z" north -4

  expect_exit 0 limits --quota 10
  expect_exit 4 expire
  expect_text err "still over quota"
  expect_exit 0 read
  printf '%s\n' "${held}T08:00:00.000Z north 181.5" "${held}T09:00:00.000Z north -4" | diff - out
}

# Lost output turns only an exit code of 0 into 101, and the change is still made.
output_is_lost() {
  make_store_over_quota
  output=/dev/full
  expect_exit 101 add "${held}T10:00:00Z" north 7
  expect_text err "couldn't write its standard output"
  expect_exit 101 hold second "$held"
  expect_exit 101 read
  expect_exit 1 add "${old}T09:00:00Z" north 180
  expect_text err "refused 1 reading"
  expect_exit 4 expire
  expect_text err "still over quota"

  output=out
  expect_exit 0 status
  expect_text out "hold second: $held"
  expect_text out "day $held: 3 readings"
}

# The reader of the pipe has gone before the program starts.
output_is_a_closed_pipe() {
  make_store_over_quota
  python3 - <<'PYTHON'
import os, signal, subprocess

reader, writer = os.pipe()
os.close(reader)
command = [os.environ["PROGRAM"], "store", "expire"]
result = subprocess.run(command, stdout=writer, stderr=subprocess.PIPE, text=True)
assert result.returncode == -signal.SIGPIPE and "still over quota" in result.stderr, result
PYTHON
}

# An older catalog stops the store, and README.md's recipe then saves the readings.
older_catalog_is_put_back() {
  make_store_over_quota
  cp store/catalog older
  expect_exit 0 add "$(days_ago 1)T08:00:00Z" north 182.5
  expect_exit 0 read
  mv out confirmed
  test "$(cat store/stamp)  store/catalog" = "$(sha256sum store/catalog)"

  cp older store/catalog
  printf '%s' "${held}T11:00:00.000Z north 18" >> "store/$held.day"
  expect_exit 3 expire
  expect_text err "out of date"

  "$PROGRAM" rescued init --max-age 30 --quota 500M > /dev/null
  for file in store/*.day; do
    head -n "$(wc -l < "$file")" "$file" | "$PROGRAM" rescued add > /dev/null
  done
  "$PROGRAM" rescued read | diff confirmed -

  mkdir alone
  cp older alone/catalog
  "$PROGRAM" alone status > out
  expect_text out "hold audit: $held"
}

damage_is_found_logged_through_and_restored() {
  expect_exit 0 init --max-age 30 --quota 1M
  expect_exit 0 add <<END
2020-03-01T08:00:00Z north 182.5
2020-03-01T09:00:00Z south 171
2020-03-02T08:00:00Z north 183.25
2020-03-03T08:00:00Z north 180
END
  sed -i 's/182.5/132.5/' store/2020-03-01.day
  printf '2020-03-02T08:00:00.000Z north 18' > store/2020-03-02.day

  expect_exit 0 hold audit-17 2020-03-01
  expect_text err damaged
  expect_exit 0 add <<END
2020-03-01T10:00:00Z north 184
2020-03-01T09:00:00Z south 171
2020-03-03T08:00:00Z north 180
END
  expect_output "added 2 readings" "already had 1 reading"
  expect_text err damaged
  expect_exit 3 check
  expect_output "damaged 2020-03-01: 2 readings unreadable, held" \
    "damaged 2020-03-02: 1 reading unreadable" "checked 3 days, 2 damaged"
  expect_exit 3 read 2020-03-01
  expect_output "2020-03-01T09:00:00.000Z south 171" "2020-03-01T10:00:00.000Z north 184"

  expect_exit 2 restore backup
  echo "not a folder" > plain_file
  expect_exit 2 restore plain_file
  mkdir backup
  echo "2020-03-01T08:00:00.000Z north 182.5" > backup/2020-03-01.day
  echo "2020-03-02T08:00:00.000Z north 183.75" > backup/2020-03-02.day
  echo "2020-03-04T08:00:00.000Z north 180" > backup/2020-03-04.day
  expect_exit 3 restore backup
  expect_output "restored 2020-03-01" "no good copy of 2020-03-02"
  expect_exit 0 status
  expect_output "max age 30 days" "quota 1048576 bytes" "size 180 bytes" "expired 0 days" \
    "hold audit-17: 2020-03-01" "day 2020-03-01: 3 readings, 107 bytes, held" \
    "day 2020-03-02: 1 reading, 38 bytes" "day 2020-03-03: 1 reading, 35 bytes"
}

# Something else has taken a file's place. The last link leads out of the store.
impostor_is_logged_through_and_restored() {
  expect_exit 0 init --max-age 30 --quota 1M
  expect_exit 0 add 2020-03-01T08:00:00Z north 182.5
  expect_exit 0 add 2020-03-02T08:00:00Z north 183.25
  echo "not the store's" > outside
  mkdir backup
  echo "2020-03-02T08:00:00.000Z north 183.25" > backup/2020-03-02.day
  for make_impostor in mkdir "ln -s 2020-03-02.day" "ln -s nowhere" "ln -s ../outside"; do
    rm store/2020-03-02.day
    $make_impostor store/2020-03-02.day
    expect_exit 3 check
    expect_exit 0 add 2020-03-02T08:00:00Z north 183.25
    expect_exit 0 restore backup
    cmp store/2020-03-02.day backup/2020-03-02.day
  done
}

# The backup serves twice, and the second time it's a reading short.
backup_of_two_files_serves() {
  mkdir backup
  expect_exit 0 init --max-age 36500 --quota 1M
  expect_exit 0 add <<END
2020-03-01T08:00:00Z north 181
2020-03-01T10:00:00Z north 180
2020-03-02T08:00:00Z north 181
2020-03-03T08:00:00Z north 181
2020-03-03T10:00:00Z north 180
END
  sed -i s/181/131/ store/2020-03-02.day
  expect_exit 0 add <<END
2020-03-02T08:00:00Z north 181
2020-03-02T09:00:00Z north 182
END
  expect_output "added 2 readings"
  expect_text err damaged
  echo "2020-03-02T08:00:00.000Z north 181" > backup/2020-03-02.day
  cp store/2020-03-02.part1.day backup
  expect_exit 0 restore backup
  expect_output "restored 2020-03-02"

  expect_exit 0 add 2020-03-02T10:00:00Z north 183
  sed -i 's/181/131/; s/182/132/' store/2020-03-02.day
  expect_exit 0 restore backup
  expect_output "restored 2020-03-02"

  # A long torn line is ignored, but a whole unconfirmed one of the same length isn't.
  sed -i s/181/131/ store/2020-03-01.day store/2020-03-03.day
  printf '2020-03-01T08:00:00.000Z north 181\n2020-03-01T09:00:00.000Z north 182.' \
    > backup/2020-03-01.day
  printf '2020-03-03T08:00:00.000Z north 181\n2020-03-03T09:00:00.000Z north 182\n' \
    > backup/2020-03-03.day
  expect_exit 3 restore backup
  expect_output "restored 2020-03-01" "no good copy of 2020-03-03"
  expect_exit 0 read 2020-03-01 2020-03-02
  expect_output "2020-03-01T08:00:00.000Z north 181" "2020-03-01T10:00:00.000Z north 180" \
    "2020-03-02T08:00:00.000Z north 181" "2020-03-02T09:00:00.000Z north 182" \
    "2020-03-02T10:00:00.000Z north 183"
}

damaged_day_is_discarded() {
  expect_exit 0 init --max-age 36500 --quota 70
  expect_exit 0 add <<END
2020-03-01T08:00:00Z north 182.5
2020-03-02T08:00:00Z north 183.25
2020-03-03T08:00:00Z north 180
END
  printf '2020-03-02T08:00:00.000Z north 18' > store/2020-03-02.day
  expect_exit 0 add 2020-03-02T09:00:00Z south 171
  expect_text err damaged
  for _ in first again; do
    expect_exit 0 discard 2020-03-02
    expect_output "expired 2020-03-02" "size 72 bytes, over quota by 2"
    test "$(echo store/*.day)" = "store/2020-03-01.day store/2020-03-03.day"
    expect_exit 0 check
    expect_output "checked 2 days, 0 damaged"
  done

  expect_exit 1 discard 2020-03-04
  test ! -s out
  expect_text err 2020-03-04
  expect_exit 1 add <<END
2020-03-02T10:00:00Z north 181
2020-03-04T08:00:00Z north 181
END
  expect_output "added 1 reading"
  expect_text err expired
}

# Whatever has taken the file's place goes too, but not the day that a link leads to.
impostor_is_discarded() {
  expect_exit 0 init --max-age 36500 --quota 1M
  expect_exit 0 add 2020-03-01T08:00:00Z north 182.5
  expect_exit 0 add 2020-03-02T08:00:00Z north 183.25
  expect_exit 0 discard 2020-03-02
  for make_impostor in mkdir "ln -s nowhere" "ln -s 2020-03-01.day" "ln store/2020-03-01.day"; do
    $make_impostor store/2020-03-02.day
    expect_exit 0 discard 2020-03-02
    test "$(ls store | grep -c 2020-03-02)" = 0
    expect_exit 0 check
  done
}

for story in \
  help_lists_the_commands \
  days_expire_unless_held \
  output_is_lost \
  output_is_a_closed_pipe \
  older_catalog_is_put_back \
  damage_is_found_logged_through_and_restored \
  impostor_is_logged_through_and_restored \
  backup_of_two_files_serves \
  damaged_day_is_discarded \
  impostor_is_discarded
do
  echo "$story"
  mkdir "$story"
  (cd "$story"; "$story")
done
