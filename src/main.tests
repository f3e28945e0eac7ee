// These tests run the real main on a simulated machine.
import server/scenarios {
  CommandResult, check_all_or_nothing, power_loss, read_file, remove_file, run_command, write_file,
}
import ./days { Day }
import ./model { complaint }
import ./tests/helpers {
  Harm, all_files, all_views, back_up, check_out_of_date, current_catalog, deny, do_harm, files_of,
  flues, jan_1, jan_2, jan_3, last_jan_1, late_jan_1, late_jan_2, log_through_damage, output_of,
  roomy, set_clock, with_closed_output, with_store,
}

test "a store remembers its limits" with scenarios {
  with_store(roomy, () => {
    expect output_of("status").starts_with("max age 30 days\nquota 1048576 bytes\n")
    expect output_of("limits --quota 2K") == "max age 30 days\nquota 2048 bytes\n"
    expect output_of("limits --max-age 1") == "max age 1 day\nquota 2048 bytes\n"
    expect flues("limits {each("--quota=-1", "--quota big", "--max-age=-1")}").exit_code == 2
    expect output_of("status").starts_with("max age 1 day\nquota 2048 bytes\n")
  })
}

test "init leaves alone a folder that has anything in it" with scenarios {
  with_store(roomy, () => {
    refusal = complaint(1, "a new store needs a folder that's new or empty")
    expect flues("init --max-age 1 --quota 1") == refusal

    remove_file("s/catalog")
    write_file("s/2027-01-01.day", "x")
    expect flues("init {roomy}") == refusal
  })
}

test "a missing or damaged catalog is never taken for an empty one" with scenarios {
  with_store(roomy, () => {
    command = each("status", "check", "restore s", "limits --max-age 1", "discard 2027-01-01")
    expect run_command("elsewhere {command}")
      == complaint(3, "there's no store in that folder: it has no catalog")

    write_file("s/catalog", "junk")
    expect flues(command) == complaint(3, "the store's catalog is damaged")
    expect read_file("s/catalog") == "junk"
  })
}

test "whatever fails, a store is made whole or not at all" with scenarios {
  scenarios.run(main, autostart: false, () => {
    // The store is whole without its reserve and its stamp, which the next command makes.
    made_later: List<Text> = ["s/reserve", "s/stamp"]
    check_all_or_nothing("s init {roomy}", reads: ["s status"], ignored_files: made_later)
  })
}

test "readings come back in order, by day and by flue" with scenarios {
  with_store(roomy, () => {
    expect output_of("read") == ""
    expect output_of("add", "{jan_3}\n{late_jan_1}{jan_2}") == "added 3 readings\n"
    expect output_of("add 2027-01-01T09:00:00+01:00 north 181.0") == "added 1 reading\n"

    expect output_of("read") == "{jan_1}{late_jan_1}{jan_2}{jan_3}"
    expect output_of("read 2027-01-02") == jan_2
    expect output_of("read 2027-01-02 2027-01-09") == "{jan_2}{jan_3}"
    expect output_of("read --flue south") == late_jan_1
    expect flues("read 2027-01-02 2027-01-01") == complaint(2, "the last day is before the first")
    expect output_of("status").ends_with("""
      size 140 bytes
      expired 0 days
      day 2027-01-01: 2 readings, 70 bytes
      day 2027-01-02: 1 reading, 35 bytes
      day 2027-01-03: 1 reading, 35 bytes

      """)
  })
}

test "a reading that's sent again is kept once, but one that differs is kept too" with scenarios {
  with_store(roomy, () => {
    expect output_of("add", "{jan_1}{jan_1}") == "added 1 reading\nalready had 1 reading\n"
    expect output_of("add", jan_1) == "added 0 readings\nalready had 1 reading\n"
    expect output_of("add 2027-01-01T08:00:00Z north -4.5") == "added 1 reading\n"
    expect output_of("read") == "2027-01-01T08:00:00.000Z north -4.5\n{jan_1}"
  })
}

test "one bad line stops the whole batch" with scenarios {
  with_store(roomy, () => {
    expect flues("add", "{jan_1}2027-01-02T08:00:00Z north\n")
      == complaint(2, "nothing was added: line 2: expected TIME FLUE CELSIUS")
    expect flues("add 2027-01-02T08:00:00Z north hot")
      == complaint(2, "nothing was added: the temperature has to be a number")
    expect flues("add 2027-01-02T08:00:00Z north").exit_code == 2
    expect output_of("read") == ""
  })
}

test "a flue's number isn't taken for a temperature that's missing" with scenarios {
  with_store(roomy, () => {
    expect flues("add 2027-01-01T08:00:00Z 'boiler 2' ''")
      == complaint(2, "nothing was added: expected TIME FLUE CELSIUS")
  })
}

test "however the words fall among the arguments, each has to be in its own" with scenarios {
  with_store(roomy, () => {
    words = ["2027-01-01T08:00:00Z", "north", "181"]
    flue_at = each(0..=3)
    celsius_at = each(flue_at..=3)
    padding = each("", " ")
    arguments = [words[..flue_at], words[flue_at..celsius_at], words[celsius_at..]]
    quoted = arguments.map(argument => "'{padding}{argument.join(" ")}'").join(" ")

    is_valid = (flue_at, celsius_at) == (1, 2)
    expect flues("add {quoted}").exit_code == if is_valid { 0 } else { 2 }
    expect output_of("read") == if is_valid { jan_1 } else { "" }
  })
}

test "a byte-order mark and blank lines are skipped" with scenarios {
  with_store(roomy, () => {
    expect output_of("add", "\u{feff}{jan_1}\r\n{jan_2} ") == "added 2 readings\n"
  })
}

test "half of a reading, from a sender that died, isn't stored" with scenarios {
  with_store(roomy, () => {
    expect flues("add", "{jan_1}2027-01-02T08:00:00Z north 18")
      == complaint(2, "nothing was added: line 2: it has no line feed, so it may be cut short")
    expect output_of("read") == ""
  })
}

test "wherever the input is cut, all that's stored is whole lines of it" with scenarios {
  with_store(roomy, () => {
    ending = each("\n", "\r\n")
    lines: List<Text> = [jan_1, "2027-01-02T08:00:00.000Z north -12.25\n"]
    input = lines.join("").replace("\n", ending)
    arrived = input[..each(0..=input.size)]

    is_whole = arrived.is_empty() or arrived.ends_with("\n")
    expect flues("add", arrived).exit_code == if is_whole { 0 } else { 2 }
    expect output_of("read") == if is_whole { arrived.replace(ending, "\n") } else { "" }
  })
}

test "what a crash left in a day's file is never read, and is written over" with scenarios {
  with_store(roomy, () => {
    _ = output_of("add", jan_1)
    write_file("s/2027-01-01.day", "{jan_1}2027-01-01T08:30:00.000Z north 1")
    write_file("s/2027-01-02.day", late_jan_2)
    expect output_of("read") == jan_1

    _ = output_of("add", "{late_jan_1}{jan_2}")
    expect output_of("read") == "{jan_1}{late_jan_1}{jan_2}"
  })
}

test "whatever fails, a batch is added whole or not at all" with scenarios {
  with_store(roomy, () => {
    _ = output_of("add", jan_1)
    check_all_or_nothing("s add", input: "{late_jan_1}{jan_2}", reads: ["s status", "s read"])
  })
}

test "a day expires once all of it is past the age limit" with scenarios {
  with_store("--max-age 5 --quota 1M", () => {
    _ = output_of("add", "{jan_2}{jan_1}")
    set_clock("2027-01-06T23:59:59Z")
    expect output_of("expire") == "size 70 bytes\n"

    set_clock("2027-01-07T00:00:00Z")
    expect output_of("expire") == "expired 2027-01-01\nsize 35 bytes\n"
    expect read_file("s/2027-01-01.day") is none
    expect output_of("read") == jan_2
    expect flues("read 2027-01-01 2027-01-02")
      == complaint(1, "2027-01-01 has expired", stdout: jan_2)
  })
}

test "the quota takes the oldest days, and stops when the store fits" with scenarios {
  with_store("--max-age 30 --quota 105", () => {
    _ = output_of("add", "{jan_3}{jan_1}{jan_2}")
    expect output_of("expire") == "size 105 bytes\n"

    _ = output_of("limits --quota 69")
    expect output_of("status").contains("size 105 bytes, over quota by 36\n")
    expect output_of("expire") == "expired 2027-01-01\nexpired 2027-01-02\nsize 35 bytes\n"
  })
}

test "the quota takes neither today nor a later day" with scenarios {
  with_store("--max-age 0 --quota 0", () => {
    _ = output_of("add", "{jan_1}{jan_2}{jan_3}")
    set_clock("2027-01-02T12:00:00Z")
    expect flues("expire") == complaint(
      4,
      "still over quota by 70 bytes: what's left is held, or from today on",
      stdout: "expired 2027-01-01\nsize 70 bytes, over quota by 70\n",
    )
  })
}

test "an expired day stays gone, even if the limits rise and the clock goes back" with scenarios {
  with_store("--max-age 4 --quota 1M", () => {
    _ = output_of("add", "{jan_1}{jan_2}")
    _ = output_of("expire")
    _ = output_of("limits --max-age 100")
    set_clock("2027-01-01T12:00:00Z")

    expect flues("add", "{late_jan_1}{late_jan_2}") == complaint(
      1,
      "refused 1 reading for 2027-01-01, which has expired",
      stdout: "added 1 reading\n",
    )
    expect output_of("read") == "{jan_2}{late_jan_2}"
  })
}

test "an expiry with the clock far ahead doesn't shut out the days to come" with scenarios {
  with_store(roomy, () => {
    _ = output_of("add", jan_1)
    set_clock("2099-01-01T00:00:00Z")
    _ = output_of("expire")
    set_clock("2027-01-02T12:00:00Z")
    expect output_of("add", jan_2) == "added 1 reading\n"
  })
}

test "a logger whose clock is far ahead doesn't push a real day out" with scenarios {
  with_store("--max-age 36500 --quota 80", () => {
    year = each(2072, 2972)
    days = ["{year}-03-01", "2020-03-01", "{year}-03-02"]
    added = flues("add", days.map(day => "{day}T08:00:00Z north 182.5\n").join(""))

    expect output_of("expire") == "size 37 bytes\n"
    expect added == CommandResult {
      exit_code: 1,
      stdout: "added 1 reading\n",
      stderr: """
        flues: refused 1 reading for {year}-03-01, which is after tomorrow
        flues: refused 1 reading for {year}-03-02, which is after tomorrow

        """,
    }
  })
}

test "tomorrow's last moment is accepted, and the next isn't until its time comes" with scenarios {
  with_store(roomy, () => {
    set_clock(each("2027-01-06T00:00:00Z", "2027-01-06T23:59:59Z"))
    if each(true, false) { _ = output_of("hold audit 2027-01-01 9999-12-31") }
    _ = output_of("add 2027-01-07T23:59:59.999999Z north 187")
    _ = output_of("add 2027-01-08T00:30:00+01:00 north 187")

    files = all_files()
    too_early = "2027-01-08T00:00:00Z north 188\n2027-01-07T23:30:00-01:00 north 188\n"
    expect flues("add", too_early) == complaint(
      1,
      "refused 2 readings for 2027-01-08, which is after tomorrow",
      stdout: "added 0 readings\n",
    )
    expect all_files() == files

    set_clock("2027-01-07T00:00:00Z")
    expect output_of("add", too_early) == "added 2 readings\n"
  })
}

test "with the clock far behind, a day that has readings takes more" with scenarios {
  with_store("--max-age 4 --quota 1M", () => {
    _ = output_of("add", "{jan_1}{jan_2}")
    _ = output_of("expire")
    set_clock("2001-01-01T00:00:00Z")

    expect flues("add", "{late_jan_1}{late_jan_2}{jan_3}") == CommandResult {
      exit_code: 1,
      stdout: "added 1 reading\n",
      stderr: """
        flues: refused 1 reading for 2027-01-01, which has expired
        flues: refused 1 reading for 2027-01-03, which is after tomorrow

        """,
    }

    expect output_of("read") == "{jan_2}{late_jan_2}"
  })
}

test "expiry deletes what crashes left behind, and nothing else" with scenarios {
  with_store("--max-age 4 --quota 1M", () => {
    _ = output_of("add", "{jan_1}{jan_2}{jan_3}")
    _ = output_of("expire")
    write_file("s/2027-01-01.day", jan_1)
    write_file("s/2027-01-02.day", "{jan_2}2027-01")
    write_file("s/2027-01-03.day", "# checked by hand\n{jan_3}")
    write_file("s/2027-01-04.day", "2027-01")
    write_file("s/notes.day", "mine")
    expect flues("add", late_jan_1).exit_code == 1

    _ = output_of("expire")
    expect read_file("s/2027-01-01.day") is none
    expect read_file("s/2027-01-02.day") == jan_2
    expect read_file("s/2027-01-03.day") == "# checked by hand\n{jan_3}"
    expect read_file("s/2027-01-04.day") is none
    expect read_file("s/notes.day") == "mine"
  })
}

test "a file that expiry can't get at doesn't keep the others on the disk" with scenarios {
  with_store("--max-age 0 --quota 1M", () => {
    _ = output_of("add", "{jan_1}{jan_2}{jan_3}")
    if each(true, false) { _ = output_of("hold audit 2027-01-01") }
    deny("s/2027-01-01.day")

    ran = flues("expire")
    expect (ran.exit_code, ran.stderr)
      == (3, "flues: couldn't clean up s/2027-01-01.day: access is denied\n")
    expect read_file("s/2027-01-02.day") is none
    expect read_file("s/2027-01-03.day") is none
  })
}

test "a file that expiry can't get at hides neither what expired nor the quota" with scenarios {
  with_store("--max-age 0 --quota 0", () => {
    _ = output_of("add", "{jan_1}{jan_2}{jan_3}")
    _ = output_of("hold audit 2027-01-01")
    deny("s/2027-01-01.day")
    deny("s/2027-01-02.day")

    expect flues("expire") == CommandResult {
      exit_code: 3,
      stdout: "expired 2027-01-02\nexpired 2027-01-03\nsize 35 bytes, over quota by 35\n",
      stderr: """
        flues: still over quota by 35 bytes: what's left is held, or from today on
        flues: couldn't clean up s/2027-01-01.day: access is denied
        flues: couldn't clean up s/2027-01-02.day: access is denied

        """,
    }
  })
}

test "whatever fails, expiry happens whole or not at all" with scenarios {
  with_store("--max-age 3 --quota 1M", () => {
    _ = output_of("add", "{jan_1}{jan_2}{jan_3}")
    check_all_or_nothing("s expire", reads: ["s status", "s read"])
  })
}

test "a held day outlasts both limits and takes late readings, until it's released" with scenarios {
  with_store("--max-age 0 --quota 50", () => {
    _ = output_of("add", "{jan_1}{jan_2}{jan_3}")
    expect output_of("hold audit 2027-01-01") == "held 2027-01-01 for audit\n"
    expect output_of("expire") == "expired 2027-01-02\nexpired 2027-01-03\nsize 35 bytes\n"

    _ = output_of("add", late_jan_1)
    expect flues("expire") == complaint(
      4,
      "still over quota by 20 bytes: what's left is held, or from today on",
      stdout: "size 70 bytes, over quota by 20\n",
    )
    expect output_of("read") == "{jan_1}{late_jan_1}"

    expect output_of("release audit") == "released audit\n"
    expect output_of("expire") == "expired 2027-01-01\nsize 0 bytes\n"
  })
}

test "a day stays held until all of its holds are released" with scenarios {
  with_store("--max-age 0 --quota 1M", () => {
    // These days have no readings yet.
    _ = output_of("hold ann 2027-01-01 2027-01-02")
    _ = output_of("hold bob 2027-01-02")
    _ = output_of("hold bob 2027-01-02")
    _ = output_of("hold bob 2027-01-03 9999-12-31")
    _ = output_of("add", "{jan_1}{jan_2}{jan_3}")

    _ = output_of("release ann")
    expect flues("release ann") == complaint(1, "there's no hold named ann")
    _ = output_of("expire")
    expect output_of("status").ends_with("""
      expired 1 day
      hold bob: 2027-01-02
      hold bob: 2027-01-03 to 9999-12-31
      day 2027-01-02: 1 reading, 35 bytes, held
      day 2027-01-03: 1 reading, 35 bytes, held

      """)
  })
}

test "a hold that can't be honored in full is refused" with scenarios {
  with_store("--max-age 3 --quota 1M", () => {
    _ = output_of("add", "{jan_1}{jan_2}{jan_3}")
    _ = output_of("expire")
    expect flues("hold audit 2027-01-01 2027-01-03")
      == complaint(1, "nothing was held: 2027-01-02 has expired")
    expect flues("hold audit 2027-01-04 2027-01-03")
      == complaint(2, "the last day is before the first")
    expect not output_of("status").contains("audit")
  })
}

test "a hold whose name was forgotten doesn't pass for a hold of its last day" with scenarios {
  with_store(roomy, () => {
    files = all_files()
    ran = flues("hold {each("2020-03-01 2020-03-05", "2020-02-30 2020-03-01 2020-03-05")}")
    expect (ran.exit_code, ran.stdout) == (2, "")
    expect ran.stderr.contains("a hold's name can't be a date")
    expect all_files() == files

    expect output_of("hold visit-2020-03-01 2020-03-01 2972-03-01")
      == "held 2020-03-01 to 2972-03-01 for visit-2020-03-01\n"
  })
}

// Checks that a hold gets this name, unless it's a date with any digits in it.
fn check_hold_name(name: Str) {
  shape = name.bytes.map(byte => if '0' <= byte <= '9' { u8('0') } else { byte })
  files = all_files()
  ran = flues("hold -- {name} 2027-01-01{each("", " 2027-01-02")}")
  if shape == "0000-00-00".bytes {
    expect (ran.exit_code, ran.stdout) == (2, "")
    expect ran.stderr.contains("a hold's name can't be a date")
    expect all_files() == files
  } else {
    expect ran.exit_code == 0
    expect output_of("release -- {name}") == "released {name}\n"
  }
}

test "nothing that passes for a day can name a hold" (day: Day) with scenarios {
  with_store(roomy, () => check_hold_name("{day}"))
}

test "a name that's one slip from a date is refused just if it keeps the shape" with scenarios {
  with_store(roomy, () => {
    date = "2020-03-01"
    at = each(0..=date.size)
    rest_at = each(at..=min(at + 1, date.size))
    check_hold_name(
      "{date[..at]}{each("", "0", "9", "-", "+", "/", ":", "x", "٣")}{date[rest_at..]}"
    )
  })
}

test "whatever fails, a hold or a limit is changed whole or not at all" with scenarios {
  with_store(roomy, () => {
    _ = output_of("hold ann 2027-01-01")
    command = each("hold bob 2027-01-01 2027-01-02", "release ann", "limits --max-age 1 --quota 1")
    check_all_or_nothing("s {command}", reads: ["s status"])
  })
}

// Long names make it large sooner than 40,000 days would.
test "a store whose catalog is over a megabyte still takes readings" with scenarios {
  with_store(roomy, () => {
    for number in 0..11 {
      _ = output_of("hold {"x".repeat(100_000)}{number} 2027-01-01")
    }

    expect output_of("add", jan_1) == "added 1 reading\n"
  })
}

test "a closed pipe loses neither a change nor a warning" with scenarios {
  with_store("--max-age 30 --quota 0", () => {
    _ = output_of("add", "{jan_1}{jan_2}")
    expect with_closed_output("hold audit 2027-01-02") == CommandResult { exit_code: 141 }
    expect with_closed_output("expire")
      == complaint(141, "still over quota by 35 bytes: what's left is held, or from today on")
    expect with_closed_output("add {late_jan_1.trim()}")
      == complaint(141, "refused 1 reading for 2027-01-01, which has expired")

    power_loss()
    expect output_of("read") == jan_2
  })
}

test "whatever fails in a day's work, all that was confirmed still holds" with scenarios {
  with_store("--max-age 3 --quota 1M", () => {
    _ = output_of("add", "{jan_1}{jan_2}{jan_3}")
    (hold, expiry, late) = simulate(
      () => (
        flues("hold audit 2027-01-01"),
        flues("expire"),
        flues("add", "{late_jan_1}{late_jan_2}"),
      )
    )
    power_loss()

    stored = output_of("read")
    if hold.exit_code == 0 {
      expect stored.starts_with(jan_1)
      expect output_of("status").contains("hold audit: 2027-01-01\n")
      if late.exit_code is 0 | 1 { expect stored.contains(late_jan_1) }
    }

    // January 2 is either there and takes readings, or is all gone and refuses them.
    is_gone = not stored.contains("2027-01-02")
    if expiry.exit_code == 0 or late.exit_code == 1 { expect is_gone }
    expect is_gone or stored.contains(jan_2)
    expect flues("add", late_jan_2).exit_code == if is_gone { 1 } else { 0 }

    _ = output_of("expire")
    expect read_file("s/2027-01-02.day") is none
    expect output_of("read").ends_with(jan_3)
  })
}

test "a discarded day is like any other expired day, and older days stay" with scenarios {
  with_store("--max-age 30 --quota 68", () => {
    _ = output_of("add", "{jan_1}{jan_2}{jan_3}")
    back_up()
    do_harm(each(Harm.intact, Harm.edited, Harm.cut_short, Harm.missing), "s/2027-01-02.day")
    older = current_catalog()
    expect output_of("discard 2027-01-02") == "expired 2027-01-02\nsize 70 bytes, over quota by 2\n"
    power_loss()

    check_out_of_date(older)
    expect output_of("check") == "checked 2 days, 0 damaged\n"
    expect output_of("restore b") == "nothing to restore\n"
    expect flues("add", late_jan_2).exit_code == 1
    expect flues("hold audit 2027-01-01 2027-01-03").exit_code == 1
    expect flues("read 2027-01-01 2027-01-03")
      == complaint(1, "2027-01-02 has expired", stdout: "{jan_1}{jan_3}")
    expect files_of("2027-01-02").is_empty()
    expect output_of("expire") == "expired 2027-01-01\nsize 35 bytes\n"
  })
}

test "discard deletes all of its day's files, each time it's run, and no others" with scenarios {
  with_store(roomy, () => {
    log_through_damage()
    if each(true, false) { _ = output_of("restore b") }
    _ = output_of("add", jan_2)
    write_file("s/2027-01-02.day", "{jan_2}2027-01")
    write_file("s/2027-01-03.day", "2027-01")

    answer = "expired 2027-01-01\nsize 35 bytes\n"
    expect output_of("discard 2027-01-01") == answer
    expect files_of("2027") == ["s/2027-01-02.day", "s/2027-01-03.day"]
    expect read_file("s/2027-01-02.day") == "{jan_2}2027-01"

    files = all_files()
    write_file("s/2027-01-01.part1.day", last_jan_1)
    if each(true, false) { set_clock("2027-01-01T12:00:00Z") }
    expect output_of("discard 2027-01-01") == answer
    expect all_files() == files
  })
}

fn check_not_discarded(date: Str, reason: Str) {
  remove_file("s/stamp")  // Even a save of the same catalog would put this back.
  files = all_files()
  expect flues("discard {date}") == complaint(1, "nothing was discarded: {date} {reason}")
  expect all_files() == files
}

test "a day can't be discarded until it's over" with scenarios {
  with_store(roomy, () => {
    _ = output_of("add", "{jan_1}{jan_2}")
    set_clock("2027-01-01T23:59:59Z")
    date = each("2027-01-01", "2027-01-02", "9999-12-31")
    check_not_discarded(date, "is today or later, so readings are still arriving")

    set_clock("2027-01-02T00:00:00Z")
    expect output_of("discard 2027-01-01") == "expired 2027-01-01\nsize 35 bytes\n"
  })
}

test "a day that never had readings isn't discarded, and can still be filled in" with scenarios {
  with_store(roomy, () => {
    if each(true, false) { write_file("s/2027-01-01.day", late_jan_1) }  // A crash left this.
    check_not_discarded("2027-01-01", "never had readings")
    expect output_of("add", jan_1) == "added 1 reading\n"
  })
}

test "a held day isn't discarded, even if it's damaged, until all its holds are released"
    with scenarios {
  with_store(roomy, () => {
    _ = output_of("add", jan_2)
    _ = output_of("hold ann 2027-01-02")
    _ = output_of("hold bob 2027-01-01 2027-01-03")
    do_harm(each(Harm.intact, Harm.edited), "s/2027-01-02.day")
    for name in ["ann", "bob"] {
      check_not_discarded("2027-01-02", "is held")
      _ = output_of("release {name}")
    }

    expect output_of("discard 2027-01-02") == "expired 2027-01-02\nsize 0 bytes\n"
  })
}

test "discard takes just one date" with scenarios {
  with_store(roomy, () => {
    _ = output_of("add", "{jan_1}{jan_2}")
    files = all_files()
    ran = flues("discard {each("", "2026-02-30", "10000-01-01", "all", "2027-01-01 2027-01-02")}")
    expect (ran.exit_code, ran.stdout) == (2, "")
    expect all_files() == files
  })
}

test "a file that discard can't delete is named, and the day and its other files still go"
    with scenarios {
  with_store(roomy, () => {
    log_through_damage()
    deny("s/2027-01-01.day")
    expect flues("discard 2027-01-01") == complaint(
      3,
      "couldn't clean up s/2027-01-01.day: access is denied",
      stdout: "expired 2027-01-01\nsize 0 bytes\n",
    )
    expect files_of("2027") == ["s/2027-01-01.day"]
    expect output_of("check") == "checked 0 days, 0 damaged\n"
  })
}

test "whatever fails, a day is either discarded or as it was" with scenarios {
  set_time_limit(120s)
  with_store(roomy, () => {
    log_through_damage()
    _ = output_of("add", jan_2)
    check_all_or_nothing("s discard 2027-01-01", reads: all_views)
  })
}
