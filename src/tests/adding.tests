// Adding readings, and reading them back.
import server/scenarios { CommandResult, check_all_or_nothing, write_file }
import ../days
import ../model { complaint }
import ./helpers {
  all_files, flues, jan_1, jan_2, jan_3, late_jan_1, late_jan_2, output_of, roomy, set_clock,
  with_store,
}

test "readings come back in order, by day and by flue" with scenarios {
  with_store(roomy, () => {
    expect output_of("read") == ""
    expect output_of("add", "{jan_3}\n{late_jan_1}{jan_2}") == "added 3 readings\n"
    expect output_of("add 2027-01-01T09:00:00+01:00 north 181.0") == "added 1 reading\n"

    expect output_of("read") == "{jan_1}{late_jan_1}{jan_2}{jan_3}"
    expect output_of("read 2027-01-02") == jan_2
    expect output_of("read 2027-01-02 2027-01-09") == "{jan_2}{jan_3}"
    expect output_of("read --flue south") == late_jan_1
    expect flues("read 2027-01-02 2027-01-01") == complaint(2, "the last day is before the first")
    expect output_of("status").ends_with("""
      size 140 bytes
      expired 0 days
      day 2027-01-01: 2 readings, 70 bytes
      day 2027-01-02: 1 reading, 35 bytes
      day 2027-01-03: 1 reading, 35 bytes

      """)
  })
}

test "a reading that's sent again is kept once, but one that differs is kept too" with scenarios {
  with_store(roomy, () => {
    expect output_of("add", "{jan_1}{jan_1}") == "added 1 reading\nalready had 1 reading\n"
    expect output_of("add", jan_1) == "added 0 readings\nalready had 1 reading\n"
    expect output_of("add 2027-01-01T08:00:00Z north -4.5") == "added 1 reading\n"
    expect output_of("read") == "2027-01-01T08:00:00.000Z north -4.5\n{jan_1}"
  })
}

test "one bad line stops the whole batch" with scenarios {
  with_store(roomy, () => {
    expect flues("add", "{jan_1}2027-01-02T08:00:00Z north\n")
      == complaint(2, "nothing was added: line 2: expected TIME FLUE CELSIUS")
    expect flues("add 2027-01-02T08:00:00Z north hot")
      == complaint(2, "nothing was added: the temperature has to be a number")
    expect flues("add 2027-01-02T08:00:00Z north").exit_code == 2
    expect output_of("read") == ""
  })
}

test "a flue's number isn't taken for a temperature that's missing" with scenarios {
  with_store(roomy, () => {
    expect flues("add 2027-01-01T08:00:00Z 'boiler 2' ''")
      == complaint(2, "nothing was added: expected TIME FLUE CELSIUS")
  })
}

test "however the words fall among the arguments, each has to be in its own" with scenarios {
  with_store(roomy, () => {
    words = ["2027-01-01T08:00:00Z", "north", "181"]
    flue_at = each(0..=3)
    celsius_at = each(flue_at..=3)
    padding = each("", " ")
    arguments = [words[..flue_at], words[flue_at..celsius_at], words[celsius_at..]]
    quoted = arguments.map(argument => "'{padding}{argument.join(" ")}'").join(" ")

    is_valid = (flue_at, celsius_at) == (1, 2)
    expect flues("add {quoted}").exit_code == if is_valid { 0 } else { 2 }
    expect output_of("read") == if is_valid { jan_1 } else { "" }
  })
}

test "a byte-order mark and blank lines are skipped" with scenarios {
  with_store(roomy, () => {
    expect output_of("add", "\u{feff}{jan_1}\r\n{jan_2} ") == "added 2 readings\n"
  })
}

test "half of a reading, from a sender that died, isn't stored" with scenarios {
  with_store(roomy, () => {
    expect flues("add", "{jan_1}2027-01-02T08:00:00Z north 18")
      == complaint(2, "nothing was added: line 2: it has no line feed, so it may be cut short")
    expect output_of("read") == ""
  })
}

test "wherever the input is cut, all that's stored is whole lines of it" with scenarios {
  with_store(roomy, () => {
    ending = each("\n", "\r\n")
    lines: List<Text> = [jan_1, "2027-01-02T08:00:00.000Z north -12.25\n"]
    input = lines.join("").replace("\n", ending)
    arrived = input[..each(0..=input.size)]

    is_whole = arrived.is_empty() or arrived.ends_with("\n")
    expect flues("add", arrived).exit_code == if is_whole { 0 } else { 2 }
    expect output_of("read") == if is_whole { arrived.replace(ending, "\n") } else { "" }
  })
}

test "what a crash left in a day's file is never read, and is written over" with scenarios {
  with_store(roomy, () => {
    _ = output_of("add", jan_1)
    write_file("s/2027-01-01.day", "{jan_1}2027-01-01T08:30:00.000Z north 1")
    write_file("s/2027-01-02.day", late_jan_2)
    expect output_of("read") == jan_1

    _ = output_of("add", "{late_jan_1}{jan_2}")
    expect output_of("read") == "{jan_1}{late_jan_1}{jan_2}"
  })
}

test "whatever fails, a batch is added whole or not at all" with scenarios {
  with_store(roomy, () => {
    _ = output_of("add", jan_1)
    check_all_or_nothing("s add", input: "{late_jan_1}{jan_2}", reads: ["s status", "s read"])
  })
}

// Long names make it large sooner than 40,000 days would.
test "a store whose catalog is over a megabyte still takes readings" with scenarios {
  with_store(roomy, () => {
    for number in 0..11 {
      _ = output_of("hold {"x".repeat(100_000)}{number} 2027-01-01")
    }

    expect output_of("add", jan_1) == "added 1 reading\n"
  })
}

test "a logger whose clock is far ahead doesn't push a real day out" with scenarios {
  with_store("--max-age 36500 --quota 80", () => {
    year = each(2072, 2972)
    days = ["{year}-03-01", "2020-03-01", "{year}-03-02"]
    added = flues("add", days.map(day => "{day}T08:00:00Z north 182.5\n").join(""))

    expect output_of("expire") == "size 37 bytes\n"
    expect added == CommandResult {
      exit_code: 1,
      stdout: "added 1 reading\n",
      stderr: """
        flues: refused 1 reading for {year}-03-01, which is after tomorrow
        flues: refused 1 reading for {year}-03-02, which is after tomorrow

        """,
    }
  })
}

test "tomorrow's last moment is accepted, and the next isn't until its time comes" with scenarios {
  with_store(roomy, () => {
    set_clock(each("2027-01-06T00:00:00Z", "2027-01-06T23:59:59Z"))
    if each(true, false) { _ = output_of("hold audit 2027-01-01 9999-12-31") }
    _ = output_of("add 2027-01-07T23:59:59.999999Z north 187")
    _ = output_of("add 2027-01-08T00:30:00+01:00 north 187")

    files = all_files()
    too_early = "2027-01-08T00:00:00Z north 188\n2027-01-07T23:30:00-01:00 north 188\n"
    expect flues("add", too_early) == complaint(
      1,
      "refused 2 readings for 2027-01-08, which is after tomorrow",
      stdout: "added 0 readings\n",
    )
    expect all_files() == files

    set_clock("2027-01-07T00:00:00Z")
    expect output_of("add", too_early) == "added 2 readings\n"
  })
}

test "with the clock far behind, a day that has readings takes more" with scenarios {
  with_store("--max-age 4 --quota 1M", () => {
    _ = output_of("add", "{jan_1}{jan_2}")
    _ = output_of("expire")
    set_clock("2001-01-01T00:00:00Z")

    expect flues("add", "{late_jan_1}{late_jan_2}{jan_3}") == CommandResult {
      exit_code: 1,
      stdout: "added 1 reading\n",
      stderr: """
        flues: refused 1 reading for 2027-01-01, which has expired
        flues: refused 1 reading for 2027-01-03, which is after tomorrow

        """,
    }

    expect output_of("read") == "{jan_2}{late_jan_2}"
  })
}
