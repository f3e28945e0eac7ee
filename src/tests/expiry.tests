// Expiry by age and by quota.
import server/scenarios { CommandResult, check_all_or_nothing, read_file, write_file }
import ../model { complaint }
import ./helpers {
  deny, flues, jan_1, jan_2, jan_3, late_jan_1, late_jan_2, output_of, roomy, set_clock, with_store,
}

test "a day expires once all of it is past the age limit" with scenarios {
  with_store("--max-age 5 --quota 1M", () => {
    _ = output_of("add", "{jan_2}{jan_1}")
    set_clock("2027-01-06T23:59:59Z")
    expect output_of("expire") == "size 70 bytes\n"

    set_clock("2027-01-07T00:00:00Z")
    expect output_of("expire") == "expired 2027-01-01\nsize 35 bytes\n"
    expect read_file("s/2027-01-01.day") is none
    expect output_of("read") == jan_2
    expect flues("read 2027-01-01 2027-01-02")
      == complaint(1, "2027-01-01 has expired", stdout: jan_2)
  })
}

test "the quota takes the oldest days, and stops when the store fits" with scenarios {
  with_store("--max-age 30 --quota 105", () => {
    _ = output_of("add", "{jan_3}{jan_1}{jan_2}")
    expect output_of("expire") == "size 105 bytes\n"

    _ = output_of("limits --quota 69")
    expect output_of("status").contains("size 105 bytes, over quota by 36\n")
    expect output_of("expire") == "expired 2027-01-01\nexpired 2027-01-02\nsize 35 bytes\n"
  })
}

test "the quota takes neither today nor a later day" with scenarios {
  with_store("--max-age 0 --quota 0", () => {
    _ = output_of("add", "{jan_1}{jan_2}{jan_3}")
    set_clock("2027-01-02T12:00:00Z")
    expect flues("expire") == complaint(
      4,
      "still over quota by 70 bytes: what's left is held, or from today on",
      stdout: "expired 2027-01-01\nsize 70 bytes, over quota by 70\n",
    )
  })
}

test "an expired day stays gone, even if the limits rise and the clock goes back" with scenarios {
  with_store("--max-age 4 --quota 1M", () => {
    _ = output_of("add", "{jan_1}{jan_2}")
    _ = output_of("expire")
    _ = output_of("limits --max-age 100")
    set_clock("2027-01-01T12:00:00Z")

    expect flues("add", "{late_jan_1}{late_jan_2}") == complaint(
      1,
      "refused 1 reading for 2027-01-01, which has expired",
      stdout: "added 1 reading\n",
    )
    expect output_of("read") == "{jan_2}{late_jan_2}"
  })
}

test "an expiry with the clock far ahead doesn't shut out the days to come" with scenarios {
  with_store(roomy, () => {
    _ = output_of("add", jan_1)
    set_clock("2099-01-01T00:00:00Z")
    _ = output_of("expire")
    set_clock("2027-01-02T12:00:00Z")
    expect output_of("add", jan_2) == "added 1 reading\n"
  })
}

test "expiry deletes what crashes left behind, and nothing else" with scenarios {
  with_store("--max-age 4 --quota 1M", () => {
    _ = output_of("add", "{jan_1}{jan_2}{jan_3}")
    _ = output_of("expire")
    write_file("s/2027-01-01.day", jan_1)
    write_file("s/2027-01-02.day", "{jan_2}2027-01")
    write_file("s/2027-01-03.day", "# checked by hand\n{jan_3}")
    write_file("s/2027-01-04.day", "2027-01")
    write_file("s/notes.day", "mine")
    expect flues("add", late_jan_1).exit_code == 1

    _ = output_of("expire")
    expect read_file("s/2027-01-01.day") is none
    expect read_file("s/2027-01-02.day") == jan_2
    expect read_file("s/2027-01-03.day") == "# checked by hand\n{jan_3}"
    expect read_file("s/2027-01-04.day") is none
    expect read_file("s/notes.day") == "mine"
  })
}

test "a file that expiry can't get at doesn't keep the others on the disk" with scenarios {
  with_store("--max-age 0 --quota 1M", () => {
    _ = output_of("add", "{jan_1}{jan_2}{jan_3}")
    if each(true, false) { _ = output_of("hold audit 2027-01-01") }
    deny("s/2027-01-01.day")

    ran = flues("expire")
    expect (ran.exit_code, ran.stderr)
      == (3, "flues: couldn't clean up s/2027-01-01.day: access is denied\n")
    expect read_file("s/2027-01-02.day") is none
    expect read_file("s/2027-01-03.day") is none
  })
}

test "a file that expiry can't get at hides neither what expired nor the quota" with scenarios {
  with_store("--max-age 0 --quota 0", () => {
    _ = output_of("add", "{jan_1}{jan_2}{jan_3}")
    _ = output_of("hold audit 2027-01-01")
    deny("s/2027-01-01.day")
    deny("s/2027-01-02.day")

    expect flues("expire") == CommandResult {
      exit_code: 3,
      stdout: "expired 2027-01-02\nexpired 2027-01-03\nsize 35 bytes, over quota by 35\n",
      stderr: """
        flues: still over quota by 35 bytes: what's left is held, or from today on
        flues: couldn't clean up s/2027-01-01.day: access is denied
        flues: couldn't clean up s/2027-01-02.day: access is denied

        """,
    }
  })
}

test "whatever fails, expiry happens whole or not at all" with scenarios {
  with_store("--max-age 3 --quota 1M", () => {
    _ = output_of("add", "{jan_1}{jan_2}{jan_3}")
    check_all_or_nothing("s expire", reads: ["s status", "s read"])
  })
}
