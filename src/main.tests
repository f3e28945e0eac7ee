// Making a store, and what holds for every command. Each other subject has a file in src/tests/.
import server/scenarios {
  CommandResult, check_all_or_nothing, power_loss, read_file, remove_file, run_command, write_file,
}
import ./model { complaint }
import ./tests/helpers {
  flues, jan_1, jan_2, jan_3, late_jan_1, late_jan_2, output_of, roomy, with_closed_output,
  with_store,
}

test "a store remembers its limits" with scenarios {
  with_store(roomy, () => {
    expect output_of("status").starts_with("max age 30 days\nquota 1048576 bytes\n")
    expect output_of("limits --quota 2K") == "max age 30 days\nquota 2048 bytes\n"
    expect output_of("limits --max-age 1") == "max age 1 day\nquota 2048 bytes\n"
    expect flues("limits {each("--quota=-1", "--quota big", "--max-age=-1")}").exit_code == 2
    expect output_of("status").starts_with("max age 1 day\nquota 2048 bytes\n")
  })
}

test "init leaves alone a folder that has anything in it" with scenarios {
  with_store(roomy, () => {
    refusal = complaint(1, "a new store needs a folder that's new or empty")
    expect flues("init --max-age 1 --quota 1") == refusal

    remove_file("s/catalog")
    write_file("s/2027-01-01.day", "x")
    expect flues("init {roomy}") == refusal
  })
}

test "a missing or damaged catalog is never taken for an empty one" with scenarios {
  with_store(roomy, () => {
    command = each("status", "check", "restore s", "limits --max-age 1", "discard 2027-01-01")
    expect run_command("elsewhere {command}")
      == complaint(3, "there's no store in that folder: it has no catalog")

    write_file("s/catalog", "junk")
    expect flues(command) == complaint(3, "the store's catalog is damaged")
    expect read_file("s/catalog") == "junk"
  })
}

test "whatever fails, a store is made whole or not at all" with scenarios {
  scenarios.run(main, autostart: false, () => {
    // The store is whole without its reserve and its stamp, which the next command makes.
    made_later: List<Text> = ["s/reserve", "s/stamp"]
    check_all_or_nothing("s init {roomy}", reads: ["s status"], ignored_files: made_later)
  })
}

test "a closed pipe loses neither a change nor a warning" with scenarios {
  with_store("--max-age 30 --quota 0", () => {
    _ = output_of("add", "{jan_1}{jan_2}")
    expect with_closed_output("hold audit 2027-01-02") == CommandResult { exit_code: 141 }
    expect with_closed_output("expire")
      == complaint(141, "still over quota by 35 bytes: what's left is held, or from today on")
    expect with_closed_output("add {late_jan_1.trim()}")
      == complaint(141, "refused 1 reading for 2027-01-01, which has expired")

    power_loss()
    expect output_of("read") == jan_2
  })
}

test "whatever fails in a day's work, all that was confirmed still holds" with scenarios {
  with_store("--max-age 3 --quota 1M", () => {
    _ = output_of("add", "{jan_1}{jan_2}{jan_3}")
    (hold, expiry, late) = simulate(
      () => (
        flues("hold audit 2027-01-01"),
        flues("expire"),
        flues("add", "{late_jan_1}{late_jan_2}"),
      )
    )
    power_loss()

    stored = output_of("read")
    if hold.exit_code == 0 {
      expect stored.starts_with(jan_1)
      expect output_of("status").contains("hold audit: 2027-01-01\n")
      if late.exit_code is 0 | 1 { expect stored.contains(late_jan_1) }
    }

    // January 2 is either there and takes readings, or is all gone and refuses them.
    is_gone = not stored.contains("2027-01-02")
    if expiry.exit_code == 0 or late.exit_code == 1 { expect is_gone }
    expect is_gone or stored.contains(jan_2)
    expect flues("add", late_jan_2).exit_code == if is_gone { 1 } else { 0 }

    _ = output_of("expire")
    expect read_file("s/2027-01-02.day") is none
    expect output_of("read").ends_with(jan_3)
  })
}

test "a reading belongs to its UTC day, through a hold, expiry and a read of one flue"
    with scenarios {
  scenarios.run(main, autostart: false, () => {
    expect output_of("init --max-age 30 --quota 1K") == "max age 30 days\nquota 1024 bytes\n"
    batch = """
      2020-03-02T00:30:00+01:00 south 171.50

      2020-03-01T08:00:00Z north 182.5
      2020-03-02T08:00:00Z north 183
      2020-03-03T08:00:00Z south 170

      """
    expect output_of("add", batch) == "added 4 readings\n"
    expect output_of("hold audit-17 2020-03-01") == "held 2020-03-01 for audit-17\n"
    expect output_of("limits --quota 50") == "max age 30 days\nquota 50 bytes\n"
    expect flues("expire") == complaint(
      4,
      "still over quota by 24 bytes: what's left is held, or from today on",
      stdout: "expired 2020-03-02\nexpired 2020-03-03\nsize 74 bytes, over quota by 24\n",
    )

    expect flues("discard 2020-03-01") == complaint(1, "nothing was discarded: 2020-03-01 is held")
    expect flues("read 2020-03-01 2020-03-03 --flue south") == CommandResult {
      exit_code: 1,
      stdout: "2020-03-01T23:30:00.000Z south 171.5\n",
      stderr: "flues: 2020-03-02 has expired\nflues: 2020-03-03 has expired\n",
    }

    expect output_of("release audit-17") == "released audit-17\n"
  })
}
