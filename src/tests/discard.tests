// Discarding one day.
import server/scenarios { check_all_or_nothing, power_loss, read_file, remove_file, write_file }
import ../model { complaint }
import ./helpers {
  Harm, all_files, all_views, back_up, check_out_of_date, current_catalog, deny, do_harm, files_of,
  flues, jan_1, jan_2, jan_3, last_jan_1, late_jan_1, late_jan_2, log_through_damage, output_of,
  roomy, set_clock, with_store,
}

test "a discarded day is like any other expired day, and older days stay" with scenarios {
  with_store("--max-age 30 --quota 68", () => {
    _ = output_of("add", "{jan_1}{jan_2}{jan_3}")
    back_up()
    do_harm(each(Harm.intact, Harm.edited, Harm.cut_short, Harm.missing), "s/2027-01-02.day")
    older = current_catalog()
    expect output_of("discard 2027-01-02") == "expired 2027-01-02\nsize 70 bytes, over quota by 2\n"
    power_loss()

    check_out_of_date(older)
    expect output_of("check") == "checked 2 days, 0 damaged\n"
    expect output_of("restore b") == "nothing to restore\n"
    expect flues("add", late_jan_2).exit_code == 1
    expect flues("hold audit 2027-01-01 2027-01-03").exit_code == 1
    expect flues("read 2027-01-01 2027-01-03")
      == complaint(1, "2027-01-02 has expired", stdout: "{jan_1}{jan_3}")
    expect files_of("2027-01-02").is_empty()
    expect output_of("expire") == "expired 2027-01-01\nsize 35 bytes\n"
  })
}

test "discard deletes all of its day's files, each time it's run, and no others" with scenarios {
  with_store(roomy, () => {
    log_through_damage()
    if each(true, false) { _ = output_of("restore b") }
    _ = output_of("add", jan_2)
    write_file("s/2027-01-02.day", "{jan_2}2027-01")
    write_file("s/2027-01-03.day", "2027-01")

    answer = "expired 2027-01-01\nsize 35 bytes\n"
    expect output_of("discard 2027-01-01") == answer
    expect files_of("2027") == ["s/2027-01-02.day", "s/2027-01-03.day"]
    expect read_file("s/2027-01-02.day") == "{jan_2}2027-01"

    files = all_files()
    write_file("s/2027-01-01.part1.day", last_jan_1)
    if each(true, false) { set_clock("2027-01-01T12:00:00Z") }
    expect output_of("discard 2027-01-01") == answer
    expect all_files() == files
  })
}

fn check_not_discarded(date: Str, reason: Str) {
  remove_file("s/stamp")  // Even a save of the same catalog would put this back.
  files = all_files()
  expect flues("discard {date}") == complaint(1, "nothing was discarded: {date} {reason}")
  expect all_files() == files
}

test "a day can't be discarded until it's over" with scenarios {
  with_store(roomy, () => {
    _ = output_of("add", "{jan_1}{jan_2}")
    set_clock("2027-01-01T23:59:59Z")
    date = each("2027-01-01", "2027-01-02", "9999-12-31")
    check_not_discarded(date, "is today or later, so readings are still arriving")

    set_clock("2027-01-02T00:00:00Z")
    expect output_of("discard 2027-01-01") == "expired 2027-01-01\nsize 35 bytes\n"
  })
}

test "a day that never had readings isn't discarded, and can still be filled in" with scenarios {
  with_store(roomy, () => {
    if each(true, false) { write_file("s/2027-01-01.day", late_jan_1) }  // A crash left this.
    check_not_discarded("2027-01-01", "never had readings")
    expect output_of("add", jan_1) == "added 1 reading\n"
  })
}

test "a held day isn't discarded, even if it's damaged, until all its holds are released"
    with scenarios {
  with_store(roomy, () => {
    _ = output_of("add", jan_2)
    _ = output_of("hold ann 2027-01-02")
    _ = output_of("hold bob 2027-01-01 2027-01-03")
    do_harm(each(Harm.intact, Harm.edited), "s/2027-01-02.day")
    for name in ["ann", "bob"] {
      check_not_discarded("2027-01-02", "is held")
      _ = output_of("release {name}")
    }

    expect output_of("discard 2027-01-02") == "expired 2027-01-02\nsize 0 bytes\n"
  })
}

test "discard takes just one date" with scenarios {
  with_store(roomy, () => {
    _ = output_of("add", "{jan_1}{jan_2}")
    files = all_files()
    ran = flues("discard {each("", "2026-02-30", "10000-01-01", "all", "2027-01-01 2027-01-02")}")
    expect (ran.exit_code, ran.stdout) == (2, "")
    expect all_files() == files
  })
}

test "a file that discard can't delete is named, and the day and its other files still go"
    with scenarios {
  with_store(roomy, () => {
    log_through_damage()
    deny("s/2027-01-01.day")
    expect flues("discard 2027-01-01") == complaint(
      3,
      "couldn't clean up s/2027-01-01.day: access is denied",
      stdout: "expired 2027-01-01\nsize 0 bytes\n",
    )
    expect files_of("2027") == ["s/2027-01-01.day"]
    expect output_of("check") == "checked 0 days, 0 damaged\n"
  })
}

test "whatever fails, a day is either discarded or as it was" with scenarios {
  set_time_limit(120s)
  with_store(roomy, () => {
    log_through_damage()
    _ = output_of("add", jan_2)
    check_all_or_nothing("s discard 2027-01-01", reads: all_views)
  })
}
