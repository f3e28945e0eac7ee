// Finding damage, and logging through it. Mending it is in restore.tests.
import server/scenarios { CommandResult, check_all_or_nothing, read_file, remove_file, write_file }
import ../model { complaint }
import ./helpers {
  Harm, add_through_damage, all_files, copy_good_file_back, deny, do_harm, fail_one_call, files_of,
  flues, jan_1, jan_1_is_damaged, jan_2, jan_3, last_jan_1, late_jan_1, log_through_damage,
  output_of, roomy, with_closed_output, with_store,
}

test "a damaged day is reported and left alone, and the others are still read" with scenarios {
  with_store(roomy, () => {
    _ = output_of("add", "{jan_1}{jan_2}")
    remains: Str? = each(some("2027-01-01T08:00:00.000Z north 981\n"), some("2027"), none)
    if remains is some(text) {
      write_file("s/2027-01-01.day", text)
    } else {
      remove_file("s/2027-01-01.day")
    }

    message = "the file for 2027-01-01 is damaged"
    expect flues("read") == complaint(3, message, stdout: jan_2)
    expect flues("add", late_jan_1) == complaint(0, message, stdout: "added 1 reading\n")
    expect read_file("s/2027-01-01.day") == remains
  })
}

test "a day that can't be read is reported, and the later ones are still read" with scenarios {
  with_store(roomy, () => {
    _ = output_of("add", "{jan_1}{jan_2}{jan_3}")
    deny("s/2027-01-02.day")
    expect flues("read")
      == complaint(3, "s/2027-01-02.day: access is denied", stdout: "{jan_1}{jan_3}")
  })
}

test "whatever befalls some days' files, read shows all the others and names those" (
  harms: [Harm; 3],
) with scenarios {
  with_store(roomy, () => {
    lines: List<Text> = [jan_1, jan_2, jan_3]
    _ = output_of("add", lines.join(""))
    for at, harm in harms { do_harm(harm, "s/2027-01-0{at + 1}.day") }

    ran = flues("read")
    var intact = ""
    for at, harm in harms {
      if harm is :intact { intact.add(lines[at]) }
      expect ran.stderr.contains("2027-01-0{at + 1}") == (harm is not :intact)
    }

    expect ran.stdout == intact
    expect ran.exit_code == if harms.all(harm => harm is :intact) { 0 } else { 3 }
  })
}

// The lines in which `read` names a file that the system won't let it read.
fn read_errors() -> Text {
  errors = flues("read").stderr.lines().filter(line => line.starts_with("flues: s/"))
  errors.map(line => "{line}\n").join("")
}

test "check lists the damaged days of its period, and changes nothing" with scenarios {
  with_store(roomy, () => {
    expect output_of("check") == "checked 0 days, 0 damaged\n"
    _ = output_of("add", "{jan_3}{jan_2}{jan_1}{late_jan_1}")
    _ = output_of("hold audit 2027-01-01")
    do_harm(each(Harm.all[1..]), "s/2027-01-01.day")
    do_harm(:edited, "s/2027-01-02.day")

    // A crash left these.
    write_file("s/2027-01-03.day", "{jan_3}2027-01")
    write_file("s/2027-01-04.day", "2027-01")

    files = all_files()
    expect flues("check") == CommandResult {
      exit_code: 3,
      stdout: """
        damaged 2027-01-01: 2 readings unreadable, held
        damaged 2027-01-02: 1 reading unreadable
        checked 3 days, 2 damaged

        """,
      stderr: read_errors(),
    }

    expect flues("check 2027-01-02 2027-01-09").stdout.ends_with("checked 2 days, 1 damaged\n")
    expect output_of("check 2027-01-03") == "checked 1 day, 0 damaged\n"
    expect flues("check 2027-01-02 2027-01-01") == complaint(2, "the last day is before the first")
    expect all_files() == files
  })
}

test "a hold names the damaged days of its period, and holds them" with scenarios {
  with_store(roomy, () => {
    _ = output_of("add", "{jan_1}{jan_2}{jan_3}")
    do_harm(each(Harm.all[1..]), "s/2027-01-01.day")
    do_harm(:edited, "s/2027-01-03.day")
    expect flues("hold audit 2027-01-01 2027-01-02") == CommandResult {
      stdout: "held 2027-01-01 to 2027-01-02 for audit\n",
      stderr: "flues: {jan_1_is_damaged}\n{read_errors()}",
    }

    expect output_of("status").contains("day 2027-01-01: 1 reading, 35 bytes, held\n")
  })
}

test "check and hold say why they couldn't open a sound file" with scenarios {
  with_store(roomy, () => {
    _ = output_of("add", jan_1)
    deny("s/2027-01-01.day")

    reason = "s/2027-01-01.day: access is denied"
    expect flues("check") == complaint(
      3,
      reason,
      stdout: "damaged 2027-01-01: 1 reading unreadable\nchecked 1 day, 1 damaged\n",
    )
    expect with_closed_output("check") == complaint(141, reason)
    expect flues("hold audit 2027-01-01") == CommandResult {
      stdout: "held 2027-01-01 for audit\n",
      stderr: "flues: {jan_1_is_damaged}\nflues: {reason}\n",
    }
  })
}

test "whichever call fails, no command calls a sound day damaged without saying why"
    with scenarios {
  with_store(roomy, () => {
    log_through_damage()
    copy_good_file_back()
    command = each("check", "hold audit 2027-01-01", "read", "add {jan_1.trim()}")
    fail_one_call()

    ran = flues(command)
    if "{ran.stdout}{ran.stderr}".replace("0 damaged", "").contains("damaged") {
      expect files_of("2027").count(path => ran.stderr.contains("flues: {path}: ")) == 1
    }
  })
}

test "whatever befalls the files, check and hold give each reason that read does" (harms: [Harm; 3])
    with scenarios {
  with_store(roomy, () => {
    log_through_damage()
    copy_good_file_back()
    _ = output_of("add", jan_2)
    for at, path in files_of("2027") { do_harm(harms[at], path) }

    expect flues("check").stderr == read_errors()
    warnings = flues("hold audit 2027-01-01 2027-01-02").stderr
    expect warnings.lines().filter(line => not line.ends_with("is damaged"))
      == read_errors().lines()
  })
}

test "a damaged day takes readings, even one that matches an unreadable one" with scenarios {
  with_store(roomy, () => {
    _ = output_of("add", "{jan_1}{late_jan_1}")
    do_harm(each(Harm.all[1..]), "s/2027-01-01.day")
    expect add_through_damage("{last_jan_1}") == "added 1 reading\n"
    expect add_through_damage("{jan_1}{last_jan_1}") == "added 1 reading\nalready had 1 reading\n"
    expect output_of("add", jan_2) == "added 1 reading\n"

    ran = flues("read 2027-01-01")
    expect (ran.exit_code, ran.stdout) == (3, "{jan_1}{last_jan_1}")
    expect ran.stderr.contains("2027-01-01")
    expect output_of("status").contains("day 2027-01-01: 4 readings, 140 bytes\n")
    expect flues("check").stdout.starts_with("damaged 2027-01-01: 2 readings unreadable\n")
  })
}

test "damage can strike a day again, and all its files stay as they are until it expires"
    with scenarios {
  with_store(roomy, () => {
    _ = output_of("add", jan_1)
    write_file("s/2027-01-01.day", "#{jan_1}")
    _ = add_through_damage(late_jan_1)
    write_file("s/2027-01-01.part1.day", "#{late_jan_1}")
    expect add_through_damage("{late_jan_1}{last_jan_1}") == "added 2 readings\n"

    expect output_of("expire") == "size 140 bytes\n"
    expect flues("read") == complaint(3, jan_1_is_damaged, stdout: "{late_jan_1}{last_jan_1}")
    expect flues("check").stdout.starts_with("damaged 2027-01-01: 2 readings unreadable\n")
    expect read_file("s/2027-01-01.day") == "#{jan_1}"
    expect read_file("s/2027-01-01.part1.day") == "#{late_jan_1}"

    _ = output_of("limits --quota 139")
    expect output_of("expire") == "expired 2027-01-01\nsize 0 bytes\n"
    expect files_of("2027-01-01").is_empty()
  })
}

test "once the good file is copied back by hand, each reading is shown once" with scenarios {
  with_store(roomy, () => {
    _ = output_of("add", "{jan_1}{late_jan_1}")
    remove_file("s/2027-01-01.day")
    _ = add_through_damage("{last_jan_1}{jan_1}")
    copy_good_file_back()

    expect output_of("read") == "{jan_1}{late_jan_1}{last_jan_1}"
    expect output_of("check") == "checked 1 day, 0 damaged\n"
    expect output_of("add", "{late_jan_1}{last_jan_1}")
      == "added 0 readings\nalready had 2 readings\n"
  })
}

test "whatever fails, a batch for a damaged day is added whole or not at all" with scenarios {
  with_store(roomy, () => {
    _ = output_of("add", jan_1)
    do_harm(:edited, "s/2027-01-01.day")
    check_all_or_nothing("s add", input: "{late_jan_1}{jan_2}", reads: [
      "s status", "s read", "s check",
    ])
  })
}

test "a disk error fails the batch, and isn't taken for damage" with scenarios {
  with_store(roomy, () => {
    _ = output_of("add", jan_1)
    fail_one_call()
    ran = flues("add", late_jan_1)
    expect not ran.stderr.contains("damaged")
    expect files_of("2027-01-01") == ["s/2027-01-01.day"]
  })
}
