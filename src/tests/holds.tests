// Placing and releasing holds.
import server/scenarios { check_all_or_nothing }
import ../days { Day }
import ../model { complaint }
import ./helpers { all_files, flues, jan_1, jan_2, jan_3, late_jan_1, output_of, roomy, with_store }

test "a held day outlasts both limits and takes late readings, until it's released" with scenarios {
  with_store("--max-age 0 --quota 50", () => {
    _ = output_of("add", "{jan_1}{jan_2}{jan_3}")
    expect output_of("hold audit 2027-01-01") == "held 2027-01-01 for audit\n"
    expect output_of("expire") == "expired 2027-01-02\nexpired 2027-01-03\nsize 35 bytes\n"

    _ = output_of("add", late_jan_1)
    expect flues("expire") == complaint(
      4,
      "still over quota by 20 bytes: what's left is held, or from today on",
      stdout: "size 70 bytes, over quota by 20\n",
    )
    expect output_of("read") == "{jan_1}{late_jan_1}"

    expect output_of("release audit") == "released audit\n"
    expect output_of("expire") == "expired 2027-01-01\nsize 0 bytes\n"
  })
}

test "a day stays held until all of its holds are released" with scenarios {
  with_store("--max-age 0 --quota 1M", () => {
    // These days have no readings yet.
    _ = output_of("hold ann 2027-01-01 2027-01-02")
    _ = output_of("hold bob 2027-01-02")
    _ = output_of("hold bob 2027-01-02")
    _ = output_of("hold bob 2027-01-03 9999-12-31")
    _ = output_of("add", "{jan_1}{jan_2}{jan_3}")

    _ = output_of("release ann")
    expect flues("release ann") == complaint(1, "there's no hold named ann")
    _ = output_of("expire")
    expect output_of("status").ends_with("""
      expired 1 day
      hold bob: 2027-01-02
      hold bob: 2027-01-03 to 9999-12-31
      day 2027-01-02: 1 reading, 35 bytes, held
      day 2027-01-03: 1 reading, 35 bytes, held

      """)
  })
}

test "a hold that can't be honored in full is refused" with scenarios {
  with_store("--max-age 3 --quota 1M", () => {
    _ = output_of("add", "{jan_1}{jan_2}{jan_3}")
    _ = output_of("expire")
    expect flues("hold audit 2027-01-01 2027-01-03")
      == complaint(1, "nothing was held: 2027-01-02 has expired")
    expect flues("hold audit 2027-01-04 2027-01-03")
      == complaint(2, "the last day is before the first")
    expect not output_of("status").contains("audit")
  })
}

test "a hold whose name was forgotten doesn't pass for a hold of its last day" with scenarios {
  with_store(roomy, () => {
    files = all_files()
    ran = flues("hold {each("2020-03-01 2020-03-05", "2020-02-30 2020-03-01 2020-03-05")}")
    expect (ran.exit_code, ran.stdout) == (2, "")
    expect ran.stderr.contains("a hold's name can't be a date")
    expect all_files() == files

    expect output_of("hold visit-2020-03-01 2020-03-01 2972-03-01")
      == "held 2020-03-01 to 2972-03-01 for visit-2020-03-01\n"
  })
}

// Checks that a hold gets this name, unless it's a date with any digits in it.
fn check_hold_name(name: Str) {
  shape = name.bytes.map(byte => if '0' <= byte <= '9' { u8('0') } else { byte })
  files = all_files()
  ran = flues("hold -- {name} 2027-01-01{each("", " 2027-01-02")}")
  if shape == "0000-00-00".bytes {
    expect (ran.exit_code, ran.stdout) == (2, "")
    expect ran.stderr.contains("a hold's name can't be a date")
    expect all_files() == files
  } else {
    expect ran.exit_code == 0
    expect output_of("release -- {name}") == "released {name}\n"
  }
}

test "nothing that passes for a day can name a hold" (day: Day) with scenarios {
  with_store(roomy, () => check_hold_name("{day}"))
}

test "a name that's one slip from a date is refused just if it keeps the shape" with scenarios {
  with_store(roomy, () => {
    date = "2020-03-01"
    at = each(0..=date.size)
    rest_at = each(at..=min(at + 1, date.size))
    check_hold_name(
      "{date[..at]}{each("", "0", "9", "-", "+", "/", ":", "x", "٣")}{date[rest_at..]}"
    )
  })
}

test "whatever fails, a hold or a limit is changed whole or not at all" with scenarios {
  with_store(roomy, () => {
    _ = output_of("hold ann 2027-01-01")
    command = each("hold bob 2027-01-01 2027-01-02", "release ann", "limits --max-age 1 --quota 1")
    check_all_or_nothing("s {command}", reads: ["s status"])
  })
}
