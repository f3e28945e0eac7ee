// Commands that run at the same time.
import tasks
import server/scenarios { check_concurrent }
import ./helpers {
  all_views, copy_good_file_back, flues, jan_1, jan_2, jan_3, late_jan_1, log_through_damage,
  output_of, with_store,
}

table Concurrent | arguments: Str {
  add_late       | "s add 2027-01-01T09:00:00Z south 171"
  add_other      | "s add 2027-01-01T10:00:00Z south 172"
  hold           | "s hold bob 2027-01-01"
  release        | "s release ann"
  limits         | "s limits --max-age 30"
  expire         | "s expire"
  discard        | "s discard 2027-01-01"
  read           | "s read 2027-01-01"
}

test "two commands at once act as if one ran after the other" with scenarios {
  set_time_limit(120s)
  with_store("--max-age 3 --quota 1M", () => {
    _ = output_of("add", "{jan_1}{jan_2}")
    _ = output_of("hold ann 2027-01-02")
    (first, second) = (each(Concurrent.all), each(Concurrent.all))
    check_concurrent(first.arguments, second.arguments, reads: ["s status", "s read"])
  })
}

test "when a hold races an expiry and a late reading, a confirmed hold keeps its day"
    with scenarios {
  with_store("--max-age 3 --quota 1M", () => {
    _ = output_of("add", jan_1)
    commands = ["hold audit 2027-01-01", "expire", "add {late_jan_1.trim()}"]
    ran = simulate(only: [:slow], () => tasks.map(commands, command => flues(command)))

    expect ran[1].exit_code == 0
    if ran[0].exit_code == 0 {
      expect ran[2].exit_code == 0 and output_of("read") == "{jan_1}{late_jan_1}"
    } else {
      expect ran[0].exit_code == 1 and output_of("read") == ""
    }
  })
}

test "a command beside check causes no false alarm" with scenarios {
  with_store("--max-age 3 --quota 1M", () => {
    _ = output_of("add", "{jan_1}{jan_2}{jan_3}")
    other = each(Concurrent.all).arguments
    (first, second) = each(("s check", other), (other, "s check"))
    check_concurrent(first, second, reads: ["s status"])
  })
}

test "restore and another command act as if one ran after the other" with scenarios {
  set_time_limit(120s)
  with_store("--max-age 3 --quota 1M", () => {
    log_through_damage()
    other = each(Concurrent.all.map(command => command.arguments) + ["s check", "s restore b"])
    (first, second) = each(("s restore b", other), (other, "s restore b"))
    check_concurrent(first, second, reads: all_views)
  })
}

test "a day of several files can be read and checked while it grows or expires" with scenarios {
  set_time_limit(120s)
  with_store("--max-age 3 --quota 1M", () => {
    log_through_damage()
    if each(true, false) { copy_good_file_back() }
    first = each("s check", Concurrent.read.arguments, Concurrent.add_late.arguments)
    second = each(Concurrent.add_other, Concurrent.expire, Concurrent.discard).arguments
    check_concurrent(first, second, reads: all_views)
  })
}
