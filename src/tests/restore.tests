// Mending damaged days from a backup.
import server/scenarios {
  CommandResult, check_all_or_nothing, power_loss, read_file, remove_file, write_file,
}
import ../model { complaint }
import ./helpers {
  Harm, add_through_damage, all_files, all_views, back_up, copy_good_file_back, deny, do_harm,
  fail_one_call, files_of, flues, jan_1, jan_2, last_jan_1, late_jan_1, log_through_damage,
  output_of, roomy, with_store,
}

const jan_1_restored = "restored 2027-01-01\n"
const all_of_jan_1 = "{jan_1}{late_jan_1}{last_jan_1}"

fn check_jan_1_is_whole() {
  expect output_of("read 2027-01-01") == all_of_jan_1
  expect output_of("status").contains("day 2027-01-01: 3 readings, 105 bytes")
  expect files_of("2027-01-01") == ["s/2027-01-01.day"]
  expect read_file("s/2027-01-01.day") == all_of_jan_1
}

test "a restored day is as if it had never been damaged, however often it is" with scenarios {
  with_store(roomy, () => {
    log_through_damage()
    expect output_of("restore b") == jan_1_restored
    power_loss()
    check_jan_1_is_whole()
    expect output_of("restore b") == "nothing to restore\n"

    back_up()
    do_harm(each(Harm.edited, Harm.cut_short, Harm.missing), "s/2027-01-01.day")
    if each(true, false) { _ = add_through_damage(late_jan_1) }
    expect output_of("restore b") == jan_1_restored
    check_jan_1_is_whole()
  })
}

test "a copy serves just if it and the rest of the store's file give what was confirmed"
    with scenarios {
  with_store(roomy, () => {
    _ = output_of("add", all_of_jan_1)
    write_file("s/2027-01-01.day", all_of_jan_1.replace("south", "mouth"))
    (copied, serves): (Text, Bool) = each(
      ("{all_of_jan_1}2027-01-01T11:00:00.000Z north 1\n", true),
      ("{jan_1}{late_jan_1}", true),
      ("{jan_1}2027-01-01T09:00:00.000Z s", true),
      ("{jan_1}{late_jan_1}2027-01-01T23:5", true),
      ("{jan_1}{late_jan_1}2027-01-01T23:00:00.000Z north 1\n", false),
      ("{jan_1}2027-01-01T09:00:00.000Z ", false),
      ("{jan_1}", false),
      (all_of_jan_1.replace("181", "182"), false),
      ("{late_jan_1}{jan_1}{last_jan_1}", false),
    )
    write_file("b/2027-01-01.day", copied)

    files = all_files()
    if serves {
      expect output_of("restore b") == jan_1_restored
      check_jan_1_is_whole()
      expect read_file("b/2027-01-01.day") == copied
    } else {
      expect flues("restore b")
        == CommandResult { exit_code: 3, stdout: "no good copy of 2027-01-01\n" }
      expect all_files() == files
    }
  })
}

test "a backup serves though its torn last line reaches the day's confirmed end" with scenarios {
  with_store(roomy, () => {
    _ = output_of("add", "{jan_1}{last_jan_1}")
    write_file("s/2027-01-01.day", "{jan_1.replace("181", "131")}{last_jan_1}")
    write_file("b/2027-01-01.day", "{jan_1}2027-01-01T09:00:00.000Z north 182.")
    expect output_of("restore b") == jan_1_restored
    expect output_of("read") == "{jan_1}{last_jan_1}"
  })
}

test "wherever a killed add tore a line, the copy serves just as it does without that line"
    with scenarios {
  with_store(roomy, () => {
    _ = output_of("add", "{jan_1}{late_jan_1}")

    // The copy is of the day's first file, or of a later one.
    name = each("2027-01-01.day", "2027-01-01.part1.day")
    if name.contains("part") {
      do_harm(:edited, "s/2027-01-01.day")
      _ = add_through_damage("{last_jan_1}{late_jan_1}")
      copy_good_file_back()
      write_file("b/2027-01-01.day", "{jan_1}{late_jan_1}")
    }

    confirmed = output_of("read")
    sound = read_file("s/{name}") else panic("it has readings")
    write_file("s/{name}", "#{sound[1..]}")

    unconfirmed = "2027-01-01T11:00:00.000Z north-east 182.25\n"
    piece = unconfirmed[..each(0..=unconfirmed.size)]
    write_file("b/{name}", "{sound[..jan_1.size]}{piece}")
    if piece.ends_with("\n") {
      expect flues("restore b")
        == CommandResult { exit_code: 3, stdout: "no good copy of 2027-01-01\n" }
    } else {
      expect output_of("restore b") == jan_1_restored
      expect output_of("read") == confirmed
    }
  })
}

test "a backup of a day in two files serves again and again" with scenarios {
  with_store(roomy, () => {
    log_through_damage()
    copy_good_file_back()
    back_up()
    for _ in 0..3 {
      remove_file("s/2027-01-01.day")
      expect output_of("restore b") == jan_1_restored
      check_jan_1_is_whole()
    }
  })
}

// The readings of one file, by their minute, and how much of another line a killed add left in it.
type Minute = Int where 0 <= it <= 5
type Minutes = List<Minute> where 1 <= it.size <= 4
type TornSize = Int where 0 <= it <= 34
type CopiedFiles = List<(Minutes, TornSize)> where 1 <= it.size <= 4
type StoreHas = the_same | only_up_to(Minute) | one_more

fn line_at(minute: Int) -> Text { "2027-01-01T08:0{minute}:00.000Z north 181\n" }

test "a backup that has a day's readings serves, however they fall among its files" (
  copied: CopiedFiles,
  is_numbered_from_9: Bool,
  harm: Harm,
  store_has: StoreHas,
) with scenarios {
  with_store(roomy, () => {
    var confirmed = List<Text>()
    for at, (minutes, torn_size) in copied {
      lines = Set.of(minutes).keys().map(minute => line_at(minute))
      part = if at == 0 { "" } else { ".part{if is_numbered_from_9 { at + 8 } else { at }}" }
      write_file("b/2027-01-01{part}.day", "{lines.join("")}{late_jan_1[..torn_size]}")
      for line in lines { confirmed.push_unique(line) }
    }

    if store_has is :only_up_to(last) { confirmed.truncate(last + 1) }
    if store_has is :one_more { confirmed.push(last_jan_1) }
    _ = output_of("add", confirmed.join(""))

    // A reading that the backup lacks has to be left in the store's own file.
    write_file("s/2027-01-01.day", "#{confirmed.join("")[1..]}")
    if store_has is not :one_more { do_harm(harm, "s/2027-01-01.day") }

    expect flues("restore b").stdout == jan_1_restored
    expect output_of("read") == confirmed.sorted().join("")
  })
}

test "a backup's files serve together only if they give what was confirmed" with scenarios {
  with_store(roomy, () => {
    _ = output_of("add", all_of_jan_1)
    write_file("s/2027-01-01.day", all_of_jan_1.replace("south", "mouth"))
    unconfirmed = "2027-01-01T23:00:00.000Z north 1\n"
    (first, second): (Text, Text) = each(
      ("{jan_1}{unconfirmed}", "{late_jan_1}{last_jan_1}"),
      ("{jan_1}", "{late_jan_1}{unconfirmed}"),
      (jan_1.replace("181", "182"), "{late_jan_1}{last_jan_1}"),
    )
    write_file("b/2027-01-01.day", first)
    write_file("b/2027-01-01.part1.day", second)

    files = all_files()
    expect flues("restore b")
      == CommandResult { exit_code: 3, stdout: "no good copy of 2027-01-01\n" }
    expect all_files() == files
  })
}

test "a copy serves by itself, whatever is wrong with the backup's other files" with scenarios {
  with_store(roomy, () => {
    log_through_damage()
    write_file("b/2027-01-01.part1.day", last_jan_1)
    do_harm(each(Harm.all), "b/2027-01-01.part1.day")
    expect output_of("restore b") == jan_1_restored
    check_jan_1_is_whole()
  })
}

test "damage in the later readings is mended by a backup that has them" with scenarios {
  with_store(roomy, () => {
    log_through_damage()
    write_file("s/2027-01-01.part1.day", "#")
    expect flues("restore b").stdout == "no good copy of 2027-01-01\n"
    expect flues("check").stdout.starts_with("damaged 2027-01-01: 4 readings unreadable\n")

    write_file("b/2027-01-01.part1.day", "{last_jan_1}{jan_1}")
    expect output_of("restore b") == jan_1_restored
    check_jan_1_is_whole()
  })
}

test "restore needs a folder, and goes on past a copy that it can't read" with scenarios {
  with_store(roomy, () => {
    _ = output_of("add", "{jan_1}{jan_2}")
    back_up()
    for day in 1..=2 { remove_file("s/2027-01-0{day}.day") }
    for name in ["nowhere", "b/label", "b/label/x", "x".repeat(300)] {
      expect flues("restore {name}") == complaint(2, "{name} isn't a folder")
    }

    deny("b/2027-01-01.day")
    expect flues("restore b") == complaint(
      3,
      "couldn't restore 2027-01-01: b/2027-01-01.day: access is denied",
      stdout: "no good copy of 2027-01-01\nrestored 2027-01-02\n",
    )
  })
}

test "no backup brings an expired day back" with scenarios {
  with_store("--max-age 0 --quota 1M", () => {
    log_through_damage()
    _ = output_of("expire")
    files = all_files()
    expect output_of("restore b") == "nothing to restore\n"
    expect all_files() == files
  })
}

test "a read that fails once doesn't make restore rewrite a sound day" with scenarios {
  with_store(roomy, () => {
    _ = output_of("add", jan_1)
    fail_one_call()
    expect not flues("restore b").stdout.contains("2027-01-01")
  })
}

test "whatever fails, a day is either restored or as it was" with scenarios {
  set_time_limit(120s)
  with_store(roomy, () => {
    log_through_damage()
    check_all_or_nothing("s restore b", reads: all_views)
  })
}
