// A full disk. older_stores.tests has the cases in which an earlier version wrote the store.
import server/scenarios { read_file_bytes, remove_file, write_file }
import ../model { Model, Step }
import ./helpers {
  SmallDisk, all_files, block_size, blocks_used, check_step, days_ago, disk_that_fills_now,
  files_of, fill_disk, flues, jan_1, jan_2, jan_3, line_on, log_through_damage, output_of, roomy,
  set_free_bytes, size_of, with_store,
}

test "on a full disk, readings are turned away, but holds and expiry still work" with scenarios {
  with_store("--max-age 3 --quota 1M", () => {
    _ = output_of("add", "{jan_1}{jan_2}{jan_3}")
    fill_disk()
    large_batch = List.filled_by(1000, n => "2027-01-04T08:00:00Z north {n}\n").join("")

    expect flues("add", large_batch).exit_code == 3
    _ = output_of("hold audit 2027-01-01")
    expect flues("add", large_batch).exit_code == 3
    expect output_of("expire") == "expired 2027-01-02\nsize 70 bytes\n"
    expect output_of("read") == "{jan_1}{jan_3}"
  })
}

test "expiry still works if another program takes the room that a hold has left" with scenarios {
  with_store("--max-age 3 --quota 1M", () => {
    _ = output_of("add", "{jan_1}{jan_2}{jan_3}")
    fill_disk()
    _ = output_of("hold audit 2027-01-01")
    fill_disk()
    expect output_of("expire") == "expired 2027-01-02\nsize 70 bytes\n"
  })
}

test "discard works on a full disk" with scenarios {
  with_store(roomy, () => {
    log_through_damage()
    fill_disk()
    expect output_of("discard 2027-01-01") == "expired 2027-01-01\nsize 0 bytes\n"
    expect files_of("2027").is_empty()
  })
}

test "on a full disk, restore leaves the day as it was and nothing behind" with scenarios {
  with_store(roomy, () => {
    log_through_damage()
    files = all_files()
    set_free_bytes(50)
    ran = flues("restore b")
    expect (ran.exit_code, ran.stdout) == (3, "")
    expect ran.stderr.starts_with("flues: couldn't restore 2027-01-01: ")
    expect files_of("2027-01-01") == ["s/2027-01-01.day", "s/2027-01-01.part1.day"]
    for path in files_of("2027-01-01") { expect read_file_bytes(path) == files.get(path) }
  })
}

test "the store matches a model, with a full disk for each command but add" (steps: List<Step>)
    with scenarios {
  with_store("--max-age 3 --quota 105", () => {
    var expected = Model { max_age: 3, quota: 105 }
    for step in steps {
      set_free_bytes(if step is :add(_) { 1_000_000 } else { 0 })
      check_step(edit expected, step)
    }
  })
}

// A reading for each of this many days before today, oldest first.
fn daily_lines(count: Int) -> List<Text> {
  List.filled_by(count, at => line_on(days_ago(count - at)))
}

test "holds on a full disk don't stop expiry" with scenarios {
  count = each(339, 453, 111, 225)
  with_store("--max-age {count - 1} --quota 1G", () => {
    _ = output_of("add", daily_lines(count).join(""))
    disk = disk_that_fills_now()
    _ = disk.output_of("hold audit-17 2027-01-01")
    if count < 339 { _ = disk.output_of("hold audit-18 2027-01-02") }
    expect disk.output_of("expire").starts_with("expired {days_ago(count)}\n")
  })
}

// Brings the catalog to this size, by a hold with a long name.
fn pad_catalog(size: Int) {
  _ = output_of("hold {"x".repeat(300)} 2027-01-06")
  name_size = 300 + size - size_of("s/catalog")
  _ = output_of("release {"x".repeat(300)}")
  _ = output_of("hold {"x".repeat(name_size)} 2027-01-06")
  expect size_of("s/catalog") == size
}

// Returns whether the hold was placed. One that wasn't has to say why, and change nothing.
fn SmallDisk.takes_hold(self, name: Str) -> Bool {
  files = all_files()
  ran = @flues("hold {name} 2072-01-01 9999-12-31")
  if ran.exit_code == 0 { return true }

  expect (ran.exit_code, ran.stdout) == (3, "")
  expect ran.stderr.ends_with("the disk is full\n")
  expect all_files() == files
  false
}

fn SmallDisk.check_takes_five_holds(self) {
  for number in 0..5 { expect @takes_hold("inspector-number-00{number}") }
}

type CatalogBlocks = Int where 1 <= it <= 3
type Gap = Int where 0 <= it <= 700
type NameSize = Int where 1 <= it <= 9000
type NameSizes = List<NameSize> where it.size <= 4

test "whatever holds come on a full disk, five are taken and none stops the other commands" (
  blocks: CatalogBlocks,
  gap: Gap,
  name_sizes: NameSizes,
) with scenarios {
  with_store("--max-age 9 --quota 999", () => {
    _ = output_of("add", "{jan_1}{jan_2}")
    pad_catalog(blocks * block_size - gap)
    disk = disk_that_fills_now()
    disk.check_takes_five_holds()
    for size in name_sizes { _ = disk.takes_hold("y".repeat(size)) }
    disk.check_can_make_room()
    expect disk.output_of("release inspector-number-000") == "released inspector-number-000\n"
  })
}

// Places holds with ever shorter names, until the disk has room for no other.
fn SmallDisk.take_all_holds(self) {
  var name_size = 2 * block_size, number = 0
  while name_size > 0 {
    number += 1
    if not @takes_hold("{"y".repeat(name_size - 1)}{number}") { name_size /= 2 }
  }
}

test "the last hold that a full disk takes still leaves room for the other commands"
    with scenarios {
  with_store("--max-age 9 --quota 999", () => {
    _ = output_of("add", "{jan_1}{jan_2}")
    _ = output_of("hold audit 2027-01-03")
    pad_catalog(each(1000, block_size - 1, block_size + 1))
    if each(true, false) { remove_file("s/stamp") }
    disk = SmallDisk { blocks: blocks_used() + each(0..=2) }
    if each(true, false) { remove_file("s/reserve") }  // A kill can leave its room free.
    disk.take_all_holds()

    expect disk.output_of("hold audit 2027-01-03") == "held 2027-01-03 for audit\n"
    disk.check_can_make_room()
    _ = disk.output_of("release audit")
  })
}

test "a batch of many days never takes the room that holds and expiry need" with scenarios {
  with_store(roomy, () => {
    _ = output_of("add", "{jan_1}{jan_2}")
    free_blocks = 2 * each(3..=14)
    set_free_bytes(free_blocks * block_size)
    ran = flues("add", daily_lines(900).join(""))
    expect ran.exit_code == 0 or (free_blocks < 28 and ran.stderr.ends_with("the disk is full\n"))

    disk = disk_that_fills_now()
    disk.check_takes_five_holds()
    disk.check_can_make_room()
  })
}

test "wherever a hold is killed on a full disk, it can be run again, and so can expiry"
    with scenarios {
  with_store("--max-age 9 --quota 999", () => {
    _ = output_of("add", "{jan_1}{jan_2}")
    pad_catalog(block_size - 70)
    disk = disk_that_fills_now()
    hold = "hold {"y".repeat(block_size - 100)} 2027-01-03"
    _ = simulate(only: [:crash], () => disk.flues(hold))

    if each(true, false) { _ = disk.output_of(hold) }
    disk.check_can_make_room()
  })
}

test "a command that fails for lack of room leaves the reserve" with scenarios {
  with_store("--max-age 3 --quota 1M", () => {
    _ = output_of("add", "{jan_1}{jan_2}")
    _ = output_of("hold ann 2027-01-03")
    pad_catalog(3 * block_size)

    // Another program has got most of the reserve's room.
    write_file("s/reserve", "r".repeat(block_size))
    disk = disk_that_fills_now()
    command = each(
      "add 2027-01-06T08:00:00Z north 186",
      "hold bob 2027-01-01",
      "release ann",
      "limits --quota 0",
      "expire",
      "discard 2027-01-01",
    )
    expect disk.flues(command).exit_code == 3
    expect size_of("s/reserve") == block_size
  })
}
