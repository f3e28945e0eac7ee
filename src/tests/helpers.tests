// What the tests of more than one subject share. They run the real main on a simulated machine.
import time
import server/scenarios {
  CommandResult, checkpoint, main_host, move_clock, power_loss, read_file, read_file_bytes,
  remove_file, run_command, start_command, write_file,
}
import ../days { Day }
import ../main
import ../model { Model, Step, complaint }

// ---- Running commands ----

pub const roomy = "--max-age 30 --quota 1M"

// Runs the scene on January 6, 2027, on a machine that has an empty store in the folder s, and an
// empty backup in b.
pub fn with_store(limits: Str, scene: fn()) {
  scenarios.run(main.main, autostart: false, () => {
    set_clock("2027-01-06T12:00:00Z")
    _ = output_of("init {limits}")
    back_up()
    scene()
  })
}

pub fn set_clock(timestamp: Str) {
  moment = time.parse(timestamp) else panic("that's a time")
  move_clock(moment - Moment.from_ms(checkpoint().at))
}

pub fn flues(arguments: Str, input: Str = "") -> CommandResult {
  run_command("s {arguments}", input)
}

// Returns what a command printed. It has to have succeeded with no complaint.
fn stdout_of_success(ran: CommandResult) -> Text {
  expect (ran.exit_code, ran.stderr) == (0, "")
  ran.stdout
}

pub fn output_of(arguments: Str, input: Str = "") -> Text {
  stdout_of_success(flues(arguments, input))
}

// Runs a command whose output nobody reads, as after `| head`.
pub fn with_closed_output(arguments: Str) -> CommandResult {
  process = start_command("s {arguments}")
  process.close_output()
  exit_code = process.wait_for_exit(10s) else panic("the command ends")
  CommandResult { exit_code, stderr: process.stderr() }
}

pub const all_views: List<Text> = ["s status", "s read", "s check"]

// ---- Readings ----

// Each of these lines takes 35 bytes.
pub const jan_1 = "2027-01-01T08:00:00.000Z north 181\n"
pub const jan_2 = "2027-01-02T08:00:00.000Z north 182\n"
pub const jan_3 = "2027-01-03T08:00:00.000Z north 183\n"
pub const late_jan_1 = "2027-01-01T09:00:00.000Z south 171\n"
pub const late_jan_2 = "2027-01-02T09:00:00.000Z south 172\n"
pub const last_jan_1 = "2027-01-01T10:00:00.000Z north 191\n"

pub fn days_ago(count: Int) -> Day {
  today = Day.read("2027-01-06") else panic("that's a date")
  Day(Int(today) - count)
}

pub fn line_on(day: Day) -> Text { "{day}T08:00:00.000Z north 180\n" }

// ---- The machine's files ----

pub fn all_files() -> Map<Text, List<u8>> { main_host().edit_disk((edit disk) => copy disk.files) }

pub fn files_of(date: Str) -> List<Text> {
  all_files().keys().filter(path => path.starts_with("s/{date}")).sorted()
}

pub fn size_of(path: Str) -> Int { read_file_bytes(path)?.size else 0 }

pub fn current_catalog() -> List<u8> { read_file_bytes("s/catalog") else panic("there's a store") }

// Copies the store's day files to the folder b, in place of what that had.
pub fn back_up() {
  for path, _ in all_files() {
    if path.starts_with("b/") { remove_file(path) }
  }

  write_file("b/label", "backup")
  for path, contents in all_files() {
    if path.ends_with(".day") { write_file(path.replace("s/", "b/"), contents) }
  }
}

// ---- Damage ----

pub fn deny(path: Str) { main_host().edit_disk((edit disk) => disk.denied.push(path)) }

// Has one of the next file operations fail. The test is run once for each of the first 60.
pub fn fail_one_call() {
  failing_call = each(0..60)
  main_host().edit_disk((edit disk) => disk.failing_calls = [failing_call])
}

pub type Harm = intact | edited | cut_short | missing | denied | folder

pub fn do_harm(harm: Harm, path: Str) {
  match harm {
    :intact => {}
    :edited => write_file(path, "2027-01-01T08:00:00.000Z north 999\n")
    :cut_short => write_file(path, "2027")
    :missing => remove_file(path)
    :denied => deny(path)
    :folder => {
      remove_file(path)
      write_file("{path}/inside", "")
    }
  }
}

pub const jan_1_is_damaged = "the file for 2027-01-01 is damaged"

// Adds readings for January 1, which is damaged, and returns what's printed.
pub fn add_through_damage(lines: Str) -> Text {
  ran = flues("add", lines)
  expect (ran.exit_code, ran.stderr) == (0, "flues: {jan_1_is_damaged}\n")
  ran.stdout
}

// January 1 is backed up and damaged, and then takes a new reading and an old one.
pub fn log_through_damage() {
  _ = output_of("add", "{jan_1}{late_jan_1}")
  back_up()
  do_harm(:edited, "s/2027-01-01.day")
  _ = add_through_damage("{last_jan_1}{jan_1}")
}

// Mends January 1 by hand, which leaves it sound and in two files. Its first file had these lines.
pub fn copy_good_file_back() { write_file("s/2027-01-01.day", "{jan_1}{late_jan_1}") }

// ---- A full disk ----

pub fn set_free_bytes(count: Int) {
  main_host().edit_disk((edit disk) => disk.free_bytes = count)
}

pub fn fill_disk() { set_free_bytes(0) }

pub const block_size = 4096

pub fn blocks_used() -> Int {
  main_host()
    .edit_disk((edit disk) => disk.files.values().sum(file => file.size.ceil_div(block_size)))
}

// A disk that has just this many blocks. Those that the store frees can be used again.
pub data SmallDisk { blocks: Int }

pub fn disk_that_fills_now() -> SmallDisk { SmallDisk { blocks: blocks_used() } }

// The simulated disk counts bytes. So it gets just the free blocks, and afterward the reserve,
// which takes what room is left, is brought to the whole blocks that it would have got.
pub fn SmallDisk.flues(self, arguments: Str, input: Str = "") -> CommandResult {
  free_blocks = @blocks - blocks_used()
  set_free_bytes(free_blocks * block_size)
  ran = flues(arguments, input)

  reserve_blocks = size_of("s/reserve").ceil_div(block_size) - max(blocks_used() - @blocks, 0)
  main_host().edit_disk((edit disk) => {
    if disk.files.get("s/reserve")?.size is some(size) and size != reserve_blocks * block_size {
      disk.files["s/reserve"] = List.filled(reserve_blocks * block_size, u8(0))
    }
  })

  ran
}

pub fn SmallDisk.output_of(self, arguments: Str) -> Text { stdout_of_success(@flues(arguments)) }

const largest_limits = "limits --max-age 72057594037927936 --quota 72057594037927936"

// The store has January 1 and 2, which aren't held.
pub fn SmallDisk.check_can_make_room(self) {
  for _ in 0..2 { _ = @output_of(largest_limits) }
  _ = @output_of("expire")
  _ = @output_of("discard 2027-01-02")
  _ = @output_of("limits --max-age 4")
  _ = @output_of("expire")
  expect files_of("2027-01-01").is_empty()
}

// ---- An older catalog ----

pub const out_of_date = "the store's catalog is out of date: put back the newest one"

pub const every_command_but_init: List<Text> = [
  "status",
  "read",
  "check",
  "restore s",
  "add 2027-01-06T08:00:00Z north 186",
  "hold ann 2027-01-06",
  "release ann",
  "limits --quota 0",
  "expire",
  "discard 2027-01-01",
]

// Checks that this catalog stops every command, and then puts back the one that was there.
pub fn check_out_of_date(catalog: [u8]) {
  newest = current_catalog()
  write_file("s/catalog", catalog)
  files = all_files()
  for command in every_command_but_init { expect flues(command) == complaint(3, out_of_date) }
  expect flues("init {roomy}").exit_code == 1
  expect all_files() == files
  write_file("s/catalog", newest)
}

// ---- Steps that the model takes too ----

pub type Steps = List<Step> where it.size <= 4

pub fn set_day(today: model.DayOfJanuary) { set_clock("2027-01-0{today}T12:00:00Z") }

pub fn perform(step: Step) -> CommandResult {
  if step is :expire_on(today) { set_day(today) }
  run_step(step)
}

pub fn run_step(step: Step) -> CommandResult {
  match step {
    :add(batch) => flues("add", batch.map(((day, hour)) => model.line(day, hour)).join(""))
    :hold(inspector, first, last) => flues("hold {inspector} 2027-01-0{first} 2027-01-0{last}")
    :release(inspector) => flues("release {inspector}")
    :set_limits(max_age, quota) => flues("limits --max-age {max_age} --quota {quota}")
    :expire_on(_) => flues("expire")
    :discard(day) => flues("discard 2027-01-0{day}")
    :restore => flues("restore b")
  }
}

// Takes the step in both the store and the model, and compares all that a user can see.
pub fn check_step(edit expected: Model, step: Step) {
  expect perform(step) == expected.apply(step)
  power_loss()
  expect output_of("read") == expected.listing()
  expect flues("read 2027-01-01 2027-01-31") == expected.read_january()
  expect output_of("status") == expected.status()

  // After an expiry, the files have nothing but the readings that are kept.
  if step is not :expire_on(_) { return }
  for day in 1..=6 {
    kept = expected.lines_of(day)
    on_disk =
      read_file("s/2027-01-0{day}.day").map(text => text.lines().map(line => "{line}\n").sorted())
    expect on_disk == if kept.is_empty() { none } else { some(kept) }
  }
}
