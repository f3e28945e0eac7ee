// These tests run the real main on a simulated machine.
import server/scenarios {
  CommandResult, check_all_or_nothing, read_file_bytes, remove_file, run_command, write_file,
}

// Runs the scene on a machine that has an empty store in the folder s.
fn with_store(limits: Str, scene: fn()) {
  scenarios.run(main, autostart: false, () => {
    _ = output_of("init {limits}")
    scene()
  })
}

fn flues(arguments: Str, input: Str = "") -> CommandResult { run_command("s {arguments}", input) }

// Runs a command that has to succeed with no complaint.
fn output_of(arguments: Str, input: Str = "") -> Text {
  ran = flues(arguments, input)
  expect (ran.exit_code, ran.stderr) == (0, "")
  ran.stdout
}

fn complaint(exit_code: Int, message: Str, stdout: Str = "") -> CommandResult {
  CommandResult { exit_code, stdout, stderr: "flues: {message}\n" }
}

const roomy = "--max-age 30 --quota 1M"

test "a store remembers its limits" with scenarios {
  with_store(roomy, () => {
    expect output_of("status").starts_with("max age 30 days\nquota 1048576 bytes\n")
    expect output_of("limits --quota 2K") == "max age 30 days\nquota 2048 bytes\n"
    expect output_of("limits --max-age 1") == "max age 1 day\nquota 2048 bytes\n"
    expect flues("limits {each("--quota=-1", "--quota big", "--max-age=-1")}").exit_code == 2
    expect output_of("status").starts_with("max age 1 day\nquota 2048 bytes\n")
  })
}

test "init leaves alone a folder that has anything in it" with scenarios {
  with_store(roomy, () => {
    refusal = complaint(1, "a new store needs a folder that's new or empty")
    expect flues("init --max-age 1 --quota 1") == refusal

    remove_file("s/catalog")
    write_file("s/2027-01-01.day", "x")
    expect flues("init {roomy}") == refusal
  })
}

test "a missing or damaged catalog is never taken for an empty one" with scenarios {
  with_store(roomy, () => {
    command = each("status", "limits --max-age 1")
    expect run_command("elsewhere {command}")
      == complaint(3, "there's no store in that folder: it has no catalog")

    write_file("s/catalog", "junk")
    expect flues(command) == complaint(3, "the store's catalog is damaged")
    expect read_file_bytes("s/catalog") == copy "junk".bytes
  })
}

test "whatever fails, a store is made whole or not at all" with scenarios {
  scenarios.run(main, autostart: false, () => {
    check_all_or_nothing("s init {roomy}", reads: ["s status"])
  })
}
