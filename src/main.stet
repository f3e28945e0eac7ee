// The command that drives the store: its arguments, its messages and its exit codes.
import cli
import io
import settings
import system
import ./catalog { Limits }
import ./catalog_file { CatalogProblem }
import ./store

// Keeps flue temperatures in daily files, and expires them by age and quota unless they're held.
data Options { store: cli.File, command: Command }

type Command =
  | init(FirstLimits)  // make a store in a new or empty folder
  | limits(NewLimits)  // change the age limit or the quota
  | status             // show what the store has

data FirstLimits {
  max_age: Size,     // how many days to keep before today
  quota: ByteCount,  // how large the day files may be in all, such as 500M
}

data NewLimits {
  max_age: Size?,     // how many days to keep before today
  quota: ByteCount?,  // how large the day files may be in all, such as 500M
}

Options is cli.Cli { store as "STORE", command as "COMMAND" }
FirstLimits is cli.Cli { max_age as "--max-age DAYS", quota as "--quota SIZE" }
NewLimits is cli.Cli { max_age as "--max-age DAYS", quota as "--quota SIZE" }

type ByteCount { bytes: Size }

ByteCount is Shown {
  fn text(self) -> Text { "{@bytes}" }
}

ByteCount is FromText {
  misfit = "has to be a size, such as 4096, 64K, 500M or 2G"

  fn read(text: Str) -> ByteCount? {
    ByteCount { bytes: try Size.of(try settings.SizeBase.binary.parse_size(text)) }
  }
}

table Outcome | exit_code: u8 {
  done        | 0
  refused     | 1
  failed      | 3
}

fn complain(outcome: Outcome, message: Str) -> Outcome {
  io.print_error("flues: {message}")
  outcome
}

// The number has no commas in it, so that a script can read it.
fn counted(count: Int, noun: Str) -> Text {
  if count == 1 { "1 {noun}" } else { "{count} {noun}s" }
}

fn print_limits(limits: Limits) {
  Console.print("max age {counted(limits.max_age_days, "day")}")
  Console.print("quota {counted(limits.quota_bytes, "byte")}")
}

fn init(folder: Path, given: FirstLimits) -> Outcome {
  limits = Limits { max_age_days: given.max_age, quota_bytes: given.quota.bytes }
  store.create(folder, limits) catch store.FolderNotEmpty(_) {
    return complain(:refused, "a new store needs a folder that's new or empty")
  }

  print_limits(limits)
  :done
}

fn change_limits(folder: Path, given: NewLimits) -> Outcome {
  print_limits(store.set_limits(folder, given.max_age, given.quota?.bytes))
  :done
}

fn status(folder: Path) -> Outcome {
  print_limits(catalog_file.load(folder).limits)
  :done
}

fn run(folder: Path, command: Command) -> Outcome {
  match command {
    :init(limits) => init(folder, limits)
    :limits(limits) => change_limits(folder, limits)
    :status => status(folder)
  }
}

fn main() -> u8 {
  options = cli.read<Options>("flues") catch e { return cli.report(e) }
  outcome = run(options.store.path(), options.command) catch e {
    match e {
      CatalogProblem(problem) => complain(:failed, problem.message)
      io.Error(error) => complain(:failed, error.unquoted())
    }
  }

  outcome.exit_code
}
