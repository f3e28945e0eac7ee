// Series of commands, compared with model.tests through power cuts, crashes and damage.
import server/scenarios { power_loss, read_file_bytes, remove_file, write_file }
import ../model { Model, Step }
import ./helpers {
  Steps, back_up, check_step, files_of, flues, jan_1, output_of, perform, run_step, set_day,
  with_store,
}

test "the store matches a model, with a power cut after each command" (steps: List<Step>)
    with scenarios {
  with_store("--max-age 3 --quota 105", () => {
    var expected = Model { max_age: 3, quota: 105 }
    for step in steps { check_step(edit expected, step) }
  })
}

// Crashes or fails the disk inside one step, runs the next on whatever that left, and then cuts
// the power. Returns the model that the store has turned out to match.
fn check_interruption(before: Model, interrupted: Step, next: Step) -> Model {
  var unchanged = before, finished = before
  normal_end = finished.apply(interrupted)
  if interrupted is :expire_on(today) {
    set_day(today)
    unchanged.today = today
  }

  ended = simulate(except: [:clock_jump], () => run_step(interrupted))

  var possible: List<Model> = if ended.exit_code is 3 | 137 | 143 {
    [unchanged, finished]  // It failed or was killed, and has taken effect fully or not at all.
  } else if interrupted is :add(_) and ended.exit_code == 2 {
    // Its input couldn't be read. It says so, unless standard error has failed as well.
    expect ended.stdout == ""
    expect ended.stderr == ""
      or ended.stderr.starts_with("flues: nothing was added: standard input: ")
    [unchanged]
  } else {
    // A write to standard error can fail too, and then that line is lost.
    expect (ended.exit_code, ended.stdout) == (normal_end.exit_code, normal_end.stdout)

    // A file that can't be read counts as damaged, so a hold names a day whose read has failed,
    // and gives that file with the system's reason.
    var warnings = copy normal_end.stderr, held_files = List<Text>()
    if interrupted is :hold(_, first, last) and ended.exit_code == 0 {
      for day in first..=last {
        if before.lines_of(day).is_empty() { continue }
        warnings.add("flues: the file for 2027-01-0{day} is damaged\n")
        held_files.append(files_of("2027-01-0{day}"))
      }
    }

    expect ended.stderr.lines().all(line => {
      warnings.lines().has(line) or held_files.any(path => line.starts_with("flues: {path}: "))
    })

    [finished]
  }

  // What the next command says has to be true after the power cut too.
  next_ended = perform(next)
  power_loss()
  status = output_of("status")
  for edit model in possible {
    if model.apply(next) == next_ended and model.status() == status { return model }
  }

  // But a refused discard writes nothing, so the cut may lose the unconfirmed hold that it saw.
  if interrupted is :hold(_, _, _) and possible.size == 2 and next is :discard(_) {
    is_refused = next_ended.exit_code == 1 and finished.apply(next) == next_ended
    if is_refused and unchanged.status() == status { return unchanged }
  }

  panic("after {next_ended}, no model has this status: {status}")
}

test "the store matches a model, with a crash or a disk fault inside a command" (
  stock: List<(model.DayOfJanuary, model.Hour)>,
  earlier: Steps,
  interrupted: Step,
  later: Step,
) with scenarios {
  set_time_limit(120s)
  with_store("--max-age 3 --quota 105", () => {
    var expected = Model { max_age: 3, quota: 105 }
    for step in [:add(stock)] + earlier { expect perform(step) == expected.apply(step) }

    expected = check_interruption(expected, interrupted, later)
    check_step(edit expected, :expire_on(1))
  })
}

test "a refusal that comes after a crash is still true after a power cut" with scenarios {
  with_store("--max-age 3 --quota 105", () => {
    var expected = Model { max_age: 3, quota: 105 }
    for step in [Step.add([(1, 0), (2, 0)]), :hold(:ann, 1, 1)] {
      expect perform(step) == expected.apply(step)
    }

    (interrupted, refused) = each(
      (Step.expire_on(6), Step.add([(2, 1)])),
      (Step.expire_on(6), Step.hold(:bob, 2, 2)),
      (Step.release(:ann), Step.release(:ann)),
      (Step.discard(2), Step.add([(2, 1)])),
    )
    _ = check_interruption(expected, interrupted, refused)
  })
}

// Two days are few enough for damage, logging and restoring to meet often.
type BusyDay = Int where 1 <= it <= 2

type Event =
  | log(BusyDay, model.Hour)
  | spoil(day: BusyDay, file: u8, line: u8, is_cut: Bool)
  | back_up
  | restore
  | other(Step)

// Changes a line in one of the day's files, or cuts the file off there.
fn spoil(edit expected: Model, day: BusyDay, file: u8, line: u8, is_cut: Bool) {
  paths = files_of("2027-01-0{day}").sorted_by(path => path.size)
  if paths.is_empty() { return }
  which = Int(file) % paths.size
  positions =
    List.filled_by(expected.files.size, at => at).filter(at => expected.files[at].day == day)
  edit on_disk = expected.files[positions[which]].on_disk
  if on_disk.is_empty() { return }

  at = Int(line) % on_disk.size
  var contents = read_file_bytes(paths[which]) else panic("it was listed")
  if is_cut {
    on_disk.truncate(at)
    contents.truncate(at * jan_1.size)
  } else {
    on_disk[at] = none
    contents[at * jan_1.size] = '3'
  }

  write_file(paths[which], contents)
}

fn check_event(edit expected: Model, event: Event) {
  match event {
    :log(day, hour) => expect perform(:add([(day, hour)])) == expected.apply(:add([(day, hour)]))
    :spoil(day, file, line, is_cut) => spoil(edit expected, day, file, line, is_cut)
    :back_up => {
      back_up()
      expected.backup = expected.files
    }
    :restore => expect perform(:restore) == expected.apply(:restore)
    :other(step) => expect perform(step) == expected.apply(step)
  }

  power_loss()
  expect flues("check") == expected.check()
  expect flues("read 2027-01-01 2027-01-31") == expected.read_january()
  expect output_of("status") == expected.status()
  expect files_of("2027").size == expected.files.size
}

// Both days are damaged and can be restored, and the first has been logged through.
const first_damage: List<Event> = [
  :other(:add([(1, 0), (1, 1), (2, 0)])),
  :back_up,
  :spoil(1, 0, 0, false),
  :spoil(2, 0, 0, true),
  :log(1, 1),
]

test "the store matches a model through damage, backups and restores" (events: List<Event>)
    with scenarios {
  set_time_limit(120s)
  with_store("--max-age 3 --quota 105", () => {
    var expected = Model { max_age: 3, quota: 105 }
    for event in first_damage + events + [:restore] { check_event(edit expected, event) }
  })
}

test "other commands work on whatever a broken-off restore has left" with scenarios {
  set_time_limit(120s)
  with_store("--max-age 4 --quota 105", () => {
    var expected = Model { max_age: 4, quota: 105 }
    for event in first_damage { check_event(edit expected, event) }

    // Each day is restored or not by itself, so this leaves just one with a good copy.
    remove_file("b/2027-01-02.day")
    expected.backup.retain(file => file.day == 1)

    next = each(Step.add([(1, 2), (1, 0), (2, 1)]), Step.expire_on(6))
    expected = check_interruption(expected, :restore, next)
    check_event(edit expected, :restore)
  })
}

test "a discard after a command that broke off matches the model" with scenarios {
  set_time_limit(120s)
  with_store("--max-age 4 --quota 1M", () => {
    var expected = Model { max_age: 4, quota: 1_048_576 }
    for event in first_damage { check_event(edit expected, event) }

    interrupted = each(Step.discard(1), Step.expire_on(6), Step.hold(:ann, 1, 1))
    expected = check_interruption(expected, interrupted, :discard(1))
    check_event(edit expected, :restore)
  })
}
