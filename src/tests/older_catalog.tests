// A catalog that's put back from before the last change, and the stamp that shows it.
import server/scenarios { main_host, power_loss, remove_file, write_file }
import ../model { Model, Step, complaint }
import ./helpers {
  Steps, all_files, check_out_of_date, check_step, current_catalog, every_command_but_init, flues,
  jan_1, jan_2, out_of_date, output_of, perform, roomy, with_store,
}

test "last night's catalog doesn't cost the days that were held since" with scenarios {
  with_store(roomy, () => {
    _ = output_of("add 2020-03-01T08:00:00Z north 182.5")
    last_night = current_catalog()
    _ = output_of("add 2020-03-02T08:00:00Z north 184")
    _ = output_of("hold audit-17 2020-03-01 2020-03-02")
    newest = current_catalog()

    write_file("s/catalog", last_night)
    expect flues("expire") == complaint(3, out_of_date)

    write_file("s/catalog", newest)
    expect output_of("expire") == "size 72 bytes\n"
    expect output_of("read")
      == "2020-03-01T08:00:00.000Z north 182.5\n2020-03-02T08:00:00.000Z north 184\n"
  })
}

test "a copy of the catalog is refused just if the store has changed since" (
  stock: List<(model.DayOfJanuary, model.Hour)>,
  steps: Steps,
  last_step: Step,
) with scenarios {
  with_store("--max-age 3 --quota 105", () => {
    var expected = Model { max_age: 3, quota: 105 }
    var older = List<List<u8>>()
    var since_last_change: List<List<u8>> = [current_catalog()]
    for step in [:add(stock)] + steps {
      status = expected.status()
      expect perform(step) == expected.apply(step)
      power_loss()
      if expected.status() != status { older.append(replace(edit since_last_change, [])) }
      since_last_change.push(current_catalog())
    }

    for catalog in older { check_out_of_date(catalog) }
    for catalog in since_last_change {
      write_file("s/catalog", catalog)
      expect output_of("status") == expected.status()
    }

    check_step(edit expected, last_step)
  })
}

test "a catalog is out of date even if the changes since have canceled out" with scenarios {
  with_store(roomy, () => {
    older = current_catalog()
    _ = output_of("hold ann 2027-01-01")
    _ = output_of("release ann")
    check_out_of_date(older)
  })
}

// Replaces the whole store, as a restore to an empty folder does.
fn replace_store(backup: Map<Text, List<u8>>) {
  for path, _ in all_files() { remove_file(path) }
  for path, contents in backup { write_file(path, contents) }
}

test "a whole backup works, and then no catalog from the history that it replaced does"
    with scenarios {
  with_store(roomy, () => {
    _ = output_of("add", jan_1)
    backup = all_files()

    // The store that's lost may have got further than the restored one has.
    for number in 0..each(1..=3) { _ = output_of("hold ann{number} 2027-01-01") }
    abandoned = current_catalog()

    replace_store(backup)
    _ = output_of("add", jan_2)
    check_out_of_date(abandoned)
    expect output_of("read") == "{jan_1}{jan_2}"
  })
}

test "a damaged stamp stops every command, until it's deleted" with scenarios {
  with_store(roomy, () => {
    older = current_catalog()
    _ = output_of("add", jan_1)
    write_file("s/stamp", each("", "junk", "00ff\n"))
    for command in every_command_but_init {
      expect flues(command) == complaint(3, "the store's stamp is damaged")
    }

    remove_file("s/stamp")
    expect output_of("expire") == "size 35 bytes\n"
    check_out_of_date(older)
  })
}

// A sync that fails leaves a rename that isn't durable, just as a kill before the sync does.
test "a power cut in the command after one that broke off doesn't lock the store" with scenarios {
  with_store(roomy, () => {
    older = current_catalog()
    _ = output_of("add", jan_1)
    (failing_change, last_change, seed) = (each(0..14), each(0..14), each(0..12))
    main_host().edit_disk((edit disk) => disk.failing_changes = [failing_change])
    _ = flues("hold ann 2027-01-01")

    main_host().edit_disk((edit disk) => {
      disk.failing_changes = []
      disk.power_loss_after = last_change
    })

    _ = flues("hold bob 2027-01-01")
    main_host().edit_disk((edit disk) => disk.restart(seed))

    expect output_of("read") == jan_1
    write_file("s/catalog", older)
    expect flues("read") == complaint(3, out_of_date)
  })
}
