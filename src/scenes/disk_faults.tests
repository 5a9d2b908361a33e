// No race, crash or failing disk makes the watcher lose or repeat a change (NOTES.md, rule 5).
import io
import tasks
import server/scenarios { main_host, read_file, run_command, start_command, wait }
import ../main { at_the_office }
import ./helpers/crew { Crew }
import ./helpers/office {
  DiskFault, at_each_file_operation, each_folder, move_all_out, move_out, outbox_files,
  post_everything, save, save_after, save_in_place, set_aside, start_with_crew_told,
}
import ./helpers/rows { Edit, bob_later, flight, rows_of }

// Expects the collected notices, in order, to have left the crew knowing just these rows.
fn expect_collected(rows: [Text]) {
  var workers = Crew {}
  for file in main_host()
      .run_function(() => io.list_names("crew/collected") catch e { panic("{e}") }) {
    _ = workers.read(read_file("crew/collected/{file}") else panic("it's gone"))
  }

  expect rows_of(workers.days).sorted() == rows
}

test "whatever fails while notices are replaced and collected, each change is told once"
    with scenarios {
  set_time_limit(120s)
  at_the_office(() => {
    watch = "watch crew --quiet 0s"
    save(["ann,OUT,2027-01-20,", "bob,OUT,2027-01-20,"])
    process = start_command(watch)
    wait(1s)

    simulate(() => {
      _ = tasks.all(
        () => run_command("collect crew"),
        () => save(["ann,OUT,2027-01-21,", "bob,OUT,2027-01-20,"]),
      )
      wait(1s)
    })

    if process.exit_code() is not none { _ = start_command(watch) }
    save(["ann,OUT,2027-01-22,"])
    wait(10s)
    expect run_command("collect crew").exit_code == 0
    wait(10s)
    expect outbox_files().is_empty()
    expect_collected(["ann,OUT,2027-01-22,"])
  })
}

test "a collection at any point of a withdrawal is either too late or remembered" with scenarios {
  at_the_office(() => {
    today = "ann,MEDICAL,2027-01-09,"  // She's told of this once, and it must not be forgotten.
    save([today])
    _ = start_command("watch crew --quiet 0s")
    wait(1s)
    _ = move_all_out()
    save([today, "ann,OUT,2027-01-20,"])
    wait(1s)
    _ = at_each_file_operation(
      () => {
        save([today, "ann,OUT,2027-01-21,"])
        wait(1s)
      },
      () => move_all_out(),
    )

    wait(1s)
    _ = move_all_out()
    expect_collected([today, "ann,OUT,2027-01-21,"])
  })
}

test "the watcher outlasts a full disk" with scenarios {
  at_the_office(() => {
    process = start_with_crew_told([flight("Ann", "1A")])
    save([flight("Ann", "2A")])
    main_host().edit_disk(disk => { disk.free_bytes = 0 })
    wait(2m)
    expect process.stderr().contains("the outbox can't be updated") and outbox_files().is_empty()
    main_host().edit_disk(disk => { disk.free_bytes = 1_000_000 })
    wait(6s)  // The change has done its waiting, so the next round posts it.
    expect move_all_out().contains("seat: 2A (was 1A)")
  })
}

test "an undone change is withdrawn even while the disk is full" with scenarios {
  at_the_office(() => {
    _ = start_with_crew_told([flight("Ann", "1A")])
    save([bob_later])
    wait(181s)
    main_host().edit_disk(disk => { disk.free_bytes = 0 })
    expect move_out("00000003-bob.txt") is not none  // The ledger can't record this.
    wait(10s)
    expect outbox_files() == ["00000002-ann.txt"]

    save_in_place([flight("Ann", "1A"), bob_later])
    wait(6s)
    expect outbox_files().is_empty()
  })
}

test "while the ledger can't be saved, a notice stays in the outbox just if it's true"
    with scenarios {
  set_time_limit(120s)
  at_the_office(() => {
    save_after(:undo, :delete)
    post_everything()
    _ = move_all_out()
    save(Edit.keep.rows("Ann", "OUT", 20) + [bob_later])
    _ = start_command("watch crew --quiet 0s")
    wait(1s)

    fault = each(DiskFault.all)
    fault.set(true)
    if each(false, true) { expect move_out("00000003-bob.txt") is not none }
    wait(10s)
    out = each(Edit.all)
    save_in_place(out.rows("Ann", "OUT", 20) + [bob_later])
    wait(6s)
    expect outbox_files().has("00000002-ann.txt") == (out == :keep)

    // What was taken back doesn't count as told.
    fault.set(false)
    wait(6s)
    notices = move_all_out()
    expect notices.contains("To: Ann") == (out != :undo) and not notices.contains("was 5D")
  })
}

test "whichever folder goes, an undone notice is withdrawn or status.txt says why not"
    with scenarios {
  at_the_office(() => {
    save([flight("Ann", "1A")])
    process = start_command("watch crew --quiet 0s")
    wait(1s)
    set_aside(each_folder())
    save([])
    wait(6s)
    expect process.stderr().contains("withdrew")
      != (read_file("crew/status.txt")?.contains("NOTICES HAVE STOPPED") == true)
  })
}
