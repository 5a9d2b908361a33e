// Which notices collect takes, and which it leaves (NOTES.md, rules 2 and 5).
import tasks
import server/scenarios { CommandResult, move_clock, read_file, run_command, wait, write_file }
import ../main { at_the_office, in_time_zone }
import ./helpers/office {
  at_each_file_operation, move_all_out, outbox_files, post_and_stop, post_everything, save,
  save_after, save_in_place, start_with_crew_told,
}
import ./helpers/printed { first_for_ann, first_for_bob }
import ./helpers/rows { Edit, bob_later, flight, roster_of, trip_home }

test "collect prints each notice once, and keeps its file" with scenarios {
  at_the_office(() => {
    post_and_stop()
    expect run_command("collect crew")
      == CommandResult { stdout: "{first_for_ann}\n{first_for_bob}\n" }
    expect run_command("collect crew") == CommandResult {}
    expect read_file("crew/collected/00000001-ann.txt") == first_for_ann
  })
}

test "collect prints the oldest notice first" with scenarios {
  at_the_office(() => {
    _ = start_with_crew_told([flight("Ann", "1A"), bob_later])
    save([flight("Ann", "1A")])
    wait(181s)
    save([])
    wait(61s)
    printed = run_command("collect crew").stdout
    expect printed.lines().filter(line => line.starts_with("To: ")).join(", ") == "To: Bob, To: Ann"
  })
}

test "collect leaves a change that was undone while no watcher ran" with scenarios {
  at_the_office(() => {
    post_and_stop()
    save([bob_later])
    expect run_command("collect crew") == CommandResult { stdout: "{first_for_bob}\n" }
  })
}

test "collect takes a notice only if every change in it is still true" with scenarios {
  at_the_office(() => {
    save_after(:undo, :undo)
    post_everything()
    _ = move_all_out()
    save_after(:keep, :keep)
    post_everything()
    notice = read_file("crew/outbox/00000002-ann.txt") else panic("it wasn't posted")

    (out, home) = (each(Edit.all), each(Edit.all))
    save_after(out, home)
    is_true = out == :keep and home == :keep
    expect run_command("collect crew")
      == CommandResult { stdout: if is_true { "{notice}\n" } else { "" } }
    expect outbox_files().is_empty() == is_true
  })
}

test "collect takes a cancellation only while the trip is still gone" with scenarios {
  at_the_office(() => {
    save_after(:undo, :delete)
    post_everything()
    _ = move_all_out()
    save([])
    post_everything()

    out = each(Edit.all)
    save_after(out, :delete)
    expect run_command("collect crew").stdout.contains("Cancelled: OUT") == (out == :delete)
  })
}

test "collect takes a true notice, though the worker has more news on the way" with scenarios {
  at_the_office(() => {
    post_and_stop()
    save([flight("Ann", "1A"), trip_home("Ann", "1A")])
    expect run_command("collect crew") == CommandResult { stdout: "{first_for_ann}\n" }
  })
}

test "collect takes a notice about today's trip until local midnight" with scenarios {
  // At the start, it's 09:00 on 9 January in UTC.
  (zone, date, hours_left) =
    each(("UTC0", "2027-01-09", 15), ("JST-9", "2027-01-09", 6), ("HST10", "2027-01-08", 1))
  in_time_zone(zone, () => {
    save(["Ann,OUT,{date},1A"])
    post_everything()
    is_over = each(false, true)
    move_clock(1h * hours_left + if is_over { 1m } else { -1m })
    expect run_command("collect crew").stdout.contains("New: OUT") == not is_over
    expect outbox_files().is_empty() == not is_over
  })
}

// Runs collect on Ann's and Bob's notices, and holds it up just before a file operation, while the
// coordinator saves. Expects Bob's notice to be left if Ann's had yet to be taken by then.
fn expect_bob_left_after(coordinator: concurrent fn()) {
  post_and_stop()
  (result, waiting) = at_each_file_operation(
    () => run_command("collect crew"),
    () => {
      coordinator()
      outbox_files().size
    },
  )

  if waiting == 2 {
    expect result == CommandResult { stdout: "{first_for_ann}\n" }
  }
}

test "collect notices an undo that's saved while it runs" with scenarios {
  without_bob = roster_of([flight("Ann", "1A")])
  at_the_office(() => expect_bob_left_after(() => write_file("crew/roster.csv", without_bob)))
}

test "collect notices an edit that keeps the roster's size and time" with scenarios {
  at_the_office(() => {
    expect_bob_left_after(() => {
      save_in_place([flight("Ann", "1A"), bob_later.replace("2B", "3C")])
      wait(1s)
    })
  })
}

test "collect takes nothing while the roster is refused" with scenarios {
  at_the_office(() => {
    post_and_stop()
    write_file("crew/roster.csv", "worker,trip,date,seat\nTRIPS,2\n")
    expect run_command("collect crew") == CommandResult {
      exit_code: 1,
      stderr: "tell-the-crew: roster.csv is refused: its TRIPS row says 2, but it has 0\n",
    }

    expect outbox_files().size == 2
  })
}

test "collect leaves a notice that a sender moved, though a power cut left it in the outbox too"
    with scenarios {
  at_the_office(() => {
    post_and_stop()
    write_file("crew/collected/00000001-ann.txt", first_for_ann)
    expect run_command("collect crew") == CommandResult { stdout: "{first_for_bob}\n" }
  })
}

test "two collectors at once never print the same notice" with scenarios {
  at_the_office(() => {
    post_and_stop()
    outputs = simulate(only: [], () => tasks.map_index(2, _ => run_command("collect crew")))
    printed = outputs.map(output => copy output.stdout).join("")
    expect outputs.all(output => output.exit_code == 0)
    expect printed.count(first_for_ann) == 1 and printed.count(first_for_bob) == 1
  })
}
