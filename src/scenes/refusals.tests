// A fault in the roster withdraws notices, and loses no change (NOTES.md, rule 8).
import server/scenarios { HostProcess, main_host, wait, write_file }
import ../main { at_the_office }
import ./helpers/office {
  DiskFault, Pace, at_each_file_operation, move_all_out, outbox_files, post_everything, save,
  save_and_wait, save_in_place, save_seats, start_watcher, start_with_crew_told, status_page,
  waiting_text,
}
import ./helpers/printed { seat_notice }
import ./helpers/rows { flight, roster_of, trip_home, two_flights }

test "a refused roster empties the outbox, and what's still true goes back when it's mended"
    with scenarios {
  at_the_office(() => {
    _ = start_with_crew_told(two_flights, Pace { quiet: 1h, near_wait: 20s })
    save_seats("4C", "5D")
    wait(20s)
    expect outbox_files().size == 2
    write_file(
      "crew/roster.csv",
      roster_of([flight("Ann", "1A"), flight("Bob", "5D")]).replace("TRIPS,2", "TRIPS,3"),
    )
    wait(6s)
    expect outbox_files().is_empty() and status_page().starts_with("NOTICES HAVE STOPPED")

    save_seats("1A", "5D")
    expect move_all_out() + "\n" == seat_notice("Bob", 5, 2, "5D (was 2B)")
  })
}

// The ways in which a roster can stop saying what Bob's plans are.
type Doubt = wrong_count | empty_file | no_file | faulty_row

// This needs no free space. It allows the fault its five seconds, and a poll.
fn Doubt.cast(self, rows: [Text]) {
  whole = roster_of(rows)
  main_host().edit_disk(disk => match self {
    :wrong_count => disk.files["crew/roster.csv"] = copy whole.replace("TRIPS,", "TRIPS,1").bytes
    :empty_file => disk.files["crew/roster.csv"] = []
    :no_file => _ = disk.files.swap_remove("crew/roster.csv")
    :faulty_row => disk.files["crew/roster.csv"] = copy whole.replace("Bob,HOME", "Bob,").bytes
  })

  wait(11s)
}

// Bob has been told of seat 2B on both his trips, and then a notice is posted that moves him to 5D.
const bob_moved: List<Text> = [flight("Bob", "5D"), trip_home("Bob", "5D")]

fn start_with_bob_moved() -> HostProcess {
  save([flight("Bob", "2B"), trip_home("Bob", "2B")])
  post_everything()
  _ = move_all_out()
  save_and_wait(bob_moved)
  post_everything()
  start_watcher()
}

test "after any doubt, just the withdrawn changes that are still true go back at once"
    with scenarios {
  set_time_limit(120s)
  at_the_office(() => {
    _ = start_with_bob_moved()
    each(Doubt.all).cast(bob_moved)
    expect outbox_files().is_empty()

    // The mend has a new distant trip too, so it counts as shuffling.
    (out, home) = (each("5D", "2B", "6E"), each("5D", "2B", "6E"))
    save([flight("Bob", out), trip_home("Bob", home), "Bob,COURSE,2027-01-28,"])
    wait(6s)
    expect waiting_text().contains("OUT") == (out == "5D")
    expect waiting_text().contains("HOME") == (home == "5D")
    expect not waiting_text().contains("COURSE")

    wait(3m)
    notice = move_all_out()
    expect notice.contains("OUT") == (out != "2B") and notice.contains("HOME") == (home != "2B")
    expect notice.contains("COURSE") and notice.contains("follows notice 1")
  })
}

test "a withdrawn change outlasts a second doubt and a failing disk" with scenarios {
  set_time_limit(120s)
  at_the_office(() => {
    _ = start_with_bob_moved()
    fault = each(DiskFault.all)
    fault.set(true)
    for _ in 0..2 {
      each(Doubt.all).cast(bob_moved)
      expect outbox_files().is_empty()
    }

    save_in_place(bob_moved)
    wait(6s)
    fault.set(false)
    wait(6s)
    expect move_all_out().count("seat: 5D (was 2B)") == 2
  })
}

test "a withdrawn change waits as usual after a restart, or once it's been undone" with scenarios {
  at_the_office(() => {
    process = start_with_bob_moved()
    each(Doubt.all).cast(bob_moved)
    if each(false, true) {
      process.signal(:kill)
      _ = start_watcher()
    } else {
      save([flight("Bob", "2B"), trip_home("Bob", "2B")])
      wait(6s)
    }

    save_and_wait(bob_moved)
    wait(55s)
    expect outbox_files().is_empty()
    wait(3m)
    expect move_all_out().count("seat: 5D (was 2B)") == 2
  })
}

test "a notice that a sender takes at any point of a refusal is told just once" with scenarios {
  set_time_limit(120s)
  at_the_office(() => {
    _ = start_with_bob_moved()
    write_file("crew/roster.csv", "")
    wait(4.9s)
    (_, moved) = at_each_file_operation(() => wait(1s), () => move_all_out())
    wait(1s)
    expect outbox_files().is_empty()
    save_and_wait(bob_moved)
    expect "{moved else ""}{move_all_out()}".count("To: Bob") == 1
  })
}
