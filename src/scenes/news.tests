// A notice tells just what differs from the last one that was collected (NOTES.md, rules 1 and 2).
import server/scenarios { CommandResult, main_host, move_clock, run_command, wait, write_file }
import ../main { at_the_office }
import ./helpers/crew { Crew }
import ./helpers/office {
  at_once, move_all_out, outbox_files, save, save_and_wait, start_watcher, start_with_crew_told,
}
import ./helpers/printed { out_is_off }
import ./helpers/rows { ann_berg, ann_out, bob_out, bob_shaw, flight, roster_of, trip_home }

test "a change that's undone before it's collected sends nothing" with scenarios {
  at_the_office(() => {
    _ = start_with_crew_told([flight("Ann", "1A")])
    save([])
    wait(1m)
    expect outbox_files() == ["00000002-ann.txt"]
    save([flight("Ann", "1A")])
    expect outbox_files().is_empty()
    wait(5m)
    expect outbox_files().is_empty()
  })
}

test "a notice is about the last one that was collected, not the last one written" with scenarios {
  at_the_office(() => {
    _ = start_with_crew_told([flight("Ann", "1A")])
    save([flight("Ann", "2A")])
    wait(1m)
    save([flight("Ann", "3A")])
    expect outbox_files() == ["00000003-ann.txt"]
    expect move_all_out().contains("seat: 3A (was 1A)")
    save([flight("Ann", "1A")])
    wait(1m)
    expect move_all_out().contains("seat: 1A (was 3A)")
  })
}

// The times at which the watcher may find that a notice has been collected.
type Discovery = at_once | after_restart | after_failure

// A collection is when the watcher forgets old trips.
test "today's trip isn't announced again when another notice is collected" with scenarios {
  at_the_office(() => {
    today = "Ann,OUT,2027-01-09,1A"
    process = start_with_crew_told([today])
    save([today, trip_home("Ann", "1A")])
    wait(181s)

    discovery = each(Discovery.all)
    if discovery == :after_restart { process.signal(:kill) }
    if discovery == :after_failure {
      main_host().edit_disk(disk => { disk.free_bytes = 0 })
    }

    expect move_all_out().contains("New: HOME")
    wait(10s)
    main_host().edit_disk(disk => { disk.free_bytes = 1_000_000 })
    if discovery == :after_restart { _ = start_watcher() }
    wait(200s)
    expect outbox_files().is_empty()
  })
}

test "yesterday's trip that's put off to today is a change, whatever was collected since"
    with scenarios {
  at_the_office(() => {
    yesterday = "Ann,OUT,2027-01-09,1A"
    _ = start_with_crew_told([yesterday])
    move_clock(24h)
    save([yesterday, trip_home("Ann", "1A")])
    wait(181s)
    expect move_all_out().contains("New: HOME")

    save([flight("Ann", "2A"), trip_home("Ann", "1A")])
    wait(61s)
    expect move_all_out().ends_with(
      "Changed: OUT\n  date: Sun 10 Jan 2027 (was Sat 9 Jan 2027)\n  seat: 2A (was 1A)\n"
    )
  })
}

test "a seat that holds the word blank is told apart from one that's cleared" with scenarios {
  at_the_office(() => {
    _ = start_with_crew_told([ann_out, bob_out], at_once)
    for (seat, line) in [
      ("blank", "blank (was 1A)"),
      ("", `blank (was "blank")`),
      ("blank", `"blank" (was blank)`),
    ] {
      save_and_wait([flight(ann_berg, seat), bob_out])
      expect run_command("collect crew").stdout.ends_with("\n  seat: {line}\n\n")
      wait(1s)
    }
  })
}

const third_for_ann = "To: Ann Berg (417)\nNotice 3, which follows notice 1\nSend to: +47 111\n\n"

test "renaming a column changes just the trips that have a value in it" with scenarios {
  at_the_office(() => {
    rows = [copy ann_out, flight(bob_shaw, "")]
    _ = start_with_crew_told(rows, at_once)
    write_file("crew/roster.csv", roster_of(rows).replace("seat", "Berth"))
    wait(1s)
    details = "  date: Sun 10 Jan 2027\n  berth: 1A (was blank)\n  seat: blank (was 1A)\n"
    expect run_command("collect crew")
      == CommandResult { stdout: "{third_for_ann}Changed: OUT\n{details}\n" }
  })
}

test "renaming a trip announces a new one and cancels the old" with scenarios {
  at_the_office(() => {
    _ = start_with_crew_told([ann_out, bob_out], at_once)
    save_and_wait([ann_out.replace("OUT", "Crew change"), bob_out])
    renamed = "New: CREW CHANGE\n  date: Sun 10 Jan 2027\n  seat: 1A\n"
    expect run_command("collect crew")
      == CommandResult { stdout: "{third_for_ann}{renamed}{out_is_off}\n" }
  })
}
