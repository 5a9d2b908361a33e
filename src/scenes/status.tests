// What status.txt says.
import server/scenarios { read_file, wait }
import ../main { at_the_office }
import ./helpers/office {
  Pace, fail_to_print, keep_saving, near_at_once, outbox_files, save, save_and_wait, save_seats,
  start_with_crew_told, status_page, waiting_text,
}
import ./helpers/printed { all_told, ann_unsent, seat_4c }
import ./helpers/rows {
  ann_out, bob_later, bob_out, bob_shaw, flight, roster_of, trip_home, two_flights,
}

test "status.txt says who is waiting, or why nothing is going out" with scenarios {
  at_the_office(() => {
    _ = start_with_crew_told([bob_later])
    expect read_file("crew/status.txt")
      == "Checked on 2027-01-09 at 09:03.\nEverybody has been told.\n"

    save([flight("Ann", "1A"), trip_home("Ann", "1A")])
    wait(61s)
    expect read_file("crew/status.txt") == """
      Checked on 2027-01-09 at 09:04.
      Waiting in the outbox:
        Ann: OUT
      Held back for now:
        Ann: HOME
        Bob: OUT

      """

    save([",OUT,2027-01-10,1A"])
    wait(6s)
    expect read_file("crew/status.txt") == """
      Checked on 2027-01-09 at 09:04.
      NOTICES HAVE STOPPED, because roster.csv is refused: row 2 has no worker

      """
  })
}

const still_saving = "Waiting for the roster to finish saving.\n"

fn roster_with_seat(ann: Int) -> Text { roster_of([flight("Ann", "{ann}C"), flight("Bob", "2B")]) }

test "status.txt says when saves that keep coming hold up the notices" with scenarios {
  at_the_office(() => {
    _ = start_with_crew_told(two_flights, near_at_once)
    keep_saving(List.filled_by(8, n => roster_with_seat(n + 2)), 2s, time => {
      if time >= 12s { expect status_page() == still_saving }
    })

    wait(4s)
    expect outbox_files().size == 1 and waiting_text().contains("seat: 9C (was 1A)")
    expect status_page() == "Waiting in the outbox:\n  Ann: OUT\n"
  })
}

// What status.txt may be showing when the saves begin.
type Scene = nothing_to_tell | notice_waiting | notice_unsent | refused | worker_held

fn Scene.set(self) {
  match self {
    :nothing_to_tell => {}
    :notice_waiting => save_seats("4C", "2B")
    :notice_unsent => {
      save_seats("4C", "2B")
      fail_to_print()
    }
    :refused => save([",OUT,2027-01-10,1A"])
    :worker_held => save_seats("1A", "2B", ["Bob,,,"])
  }

  wait(6s)
}

test "whatever it said before, status.txt speaks of saving just after ten seconds with no verdict"
    with scenarios {
  set_time_limit(120s)
  at_the_office(() => {
    process = start_with_crew_told(two_flights, near_at_once)
    scene = each(Scene.all)
    scene.set()
    log = process.stderr()

    // The padding covers the old file. A pause of six seconds lets each save settle.
    (pause, count) = (each(1s, 4s, 6s), each("TRIPS,2", "TRIPS,3"))
    saves = List.filled_by(15, n => roster_with_seat(n).replace("TRIPS,2", count) + "\n".repeat(20))
    keep_saving(saves, pause, time => {
      if pause == 6s or time < 10s { expect not status_page().contains(still_saving) }
      if pause < 6s and time >= 11s {
        expect status_page() == still_saving + if scene == :notice_unsent { ann_unsent } else { "" }
        expect process.stderr() == log  // It mustn't say that notices are going out again.
      }
    })

    wait(6s)
    expect not status_page().contains(still_saving)
  })
}

test "a cleared address holds nothing up, and is listed" with scenarios {
  at_the_office(() => {
    _ = start_with_crew_told([ann_out, bob_out], Pace { quiet: 20s, near_wait: 0s })
    home = "{bob_shaw},HOME,2027-01-22,"
    save_and_wait([ann_out, bob_out, home])
    wait(9s)
    save_and_wait([
      ann_out.replace("Ann", "Anne"),
      bob_out.replace("+47 222", ""),
      home.replace("+47 222", ""),
    ])
    wait(8.9s)
    expect outbox_files().is_empty()
    wait(300ms)
    expect waiting_text()
      == "To: Bob Shaw (522)\nNotice 3, which follows notice 2\n\nNew: HOME\n  date: Fri 22 Jan 2027\n"
    missing = "No address:\n  Bob Shaw (522)\n"
    expect status_page() == "Waiting in the outbox:\n  Bob Shaw (522): HOME\n{missing}"
    fail_to_print()
    expect status_page()
      == "Collected, but perhaps not sent:\n  Bob Shaw (522): notice 3\n{missing}"
  })
}

test "a missing address is listed just while there's a coming trip, and a column for it"
    with scenarios {
  at_the_office(() => {
    _ = start_with_crew_told([ann_out, bob_out], near_at_once)
    save_and_wait([
      bob_out.replace("+47 222", ""),
      ann_out.replace("+47 111", ""),
      "Cy,,,OUT,2027-01-08,",
    ])
    expect status_page() == "{all_told}No address:\n  Ann Berg (417)\n  Bob Shaw (522)\n"
    save_and_wait([bob_out, "Bob Shaw,,+47 999,HOME,2027-01-22,"])
    expect not status_page().contains("No address")

    // With both columns deleted, she still has her number.
    save_and_wait(["Ann Berg,OUT,2027-01-10,4C", "Bob Shaw,OUT,2027-01-10,2B"])
    expect status_page() == "Waiting in the outbox:\n  Ann Berg (417): OUT\n"
    expect waiting_text() == "To: Ann Berg (417)\nNotice 4, which follows notice 1\n{seat_4c}"
  })
}
