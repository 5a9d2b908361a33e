// A half-saved roster, or half of a sort, cancels nothing (NOTES.md, rule 3).
import io
import server/scenarios { main_host, read_file, run_command, wait, write_file }
import ../main { at_the_office }
import ./helpers/office {
  at_once, expect_no_news_from, move_all_out, near_at_once, outbox_files, post_and_stop,
  post_everything, save, save_and_wait, save_in_place, set_aside, start_watcher,
  start_with_crew_told, status_page,
}
import ./helpers/printed { all_told }
import ./helpers/rows { ann_out, bob_later, bob_out, flight, roster_of, two_flights }

test "a roster that stays half saved cancels nothing, and is reported once" with scenarios {
  at_the_office(() => {
    process = start_with_crew_told([flight("Ann", "1A"), bob_later])
    write_file("crew/roster.csv", "worker,trip,date,seat\nTRIPS,2\n{bob_later}\n")
    wait(5m)
    expect outbox_files().is_empty()
    expect process.stderr().count("roster.csv is refused: its TRIPS row says 2, but it has 1") == 1

    save([bob_later])
    wait(1m)
    expect move_all_out().contains("Cancelled: OUT")
      and process.stderr().contains("going out again")
  })
}

test "a roster that's cut off inside its count cancels nothing" with scenarios {
  at_the_office(() => {
    rows = List.filled_by(12, n => "Worker {n},OUT,2027-01-10,1A")
    _ = start_with_crew_told(rows)
    write_file("crew/roster.csv", "worker,trip,date,seat\n{rows[0]}\nTRIPS,1")
    wait(5m)
    expect outbox_files().is_empty()
    expect read_file("crew/status.txt")?.contains("so it may be cut short") == true
  })
}

test "half of a sort of numbered workers cancels nothing, whenever the watcher is stopped"
    with scenarios {
  at_the_office(() => {
    process = start_with_crew_told([ann_out, bob_out], near_at_once)
    if each(false, true) { process.signal(:kill) }
    save_and_wait([bob_out, bob_out])
    wait(6s)
    process.signal(:kill)
    _ = start_watcher(near_at_once)
    wait(6s)
    expect outbox_files().is_empty() and status_page().contains("roster.csv is refused")
    save_and_wait([bob_out, ann_out])
    expect outbox_files().is_empty() and status_page() == all_told
  })
}

// What may happen between a watcher's last accepted roster and its restart on half of a sort.
type Outage = after_the_sort | before_the_sort | with_an_edit | with_an_upgrade

test "half of a sort is refused after a restart too, until it's finished" with scenarios {
  at_the_office(() => {
    process = start_with_crew_told(two_flights, near_at_once)
    outage = each(Outage.all)
    if outage != :after_the_sort { process.signal(:kill) }
    if outage == :with_an_upgrade { set_aside("crew/state/crew.json") }
    bob = "Bob,OUT,2027-01-10,{if outage == :with_an_edit { "12B" } else { "2B" }}"
    if outage == :with_an_edit { save([flight("Ann", "1A"), bob]) }
    save_in_place([bob, bob])
    wait(11s)
    if outage == :after_the_sort {
      expect status_page().contains("so it may be half saved")
      process.signal(:kill)
    }

    for _ in 0..2 {
      restarted = start_watcher(near_at_once)
      wait(11s)
      expect outbox_files().is_empty() and status_page().contains("so it may be half saved")
      restarted.signal(:kill)
    }

    _ = start_watcher(near_at_once)
    wait(11s)
    save_in_place([bob, flight("Ann", "1A")])
    wait(6s)
    expect outbox_files() == if outage == :with_an_edit { ["00000003-bob.txt"] } else { [] }
    expect not status_page().contains("STOPPED")
  })
}

// Writes Bob's row over Ann's, in place.
fn save_half_sort(bob: Str) {
  start = roster_of([bob]).cut_text("TRIPS").0
  main_host().run_function(() => {
    io.open_to_write("crew/roster.csv").write_at(0, start) catch e { panic("{e}") }
  })
}

fn expect_refused_until_sorted() {
  wait(7s)
  expect outbox_files().is_empty() and status_page().starts_with("NOTICES HAVE STOPPED")
  expect status_page().contains("gives Bob Shaw a second trip named OUT")
  expect_no_news_from([bob_out, ann_out])
}

test "half of a sort is refused after the roster was replaced by a copy" with scenarios {
  at_the_office(() => {
    _ = start_with_crew_told([ann_out, bob_out], at_once)
    main_host().run_function(() => {
      io.save("crew/roster.csv", roster_of([ann_out, bob_out])) catch e { panic("{e}") }
    })

    wait(1s)
    save_half_sort(bob_out)
    expect_refused_until_sorted()
  })
}

test "half of a sort is refused though the row that it repeats has a bad date" with scenarios {
  at_the_office(() => {
    process = start_with_crew_told([ann_out, bob_out], at_once)
    bob = bob_out.replace("2027-01-10", "10/01/2027")
    save_and_wait([ann_out, bob])
    is_stopped = each(false, true)
    if is_stopped { process.signal(:kill) }
    save_half_sort(bob)
    if is_stopped { _ = start_watcher(at_once) }
    expect_refused_until_sorted()
  })
}

test "collect refuses half of a sort while the watcher is down" with scenarios {
  at_the_office(() => {
    post_and_stop()
    save_in_place([bob_later, bob_later])
    result = run_command("collect crew")
    expect result.exit_code == 1 and result.stderr.contains("so it may be half saved")
  })
}

test "a repeated trip that was accepted beside a cancellation still is after a restart"
    with scenarios {
  at_the_office(() => {
    process = start_with_crew_told(two_flights, near_at_once)
    bob = flight("Bob", "2B")
    save_and_wait([copy bob, copy bob, copy bob])
    process.signal(:kill)
    post_everything()
    expect status_page().starts_with("Waiting in the outbox:\n  Ann: OUT\nHeld by a faulty row:")
    expect run_command("collect crew").stdout.contains("Cancelled: OUT")
  })
}
