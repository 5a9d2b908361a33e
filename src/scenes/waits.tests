// When a change goes out, and which saves put it off (NOTES.md, rule 4).
import server/scenarios { move_clock, start_command, wait, write_file }
import ../main { at_the_office, in_time_zone }
import ./helpers/office {
  Pace, move_all_out, outbox_files, post_everything, save, save_and_wait, save_seats,
  start_with_crew_told,
}
import ./helpers/rows {
  BadRow, ann_berg, ann_out, bob_later, each_correction, flight, roster_of, trip_home, two_flights,
}

test "only the worker whose plans changed is told, and only when the shuffling ends"
    with scenarios {
  at_the_office(() => {
    _ = start_with_crew_told([trip_home("Ann", "1A"), bob_later])
    for day in 21..=25 {
      save([trip_home("Ann", "1A"), "Bob,OUT,2027-01-{day},2B"])
      wait(179s)
      expect outbox_files().is_empty()
    }

    save(["Bob,OUT,2027-01-25,2B", trip_home("Ann", "1A")])  // A sort doesn't count as shuffling.
    wait(1s)
    expect move_all_out() == """
      To: Bob
      Notice 3, which follows notice 2

      Changed: OUT
        date: Mon 25 Jan 2027 (was Wed 20 Jan 2027)
        seat: 2B

      """
    wait(5m)
    expect outbox_files().is_empty()
  })
}

test "tomorrow's change goes out in a minute, while the shuffling goes on" with scenarios {
  at_the_office(() => {
    _ = start_with_crew_told([flight("Ann", "1A"), trip_home("Ann", "1A")])
    for seat in 2..=7 {
      expect outbox_files().is_empty()
      save([flight("Ann", "{seat}A"), "Ann,HOME,2027-01-17,{seat}A"])
      wait(10s)
    }

    first = move_all_out()
    expect first.contains("seat: 7A (was 1A)") and not first.contains("HOME")
    wait(3m)
    second = move_all_out()
    expect second.contains("Changed: HOME") and not second.contains("OUT")
  })
}

// Tells Ann of a trip on that day in January, and changes her seat under a watcher with these
// options. Expects her notice to appear just after `delay`.
fn expect_notice_after(delay: Duration, day: Int, options: Str) {
  trip = "Ann,OUT,2027-01-{day.zero_pad(2)}"
  save(["{trip},1A"])
  post_everything()
  _ = move_all_out()
  _ = start_command("watch crew {options}")
  wait(7s)

  save(["{trip},2A"])
  wait(delay - 1s)
  expect outbox_files().is_empty()
  wait(2s)
  expect move_all_out().contains("seat: 2A (was 1A)")
}

test "by default, today and tomorrow wait a minute, and later days half an hour" with scenarios {
  (day, delay) = each((9, 1m), (10, 1m), (11, 30m))
  at_the_office(() => expect_notice_after(delay, day, options: ""))
}

test "the options set each wait, and the last day that's near" with scenarios {
  near_days = each(0, 2, 14)
  options = "--quiet 98s --near-wait 12s --near-days {near_days}"
  (days_ahead, delay) = each((0, 12s), (near_days, 12s), (near_days + 1, 98s))
  at_the_office(() => expect_notice_after(delay, day: 9 + days_ahead, options))
}

test "a distant change becomes near at local midnight" with scenarios {
  in_time_zone("JST-9", () => {
    _ = start_with_crew_told(["Ann,OUT,2027-01-11,1A"])  // It's just after 18:00 there.
    save(["Ann,OUT,2027-01-11,2A"])
    wait(70s)
    expect outbox_files().is_empty()
    move_clock(6h)
    wait(70s)
    expect outbox_files().size == 1
  })
}

test "only a save that changes somebody's plans puts off a distant change" with scenarios {
  (next_save, is_shuffle) = each(
    (roster_of([bob_later, trip_home("Ann", "1A")]), false),
    (roster_of([trip_home("Ann", "1A"), bob_later.replace("Bob", "BOB")]), false),
    ("worker,trip,date,seat,#notes\n{trip_home("Ann", "1A")},ask\n{bob_later},\nTRIPS,2\n", false),
    (roster_of([trip_home("Ann", "1A"), bob_later.replace("2B", "3C")]), true),
    (roster_of([trip_home("Ann", "1A"), bob_later, "Cy,OUT,2027-01-20,4D"]), true),
    (roster_of([trip_home("Ann", "1A")]), true),
  )
  at_the_office(() => {
    _ = start_with_crew_told([bob_later])
    save([trip_home("Ann", "1A"), bob_later])
    wait(2m)
    write_file("crew/roster.csv", next_save)
    wait(61s)
    expect outbox_files().is_empty() == is_shuffle
    wait(2m)
    expect move_all_out().contains("To: Ann")
  })
}

test "a faulty row isn't shuffling, but a change to that worker's other trips is" with scenarios {
  bob: List<Text> = [bob_later, trip_home("Bob", "2B")]
  (rows, is_shuffle): (List<Text>, Bool) = each(
    ([bob_later, "Bob,HOME,TBC,2B"], false),
    ([bob_later, "Bob,,2027-01-30,2B"], false),
    ([bob_later, "Bob,HOME,2027-01-26,3C", trip_home("Bob", "2B")], false),
    (bob + ["Cy,OUT,TBC,"], false),
    (["Bob,OUT,2027-01-20,3C", trip_home("Bob", "2B"), "Bob,COURSE,TBC,"], true),
  )
  at_the_office(() => {
    _ = start_with_crew_told(bob)
    save([trip_home("Ann", "1A")] + bob)
    wait(2m)
    save([trip_home("Ann", "1A")] + rows)
    wait(30s)
    if each(false, true) { save([trip_home("Ann", "1A")] + bob) }
    wait(31s)
    expect outbox_files().is_empty() == is_shuffle
    wait(3m)
    expect move_all_out().contains("To: Ann")
  })
}

test "a faulty row doesn't start its worker's near wait again" with scenarios {
  at_the_office(() => {
    _ = start_with_crew_told(two_flights, Pace { quiet: 1h, near_wait: 20s })
    save_seats("1A", "5D")
    save_seats("1A", "5D", [each(BadRow.all).row])
    wait(10s)
    save_seats("1A", "5D")
    expect outbox_files().is_empty()
    wait(8s)
    expect outbox_files() == ["00000003-bob.txt"]
  })
}

test "a correction starts no wait again, even for somebody who has yet to be told" with scenarios {
  at_the_office(() => {
    save(["Ann Berg,OUT,2027-01-10,1A", "Ann Berg,HOME,2027-01-22,"])
    _ = start_command("watch crew --quiet 40s --near-wait 20s")
    wait(10s)
    rows: List<Text> = [ann_out, "{ann_berg},HOME,2027-01-22,"]
    save_and_wait(rows)
    (from, to) = each_correction()
    save_and_wait([rows[0].replace(from, to), rows[1].replace(from, to)])
    wait(7s)
    expect outbox_files().is_empty()
    wait(2s)
    expect move_all_out().contains("New: OUT")
    wait(18s)
    expect outbox_files().is_empty()
    wait(2s)
    expect move_all_out().contains("New: HOME")
  })
}
