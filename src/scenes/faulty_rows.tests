// A faulty row holds those whom it could mean, and nobody else (NOTES.md, rule 7).
import server/scenarios { CommandResult, run_command, wait, write_file }
import ../main { at_the_office }
import ./helpers/office {
  at_once, expect_no_news_from, is_held_for, move_all_out, near_at_once, outbox_files, restart,
  save, save_and_wait, save_seats, start_with_crew_told, status_page,
}
import ./helpers/printed { all_told, out_is_off, seat_4c, seat_5d, seat_notice }
import ./helpers/rows {
  BadRow, Edit, ann_berg, ann_out, bob_out, bob_shaw, flight, roster_of, tomorrow, trip_home,
  two_flights,
}

test "a faulty row holds only its own worker, until it's mended" with scenarios {
  at_the_office(() => {
    _ = start_with_crew_told(two_flights, near_at_once)
    save_seats("4C", "5D", ["Bob,HOME,TBC,"])
    expect outbox_files() == ["00000003-ann.txt"]
    expect status_page() == """
      Waiting in the outbox:
        Ann: OUT
      Held by a faulty row:
        Bob: row 4 has "TBC" where a date such as 2027-01-31 should be

      """
    expect run_command("collect crew")
      == CommandResult { stdout: seat_notice("Ann", 3, 1, "4C (was 1A)") }

    save_seats("4C", "5D", ["Bob,HOME,2027-01-22,"])
    expect move_all_out() + "\n" == seat_notice("Bob", 4, 2, "5D (was 2B)")
    wait(1s)
    expect status_page() == "Held back for now:\n  Bob: HOME\n"
  })
}

test "clearing the date of a worker's only trip cancels nothing" with scenarios {
  at_the_office(() => {
    _ = start_with_crew_told(two_flights, near_at_once)
    save([flight("Ann", "1A"), "Bob,OUT,,2B"])
    wait(6s)
    expect outbox_files().is_empty()
    expect status_page() == "Held by a faulty row:\n  Bob: row 3 has no date\n"
    save_seats("1A", "2B")
    expect outbox_files().is_empty() and status_page() == all_told
  })
}

test "with no watcher, collect leaves a held worker's notice, whose rows still count"
    with scenarios {
  at_the_office(() => {
    process = start_with_crew_told(two_flights, near_at_once)
    save_seats("4C", "5D")
    process.signal(:kill)
    bob = flight("Bob", "5D")
    roster = roster_of([flight("Ann", "4C"), bob, bob])
    write_file("crew/roster.csv", roster.replace("TRIPS,3", "TRIPS,2"))
    expect run_command("collect crew") == CommandResult {
      exit_code: 1,
      stderr: "tell-the-crew: roster.csv is refused: its TRIPS row says 2, but it has 3\n",
    }

    write_file("crew/roster.csv", roster)
    expect run_command("collect crew")
      == CommandResult { stdout: seat_notice("Ann", 3, 1, "4C (was 1A)") }
    expect outbox_files() == ["00000004-bob.txt"]
  })
}

// What a worker has to hear after that edit of tomorrow's flight.
table news_of(last_edit: Edit) -> Str? {
  :keep        => "seat: 5D"
  :undo        => none
  :change_seat => "seat: 6E"
  :change_date => "date: Mon 11 Jan 2027"
  :delete      => "Cancelled: OUT"
}

fn expect_heard(printed: Str, name: Str, last_edit: Edit) {
  expect printed.count("To: ") == if news_of(last_edit) is none { 0 } else { 1 }
  if news_of(last_edit) is some(news) {
    expect printed.starts_with("To: {name}") and printed.contains(news)
  }
}

test "whatever is wrong with Bob's row, Ann is served and he hears nothing until it's mended"
    with scenarios {
  set_time_limit(120s)
  at_the_office(() => {
    _ = start_with_crew_told(two_flights, near_at_once)
    save_seats("5D", "5D")
    (bad, ann, bob) = (each(BadRow.all), each(Edit.all), each(Edit.all))
    rows = ann.rows("Ann", "OUT", 10) + bob.rows("Bob", "OUT", 10, told: "2B")
    save_and_wait(rows + [copy bad.row, copy bad.row])
    expect not outbox_files().any(file => file.contains("bob"))
    expect status_page().contains(": row {rows.size + 3} {bad.complaint}\n")
    expect_heard(run_command("collect crew").stdout, "Ann", ann)

    save_and_wait(rows)
    expect_heard(run_command("collect crew").stdout, "Bob", bob)
  })
}

test "a bad date on a row that's plainly one namesake's doesn't hold the other" with scenarios {
  at_the_office(() => {
    _ = start_with_crew_told([ann_out, bob_out, "Bob Shaw,902,+47 999,OUT,2027-01-10,3C"], at_once)
    save_and_wait([ann_out, "Bob Shaw,902,+47 999,OUT,TBC,3C"])
    expect status_page() == """
      Waiting in the outbox:
        Bob Shaw (522): OUT
      Held by a faulty row:
        Bob Shaw (902): row 3 has "TBC" where a date such as 2027-01-31 should be

      """
    heading = "To: Bob Shaw (522)\nNotice 4, which follows notice 2\nSend to: +47 222\n"
    expect run_command("collect crew") == CommandResult { stdout: "{heading}{out_is_off}\n" }
  })
}

const ann_slipped = "Ann Berg,+47 111,OUT,2027-01-10,1A,"

test "a row whose cells have slipped holds its worker, even across a restart" with scenarios {
  at_the_office(() => {
    process = start_with_crew_told([ann_out, bob_out], at_once)
    bob = flight(bob_shaw, "5D")
    save_and_wait([ann_slipped, bob])
    heading = "To: Bob Shaw (522)\nNotice 3, which follows notice 2\nSend to: +47 222\n"
    expect run_command("collect crew") == CommandResult { stdout: "{heading}{seat_5d}\n" }
    expect is_held_for("Ann Berg (417)", 2)
    restart(process, at_once)
    expect outbox_files().is_empty() and is_held_for("Ann Berg (417)", 2)
    expect_no_news_from([ann_out, bob])
  })
}

test "if every row slips, everybody is held" with scenarios {
  at_the_office(() => {
    _ = start_with_crew_told([ann_out, bob_out], at_once)
    save_and_wait([ann_slipped, "Bob Shaw,+47 222,OUT,2027-01-10,2B,"])
    expect outbox_files().is_empty()
    expect is_held_for("Ann Berg (417)", 2) and is_held_for("Bob Shaw (522)", 3)
    expect_no_news_from([ann_out, bob_out])
  })
}

test "a second trip whose row has slipped is only cancelled when the row is deleted"
    with scenarios {
  at_the_office(() => {
    _ = start_with_crew_told([ann_out, bob_out, trip_home(ann_berg, "5A")], at_once)
    save_and_wait([ann_out, bob_out, "Ann Berg,+47 111,HOME,2027-01-30,5A,"])
    expect outbox_files().is_empty() and is_held_for("Ann Berg (417)", 4)
    save_and_wait([ann_out, bob_out])
    heading = "To: Ann Berg (417)\nNotice 3, which follows notice 1\nSend to: +47 111\n"
    expect move_all_out() == "{heading}\nCancelled: HOME\n  was on Sat 30 Jan 2027\n"
  })
}

test "correcting the name on a row that has a bad date and no number cancels nothing"
    with scenarios {
  at_the_office(() => {
    first = ann_out.replace("+47 111", each("+47 111", ""))
    _ = start_with_crew_told([first, bob_out], at_once)
    var row = copy first
    for (from, to) in [("417", ""), ("2027-01-10", "10/01/2027"), ("Ann", "Anne")] {
      row = row.replace(from, to)
      save_and_wait([row, bob_out])
    }

    expect outbox_files().is_empty() and is_held_for("Ann Berg (417)", 2)
    save_and_wait([first.replace("Ann", "Anne"), bob_out])
    expect outbox_files().is_empty() and status_page().starts_with(all_told)
  })
}

test "a row that's given another worker's name holds both, if it still has its own address"
    with scenarios {
  at_the_office(() => {
    // The row gives Bob either a second address or a second trip named OUT.
    (trip, bob) = each(("HOME", copy bob_out), ("OUT", bob_out.replace("+47 222", "")))
    first = ann_out.replace("OUT", if trip == "OUT" { "HOME" } else { "OUT" })
    second = "Ann Berg,,+47 111,{trip},2027-01-30,5A"
    _ = start_with_crew_told([first, bob, second], at_once)
    save_and_wait([first, bob, second.replace("Ann Berg", "Bob Shaw")])
    expect outbox_files().is_empty()
    expect is_held_for("Ann Berg (417)", 4) and is_held_for("Bob Shaw (522)", 4)
    save_and_wait([first, bob, second])
    expect outbox_files().is_empty() and status_page().starts_with(all_told)
  })
}

test "each faulty row is named, by worker and then by row" with scenarios {
  at_the_office(() => {
    _ = start_with_crew_told([ann_out, bob_out], at_once)
    faulty: List<Text> = ["{bob_shaw},HOME,TBC,", "{ann_berg},,2027-01-30,", "{bob_shaw},SPARE,,"]
    save_and_wait([copy ann_out, copy bob_out] + faulty)
    anns = "Ann Berg (417): row 5 has no trip"
    bobs = [
      `Bob Shaw (522): row 4 has "TBC" where a date such as 2027-01-31 should be`,
      "Bob Shaw (522): row 6 has no date",
    ]
    expect outbox_files().is_empty()
    expect status_page() == "Held by a faulty row:\n  {anns}\n  {bobs.join("\n  ")}\n"
    expect run_command("remind crew 522") == CommandResult {
      exit_code: 1,
      stderr: "tell-the-crew: that worker is held by a faulty row: {bobs.join("; ")}\n",
    }
  })
}

test "a bad date holds whoever shares its row's address, but only while its worker is new"
    with scenarios {
  at_the_office(() => {
    _ = start_with_crew_told([ann_out, bob_out], at_once)
    cat = flight("Cat Dunn,633,+47 111", "3C")
    fault = `row 4 has "TBC" where a date such as 2027-01-31 should be`
    save_and_wait([flight(ann_berg, "4C"), bob_out, cat.replace(tomorrow, "TBC")])
    expect outbox_files().is_empty()
    expect status_page()
      == "Held by a faulty row:\n  Ann Berg (417): {fault}\n  Cat Dunn (633): {fault}\n"

    save_and_wait([flight(ann_berg, "4C"), bob_out, cat])
    for_ann = "To: Ann Berg (417)\nNotice 3, which follows notice 1\nSend to: +47 111\n{seat_4c}"
    for_cat = "To: Cat Dunn (633)\nNotice 4\nSend to: +47 111\n\nNew: OUT\n"
    expect run_command("collect crew")
      == CommandResult { stdout: "{for_ann}\n{for_cat}  date: Sun 10 Jan 2027\n  seat: 3C\n\n" }

    save_and_wait([flight(ann_berg, "5C"), bob_out, cat.replace(tomorrow, "TBC")])
    expect outbox_files() == ["00000005-ann-berg.txt"]
    expect status_page() == """
      Waiting in the outbox:
        Ann Berg (417): OUT
      Held by a faulty row:
        Cat Dunn (633): {fault}

      """
  })
}
