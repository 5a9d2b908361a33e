// A reminder has just its worker's trips as told, and changes nothing (NOTES.md, rule 11).
import server/scenarios {
  CommandResult, HostProcess, main_host, move_clock, run_command, start_command, wait, write_file,
}
import ../main { at_the_office }
import ./helpers/office {
  at_each_file_operation, at_once, keep_saving, move_all_out, near_at_once, outbox_files,
  post_everything, save_and_wait, start_with_crew_told, status_page, waiting_text,
}
import ./helpers/printed { all_told, to_ann }
import ./helpers/rows { ann_berg, ann_home, ann_out, bob_out, bob_shaw, flight, roster_of }

const out_in_1a = "Trip: OUT\n  date: Sun 10 Jan 2027\n  seat: 1A\n\n"
const home_on_30th = "Trip: HOME\n  date: Sat 30 Jan 2027\n\n"
const anns_reminder = "{to_ann}{out_in_1a}{home_on_30th}"

fn expect_reminder(worker: Str, text: Str) {
  expect run_command("remind crew '{worker}'") == CommandResult { stdout: text }
}

test "a reminder is asked for by number or by name, and isn't a notice" with scenarios {
  at_the_office(() => {
    _ = start_with_crew_told([ann_out, ann_home, bob_out], at_once)
    for worker in ["417", "00417", "ann  BERG"] { expect_reminder(worker, anns_reminder) }
    wait(6s)
    expect outbox_files().is_empty() and status_page() == all_told
    save_and_wait([flight(ann_berg, "4C"), ann_home, bob_out])
    expect waiting_text().starts_with("To: Ann Berg (417)\nNotice 3, which follows notice 1\n")
  })
}

test "a reminder has what was collected and corrected while the watcher was down" with scenarios {
  at_the_office(() => {
    process = start_with_crew_told([ann_out, ann_home, bob_out], at_once)
    out = flight(ann_berg, "4C")
    save_and_wait([out, ann_home, bob_out])
    process.signal(:kill)
    expect run_command("collect crew").stdout.contains("Notice 3")
    save_and_wait([out.replace("111", "333"), ann_home.replace("111", "333"), bob_out])
    expect_reminder("417", anns_reminder.replace("111", "333").replace("1A", "4C"))
  })
}

const to_bob = "To: Bob Shaw (522)\nReminder of your trips\nSend to: +47 222\n\n"

test "a reminder has today's trips and later ones, even for somebody with no rows" with scenarios {
  at_the_office(() => {
    _ = start_with_crew_told([ann_out, ann_home, bob_out], at_once)
    move_clock(24h)
    expect_reminder("417", anns_reminder)
    move_clock(24h)
    expect_reminder("417", "{to_ann}{home_on_30th}")
    expect_reminder("522", "{to_bob}No coming trips.\n\n")
    save_and_wait([ann_out, ann_home])
    expect_reminder("522", "{to_bob}No coming trips.\n\n")
  })
}

test "a reminder leaves out a missing number and address" with scenarios {
  at_the_office(() => {
    _ = start_with_crew_told([ann_out, ann_home, bob_out], at_once)
    save_and_wait([ann_out, ann_home, bob_out, "Cat Dunn,,,OUT,2027-01-10,"])
    expect move_all_out().starts_with("To: Cat Dunn\n")
    expect_reminder(
      "Cat Dunn",
      "To: Cat Dunn\nReminder of your trips\n\nTrip: OUT\n  date: Sun 10 Jan 2027\n\n",
    )
  })
}

const out_in_2b = "Trip: OUT\n  date: Sun 10 Jan 2027\n  seat: 2B\n\n"

fn expect_no_reminder(worker: Str, why: Str) {
  expect run_command("remind crew '{worker}'")
    == CommandResult { exit_code: 1, stderr: "tell-the-crew: {why}\n" }
}

test "a reminder is for just one worker" with scenarios {
  at_the_office(() => {
    _ = start_with_crew_told([ann_out, ann_home, bob_out], at_once)
    save_and_wait([ann_out, ann_home, bob_out, "Bob Shaw,902,+47 999,SPARE,2027-01-12,"])
    expect move_all_out().starts_with("To: Bob Shaw (902)\n")
    expect_no_reminder("Bob Shaw", "that fits several workers: Bob Shaw (522), Bob Shaw (902)")
    to_namesake = to_bob.replace("522", "902").replace("222", "999")
    expect_reminder("902", "{to_namesake}Trip: SPARE\n  date: Tue 12 Jan 2027\n\n")
    expect_reminder("522", "{to_bob}{out_in_2b}")
    expect_no_reminder("Dan Eide", `nobody has the staff number or the name "Dan Eide"`)
    for command in ["remind crew", "remind crew Ann Berg"] {
      result = run_command(command)
      expect result.exit_code == 2 and result.stdout == ""
    }
  })
}

test "there's no reminder for a held worker, or on a refused roster" with scenarios {
  at_the_office(() => {
    process = start_with_crew_told([ann_out, ann_home, bob_out], at_once)
    if each(false, true) { process.signal(:kill) }
    save_and_wait([ann_out, ann_home, bob_out.replace("2027-01-10", "TBC")])
    fault = `row 4 has "TBC" where a date such as 2027-01-31 should be`
    expect_no_reminder("522", "that worker is held by a faulty row: Bob Shaw (522): {fault}")
    expect_reminder("417", anns_reminder)

    roster = roster_of([ann_out, ann_home, bob_out])
    write_file("crew/roster.csv", roster.replace("TRIPS,3", "TRIPS,4"))
    expect_no_reminder("417", "roster.csv is refused: its TRIPS row says 4, but it has 3")
  })
}

test "a reminder leaves a waiting notice alone, even if it can't be printed" with scenarios {
  at_the_office(() => {
    _ = start_with_crew_told([ann_out, ann_home, bob_out], at_once)
    save_and_wait([ann_out, ann_home, flight(bob_shaw, "5D")])
    expect_reminder("417", anns_reminder)
    expect outbox_files() == ["00000003-bob-shaw.txt"]

    process = start_command("remind crew 417")
    process.close_output()
    expect process.wait_for_exit(1m) == 1
    expect process.stderr().starts_with("tell-the-crew: the reminder couldn't be printed: ")
    heading = "To: Bob Shaw (522)\nNotice 3, which follows notice 2\nSend to: +47 222\n\n"
    change = "Changed: OUT\n  date: Sun 10 Jan 2027\n  seat: 5D (was 2B)\n\n"
    expect run_command("collect crew") == CommandResult { stdout: "{heading}{change}" }
  })
}

const left_for_ann =
  "tell-the-crew: Ann Berg (417) has changes that are left for a notice, and aren't shown\n"

test "a reminder gives away no change that's held back or waiting, so an undo misleads nobody"
    with scenarios {
  at_the_office(() => {
    start_with_crew_told([ann_out, ann_home, bob_out], at_once).signal(:kill)
    if each(none, some("--quiet 0s --near-wait 0s"), some("")) is some(options) {
      _ = start_command("watch crew {options}")
    }

    save_and_wait(
      each(
        [ann_out, "{ann_berg},HOME,2027-01-31,", bob_out],
        [flight(ann_berg, "4C"), ann_home, bob_out],
        [ann_out, ann_home, "{ann_berg},COURSE,2027-02-01,"],
        [bob_out],
      )
    )
    expect run_command("remind crew 417")
      == CommandResult { stdout: anns_reminder, stderr: left_for_ann }
    save_and_wait([ann_out, ann_home, bob_out])
    expect run_command("collect crew") == CommandResult {}
    expect_reminder("417", anns_reminder)
  })
}

test "a reminder waits for a save to finish, and has what was told meanwhile" with scenarios {
  at_the_office(() => {
    _ = start_with_crew_told([ann_out, ann_home, bob_out], at_once)
    rows = [flight(ann_berg, "4C"), copy ann_home, copy bob_out]
    roster = roster_of(rows)
    write_file("crew/roster.csv", roster)
    wait(1s)
    write_file("crew/roster.csv", roster[..40])
    process = start_command("remind crew 417")
    wait(1s)
    expect move_all_out().contains("seat: 4C (was 1A)")
    expect process.wait_for_exit(1s) is none and process.stdout() == ""
    write_file("crew/roster.csv", roster.replace("111", "333"))
    expect process.wait_for_exit(1s) == 0
    expect process.stdout() == anns_reminder.replace("111", "333").replace("1A", "4C")
  })
}

test "a reminder knows of a correction that the watcher accepted while it waited" with scenarios {
  at_the_office(() => {
    _ = start_with_crew_told([ann_out, ann_home, bob_out], at_once)
    renumbered = roster_of([ann_out, ann_home, bob_out]).replace("417", "471")
    var process: HostProcess? = none
    keep_saving([copy renumbered, renumbered.replace("111", "333")], 6s, elapsed => {
      if elapsed >= 3s and process is none { process = start_command("remind crew 471") }
    })

    reminding = process else panic("it has been started")
    expect reminding.wait_for_exit(1s) == 0
    expect reminding.stdout() == anns_reminder.replace("417", "471").replace("111", "333")
  })
}

// What the watcher does about Ann's third notice.
type Meanwhile = post | withdraw | withdraw_and_record

fn move_third_notice(from: Str, to: Str) {
  main_host().edit_disk(disk => {
    text = disk.files.swap_remove("crew/{from}/00000003-ann-berg.txt") else panic("it isn't there")
    disk.files["crew/{to}/00000003-ann-berg.txt"] = text
  })
}

test "wherever remind is held up, a notice that the watcher moves isn't taken for collected"
    with scenarios {
  set_time_limit(120s)
  at_the_office(() => {
    process = start_with_crew_told([ann_out, ann_home, bob_out], at_once)
    save_and_wait([flight(ann_berg, "4C"), ann_home, bob_out])
    process.signal(:kill)
    save_and_wait([ann_out, ann_home, bob_out])
    meanwhile = each(Meanwhile.all)
    if meanwhile is :post { move_third_notice("outbox", "state/drafts") }
    (result, _) = at_each_file_operation(
      () => run_command("remind crew 417"),
      () => match meanwhile {
        :post => move_third_notice("state/drafts", "outbox")
        :withdraw => move_third_notice("outbox", "state/drafts")
        :withdraw_and_record => {
          post_everything()
          expect outbox_files().is_empty()
        }
      },
      limit: 60,
    )

    expect result == CommandResult { stdout: anns_reminder }
  })
}

test "reminders change no file and no wait" with scenarios {
  at_the_office(() => {
    start_with_crew_told([ann_out, ann_home, bob_out], at_once).signal(:kill)
    process = start_command("watch crew --quiet 40s --near-wait 20s")
    wait(1s)
    save_and_wait([flight(ann_berg, "4C"), ann_home.replace("30", "31"), bob_out])
    start = Clock.monotonic()
    for (delay, news) in [(19s, "Changed: OUT"), (39s, "Changed: HOME")] {
      while Clock.monotonic() < start + delay - 2s {
        expect run_command("remind crew 417").stdout == anns_reminder
        wait(1s)
      }

      expect not waiting_text().contains(news)
      wait(3s)
      expect waiting_text().contains(news)
    }

    process.signal(:kill)
    expect move_all_out().starts_with("To: Ann Berg (417)\nNotice 4, which follows notice 1\n")
    files = main_host().edit_disk(disk => copy disk.files)
    expect_reminder("417", anns_reminder.replace("1A", "4C").replace("Sat 30", "Sun 31"))
    expect main_host().edit_disk(disk => disk.files == files)
  })
}

test "somebody who has been told nothing is reminded of nothing, even in a new folder"
    with scenarios {
  at_the_office(() => {
    save_and_wait([ann_out])
    if each(false, true) { post_everything() }
    expect run_command("remind crew 417")
      == CommandResult { stdout: "{to_ann}No coming trips.\n\n", stderr: left_for_ann }
  })
}

test "there's no reminder on half of a sort, or without the ledger" with scenarios {
  at_the_office(() => {
    start_with_crew_told([ann_out, bob_out], near_at_once).signal(:kill)
    if each(false, true) {
      save_and_wait([bob_out, bob_out])
      result = run_command("remind crew 417")
      expect result.exit_code == 1 and result.stdout == "" and result.stderr.contains("half saved")
    } else {
      scenarios.remove_file("crew/state/ledger.json")
      expect_no_reminder("417", "there are notices here, but state/ledger.json is missing")
    }
  })
}
