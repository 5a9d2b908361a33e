// Correcting a worker's name, number or address is no news (NOTES.md, rules 9 and 10).
import server/scenarios { CommandResult, main_host, run_command, wait }
import ../main { at_the_office }
import ./helpers/office {
  DiskFault, at_once, expect_no_news_from, fail_to_print, move_all_out, near_at_once, outbox_files,
  post_everything, restart, save, save_and_wait, save_in_place, start_watcher, start_with_crew_told,
  status_page, waiting_text,
}
import ./helpers/printed { all_told, seat_4c }
import ./helpers/rows { ann_berg, ann_out, bob_out, each_correction, flight, trip_home }

test "filling in numbers and addresses is no news, and the next notice has them" with scenarios {
  at_the_office(() => {
    save(["Ann Berg,OUT,2027-01-10,1A", "Ann Berg,HOME,2027-01-22,", "Bob Shaw,OUT,2027-01-10,2B"])
    _ = start_watcher(near_at_once)
    wait(1s)
    expect run_command("collect crew").stdout.count("New: OUT") == 2
    wait(1s)
    (out, home) = (ann_out.replace("417", "00417"), "Ann Berg,,,HOME,2027-01-22,")
    save_and_wait([out, home, bob_out])
    expect outbox_files().is_empty()
    expect status_page() == "Held back for now:\n  Ann Berg (417): HOME\n"

    save_and_wait([out.replace("1A", "4C"), home, bob_out])
    expect move_all_out()
      == "To: Ann Berg (417)\nNotice 3, which follows notice 1\nSend to: +47 111\n{seat_4c}"
  })
}

test "a corrected name, number and address are no news, and outlast their rows and a restart"
    with scenarios {
  at_the_office(() => {
    process = start_with_crew_told([ann_out, bob_out], near_at_once)
    for who in ["Anne Berg,417,+47 111", "Anne Berg,471,+47 111", "Anne Berg,471,+47 333"] {
      save_and_wait(["{who},OUT,2027-01-10,1A", bob_out])
      expect outbox_files().is_empty() and status_page() == all_told
    }

    process.signal(:kill)
    main_host().edit_disk(disk => disk.restart(each(0..3)))
    save_and_wait([bob_out])
    _ = start_watcher(near_at_once)
    wait(1s)
    expect move_all_out() == """
      To: Anne Berg (471)
      Notice 3, which follows notice 1
      Send to: +47 333

      Cancelled: OUT
        was on Sun 10 Jan 2027

      """
  })
}

test "a correction replaces a waiting notice at once, and collect leaves the old one"
    with scenarios {
  at_the_office(() => {
    home = "{ann_berg},HOME,2027-01-22,"
    save_and_wait([home])
    post_everything()
    (from, to) = each_correction()
    is_respelled = to.contains("BERG")
    if each(false, true) { _ = start_watcher(near_at_once) }
    wait(1s)
    save_and_wait([home.replace(from, to)])
    if outbox_files() == ["00000001-ann-berg.txt"] and not is_respelled {
      expect run_command("collect crew") == CommandResult {}
      expect start_watcher(near_at_once).wait_for_exit(1s) is none
    }

    printed = run_command("collect crew").stdout
    expect printed.count("New: HOME") == 1
    expect printed.contains(if is_respelled { "\nNotice 1\n" } else { "\nNotice 2\n" })
    expect is_respelled or (printed.contains(to) and not printed.contains("{from}\n"))
  })
}

test "a notice to an old address is left and then replaced, but a repeat keeps its words"
    with scenarios {
  at_the_office(() => {
    process = start_with_crew_told([ann_out, bob_out], near_at_once)
    save_and_wait([flight(ann_berg, "4C"), bob_out])
    expect outbox_files() == ["00000003-ann-berg.txt"]
    process.signal(:kill)
    save_and_wait([flight("Ann Berg,417,+47 333", "4C"), bob_out])
    expect run_command("collect crew") == CommandResult {}

    _ = start_watcher(near_at_once)
    wait(1s)
    heading = "To: Ann Berg (417)\nNotice 4, which follows notice 1\n"
    expect waiting_text() == "{heading}Send to: +47 333\n{seat_4c}"
    fail_to_print()
    expect status_page() == "Collected, but perhaps not sent:\n  Ann Berg (417): notice 4\n"
    save_and_wait([flight("Ann Berg,417,+47 444", "4C"), bob_out])
    mark = "Repeat: ignore this if you have had it already\n"
    expect run_command("collect crew")
      == CommandResult { stdout: "{heading}{mark}Send to: +47 333\n{seat_4c}\n" }
  })
}

test "a misaddressed notice is taken back on a failing disk, and its change doesn't wait again"
    with scenarios {
  at_the_office(() => {
    home = "{ann_berg},HOME,2027-01-22,"
    save_and_wait([home])
    post_everything()
    _ = start_watcher(near_at_once)
    wait(1s)
    fault = each(DiskFault.all)
    fault.set(true)
    save_in_place([home.replace("111", "333")])
    wait(6s)
    expect outbox_files().is_empty()
    fault.set(false)
    wait(6s)
    expect waiting_text().contains("Send to: +47 333\n\nNew: HOME")
  })
}

// The ways in which Ann's first correction may be followed by a second, before both are undone.
type Detour = direct | by_restart | by_a_waiting_notice

test "undoing two corrections in one save is no news" with scenarios {
  at_the_office(() => {
    process = start_with_crew_told([ann_out, bob_out], at_once)
    (from, to) = each(("Ann", "Anne"), ("111", "333"))
    expect_no_news_from([ann_out.replace(from, to), bob_out])
    corrected = ann_out.replace(from, to).replace("417", "471")
    expect_no_news_from([corrected, bob_out])
    match each(Detour.all) {
      :direct => {}
      :by_restart => restart(process, at_once)
      :by_a_waiting_notice => save_and_wait([corrected.replace("1A", "9F"), bob_out])
    }

    next = 3 + outbox_files().size
    expect_no_news_from([ann_out, bob_out])
    save_and_wait([flight(ann_berg, "4C"), bob_out])
    heading = "To: Ann Berg (417)\nNotice {next}, which follows notice 1\nSend to: +47 111\n"
    change = "\nChanged: OUT\n  date: Sun 10 Jan 2027\n  seat: 4C (was 1A)\n"
    expect run_command("collect crew") == CommandResult { stdout: "{heading}{change}\n" }
  })
}

test "it's the last collected notice that an undo goes back to, and no earlier one" with scenarios {
  at_the_office(() => {
    _ = start_with_crew_told([ann_out, bob_out], at_once)
    save_and_wait([ann_out.replace("Ann", "Anne"), bob_out])
    told = "Anne Berg,471,+47 111,OUT,2027-01-10,4C"
    save_and_wait([told, bob_out])
    expect move_all_out().starts_with("To: Anne Berg (471)\nNotice 3, which follows notice 1\n")
    renamed = told.replace("Anne", "Annie")
    for row in [copy renamed, renamed.replace("471", "9"), copy told] {
      expect_no_news_from([row, bob_out])
    }

    save_and_wait([ann_out, bob_out])
    expect waiting_text().contains("New: OUT") and waiting_text().contains("Cancelled: OUT")
  })
}

test "somebody who comes back with just a name has their old number, and no address"
    with scenarios {
  at_the_office(() => {
    process = start_with_crew_told([ann_out, bob_out], at_once)
    save_and_wait([ann_out])
    expect run_command("collect crew").stdout.starts_with("To: Bob Shaw (522)\nNotice 3,")
    restart(process, at_once)

    save_and_wait([ann_out, trip_home("Bob Shaw,,")])
    heading = "To: Bob Shaw (522)\nNotice 4, which follows notice 3\n"
    expect run_command("collect crew")
      == CommandResult { stdout: "{heading}\nNew: HOME\n  date: Sat 30 Jan 2027\n\n" }
    wait(1s)
    expect status_page() == "{all_told}No address:\n  Bob Shaw (522)\n"
  })
}
