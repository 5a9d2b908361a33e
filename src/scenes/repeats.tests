// A notice that collect has taken gets printed, and is marked after that (NOTES.md, rule 6).
import tasks
import server/scenarios {
  CommandResult, main_host, read_file, run_command, start_command, wait, write_file,
}
import ../main { at_the_office }
import ./helpers/office {
  DiskFault, at_each_file_operation, fail_to_print, move_all_out, near_at_once, post_and_stop,
  post_everything, save, save_seats, start_with_crew_told, status_page,
}
import ./helpers/printed { all_told, ann_unsent, first_for_ann, first_for_bob, seat_notice }
import ./helpers/rows { bob_later, flight, two_flights }

test "a notice that collect couldn't print is listed until the next collect repeats it"
    with scenarios {
  at_the_office(() => {
    _ = start_with_crew_told(two_flights, near_at_once)
    save_seats("4C", "2B")
    fail_to_print()
    if each(false, true) { fail_to_print() }  // The repeat may fail too.
    expect status_page() == ann_unsent
    expect run_command("collect crew")
      == CommandResult { stdout: seat_notice("Ann", 3, 1, "4C (was 1A)", is_repeat: true) }
    expect run_command("collect crew") == CommandResult {}
    wait(1s)
    expect status_page() == all_told
  })
}

fn clear_out_collected() {
  main_host().edit_disk(disk => disk.files.retain((path, _) => not path.contains("collected/")))
}

test "a repeat comes first, though it's been undone and collected/ has been cleared out"
    with scenarios {
  at_the_office(() => {
    _ = start_with_crew_told(two_flights, near_at_once)
    save_seats("4C", "2B")
    fail_to_print()
    expect read_file("crew/collected/00000003-ann.txt") is not none
    clear_out_collected()
    save_seats("1A", "2B")
    repeat = seat_notice("Ann", 3, 1, "4C (was 1A)", is_repeat: true)
    expect run_command("collect crew")
      == CommandResult { stdout: repeat + seat_notice("Ann", 4, 3, "1A (was 4C)") }
  })
}

test "a notice is listed and repeated even while the roster is refused" with scenarios {
  at_the_office(() => {
    _ = start_with_crew_told(two_flights, near_at_once)
    save_seats("4C", "2B")
    fail_to_print()
    write_file("crew/roster.csv", "")
    wait(6s)
    expect status_page().starts_with("NOTICES HAVE STOPPED") and status_page().ends_with(ann_unsent)
    expect run_command("collect crew")
      == CommandResult { stdout: seat_notice("Ann", 3, 1, "4C (was 1A)", is_repeat: true) }
  })
}

// Expects Ann's and Bob's first notices each to have been moved by a sender and never printed, or
// else printed whole, with a mark on every printing after the first.
fn expect_each_sent(printed: Str, moved: Str) {
  for notice in [first_for_ann, first_for_bob] {
    repeat = notice.replace("\n\n", "\nRepeat: ignore this if you have had it already\n\n")
    expect (printed.contains(notice) or printed.contains(repeat)) != moved.contains(notice)
    expect printed.count(notice) <= 1
    if printed.cut_text(repeat).1 is some(later) { expect not later.contains(notice) }
  }
}

// Runs collect, and kills it just before each file operation in turn. Returns what it printed.
fn collect_until_killed() -> Text {
  process = start_command("collect crew")
  _ = at_each_file_operation(() => process.wait_for_exit(1m), () => process.signal(:kill))
  process.stdout()
}

test "wherever collect is killed, each notice is printed or else moved by a sender" with scenarios {
  set_time_limit(120s)
  at_the_office(() => {
    save([flight("Ann", "1A"), bob_later])
    post_everything()
    if each(false, true) { fail_to_print() }  // Then it's killed in a repeat.
    var printed = collect_until_killed()
    moved = if each(false, true) { move_all_out() } else { "" }
    clear_out_collected()
    printed.add(run_command("collect crew").stdout)
    expect_each_sent(printed, moved)
    expect run_command("collect crew") == CommandResult {}
  })
}

test "wherever collect is held up, a second one repeats nothing" with scenarios {
  set_time_limit(120s)
  at_the_office(() => {
    save([flight("Ann", "1A"), bob_later])
    post_everything()
    outputs = simulate(only: [:slow], () => tasks.map_index(2, _ => run_command("collect crew")))
    printed = outputs.map(output => copy output.stdout).join("")
    expect_each_sent(printed, moved: "")
    expect not printed.contains("Repeat")
  })
}

test "wherever the power fails, a notice is printed, and is marked after that" with scenarios {
  set_time_limit(120s)
  at_the_office(() => {
    save([flight("Ann", "1A"), bob_later])
    post_everything()
    var printed = collect_until_killed()
    main_host().edit_disk(disk => disk.restart(each(0..4)))
    if each(false, true) { post_everything() }
    printed.add(run_command("collect crew").stdout)
    clear_out_collected()
    post_everything()
    printed.add(run_command("collect crew").stdout)
    expect_each_sent(printed, moved: "")
  })
}

test "whatever fails while collect runs beside the watcher, each notice is printed" with scenarios {
  set_time_limit(120s)
  at_the_office(() => {
    watch = "watch crew --quiet 0s"
    save([flight("Ann", "1A"), bob_later])
    process = start_command(watch)
    wait(1s)
    var printed =
      simulate(() => run_command("collect crew").stdout + run_command("collect crew").stdout)
    if process.exit_code() is not none { _ = start_command(watch) }
    wait(10s)
    printed.add(run_command("collect crew").stdout)
    wait(10s)
    expect_each_sent(printed, moved: "")
    expect status_page() == all_told
  })
}

test "collect needs no free space" with scenarios {
  at_the_office(() => {
    post_and_stop()
    fail_to_print()
    DiskFault.full.set(true)
    expect_each_sent(run_command("collect crew").stdout, moved: "")
    expect read_file("crew/collected/00000002-bob.txt") == first_for_bob
  })
}
