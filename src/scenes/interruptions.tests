// What collect does at a signal, a power cut or a failure (NOTES.md, rules 5 and 6).
import io
import unix
import server/scenarios {
  CommandResult, main_host, read_file, run_command, start_command, wait, write_file,
}
import ../main { at_the_office }
import ./helpers/office {
  at_each_file_operation, each_folder, outbox_files, post_and_stop, post_everything, save,
  set_aside,
}
import ./helpers/printed { first_for_ann, first_for_bob }
import ./helpers/rows { bob_later, flight }

test "collect prints the notice that it has just moved before Ctrl-C ends it" with scenarios {
  at_the_office(() => {
    post_and_stop()
    process = start_command("collect crew")
    while read_file("crew/collected/00000001-ann.txt") is none { wait(1ms) }
    process.signal(:int)
    expect process.wait_for_exit(1m) == 130
    expect process.stdout() == "{first_for_ann}\n" and outbox_files() == ["00000002-bob.txt"]
  })
}

test "wherever collect is asked to stop, each notice is printed or still waiting" with scenarios {
  set_time_limit(120s)
  at_the_office(() => {
    save([flight("Ann", "1A"), bob_later])
    post_everything()
    (signal, exit_code) = each((unix.SignalKind.int, 130), (:term, 143), (:hup, 129))
    process = start_command("collect crew")
    (ended, signaled) =
      at_each_file_operation(() => process.wait_for_exit(1m), () => process.signal(signal))
    expect ended == if signaled is none { 0 } else { exit_code }
    expect process.stdout() + run_command("collect crew").stdout
      == "{first_for_ann}\n{first_for_bob}\n"
  })
}

test "collect can be stopped while it waits for a save to finish" with scenarios {
  at_the_office(() => {
    post_and_stop()
    write_file("crew/roster.csv", "worker,trip")
    process = start_command("collect crew")
    wait(1s)
    process.signal(:int)
    expect process.wait_for_exit(1s) == 130
    expect process.stderr() == "tell-the-crew: interrupted, so the rest are still in the outbox\n"
  })
}

test "a notice that collect printed isn't printed again after a power cut" with scenarios {
  at_the_office(() => {
    post_and_stop()
    main_host().run_function(() => io.sync_tree("crew") catch e { panic("{e}") })
    expect run_command("collect crew").stdout == "{first_for_ann}\n{first_for_bob}\n"
    main_host().edit_disk(disk => disk.restart(each(0..5)))
    post_everything()
    expect run_command("collect crew") == CommandResult {}
  })
}

test "collect stops at the first notice that it can't print, and names it" with scenarios {
  at_the_office(() => {
    post_and_stop()
    process = start_command("collect crew")
    process.close_output()
    expect process.wait_for_exit(1m) == 1
    expect process.stderr().contains(`"00000001-ann.txt" was collected, but couldn't be printed`)
    expect outbox_files() == ["00000002-bob.txt"]
  })
}

test "collect reports a notice that it can't move, and doesn't print it" with scenarios {
  at_the_office(() => {
    post_and_stop()
    main_host().edit_disk(disk => disk.denied.push("crew/collected/00000001-ann.txt"))
    result = run_command("collect crew")
    expect result.exit_code == 1 and result.stdout == ""
    expect result.stderr.contains(`"00000001-ann.txt" wasn't printed`)
    expect outbox_files().size == 2
  })
}

test "collect fails if the outbox has gone" with scenarios {
  at_the_office(() => {
    post_and_stop()
    set_aside("crew/outbox")
    expect run_command("collect crew") == CommandResult {
      exit_code: 1,
      stderr: "tell-the-crew: \"crew/outbox\": no such file or folder\n",
    }
  })
}

test "whichever folder goes and whenever, collect prints every notice or fails" with scenarios {
  set_time_limit(120s)
  at_the_office(() => {
    save([flight("Ann", "1A"), bob_later])
    post_everything()
    folder = each_folder()
    (result, _) = at_each_file_operation(() => run_command("collect crew"), () => set_aside(folder))
    expect result.exit_code
      == if result.stdout == "{first_for_ann}\n{first_for_bob}\n" { 0 } else { 1 }
  })
}
