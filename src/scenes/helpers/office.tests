// Plays the coordinator and the collector, on a simulated machine.
import io
import sim
import server/scenarios {
  HostProcess, main_host, read_file, run_command, start_command, wait, write_file,
}
import ./printed { all_told }
import ./rows { Edit, bob_later, flight, roster_of, tomorrow }

pub fn save(rows: [Text]) {
  write_file("crew/roster.csv", roster_of(rows))
  wait(100ms)
}

// Allows the watcher a second to act on the save.
pub fn save_and_wait(rows: [Text]) {
  save(rows)
  wait(900ms)
}

// Saves Ann's and Bob's seats for tomorrow, with any other rows below them.
pub fn save_seats(ann: Str, bob: Str, others: [Text] = []) {
  save_and_wait([flight("Ann", ann), flight("Bob", bob)] + others)
}

pub fn save_after(out: Edit, home: Edit) {
  save(out.rows("Ann", "OUT", 20) + home.rows("Ann", "HOME", 25))
}

// This needs no free space, and keeps the file's time.
pub fn save_in_place(rows: [Text]) {
  roster = roster_of(rows)
  main_host().edit_disk(disk => { disk.files["crew/roster.csv"] = copy roster.bytes })
}

// Keeps the roster open, and writes each of these over it, with that pause after each. `look` runs
// about every second, and is given the time since the first write.
pub fn keep_saving(rosters: [Text], pause: Duration, look: fn(Duration)) {
  editor =
    main_host().run_function(() => io.open_to_write("crew/roster.csv") catch e { panic("{e}") })
  start = Clock.monotonic()
  for roster in rosters {
    main_host().run_function(() => editor.write_at(0, roster) catch e { panic("{e}") })
    for _ in 0..pause.seconds() {
      wait(1s)
      look(Clock.monotonic() - start)
    }
  }
}

// A watcher's options. The quiet time is shorter than usual, so that there's less to simulate.
pub data Pace { quiet: Duration = 3m, near_wait: Duration = 1m }

pub const at_once = Pace { quiet: 0s, near_wait: 0s }
pub const near_at_once = Pace { quiet: 1h, near_wait: 0s }

pub fn start_watcher(pace: Pace = Pace {}) -> HostProcess {
  process = start_command("watch crew --quiet {pace.quiet} --near-wait {pace.near_wait}")
  wait(100ms)
  process
}

pub fn restart(process: HostProcess, pace: Pace) {
  process.signal(:kill)
  _ = start_watcher(pace)
  wait(1s)
}

// Starts a watcher on these rows, and collects the first notices as soon as they're all due.
pub fn start_with_crew_told(rows: [Text], pace: Pace = Pace {}) -> HostProcess {
  save(rows)
  process = start_watcher(pace)
  wait(if rows.all(row => row.contains(tomorrow)) { pace.near_wait } else { pace.quiet })
  wait(1s)  // Each call of the fake disk takes a little time too.
  expect run_command("collect crew").stdout.count("New: ") == rows.size
  wait(1s)
  process
}

// Runs a watcher just long enough for it to post all the news.
pub fn post_everything() {
  process = start_command("watch crew --quiet 0s")
  wait(1s)
  process.signal(:kill)
}

// Leaves first notices for Ann and Bob in the outbox, and no watcher.
pub fn post_and_stop() {
  save([flight("Ann", "1A"), bob_later])
  process = start_watcher()
  wait(3m + 1s)
  process.signal(:kill)
  expect outbox_files().size == 2
}

pub fn outbox_files() -> List<Text> {
  main_host().run_function(() => io.list_names("crew/outbox") catch e { panic("{e}") })
}

pub fn waiting_text() -> Text {
  outbox_files().filter_map(file => read_file("crew/outbox/{file}")).join("")
}

// Moves a notice as `mv` would, and returns its text, or none if it wasn't there to be moved.
pub fn move_out(file: Str) -> Text? {
  has_moved = main_host().run_function(() => {
    io.rename("crew/outbox/{file}", "crew/collected/{file}", durable: false) catch _ {
      return false
    }

    true
  })

  if has_moved { read_file("crew/collected/{file}") } else { none }
}

pub fn move_all_out() -> Text { outbox_files().filter_map(file => move_out(file)).join("") }

pub fn fail_to_print() {
  process = start_command("collect crew")
  process.close_output()
  expect process.wait_for_exit(1m) == 1
  wait(1s)
}

// What status.txt says below the time.
pub fn status_page() -> Text {
  page = read_file("crew/status.txt") else panic("there's no status.txt")
  page.cut('\n').1 else panic("it has no second line")
}

// Whether status.txt lists that worker as held for that row.
pub fn is_held_for(label: Str, row: Int) -> Bool {
  status_page().cut_text("Held by a faulty row:\n").1?.contains("  {label}: row {row} ") == true
}

pub fn expect_no_news_from(rows: [Text]) {
  save_and_wait(rows)
  expect outbox_files().is_empty() and status_page() == all_told
}

// The ways in which the ledger can't be saved, though files can still be moved.
pub type DiskFault = full | failing_syncs | file_too_large

pub fn DiskFault.set(self, is_on: Bool) {
  main_host().edit_disk(disk => match self {
    :full => disk.free_bytes = if is_on { 0 } else { 1_000_000 }
    :failing_syncs => disk.failing_syncs = if is_on { 1_000_000 } else { 0 }
    :file_too_large => disk.max_file_size = if is_on { 10 } else { 1_000_000 }
  })
}

pub fn set_aside(folder: Path) {
  main_host().run_function(() => io.rename(folder, "aside") catch e { panic("{e}") })
}

pub fn each_folder() -> Path { each("crew/outbox", "crew/collected", "crew/state/drafts") }

// Runs the test once for each file operation that `work` makes, and holds the program up just
// before that one while `meanwhile` runs. The second result is none if `work` ended first. `work`
// has to make fewer operations than `limit`.
pub fn at_each_file_operation<A, B>(
  work: concurrent fn() -> A,
  meanwhile: concurrent fn() -> B,
  limit: Int = 120,
) -> (A, B?) {
  operation = each(1..=limit)
  results = sim.pause_at_file_operation(operation, 1m, work, _ => meanwhile())
  if operation == limit { expect results.1 is none }  // So no operation was left out.
  results
}
