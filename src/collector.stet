// The collect command. Any rename out of the outbox collects a notice, but this one checks the
// roster first. So an undone change isn't sent even if the watcher has yet to notice, or is down.
import error
import io
import system
import tasks
import time { Date }
import ./folders { Folders }
import ./notices { Notice }
import ./outbox { is_still_true }
import ./roster_file { RosterFile }

// How the roster's file looked just before it was last read, and when that was.
type Look { stat: io.Stat?, at: MonotonicTime }

// Moves each notice that's still true to collected/, and prints it. A cancel stops it between two
// notices.
pub fn run(place: Folders, today: Date) {
  // A notice is printed only by the collector whose rename took it.
  claim before io.write_stdout(_) { last take_out returned true }

  // That collector always goes on to print it, unless it's killed first.
  claim after take_out(_, _) returned true { io.write_stdout called }

  // No notice is taken without a check of its own, and no check without a new look at the roster.
  claim before take_out(_, file) {
    last is_still_true(notice: checked) returned true and file == checked.file_name()
  }

  claim before is_still_true { keep_up.calls.size > is_still_true.calls.size }

  accounts = outbox.read_ledger(place)
  io.make_folders(place.collected())
  var roster = RosterFile.new(place.roster()), last_look: Look? = none
  for (worker, notice) in accounts.posted() {
    // A slow reader can keep this loop going while the coordinator saves again.
    keep_up(edit roster, edit last_look, place)
    if not is_still_true(notice, worker, accounts, roster, today) { continue }
    stop_if_canceled()
    as_cleanup(() => hand_over(place, notice))
  }
}

// A notice counts as told once it has moved, so a cancel mustn't come between these two steps.
fn hand_over(place: Folders, notice: Notice) {
  file = notice.file_name()
  if not take_out(place, file) { return }
  io.write_stdout("{notice.text()}\n") catch e {
    fail error.other("{file} was collected, but couldn't be printed: {e.reason}")
  }
}

fn stop_if_canceled() {
  if tasks.is_canceled() {
    fail error.other("interrupted, so the rest are still in the outbox")
  }
}

// Reading a large roster for every notice would be slow. But an edit can keep a file's size and
// time, so a reading is only trusted for a moment.
fn keep_up(edit roster: RosterFile, edit last_look: Look?, place: Folders) {
  claim if succeeds { roster.state is :accepted }

  look = Look { stat: io.stat(place.roster()), at: Clock.monotonic() }
  is_fresh = roster.state is :accepted
    and last_look is some(last)
    and look.stat is not none
    and look.stat == last.stat
    and look.at < last.at + roster_file.recheck_time
  if is_fresh { return }

  wait_for_whole(edit roster)
  last_look = look
}

fn wait_for_whole(edit roster: RosterFile) {
  loop {
    _ = roster.refresh()
    stop_if_canceled()
    match roster.state {
      :accepted => return
      :refused(why) => fail error.other("roster.csv is refused: {system.unquoted_line(why)}")
      :being_saved => _ = tasks.sleep(roster_file.recheck_time)
    }
  }
}

// Returns false if the watcher or another collector got there first.
fn take_out(place: Folders, file: Str) -> Bool {
  claim if succeeds and result { io.rename returned _ }

  outbox.move_out(place, file, place.collected(), durable: true) catch e {
    if e.reason is :missing { fail e }

    // A rename can take effect and then fail to be synced.
    fail error.other("{file} wasn't printed, and may be in collected/ all the same: {e.reason}")
  }
}
