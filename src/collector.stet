// The collect command. Any rename out of the outbox collects a notice, but this one checks the
// roster first. So an undone change isn't sent even if the watcher has yet to notice, or is down.
import error
import io
import system
import tasks
import time { Date }
import ./folders { Folders }
import ./identity { Told }
import ./memory
import ./notices { Notice }
import ./outbox { is_still_true }
import ./roster { Roster }
import ./roster_file { RosterFile }
import ./unsent { InHand }

// How the roster's file looked just before it was last read, and when that was.
type Look { stat: io.Stat?, at: MonotonicTime }

// Repeats each notice that an earlier run may not have printed. Then it moves each that's still
// true to collected/, and prints it. A cancel stops it between two notices.
pub fn run(place: Folders, today: Date) {
  // No notice is taken without a check of its own, and no check without a new look at the roster.
  claim before unsent.take_from_outbox(_, file) {
    last is_still_true(notice: checked) returned true and file == checked.file_name()
  }

  claim before is_still_true { keep_up.calls.size > is_still_true.calls.size }

  // Repeats come before any other notice.
  claim before repeat(_, _) { unsent.take_from_outbox never called }

  // The claims on these three functions cover all that's printed.
  claim never uses io.write_stdout except [print]
  claim never uses print except [repeat, take_and_print]

  accounts = outbox.read_ledger(place)
  io.make_folders(place.collected())
  io.make_folders(place.unsent())
  for file in unsent.files(place) {
    stop_if_canceled()
    as_cleanup(() => repeat(place, file))
  }

  waiting = accounts.posted()
  crew = if waiting.is_empty() { Roster() } else { memory.recall(place, accounts, today) }
  var roster = RosterFile.new(place.roster(), crew), last_look: Look? = none
  told = accounts.summary(today)
  for (worker, notice) in waiting {
    // A slow reader can keep this loop going while the coordinator saves again.
    keep_up(edit roster, edit last_look, place, told)
    if not is_still_true(notice, worker, accounts, roster, today) { continue }
    stop_if_canceled()
    as_cleanup(() => take_and_print(place, notice))
  }

  as_cleanup(() => unsent.sync(place))
}

fn repeat(place: Folders, file: Str) {
  // A notice that was taken before is only printed with its mark.
  claim before print(_, _, text) { last notices.as_repeat returned marked and text == marked }

  claim if succeeds {
    after unsent.take_again(_, _) returned some(_) { print returned _ }
  }

  taken = unsent.take_again(place, file) else return
  text = notices.as_repeat(taken.text())
  print(place, taken, text)
}

// A notice counts as told once it has moved, so a cancel mustn't come between these two steps.
fn take_and_print(place: Folders, notice: Notice) {
  // A notice is printed unmarked only by the collector whose rename took it.
  claim before print(_, _, _) {
    any unsent.take_from_outbox(_, _) returned taken { taken is not none }
  }

  // That collector always goes on to `print`, unless it's killed first.
  claim after unsent.take_from_outbox(_, _) returned some(_) { print called }

  file = notice.file_name()
  taken = unsent.take_from_outbox(place, file) catch e {
    if e.reason is :missing { fail e }

    // A rename can take effect and then fail to be synced.
    fail error.other("{file} wasn't printed, and is left for the next collect: {e.reason}")
  }

  if take taken is some(in_hand) { print(place, in_hand, notice.text()) }
}

fn print(place: Folders, take notice: InHand, text: Str) {
  // A notice stays among the unsent until all of it has been written.
  claim before InHand.mark_printed(_, _) { io.write_stdout returned _ }
  claim if succeeds { io.write_stdout returned _ }

  notice.copy_to_collected(place) catch e {
    fail error.other("{notice.file} wasn't printed, since collected/ can't take it: {e.reason}")
  }

  io.write_stdout("{text}\n") catch e {
    fail error.other("{notice.file} was collected, but couldn't be printed: {e.reason}")
  }

  notice.mark_printed(place)
}

fn stop_if_canceled() {
  if tasks.is_canceled() {
    fail error.other("interrupted, so the rest are still in the outbox")
  }
}

// Reading a large roster for every notice would be slow. But an edit can keep a file's size and
// time, so a reading is only trusted for a moment.
fn keep_up(edit roster: RosterFile, edit last_look: Look?, place: Folders, told: Told) {
  claim if succeeds { roster.state is :accepted }

  look = Look { stat: io.stat(place.roster()), at: Clock.monotonic() }
  is_fresh = roster.state is :accepted
    and last_look is some(last)
    and look.stat is not none
    and look.stat == last.stat
    and look.at < last.at + roster_file.recheck_time
  if is_fresh { return }

  wait_for_whole(edit roster, told)
  last_look = look
}

pub fn wait_for_whole(edit roster: RosterFile, told: Told) {
  loop {
    _ = roster.refresh(told)
    stop_if_canceled()
    match roster.state {
      :accepted => return
      :refused(why) => fail error.other("roster.csv is refused: {system.unquoted_line(why)}")
      :being_saved => _ = tasks.sleep(roster_file.recheck_time)
    }
  }
}
