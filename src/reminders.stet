// The remind command, which prints one worker's coming trips and changes nothing.
//
// Those are the trips as the worker was last told them. If it showed a change that's still waiting
// and that was then undone, no notice would put them right.
import error
import io
import system
import time { Date }
import ./collector
import ./folders { Folders }
import ./ledger { Ledger }
import ./memory
import ./notices { Reminder }
import ./outbox
import ./people { Person }
import ./roster { Roster }
import ./roster_file { RosterFile }
import ./sheets
import ./status

type Refusal = nobody(typed: Text) | several(labels: List<Text>) | held(complaints: List<Text>)

Refusal is Shown {
  fn text(self) -> LogLine {
    system.unquoted_line(match self {
      :nobody(typed) => "nobody has the staff number or the name \"{typed}\""
      :several(labels) => "that fits several workers: {labels.join(", ")}"
      :held(complaints) => "that worker is held by a faulty row: {complaints.join("; ")}"
    })
  }
}

pub fn run(place: Folders, typed: Str, today: Date) {
  // Asking for a reminder changes no file, and so no notice and no notice's number.
  claim never uses files except [files.read]

  // The claims on `print` cover all that's printed.
  claim never uses io.write_stdout except [print]
  claim if succeeds { print returned _ }

  var file = RosterFile.new(place.roster())
  loop {
    // The watcher saves who a worker is before their account, so the accounts are read first.
    accounts = outbox.peek(place, today)
    told = accounts.summary(today)
    file.start_over(memory.recall(place, accounts, today), told)
    _ = file.refresh(told)
    if file.state is :accepted { return print(typed, file, accounts, today) }

    // Meanwhile a notice may be collected, or the watcher may accept a correction.
    collector.wait_for_whole(edit file, told)
  }
}

fn print(typed: Str, file: RosterFile, accounts: Ledger, today: Date) {
  proved require file.state is :accepted
  claim if succeeds { io.write_stdout returned _ }

  // One worker's key gives both the heading and the trips.
  claim before Reminder.text(shown) {
    last find_worker returned found and is_reminder_for(shown, found, file.crew, accounts, today)
  }

  claim before io.write_stdout(_) { Reminder.text returned _ }

  key = find_worker(typed, file.crew)
  reminder = Reminder { to: file.crew[key].who, trips: accounts.coming_trips(key, today) }
  io.write_stdout("{reminder.text()}\n") catch e {
    fail error.other("the reminder couldn't be printed: {e.reason}")
  }

  if not accounts.news_for(key, file.crew, today).is_empty() {
    label = system.unquoted_line(reminder.to.label())
    Log.line("tell-the-crew: {label} has changes that are left for a notice, and aren't shown")
  }
}

// It has that worker's latest name, number and address, and just the coming trips that they know.
spec fn is_reminder_for(
  reminder: Reminder,
  key: Text,
  crew: Roster,
  accounts: Ledger,
  today: Date,
) -> Bool {
  crew.get(key)?.who == reminder.to
    and not ledger.has_faulty_row(crew, key)
    and every name: Text { reminder.trips.get(name) == accounts.known(key, name, today) }
}

// Returns the key of the worker who has that staff number or, if nobody does, that name.
fn find_worker(typed: Str, crew: Roster) -> Text {
  claim if succeeds { crew.has(result) and not ledger.has_faulty_row(crew, result) }
  claim if succeeds {
    wanted = as_in_roster(typed)
    crew[result].who.name_key() == wanted.name_key()
      or (wanted.number is not none and crew[result].who.number_key() == wanted.number_key())
  }

  wanted = as_in_roster(typed)
  (number, name) = (wanted.number_key(), wanted.name_key())
  var fits = crew.filter((_, worker) => number is not none and worker.who.number_key() == number)
  if fits.is_empty() {
    fits = crew.filter((_, worker) => worker.who.name_key() == name)
  }

  // A stray isn't counted, since its rows may be one of the others'. But it's always held.
  workers = fits.values().filter(worker => worker.standing != :stray)
  if workers.size > 1 {
    fail Refusal.several(workers.map(worker => worker.who.label()).sorted())
  }

  if fits.any((_, worker) => not worker.faulty_rows.is_empty()) {
    fail Refusal.held(status.complaints_about(fits))
  }

  fits.keys().first() else fail Refusal.nobody(typed)
}

fn as_in_roster(typed: Str) -> Person {
  cell = sheets.tidy(typed)
  Person { name: cell, number: people.number_in(cell) }
}
