// The text of status.txt, which is for a coordinator who never sees the log.
import time { Date }
import zone { LocalTime }
import ./plans { Changes }
import ./roster { Roster }

// One worker's news, and the part of it that's in the outbox.
pub data Entry { name: Text, news: Changes, posted: Changes }

pub type Status =
  | running(entries: List<Entry>, complaints: List<Text>, unaddressed: List<Text>)
  | still_saving
  | stopped(why: Text)

// The time shows whether the watcher is still alive. `unsent` has a label for each notice that
// collect has taken and may not have printed.
pub fn Status.page(self, unsent: [Text], now: LocalTime) -> Text {
  var body = match self {
    :running(entries, complaints, _) =>
      backlog(entries) + section("Held by a faulty row", complaints)
    :still_saving => "Waiting for the roster to finish saving.\n"
    :stopped(why) => "NOTICES HAVE STOPPED, because {why}\n"
  }

  body.add(section("Collected, but perhaps not sent", unsent.sorted()))
  if body.is_empty() { body = "Everybody has been told.\n" }
  if self is :running(_, _, unaddressed) { body.add(section("No address", unaddressed)) }
  "Checked on {now.date} at {now.time.hour.zero_pad(2)}:{now.time.minute.zero_pad(2)}.\n{body}"
}

fn backlog(entries: [Entry]) -> Text {
  var posted = List<Text>(), not_due = List<Text>()
  for entry in entries {
    for trip, _ in entry.news {
      edit lines = if entry.posted.has(trip) { posted } else { not_due }
      lines.push("{entry.name}: {trip}")
    }
  }

  section("Waiting in the outbox", posted.sorted()) + section("Held back for now", not_due.sorted())
}

// Returns a line for each faulty row, by worker and then by row.
pub fn complaints_about(crew: Roster) -> List<Text> {
  held = crew.filter_map((_, worker) => {
    if worker.faulty_rows.is_empty() { return none }
    complaints = worker.faulty_rows.map(row => row.complaint()).sorted_by(its => its.position)
    complaints.map(complaint => "{worker.who.label()}: {complaint.message()}")
  })

  // A worker and the strays that may be theirs can have the same label.
  Set.of(held.sorted().join([])).keys()
}

// Returns a label for each worker who has a coming trip and no address.
pub fn unaddressed(crew: Roster, today: Date) -> List<Text> {
  labels = crew.filter_map((_, worker) => {
    // These faults keep the addresses on a worker's rows from being taken as theirs.
    has_address = worker.who.address is not none or worker.faulty_rows.any(row => {
      row is :in_doubt(doubt) and doubt.fault is :second_address(_, _, _) | :rival_number(_, _)
    })

    if plans.has_coming_trip(worker.plans, today) and not has_address {
      worker.who.label()
    } else {
      none
    }
  })

  labels.sorted()
}

fn section(title: Str, lines: [Text]) -> Text {
  if lines.is_empty() { "" } else { "{title}:\n  {lines.join("\n  ")}\n" }
}
