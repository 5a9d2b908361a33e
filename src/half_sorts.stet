// Tells half of a sort from a roster that really has lost a trip.
//
// A sort that's written over the roster and stops partway leaves the count right, with some of the
// old rows repeated and others gone. So a roster is refused if all of these are true:
//
// - It's the same file and size as the last whole roster.
// - It drops a trip of a worker who isn't held.
// - It newly repeats a row that may be one of the old ones.
import io
import ./faults { Complaint }
import ./plans { Plans }
import ./roster { Roster, Worker }
import ./sheets { Entry, Row }

// What the check has to know of the saves so far.
pub type Lookout {
  whole_stat: io.Stat? = none,    // how the file looked when it last held a whole roster
  has_missed_saves: Bool = true,  // whether a whole roster may have come since the accepted one
}

pub fn Lookout.new() -> Lookout { Lookout {} }

// A whole roster that was replaced before it had settled is a save that was missed.
pub fn Lookout.note_new_contents(edit self, stat: io.Stat?, had_unsettled_roster: Bool) {
  // Any saves may have come since an earlier run, and the last may have overwritten this file.
  if @whole_stat is none { @whole_stat = stat }
  if had_unsettled_roster { @has_missed_saves = true }
}

// This is for every look at a whole roster, since a save may put a new file in its place, even one
// that changes no byte or has yet to settle.
pub fn Lookout.note_whole(edit self, stat: io.Stat?) { @whole_stat = stat }

pub fn Lookout.note_accepted(edit self) { @has_missed_saves = false }
pub fn Lookout.note_restart(edit self) { @has_missed_saves = true }

// Returns why `crew` is refused, if it is. `earlier` is the last roster that was accepted, and
// `stat` is how the file looks now.
pub fn Lookout.refusal(self, crew: Roster, earlier: Roster, stat: io.Stat?) -> Text? {
  if not @is_overwritten(stat) { return none }
  row = try sign_of_half_sort(crew, earlier, @has_missed_saves)
  "{row.message()}, and another worker's trip has gone, so it may be half saved"
}

fn Lookout.is_overwritten(self, stat: io.Stat?) -> Bool {
  stat is some(now)
    and @whole_stat is some(then)
    and now.is_same_file(then)
    and now.size == then.size
}

// Returns a repeated row, if `crew` looks like half of a sort that was written over `earlier`. If
// saves may have been missed since then, or it's in doubt whose a row is, any exact copy may be of
// an old row.
pub fn sign_of_half_sort(crew: Roster, earlier: Roster, has_missed_saves: Bool) -> Complaint? {
  (repeats, earlier_repeats) = (count_repeats(crew), count_repeats(earlier))
  if repeats.is_empty() { return none }
  if not earlier.any((key, worker) => cancels_any(crew, key, worker.plans)) { return none }
  var were_faulty = Set<(Text, Text)>()
  for _, worker in earlier {
    for trip in worker.faulty_trips { were_faulty.add((worker.who.name_key(), copy trip)) }
  }

  for key, worker in crew {
    is_unknown = has_missed_saves or worker.standing == :stray
    var seen = Set<(Text, Entry)>()
    for faulty in worker.faulty_rows {
      :own(row) = faulty else continue
      repeat = (worker.who.name_key(), copy row.trip_name)
      is_copy = not seen.add((copy row.trip_name, copy row.entry)) or is_planned_for(row, worker)
      may_be_old =
        were_faulty.has(repeat) or (earlier.get(key) is some(was) and is_planned_for(row, was))
      is_new = (repeats.get(repeat) else 0) > (earlier_repeats.get(repeat) else 0)
      if is_new and (may_be_old or (is_unknown and is_copy)) { return as_repeat(row) }
    }
  }

  none
}

// Any other fault is beside the point, since mending it wouldn't bring back the row that has gone.
fn as_repeat(row: Row) -> Complaint {
  if row.trip_name.is_empty() { return row.complaint() }
  Complaint { position: row.position, fault: :repeated_trip(row.who.name, row.trip_name) }
}

fn is_planned_for(row: Row, worker: Worker) -> Bool {
  row.entry is :sound(trip) and worker.plans.get(row.trip_name) == trip
}

// Counts the repeated rows, by the names of their worker and their trip.
fn count_repeats(crew: Roster) -> Map<(Text, Text), Int> {
  var counts = Map<(Text, Text), Int>()
  for _, worker in crew {
    for trip in worker.repeated_trips { counts.increment((worker.who.name_key(), copy trip)) }
  }

  counts
}

fn cancels_any(crew: Roster, key: Str, plans: Plans) -> Bool {
  not roster.is_held(crew, key) and plans.any((name, _) => crew.get(key)?.plans.get(name) is none)
}

// A sort that stops inside a row can leave a stray, whose trip the worker's own row repeats further
// down. The two rows go to different workers, so this finds that repeat as the rows are handed out.
pub type StrayTrips { seen: Set<(Text, Text)> = Set() }  // the names of the worker and the trip

pub fn StrayTrips.new() -> StrayTrips { StrayTrips {} }

// Takes each row in turn, with the worker whom it goes to. Returns true if it repeats a stray's.
pub fn StrayTrips.note_row(edit self, row: Row, worker: Worker) -> Bool {
  if worker.faulty_rows.is_empty() { return false }
  trip = (row.who.name_key(), copy row.trip_name)
  if worker.standing != :stray { return @seen.has(trip) }
  @seen.add(trip)
  false
}
