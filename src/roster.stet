// The crew as the roster has them: who each worker is, their plans, and any rows that hold them.
import json { Json }
import ./faults { Complaint }
import ./people { Person }
import ./plans { Plans }
import ./sheets { Row }

// Somebody who has departed has no rows left. A stray is nobody, and stands for rows whose worker
// is in doubt.
pub type Standing = listed | departed | stray

pub Standing is Json

pub data Worker {
  who: Person,
  standing: Standing = :listed,
  plans: Plans = Map(),
  // These hold the worker. They aren't saved, since each reading of the roster finds them again.
  faulty_rows: List<FaultyRow> = [],
  // These two sum up the worker's own faulty rows. They're saved, since the check for half of a
  // sort compares the next roster with them, even after a restart.
  faulty_trips: Set<Text> = Set(),  // the names of those rows' trips
  repeated_trips: List<Text> = [],  // a trip's name for each row that repeats it
  // If they have a number, the trip's name and the address on each row that doesn't.
  unnumbered_rows: Set<(Text, Text?)> = Set(),
}

pub Worker is Json {
  skip faulty_rows
  faulty_trips as "doubtful_trips"  // Existing folders have this name in state/crew.json.
}

pub type FaultyRow =
  | own(Row)             // It's this worker's, but is faulty in itself or repeats a trip.
  | in_doubt(Complaint)  // It could be this worker's, and doubts.stet says why.

pub fn FaultyRow.complaint(self) -> Complaint {
  match self {
    :own(row) => row.complaint()
    :in_doubt(complaint) => complaint
  }
}

// A row that repeats a stray's is faulty, just as one that repeats the worker's own is.
pub fn Worker.add_row(edit self, take row: Row, repeats_a_stray: Bool) {
  if row.who.number is none and @who.number is not none {
    @unnumbered_rows.add((copy row.trip_name, copy row.who.address))
  }

  is_repeat = repeats_a_stray or @plans.has(row.trip_name) or @faulty_trips.has(row.trip_name)
  if row.entry is :sound(_) and not is_repeat {
    Row { trip_name, entry, .. } = take row
    if take entry is :sound(trip) { @plans[trip_name] = trip }
    return
  }

  if is_repeat { @repeated_trips.push(row.trip_name) }
  @faulty_trips.add(row.trip_name)
  @faulty_rows.push(:own(row))
}

// The workers, each under a key that's made from the name that they first had.
pub type Roster = Map<Text, Worker>

// A held worker's plans aren't known, so they mustn't be told anything.
pub fn is_held(roster: Roster, key: Str) -> Bool {
  roster.get(key) is some(worker) and not worker.faulty_rows.is_empty()
}

pub fn held_workers(roster: Roster) -> Set<Text> {
  Set.of(roster.keys().filter(key => is_held(roster, key)))
}

// Unlike `==`, this ignores faulty rows, and the workers' names, numbers and addresses.
pub fn has_same_plans(one: Roster, other: Roster) -> Bool {
  one.count((_, worker) => not worker.plans.is_empty())
      == other.count((_, worker) => not worker.plans.is_empty())
    and one.all((key, worker) => worker.plans.is_empty() or other.get(key)?.plans == worker.plans)
}

// Takes each held worker's trips to be as they were in `earlier`, except where a sound row says
// otherwise. So neither a faulty row nor putting it back counts as shuffling.
pub fn fill_in_held_plans(edit roster: Roster, earlier: Roster) {
  for key in held_workers(roster) {
    edit worker = roster[key]
    sound = replace(edit worker.plans, earlier.get(key)?.plans else Plans())
    if worker.standing == :stray { continue }
    if earlier.get(key) is some(before) { worker.unnumbered_rows.add_all(before.unnumbered_rows) }
    for name, trip in sound {
      if not worker.faulty_trips.has(name) { worker.plans[name] = trip }
    }
  }
}
