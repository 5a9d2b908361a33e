// The crew as the roster has them: who each worker is, their plans, and any rows that hold them.
import json { Json }
import time { Date }
import ./faults { FaultyRow }
import ./people { Person }
import ./plans { Plans }
import ./sheets { Entry, Row }

// Somebody who has departed has no rows left. A stray is nobody, and stands for rows whose worker
// is in doubt.
pub type Standing = listed | departed | stray

pub Standing is Json

pub data Worker {
  who: Person,
  standing: Standing = :listed,
  plans: Plans = Map(),
  faulty_rows: List<FaultyRow> = [],
  doubtful_rows: List<Row> = [],      // those that are faulty in themselves, or repeat a trip
  doubtful_trips: Set<Text> = Set(),  // the names of the trips on those rows
  repeated_trips: List<Text> = [],    // a trip's name for each of those rows that repeats it
  // If they have a number, the trip's name and the address on each row that doesn't.
  unnumbered_rows: Set<(Text, Text?)> = Set(),
}

pub Worker is Json {
  skip faulty_rows
  skip doubtful_rows
}

pub fn Worker.add_row(edit self, take row: Row) {
  if row.who.number is none and @who.number is not none {
    @unnumbered_rows.add((copy row.trip_name, copy row.who.address))
  }

  is_repeat = @plans.has(row.trip_name) or @doubtful_trips.has(row.trip_name)
  if row.entry is :sound(_) and not is_repeat {
    Row { trip_name, entry, .. } = take row
    if take entry is :sound(trip) { @plans[trip_name] = trip }
    return
  }

  if is_repeat { @repeated_trips.push(row.trip_name) }
  @faulty_rows.push(row.as_faulty())
  @doubtful_trips.add(row.trip_name)
  @doubtful_rows.push(row)
}

pub fn Worker.has_coming_trip(self, today: Date) -> Bool {
  @plans.any((_, trip) => trip.date >= today)
}

// The workers, each under a key that's made from the name that they first had.
pub type Roster = Map<Text, Worker>

// A held worker's plans aren't known, so they mustn't be told anything.
pub fn is_held(roster: Roster, key: Str) -> Bool {
  roster.get(key) is some(worker) and not worker.faulty_rows.is_empty()
}

pub fn held_workers(roster: Roster) -> Set<Text> {
  Set.of(roster.keys().filter(key => is_held(roster, key)))
}

// Unlike `==`, this ignores faulty rows, and the workers' names, numbers and addresses.
pub fn has_same_plans(one: Roster, other: Roster) -> Bool {
  one.count((_, worker) => not worker.plans.is_empty())
      == other.count((_, worker) => not worker.plans.is_empty())
    and one.all((key, worker) => worker.plans.is_empty() or other.get(key)?.plans == worker.plans)
}

// Takes each held worker's trips to be as they were in `earlier`, except where a sound row says
// otherwise. So neither a faulty row nor putting it back counts as shuffling.
pub fn fill_in_held_plans(edit roster: Roster, earlier: Roster) {
  for key in held_workers(roster) {
    edit worker = roster[key]
    sound = replace(edit worker.plans, earlier.get(key)?.plans else Plans())
    if worker.standing == :stray { continue }
    if earlier.get(key) is some(before) { worker.unnumbered_rows.add_all(before.unnumbered_rows) }
    for name, trip in sound {
      if not worker.doubtful_trips.has(name) { worker.plans[name] = trip }
    }
  }
}

// A sort that's written over `earlier` and stops partway leaves the count right, with some of the
// old rows repeated and others gone. If `roster` looks like that, this returns a repeated row.
// If saves may have been missed since `earlier`, or it's in doubt whose a row is, any exact copy
// may be of an old row.
pub fn sign_of_half_sort(roster: Roster, earlier: Roster, has_missed_saves: Bool) -> FaultyRow? {
  (repeats, earlier_repeats) = (count_repeats(roster), count_repeats(earlier))
  if repeats.is_empty() { return none }
  if not earlier.any((key, worker) => cancels_any(roster, key, worker.plans)) { return none }
  var were_faulty = Set<(Text, Text)>()
  for _, worker in earlier {
    for trip in worker.doubtful_trips { were_faulty.add((worker.who.name_key(), copy trip)) }
  }

  for key, worker in roster {
    is_unknown = has_missed_saves or worker.standing == :stray
    var seen = Set<(Text, Entry)>()
    for row in worker.doubtful_rows {
      repeat = (worker.who.name_key(), copy row.trip_name)
      is_copy = not seen.add((copy row.trip_name, copy row.entry)) or is_planned_for(row, worker)
      may_be_old =
        were_faulty.has(repeat) or (earlier.get(key) is some(was) and is_planned_for(row, was))
      is_new = (repeats.get(repeat) else 0) > (earlier_repeats.get(repeat) else 0)
      if is_new and (may_be_old or (is_unknown and is_copy)) { return as_repeat(row) }
    }
  }

  none
}

// Any other fault is beside the point, since mending it wouldn't bring back the row that has gone.
fn as_repeat(row: Row) -> FaultyRow {
  if row.trip_name.is_empty() { return row.as_faulty() }
  FaultyRow { number: row.number, fault: :repeated_trip(row.who.name, row.trip_name) }
}

fn is_planned_for(row: Row, worker: Worker) -> Bool {
  row.entry is :sound(trip) and worker.plans.get(row.trip_name) == trip
}

// Counts the repeated rows, by the names of their worker and their trip.
fn count_repeats(roster: Roster) -> Map<(Text, Text), Int> {
  var counts = Map<(Text, Text), Int>()
  for _, worker in roster {
    for trip in worker.repeated_trips { counts.increment((worker.who.name_key(), copy trip)) }
  }

  counts
}

fn cancels_any(roster: Roster, key: Str, plans: Plans) -> Bool {
  not is_held(roster, key) and plans.any((name, _) => roster.get(key)?.plans.get(name) is none)
}
