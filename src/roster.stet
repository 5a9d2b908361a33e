// Reads the coordinator's CSV file. A row that was skipped would look like a cancelled trip, so a
// faulty one holds its worker. If it's not clear whose row it is, the whole file is refused.
//
// So would a row that hasn't been saved yet, which is why one row has to count the others, as in
// "TRIPS,42". A file that's cut short has lost that row, has fewer trips than it says, or stops
// where a trip or the count could go on.
import csv
import json { Json }
import time { Date }
import unicode
import ./people { Person }
import ./plans { Detail, Plans, Trip }

// A trip's row. `who` is just what the row says, which may not be all that's known of its worker.
pub data Row { number: Int, who: Person, trip_name: Text, entry: Entry }

pub type Entry = sound(Trip) | faulty(fault: RowFault, date: Text, details: List<Detail>)

pub data Sheet { rows: List<Row>, has_send_to: Bool }

// Somebody who has departed has no rows left. A stray is nobody, and stands for rows whose worker
// is in doubt.
pub type Standing = listed | departed | stray

pub Standing is Json

pub data Worker {
  who: Person,
  standing: Standing = :listed,
  plans: Plans = Map(),
  faulty_rows: List<FaultyRow> = [],
  doubtful_rows: List<Row> = [],      // those that are faulty in themselves, or repeat a trip
  doubtful_trips: Set<Text> = Set(),  // the names of the trips on those rows
  repeated_trips: List<Text> = [],    // a trip's name for each of those rows that repeats it
  // If they have a number, the trip's name and the address on each row that doesn't.
  unnumbered_rows: Set<(Text, Text?)> = Set(),
}

pub Worker is Json {
  skip faulty_rows
  skip doubtful_rows
}

pub fn Worker.has_coming_trip(self, today: Date) -> Bool {
  @plans.any((_, trip) => trip.date >= today)
}

pub data FaultyRow { number: Int, fault: RowFault }

pub fn FaultyRow.message(self) -> Text { "row {@number} {@fault.message()}" }

// The workers, each under a key that's made from the name that they first had.
pub type Roster = Map<Text, Worker>

// A held worker's plans aren't known, so they mustn't be told anything.
pub fn is_held(roster: Roster, key: Str) -> Bool {
  roster.get(key) is some(worker) and not worker.faulty_rows.is_empty()
}

pub fn held_workers(roster: Roster) -> Set<Text> {
  Set.of(roster.keys().filter(key => is_held(roster, key)))
}

// Unlike `==`, this ignores faulty rows, and the workers' names, numbers and addresses.
pub fn has_same_plans(one: Roster, other: Roster) -> Bool {
  one.count((_, worker) => not worker.plans.is_empty())
      == other.count((_, worker) => not worker.plans.is_empty())
    and one.all((key, worker) => worker.plans.is_empty() or other.get(key)?.plans == worker.plans)
}

// Takes each held worker's trips to be as they were in `earlier`, except where a sound row says
// otherwise. So neither a faulty row nor putting it back counts as shuffling.
pub fn fill_in_held_plans(edit roster: Roster, earlier: Roster) {
  for key in held_workers(roster) {
    edit worker = roster[key]
    sound = replace(edit worker.plans, earlier.get(key)?.plans else Plans())
    if worker.standing == :stray { continue }
    if earlier.get(key) is some(before) { worker.unnumbered_rows.add_all(before.unnumbered_rows) }
    for name, trip in sound {
      if not worker.doubtful_trips.has(name) { worker.plans[name] = trip }
    }
  }
}

// A sort that's written over `earlier` and stops partway leaves the count right, with some of the
// old rows repeated and others gone. If `roster` looks like that, this returns a repeated row.
// If saves may have been missed since `earlier`, or it's in doubt whose a row is, any exact copy
// may be of an old row.
pub fn sign_of_half_sort(roster: Roster, earlier: Roster, has_missed_saves: Bool) -> FaultyRow? {
  (repeats, earlier_repeats) = (count_repeats(roster), count_repeats(earlier))
  if repeats.is_empty() { return none }
  if not earlier.any((key, worker) => cancels_any(roster, key, worker.plans)) { return none }
  var were_faulty = Set<(Text, Text)>()
  for _, worker in earlier {
    for trip in worker.doubtful_trips { were_faulty.add((worker.who.name_key(), copy trip)) }
  }

  for key, worker in roster {
    is_unknown = has_missed_saves or worker.standing == :stray
    var seen = Set<(Text, Entry)>()
    for row in worker.doubtful_rows {
      repeat = (worker.who.name_key(), copy row.trip_name)
      is_copy = not seen.add((copy row.trip_name, copy row.entry)) or row.is_planned_for(worker)
      may_be_old =
        were_faulty.has(repeat) or (earlier.get(key) is some(was) and row.is_planned_for(was))
      is_new = (repeats.get(repeat) else 0) > (earlier_repeats.get(repeat) else 0)
      if is_new and (may_be_old or (is_unknown and is_copy)) { return row.as_repeat() }
    }
  }

  none
}

// Any other fault is beside the point, since mending it wouldn't bring back the row that has gone.
fn Row.as_repeat(self) -> FaultyRow {
  if @trip_name.is_empty() { return @as_faulty() }
  FaultyRow { number: @number, fault: :repeated_trip(@who.name, @trip_name) }
}

fn Row.is_planned_for(self, worker: Worker) -> Bool {
  @entry is :sound(trip) and worker.plans.get(@trip_name) == trip
}

// Counts the repeated rows, by the names of their worker and their trip.
fn count_repeats(roster: Roster) -> Map<(Text, Text), Int> {
  var counts = Map<(Text, Text), Int>()
  for _, worker in roster {
    for trip in worker.repeated_trips { counts.increment((worker.who.name_key(), copy trip)) }
  }

  counts
}

fn cancels_any(roster: Roster, key: Str, plans: Plans) -> Bool {
  not is_held(roster, key) and plans.any((name, _) => roster.get(key)?.plans.get(name) is none)
}

pub type Problem =
  | not_utf8
  | not_csv(csv.ParseError)
  | missing_column(Text)
  | repeated_column(Text)
  | bad_row(number: Int, fault: RowFault)
  | no_count(found: Int)
  | wrong_count(stated: Text, found: Int)
  | unfinished_row

pub type RowFault =
  | control_character
  | wrong_length
  | empty_cell(column: Text)
  | bad_date(Text)
  | repeated_trip(worker: Text, name: Text)
  | bad_count_row
  | second_name(name: Text, first: Text, first_row: Int)
  | second_address(address: Text, first: Text, first_row: Int)
  | shared_name
  | taken_name(owner: Text, name: Text)
  | either(one: Text, other: Text)
  | rival_number(worker: Text, other_row: Int)

pub fn Problem.message(self) -> Text {
  match self {
    :not_utf8 => "it isn't UTF-8 text, so save it as CSV UTF-8"
    :not_csv(cause) => "{cause}"
    :missing_column(column) => "its first row has no \"{column}\" heading"
    :repeated_column(column) => "its first row has the heading \"{column}\" twice"
    :bad_row(number, fault) => FaultyRow { number, fault }.message()
    :no_count(found) => "it has no TRIPS row. If it's complete, add the row TRIPS,{found}"
    :wrong_count(stated, found) => "its TRIPS row says {stated}, but it has {found}"
    :unfinished_row => "its last row has no line break after it, so it may be cut short"
  }
}

fn RowFault.message(self) -> Text {
  match self {
    :control_character => "has a control character"
    :wrong_length => "doesn't have one cell for each heading"
    :empty_cell(column) => "has no {column}"
    :bad_date(text) => "has \"{text}\" where a date such as 2027-01-31 should be"
    :repeated_trip(worker, name) => "gives {worker} a second trip named {name}"
    :bad_count_row => "should be the only TRIPS row, and have just a number after that word"
    :second_name(name, first, row) =>
      "gives one staff number a second name: {name}, where row {row} has {first}"
    :second_address(address, first, row) =>
      "gives one worker a second address: {address}, where row {row} has {first}"
    :shared_name => "shares its name with another staff number, so each needs their own address"
    :taken_name(owner, name) => "has the staff number of {owner}, but {name} is another worker"
    :either(one, other) =>
      "could be {one} or {other}, so make its staff number and address say which"
    :rival_number(worker, row) =>
      "and row {row} could each be {worker} with a new staff number, so save the right one first"
  }
}

pub fn parse(bytes: [u8]) -> Sheet {
  // A file that stops inside a number is refused, so no count can have lost a digit.
  claim if bytes.last() is some('0'..='9') { fails }

  text = bytes.utf8() else fail Problem.not_utf8
  parse_rows(text) catch csv.ParseError(cause) { fail Problem.not_csv(cause) }
}

fn parse_rows(text: Str) -> Sheet {
  claim if ends_in_digit(text) { fails }

  var rows = csv.reader(text, separator_of(text))
  columns = Columns.of(next_cells(edit rows) else [])
  var trips = List<Row>(), stated: Text? = none, ends_with_count = false
  while next_cells(edit rows) is some(cells) {
    kind = columns.kind_of(cells)
    ends_with_count = kind is :count(_)
    match kind {
      :trip => trips.push(columns.row_of(cells, rows.row_number)) catch RowFault(fault) {
        fail Problem.bad_row(rows.row_number, fault)
      }
      :count(some(count)) if stated is none => stated = count
      :count(_) => fail Problem.bad_row(rows.row_number, :bad_count_row)
      :notes => {}
    }
  }

  // A trip that's cut off in its last cell would still be counted, and "TRIPS,1" may be all that's
  // been saved of "TRIPS,12". A count that's followed by a separator or a quote is finished.
  is_unfinished = if ends_with_count {
    ends_in_digit(text) or ends_in_digit(unicode.trim_where(text, is_invisible))
  } else {
    not text.ends_with("\n")
  }

  if is_unfinished { fail Problem.unfinished_row }
  check_count(trips, stated)
  Sheet { rows: trips, has_send_to: columns.send_to is not none }
}

const separators: List<csv.Separator> = [',', ';', '\t', '|']

// Returns the one that finds the most required headings. The order of the other rows can't sway it.
fn separator_of(text: Str) -> csv.Separator {
  separators.min_by(separator => -required_headings(text, separator)) else panic("there are four")
}

fn required_headings(text: Str, separator: csv.Separator) -> Size {
  var rows = csv.reader(text, separator)
  headings = next_cells(edit rows) catch _ { return 0 }
  (headings else []).count(heading => unicode.lower(heading) is "worker" | "trip" | "date")
}

fn ends_in_digit(text: Str) -> Bool { text.bytes.last() is some('0'..='9') }

fn check_count(trips: [Row], stated: Text?) {
  claim succeeds == (stated is some(count) and count == "{trips.size}")

  found = trips.size
  count = stated else fail Problem.no_count(found)

  // These are compared as text. If 07 were allowed, it could be cut to 0, which cancels everything.
  if count != "{found}" { fail Problem.wrong_count(count, found) }
}

// Returns the tidied cells of the next row that has anything in it.
fn next_cells(edit rows: csv.Reader) -> List<Text>? {
  while rows.next() {
    cells = rows.row.map(cell => tidy(cell))
    if cells.any(cell => cell.chars.any(c => c < ' ' or c is '\u{7f}'..='\u{9f}')) {
      fail Problem.bad_row(rows.row_number, :control_character)
    }

    if cells.any(cell => not cell.is_empty()) { return cells }
  }

  none
}

// Removes the differences that a reader couldn't see, and keeps a cell to one line of a notice.
pub fn tidy(cell: Str) -> Text {
  visible = unicode.split_where(cell, is_invisible).join("")
  words = unicode.split_where(visible, c => c.is_space()).filter(word => not word.is_empty())
  unicode.nfc(words.join(" "))
}

// Pasted text often has these. The two joiners aren't among them, since they shape some letters.
fn is_invisible(c: Char) -> Bool {
  unicode.is_default_ignorable(c)
    and unicode.category(c) == :format
    and c is not '\u{200c}' | '\u{200d}'
}

// The position of each column. `details` is sorted by heading.
type Columns {
  count: Size,
  worker: Size,
  trip: Size,
  date: Size,
  staff_number: Size?,
  send_to: Size?,
  details: List<(Text, Size)>,
  private: Set<Size>,
}

fn Columns.of(headings: [Text]) -> Columns {
  var positions = Map<Text, Size>(), private = Set<Size>()
  for at, heading in headings {
    if is_private(heading) {
      private.add(at)
      continue
    }

    column = unicode.lower(heading)
    if positions.has(column) { fail Problem.repeated_column(column) }
    positions[column] = at
  }

  worker = positions.swap_remove("worker") else fail Problem.missing_column("worker")
  trip = positions.swap_remove("trip") else fail Problem.missing_column("trip")
  date = positions.swap_remove("date") else fail Problem.missing_column("date")
  staff_number = positions.swap_remove(people.number_column)
  send_to = positions.swap_remove(people.address_column)
  details = positions.map((column, at) => (copy column, at)).sorted()
  Columns { count: headings.size, worker, trip, date, staff_number, send_to, details, private }
}

// Such a column is the coordinator's own, and no part of anybody's plans.
fn is_private(heading: Str) -> Bool { heading.is_empty() or heading.starts_with("#") }

// The count's row has none if its number is missing, or isn't all that follows the word.
type RowKind = trip | count(Text?) | notes

// Notes are ignored on any row, but the count itself may be in a private column.
fn Columns.kind_of(self, cells: [Text]) -> RowKind {
  for at, cell in cells {
    if cell.equals_no_case_ascii("trips") { return :count(@count_from(cells, at + 1)) }
    if not cell.is_empty() and not @private.has(at) { return :trip }
  }

  :notes
}

fn Columns.count_from(self, cells: [Text], start: Size) -> Text? {
  var count: Text? = none
  for at in start..cells.size {
    if cells[at].is_empty() { continue }
    if count is none { count = cells[at] } else if not @private.has(at) { return none }
  }

  count
}

// Fails only if the row names no worker, or its cells may be in the wrong columns.
fn Columns.row_of(self, cells: [Text], number: Int) -> Row {
  if cells.size != @count { fail RowFault.wrong_length }
  who = Person {
    name: required(cells[@worker], "worker"),
    number: if @staff_number is some(at) { people.number_in(cells[at]) } else { none },
    address: if @send_to is some(at) and not cells[at].is_empty() { cells[at] } else { none },
  }

  details = @details.filter_map(((column, at)) => {
    if cells[at].is_empty() { none } else { Detail { column, value: cells[at] } }
  })

  trip_name = unicode.upper(cells[@trip])
  date = @date_of_trip(cells) catch fault {
    return Row { number, who, trip_name, entry: :faulty(fault, cells[@date], details) }
  }

  Row { number, who, trip_name, entry: :sound(Trip { date, details }) }
}

fn Columns.date_of_trip(self, cells: [Text]) -> Date {
  _ = required(cells[@trip], "trip")
  date_text = required(cells[@date], "date")
  Date.parse(date_text) else fail RowFault.bad_date(date_text)
}

pub fn Worker.add_row(edit self, take row: Row) {
  if row.who.number is none and @who.number is not none {
    @unnumbered_rows.add((copy row.trip_name, copy row.who.address))
  }

  is_repeat = @plans.has(row.trip_name) or @doubtful_trips.has(row.trip_name)
  if row.entry is :sound(_) and not is_repeat {
    Row { trip_name, entry, .. } = take row
    if take entry is :sound(trip) { @plans[trip_name] = trip }
    return
  }

  if is_repeat { @repeated_trips.push(row.trip_name) }
  @faulty_rows.push(row.as_faulty())
  @doubtful_trips.add(row.trip_name)
  @doubtful_rows.push(row)
}

// This is for a row that's faulty in itself, or else repeats a trip.
pub fn Row.as_faulty(self) -> FaultyRow {
  fault = match @entry {
    :faulty(its, _, _) => copy its
    :sound(_) => RowFault.repeated_trip(@who.name, @trip_name)
  }

  FaultyRow { number: @number, fault }
}

fn required(cell: Str, column: Str) -> Str {
  if cell.is_empty() { fail RowFault.empty_cell(column) }
  cell
}
