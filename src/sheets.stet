// Reads the coordinator's CSV file. A row that was skipped would look like a cancelled trip, so a
// faulty one holds its worker. If it's not clear whose row it is, the whole file is refused.
//
// So would a row that hasn't been saved yet, which is why one row has to count the others, as in
// "TRIPS,42". A file that's cut short has lost that row, has fewer trips than it says, or stops
// where a trip or the count could go on.
import csv
import time { Date }
import unicode
import ./faults { Complaint, RowFault }
import ./people { Person }
import ./plans { Detail, Trip }

// A trip's row. `who` is just what the row says, which may not be all that's known of its worker.
pub data Row { position: Int, who: Person, trip_name: Text, entry: Entry }

pub type Entry = sound(Trip) | faulty(fault: RowFault, date: Text, details: List<Detail>)

// This is for a row that's faulty in itself, or else repeats a trip.
pub fn Row.complaint(self) -> Complaint {
  fault = match @entry {
    :faulty(its, _, _) => copy its
    :sound(_) => RowFault.repeated_trip(@who.name, @trip_name)
  }

  Complaint { position: @position, fault }
}

pub data Sheet { rows: List<Row>, has_send_to: Bool }

pub type Problem =
  | not_utf8
  | not_csv(csv.ParseError)
  | missing_column(Text)
  | repeated_column(Text)
  | bad_row(position: Int, fault: RowFault)
  | no_count(found: Int)
  | wrong_count(stated: Text, found: Int)
  | unfinished_row

pub fn Problem.message(self) -> Text {
  match self {
    :not_utf8 => "it isn't UTF-8 text, so save it as CSV UTF-8"
    :not_csv(cause) => "{cause}"
    :missing_column(column) => "its first row has no \"{column}\" heading"
    :repeated_column(column) => "its first row has the heading \"{column}\" twice"
    :bad_row(position, fault) => Complaint { position, fault }.message()
    :no_count(found) => "it has no TRIPS row. If it's complete, add the row TRIPS,{found}"
    :wrong_count(stated, found) => "its TRIPS row says {stated}, but it has {found}"
    :unfinished_row => "its last row has no line break after it, so it may be cut short"
  }
}

pub fn parse(bytes: [u8]) -> Sheet {
  // A file that stops inside a number is refused, so no count can have lost a digit.
  claim if bytes.last() is some('0'..='9') { fails }

  text = bytes.utf8() else fail Problem.not_utf8
  parse_rows(text) catch csv.ParseError(cause) { fail Problem.not_csv(cause) }
}

fn parse_rows(text: Str) -> Sheet {
  claim if ends_in_digit(text) { fails }

  var rows = csv.reader(text, separator_of(text))
  columns = Columns.of(next_cells(edit rows) else [])
  var trips = List<Row>(), stated: Text? = none, ends_with_count = false
  while next_cells(edit rows) is some(cells) {
    kind = columns.kind_of(cells)
    ends_with_count = kind is :count(_)
    match kind {
      :trip => trips.push(columns.row_of(cells, rows.row_number)) catch RowFault(fault) {
        fail Problem.bad_row(rows.row_number, fault)
      }
      :count(some(count)) if stated is none => stated = count
      :count(_) => fail Problem.bad_row(rows.row_number, :bad_count_row)
      :notes => {}
    }
  }

  // A trip that's cut off in its last cell would still be counted, and "TRIPS,1" may be all that's
  // been saved of "TRIPS,12". A count that's followed by a separator or a quote is finished.
  is_unfinished = if ends_with_count {
    ends_in_digit(text) or ends_in_digit(unicode.trim_where(text, is_invisible))
  } else {
    not text.ends_with("\n")
  }

  if is_unfinished { fail Problem.unfinished_row }
  check_count(trips, stated)
  Sheet { rows: trips, has_send_to: columns.send_to is not none }
}

const separators: List<csv.Separator> = [',', ';', '\t', '|']

// Returns the one that finds the most required headings. The order of the other rows can't sway it.
fn separator_of(text: Str) -> csv.Separator {
  separators.min_by(separator => -required_headings(text, separator)) else panic("there are four")
}

fn required_headings(text: Str, separator: csv.Separator) -> Size {
  var rows = csv.reader(text, separator)
  headings = next_cells(edit rows) catch _ { return 0 }
  (headings else []).count(heading => unicode.lower(heading) is "worker" | "trip" | "date")
}

fn ends_in_digit(text: Str) -> Bool { text.bytes.last() is some('0'..='9') }

fn check_count(trips: [Row], stated: Text?) {
  claim succeeds == (stated is some(count) and count == "{trips.size}")

  found = trips.size
  count = stated else fail Problem.no_count(found)

  // These are compared as text. If 07 were allowed, it could be cut to 0, which cancels everything.
  if count != "{found}" { fail Problem.wrong_count(count, found) }
}

// Returns the tidied cells of the next row that has anything in it.
fn next_cells(edit rows: csv.Reader) -> List<Text>? {
  while rows.next() {
    cells = rows.row.map(cell => tidy(cell))
    if cells.any(cell => cell.chars.any(c => c < ' ' or c is '\u{7f}'..='\u{9f}')) {
      fail Problem.bad_row(rows.row_number, :control_character)
    }

    if cells.any(cell => not cell.is_empty()) { return cells }
  }

  none
}

// Removes the differences that a reader couldn't see, and keeps a cell to one line of a notice.
pub fn tidy(cell: Str) -> Text {
  visible = unicode.split_where(cell, is_invisible).join("")
  words = unicode.split_where(visible, c => c.is_space()).filter(word => not word.is_empty())
  unicode.nfc(words.join(" "))
}

// Pasted text often has these. The two joiners aren't among them, since they shape some letters.
fn is_invisible(c: Char) -> Bool {
  unicode.is_default_ignorable(c)
    and unicode.category(c) == :format
    and c is not '\u{200c}' | '\u{200d}'
}

// The position of each column. `details` is sorted by heading.
type Columns {
  count: Size,
  worker: Size,
  trip: Size,
  date: Size,
  staff_number: Size?,
  send_to: Size?,
  details: List<(Text, Size)>,
  private: Set<Size>,
}

fn Columns.of(headings: [Text]) -> Columns {
  var positions = Map<Text, Size>(), private = Set<Size>()
  for at, heading in headings {
    if is_private(heading) {
      private.add(at)
      continue
    }

    column = unicode.lower(heading)
    if positions.has(column) { fail Problem.repeated_column(column) }
    positions[column] = at
  }

  worker = positions.swap_remove("worker") else fail Problem.missing_column("worker")
  trip = positions.swap_remove("trip") else fail Problem.missing_column("trip")
  date = positions.swap_remove("date") else fail Problem.missing_column("date")
  staff_number = positions.swap_remove(people.number_column)
  send_to = positions.swap_remove(people.address_column)
  details = positions.map((column, at) => (copy column, at)).sorted()
  Columns { count: headings.size, worker, trip, date, staff_number, send_to, details, private }
}

// Such a column is the coordinator's own, and no part of anybody's plans.
fn is_private(heading: Str) -> Bool { heading.is_empty() or heading.starts_with("#") }

// The count's row has none if its number is missing, or isn't all that follows the word.
type RowKind = trip | count(Text?) | notes

// Notes are ignored on any row, but the count itself may be in a private column.
fn Columns.kind_of(self, cells: [Text]) -> RowKind {
  for at, cell in cells {
    if cell.equals_no_case_ascii("trips") { return :count(@count_from(cells, at + 1)) }
    if not cell.is_empty() and not @private.has(at) { return :trip }
  }

  :notes
}

fn Columns.count_from(self, cells: [Text], start: Size) -> Text? {
  var count: Text? = none
  for at in start..cells.size {
    if cells[at].is_empty() { continue }
    if count is none { count = cells[at] } else if not @private.has(at) { return none }
  }

  count
}

// Fails only if the row names no worker, or its cells may be in the wrong columns.
fn Columns.row_of(self, cells: [Text], position: Int) -> Row {
  if cells.size != @count { fail RowFault.wrong_length }
  who = Person {
    name: required(cells[@worker], "worker"),
    number: if @staff_number is some(at) { people.number_in(cells[at]) } else { none },
    address: if @send_to is some(at) and not cells[at].is_empty() { cells[at] } else { none },
  }

  details = @details.filter_map(((column, at)) => {
    if cells[at].is_empty() { none } else { Detail { column, value: cells[at] } }
  })

  trip_name = unicode.upper(cells[@trip])
  date = @date_of_trip(cells) catch fault {
    return Row { position, who, trip_name, entry: :faulty(fault, cells[@date], details) }
  }

  Row { position, who, trip_name, entry: :sound(Trip { date, details }) }
}

fn Columns.date_of_trip(self, cells: [Text]) -> Date {
  _ = required(cells[@trip], "trip")
  date_text = required(cells[@date], "date")
  Date.parse(date_text) else fail RowFault.bad_date(date_text)
}

fn required(cell: Str, column: Str) -> Str {
  if cell.is_empty() { fail RowFault.empty_cell(column) }
  cell
}
