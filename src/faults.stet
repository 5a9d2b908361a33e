// What can be wrong with a row of the roster, in the words that the coordinator sees.

// `position` counts the rows as a spreadsheet does, from 1.
pub data Complaint { position: Int, fault: RowFault }

pub fn Complaint.message(self) -> Text { "row {@position} {@fault.message()}" }

pub type RowFault =
  | control_character
  | wrong_length
  | empty_cell(column: Text)
  | bad_date(Text)
  | repeated_trip(worker: Text, name: Text)
  | bad_count_row
  | second_name(name: Text, first: Text, first_row: Int)
  | second_address(address: Text, first: Text, first_row: Int)
  | shared_name
  | taken_name(owner: Text, name: Text)
  | either(one: Text, other: Text)
  | rival_number(worker: Text, other_row: Int)

fn RowFault.message(self) -> Text {
  match self {
    :control_character => "has a control character"
    :wrong_length => "doesn't have one cell for each heading"
    :empty_cell(column) => "has no {column}"
    :bad_date(text) => "has \"{text}\" where a date such as 2027-01-31 should be"
    :repeated_trip(worker, name) => "gives {worker} a second trip named {name}"
    :bad_count_row => "should be the only TRIPS row, and have just a number after that word"
    :second_name(name, first, row) =>
      "gives one staff number a second name: {name}, where row {row} has {first}"
    :second_address(address, first, row) =>
      "gives one worker a second address: {address}, where row {row} has {first}"
    :shared_name => "shares its name with another staff number, so each needs their own address"
    :taken_name(owner, name) => "has the staff number of {owner}, but {name} is another worker"
    :either(one, other) =>
      "could be {one} or {other}, so make its staff number and address say which"
    :rival_number(worker, row) =>
      "and row {row} could each be {worker} with a new staff number, so save the right one first"
  }
}
