// Who a worker is, and where their notices go. None of this is part of their plans.
//
// Corrections mean that a worker can be three different Persons at once, so each name says which:
//
// - The *latest* is `Worker.who`, from the roster. New notices and reminders go to it.
// - The *last posted* is on their newest notice, even if that was withdrawn.
// - The *last collected* is on the last notice that they got. An undo goes back to it.
import json { Json }
import unicode

pub const number_column = "staff number"
pub const address_column = "send to"

// `name` is spelled as the coordinator typed it.
pub data Person { name: Text, number: Text? = none, address: Text? = none }

pub Person is Json

pub fn Person.name_key(self) -> Text { unicode.name_key(@name) }

pub fn Person.number_key(self) -> Text? { @number.map(number => number.replace(" ", "")) }

// Whether there are two addresses, and they aren't the same.
pub fn differ(address: Text?, other: Text?) -> Bool {
  address is not none and other is not none and address != other
}

// The case of a name doesn't matter.
pub fn Person.is_same_as(self, other: Person) -> Bool {
  @number == other.number and @address == other.address and @name_key() == other.name_key()
}

// As in "Ann Berg (417)".
pub fn Person.label(self) -> Text {
  if @number is some(number) { "{@name} ({number})" } else { @name }
}

// Returns the staff number in a cell as it's shown, or none if the cell is blank.
pub fn number_in(cell: Str) -> Text? {
  if cell.is_empty() { return none }
  number = cell[cell.skip(0, padding)..]
  if number.is_empty() { "0" } else { unicode.upper(number) }
}

const padding = ascii_set("0 ")
