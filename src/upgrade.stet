// An older version took `staff number` and `send to` for details of a trip, and saved them so.
import ./people
import ./plans { Change, Changes, Detail, Plans, Trip }

fn is_personal(detail: Detail) -> Bool {
  detail.column == people.number_column or detail.column == people.address_column
}

pub fn is_old(trip: read Trip?) -> Bool {
  trip is some(known) and known.details.any(detail => is_personal(detail))
}

pub fn renewed(trip: Trip) -> Trip {
  claim if not is_old(trip) { result == trip }

  Trip { date: trip.date, details: trip.details.filter(detail => not is_personal(detail)) }
}

pub fn renewed_changes(take changes: Changes) -> Changes {
  for _, edit change in changes {
    change = Change { was: change.was.map(renewed), now: change.now.map(renewed) }
  }

  changes
}

// Returns the number and the address on these trips. If they have two numbers they may be two
// workers', so neither is known.
pub fn number_and_address(told: Plans) -> (Text?, Text?) {
  numbers = Set.of(values_in(told, people.number_column).filter_map(cell => people.number_in(cell)))
  if numbers.size > 1 { return (none, none) }
  addresses = Set.of(values_in(told, people.address_column))
  (numbers.keys().first(), if addresses.size == 1 { addresses.keys().first() } else { none })
}

fn values_in(told: Plans, column: Str) -> List<Text> {
  told.filter_map((_, trip) => trip.details.first_where(detail => detail.column == column)?.value)
}
