// Decides whose each row of the roster is.
import ./roster { Roster, Row, Worker }

pub fn identify(take rows: List<Row>) -> Roster {
  var crew = Roster()
  for row in take rows {
    edit worker = crew.get_or_insert(row.who.name_key(), Worker { who: row.who })

    // Of several spellings this keeps the same one, in whatever order they come.
    if row.who.name < worker.who.name { worker.who.name = row.who.name }
    worker.who.number = worker.who.number else row.who.number
    worker.who.address = worker.who.address else row.who.address
    worker.add_row(row)
  }

  crew
}
