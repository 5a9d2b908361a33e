// The remind command, which prints one worker's coming trips and changes nothing.
import system
import ./people { Person }
import ./roster { Roster }
import ./status

pub type Refusal = nobody(typed: Text) | several(labels: List<Text>) | held(complaints: List<Text>)

Refusal is Shown {
  fn text(self) -> LogLine {
    system.unquoted_line(match self {
      :nobody(typed) => "nobody has the staff number or the name \"{typed}\""
      :several(labels) => "that fits several workers: {labels.join(", ")}"
      :held(complaints) => "that worker is held by a faulty row: {complaints.join("; ")}"
    })
  }
}

// Returns the key of the worker who has that staff number or, if nobody does, that name.
pub fn find_worker(typed: Str, crew: Roster) -> Text {
  cell = roster.tidy(typed)
  wanted = Person { name: cell, number: people.number_in(cell) }
  (number, name) = (wanted.number_key(), wanted.name_key())
  var fits = crew.filter((_, worker) => number is not none and worker.who.number_key() == number)
  if fits.is_empty() {
    fits = crew.filter((_, worker) => worker.who.name_key() == name)
  }

  // A stray isn't counted, since its rows may be one of the others'. But it's always held.
  workers = fits.values().filter(worker => worker.standing != :stray)
  if workers.size > 1 {
    fail Refusal.several(workers.map(worker => worker.who.label()).sorted())
  }

  if fits.any((_, worker) => not worker.faulty_rows.is_empty()) {
    fail Refusal.held(status.complaints_about(fits))
  }

  fits.keys().first() else fail Refusal.nobody(typed)
}
