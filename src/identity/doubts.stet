// Stage 4: finds the rows whose worker would be a guess, and everybody whom they could mean.
//
// A doubt begins in one of three ways, each of which has its own file:
//
// - A conflict is a group whose names, numbers and addresses don't point to just one worker.
// - A handover is a row that would take a worker's trip to somebody else, but may be a correction.
// - A suspect is a faulty row, whose other cells may be wrong too.
//
// It then spreads, as leads.stet says, to everybody whom those rows could mean.
part of identity

// Each remembered worker, group of rows and cell that's in doubt, with the complaint that put it
// there. A cell holds nobody itself, but it passes the doubt on to everybody who has it.
type Doubts = Map<Lead, Complaint>

fn Census.doubts(self) -> Doubts {
  var doubts = @conflicts()
  for handover in @respelled_rows() + @unsure_undos() {
    _ = doubts.get_or_insert(:worker(handover.from), handover.complaint)
    _ = doubts.get_or_insert(:group(handover.to), handover.complaint)
  }

  suspects = @suspects()
  if doubts.is_empty() and suspects.is_empty() { return doubts }  // Most rosters need no links.

  links = @links()
  for suspect in suspects {
    if suspect.is_in_doubt(links) {
      _ = doubts.get_or_insert(:group(suspect.tag), suspect.complaint)
    }
  }

  spread(edit doubts, links)
  doubts
}

// The trip may be one that they've been told of, or one in this roster or the last.
fn Census.has_coming_trip(self, key: Text) -> Bool {
  @told.accounts.get(key)?.has_coming_trip == true
    or plans.has_coming_trip(@earlier[key].plans, @told.today)
    or (@earlier[key].who.number_key() is some(number) and @has_coming_row(number))
}

fn Census.has_coming_row(self, number: Text) -> Bool {
  @groups.get(Tag.number(number)) is some(group) and group.any(listing => {
    listing.rows.any(row => row.entry is :sound(trip) and is_coming(trip, @told.today))
  })
}

fn has_trip_named(group: Group, name: Str) -> Bool {
  group.any(listing => listing.rows.any(row => row.trip_name == name))
}
