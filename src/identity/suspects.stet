// Finds the faulty rows that may not be their owner's, as when their cells have slipped.
part of identity

// A row with a bad date, or with no trip or a repeated one, may have its other cells wrong too.
type Suspect { tag: Tag, owner: Text?, leads: List<Lead>, has_slipped: Bool, complaint: Complaint }

// Returns the first such row of each listing that isn't plainly one worker's.
fn Census.suspects(self) -> List<Suspect> {
  var found = List<Suspect>()
  for tag, group in @groups {
    (owner, repeats) = (@owner(tag, group), repeated_trips(group))
    for listing in group {
      if owner is some(key) and listing.agrees_in_two_cells(@earlier[key].who) { continue }
      complaint = listing.first_complaint(repeats) else continue
      has_slipped = owner is some(key) and listing.has_slipped(@earlier[key])
      found.push(Suspect { tag, owner, leads: @leads_from(listing), has_slipped, complaint })
    }
  }

  found
}

fn repeated_trips(group: Group) -> Set<Str> {
  var seen = Set<Str>(), repeats = Set<Str>()
  for listing in group {
    for row in listing.rows {
      if not seen.add(row.trip_name) { repeats.add(row.trip_name) }
    }
  }

  repeats
}

// Each row of a repeated trip counts, since their order doesn't say which is the wrong one.
fn Listing.first_complaint(self, repeats: Set<Str>) -> Complaint? {
  @rows.first_where(row => row.entry is not :sound(_) or repeats.has(row.trip_name))?.complaint()
}

// A slip is when cells have moved sideways, so that the name, the number or the address is really
// another of that worker's cells.
fn Listing.has_slipped(self, worker: Worker) -> Bool {
  who = worker.who
  own = cells_of(who) + worker.plans.map((trip, _) => cell_lead(trip))
  (@name != who.name_key() and own.has(cell_lead(@who.name)))
    or (@who.number is some(number) and @number != who.number_key() and own.has(cell_lead(number)))
    or (@who.address is some(address) and address != who.address and own.has(cell_lead(address)))
}

// Whether the row has slipped, it could be a remembered worker's besides its owner's, or other rows
// could be theirs.
fn Suspect.is_in_doubt(self, links: Links) -> Bool {
  if @has_slipped { return true }
  if @owner is some(key) and links[Lead.worker(key)].any(rows => rows != :group(@tag)) {
    return true
  }

  @leads.any(lead => match lead {
    :worker(key) => @owner != key
    :cell(_) => (links.get(lead) else []).any(next => next is :worker(key) and @owner != key)
    :group(_) => false
  })
}
