// Follows a doubt to everybody whom it could mean, by the cells that rows and workers share.
part of identity

// A remembered worker, a group of rows, or what's in a cell, as `cell_lead` gives it.
type Lead = worker(key: Text) | group(Tag) | cell(Text)

// If a lead is in doubt, so are those that are listed under it.
type Links = Map<Lead, List<Lead>>

// A cell that has slipped is read as another kind, so this drops all that any kind ignores.
fn cell_lead(cell: Str) -> Lead {
  :cell(unicode.name_key(people.number_in(cell) else "").replace(" ", ""))
}

fn cells_of(who: Person) -> List<Lead> {
  [some(copy who.name), copy who.number, copy who.address].filter_map(cell => cell.map(cell_lead))
}

fn Census.links(self) -> Links {
  var links = Links()
  for key in @known {
    var cells = cells_of(@earlier[key].who)
    if @told.accounts.get(key)?.last_collected_person is some(told) { cells.append(cells_of(told)) }

    // An undo in doubt doesn't stand, so it frees no name or number for anybody else.
    if @undos.sure.get(key) is some(undo) {
      cells.append(cells_of(undo.latest))
      links[Lead.worker(key)] = cells_of(Person { ..undo.latest, address: none })
    }

    for cell in cells { links.get_or_insert(cell, []).push(:worker(key)) }
  }

  for tag, group in @groups {
    rows = Lead.group(tag)
    links[rows] = group.flat_map(listing => @leads_from(listing))
    for cell in group.flat_map(listing => cells_of(listing.who)) {
      links.get_or_insert(cell, []).push(rows)
    }

    // A worker and their rows are in doubt together.
    owner = @owner(tag, group)
    if owner is some(key) {
      links[rows].push(:worker(key))
      links.get_or_insert(:worker(key), []).push(rows)
      if @earlier[key].standing == :listed { continue }
    }

    // These may be a namesake's rows with a new number, while their old one is on a faulty row.
    for key in @known_as(group[0].name) {
      if not people.differ(address_of(group), @earlier[key].who.address) {
        links.get_or_insert(:worker(key), []).push(rows)
      }
    }
  }

  links
}

// Cells that agree on one worker lead just to them. Any other leads to everybody who has it.
fn Census.leads_from(self, listing: Listing) -> List<Lead> {
  cells = cells_of(listing.who)
  var keys = copy @known_as(listing.name), leads = List<Lead>(), loose = copy cells
  if listing.number is some(number) and @by_number.get(number) is some(key) { keys.push(key) }
  for key in keys {
    if @may_stem_from_a_slip(key) { continue }
    own = cells_of(@earlier[key].who)
    if cells.count(cell => own.has(cell)) < 2 { continue }
    leads.push(:worker(key))
    loose.retain(cell => not own.has(cell))
  }

  if not leads.is_empty() { return leads + loose }
  loose + listing.rows.flat_map(row => @named_in_error(row))
}

// A row that had slipped when it was first saved reads as a new number, which has no sound row.
fn Census.may_stem_from_a_slip(self, key: Text) -> Bool {
  @earlier[key].who.number is not none and not @told.accounts.has(key) and not @has_coming_trip(key)
}

// Returns the workers whose name has slipped into the row's trip or its date.
fn Census.named_in_error(self, row: Row) -> List<Lead> {
  :faulty(_, date, _) = row.entry else return []
  keys = @known_as(unicode.name_key(row.trip_name)) + @known_as(unicode.name_key(date))
  keys.map(key => Lead.worker(key))
}

// Everything that's linked to a doubt is held by the nearest faulty row.
fn spread(edit doubts: Doubts, links: Links) {
  var waiting = Deque<Lead>()
  for lead, _ in doubts { waiting.push_back(lead) }
  while waiting.pop_front() is some(lead) {
    complaint = copy doubts[lead]
    for next in links.get(lead) else [] {
      if doubts.has(next) { continue }
      doubts[next] = complaint
      waiting.push_back(next)
    }
  }
}
