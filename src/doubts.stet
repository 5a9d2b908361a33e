// Finds the rows whose worker would be a guess, and everybody whom they could mean.
part of identity

// Each remembered worker, group of rows and cell that's in doubt, with the complaint that put it
// there. A cell holds nobody itself, but it passes the doubt on to everybody who has it.
type Doubts = Map<Lead, Complaint>

fn Census.doubts(self) -> Doubts {
  var doubts = Doubts()
  clues = Clues { shared_names: @shared_names(), takers: @takers() }
  for tag, group in @groups {
    row = @fault_in(tag, group, clues) else continue
    doubts[Lead.group(tag)] = row
    if @owner(tag, group) is some(key) { doubts[Lead.worker(key)] = row }

    // These faults can be in the address, so it doesn't tell one namesake from another.
    for listing in group {
      if not @keeps_name_and_number(listing) {
        _ = doubts.get_or_insert(cell_lead(listing.name), row)
      }
    }
  }

  @doubt_respelled_rows(edit doubts, clues)
  @doubt_unsure_undos(edit doubts, clues)
  suspects = @suspects()
  if doubts.is_empty() and suspects.is_empty() { return doubts }

  links = @links()
  for suspect in suspects {
    if suspect.has_slipped or suspect.is_in_doubt(links) {
      _ = doubts.get_or_insert(:group(suspect.tag), suspect.row)
    }
  }

  spread(edit doubts, links)
  doubts
}

// A row with a bad date, or with no trip or a repeated one, may have its other cells wrong too.
type Suspect { tag: Tag, owner: Text?, leads: List<Lead>, has_slipped: Bool, row: Complaint }

// Returns the first such row of each listing that isn't plainly one worker's.
fn Census.suspects(self) -> List<Suspect> {
  var found = List<Suspect>()
  for tag, group in @groups {
    (owner, repeats) = (@owner(tag, group), repeated_trips(group))
    for listing in group {
      if owner is some(key) and listing.agrees_in_two_cells(@earlier[key].who) { continue }
      row = listing.first_complaint(repeats) else continue
      has_slipped = owner is some(key) and listing.has_slipped(@earlier[key])
      found.push(Suspect { tag, owner, leads: @leads_from(listing), has_slipped, row })
    }
  }

  found
}

fn repeated_trips(group: Group) -> Set<Str> {
  var seen = Set<Str>(), repeats = Set<Str>()
  for listing in group {
    for row in listing.rows {
      if not seen.add(row.trip_name) { repeats.add(row.trip_name) }
    }
  }

  repeats
}

// Each row of a repeated trip counts, since their order doesn't say which is the wrong one.
fn Listing.first_complaint(self, repeats: Set<Str>) -> Complaint? {
  @rows.first_where(row => row.entry is not :sound(_) or repeats.has(row.trip_name))?.complaint()
}

// A slip is when cells have moved sideways, so that the name, the number or the address is really
// another of that worker's cells.
fn Listing.has_slipped(self, worker: Worker) -> Bool {
  who = worker.who
  own = cells_of(who) + worker.plans.map((trip, _) => cell_lead(trip))
  (@name != who.name_key() and own.has(cell_lead(@who.name)))
    or (@who.number is some(number) and @number != who.number_key() and own.has(cell_lead(number)))
    or (@who.address is some(address) and address != who.address and own.has(cell_lead(address)))
}

// Whether the listing has the number and the name that a worker had in the last roster.
fn Census.keeps_name_and_number(self, listing: Listing) -> Bool {
  listing.number is some(number)
    and @by_number.get(number) is some(key)
    and @earlier[key].who.name_key() == listing.name
    and @earlier[key].standing == :listed
}

// What only shows across several groups.
type Clues { shared_names: Set<Text>, takers: Map<Text, List<Tag>> }

// Returns the names that several numbers have, unless each has its own address.
fn Census.shared_names(self) -> Set<Text> {
  var names = Set<Text>()
  for name, numbers in @numbers_named {
    if numbers.size == 1 { continue }
    var taken = Set<Text>()
    for number in numbers {
      own = Set.of(@groups[Tag.number(number)].filter_map(listing => copy listing.who.address))
      if own.is_empty() or taken.has_any(own) { names.add(name) }
      taken.add_all(own)
    }
  }

  names
}

// Returns the new numbers that could take over each worker.
fn Census.takers(self) -> Map<Text, List<Tag>> {
  var takers = Map<Text, List<Tag>>()
  for tag, group in @groups {
    if tag is :number(number) and not @by_number.has(number) {
      for key in @candidates(tag, group) { takers.get_or_insert(key, []).push(tag) }
    }
  }

  takers
}

fn Listing.complaint(self, take fault: RowFault) -> Complaint {
  Complaint { position: @rows[0].position, fault }
}

fn Census.fault_in(self, tag: Tag, group: Group, clues: Clues) -> Complaint? {
  first = group[0]
  if second_name(group) is some(row) { return row }
  if tag is :name(name) and @numbers_named.get(name)?.keys() is some([one, other, ..]) {
    return first.complaint(:either(@label_of(one), @label_of(other)))
  }

  candidates = @candidates(tag, group)
  if candidates is [one, other, ..] { return first.complaint(@either(one, other)) }
  if second_address(group) is some(row) { return row }
  if candidates is [key] {
    who = @earlier[key].who
    if who.name_key() != first.name and @is_another_travelling(first.name, tag) {
      return first.complaint(:taken_name(who.label(), first.who.name))
    }

    if clues.takers.get(key)?.first_where(taker => taker != tag) is some(rival) {
      return first.complaint(:rival_number(who.label(), @groups[rival][0].rows[0].position))
    }
  }

  if clues.shared_names.has(first.name) { return first.complaint(:shared_name) }
  :number(number) = tag else return none
  @renumbered_namesake(number, group) else @namesakes_row(number, group, candidates.first())
}

// A worker whose number is changed to a namesake's would lose their trips to that namesake. It
// shows if their address comes along, or if their rows go just as the namesake's come back.
fn Census.renumbered_namesake(self, number: Text, group: Group) -> Complaint? {
  key = try @by_number.get(number)
  address = address_of(group)
  has_moved = address is not none and address != @earlier[key].who.address
  has_returned = @earlier[key].standing == :departed
  if not has_moved and not has_returned { return none }
  for other in @known_as(group[0].name) {
    namesake = @earlier[other]
    could_be_meant = (has_moved and address == namesake.who.address)
      or (has_returned and namesake.standing == :listed and @can_take_over(group, other))
    if other != key and could_be_meant and @has_coming_trip(other) {
      return group[0].complaint(@either(key, other))
    }
  }

  none
}

// Looks for a row with no number that goes to this one by its name, but may be a namesake's.
fn Census.namesakes_row(self, number: Text, group: Group, owner: Text?) -> Complaint? {
  if group.all(listing => listing.number is not none) { return none }
  numbered = group.filter(listing => listing.number is not none)
  address = address_of(numbered)
  for listing in group {
    if listing.number is not none or (address is not none and listing.who.address == address) {
      continue
    }

    for key in @known_as(listing.name) {
      worker = @earlier[key]
      if @has_number_in_roster(worker.who) { continue }

      // Somebody who's being taken over keeps their rows, unless the new number has that trip too.
      row = listing.rows.first_where(its => if owner == key {
        has_trip_named(numbered, its.trip_name)
      } else {
        worker.who.number is not none and @is_coming(worker.plans.get(its.trip_name))
      }) else continue

      return Complaint {
        position: row.position,
        fault: :either(@label_of(number), worker.who.label()),
      }
    }
  }

  none
}

fn has_trip_named(group: Group, name: Str) -> Bool {
  group.any(listing => listing.rows.any(row => row.trip_name == name))
}

fn Census.is_coming(self, trip: read Trip?) -> Bool {
  trip is some(known) and known.date >= @told.today
}

// All that a row with no number says, besides its worker's name. A faulty row has no Trip.
type RestOfRow { trip_name: Text, trip: Trip?, address: Text? }

// A numbered worker's row that has no number would go to a new person, if its name were corrected.
fn Census.doubt_respelled_rows(self, edit doubts: Doubts, clues: Clues) {
  var lost = Map<RestOfRow, List<Text>>()
  for key in @known {
    worker = @earlier[key]
    for (trip_name, address) in worker.unnumbered_rows {
      if not @is_losing(key, trip_name, clues) { continue }
      for trip in [some(copy worker.plans[trip_name]), none] {
        lost.get_or_insert(RestOfRow { trip_name, trip, address }, []).push(key)
      }
    }
  }

  if lost.is_empty() { return }
  for tag, group in @groups {
    if not @has_unknown_name(tag, group) { continue }
    for listing in group.filter(its => its.number is none) {
      for row in listing.rows {
        trip: Trip? = if row.entry is :sound(its) { its } else { none }
        rest = RestOfRow { trip_name: row.trip_name, trip, address: row.who.address }
        edit keys = lost.get(rest) else continue
        for key in keys {
          fault = RowFault.either(@earlier[key].who.label(), row.who.name)
          doubt_both(edit doubts, key, tag, Complaint { position: row.position, fault })
        }

        keys.truncate(1)  // They're all held now, and one is enough to name.
      }
    }
  }
}

// Whether the rows' name is nobody's, or is only somebody's through an undo.
fn Census.has_unknown_name(self, tag: Tag, group: Group) -> Bool {
  if @owner(tag, group) is some(key) and @undos.sure.get(key) is some(undo) {
    return undo.now.name_key() != group[0].name
  }

  tag is :name(name) and @known_as(name).is_empty()
}

// Whether it's a coming trip of a numbered worker's, and none of their rows has it any more.
fn Census.is_losing(self, key: Text, trip: Text, clues: Clues) -> Bool {
  worker = @earlier[key]
  number = worker.who.number_key() else return false
  tags = [Tag.number(number)] + (clues.takers.get(key) else [])
  @is_coming(worker.plans.get(trip))
    and not tags.any(tag => @groups.get(tag) is some(group) and has_trip_named(group, trip))
}

fn doubt_both(edit doubts: Doubts, key: Text, tag: Tag, row: Complaint) {
  _ = doubts.get_or_insert(:worker(key), row)
  _ = doubts.get_or_insert(:group(tag), row)
}

fn Census.label_of(self, number: Text) -> Text {
  @person_in(:number(number), @groups[Tag.number(number)]).label()
}

fn Census.either(self, key: Text, other: Text) -> RowFault {
  :either(@earlier[key].who.label(), @earlier[other].who.label())
}

fn second_name(group: Group) -> Complaint? {
  first = group[0]
  other = try group.first_where(listing => listing.name != first.name)
  other.complaint(:second_name(other.who.name, first.who.name, first.rows[0].position))
}

fn second_address(group: Group) -> Complaint? {
  first = try group.first_where(listing => listing.who.address is not none)
  other = try group.first_where(listing => people.differ(listing.who.address, first.who.address))
  other.complaint(
    :second_address(try other.who.address, try first.who.address, first.rows[0].position)
  )
}

// Whether somebody of that name has a coming trip, besides the worker who has just been given it.
fn Census.is_another_travelling(self, name: Text, tag: Tag) -> Bool {
  @known_as(name).any(key => @has_coming_trip(key))
    or @numbers_named[name].any(number => tag != :number(number) and @has_coming_row(number))
}

// It may be one that they've been told of, or one in this roster or the last.
fn Census.has_coming_trip(self, key: Text) -> Bool {
  @told.accounts.get(key)?.has_coming_trip == true
    or @earlier[key].has_coming_trip(@told.today)
    or (@earlier[key].who.number_key() is some(number) and @has_coming_row(number))
}

fn Census.has_coming_row(self, number: Text) -> Bool {
  @groups.get(Tag.number(number)) is some(group) and group.any(listing => {
    listing.rows.any(row => row.entry is :sound(trip) and @is_coming(trip))
  })
}
