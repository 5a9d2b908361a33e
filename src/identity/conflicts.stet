// Finds the groups whose names, numbers and addresses don't point to just one worker.
part of identity

fn Census.conflicts(self) -> Doubts {
  var doubts = Doubts()
  shared_names = @shared_names()
  for tag, group in @groups {
    complaint = @conflict_in(tag, group, shared_names) else continue
    doubts[Lead.group(tag)] = complaint
    if @owner(tag, group) is some(key) { doubts[Lead.worker(key)] = complaint }

    // These faults can be in the address, so it doesn't tell one namesake from another.
    for listing in group {
      if @keeps_name_and_number(listing) { continue }
      _ = doubts.get_or_insert(cell_lead(listing.name), complaint)
    }
  }

  doubts
}

// Whether the listing has the number and the name that a worker had in the last roster.
fn Census.keeps_name_and_number(self, listing: Listing) -> Bool {
  listing.number is some(number)
    and @by_number.get(number) is some(key)
    and @earlier[key].who.name_key() == listing.name
    and @earlier[key].standing == :listed
}

// Returns the names that several numbers have, unless each has its own address.
fn Census.shared_names(self) -> Set<Text> {
  var names = Set<Text>()
  for name, numbers in @numbers_named {
    if numbers.size == 1 { continue }
    var taken = Set<Text>()
    for number in numbers {
      own = Set.of(@groups[Tag.number(number)].filter_map(listing => copy listing.who.address))
      if own.is_empty() or taken.has_any(own) { names.add(name) }
      taken.add_all(own)
    }
  }

  names
}

fn Listing.complaint(self, take fault: RowFault) -> Complaint {
  Complaint { position: @rows[0].position, fault }
}

fn Census.conflict_in(self, tag: Tag, group: Group, shared_names: Set<Text>) -> Complaint? {
  first = group[0]
  if second_name(group) is some(complaint) { return complaint }
  if tag is :name(name) and @numbers_named.get(name)?.keys() is some([one, other, ..]) {
    return first.complaint(:either(@label_of(one), @label_of(other)))
  }

  candidates = @candidates(tag, group)
  if candidates is [one, other, ..] { return first.complaint(@either(one, other)) }
  if second_address(group) is some(complaint) { return complaint }
  if candidates is [key] {
    who = @earlier[key].who
    if who.name_key() != first.name and @is_another_travelling(first.name, tag) {
      return first.complaint(:taken_name(who.label(), first.who.name))
    }

    if @takers.get(key)?.first_where(taker => taker != tag) is some(rival) {
      return first.complaint(:rival_number(who.label(), @groups[rival][0].rows[0].position))
    }
  }

  if shared_names.has(first.name) { return first.complaint(:shared_name) }
  :number(number) = tag else return none
  @renumbered_namesake(number, group) else @namesakes_row(number, group, candidates.first())
}

// A worker whose number is changed to a namesake's would lose their trips to that namesake. It
// shows if their address comes along, or if their rows go just as the namesake's come back.
fn Census.renumbered_namesake(self, number: Text, group: Group) -> Complaint? {
  key = try @by_number.get(number)
  address = address_of(group)
  has_moved = address is not none and address != @earlier[key].who.address
  has_returned = @earlier[key].standing == :departed
  if not has_moved and not has_returned { return none }
  for other in @known_as(group[0].name) {
    namesake = @earlier[other]
    could_be_meant = (has_moved and address == namesake.who.address)
      or (has_returned and namesake.standing == :listed and @can_take_over(group, other))
    if other != key and could_be_meant and @has_coming_trip(other) {
      return group[0].complaint(@either(key, other))
    }
  }

  none
}

// Looks for a row with no number that goes to this one by its name, but may be a namesake's.
fn Census.namesakes_row(self, number: Text, group: Group, owner: Text?) -> Complaint? {
  if group.all(listing => listing.number is not none) { return none }
  numbered = group.filter(listing => listing.number is not none)
  address = address_of(numbered)
  for listing in group {
    if listing.number is not none or (address is not none and listing.who.address == address) {
      continue
    }

    for key in @known_as(listing.name) {
      worker = @earlier[key]
      if @has_number_in_roster(worker.who) { continue }

      // Somebody who's being taken over keeps their rows, unless the new number has that trip too.
      row = listing.rows.first_where(its => if owner == key {
        has_trip_named(numbered, its.trip_name)
      } else {
        worker.who.number is not none and is_coming(worker.plans.get(its.trip_name), @told.today)
      }) else continue

      return Complaint {
        position: row.position,
        fault: :either(@label_of(number), worker.who.label()),
      }
    }
  }

  none
}

fn Census.label_of(self, number: Text) -> Text {
  @person_in(:number(number), @groups[Tag.number(number)]).label()
}

fn Census.either(self, key: Text, other: Text) -> RowFault {
  :either(@earlier[key].who.label(), @earlier[other].who.label())
}

fn second_name(group: Group) -> Complaint? {
  first = group[0]
  other = try group.first_where(listing => listing.name != first.name)
  other.complaint(:second_name(other.who.name, first.who.name, first.rows[0].position))
}

fn second_address(group: Group) -> Complaint? {
  first = try group.first_where(listing => listing.who.address is not none)
  other = try group.first_where(listing => people.differ(listing.who.address, first.who.address))
  other.complaint(
    :second_address(try other.who.address, try first.who.address, first.rows[0].position)
  )
}

// Whether somebody of that name has a coming trip, besides the worker who has just been given it.
fn Census.is_another_travelling(self, name: Text, tag: Tag) -> Bool {
  @known_as(name).any(key => @has_coming_trip(key))
    or @numbers_named[name].any(number => tag != :number(number) and @has_coming_row(number))
}
