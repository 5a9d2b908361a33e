// Finds the rows whose worker would be a guess, and everybody whom they could mean.
part of identity

// The faulty row that holds each group of rows, and each remembered worker.
type Doubts { groups: Map<Tag, FaultyRow> = Map(), workers: Map<Text, FaultyRow> = Map() }

fn Census.doubts(self) -> Doubts {
  // A name, with the address that those who could be meant must have, if that's known.
  var doubts = Doubts {}, suspects = Map<(Text, Text?), FaultyRow>()
  clues = Clues { shared_names: @shared_names(), takers: @takers() }
  for tag, group in @groups {
    row = @fault_in(tag, group, clues) else continue
    doubts.groups[tag] = row
    for listing in group {
      is_vouched_for = @is_vouched_for(listing)
      if is_vouched_for and listing.who.address is none { continue }
      address = if is_vouched_for { copy listing.who.address } else { none }
      _ = suspects.get_or_insert((copy listing.name, address), row)
    }
  }

  for key in @known {
    who = @earlier[key].who
    row = suspects.get((who.name_key(), none))
      else suspects.get((who.name_key(), copy who.address))
      else continue
    doubts.workers[key] = row
  }

  // A worker and their rows are in doubt together.
  for tag, group in @groups {
    owner = @owner(tag, group)
    row = copy (doubts.groups.get(tag)
      else suspects.get((copy group[0].name, none))
      else (if owner is some(key) { doubts.workers.get(key) } else { none })
      else continue)
    doubts.groups[tag] = row
    if owner is some(key) { doubts.workers[key] = row }
  }

  doubts
}

// Whether the listing has the number and the name that a worker had in the last roster.
fn Census.is_vouched_for(self, listing: Listing) -> Bool {
  listing.number is some(number)
    and @by_number.get(number) is some(key)
    and @earlier[key].who.name_key() == listing.name
    and @earlier[key].standing == :listed
}

// What only shows across several groups.
type Clues { shared_names: Set<Text>, takers: Map<Text, List<Tag>> }

// Returns the names that several numbers have, unless each has its own address.
fn Census.shared_names(self) -> Set<Text> {
  var names = Set<Text>()
  for name, numbers in @numbers_named {
    if numbers.size == 1 { continue }
    addresses = numbers.filter_map(number => address_of(@groups[Tag.number(number)]))
    if Set.of(addresses).size < numbers.size { names.add(name) }
  }

  names
}

// Returns the new numbers that could take over each worker.
fn Census.takers(self) -> Map<Text, List<Tag>> {
  var takers = Map<Text, List<Tag>>()
  for tag, group in @groups {
    if tag is :number(number) and not @by_number.has(number) {
      for key in @candidates(tag, group) { takers.get_or_insert(key, []).push(tag) }
    }
  }

  takers
}

fn Listing.faulted(self, take fault: RowFault) -> FaultyRow {
  FaultyRow { number: @rows[0].number, fault }
}

fn Census.fault_in(self, tag: Tag, group: Group, clues: Clues) -> FaultyRow? {
  first = group[0]
  if group.first_where(listing => listing.name != first.name) is some(other) {
    return other.faulted(:second_name(other.who.name, first.who.name, first.rows[0].number))
  }

  if tag is :name(name) and @numbers_named.get(name)?.keys() is some([one, other, ..]) {
    return first.faulted(:either(@label_of(one), @label_of(other)))
  }

  candidates = @candidates(tag, group)
  if candidates is [one, other, ..] { return first.faulted(@either(one, other)) }
  if second_address(group) is some(row) { return row }
  if candidates is [key] {
    who = @earlier[key].who
    if who.name_key() != first.name and @is_another_travelling(first.name, tag) {
      return first.faulted(:taken_name(who.label(), first.who.name))
    }

    if clues.takers.get(key)?.first_where(taker => taker != tag) is some(rival) {
      return first.faulted(:rival_number(who.label(), @groups[rival][0].rows[0].number))
    }
  }

  if clues.shared_names.has(first.name) { first.faulted(:shared_name) } else { none }
}

fn Census.label_of(self, number: Text) -> Text {
  @person_in(:number(number), @groups[Tag.number(number)]).label()
}

fn Census.either(self, key: Text, other: Text) -> RowFault {
  :either(@earlier[key].who.label(), @earlier[other].who.label())
}

fn second_address(group: Group) -> FaultyRow? {
  first = try group.first_where(listing => listing.who.address is not none)
  other = try group.first_where(listing => people.differ(listing.who.address, first.who.address))
  other.faulted(:second_address(try other.who.address, try first.who.address, first.rows[0].number))
}

// Whether somebody of that name has a coming trip, besides the worker who has just been given it.
fn Census.is_another_travelling(self, name: Text, tag: Tag) -> Bool {
  @known_as(name).any(key => @has_coming_trip(key))
    or @numbers_named[name].any(number => tag != :number(number) and @has_coming_row(number))
}

// It may be one that they've been told of, or one in this roster or the last.
fn Census.has_coming_trip(self, key: Text) -> Bool {
  @told.accounts.get(key)?.has_coming_trip == true
    or @earlier[key].has_coming_trip(@told.today)
    or (@earlier[key].who.number_key() is some(number) and @has_coming_row(number))
}

fn Census.has_coming_row(self, number: Text) -> Bool {
  @groups.get(Tag.number(number)) is some(group) and group.any(listing => {
    listing.rows.any(row => row.entry is :sound(trip) and trip.date >= @told.today)
  })
}
