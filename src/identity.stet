// Decides whose each row of the roster is. A worker keeps one key whatever is corrected about them,
// so their account and their waits never have to move. There are five stages:
//
// 1. Rows that have the very same name, number and address make one *listing*.
// 2. A worker whose rows read as their last collected notice again has their corrections *undone*.
// 3. Each listing gets a *tag*, which is its number or else its name, and those with one tag make
//    a *group*. The one remembered worker whom a group could be is its *owner*. The `Census` has
//    the groups beside the remembered workers.
// 4. Groups and workers are put in *doubt* wherever that would be a guess.
// 5. Each group goes to its owner, or to a new worker if it has none. A worker who's in doubt is
//    held, and rows that are in doubt go to a *stray* unless they agree with their owner.
//
// Stages 2 and 4 are in identity/, and begin in undos.stet and doubts.stet.
part identity/undos, identity/doubts, identity/conflicts, identity/handovers, identity/suspects
part identity/leads

import time { Date }
import unicode
import ./faults { Complaint, RowFault }
import ./half_sorts { StrayTrips }
import ./people { Person }
import ./plans { Trip, is_coming }
import ./roster { Roster, Worker }
import ./sheets { Row }

// What the ledger says of each worker who has an account.
pub data Told { today: Date, accounts: Map<Text, Summary> = Map() }

pub data Summary {
  last_posted_name: Text,  // for a worker who leaves, and has nothing but a name
  last_collected_person: Person? = none,
  has_coming_trip: Bool,
}

// The rows that say just the same about who their worker is. `name` and `number` are for comparing.
type Listing { who: Person, name: Text, number: Text?, rows: List<read Row> }

// Whether all that these rows say of their worker is true of that person. Blank cells say nothing.
fn Listing.agrees_with(self, who: Person) -> Bool {
  @name == who.name_key()
    and (@number is none or @number == who.number_key())
    and (@who.address is none or @who.address == who.address)
}

// This is the test for a faulty row. Its name alone isn't enough, since that may be a namesake's or
// have slipped from another column.
fn Listing.agrees_in_two_cells(self, who: Person) -> Bool {
  @agrees_with(who) and (@number is not none or @who.address is not none)
}

// What a row goes by.
type Tag = number(Text) | name(Text)

// The listings that have one tag, and so should be one worker's.
type Group = List<Listing>

type Census {
  earlier: read Roster,  // with the undos applied
  undos: read Undos,
  told: read Told,
  // The keys of the workers who are remembered.
  known: Set<Text> = Set(),
  by_number: Map<Text, Text> = Map(),
  by_name: Map<Text, List<Text>> = Map(),
  // What the new roster has.
  numbers_named: Map<Text, Set<Text>> = Map(),
  groups: Map<Tag, Group> = Map(),
  takers: Map<Text, List<Tag>> = Map(),  // the new numbers that could take over each worker
}

// Returns the workers on these rows, and then those from `earlier` who have none left.
pub fn identify(take rows: List<Row>, earlier: Roster, told: Told) -> Roster {
  listings = listings_in(rows)
  named = listings.group_by(listing => copy listing.name)
  undos = Undos.of(named, earlier, told)
  restored = undos.applied_to(earlier)
  var (crew, keys) = Census.of(listings, restored else earlier, undos, told).assign()
  var strays = StrayTrips.new()
  for row in take rows {
    edit worker = crew[keys[row.who]]
    repeats_a_stray = strays.note_row(row, worker)
    worker.add_row(row, repeats_a_stray)
  }

  crew
}

// Stage 1.
fn listings_in(rows: [Row]) -> List<Listing> {
  var listings = Map<Person, Listing>()
  for row in rows {
    who = row.who
    if not listings.has(who) {
      listings[who] = Listing { who, name: who.name_key(), number: who.number_key(), rows: [] }
    }

    listings[who].rows.push(row)
  }

  listings.values()
}

// Stage 3.
fn Census.of(listings: [Listing], earlier: Roster, undos: Undos, told: Told) -> Census {
  var census = Census { earlier, undos, told }
  for listing in listings {
    number = listing.number else continue
    census.numbers_named.get_or_insert(listing.name, Set()).add(number)
  }

  census.index_known_workers(Set.of(listings.filter_map(listing => copy listing.number)))
  for listing in listings {
    census.groups.get_or_insert(census.tag_of(listing), []).push(listing)
  }

  census.takers = census.find_takers()
  census
}

fn Census.index_known_workers(edit self, numbers: Set<Text>) {
  var namesakes = Map<Text, Int>()
  for _, worker in @earlier {
    if worker.standing != :stray { namesakes.increment(worker.who.name_key()) }
  }

  for key in @told.accounts.keys() + @earlier.keys() {
    worker = @earlier.get(key) else continue
    name = worker.who.name_key()

    // Somebody who came and went untold may have been typed by mistake, so they put nobody in
    // doubt.
    is_renamed = worker.who.number_key() is some(its)
      and numbers.has(its)
      and @numbers_named.get(name)?.has(its) != true
    is_a_mistake = worker.standing == :departed
      and not @told.accounts.has(key)
      and (namesakes[name] > 1 or is_renamed)
    if is_a_mistake or worker.standing == :stray or not @known.add(key) { continue }
    @by_name.get_or_insert(name, []).push(key)
    if worker.who.number_key() is some(number) { @by_number[number] = key }
  }
}

fn Census.known_as(self, name: Str) -> [Text] { @by_name.get(name) else [] }

// A row with no number has that of its name, in this roster or else as remembered.
fn Census.tag_of(self, listing: Listing) -> Tag {
  if listing.number is some(number) { return :number(number) }
  if @numbers_named.get(listing.name) is some(numbers) {
    if numbers.size == 1 { return :number(numbers.keys()[0]) }
  } else if @known_as(listing.name) is [key] and @earlier[key].who.number_key() is some(number) {
    return :number(number)
  }

  :name(listing.name)
}

// Returns the keys of the remembered workers whose rows these could be.
fn Census.candidates(self, tag: Tag, group: Group) -> List<Text> {
  match tag {
    :number(number) if @by_number.has(number) => [@by_number[number]]
    :number(_) if second_name(group) is not none or second_address(group) is not none => []
    :number(_) => @known_as(group[0].name).filter(key => @can_take_over(group, key))
    :name(name) => copy @known_as(name)
  }
}

fn Census.owner(self, tag: Tag, group: Group) -> Text? {
  if @candidates(tag, group) is [key] { key } else { none }
}

fn Census.find_takers(self) -> Map<Text, List<Tag>> {
  var takers = Map<Text, List<Tag>>()
  for tag, group in @groups {
    if tag is :number(number) and not @by_number.has(number) {
      for key in @candidates(tag, group) { takers.get_or_insert(key, []).push(tag) }
    }
  }

  takers
}

fn Census.can_take_over(self, group: Group, key: Text) -> Bool {
  who = @earlier[key].who
  not @has_number_in_roster(who) and not people.differ(address_of(group), who.address)
}

fn Census.has_number_in_roster(self, who: Person) -> Bool {
  who.number_key() is some(number) and @groups.has(:number(number))
}

fn address_of(group: Group) -> Text? {
  group.first_where(listing => listing.who.address is not none)?.who.address
}

// Stage 5. Returns the workers, as yet with no trips, and the key that each listing belongs to.
fn Census.assign(self) -> (Roster, Map<Person, Text>) {
  doubts = @doubts()
  var crew = Roster(), keys = Map<Person, Text>()

  // Nothing is learned about a worker who's in doubt, so the doubt lasts until it's mended.
  for lead, complaint in doubts {
    :worker(key) = lead else continue
    who = @undos.sure.get(key)?.latest else @earlier[key].who
    crew[key] = Worker {
      who,
      standing: @earlier[key].standing,
      faulty_rows: [:in_doubt(complaint)],
    }
  }

  for tag, group in @groups {
    owner = @owner(tag, group)
    if doubts.get(Lead.group(tag)) is some(complaint) {
      for listing in group {
        if owner is some(key) and listing.stays_with_held(@earlier[key], complaint.fault) {
          keys[listing.who] = key
        } else {
          stray = @new_key(listing, crew)
          crew[stray] = Worker {
            who: listing.who,
            standing: :stray,
            faulty_rows: [:in_doubt(complaint)],
          }

          keys[listing.who] = stray
        }
      }
    } else {
      key = owner else @new_key(group[0], crew)
      crew[key] = Worker { who: @person_in(tag, group) }
      for listing in group { keys[listing.who] = key }
    }
  }

  for key in @known {
    if not crew.has(key) and @after_leaving(key) is some(who) {
      crew[key] = Worker { who, standing: :departed }
    }
  }

  (crew, keys)
}

// Whether these rows go to their held owner and not to a stray, in spite of the fault.
fn Listing.stays_with_held(self, worker: Worker, fault: RowFault) -> Bool {
  worker.standing == :listed
    and @agrees_with(worker.who)
    and (@number is not none or fault is not :either(_, _))
}

// Somebody who has only a name needs no more than their account says, if they have one.
fn Census.after_leaving(self, key: Text) -> Person? {
  who = @earlier[key].who
  if who.number is not none or who.address is not none { return who }
  @told.accounts.get(key).map(account => Person { name: account.last_posted_name })
}

fn Census.new_key(self, listing: Listing, crew: Roster) -> Text {
  var key = copy listing.name
  while @known.has(key) or crew.has(key) { key.add(" {listing.rows[0].position}") }
  key
}

// Of several spellings this takes the same one, in whatever order they come.
fn Census.person_in(self, tag: Tag, group: Group) -> Person {
  number = if tag is :number(its) and @by_number.get(its) is some(key) {
    copy @earlier[key].who.number
  } else {
    group.filter_map(listing => copy listing.who.number).min()
  }

  name = group.map(listing => copy listing.who.name).min() else panic("a group has a listing")
  Person { name, number, address: address_of(group) }
}
