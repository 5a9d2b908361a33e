// Stage 2: finds the workers whose corrections have been undone, back to their last collected
// notice.
part of identity

// Who a worker is as of the last roster, who they would be again, and the rows that say so.
type Undo { latest: Person, to: Person, listing: Listing }

// Each is under its worker's key.
type Undos { sure: Map<Text, Undo> = Map(), unsure: Map<Text, Undo> = Map() }

// The listings, by their names.
type Listings = Map<Text, List<Listing>>

fn Undos.of(named: Listings, earlier: Roster, told: Told) -> Undos {
  var undos = Undos {}
  told_numbers =
    Set.of(told.accounts.filter_map((_, account) => account.last_collected_person?.number_key()))
  for key, account in told.accounts {
    collected = account.last_collected_person else continue
    worker = earlier.get(key) else continue
    undos.sure[key] = undo_of(worker.who, collected, named, told_numbers) else continue
  }

  while undos.drop_clashes(named, earlier, told) {}

  // Workers who have been corrected into each other would otherwise swap back, with no edit.
  sure = undos.sure.values()
  if sure.all(undo => sure.any(other => undo.listing.agrees_with(other.latest))) {
    undos.sure.clear()
  }

  undos
}

// Looks for rows that read as the worker's last collected notice, and not as they're remembered.
fn undo_of(latest: Person, collected: Person, named: Listings, told_numbers: Set<Text>) -> Undo? {
  from named, collected

  if latest == collected { return none }
  rows = listings_agreeing_with(collected, named)
  listing = try rows.first_where(
    its => its.who.address == collected.address and not its.agrees_with(latest)
  )

  // As ever, rows with no number keep the latest, unless another worker may be going back to that.
  is_kept = rows.all(its => its.number is none)
    and latest.number_key() is some(its)
    and not told_numbers.has(its)
  number = if is_kept { copy latest.number } else { copy collected.number }
  Undo { latest, to: Person { ..collected, number }, listing }
}

fn listings_agreeing_with(who: Person, named: Listings) -> List<Listing> {
  (named.get(who.name_key()) else []).filter(listing => listing.agrees_with(who))
}

// Drops each undo whose number or rows would be somebody else's too, or that would leave some of
// its worker's rows to nobody. Returns true if there were any, since others may have relied on
// them.
fn Undos.drop_clashes(edit self, named: Listings, earlier: Roster, told: Told) -> Bool {
  if @sure.is_empty() { return false }
  var holders = Map<Text?, Int>(), crew = Map<Text, List<Person>>()
  for key, worker in earlier {
    who = @sure.get(key)?.to else worker.who
    is_listed = worker.standing == :listed or @sure.has(key)
    if is_listed or told.accounts.has(key) { holders.increment(who.number_key()) }
    if is_listed { crew.get_or_insert(who.name_key(), []).push(who) }
  }

  clashes = @sure.filter((_, undo) => {
    (undo.to.number is not none and holders[undo.to.number_key()] > 1)
      or named[undo.listing.name].any(listing => {
        is_theirs = listing.agrees_with(undo.to)
        others = listing.count_agreeing(crew) - if is_theirs { 1 } else { 0 }
        others > 0 and (is_theirs or listing.number is none)
      })
      or listings_agreeing_with(undo.latest, named)
        .any(listing => listing.count_agreeing(crew) == 0)
  })

  @sure.retain((key, _) => not clashes.has(key))
  for key, undo in clashes { @unsure[key] = undo }
  not clashes.is_empty()
}

fn Listing.count_agreeing(self, crew: Map<Text, List<Person>>) -> Size {
  (crew.get(@name) else []).count(who => @agrees_with(who))
}

// Returns none if there's nothing to undo, which saves a copy.
fn Undos.applied_to(self, earlier: Roster) -> Roster? {
  if @sure.is_empty() { return none }
  var crew = copy earlier
  for key, undo in @sure { crew[key].who = undo.to }
  crew
}
