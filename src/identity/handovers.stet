// Finds the rows that would hand a worker's trip to somebody else, but may only be a correction.
part of identity

// The key of the worker who would lose the trip, and the group that has its row.
type Handover { from: Text, to: Tag, complaint: Complaint }

// All that a row with no number says, besides its worker's name. A faulty row has no Trip.
type RestOfRow { trip_name: Text, trip: Trip?, address: Text? }

// A numbered worker's row that has no number would go to a new person, if its name were corrected.
fn Census.respelled_rows(self) -> List<Handover> {
  var lost = Map<RestOfRow, List<Text>>()
  for key in @known {
    worker = @earlier[key]
    for (trip_name, address) in worker.unnumbered_rows {
      if not @is_losing(key, trip_name) { continue }
      for trip in [some(copy worker.plans[trip_name]), none] {
        lost.get_or_insert(RestOfRow { trip_name, trip, address }, []).push(key)
      }
    }
  }

  if lost.is_empty() { return [] }
  var found = List<Handover>()
  for tag, group in @groups {
    if not @has_unknown_name(tag, group) { continue }
    for listing in group.filter(its => its.number is none) {
      for row in listing.rows {
        trip: Trip? = if row.entry is :sound(its) { its } else { none }
        rest = RestOfRow { trip_name: row.trip_name, trip, address: row.who.address }
        edit keys = lost.get(rest) else continue
        for key in keys {
          fault = RowFault.either(@earlier[key].who.label(), row.who.name)
          complaint = Complaint { position: row.position, fault }
          found.push(Handover { from: key, to: tag, complaint })
        }

        keys.truncate(1)  // They're all held now, and one is enough to name.
      }
    }
  }

  found
}

// Whether the rows' name is nobody's, or is only somebody's through an undo.
fn Census.has_unknown_name(self, tag: Tag, group: Group) -> Bool {
  if @owner(tag, group) is some(key) and @undos.sure.get(key) is some(undo) {
    return undo.latest.name_key() != group[0].name
  }

  tag is :name(name) and @known_as(name).is_empty()
}

// An undo that can't stand, as when it's made a row at a time, mustn't hand a trip to somebody
// else.
fn Census.unsure_undos(self) -> List<Handover> {
  var found = List<Handover>()
  for key, undo in @undos.unsure {
    tag = @tag_of(undo.listing)
    group = @groups[tag]
    if @owner(tag, group) is some(owner)
        and (owner == key or undo.listing.agrees_with(@earlier[owner].who)) {
      continue
    }

    for listing in group {
      row = listing.rows.first_where(its => @is_losing(key, its.trip_name)) else continue
      fault = RowFault.either(undo.latest.label(), undo.to.label())
      complaint = Complaint { position: row.position, fault }
      found.push(Handover { from: key, to: tag, complaint })
    }
  }

  found
}

// Whether it's a coming trip of a numbered worker's, and none of their rows has it any more.
fn Census.is_losing(self, key: Text, trip: Text) -> Bool {
  worker = @earlier[key]
  number = worker.who.number_key() else return false
  tags = [Tag.number(number)] + (@takers.get(key) else [])
  is_coming(worker.plans.get(trip), @told.today)
    and not tags.any(tag => @groups.get(tag) is some(group) and has_trip_named(group, trip))
}
