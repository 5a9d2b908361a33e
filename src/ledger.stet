// Every worker's account.
import json { Json }
import time { Date }
import ./accounts { Account }
import ./identity { Summary, Told }
import ./notices { Notice }
import ./people { Person }
import ./plans { Change, Changes, Plans, Trip, is_coming }
import ./roster { Roster, Worker }
import ./upgrade

// The accounts have the roster's keys. A number is never used twice, even if its notice was
// withdrawn, so a file's name always stands for the same text.
pub type Ledger { accounts: Map<Text, Account> = Map(), last_number: Size = 0 }

pub Ledger is Json { is_saved = true }

pub fn Ledger.new() -> Ledger { Ledger {} }

// What a worker was last told of a trip.
pub spec fn Ledger.told(self, worker: Text, trip: Text) -> Trip? {
  if @accounts.get(worker) is some(account) { account.told.get(trip) } else { none }
}

// The same, if that's for today or later, without any number or address from an older version.
pub spec fn Ledger.known(self, worker: Text, trip: Text, today: Date) -> Trip? {
  if @told(worker, trip) is some(was) and was.date >= today { upgrade.renewed(was) } else { none }
}

// What the roster says of it.
pub spec fn planned(crew: Roster, worker: Text, trip: Text) -> Trip? {
  if crew.get(worker) is some(listed) { listed.plans.get(trip) } else { none }
}

// Whether any of the worker's rows is faulty.
pub spec fn has_faulty_row(crew: Roster, worker: Text) -> Bool {
  crew.get(worker) is some(listed) and listed.faulty_rows.size > 0
}

spec fn has_no_rows(crew: Roster, worker: Text) -> Bool {
  if crew.get(worker) is some(listed) {
    listed.plans.size == 0 and listed.faulty_rows.size == 0
  } else {
    true
  }
}

// What the worker has yet to hear of a trip: the two differ, one of them is today or later, and
// none of the worker's own rows is faulty.
pub spec fn Ledger.owed(self, crew: Roster, worker: Text, trip: Text, today: Date) -> Change? {
  was = @told(worker, trip)
  now = planned(crew, worker, trip)
  matters =
    (was is some(known) and known.date >= today) or (now is some(latest) and latest.date >= today)
  if matters and was != now and not has_faulty_row(crew, worker) {
    Change { was, now }
  } else {
    none
  }
}

// Returns what one worker has yet to hear. Somebody who isn't in the roster has no trips.
pub fn Ledger.news_for(self, worker: Str, crew: Roster, today: Date) -> Changes {
  claim every trip: Text { result.get(trip) == @owed(crew, worker, trip, today) }

  if roster.is_held(crew, worker) { return Changes() }
  nothing = Plans()
  told = @accounts.get(worker)?.told else nothing
  plans.news(told, crew.get(worker)?.plans else nothing, today)
}

// Returns the news for each worker who has any.
pub fn Ledger.news(self, crew: Roster, today: Date) -> Map<Text, Changes> {
  // Everybody gets just their own news, and nobody who has any is left out.
  claim every worker: Text {
    every trip: Text {
      result.get(worker)?.get(trip) == @owed(crew, worker, trip, today)
    }
  }

  claim every _, changes in result { not changes.is_empty() }

  // A worker's own faulty row never cancels their trip, or tells them anything else.
  claim every worker: Text {
    every trip: Text {
      if has_faulty_row(crew, worker) { result.get(worker)?.get(trip) is none }
    }
  }

  // Somebody who has left the roster hears that each of their coming trips is cancelled.
  claim every worker: Text {
    every trip: Text {
      if has_no_rows(crew, worker) and @told(worker, trip) is some(was) and was.date >= today {
        result.get(worker)?.get(trip) == Change { was, now: none }
      }
    }
  }

  var all = Map<Text, Changes>()
  workers = crew.keys() + @accounts.keys().filter(worker => not crew.has(worker))
  prove every worker: Text {
    workers.has(worker) == (crew.has(worker) or @accounts.has(worker))
  }

  for at, worker in workers {
    invariant every done: Text {
      every trip: Text {
        all.get(done)?.get(trip)
          == if workers[..at].has(done) { @owed(crew, done, trip, today) } else { none }
      }
    }

    changes = @news_for(worker, crew, today)
    if not changes.is_empty() { all[worker] = changes }
  }

  all
}

// Returns what a worker was last told of today and later. An account can't be upgraded while it has
// a notice posted, so its trips may still have a number and an address among their details.
pub fn Ledger.coming_trips(self, worker: Str, today: Date) -> Plans {
  claim every name: Text { result.get(name) == @known(worker, name, today) }

  // Nobody learns of a trip or a date this way, which an undo would leave them believing.
  claim every name, trip in result { @told(worker, name)?.date == trip.date }

  var trips = Plans()
  account = @accounts.get(worker) else return trips
  for name, trip in account.told {
    if is_coming(trip, today) { trips[name] = upgrade.renewed(trip) }
  }

  trips
}

// Returns each worker's posted notice, oldest first.
pub fn Ledger.posted(self) -> List<(Text, Notice)> {
  claim every entry in result { identical(@posted_to(entry.0), some(entry.1)) }
  claim every worker, account in @accounts {
    account.posted is none or any entry in result { entry.0 == worker }
  }

  @accounts
    .filter_map((worker, account) => account.posted.map(notice => (copy worker, copy notice)))
    .sorted_by(((_, notice)) => notice.number)
}

// Returns the workers who have a notice posted, oldest first.
pub fn Ledger.with_notices(self) -> List<Text> {
  claim every worker: Text { result.has(worker) == (@posted_to(worker) is not none) }

  @posted().map(((worker, _)) => copy worker)
}

pub fn Ledger.posted_to(self, worker: Str) -> read Notice? { @accounts.get(worker)?.posted }

// For somebody who isn't in `crew`, the last posted person is the latest that's known.
pub fn Ledger.latest_person(self, worker: Str, crew: Roster) -> Person {
  crew.get(worker)?.who
    else @accounts.get(worker)?.last_posted_person()
    else panic("nobody has that key")
}

pub fn Ledger.summary(self, today: Date) -> Told {
  var told = Told { today }
  for key, account in @accounts {
    told.accounts[key] = Summary {
      last_posted_name: account.last_posted_person().name,
      has_coming_trip: plans.has_coming_trip(account.told, today),
      last_collected_person: account.last_collected_person(),
    }
  }

  told
}

// Adds whoever has an account and isn't in `crew`, with the coming trips that they were told of.
pub fn Ledger.add_missing_workers(self, edit crew: Roster, today: Date) {
  var missing = List<Text>()
  for key, account in @accounts {
    if crew.has(key) { continue }
    coming = account.told.filter((_, trip) => is_coming(trip, today))
    crew[key] = Worker { who: account.last_posted_person(), plans: coming }
    missing.push(key)
  }

  // To an older version, a worker who was respelled was two people, so both may have one number.
  var holders = Map<Text?, Int>()
  for _, worker in crew { holders.increment(worker.who.number_key()) }
  for key in missing {
    edit who = crew[key].who
    if who.number is not none and holders[who.number_key()] > 1 { who = Person { name: who.name } }
  }
}

pub fn Ledger.upgrade(edit self) {
  for _, edit account in @accounts { account.upgrade() }
}

pub fn Ledger.with_old_notices(self) -> List<Text> {
  @accounts.filter_map((key, account) => if account.has_old_notice() { copy key } else { none })
}

spec fn Ledger.differs_only_for(self, worker: Text, earlier: Ledger) -> Bool {
  every other: Text {
    other == worker or identical(@accounts.get(other), earlier.accounts.get(other))
  }
}

pub fn Ledger.post(edit self, worker: Str, to: Person, changes: Changes) -> Notice {
  // The notice goes on that worker's account under a new number, and nobody is told anything yet.
  claim result.number == old @last_number + 1 and @last_number == result.number
  claim result.posted_person() == to
    and identical(result.changes, changes)
    and @posted_to(worker) == result
  claim every trip: Text { @told(worker, trip) == (old self).told(worker, trip) }
  claim @differs_only_for(worker, old self)

  @last_number += 1
  edit account = @accounts.get_or_insert_by(worker, () => Account.new(to.name))

  // allow(slow-guard): it reads only this notice's changes, once.
  account.post(@last_number, to, changes)
  account.posted else panic("it has just been posted")
}

pub fn Ledger.mark_withdrawn(edit self, worker: Str) {
  // The worker's next notice starts from the same place, and follows the same one.
  claim @posted_to(worker) is none
  claim every trip: Text { @told(worker, trip) == (old self).told(worker, trip) }
  claim @accounts.get(worker)?.last_collected == (old @accounts).get(worker)?.last_collected
  claim @differs_only_for(worker, old self) and @last_number == old @last_number

  edit account = @accounts.get(worker) else panic("whoever has a notice has an account")
  account.mark_withdrawn()

  // A name that was mistyped for a while needn't be remembered.
  if account.last_collected is none { _ = @accounts.swap_remove(worker) }
}

pub fn Ledger.mark_collected(edit self, worker: Str, today: Date) {
  // That worker has heard their notice, and nobody else has heard anything.
  claim @posted_to(worker) is none
  claim if (old self).posted_to(worker) is some(notice) {
    every trip, change in notice.changes { @told(worker, trip) == change.now }
  }

  // Their next notice starts from all else that they knew, unless it's been over for a year.
  claim if (old self).posted_to(worker) is some(notice) {
    every trip: Text {
      if not notice.changes.has(trip)
          and (old self).told(worker, trip) is some(known)
          and today.day_number() - known.date.day_number() <= 366 {
        @told(worker, trip) == known
      }
    }
  }

  claim @differs_only_for(worker, old self) and @last_number == old @last_number

  edit account = @accounts.get(worker) else panic("whoever has a notice has an account")
  account.mark_collected(today)
}
