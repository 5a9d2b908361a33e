// What one worker has been told, and the notice that's been posted to them since.
import json { Json }
import time { Date }
import ./notices { Notice }
import ./people { Person }
import ./plans { Changes, Plans }
import ./upgrade

pub type Account {
  // These three are `last_posted_person`. They're loose because existing ledgers have them so.
  name: Text,
  staff_number: Text? = none,
  send_to: Text? = none,
  collected_as: Person? = none,  // `last_collected_person`, if another has been posted since
  pub readonly told: Plans = Map(),
  pub readonly last_collected: Int? = none,
  pub readonly posted: Notice? = none,
}
  // A posted notice describes a real difference from the last one that was collected.
  claim if @posted is some(notice) {
    notice.follows == @last_collected and leads_on_from(@told, notice.changes)
  }

  // A worker only knows of a trip from a notice that was collected.
  claim if @last_collected is none { @told.is_empty() }

pub Account is Json

pub fn leads_on_from(told: Plans, changes: Changes) -> Bool {
  changes.size > 0 and every name, change in changes {
    change.was == told.get(name) and change.now != told.get(name)
  }
}

pub fn Account.new(name: Str) -> Account { Account { name } }

pub fn Account.last_posted_person(self) -> Person {
  Person { name: @name, number: @staff_number, address: @send_to }
}

pub fn Account.last_collected_person(self) -> Person? {
  if @last_collected is none { none } else { @collected_as else @last_posted_person() }
}

pub fn Account.post(edit self, number: Int, to: Person, changes: Changes) {
  require @posted is none, leads_on_from(@told, changes)

  // Nobody has been told anything until the notice is collected.
  claim identical(@told, old @told) and @last_collected == old @last_collected
  claim @posted is some(notice) and notice.number == number and identical(notice.changes, changes)
  claim @posted is some(notice) and notice.posted_person() == to
  claim @last_posted_person() == to
    and @last_collected_person() == (old self).last_collected_person()

  if to != @last_posted_person() { @collected_as = @last_collected_person() }
  @name = to.name
  @staff_number = to.number
  @send_to = to.address
  @posted = Notice {
    number,
    name: to.name,
    staff_number: to.number,
    send_to: to.address,
    follows: @last_collected,
    changes,
  }
}

// Whether an older version's notice has to be withdrawn or collected before `upgrade` can finish.
pub fn Account.has_old_notice(self) -> Bool {
  @posted is some(notice)
    and (@has_old_trip() or notice.changes.any((_, change) => upgrade.is_old(change.now)))
}

fn Account.has_old_trip(self) -> Bool { @told.any((_, trip) => upgrade.is_old(trip)) }

// Moves the staff number and the address out of the trips that an older version told of.
pub fn Account.upgrade(edit self) {
  // No trip is added or lost, and the next notice follows the same one.
  claim every name: Text { @told.get(name)?.date == (old @told).get(name)?.date }
  claim identical(@posted, old @posted) and @last_collected == old @last_collected

  if not @has_old_trip() { return }
  (number, address) = upgrade.number_and_address(@told)
  @staff_number = number
  @send_to = address
  if @posted is not none { return }
  for _, edit trip in @told { trip = upgrade.renewed(trip) }
}

pub fn Account.mark_withdrawn(edit self) {
  claim identical(@told, old @told) and @last_collected == old @last_collected and @posted is none
  claim @last_collected_person() == (old self).last_collected_person()

  @posted = none
}

// A trip that's over may yet be put off to a later day, and today's date may be wrong.
const days_remembered = 366

// This also forgets the worker's trips that are long over, so that an account doesn't grow forever.
pub fn Account.mark_collected(edit self, today: Date) {
  require @posted is not none

  // They now know what the notice said, and every other coming or recent trip is as they knew it.
  claim @posted is none and @last_collected_person() == (old self).last_posted_person()
  claim if old @posted is some(notice) {
    @last_collected == notice.number
      and every name, change in notice.changes { @told.get(name) == change.now }
  }

  claim if old @posted is some(notice) {
    every name, trip in old @told {
      if (trip.date >= today or today.day_number() - trip.date.day_number() <= days_remembered)
          and not notice.changes.has(name) {
        @told.get(name) == trip
      }
    }
  }

  claim if old @posted is some(notice) {
    every name, trip in @told { notice.changes.has(name) or (old @told).get(name) == trip }
  }

  notice = @posted.take() else panic("a notice has been posted")
  @told.retain((_, trip) => time.days_between(trip.date, today) <= days_remembered)
  @told = plans.after_hearing(@told, notice.changes)
  @last_collected = notice.number
  @collected_as = none
}
