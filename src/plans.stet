// One worker's plans, and the difference between two versions of them.
import json { Json }
import time { Date }

pub data Detail { column: Text, value: Text }

// The details are sorted by column and none is empty, so that `==` compares what a trip means.
pub data Trip { date: Date, details: List<Detail> = [] }

// A worker's trips, by their names.
pub type Plans = Map<Text, Trip>

// A new trip has no `was`, and a cancelled one has no `now`.
pub data Change { was: Trip?, now: Trip? }

// Changes to a worker's trips, by the trips' names.
pub type Changes = Map<Text, Change>

pub Change is Json

// Tidying away a trip that's over, or correcting its record, is no news to anybody.
fn is_news(was: read Trip?, now: read Trip?, today: Date) -> Bool {
  was != now and (is_coming(was, today) or is_coming(now, today))
}

// The claims say this in their own words, so that a mistake here would show.
pub fn is_coming(trip: read Trip?, today: Date) -> Bool {
  trip is some(known) and known.date >= today
}

pub fn has_coming_trip(trips: Plans, today: Date) -> Bool {
  trips.any((_, trip) => is_coming(trip, today))
}

// Returns what a worker who knows `told` has yet to hear about `planned`.
pub fn news(told: Plans, planned: Plans, today: Date) -> Changes {
  // Each change leads from what they were told to what's planned, and those really differ.
  claim every name, change in result {
    change.was == told.get(name) and change.now == planned.get(name) and change.was != change.now
  }

  // No coming trip is left out, whether it was added, altered or removed.
  claim every name, trip in planned {
    if trip.date >= today and told.get(name) != trip { result.has(name) }
  }

  claim every name, trip in told {
    if trip.date >= today and planned.get(name) != trip { result.has(name) }
  }

  // Nothing is said of a trip that's over in both versions.
  claim every _, change in result {
    (change.was is some(trip) and trip.date >= today)
      or (change.now is some(trip) and trip.date >= today)
  }

  var changes = Changes()
  add_news_of(planned, edit changes, told, planned, today)
  add_news_of(told, edit changes, told, planned, today)
  changes
}

fn add_news_of(trips: Plans, edit changes: Changes, told: Plans, planned: Plans, today: Date) {
  claim every name: Text {
    changes.get(name)
      == if trips.has(name) and is_news(told.get(name), planned.get(name), today) {
        some(Change { was: told.get(name), now: planned.get(name) })
      } else {
        (old changes).get(name)
      }
  }

  for name, _ in trips {
    was: read Trip? = told.get(name)
    now: read Trip? = planned.get(name)
    if is_news(was, now, today) { changes[name] = Change { was, now } }
  }
}

// Returns what a worker who knew `told` knows once they have heard `changes`.
pub fn after_hearing(take told: Plans, changes: Changes) -> Plans {
  claim every name: Text {
    result.get(name)
      == if changes.get(name) is some(change) { change.now } else { (old told).get(name) }
  }

  for name, change in changes {
    if change.now is some(trip) { told[name] = trip } else { _ = told.swap_remove(name) }
  }

  told
}

// Somebody who has heard the news has nothing more to hear.
pub proof fn news_is_told_once(told: Plans, planned: Plans, today: Date) {
  claim news(after_hearing(told, news(told, planned, today)), planned, today).is_empty()
}
