import ./samples { march, trip }

fn out(planned: Trip?) -> Plans {
  if planned is some(one) { Map.of_pairs([("OUT", one)]) } else { Plans() }
}

fn is_told(was: Trip?, now: Trip?) -> Bool {
  changes = news(out(was), out(now), today: march(10))
  expect changes.is_empty() or changes == Map.of_pairs([("OUT", Change { was, now })])
  not changes.is_empty()
}

test "a coming trip that's added, altered or removed is news" {
  day = each(10, 11, 31)
  expect is_told(none, trip(day))
  expect is_told(trip(day), trip(day, seat: "2B"))
  expect is_told(trip(day), none)
  expect not is_told(trip(day), trip(day))
}

test "a trip that's over is no news" {
  expect not is_told(none, trip(9))
  expect not is_told(trip(9), trip(8))
  expect not is_told(trip(9), none)
}

test "a trip that moves into the past or out of it is news" {
  expect is_told(trip(9), trip(10))
  expect is_told(trip(10), trip(9))
}

test "hearing the news brings a worker up to date" {
  told: Plans = Map.of_pairs([("OUT", trip(11)), ("HOME", trip(20)), ("COURSE", trip(25))])
  planned: Plans = Map.of_pairs([("MEDICAL", trip(28)), ("HOME", trip(21)), ("OUT", trip(11))])
  changes = news(told, planned, march(10))
  expect changes.keys().sorted() == ["COURSE", "HOME", "MEDICAL"]
  expect after_hearing(told, changes) == planned
}
