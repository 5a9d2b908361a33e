import ./samples { march, trip }

// Ann's waits, on the 10th of March.
type Desk { waits: Waits, start: MonotonicTime, posted: Changes = Map() }

fn Desk.new() -> Desk {
  start = Clock.monotonic()
  Desk { waits: Waits.new(Policy { quiet: 30m, near_wait: 1m, near_days: 1 }, start), start }
}

// Returns the names of the trips that her notice should have, this long after the start.
fn Desk.outbox_at(edit self, after: Duration, news: [(Str, Change)]) -> Text {
  backlog = Backlog {
    news: Map.of(news, ((name, change)) => (copy name, copy change)),
    posted: @posted,
  }

  released = @waits.release(Map.of_pairs([("ann", backlog)]), Set(), march(10), @start + after)
  @posted = released.get("ann") else Changes()
  @posted.keys().join(" ")
}

fn added(day: Int, seat: Str = "1A") -> Change { Change { was: none, now: trip(day, seat) } }

test "today and tomorrow are near, on either side of a change" {
  (was, now, expected) =
    each((20, 10, true), (20, 11, true), (11, 20, true), (20, 12, false), (9, 20, false))
  expect is_near(Change { was: trip(was), now: trip(now) }, march(10), 1) == expected
}

test "a distant change waits until nothing has changed for the quiet time" {
  var desk = Desk.new()
  news = [("HOME", added(25))]
  expect desk.outbox_at(29m, news) == ""
  desk.waits.note_shuffle(desk.start + 29m)
  expect desk.outbox_at(58m, news) == ""
  expect desk.waits.next_deadline(desk.start + 58m) == desk.start + 59m
  expect desk.outbox_at(59m, news) == "HOME"
  expect desk.waits.next_deadline(desk.start + 59m) is none

  desk.waits.note_shuffle(desk.start + 60m)
  expect desk.outbox_at(60m, news) == "HOME"
  expect desk.outbox_at(61m, [("HOME", added(26))]) == ""
}

test "a near change goes out alone, a short wait after it first appeared" {
  var desk = Desk.new()
  expect desk.outbox_at(5m, [("OUT", added(11)), ("HOME", added(25))]) == ""
  expect desk.waits.next_deadline(desk.start + 5m) == desk.start + 6m
  expect desk.outbox_at(5m + 59s, [("OUT", added(11, "2B")), ("HOME", added(25))]) == ""
  expect desk.outbox_at(6m, [("OUT", added(11, "3C")), ("HOME", added(25))]) == "OUT"
}

test "a near notice is replaced at once, but after it's collected the next one waits" {
  var desk = Desk.new()
  _ = desk.outbox_at(0s, [("OUT", added(11))])
  expect desk.outbox_at(1m, [("OUT", added(11))]) == "OUT"
  expect desk.outbox_at(61s, [("OUT", added(11, "2B"))]) == "OUT"
  desk.posted = Changes()
  expect desk.outbox_at(62s, [("OUT", added(11, "3C"))]) == ""
}

test "a near change that was undone doesn't shorten the next one's wait" {
  var desk = Desk.new()
  _ = desk.outbox_at(0s, [("OUT", added(11))])
  _ = desk.outbox_at(30s, [])
  expect desk.outbox_at(5m, [("OUT", added(11))]) == ""
}

test "a near change doesn't wait again because its notice missed the outbox" {
  var desk = Desk.new()
  _ = desk.outbox_at(0s, [("HOME", added(25))])
  expect desk.outbox_at(30m, [("HOME", added(25))]) == "HOME"
  desk.waits.note_shuffle(desk.start + 31m)
  expect desk.outbox_at(31m, [("HOME", added(25)), ("OUT", added(11))]) == "HOME"
  expect desk.outbox_at(32m, [("HOME", added(25)), ("OUT", added(11))]) == "HOME OUT"

  // Her notice about HOME is collected just before it can be replaced, so nothing is posted.
  desk.posted = Changes()
  expect desk.outbox_at(32m + 1s, [("OUT", added(11))]) == "OUT"
}
