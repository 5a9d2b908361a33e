// Decides which changes may go out now, and which are held back.
import time { Date }
import ./plans { Change, Changes, Trip }

pub data Policy {
  quiet: Duration,      // The shuffling has ended when no plan has changed for this long.
  near_wait: Duration,  // A near change waits this long, in case it was a slip.
  near_days: Size,      // A trip is near if it's today, or at most this many days after.
}

// All that one worker has yet to hear, and what their notice in the outbox says, if they have one.
pub data Backlog { news: Changes, posted: Changes }

// Which of a worker's waits are over.
data Waited { for_quiet: Bool, for_near: Bool }

// A trip that's moved away from tomorrow matters as much as one that's moved to it.
fn is_near(change: Change, today: Date, near_days: Size) -> Bool {
  // By default, just today and tomorrow are near.
  claim if near_days == 1 {
    result
      == (days_until(change.was, today) is some(0 | 1)
        or days_until(change.now, today) is some(0 | 1))
  }

  is_within(change.was, today, near_days) or is_within(change.now, today, near_days)
}

spec fn days_until(trip: Trip?, today: Date) -> Int? {
  if trip is some(known) { known.date.day_number() - today.day_number() } else { none }
}

fn is_within(trip: Trip?, today: Date, days: Size) -> Bool {
  claim result
    == (trip is some(known) and 0 <= known.date.day_number() - today.day_number() <= days)

  trip is some(known) and 0 <= time.days_between(today, known.date) <= days
}

// Returns what the worker's notice should say now.
fn due(backlog: Backlog, waited: Waited, today: Date, near_days: Size) -> Changes {
  // It says nothing but news, so a change that's been undone drops out at once.
  claim every name, change in result { backlog.news.get(name) == change }

  // Nothing is held once the shuffling has ended, and nothing near once its short wait is over.
  claim every name, change in backlog.news {
    if waited.for_quiet or (waited.for_near and is_near(change, today, near_days)) {
      result.has(name)
    }
  }

  // While the shuffling goes on, no distant change is added to the outbox.
  claim every name, change in result {
    waited.for_quiet or is_near(change, today, near_days) or backlog.posted.get(name) == change
  }

  // A change that's in the outbox stays there for as long as it's true.
  claim every name, change in backlog.news {
    if backlog.posted.get(name) == change { result.has(name) }
  }

  var changes = copy backlog.news
  changes.retain((name, change) => {
    waited.for_quiet
      or (waited.for_near and is_near(change, today, near_days))
      or backlog.posted.get(name) == change
  })

  changes
}

pub type Holds {
  policy: Policy,
  shuffled_at: MonotonicTime,
  // When each worker's near changes are to go out. Later saves don't put that off.
  near_deadlines: Map<Text, MonotonicTime> = Map(),
}

pub fn Holds.new(policy: Policy, now: MonotonicTime) -> Holds { Holds { policy, shuffled_at: now } }

pub fn Holds.note_shuffle(edit self, now: MonotonicTime) { @shuffled_at = now }

// Returns what the outbox should hold now, for each worker who should have a notice there.
pub fn Holds.release(
  edit self,
  backlogs: Map<Text, Backlog>,
  today: Date,
  now: MonotonicTime,
) -> Map<Text, Changes> {
  earlier_deadlines = replace(edit @near_deadlines, Map())
  var released = Map<Text, Changes>()
  for worker, backlog in backlogs {
    deadline = earlier_deadlines.get(worker) else now + @policy.near_wait
    waited = Waited {
      for_quiet: now >= @shuffled_at + @policy.quiet,
      // A near notice that's replaced has done its waiting. If it began again, a trip that kept
      // changing would seldom be in the outbox when the collector came.
      for_near: now >= deadline or @has_near(backlog.posted, today),
    }

    // What's released may yet fail to be posted, so the deadline stays until it's in the outbox.
    if @has_near(backlog.news, today) and not @has_near(backlog.posted, today) {
      @near_deadlines[worker] = deadline
    }

    changes = due(backlog, waited, today, @policy.near_days)
    if not changes.is_empty() { released[worker] = changes }
  }

  released
}

fn Holds.has_near(self, changes: Changes, today: Date) -> Bool {
  changes.any((_, change) => is_near(change, today, @policy.near_days))
}

// Returns when the first wait that's still running will end.
pub fn Holds.next_deadline(self, now: MonotonicTime) -> MonotonicTime? {
  deadlines = @near_deadlines.values() + [@shuffled_at + @policy.quiet]
  deadlines.filter(deadline => deadline > now).min()
}
