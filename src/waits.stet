// Decides which changes may go out now, and which have to wait. In the code, "held" is only said of
// a worker who has a faulty row, though users are told that a waiting change is "held back".
import time { Date }
import ./plans { Change, Changes, Trip }

pub data Policy {
  quiet: Duration,      // The shuffling has ended when no plan has changed for this long.
  near_wait: Duration,  // A near change waits this long, in case it was a mistake.
  near_days: Size,      // A trip is near if it's today, or at most this many days after.
}

// All that one worker has yet to hear, and what their notice in the outbox says, if they have one.
pub data Backlog { news: Changes, posted: Changes }

// Which of a worker's waits are over.
data Waited { for_quiet: Bool, for_near: Bool }

// A trip that's moved away from tomorrow matters as much as one that's moved to it.
fn is_near(change: Change, today: Date, near_days: Size) -> Bool {
  claim result
    == ((days_until(change.was, today) is some(was) and 0 <= was <= near_days)
      or (days_until(change.now, today) is some(now) and 0 <= now <= near_days))

  // By default, just today and tomorrow are near.
  claim if near_days == 1 {
    result
      == (days_until(change.was, today) is some(0 | 1)
        or days_until(change.now, today) is some(0 | 1))
  }

  is_within(change.was, today, near_days) or is_within(change.now, today, near_days)
}

spec fn days_until(trip: Trip?, today: Date) -> Int? {
  if trip is some(known) { known.date.day_number() - today.day_number() } else { none }
}

fn is_within(trip: Trip?, today: Date, days: Size) -> Bool {
  claim result
    == (trip is some(known) and 0 <= known.date.day_number() - today.day_number() <= days)

  trip is some(known) and 0 <= time.days_between(today, known.date) <= days
}

// Returns what the worker's notice should say now.
fn due(
  backlog: Backlog,
  recalled: Changes,
  waited: Waited,
  today: Date,
  near_days: Size,
) -> Changes {
  // It says nothing but news, so a change that's been undone drops out at once.
  claim every name, change in result { backlog.news.get(name) == change }

  // Nothing waits once the shuffling has ended, and nothing near once its short wait is over.
  claim every name, change in backlog.news {
    if waited.for_quiet or (waited.for_near and is_near(change, today, near_days)) {
      result.has(name)
    }
  }

  // While the shuffling goes on, no distant change is added to the outbox, unless it's put back.
  claim every name, change in result {
    waited.for_quiet
      or is_near(change, today, near_days)
      or backlog.posted.get(name) == change
      or recalled.get(name) == change
  }

  // A change that's in the outbox, or was recalled from it, belongs there for as long as it's true.
  claim every name, change in backlog.news {
    if backlog.posted.get(name) == change or recalled.get(name) == change { result.has(name) }
  }

  var changes = copy backlog.news
  changes.retain((name, change) => {
    waited.for_quiet
      or (waited.for_near and is_near(change, today, near_days))
      or backlog.posted.get(name) == change
      or recalled.get(name) == change
  })

  changes
}

pub type Waits {
  policy: Policy,
  shuffled_at: MonotonicTime,
  // When each worker's near changes are to go out. Later saves don't put that off.
  near_deadlines: Map<Text, MonotonicTime> = Map(),
  // What was withdrawn only because the roster was refused, the worker was held or the notice was
  // misaddressed.
  recalled: Map<Text, Changes> = Map(),
}

pub fn Waits.new(policy: Policy, now: MonotonicTime) -> Waits { Waits { policy, shuffled_at: now } }

pub fn Waits.note_shuffle(edit self, now: MonotonicTime) {
  // The quiet time starts again, and no near change's deadline moves.
  claim identical(self, Waits { ..old self, shuffled_at: now })

  @shuffled_at = now
}

// Notes that the worker's notice, which has these changes, is being withdrawn though it may be
// true.
pub fn Waits.recall(edit self, worker: Str, changes: Changes) { @recalled[worker] = changes }

// A change that has been told or undone has to wait as usual, if it's made again.
fn Waits.forget_stale_recalls(edit self, backlogs: Map<Text, Backlog>, held: Set<Text>) {
  claim identical(self, Waits { ..old self, recalled: @recalled })

  @recalled.retain((worker, _) => backlogs.has(worker) or held.has(worker))
  for worker, backlog in backlogs {
    if edit @recalled.get(worker) is some(changes) {
      changes.retain((trip, change) => backlog.news.get(trip) == change)
    }
  }
}

// When the worker's near changes go out, if they have any in the round at `now`.
spec fn Waits.deadline_of(self, worker: Text, now: MonotonicTime) -> MonotonicTime {
  @near_deadlines.get(worker) else now + @policy.near_wait
}

// Whether the worker has a near change, and none in the outbox yet.
spec fn Waits.is_waiting(self, backlog: Backlog, today: Date) -> Bool {
  @has_near(backlog.news, today) and not @has_near(backlog.posted, today)
}

// A change is ready if the shuffling has ended, if it's in the outbox already or was recalled from
// it, or if it's near and either the worker's deadline has come or they have a near notice to
// replace.
spec fn Waits.is_ready(
  self,
  worker: Text,
  backlog: Backlog,
  trip: Text,
  change: Change,
  today: Date,
  now: MonotonicTime,
) -> Bool {
  now >= @shuffled_at + @policy.quiet
    or backlog.posted.get(trip) == change
    or @recalled.get(worker)?.get(trip) == change
    or (is_near(change, today, @policy.near_days)
      and (now >= @deadline_of(worker, now) or @has_near(backlog.posted, today)))
}

// Returns what the outbox should hold now, for each worker who should have a notice there.
// `held` has the workers whose news isn't known, because of a faulty row.
pub fn Waits.release(
  edit self,
  backlogs: Map<Text, Backlog>,
  held: Set<Text>,
  today: Date,
  now: MonotonicTime,
) -> Map<Text, Changes> {
  // A worker's notice has only their own news, and there's no empty notice.
  claim every worker, changes in result {
    not changes.is_empty()
      and every trip, change in changes { backlogs.get(worker)?.news.get(trip) == change }
  }

  // It has each change that's ready, and no other.
  claim every worker, backlog in backlogs {
    every trip, change in backlog.news {
      (result.get(worker)?.get(trip) == change)
        == (old self).is_ready(worker, backlog, trip, change, today, now)
    }
  }

  // A deadline is set when a worker begins to wait, and stays as it is until they stop.
  claim every worker: Text {
    @near_deadlines.get(worker)
      == if backlogs.get(worker) is some(backlog) and (old self).is_waiting(backlog, today) {
        some((old self).deadline_of(worker, now))
      } else if held.has(worker) {
        (old @near_deadlines).get(worker)
      } else {
        none
      }
  }

  claim @policy == old @policy and @shuffled_at == old @shuffled_at

  earlier_deadlines = copy @near_deadlines
  @near_deadlines.retain((worker, _) => held.has(worker))
  var released = Map<Text, Changes>()
  for worker, backlog in backlogs {
    invariant @policy == old @policy and @shuffled_at == old @shuffled_at
    invariant every done, _ in released { backlogs.has(done) and not _rest.has(done) }
    invariant every done, its in backlogs {
      _rest.has(done) or every trip, change in its.news {
        (released.get(done)?.get(trip) == change)
          == (old self).is_ready(done, its, trip, change, today, now)
      }
    }

    invariant every done: Text {
      @near_deadlines.get(done)
        == if not _rest.has(done)
            and backlogs.get(done) is some(its)
            and (old self).is_waiting(its, today) {
              some((old self).deadline_of(done, now))
            } else if held.has(done) {
              earlier_deadlines.get(done)
            } else {
              none
            }
    }

    deadline = earlier_deadlines.get(worker) else now + @policy.near_wait
    waited = Waited {
      for_quiet: now >= @shuffled_at + @policy.quiet,
      // A near notice that's replaced has done its waiting. If it began again, a trip that kept
      // changing would seldom be in the outbox when the collector came.
      for_near: now >= deadline or @has_near(backlog.posted, today),
    }

    // What's released may yet fail to be posted, so the deadline stays until it's in the outbox.
    if @has_near(backlog.news, today) and not @has_near(backlog.posted, today) {
      @near_deadlines[worker] = deadline
    }

    changes = due(backlog, @recalled.get(worker) else Changes(), waited, today, @policy.near_days)
    if not changes.is_empty() { released[worker] = changes }
  }

  @forget_stale_recalls(backlogs, held)
  released
}

fn Waits.has_near(self, changes: Changes, today: Date) -> Bool {
  claim result == any _, change in changes { is_near(change, today, @policy.near_days) }

  changes.any((_, change) => is_near(change, today, @policy.near_days))
}

// Returns when the first wait that's still running will end.
pub fn Waits.next_deadline(self, now: MonotonicTime) -> MonotonicTime? {
  // The watcher doesn't sleep through anybody's deadline.
  claim every _, deadline in @near_deadlines {
    if deadline > now { result is some(first) and first <= deadline }
  }

  claim if @shuffled_at + @policy.quiet > now {
    result is some(first) and first <= @shuffled_at + @policy.quiet
  }

  // Nor does it spin, or wake for a time that's nobody's deadline.
  claim if result is some(first) {
    first > now and (first == @shuffled_at + @policy.quiet or @near_deadlines.values().has(first))
  }

  deadlines = @near_deadlines.values() + [@shuffled_at + @policy.quiet]
  deadlines.filter(deadline => deadline > now).min()
}

// One of the watcher's rounds. A save may have changed anybody's plans since the one before.
pub data Round {
  now: MonotonicTime,
  today: Date,
  is_shuffle: Bool,
  backlogs: Map<Text, Backlog>,
  held: Set<Text>,
}

// Nothing calls this, which is here for its claim. However many rounds of shuffling come between,
// a worker who began to wait in `first` gets all their near changes in a round `near_wait` later.
pub fn shuffling_delays_no_near_change(
  take waits: Waits,
  worker: Text,
  first: Round,
  between: [Round],
  last: Round,
) -> Map<Text, Changes> {
  proved require not waits.near_deadlines.has(worker)
  proved require waits.is_waiting_in(first, worker)
  proved require every round in between { waits.is_waiting_in(round, worker) }
  proved require last.now >= first.now + waits.policy.near_wait
  claim if last.backlogs.get(worker) is some(backlog) {
    every trip, change in backlog.news {
      if is_near(change, last.today, (old waits).policy.near_days) {
        result.get(worker)?.get(trip) == change
      }
    }
  }

  _ = waits.play(first)
  for round in between {
    invariant waits.near_deadlines.get(worker) == first.now + waits.policy.near_wait

    _ = waits.play(round)
  }

  waits.play(last)
}

spec fn Waits.is_waiting_in(self, round: Round, worker: Text) -> Bool {
  round.backlogs.get(worker) is some(backlog) and @is_waiting(backlog, round.today)
}

fn Waits.play(edit self, round: Round) -> Map<Text, Changes> {
  if round.is_shuffle { @note_shuffle(round.now) }
  @release(round.backlogs, round.held, round.today, round.now)
}
