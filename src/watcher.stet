// The loop that keeps the outbox in line with the roster.
import error
import file_watch
import io
import system
import tasks
import time { Date }
import zone { Zone }
import ./folders { Folders }
import ./ledger { Ledger }
import ./memory
import ./outbox { Draft, Outbox }
import ./plans { Changes }
import ./roster { Roster }
import ./roster_file { RosterFile }
import ./status { Status }
import ./unsent
import ./upgrade
import ./waits { Backlog, Policy, Waits }

// The longest time between rounds. Linux reports neither midnight nor a save by another machine.
const poll_time = 5s

// How long saves may hold up the notices before status.txt says so.
const long_save_time = 10s

type Watcher {
  folders: Folders,
  zone: Zone,
  roster: RosterFile,
  waits: Waits,
  outbox: Outbox?,        // none after a failure, until it can be opened again
  problem: Text? = none,  // why notices are at a standstill
  page: Text = "",        // what status.txt should say
}

// Runs until the program is killed, which is safe at any moment.
pub fn run(place: Folders, policy: Policy, local: Zone) {
  if not io.exists(place.roster()) and not io.exists(place.ledger()) {
    fail io.error(place.roster(), :missing)
  }

  io.make_folders(place.state())
  _lock = io.lock("{place.state()}/", 0s) catch io.Error { reason: :busy, .. } {
    fail error.other("another watcher is using that folder")
  }

  outbox.set_up(place)
  today = local.to_local(Clock.now()).date
  box = Outbox.open(place, today)
  var watcher = Watcher {
    folders: place,
    zone: local,
    roster: RosterFile.new(place.roster(), memory.recall(place, box.ledger, today)),
    waits: Waits.new(policy, Clock.monotonic()),
    outbox: box,
  }

  // The watch begins before the first round, so that no save can fall between the two.
  var watch = file_watch.watch_tree_filtered(place.top, [], is_ignored)
  while not tasks.is_canceled() {
    next_round = watcher.round()
    pause = max(next_round - Clock.monotonic(), 1ms)
    events = tasks.limit_waits(pause, () => watch.next_skipping(is_ignored)) else []
    if events.any(event => event.kind is :watch_ended) {
      fail error.other("the folder was moved or removed")
    }
  }
}

fn is_ignored(path: [u8], _is_folder: Bool) -> Bool {
  is_watched = path is "roster.csv" | "state"
    or path.cut('/').0 == "outbox"
    or path.starts_with("state/unsent")
  not is_watched
}

// Looks at everything afresh, so it doesn't matter which events came. Returns when to look again.
fn Watcher.round(edit self) -> MonotonicTime {
  var now = Clock.monotonic()
  local_time = @zone.to_local(Clock.now())
  outcome = {
    @read_roster(local_time.date)
    now = Clock.monotonic()
    @update_outbox(local_time.date, now)
  } catch e {
    // A disk that can't be written can often still move a file. If not, `e` is the one to report.
    @take_back_untrue(local_time.date) catch _ {}
    some(Status.stopped("the outbox can't be updated: {e}"))
  }

  var current = outcome else return now + roster_file.recheck_time

  // These are listed last, so that a notice that's taken during the round can't seem to be told.
  unsent_labels = unsent.labels(@folders) catch e {
    current = Status.stopped("state/unsent can't be read: {e}")
    []
  }

  match current {
    :running(_, _, _) => @log_problem(none)
    :stopped(why) => @log_problem(why)
    :still_saving => {}  // It isn't known yet whether a problem is over.
  }

  @show(current.page(unsent_labels, local_time))
  if current is :still_saving { return now + roster_file.recheck_time }

  poll = now + poll_time
  if @waits.next_deadline(now) is some(deadline) { min(deadline, poll) } else { poll }
}

fn Watcher.read_roster(edit self, today: Date) {
  told = @outbox?.ledger.summary(today) else outbox.read_ledger(@folders).summary(today)
  if @roster.refresh(told) { @waits.note_shuffle(Clock.monotonic()) }
}

fn Watcher.log_problem(edit self, problem: Text?) {
  if problem == @problem { return }
  @problem = problem
  if problem is some(why) {
    Log.line("notices have stopped, because {system.unquoted_line(why)}")
  } else {
    Log.line("notices are going out again")
  }
}

// Notices matter more than this page, so if it can't be saved, that waits for its next change.
fn Watcher.show(edit self, page: Str) {
  if page == @page { return }
  @page = page
  io.save(@folders.status(), page, durable: false) catch e { Log.line("{e}") }
}

// Returns none while a save is too recent to mention.
fn Watcher.update_outbox(edit self, today: Date, now: MonotonicTime) -> Status? {
  // A refused roster may hide an undo, so it leaves no notice waiting.
  claim if succeeds and (old @roster).state is :refused(_) { withdraw_all returned _ }

  var box = @outbox.take() else Outbox.open(@folders, today)
  _ = box.catch_up(today)
  note_recalls(edit @waits, box.ledger, @roster)
  outcome: Status? = match @roster.state {
    :accepted => Status.running(
      @deliver(edit box, today, now),
      status.complaints_about(@roster.crew),
      if @roster.has_send_to { status.unaddressed(@roster.crew, today) } else { [] },
    )
    :refused(why) => {
      withdraw_all(edit box, today)
      Status.stopped("roster.csv is refused: {why}")
    }
    :being_saved if now >= @roster.saving_since + long_save_time => Status.still_saving
    :being_saved => none
  }

  @outbox = box
  outcome
}

fn withdraw_all(edit box: Outbox, today: Date) {
  claim if succeeds { Outbox.withdraw returned _ }
  claim before Outbox.withdraw(from, workers, _) {
    every worker: Text {
      workers.has(worker) == (from.ledger.posted_to(worker) is not none)
    }
  }

  _ = box.withdraw(box.ledger.with_notices(), today)
}

fn Watcher.take_back_untrue(edit self, today: Date) {
  if @roster.state is :being_saved { return }
  accounts = outbox.read_ledger(@folders)
  note_recalls(edit @waits, accounts, @roster)
  outbox.take_back_untrue(@folders, accounts, @roster, today)
}

// Remembers the notices that are about to be withdrawn only because of a fault in the roster, or
// because they're misaddressed or an older version's.
fn note_recalls(edit waits: Waits, accounts: Ledger, file: RosterFile) {
  recalled = match file.state {
    :accepted => accounts.posted().filter_map(((worker, notice)) => {
      is_recalled = roster.is_held(file.crew, worker) or notice.is_misaddressed(worker, file.crew)
      if is_recalled { copy worker } else { none }
    })
    :refused(_) => accounts.with_notices()
    :being_saved => []
  }

  for worker in recalled + accounts.with_old_notices() {
    notice = accounts.posted_to(worker) else panic("each of them has a notice")
    waits.recall(worker, upgrade.renewed_changes(notice.changes))
  }
}

fn Watcher.deliver(
  edit self,
  edit box: Outbox,
  today: Date,
  now: MonotonicTime,
) -> List<status.Entry> {
  // Nothing is posted on the word of a roster that's refused or still being saved.
  proved require @roster.state is :accepted

  // Who a notice's worker is gets saved before the notice does, so that no restart can lose track.
  claim before Outbox.post(_, _) { (old @roster).is_crew_saved or memory.save returned _ }

  _ = box.withdraw(box.ledger.with_old_notices(), today)
  backlogs = backlogs_of(box.ledger, @roster.crew, today)
  released = @waits.release(backlogs, roster.held_workers(@roster.crew), today, now)
  entries = backlogs.map((worker, backlog) => status.Entry {
    name: box.ledger.latest_person(worker, @roster.crew).label(),
    news: backlog.news,
    posted: released.get(worker) else Changes(),
  })

  if not @roster.is_crew_saved { memory.save(@folders, @roster.crew) }
  @roster.is_crew_saved = true
  @replace_notices(edit box, released, today)
  entries
}

fn backlogs_of(accounts: Ledger, crew: Roster, today: Date) -> Map<Text, Backlog> {
  // The waits are given all of each worker's news, beside that worker's own notice.
  claim every worker: Text {
    every trip: Text {
      result.get(worker)?.news.get(trip) == accounts.owed(crew, worker, trip, today)
    }
  }

  claim every worker, backlog in result {
    every trip: Text {
      backlog.posted.get(trip) == accounts.posted_to(worker)?.changes.get(trip)
    }
  }

  var backlogs = Map<Text, Backlog>()
  all_news = accounts.news(crew, today)
  for worker, news in all_news {
    invariant every done: Text {
      identical(backlogs.get(done)?.news, if _rest.has(done) { none } else { all_news.get(done) })
    }

    backlogs[worker] = Backlog { news, posted: accounts.posted_to(worker)?.changes else Changes() }
  }

  backlogs
}

// Makes the outbox hold just the released changes. A notice that's already right is left alone.
fn Watcher.replace_notices(self, edit box: Outbox, released: Map<Text, Changes>, today: Date) {
  // Every notice that's misaddressed or differs from what's released is taken back, and no other.
  claim if succeeds { Outbox.withdraw returned _ }
  claim before Outbox.withdraw(from, workers, _) {
    every worker: Text {
      workers.has(worker)
        == (from.ledger.posted_to(worker) is some(notice)
          and (released.get(worker) != notice.changes
            or notice.is_misaddressed(worker, @roster.crew)))
    }
  }

  // Each new notice says just what was released for its worker.
  claim before Outbox.post(_, drafts) {
    every draft in drafts { released.get(draft.worker) == draft.changes }
  }

  // It has the name, number and address that the roster now gives that worker.
  claim before Outbox.post(_, drafts) {
    every draft in drafts {
      if @roster.crew.get(draft.worker) is some(listed) { draft.to == listed.who }
    }
  }

  // Nobody is passed over, unless their notice was kept or has just been collected.
  claim before Outbox.post(posting, drafts) {
    last Outbox.withdraw returned collected and every worker, _ in released {
      collected.has(worker)
        or posting.ledger.posted_to(worker) is not none
        or any draft in drafts { draft.worker == worker }
    }
  }

  too_late = box.withdraw(with_stale_notices(box.ledger, @roster.crew, released), today)

  // Those whose notices were collected meanwhile know more now, so the next round works out theirs.
  var drafts = List<Draft>()
  for worker, changes in released {
    if too_late.has(worker) or box.ledger.posted_to(worker) is not none { continue }
    drafts.push(Draft { worker, to: box.ledger.latest_person(worker, @roster.crew), changes })
  }

  box.post(drafts)
}

// Returns the workers whose notices have to be withdrawn.
fn with_stale_notices(accounts: Ledger, crew: Roster, released: Map<Text, Changes>) -> List<Text> {
  // That includes anybody whose changes have all been undone, and so has nothing released.
  claim every worker: Text {
    result.has(worker)
      == (accounts.posted_to(worker) is some(notice)
        and (released.get(worker) != notice.changes or notice.is_misaddressed(worker, crew)))
  }

  stale = accounts.posted().filter(((worker, notice)) => {
    released.get(worker) != notice.changes or notice.is_misaddressed(worker, crew)
  })

  stale.map(((worker, _)) => copy worker)
}
