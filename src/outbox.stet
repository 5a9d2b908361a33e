// The notices' files, and the ledger that's saved with them.
//
// A notice is posted by renaming it from drafts/ to outbox/, and withdrawn by renaming it back. A
// collector renames it to anywhere else. Only one rename of a file can succeed, so nobody needs a
// lock, and even after a crash the place of a notice that the ledger calls posted gives its fate:
//
// - in outbox/, it's waiting
// - in drafts/, it was withdrawn or never went out
// - in neither, it was collected
import io
import json
import time { Date }
import unicode
import ./folders { Folders }
import ./ledger { Ledger }
import ./notices { Notice }
import ./people { Person }
import ./plans { Changes }
import ./roster_file { RosterFile }

// After any failure the ledger here may be ahead of the saved one, so open a new Outbox.
pub type Outbox { folders: Folders, pub readonly ledger: Ledger }

// A notice that has yet to be numbered. `worker` is the roster's key.
pub data Draft { worker: Text, to: Person, changes: Changes }

pub type LedgerError = lost | damaged(json.Error)

LedgerError is Shown {
  fn text(self) -> LogLine {
    match self {
      :lost => "there are notices here, but state/ledger.json is missing"
      :damaged(cause) => "state/ledger.json is damaged: {cause}"
    }
  }
}

// Makes the folders and an empty ledger, unless there's a ledger already. If a missing folder were
// made again later, the notices that had been in it would seem to have been collected.
pub fn set_up(place: Folders) {
  if io.exists(place.ledger()) { return }
  accounts = first_ledger(place)
  for folder in place.of_notices() { io.make_folders(folder) }
  save(place, accounts)
}

fn first_ledger(place: Folders) -> Ledger {
  for folder in place.of_notices() {
    if io.exists(folder) and not io.list_names(folder).is_empty() { fail LedgerError.lost }
  }

  Ledger.new()
}

pub fn read_ledger(place: Folders) -> Ledger {
  saved = io.read(place.ledger())
  var accounts = json.decode_saved<Ledger>(saved) catch cause { fail LedgerError.damaged(cause) }
  accounts.upgrade()
  accounts
}

// Returns the ledger as it will be once the watcher has recorded what's been collected. This
// changes no file, so it's safe beside a running watcher.
pub fn peek(place: Folders, today: Date) -> Ledger {
  if not io.exists(place.ledger()) { return first_ledger(place) }
  var accounts = read_ledger(place)
  gone = seemingly_collected(place, accounts)
  if gone.is_empty() { return accounts }

  // A withdrawn notice's draft goes too, but only after the saved ledger has let go of it.
  accounts = read_ledger(place)
  for (worker, notice) in accounts.posted() {
    if gone.has(notice.file_name()) { accounts.mark_collected(worker, today) }
  }

  accounts.upgrade()
  accounts
}

// Returns the file name of each posted notice that's in neither the outbox nor drafts/, except as a
// copy that a power cut left behind.
fn seemingly_collected(place: Folders, accounts: Ledger) -> Set<Text> {
  var gone = Set.of(accounts.posted().map(((_, notice)) => notice.file_name()))
  if gone.is_empty() { return gone }

  // This is the order in which a notice moves, so it can't slip between two looks.
  for folder in [place.drafts(), place.outbox(), place.drafts()] {
    for file in io.list_names(folder) {
      if gone.has(file) and not is_left_behind(place, folder, file) { _ = gone.swap_remove(file) }
    }
  }

  gone
}

fn is_left_behind(place: Folders, folder: Path, file: Str) -> Bool {
  [place.unsent(), place.collected()].any(moved_to => {
    moved: Path = "{moved_to}/{file}"
    io.exists(moved) and is_copy("{folder}/{file}", moved)
  })
}

// Only one Outbox may be open on a folder at a time.
pub fn Outbox.open(place: Folders, today: Date) -> Outbox {
  var outbox = Outbox { folders: place, ledger: read_ledger(place) }
  io.make_folders(place.unsent())  // An older version's folder has none.
  outbox.finish_collections()

  // This saves the ledger even if nothing has left, since the last save may not have been synced.
  _ = outbox.record(outbox.departed(), today)
  outbox
}

fn Outbox.finish_collections(self) {
  for (_, notice) in @ledger.posted() {
    for folder in [@folders.unsent(), @folders.collected()] {
      remove_copies(@folders, notice.file_name(), folder)
    }
  }
}

// A power cut during a collector's rename can leave the notice under both names. It may be sent
// from the folder that it was moved to, so that's the one that counts. The name alone doesn't show
// it, since a ledger from a backup uses its numbers again.
pub fn remove_copies(place: Folders, file: Str, moved_to: Path) {
  moved: Path = "{moved_to}/{file}"
  if not io.exists(moved) { return }
  remove_if_copy("{place.outbox()}/{file}", moved)
  remove_if_copy("{place.drafts()}/{file}", moved)
}

fn remove_if_copy(path: Path, original: Path) {
  if is_copy(path, original) { io.remove(path, durable: false) }
}

fn is_copy(path: Path, original: Path) -> Bool {
  (io.read(path) == io.read(original)) catch io.Error { reason: :missing, .. } { false }
}

// Records the fate of each notice that has left the outbox. Returns the workers whose notices were
// collected.
pub fn Outbox.catch_up(edit self, today: Date) -> Set<Text> {
  departed = @departed()
  if departed.is_empty() { Set() } else { @record(departed, today) }
}

// Returns the worker and the file name of each posted notice that isn't in the outbox.
fn Outbox.departed(self) -> List<(Text, Text)> {
  waiting = Set.of(io.list_names(@folders.outbox()))
  @ledger.posted()
    .map(((worker, notice)) => (copy worker, notice.file_name()))
    .filter(((_, file)) => not waiting.has(file))
}

fn Outbox.record(edit self, departed: [(Text, Text)], today: Date) -> Set<Text> {
  // A draft is the only sign that a notice wasn't collected, until the ledger says so.
  claim before io.remove(_, _) { save returned _ }

  drafts = Set.of(io.list_names(@folders.drafts()))

  // A notice mustn't be back in the outbox after a power cut, once the ledger has let go of it. A
  // rename only lasts if the folder that it led to is synced, which a collector may not have done.
  io.sync(@folders.unsent())
  io.sync(@folders.collected())
  io.sync(@folders.drafts())
  io.sync(@folders.outbox())

  var collected = Set<Text>()
  for (worker, file) in departed {
    if drafts.has(file) {
      @ledger.mark_withdrawn(worker)
      Log.line("withdrew {file}")
    } else {
      @ledger.mark_collected(worker, today)
      collected.add(worker)
      Log.line("collected {file}")
    }
  }

  @ledger.upgrade()
  save(@folders, @ledger)
  for file in drafts { io.remove("{@folders.drafts()}/{file}", durable: false) }
  collected
}

// Takes back these workers' notices. Returns the workers whose notices were collected first.
pub fn Outbox.withdraw(edit self, workers: [Text], today: Date) -> Set<Text> {
  if workers.is_empty() { return Set() }
  for worker in workers {
    notice = @ledger.posted_to(worker) else panic("only a posted notice is withdrawn")
    _ = move_out(@folders, notice.file_name(), @folders.drafts(), durable: false)
  }

  @catch_up(today)
}

// Takes back each notice that the roster doesn't bear out, for when the ledger can't be saved. The
// next Outbox to be opened finds them in drafts/, and records that they were withdrawn.
pub fn take_back_untrue(place: Folders, accounts: Ledger, roster: RosterFile, today: Date) {
  proved require roster.state is not :being_saved
  claim before move_out(_, file, _, _) {
    roster.state is :refused(_)
      or (last is_still_true(notice: checked) returned false and file == checked.file_name())
  }

  for (worker, notice) in accounts.posted() {
    if roster.state is :accepted and is_still_true(notice, worker, accounts, roster, today) {
      continue
    }

    _ = move_out(place, notice.file_name(), place.drafts(), durable: false)
  }
}

pub fn is_still_true(
  notice: Notice,
  worker: Text,
  accounts: Ledger,
  roster: RosterFile,
  today: Date,
) -> Bool {
  proved require roster.state is :accepted
  claim result
    == (not notice.is_misaddressed(worker, roster.crew) and every trip, change in notice.changes {
      accounts.owed(roster.crew, worker, trip, today) == change
    })

  // Nothing goes to an address that's been replaced or cleared, or under another name or number.
  claim if result and roster.crew.get(worker) is some(listed) {
    notice.send_to == listed.who.address
      and notice.staff_number == listed.who.number
      and unicode.name_key(notice.name) == unicode.name_key(listed.who.name)
  }

  // Nobody is sent a plan that isn't in the roster, or one that they know already.
  claim if result {
    every trip, change in notice.changes {
      change.now == ledger.planned(roster.crew, worker, trip)
        and change.now != accounts.told(worker, trip)
    }
  }

  // Nor is anything sent to a held worker.
  claim if result and ledger.has_faulty_row(roster.crew, worker) {
    every trip: Text { not notice.changes.has(trip) }
  }

  if notice.is_misaddressed(worker, roster.crew) { return false }
  news = accounts.news_for(worker, roster.crew, today)
  notice.changes.all((name, change) => news.get(name) == change)
}

// Moves a notice from the outbox to the folder `to`. Returns false if somebody else got there
// first.
pub fn move_out(place: Folders, file: Str, to: Path, durable: Bool) -> Bool {
  claim if succeeds and result { io.rename returned _ }

  io.rename(
    "{place.outbox()}/{file}",
    "{to}/{file}",
    durable,
  ) catch io.Error { reason: :missing, .. } {
    // A rename says the same if it's one of the folders that has gone.
    if not io.exists(place.outbox()) { fail io.error(place.outbox(), :missing) }
    if not io.exists(to) { fail io.error(to, :missing) }
    return false
  }

  true
}

// None of these workers may have a notice in the outbox already.
pub fn Outbox.post(edit self, drafts: [Draft]) {
  // No notice can be collected until the ledger knows of it, and the ledger knows of none until
  // its draft is safely on the disk.
  claim before io.rename(_, _, _) { save returned _ }
  claim before save(_, _) { io.sync_all returned _ }

  if drafts.is_empty() { return }
  var files = List<Text>(), written: List<Path> = [@folders.drafts()]
  for draft in drafts {
    notice = @ledger.post(draft.worker, draft.to, draft.changes)
    file = notice.file_name()
    path: Path = "{@folders.drafts()}/{file}"
    io.save(path, notice.text(), durable: false)
    files.push(file)
    written.push(path)
  }

  io.sync_all(written)
  save(@folders, @ledger)
  for file in files {
    io.rename("{@folders.drafts()}/{file}", "{@folders.outbox()}/{file}", durable: false)
    Log.line("posted {file}")
  }

  io.sync(@folders.outbox())
  io.sync(@folders.drafts())
}

fn save(place: Folders, accounts: Ledger) {
  claim if succeeds { io.save returned _ }

  io.save(place.ledger(), json.encode(accounts))
}
