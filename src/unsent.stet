// The notices that collect has taken, and may not have printed.
//
// It takes one by renaming it from the outbox to state/unsent, and it stays there until it has been
// printed. No record beside the notice would do, since after a kill that couldn't show whether
// collect or another sender had moved it. A lock on the file, which ends with its process, tells a
// notice that's in hand from one that was abandoned.
import io
import ./folders { Folders }
import ./notices
import ./outbox

// A notice in state/unsent. No other collect touches it until this is dropped.
pub type InHand { pub readonly file: Text, lock: io.File }

// Returns the names of their files, oldest first.
pub fn files(place: Folders) -> List<Text> {
  names = io.list_names(place.unsent()) catch io.Error { reason: :missing, .. } { return [] }
  names.filter(name => not name.starts_with("."))
}

// Returns a label for each, such as "Ann: notice 3".
pub fn labels(place: Folders) -> List<Text> {
  files(place).filter_map(file => {
    text = io.read("{place.unsent()}/{file}") catch io.Error { reason: :missing, .. } {
      return none
    }

    notices.label_of(text.utf8_lossy())
  })
}

// Returns none if the watcher or another collector got there first.
pub fn take_from_outbox(place: Folders, file: Str) -> InHand? {
  claim if succeeds and result is not none { io.rename returned _ }

  outbox.remove_copies(place, file, place.collected())
  lock = try lock_in(place.outbox(), file)
  if not outbox.move_out(place, file, place.unsent(), durable: true) { return none }
  InHand { file, lock }
}

// Returns none if another collect has it in hand, or has printed it.
pub fn take_again(place: Folders, file: Str) -> InHand? {
  lock = try lock_in(place.unsent(), file)
  if not io.exists("{place.unsent()}/{file}") { return none }

  // The first taking may have been cut short. Were it undone, the notice would be printed unmarked.
  outbox.remove_copies(place, file, place.unsent())
  for folder in [place.unsent(), place.outbox(), place.drafts()] { io.sync(folder) }
  InHand { file, lock }
}

fn lock_in(folder: Path, file: Str) -> io.File? {
  opened = open_to_lock("{folder}/{file}") catch io.Error { reason: :missing, .. } {
    if not io.exists(folder) { fail io.error(folder, :missing) }
    return none
  }

  opened.lock(0s) catch io.Error { reason: :busy, .. } { return none }
  opened
}

// NFS only locks a file that's open for writing, but another user's may only be readable.
fn open_to_lock(path: Path) -> io.File {
  io.open_to_write(path, create: false) catch io.Error { reason: :denied, .. } { io.open(path) }
}

pub fn InHand.text(self) -> Text { @lock.read_all().utf8_lossy() }

// It counts as collected already, so collected/ should show it even if the print never ends. But a
// full disk is no reason to keep it from its worker.
pub fn InHand.copy_to_collected(self, place: Folders) {
  io.save(
    "{place.collected()}/{@file}",
    @text(),
    durable: false,
  ) catch io.Error { reason: :full, .. } {}
}

// Until `sync`, a power cut may undo this, which only costs a repeat. If collected/ has gone, the
// notice was cleared out with it.
pub fn InHand.mark_printed(take self, place: Folders) {
  path: Path = "{place.unsent()}/{@file}"
  io.rename(
    path,
    "{place.collected()}/{@file}",
    durable: false,
  ) catch io.Error { reason: :missing, .. } {
    io.remove(path, durable: false)
  }
}

pub fn sync(place: Folders) {
  io.sync(place.collected()) catch io.Error { reason: :missing, .. } {}
  io.sync(place.unsent())
}
