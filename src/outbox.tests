import system { FakeDisk, FakeLog }
import ./plans { Change }
import ./roster { Roster }
import ./samples { march, trip }

with Fs, Disk, FileInfo, FileControl = FakeDisk.new(), Log = FakeLog.new()

fn open() -> Outbox {
  place = Folders { top: "crew" }
  set_up(place)
  Outbox.open(place, march(10))
}

fn first_trip(worker: Str) -> Draft {
  Draft {
    worker,
    to: Person { name: worker },
    changes: Map.of_pairs([("OUT", Change { was: none, now: trip(11) })]),
  }
}

fn names_in(folder: Str) -> Text { io.list_names("crew/{folder}").join(" ") }

fn collect(file: Str) { io.rename("crew/outbox/{file}", "crew/collected/{file}") }

// These are the workers who would have to be told if the roster were emptied.
fn Outbox.informed(self) -> Text { @ledger.news(Roster(), march(10)).keys().sorted().join(" ") }

test "a notice that's moved out of the outbox has been collected" {
  var outbox = open()
  outbox.post([first_trip("ann"), first_trip("bob")])
  expect names_in("outbox") == "00000001-ann.txt 00000002-bob.txt" and outbox.informed() == ""
  collect("00000001-ann.txt")
  expect outbox.catch_up(march(10)).keys() == ["ann"]
  expect outbox.informed() == "ann" and open().informed() == "ann"
}

test "a withdrawal that comes too late counts the notice as collected" {
  var outbox = open()
  outbox.post([first_trip("ann"), first_trip("bob")])
  collect("00000002-bob.txt")
  expect outbox.withdraw(["ann", "bob"], march(10)).keys() == ["bob"]
  expect outbox.informed() == "bob" and names_in("outbox") == ""
  expect io.list_names("crew/state/drafts").is_empty()
}

test "a lost or damaged ledger isn't replaced by an empty one" {
  var outbox = open()
  outbox.post([first_trip("ann")])
  Fs.files["crew/state/ledger.json"].truncate(20)
  expect open() fails LedgerError.damaged(_)
  io.remove("crew/state/ledger.json")
  expect open() fails LedgerError.lost
}

test "a ledger is lost even if all its notices have been collected" {
  var outbox = open()
  outbox.post([first_trip("ann")])
  folder: Path = each("crew/collected", "crew/state/unsent")
  io.rename("crew/outbox/00000001-ann.txt", "{folder}/00000001-ann.txt")
  io.remove("crew/state/ledger.json")
  expect open() fails LedgerError.lost
}

test "a waiting notice isn't mistaken for an older one of its name in collected/" {
  var outbox = open()
  backup = io.read("crew/state/ledger.json")
  outbox.post([first_trip("ann")])
  collect("00000001-ann.txt")
  io.save("crew/state/ledger.json", backup)

  outbox = open()
  outbox.post([
    Draft {
      ..first_trip("ann"),
      changes: Map.of_pairs([("HOME", Change { was: none, now: trip(25) })]),
    },
  ])
  expect open().informed() == "" and names_in("outbox") == "00000001-ann.txt"
}

test "a notice that's still in place counts as collected just if collected/ has that very notice" {
  var outbox = open()
  outbox.post([first_trip("ann")])
  file = "00000001-ann.txt"
  text = io.read_text("crew/outbox/{file}")
  is_withdrawn = each(false, true)
  if is_withdrawn { io.rename("crew/outbox/{file}", "crew/state/drafts/{file}") }

  // On a disk such as FAT, one file under two names looks like two files.
  namesake = each(copy text, text.replace("1A", "2A"), "")
  io.save("crew/collected/{file}", namesake)
  expect (open().informed() == "ann") == (namesake == text)
  expect (names_in("outbox") == file) == (namesake != text and not is_withdrawn)
}

test "a withdrawal that fails is reported, and the notice is still waiting" {
  var outbox = open()
  outbox.post([first_trip("ann")])
  Fs.denied.push("crew/state/drafts/00000001-ann.txt")
  expect outbox.withdraw(["ann"], march(10)) fails io.Error { reason: :denied, .. }
  Fs.denied.clear()
  expect open().ledger.posted().size == 1 and names_in("outbox") == "00000001-ann.txt"
}

test "a withdrawal is reported if the drafts' folder has gone" {
  var outbox = open()
  outbox.post([first_trip("ann")])
  io.remove("crew/state/drafts")
  expect outbox.withdraw(["ann"], march(10)) fails io.Error { reason: :missing, .. }
}

test "a notice that's taken by rm still counts as told after a power cut" {
  var outbox = open()
  outbox.post([first_trip("ann")])
  io.remove("crew/outbox/00000001-ann.txt")
  Disk.restart(each(0..20))
  expect open().informed() == "ann"
}

test "a missing outbox isn't taken for an empty one" {
  var outbox = open()
  outbox.post([first_trip("ann")])
  io.rename("crew/outbox", "crew/aside")
  expect outbox.catch_up(march(10)) fails io.Error { reason: :missing, .. }
  expect open() fails io.Error { reason: :missing, .. }
  io.rename("crew/aside", "crew/outbox")
  expect open().ledger.posted().size == 1
}

fn post_collect_and_withdraw() {
  var outbox = open()
  outbox.post([first_trip("ann"), first_trip("bob"), first_trip("cy")])
  collect("00000001-ann.txt")
  _ = outbox.withdraw(["ann", "bob"], march(10))
}

test "wherever the power fails, the ledger agrees with the folders" {
  set_time_limit(120s)
  _ = open()
  changes = each(0..=70)
  Disk.power_loss_after = changes
  has_finished = {
    post_collect_and_withdraw()
    true
  } catch _ {
    false
  }

  if changes == 70 { expect has_finished }
  Disk.restart(each(0..20))

  outbox = open()
  expect outbox.informed() == if names_in("collected") == "" { "" } else { "ann" }
  posted = outbox.ledger.posted()
  expect names_in("outbox") == posted.map(((_, notice)) => notice.file_name()).join(" ")
  for (_, notice) in posted {
    expect io.read_text("crew/outbox/{notice.file_name()}") == notice.text()
  }
}

fn peeked() -> Ledger { peek(Folders { top: "crew" }, march(10)) }

test "a peek counts a notice as told just if the watcher will, and changes no file" {
  var outbox = open()
  outbox.post([first_trip("ann"), first_trip("bob")])
  (folders, is_told) = each(
    ("outbox", false),
    ("state/drafts", false),
    ("collected", true),
    ("state/unsent", true),
    ("", true),
    ("outbox collected", true),
    ("outbox state/unsent", true),
    ("state/drafts collected", true),
  )
  file = "00000001-ann.txt"
  text = io.read("crew/outbox/{file}")
  io.remove("crew/outbox/{file}")
  for folder in folders.words() { Fs.files["crew/{folder}/{file}"] = text }

  files = copy Fs.files
  informed = peeked().news(Roster(), march(10)).keys().join(" ")
  expect Fs.files == files
  expect informed == (if is_told { "ann" } else { "" }) and informed == open().informed()
}

test "a peek doesn't take a waiting notice for an older one of its name in collected/" {
  var outbox = open()
  outbox.post([first_trip("ann")])
  io.save("crew/collected/00000001-ann.txt", "another notice")
  expect peeked().posted_to("ann") is not none
}

test "a peek finds nobody told in a new folder, but doesn't guess at what's missing" {
  expect peeked().posted().is_empty() and not io.exists("crew")
  var outbox = open()
  outbox.post([first_trip("ann")])
  path: Path = each("crew/outbox", "crew/state/drafts", "crew/state/ledger.json")
  io.rename(path, "crew/aside")
  expect peeked() fails _
}
