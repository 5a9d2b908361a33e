import json
import random
import system { FakeDisk }
import tasks
import ./samples { march }

with Fs, Disk, FileInfo, FileControl = FakeDisk.new()

const nobody = Told { today: march(10) }
const ann_first = "worker,trip,date\nAnn,out,2027-03-11\nBob,out,2027-03-11\nTRIPS,2\n"
const bob_first = "worker,trip,date\nBob,out,2027-03-11\nAnn,out,2027-03-11\nTRIPS,2\n"

fn accepted_file() -> RosterFile {
  io.save("roster.csv", ann_first)
  var file = RosterFile.new("roster.csv")
  expect file.refresh(nobody) and file.state == :accepted
  file
}

fn RosterFile.refresh_after(edit self, time: Duration) -> Bool {
  _ = tasks.sleep(time)
  @refresh(nobody)
}

test "a finished save is accepted at once, and a sort isn't a change" {
  var file = accepted_file()
  io.save("roster.csv", bob_first)
  expect not file.refresh(nobody) and file.state == :accepted
  io.save("roster.csv", bob_first.replace("Bob", "Bea"))
  expect file.refresh(nobody) and file.crew.has("bea")
}

test "a fault is only reported once it has lasted" {
  var file = accepted_file()
  io.remove("roster.csv")
  expect not file.refresh(nobody) and file.state == :being_saved
  expect not file.refresh_after(settle_time) and file.state == :refused("no such file or folder")
  io.save("roster.csv", ann_first)
  expect not file.refresh(nobody) and file.state == :accepted
}

test "a roster that's half overwritten isn't believed, though its count is right" {
  var file = accepted_file()
  expect not file.refresh_after(each(0s, 1h))
  editor = io.open_to_write("roster.csv")
  editor.write_at(0, "worker,trip,date\nB")
  expect sheets.parse(io.read("roster.csv")).rows[0].who.name == "Bnn"
  expect not file.refresh(nobody) and not file.refresh_after(4.9s) and file.state == :being_saved

  editor.write_at(0, bob_first)
  editor.close()
  expect not file.refresh(nobody) and file.state == :accepted
}

test "a file that's kept open is accepted once it has stayed the same" {
  var file = accepted_file()
  editor = io.open_to_write("roster.csv")
  editor.write_at(0, ann_first.replace("Bob", "Bea"))
  expect not file.refresh(nobody)
  expect file.refresh_after(settle_time) and file.crew.has("bea")
  editor.close()
}

test "each write to a file that's kept open starts its five seconds again" {
  var file = accepted_file()
  editor = io.open_to_write("roster.csv")
  for name in ["Bea", "Ben", "Bev"] {
    editor.write_at(0, ann_first.replace("Bob", name))
    expect not file.refresh(nobody) and not file.refresh_after(4s)
  }

  expect file.refresh_after(1s) and file.crew.has("bev")
  editor.close()
}

test "a roster has to stay the same if Linux can't say whether it's open, as for a link" {
  io.save("elsewhere.csv", ann_first)
  file_details.make_symlink("elsewhere.csv", "roster.csv")
  var file = RosterFile.new("roster.csv")
  expect not file.refresh(nobody) and not file.refresh_after(4.9s)
  expect file.refresh_after(100ms)
}

test "what was read during a save isn't believed because the save has since finished" {
  var file = accepted_file()
  editor = io.open_to_write("roster.csv")
  editor.write_at(0, "worker,trip,date\nB")
  expect not file.refresh(nobody)

  // This is where a refresh would be if the editor finished between its read and its check.
  editor.write_at(0, bob_first)
  editor.close()
  expect not file.has_settled()
}

const names: List<Str> = ["Ann", "Bob", "Cat", "Dan"]

fn file_with(workers: [Str]) -> Text {
  "worker,trip,date\n{workers.map(name => "{name},out,2027-03-11\n").join("")}TRIPS,{workers.size}\n"
}

fn file_of_four() -> RosterFile {
  io.save("roster.csv", file_with(names))
  var file = RosterFile.new("roster.csv")
  expect file.refresh(nobody)
  file
}

fn overwrite(text: Str) { io.open_to_write("roster.csv").write_at(0, text) }

test "a sort whose writer dies between any two rows cancels nothing" (seed: Int) {
  var file = file_of_four(), sorted = copy names, rng = random.new(seed)
  rng.shuffle(edit sorted)
  lines = file_with(sorted).lines()
  overwrite(lines[..each(0..=lines.size)].join("\n"))
  if each(false, true) { file = RosterFile.new("roster.csv", copy file.crew) }  // It's restarted.
  _ = file.refresh(nobody)
  _ = file.refresh_after(settle_time)
  expect file.state is :refused(_) or names.all(name => file.crew.has(name.lower_ascii()))
}

// Saves that repeat Bob's trip and cancel Dan's, but can't be half of a sort.
type Cancellation = by_rename | in_another_size | after_the_repeat

test "otherwise, one worker's repeated trip doesn't hold up another's cancellation" {
  var file = file_of_four()
  match each(Cancellation.all) {
    :by_rename => io.save("roster.csv", file_with(["Ann", "Bob", "Cat", "Bob"]))
    :in_another_size => overwrite(file_with(["Ann", "Bob", "Cat", "Bob", "Bob"]))
    :after_the_repeat => {
      overwrite(file_with(["Ann", "Bob", "Cat", "Dan", "Bob"]))
      _ = file.refresh(nobody)
      overwrite(file_with(["Ann", "Bob", "Cat", "Eve", "Bob"]))
    }
  }

  expect file.refresh(nobody) and file.state == :accepted and not file.crew.has("dan")
}

test "a repeated trip that's saved in place of its own worker's row only holds that worker" {
  var file = file_of_four()
  overwrite(file_with(names + ["Bob"]).replace("Bob,out,2027-03-11\nT", "Bob,off,2027-03-11\nT"))
  _ = file.refresh(nobody)
  overwrite(file_with(names + ["Bob"]))
  _ = file.refresh(nobody)
  expect file.state == :accepted and roster.held_workers(file.crew).keys() == ["bob"]
}

test "a sort that dies inside a row and leaves Bob twice cancels nothing, unless the mix is sound" {
  (columns, ann, bob) = each(
    ("staff number,send to", "417,+47 111", "522,+47 222"),
    ("staff number", "417", "522"),
    ("send to", "+47 111", "+47 222"),
  )
  (first, second) = ("Ann,{ann},out,2027-03-11\n", "Bob,{bob},out,2027-03-12\n")
  headings = "worker,{columns},trip,date\n"
  io.save("roster.csv", "{headings}{first}{second}TRIPS,2\n")
  var file = RosterFile.new("roster.csv")
  expect file.refresh(nobody)

  overwrite(headings + second[..each("Bob".size..=second.size)])
  if each(false, true) { file = RosterFile.new("roster.csv", copy file.crew) }  // It's restarted.
  _ = file.refresh(nobody)
  _ = file.refresh_after(settle_time)
  expect file.state is :refused(_)
    or roster.held_workers(file.crew).is_empty()
    or ["ann", "bob"].all(key => file.crew.get(key)?.plans.has("OUT") == true)
}

// Ways to save that change nobody's plans.
type IdleSave = same_bytes | sorted | padded | removed_and_restored

fn IdleSave.apply(self, edit file: RosterFile, edit order: List<Str>) {
  if self == :sorted { order.reverse() }
  if self == :removed_and_restored {
    io.remove("roster.csv")
    _ = file.refresh(nobody)
  }

  io.save("roster.csv", file_with(order) + if self == :padded { "\n" } else { "" })
}

test "whatever idle saves came before, settled or not, half of a sort cancels nothing" {
  var file = file_of_four(), order = copy names
  for _ in 0..2 {
    each(IdleSave.all).apply(edit file, edit order)
    editor = io.open_to_write("roster.csv")
    if each(false, true) { editor.close() }
    _ = file.refresh(nobody)
  }

  overwrite(file_with(order.reversed()).lines()[..each(2..=4)].join("\n"))
  _ = file.refresh(nobody)
  _ = file.refresh_after(settle_time)
  expect file.state is :refused(_)
}

// Sound rows, and a row with each fault that holds a worker.
const mixed_rows: List<Str> = [
  "Ann,1,a,out,2027-03-11,1A",
  "Bob,2,b,out,2027-03-11,2B",
  "Cat,3,c,out,2027-03-11,3C",
  "Bob,2,b,home,TBC,2B",
  "Bob,2,b,,2027-03-25,2B",
  "Bob,2,b,out,2027-03-11,7F",
  "Bob,,z,course,2027-03-20,",
  "Bob,b,spare,2027-03-20,2B,",
  "Dan,4,d,out,TBC,",
]

// The rows are all as long, so that a sort can stop between any two.
fn padded_file(rows: [Text]) -> Text {
  lines = rows.map(row => "{row.pad_end(32)}\n")
  "worker,staff number,send to,trip,date,seat\n{lines.join("")}TRIPS,{rows.size}\n"
}

// What else happens to the roster, besides the sort.
type Edit = nothing | dates_mended_with_it | seats_changed_and_unsettled

test "whichever rows are faulty, half of a sort cancels nothing, even after a restart" (seed: Int) {
  var rng = random.new(seed)
  var rows = mixed_rows[..2].map(row => copy row)
  for row in mixed_rows[2..] {
    if rng.below(2) == 0 { rows.push(row) }
  }

  rng.shuffle(edit rows)
  io.save("roster.csv", padded_file(rows))
  var file = RosterFile.new("roster.csv")
  expect file.refresh(nobody)
  before = copy file.crew

  match each(Edit.all) {
    :nothing => {}
    :dates_mended_with_it => rows = rows.map(row => row.replace("TBC", "2027-03-25"))
    :seats_changed_and_unsettled => {
      rows = rows.map(row => row.replace("2B", "5D"))
      editor = io.open_to_write("roster.csv")
      editor.write_at(0, padded_file(rows))
      _ = file.refresh(nobody)
      editor.close()
    }
  }

  rng.shuffle(edit rows)
  overwrite(padded_file(rows).lines()[..2 + rng.below(rows.size - 1)].join("\n"))
  if each(false, true) {
    saved = json.decode_saved<Roster>(json.encode(before)) catch e { panic("{e}") }
    file = RosterFile.new("roster.csv", saved)
  }

  _ = file.refresh(nobody)
  _ = file.refresh_after(settle_time)
  for key, worker in before {
    for trip, _ in worker.plans {
      expect file.state is :refused(_) or file.crew.get(key)?.plans.has(trip) == true
    }
  }
}

test "two faulty rows that only look alike don't hold up another worker's cancellation" {
  rows = mixed_rows[..2].map(row => copy row)
  io.save("roster.csv", padded_file(rows))
  var file = RosterFile.new("roster.csv")
  expect file.refresh(nobody)
  overwrite(
    padded_file(
      each(
        ["Bob,2,b,,2027-03-11,2B", "Bob,2,b,,2027-03-11,7F"],
        ["Bob,2,b,out,2027-03-11,2B", "Bob,2,b,out,TBC,2B"],
      ).map(row => copy row)
    )
  )
  _ = file.refresh(nobody)
  expect file.state == :accepted and file.crew["ann"].standing == :departed
}
