import json
import random
import ./samples { march }
import ./status

// The rosters that a watcher has accepted, on the 10th of March.
type Desk { crew: Roster = Map(), told: Told = Told { today: march(10) } }

// Each row is a name, a number, an address, and then a trip's name unless that's OUT. A question
// mark at its end gives it a bad date.
fn sheet_of(rows: [Str]) -> List<Row> {
  lines = rows.map(row => {
    trip = if row.count(",") == 2 { ",out" } else { "" }
    date = if row.ends_with("?") { "TBC" } else { "2027-03-11" }
    "{row.trim_suffix("?")}{trip},{date}\n"
  })

  file = "worker,staff number,send to,trip,date\n{lines.join("")}TRIPS,{rows.size}\n"
  sheets.parse(file).rows catch problem { panic("{problem.message()}") }
}

fn Desk.save(edit self, rows: [Str]) { @accept(sheet_of(rows)) }

fn Desk.accept(edit self, take rows: List<Row>) {
  var crew = identify(rows, @crew, @told)
  roster.fill_in_held_plans(edit crew, @crew)
  @crew = crew
}

fn Desk.tell(edit self) {
  for key, worker in @crew {
    has_coming_trip = not worker.plans.is_empty()
    if worker.faulty_rows.is_empty() and (has_coming_trip or @told.accounts.has(key)) {
      @told.accounts[key] = Summary {
        last_posted_name: worker.who.name,
        has_coming_trip,
        last_collected_person: worker.who,
      }
    }
  }
}

// Saves each roster in turn, and tells everybody after each. A bar separates the rows.
fn told_of(rosters: [Str]) -> Desk {
  var desk = Desk {}
  for rows in rosters {
    desk.save(rows_in(rows))
    desk.tell()
  }

  desk
}

fn rows_in(rows: Str) -> List<Str> { rows.split('|').filter(row => not row.is_empty()) }

// Lists each worker's key, label, address and trips.
fn Desk.summary(self) -> Text {
  lines = @crew.map((key, worker) => {
    trips = worker.plans.keys().sorted().join(" ")
    "{key}={worker.who.label()},{worker.who.address else ""},{trips}"
  })

  lines.sorted().join("|")
}

test "a row goes by its number, or else by its name" {
  (before, rows, expected) = each(
    ("Ann,417,a", "Anne,0417,b", "ann=Anne (417),b,OUT"),
    ("Ann,X 17,a", "Ann,x17,a|ANN,0x 1 7,,home", "ann=ANN (X 17),a,HOME OUT"),
    ("Ann,417,a", "Ann,,a", "ann=Ann (417),a,OUT"),
    ("Ann,417,a", "Ann,417,", "ann=Ann (417),,OUT"),
    ("Ann,417,a", "Anne,,b,home|Anne,417,", "ann=Anne (417),b,HOME OUT"),
    ("Ann,417,a", "", "ann=Ann (417),a,"),
    ("Ann,,a", "Anne,,a", "ann=Ann,a,|anne=Anne,a,OUT"),
    ("Ann,,a", "Ann,,b", "ann=Ann,b,OUT"),
  )
  expect told_of([before, rows]).summary() == expected
}

test "a new number takes over a namesake who has none in the roster, unless their addresses differ" {
  (before, rows, expected) = each(
    ("Ann,,", "Ann,417,a|Ann,,,home", "ann=Ann (417),a,HOME OUT"),
    ("Ann,,a", "Ann,417,", "ann=Ann (417),,OUT"),
    ("Ann,417,a", "Ann,471,a", "ann=Ann (471),a,OUT"),
    ("Ann,417,", "Ann,471,b", "ann=Ann (471),b,OUT"),
    ("Ann,,a", "Ann,417,b", "ann 2=Ann (417),b,OUT|ann=Ann,a,"),
    ("Ann,417,a", "Anne,471,a", "ann=Ann (417),a,|anne=Anne (471),a,OUT"),
    ("Ann,417,", "Ann,9,b|Ann,417,a", "ann 2=Ann (9),b,OUT|ann=Ann (417),a,OUT"),
    ("Ann,417,a", "Ann,9,a|Bea,417,a", "ann 2=Ann (9),a,OUT|ann=Bea (417),a,OUT"),
    ("Ann,,a", "Ann,9,b|Ann,417,a", "ann 2=Ann (9),b,OUT|ann=Ann (417),a,OUT"),
  )
  expect told_of([before, rows]).summary() == expected
}

test "somebody who was never told anything keeps their number, unless they have a namesake" {
  var desk = told_of(["Ann,417,a"])
  for rows in ["Ann,9,b|Bob,522,|Cat,,", "Ann,417,a", "Ann,,a|Bob,,"] { desk.save(rows_in(rows)) }
  expect desk.summary() == "ann=Ann (417),a,OUT|bob=Bob (522),,OUT"
}

test "a number that was first saved with a mistyped name is free once that row has gone" {
  var desk = told_of(["Ann,,"])
  for rows in ["Ann,,|Anm,417,,home", "Ann,,", "Ann,417,"] { desk.save(rows_in(rows)) }
  expect desk.summary() == "ann=Ann (417),,OUT"
}

// Lists the remembered workers who are held.
fn Desk.held(self) -> Text {
  keys = roster.held_workers(@crew).keys().filter(key => @crew[key].standing != :stray)
  keys.map(key => @crew[key].who.label()).sorted().join("|")
}

test "a row in doubt holds just those who could be meant, and leaves no trace when it's put back" {
  two_bobs = "Bob,1,a|Bob,2,b"
  (before, rows, held, complaint) = each(
    (
      "Ann,1,|Bob,2,",
      "Ann,2,|Bob,2,",
      "Ann (1)|Bob (2)",
      "row 3 gives one staff number a second name: Bob, where row 2 has Ann",
    ),
    ("Ann,1,|Ann,,,home", "Anne,1,|Ann,,,home", "Ann (1)", "a second name"),
    ("Ann,,", "Ann,7,|Anne,7,,home", "Ann", "a second name"),
    (two_bobs, "Bob,1,a|Rob,1,,home|Bob,2,b", "Bob (1)", "a second name"),
    (
      "Ann,,a",
      "Ann,,a|Ann,,b,home",
      "Ann",
      "row 3 gives one worker a second address: b, where row 2 has a",
    ),
    (two_bobs, "Bob,1,a|Bob,1,c,home|Bob,2,b", "Bob (1)", "a second address"),
    (two_bobs, "Bob,1,a|Bob,1,b", "Bob (1)|Bob (2)", "a second address"),
    (two_bobs, "Bob,1,a|Bob,,b", "Bob (1)|Bob (2)", "a second address"),
    (two_bobs, "Bob,1,a|Bob,2,", "Bob (1)|Bob (2)", "shares its name"),
    (two_bobs, "Bob,1,a|Bob,2,a", "Bob (1)|Bob (2)", "shares its name"),
    (two_bobs, "Bob,1,c|Bob,1,b,home|Bob,2,b", "Bob (1)|Bob (2)", "shares its name"),
    ("Ann,1,|Ann,1,,home", "Ann,1,|Ann,7,,home", "Ann (1)", "shares its name"),
    (
      "Ann,1,|Bob,2,",
      "Ann,2,|Bob,1,",
      "Ann (1)|Bob (2)",
      "row 2 has the staff number of Bob (2), but Ann is another worker",
    ),
    ("Ann,1,|Bob,,", "Bob,1,|Bob,,", "Ann (1)|Bob", "is another worker"),
    ("Ann,1,|Bob,2,", "Bob,1,", "Ann (1)|Bob (2)", "is another worker"),
    ("Ann,1,|Bob,2,", "Bob,1,|Rob,2,", "Ann (1)|Bob (2)", "is another worker"),
    ("Ann,1,a", "Bob,1,a|Bob,2,b", "Ann (1)", "is another worker"),
    (two_bobs, "{two_bobs}|Bob,,a,home", "Bob (1)|Bob (2)", "row 4 could be Bob (1) or Bob (2)"),
    ("Bob,1,a", "{two_bobs}|Bob,,,home", "Bob (1)", "row 4 could be Bob (1) or Bob (2)"),
    (two_bobs, "Bob,,a", "Bob (1)|Bob (2)", "row 2 could be Bob (1) or Bob (2)"),
    (two_bobs, "Bob,3,", "Bob (1)|Bob (2)", "row 2 could be Bob (1) or Bob (2)"),
    ("Bob,,", two_bobs, "Bob", "row 2 and row 3 could each be Bob with a new staff number"),
    (two_bobs, "Bob,2,a|Bob,1,b", "Bob (1)|Bob (2)", "row 2 could be Bob (2) or Bob (1)"),
    (two_bobs, "Bob,1,b", "Bob (1)|Bob (2)", "row 2 could be Bob (1) or Bob (2)"),
    (
      "Bob,1,a|Bob,2,b,home",
      "Bob,1,a|Bob,,,home",
      "Bob (1)|Bob (2)",
      "row 3 could be Bob (1) or Bob (2)",
    ),
    ("Bob,,", "Bob,,|Bob,2,b", "Bob", "row 2 could be Bob (2) or Bob,"),
  )
  bystander = "Cat,9,z"
  var desk = told_of(["{before}|{bystander}"])
  if each(false, true) { desk.told.accounts.clear() }  // Their trips are only planned.
  sound = copy desk.crew
  for _ in 0..2 {
    desk.save(rows_in("{rows}|{bystander}"))
    expect desk.held() == held and roster.has_same_plans(desk.crew, sound)
    expect status.complaints_about(desk.crew).any(line => line.contains(complaint))
  }

  desk.save(rows_in("{before}|{bystander}"))
  expect desk.crew == sound
}

test "a number may take another worker's name just if they have no coming trip" {
  var desk = told_of(["Ann,1,|Bob,2,"])
  desk.save(["Ann,1,"])
  is_told = each(false, true)
  desk.told.accounts["bob"].has_coming_trip = not is_told
  desk.save(["Bob,1,"])
  expect desk.held() == if is_told { "" } else { "Ann (1)|Bob (2)" }
}

test "a held worker isn't said to have no address, if the trouble is that their rows have two" {
  var desk = told_of(["Bob,,"])
  expect status.unaddressed(desk.crew, march(10)) == ["Bob"]
  desk.save(rows_in(each("Bob,,a|Bob,,b,home", "Bob,1,a|Bob,2,b")))
  expect status.unaddressed(desk.crew, march(10)).is_empty()
}

test "a copy of a row that's in doubt can be a sign of half a sort" {
  var desk = told_of(["Ann,1,|Bob,2,a|Bob,3,b|Bob,,,home"])
  mix = identify(sheet_of(rows_in("Bob,,,home|Bob,2,a|Bob,3,b|Bob,,,home")), desk.crew, desk.told)
  expect half_sorts.sign_of_half_sort(mix, desk.crew, has_missed_saves: false)?.position == 5
}

test "a name that's corrected a row at a time cancels nothing, whichever row is first" {
  var desk = told_of(["Ann,1,a|Ann,,,home"])
  for _ in 0..2 {
    desk.save(rows_in(each("Anne,1,a|Ann,,,home", "Ann,1,a|Anne,,,home")))
    expect desk.held() == "Ann (1)"
  }

  desk.save(rows_in("Anne,1,a|Anne,,,home"))
  expect desk.held() == "" and desk.summary() == "ann=Anne (1),a,HOME OUT"
}

test "a number that's corrected to that of a namesake who has left holds both, and isn't shuffling" {
  var desk = told_of(["Bob,1,|Rob,2,", "Rob,2,", "Bob,2,"])
  sound = copy desk.crew
  desk.save(["Bob,1,"])
  expect desk.held() == "Bob (1)|Bob (2)" and roster.has_same_plans(desk.crew, sound)
}

test "a second row that slips holds its worker, though the first was taken for somebody else's" {
  var desk = told_of(["Ann,1,a|Ann,a,home,2027-03-25?"])
  desk.save(rows_in("Ann,a,out,2027-03-11?|Ann,a,home,2027-03-25?"))
  expect roster.is_held(desk.crew, "ann")
}

test "nothing is learned from a faulty row that has its worker's own cells in the wrong columns" {
  var desk = told_of(["Ann,1,a"])
  desk.save([each("Ann,a,?", "Ann,out,?", "Ann,,out?", "Ann,,1?", "a,1,?")])
  expect desk.held() == "Ann (1)"
  desk.save([])
  expect desk.summary() == "ann=Ann (1),a,"
}

test "a correction on a row that's plainly one worker's still counts, though its date is bad" {
  (row, expected) =
    each(("Anne,1,a?", "Anne (1),a"), ("Ann,7,a?", "Ann (7),a"), ("Ann,1,b?", "Ann (1),b"))
  expect told_of(["Ann,1,a", row, ""]).summary() == "ann={expected},"
}

test "judging the same rows again holds the same workers, though one has had no sound row before" {
  var desk = told_of(["Ann,1,a?|Bob,,b"])
  for _ in 0..2 {
    desk.save(rows_in("Cat,3,a|Ann,1,a|Ann,,b,home"))
    expect desk.held() == "Ann (1)|Bob" and desk.trips_of("cat") == ["OUT"]
  }
}

test "two corrections that are undone a row at a time cancel nothing" {
  var desk = told_of(["Ann,1,a|Ann,1,a,home"])
  for rows in ["Anne,1,a|Anne,1,a,home", "Anne,7,a|Anne,7,a,home"] { desk.save(rows_in(rows)) }
  for _ in 0..2 {
    desk.save(rows_in(each("Ann,1,a|Anne,7,a,home", "Anne,7,a|Ann,1,a,home")))
    expect desk.held() == "Anne (7)"
  }

  desk.save(rows_in("Ann,1,a|Ann,1,a,home"))
  expect desk.held() == "" and desk.summary() == "ann=Ann (1),a,HOME OUT"
}

test "a row with no number that's given the name on another's last notice may only be respelled" {
  var desk = told_of(["Ann,1,a|Bob,2,a,home"])
  for rows in ["Ann,,a|Rob,2,a,home", "Ann,,a", "Bob,,a"] { desk.save(rows_in(rows)) }
  expect desk.held() == "Ann (1)|Rob (2)"
}

test "an undo is told from a newcomer who has the old name and number" {
  (before, corrected, rows, expected) = each(
    ("Ann,,a", "Ann,1,a;Anne,1,a", "Ann,,a", "ann=Ann (1),a,OUT"),
    (
      "Ann,1,a|Ann,,,home",
      "Ann,7,a|Ann,,,home;Ann,7,b|Ann,,,home",
      "Ann,1,a|Ann,,,home",
      "ann=Ann (1),a,HOME OUT",
    ),
    (
      "Ann,,a|Bob,2,b",
      "Ann,,a|Bob,7,b;Ann,2,a|Bob,7,b;Anne,2,a|Bob,7,b",
      "Ann,,a|Bob,2,b",
      "ann=Ann,a,OUT|bob=Bob (2),b,OUT",
    ),
    (
      "Ann,1,|Bob,,,home",
      "Cy,1,|Bob,2,,home;Cy,1,|Ann,2,,home;Bob,1,|Ann,2,,home",
      "Ann,1,|Bob,,,home",
      "ann=Ann (1),,OUT|bob=Bob (2),,HOME",
    ),
    ("Ann,1,a", "Anne,1,a;Anne,7,a;", "Ann,1,a", "ann=Ann (1),a,OUT"),
    ("Ann,1,a", "Anne,1,a;Anne,7,a", "Ann,1,b", "ann 2=Ann (1),b,OUT|ann=Anne (7),a,"),
    ("Ann,1,a", "Dan,1,a;Dan,7,a", "Ann,1,a|Dan,7,a", "ann 2=Ann (1),a,OUT|ann=Dan (7),a,OUT"),
    (
      "Bob,1,a|Bob,2,b",
      "Rob,1,a|Bob,2,b",
      "Bob,1,a|Bob,2,b",
      "bob 3=Bob (2),b,OUT|bob=Bob (1),a,OUT",
    ),
  )
  var desk = told_of([before])
  for step in corrected.split(';') { desk.save(rows_in(step)) }
  desk.save(rows_in(rows))
  expect desk.held() == "" and desk.summary() == expected
}

test "a trip can still be handed to somebody else, and a namesake be given a new one" {
  (before, rows, expected) = each(
    ("Ann,1,", "Cat,,", "ann=Ann (1),,|cat=Cat,,OUT"),
    ("Ann,1,a|Ann,,,home", "Ann,1,a|Cat,2,,home", "ann=Ann (1),a,OUT|cat=Cat (2),,HOME"),
    ("Ann,1,a|Ann,,,home", "Ann,1,a|Cat,,c,home", "ann=Ann (1),a,OUT|cat=Cat,c,HOME"),
    ("Ann,1,a|Ann,,,home|Cat,,", "Ann,1,a|Cat,,,home|Cat,,", "ann=Ann (1),a,OUT|cat=Cat,,HOME OUT"),
    ("Ann,1,a|Ann,,,home", "Ann,7,a|Ann,,,home|Cat,,,home", "ann=Ann (7),a,HOME OUT|cat=Cat,,HOME"),
    ("Bob,1,a|Bob,2,b", "Bob,1,a|Bob,,,home", "bob 3=Bob (2),b,|bob=Bob (1),a,HOME OUT"),
    ("Bob,1,a|Bob,,a,home", "Bob,2,b|Bob,,b,home", "bob 2=Bob (2),b,HOME OUT|bob=Bob (1),a,"),
  )
  desk = told_of([before, rows])
  expect desk.held() == "" and desk.summary() == expected
}

// There are few of each, so that they often clash. A zero is a blank cell.
data Line { name: Int, number: Int, address: Int, is_home: Bool, has_bad_date: Bool = false }

// Adds, deletes or retypes a few rows.
fn edit_at_random(edit lines: List<Line>, edit rng: random.Rng) {
  for _ in 0..=rng.below(3) {
    new = Line {
      name: rng.below(3),
      number: rng.below(4),
      address: rng.below(4),
      is_home: rng.below(2) == 0,
    }

    at = rng.below(4)
    if at >= lines.size {
      lines.push(new)
      continue
    }

    if rng.below(12) == 0 { lines[at].has_bad_date = not lines[at].has_bad_date }
    match rng.below(5) {
      0 => lines[at].name = new.name
      1 => lines[at].number = new.number
      2 => lines[at].address = new.address
      3 => lines.push(Line { ..lines[at], number: 0, is_home: not lines[at].is_home })
      else => _ = lines.remove(at)
    }
  }
}

fn cell(choice: Int) -> Text {
  if choice == 0 { "" } else { "{choice}" }
}

// No address reads like a number, so that nobody is held for a slip that these edits never make.
fn address_cell(choice: Int) -> Text {
  if choice == 0 { "" } else { "+{choice}" }
}

fn Line.trip(self) -> Str {
  if @is_home { "HOME" } else { "OUT" }
}

fn Desk.save_lines(edit self, lines: [Line]) {
  rows = lines.map(line => {
    mark = if line.has_bad_date { "?" } else { "" }
    "N{line.name},{cell(line.number)},{address_cell(line.address)},{line.trip()}{mark}"
  })

  @save(rows.map(row => row[..]))
}

// Plays a coordinator, who usually undoes a save that holds somebody. `look` is given the desk just
// before each save, and that save's rows.
fn at_each_save(seed: Int, look: fn(Desk, [Line])) {
  var desk = Desk {}, lines = List<Line>(), rng = random.new(seed)
  for _ in 0..30 {
    var edited = copy lines
    edit_at_random(edit edited, edit rng)
    look(desk, edited)
    desk.save_lines(edited)
    if rng.below(2) == 0 { desk.tell() }
    if roster.held_workers(desk.crew).is_empty() or rng.below(8) == 0 { lines = edited }
  }
}

fn Desk.after(take self, lines: [Line]) -> Desk {
  @save_lines(lines)
  self
}

// Like `summary`, but without the keys, the strays or those who have left.
fn Desk.outcome(self) -> List<Text> {
  lines = @crew.filter_map((_, worker) => {
    if worker.standing != :listed { return none }
    if not worker.faulty_rows.is_empty() { return "{worker.who.label()} is held" }
    "{worker.who} {worker.plans.keys().sorted()}"
  })

  lines.sorted()
}

test "neither the order of the rows nor a restart changes whose they are" (seed: Int) {
  at_each_save(seed, (before, lines) => {
    desk = before.after(lines)
    expect before.after(lines.reversed()).outcome() == desk.outcome()
    crew = json.decode_saved<Roster>(json.encode(desk.crew)) catch e { panic("{e}") }
    again = Desk { ..desk, crew }.after(lines)
    expect again.outcome() == desk.outcome() and roster.has_same_plans(again.crew, desk.crew)
  })
}

fn Line.could_be(self, who: Person) -> Bool {
  who.name == "N{@name}"
    and (@number == 0 or who.number == cell(@number))
    and (@address == 0 or who.address == address_cell(@address))
}

test "nobody is given a trip from a row with another name, number or address" (seed: Int) {
  at_each_save(seed, (before, lines) => {
    workers = before.after(lines).crew.values().filter(worker => worker.standing != :stray)
    for worker in workers.filter(its => its.faulty_rows.is_empty()) {
      for trip, _ in worker.plans {
        expect lines.any(line => line.trip() == trip and line.could_be(worker.who))
      }
    }

    numbers = workers.filter_map(worker => copy worker.who.number)
    expect Set.of(numbers).size == numbers.size
  })
}

fn Desk.trips_of(self, key: Str) -> List<Text> { @crew.get(key)?.plans.keys().sorted() else [] }

type Correction = name | number | address

fn Desk.expect_correction_moves_no_trip(self, lines: [Line], who: Person, choice: Int) {
  // A row with no number that's given another worker's name is theirs (README.md, Limits).
  is_taken = @crew.any((_, other) => other.who.name == "N{choice}")
  for correction in Correction.all {
    later = @after(lines.map(line => {
      if not line.could_be(who) { return line }
      match correction {
        :name if line.number == 0 and is_taken => line
        :name => Line { ..line, name: choice }
        :number => Line { ..line, number: choice }
        :address => Line { ..line, address: choice }
      }
    }))

    for key in later.crew.keys() + @crew.keys() {
      expect roster.is_held(later.crew, key) or later.trips_of(key) == @trips_of(key)
    }
  }
}

test "whatever came before, correcting one thing about a numbered worker moves nobody's trips" (
  seed: Int,
) {
  set_time_limit(120s)
  at_each_save(seed, (before, lines) => {
    desk = before.after(lines)
    if not roster.held_workers(desk.crew).is_empty() { return }
    for _, worker in desk.crew {
      if worker.who.number is none or worker.standing != :listed { continue }
      for choice in 0..=3 {
        desk.expect_correction_moves_no_trip(lines, worker.who, choice)
      }
    }
  })
}

// A roster's headings, then two rows of Ann's, one of Bob's and one of Cat's. The columns are in
// any order, and the number or the address may be missing.
fn random_grid(edit rng: random.Rng) -> List<List<Str>> {
  var columns: List<List<Str>> = [
    ["worker", "Ann", "Ann", "Bob", "Cat"],
    ["trip", "out", "home", "out", "out"],
    ["date", "2027-03-11", "2027-03-25", "2027-03-11", "2027-03-11"],
    ["seat", "1A", "5A", "2B", "3C"],
  ]
  if rng.below(4) > 0 { columns.push(["staff number", "417", "417", "x 522", "633"]) }
  if rng.below(4) > 0 {
    columns.push(["send to", "0047 111", "0047 111", "bob@rig.example", "+47 555"])
  }

  rng.shuffle(edit columns)
  List.filled_by(5, row => columns.map(column => column[row]))
}

// Returns none if the roster is refused.
fn rows_of(grid: [List<Str>]) -> List<Row>? {
  file = "{grid.map(cells => cells.join(",")).join("\n")}\nTRIPS,{grid.size - 1}\n"
  sheets.parse(file).rows catch _ { none }
}

// As a spreadsheet deletes or inserts a cell.
fn slip(cells: [Str], at: Size, is_leftward: Bool) -> List<Str> {
  if is_leftward {
    cells[..at] + cells[at + 1..] + [""]
  } else {
    cells[..at] + [""] + cells[at..cells.size - 1]
  }
}

fn cells_under(wanted: [Str], headings: [Str], cells: [Str]) -> List<Text> {
  wanted.filter_map(heading => headings.find(heading).map(at => copy cells[at]))
}

// Whether a row that has slipped still shows whose it was, as README.md's Limits ask.
fn shows_its_worker(headings: [Str], was: [Str], now: [Str]) -> Bool {
  personal: List<Str> = ["worker", "staff number", "send to"]
  own = cells_under(personal, headings, was)
  cells_under(personal, headings, now).any(cell => own.has(cell))
    or cells_under(["trip", "date"], headings, now).has(own[0])
}

test "whichever cells slip, a faulty row holds just its worker, and moves nobody's trips" (
  seed: Int,
) {
  var rng = random.new(seed), desk = Desk {}
  grid = random_grid(edit rng)
  desk.accept(rows_of(grid) else panic("it's sound"))
  desk.tell()
  sound = copy desk.crew

  (at, is_leftward, last) = (each(0..grid[0].size), each(false, true), each(1..=3))
  var slipped = copy grid
  for row in 1..=last { slipped[row] = slip(grid[row], at, is_leftward) }
  rows = rows_of(slipped) else return
  if rows[0].entry is :sound(_) or not shows_its_worker(grid[0], grid[1], slipped[1]) { return }

  for _ in 0..2 {
    desk.accept(rows)
    expect roster.has_same_plans(desk.crew, sound)
    held = roster.held_workers(desk.crew)
    expect held.has("ann") and held.has("bob") == (last == 3) and not held.has("cat")
  }

  desk.accept(rows_of(grid) else panic("it's sound"))
  expect roster.has_same_plans(desk.crew, sound) and roster.held_workers(desk.crew).is_empty()
}

// Whether the lines alone show that this one is faulty: it has a bad date, its number has two
// names, or its name has two addresses or one trip twice and no second number to tell them apart.
fn is_faulty(line: Line, lines: [Line]) -> Bool {
  namesakes = lines.filter(other => other.name == line.name)
  has_one_number =
    Set.of(namesakes.map(other => other.number).filter(number => number != 0)).size <= 1
  has_two_names =
    line.number != 0 and lines.any(other => other.number == line.number and other.name != line.name)
  has_two_addresses = Set.of(namesakes.map(other => other.address).filter(its => its != 0)).size > 1
  has_repeat = namesakes.count(other => other.is_home == line.is_home) > 1
  line.has_bad_date or has_two_names or (has_one_number and (has_two_addresses or has_repeat))
}

// Says which of the name, the number and the address are that person's.
fn Line.matches(self, who: Person) -> [Bool; 3] {
  [who.name == "N{@name}", who.number == cell(@number), who.address == address_cell(@address)]
}

// Whether the line has something of theirs that it doesn't plainly have from somebody else.
fn Line.could_mean(self, key: Text, desk: Desk) -> Bool {
  var theirs = @matches(desk.crew[key].who)
  for other, worker in desk.crew {
    if other == key or worker.standing == :stray { continue }
    for who in [
      copy worker.who,
      desk.told.accounts.get(other)?.last_collected_person else worker.who,
    ] {
      shared = @matches(who)
      if shared.count(is_same => is_same) < 2 { continue }
      for at in 0..3 { theirs[at] = theirs[at] and not shared[at] }
    }
  }

  theirs.has(true)
}

test "whatever came before, a faulty row cancels no trip of anybody whom it could mean" (
  seed: Int,
) {
  at_each_save(seed, (before, lines) => {
    desk = before.after(lines)
    for line in lines.filter(its => is_faulty(its, lines)) {
      for key, worker in before.crew {
        if worker.standing == :stray or not line.could_mean(key, before) { continue }
        expect roster.is_held(desk.crew, key) or worker.plans.is_empty()
      }
    }
  })
}

test "whatever came before, nobody who is held is told of their trips as somebody new" (seed: Int) {
  at_each_save(seed, (before, lines) => {
    desk = before.after(lines)
    for key, worker in desk.crew {
      is_new = before.crew.get(key)?.standing != :listed and not before.told.accounts.has(key)
      if not is_new or worker.standing != :listed or roster.is_held(desk.crew, key) { continue }
      for held in roster.held_workers(desk.crew) {
        was = before.crew.get(held) else continue
        expect was.standing != :listed
          or was.who.name != worker.who.name
          or people.differ(was.who.address, worker.who.address)
      }
    }
  })
}

// Retypes one thing on all the lines of one worker, who is picked by where they are in `owners`.
fn correct_at_random(take lines: List<Line>, owners: [Text], edit rng: random.Rng) -> List<Line> {
  key = owners[rng.below(owners.size)]
  (correction, choice) = (Correction.all[rng.below(3)], rng.below(6))
  for at, edit line in lines {
    if owners[at] != key { continue }
    match correction {
      :name => line.name = choice
      :number => line.number = choice
      :address => line.address = choice
    }
  }

  lines
}

fn Desk.is_calm_since(self, told: Desk) -> Bool {
  roster.held_workers(@crew).is_empty() and roster.has_same_plans(@crew, told.crew)
}

// Such a number may be refused to its first holder (README.md, Limits).
fn Desk.has_passed_on_a_number(self, told: Desk) -> Bool {
  told.crew.any((key, was) => {
    was.who.number is not none
      and @crew.any((other, now) => other != key and now.who.number == was.who.number)
  })
}

fn Desk.owner_of(self, line: Line) -> Text {
  fits = @crew.filter((_, worker) => worker.plans.has(line.trip()) and line.could_be(worker.who))
  fits.keys().first() else panic("nobody is held, so each line has a worker")
}

test "whatever came before, and whatever has been corrected since, the told roster is no news" (
  seed: Int,
) {
  set_time_limit(120s)
  var rng = random.new(seed)
  at_each_save(seed, (before, lines) => {
    var told = before.after(lines)
    if lines.is_empty() or not roster.held_workers(told.crew).is_empty() { return }
    told.tell()
    owners = lines.map(line => told.owner_of(line))
    var desk = copy told, corrected = copy lines
    for _ in 0..8 {
      edited = correct_at_random(corrected, owners, edit rng)
      later = desk.after(edited)
      if not later.is_calm_since(told) { continue }
      desk = later
      corrected = edited
      undone = desk.after(lines)
      expect roster.has_same_plans(undone.crew, told.crew)
      expect undone.is_calm_since(told) or desk.has_passed_on_a_number(told)
    }
  })
}
