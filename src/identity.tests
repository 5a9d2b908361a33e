import ./samples { march }
import ./status

// The rosters that a watcher has accepted, on the 10th of March.
type Desk { crew: Roster = Map(), told: Told = Told { today: march(10) } }

// Each row is a name, a number, an address, and then a trip's name unless that's OUT.
fn sheet_of(rows: [Str]) -> List<Row> {
  lines = rows.map(row => "{row}{if row.count(",") == 2 { ",out" } else { "" }},2027-03-11\n")
  file = "worker,staff number,send to,trip,date\n{lines.join("")}TRIPS,{rows.size}\n"
  roster.parse(file).rows catch problem { panic("{problem.message()}") }
}

fn Desk.save(edit self, rows: [Str]) {
  var crew = identify(sheet_of(rows), @crew, @told)
  roster.fill_in_held_plans(edit crew, @crew)
  @crew = crew
}

// Saves each roster in turn, and tells everybody after each. A bar separates the rows.
fn told_of(rosters: [Str]) -> Desk {
  var desk = Desk {}
  for rows in rosters {
    desk.save(rows_in(rows))
    for key, worker in desk.crew {
      desk.told.accounts[key] = Summary {
        name: worker.who.name,
        has_coming_trip: not worker.plans.is_empty(),
      }
    }
  }

  desk
}

fn rows_in(rows: Str) -> List<Str> { rows.split('|').filter(row => not row.is_empty()) }

// Lists each worker's key, label, address and trips.
fn Desk.summary(self) -> Text {
  lines = @crew.map((key, worker) => {
    trips = worker.plans.keys().sorted().join(" ")
    "{key}={worker.who.label()},{worker.who.address else ""},{trips}"
  })

  lines.sorted().join("|")
}

test "a row goes by its number, or else by its name" {
  (before, rows, expected) = each(
    ("Ann,417,a", "Anne,0417,b", "ann=Anne (417),b,OUT"),
    ("Ann,X 17,a", "Ann,x17,a|ANN,0x 1 7,,home", "ann=ANN (X 17),a,HOME OUT"),
    ("Ann,417,a", "Ann,,a", "ann=Ann (417),a,OUT"),
    ("Ann,417,a", "Ann,417,", "ann=Ann (417),,OUT"),
    ("Ann,417,a", "Anne,,b,home|Anne,417,", "ann=Anne (417),b,HOME OUT"),
    ("Ann,417,a", "", "ann=Ann (417),a,"),
    ("Ann,,a", "Anne,,a", "ann=Ann,a,|anne=Anne,a,OUT"),
    ("Ann,,a", "Ann,,b", "ann=Ann,b,OUT"),
  )
  expect told_of([before, rows]).summary() == expected
}

test "a new number takes over a namesake who has none in the roster, unless their addresses differ" {
  (before, rows, expected) = each(
    ("Ann,,", "Ann,417,a|Ann,,,home", "ann=Ann (417),a,HOME OUT"),
    ("Ann,,a", "Ann,417,", "ann=Ann (417),,OUT"),
    ("Ann,417,a", "Ann,471,a", "ann=Ann (471),a,OUT"),
    ("Ann,417,", "Ann,471,b", "ann=Ann (471),b,OUT"),
    ("Ann,,a", "Ann,417,b", "ann 2=Ann (417),b,OUT|ann=Ann,a,"),
    ("Ann,417,a", "Anne,471,a", "ann=Ann (417),a,|anne=Anne (471),a,OUT"),
    ("Ann,417,", "Ann,9,b|Ann,417,a", "ann 2=Ann (9),b,OUT|ann=Ann (417),a,OUT"),
    ("Ann,417,a", "Ann,9,a|Bea,417,a", "ann 2=Ann (9),a,OUT|ann=Bea (417),a,OUT"),
    ("Ann,,a", "Ann,9,b|Ann,417,a", "ann 2=Ann (9),b,OUT|ann=Ann (417),a,OUT"),
  )
  expect told_of([before, rows]).summary() == expected
}

test "somebody who was never told anything keeps their number, unless they have a namesake" {
  var desk = told_of(["Ann,417,a"])
  for rows in ["Ann,9,b|Bob,522,|Cat,,", "Ann,417,a", "Ann,,a|Bob,,"] { desk.save(rows_in(rows)) }
  expect desk.summary() == "ann=Ann (417),a,OUT|bob=Bob (522),,OUT"
}

// Lists the remembered workers who are held.
fn Desk.held(self) -> Text {
  keys = roster.held_workers(@crew).keys().filter(key => @crew[key].standing != :stray)
  keys.map(key => @crew[key].who.label()).sorted().join("|")
}

test "a row in doubt holds just those who could be meant, and leaves no trace when it's put back" {
  two_bobs = "Bob,1,a|Bob,2,b"
  (before, rows, held, complaint) = each(
    (
      "Ann,1,|Bob,2,",
      "Ann,2,|Bob,2,",
      "Ann (1)|Bob (2)",
      "row 3 gives one staff number a second name: Bob, where row 2 has Ann",
    ),
    ("Ann,1,|Ann,,,home", "Anne,1,|Ann,,,home", "Ann (1)", "a second name"),
    ("Ann,,", "Ann,7,|Anne,7,,home", "Ann", "a second name"),
    (two_bobs, "Bob,1,a|Rob,1,,home|Bob,2,b", "Bob (1)", "a second name"),
    (
      "Ann,,a",
      "Ann,,a|Ann,,b,home",
      "Ann",
      "row 3 gives one worker a second address: b, where row 2 has a",
    ),
    (two_bobs, "Bob,1,a|Bob,1,c,home|Bob,2,b", "Bob (1)", "a second address"),
    (two_bobs, "Bob,1,a|Bob,1,b", "Bob (1)|Bob (2)", "a second address"),
    (two_bobs, "Bob,1,a|Bob,,b", "Bob (1)|Bob (2)", "a second address"),
    (two_bobs, "Bob,1,a|Bob,2,", "Bob (1)|Bob (2)", "shares its name"),
    (two_bobs, "Bob,1,a|Bob,2,a", "Bob (1)|Bob (2)", "shares its name"),
    ("Ann,1,|Ann,1,,home", "Ann,1,|Ann,7,,home", "Ann (1)", "shares its name"),
    (
      "Ann,1,|Bob,2,",
      "Ann,2,|Bob,1,",
      "Ann (1)|Bob (2)",
      "row 2 has the staff number of Bob (2), but Ann is another worker",
    ),
    ("Ann,1,|Bob,,", "Bob,1,|Bob,,", "Ann (1)|Bob", "is another worker"),
    ("Ann,1,|Bob,2,", "Bob,1,", "Ann (1)|Bob (2)", "is another worker"),
    ("Ann,1,|Bob,2,", "Bob,1,|Rob,2,", "Ann (1)|Bob (2)", "is another worker"),
    ("Ann,1,a", "Bob,1,a|Bob,2,b", "Ann (1)", "is another worker"),
    (two_bobs, "{two_bobs}|Bob,,a,home", "Bob (1)|Bob (2)", "row 4 could be Bob (1) or Bob (2)"),
    ("Bob,1,a", "{two_bobs}|Bob,,,home", "Bob (1)", "row 4 could be Bob (1) or Bob (2)"),
    (two_bobs, "Bob,,a", "Bob (1)|Bob (2)", "row 2 could be Bob (1) or Bob (2)"),
    (two_bobs, "Bob,3,", "Bob (1)|Bob (2)", "row 2 could be Bob (1) or Bob (2)"),
    ("Bob,,", two_bobs, "Bob", "row 2 and row 3 could each be Bob with a new staff number"),
  )
  bystander = "Cat,9,z"
  var desk = told_of(["{before}|{bystander}"])
  if each(false, true) { desk.told.accounts.clear() }  // Their trips are only planned.
  sound = copy desk.crew
  for _ in 0..2 {
    desk.save(rows_in("{rows}|{bystander}"))
    expect desk.held() == held and roster.has_same_plans(desk.crew, sound)
    expect status.complaints_about(desk.crew).any(line => line.contains(complaint))
  }

  desk.save(rows_in("{before}|{bystander}"))
  expect desk.crew == sound
}

test "a number may take another worker's name just if they have no coming trip" {
  var desk = told_of(["Ann,1,|Bob,2,"])
  desk.save(["Ann,1,"])
  is_told = each(false, true)
  desk.told.accounts["bob"].has_coming_trip = not is_told
  desk.save(["Bob,1,"])
  expect desk.held() == if is_told { "" } else { "Ann (1)|Bob (2)" }
}

test "a copy of a row that's in doubt can be a sign of half a sort" {
  var desk = told_of(["Ann,1,|Bob,2,a|Bob,3,b|Bob,,,home"])
  mix = identify(sheet_of(rows_in("Bob,,,home|Bob,2,a|Bob,3,b|Bob,,,home")), desk.crew, desk.told)
  expect roster.sign_of_half_sort(mix, desk.crew, has_missed_saves: false)?.number == 5
}
