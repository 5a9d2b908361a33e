import ./samples { march }

// The rosters that a watcher has accepted, on the 10th of March.
type Desk { crew: Roster = Map(), told: Told = Told { today: march(10) } }

// Each row is a name, a number, an address, and then a trip's name unless that's OUT.
fn sheet_of(rows: [Str]) -> List<Row> {
  lines = rows.map(row => "{row}{if row.count(",") == 2 { ",out" } else { "" }},2027-03-11\n")
  file = "worker,staff number,send to,trip,date\n{lines.join("")}TRIPS,{rows.size}\n"
  roster.parse(file).rows catch problem { panic("{problem.message()}") }
}

fn Desk.save(edit self, rows: [Str]) {
  var crew = identify(sheet_of(rows), @crew, @told)
  roster.fill_in_held_plans(edit crew, @crew)
  @crew = crew
}

// Saves each roster in turn, and tells everybody after each. A bar separates the rows.
fn told_of(rosters: [Str]) -> Desk {
  var desk = Desk {}
  for rows in rosters {
    desk.save(rows_in(rows))
    for key, worker in desk.crew {
      desk.told.accounts[key] = Summary {
        name: worker.who.name,
        has_coming_trip: not worker.plans.is_empty(),
      }
    }
  }

  desk
}

fn rows_in(rows: Str) -> List<Str> { rows.split('|').filter(row => not row.is_empty()) }

// Lists each worker's key, label, address and trips.
fn Desk.summary(self) -> Text {
  lines = @crew.map((key, worker) => {
    trips = worker.plans.keys().sorted().join(" ")
    "{key}={worker.who.label()},{worker.who.address else ""},{trips}"
  })

  lines.sorted().join("|")
}

test "a row goes by its number, or else by its name" {
  (before, rows, expected) = each(
    ("Ann,417,a", "Anne,0417,b", "ann=Anne (417),b,OUT"),
    ("Ann,X 17,a", "Ann,x17,a|ANN,0x 1 7,,home", "ann=ANN (X 17),a,HOME OUT"),
    ("Ann,417,a", "Ann,,a", "ann=Ann (417),a,OUT"),
    ("Ann,417,a", "Ann,417,", "ann=Ann (417),,OUT"),
    ("Ann,417,a", "Anne,,b,home|Anne,417,", "ann=Anne (417),b,HOME OUT"),
    ("Ann,417,a", "", "ann=Ann (417),a,"),
    ("Ann,,a", "Anne,,a", "ann=Ann,a,|anne=Anne,a,OUT"),
    ("Ann,,a", "Ann,,b", "ann=Ann,b,OUT"),
  )
  expect told_of([before, rows]).summary() == expected
}

test "a new number takes over a namesake who has none in the roster, unless their addresses differ" {
  (before, rows, expected) = each(
    ("Ann,,", "Ann,417,a|Ann,,,home", "ann=Ann (417),a,HOME OUT"),
    ("Ann,,a", "Ann,417,", "ann=Ann (417),,OUT"),
    ("Ann,417,a", "Ann,471,a", "ann=Ann (471),a,OUT"),
    ("Ann,417,", "Ann,471,b", "ann=Ann (471),b,OUT"),
    ("Ann,,a", "Ann,417,b", "ann 2=Ann (417),b,OUT|ann=Ann,a,"),
    ("Ann,417,a", "Anne,471,a", "ann=Ann (417),a,|anne=Anne (471),a,OUT"),
    ("Ann,417,", "Ann,9,b|Ann,417,a", "ann 2=Ann (9),b,OUT|ann=Ann (417),a,OUT"),
    ("Ann,417,a", "Ann,9,a|Bea,417,a", "ann 2=Ann (9),a,OUT|ann=Bea (417),a,OUT"),
    ("Ann,,a", "Ann,9,b|Ann,417,a", "ann 2=Ann (9),b,OUT|ann=Ann (417),a,OUT"),
  )
  expect told_of([before, rows]).summary() == expected
}

test "somebody who was never told anything keeps their number, unless they have a namesake" {
  var desk = told_of(["Ann,417,a"])
  for rows in ["Ann,9,b|Bob,522,|Cat,,", "Ann,417,a", "Ann,,a|Bob,,"] { desk.save(rows_in(rows)) }
  expect desk.summary() == "ann=Ann (417),a,OUT|bob=Bob (522),,OUT"
}
