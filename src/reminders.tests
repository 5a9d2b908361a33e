import ./identity { Summary, Told }
import ./samples { march }

// Saves each roster in turn, and tells everybody after each. A bar separates the rows, each of
// which is a name, a number and an address.
fn crew_after(rosters: [Str]) -> Roster {
  var crew = Roster(), told = Told { today: march(10) }
  for rows in rosters {
    lines = rows.split('|').map(row => "{row},out,2027-03-11\n")
    file = "worker,staff number,send to,trip,date\n{lines.join("")}TRIPS,{lines.size}\n"
    crew = identity.identify(sheets.parse(file).rows catch e { panic("{e.message()}") }, crew, told)
    for key, worker in crew {
      if worker.standing == :stray { continue }
      told.accounts[key] = Summary { last_posted_name: worker.who.name, has_coming_trip: true }
    }
  }

  crew
}

fn answer(typed: Str, rosters: [Str]) -> Text {
  crew = crew_after(rosters)
  crew[find_worker(typed, crew) catch refusal { return "{refusal}" }].who.label()
}

test "a number and a name are compared as the roster's are" {
  typed = each("X17", " 0x 1 7", "00\u{200b}x17", "Åse Berg", "a\u{30a}se \u{a0}\tBERG ")
  expect answer(typed, ["Åse Berg,X 17,a|Bob,,"]) == "Åse Berg (X 17)"
}

test "a number comes before a name" {
  expect answer("bob", ["Bob,522,b|Ann,BOB,a"]) == "Ann (BOB)"
  expect answer("417", ["417,,b|Ann,471,a"]) == "417"
}

test "nobody is found by a blank, by part of a name, or by what has been corrected" {
  typed = each("", " ", "0", "Berg", "41", "a", "417", "Ann Berg")
  expect answer(typed, ["Ann Berg,417,a|Cat,,", "Anne Berg,417,a|Cat,,", "Anne Berg,471,a|Cat,,"])
    == "nobody has the staff number or the name \"{typed}\""
}

test "somebody with no rows left can be named, and still counts as a namesake" {
  expect answer(each("cat", "CAT"), ["Ann,417,a|Cat,,", "Ann,417,a"]) == "Cat"
  rosters = ["Bob,902,b|Bob,522,a", "Bob,902,b"]
  expect answer("522", rosters) == "Bob (522)"
  expect answer("Bob", rosters) == "that fits several workers: Bob (522), Bob (902)"
}

test "whoever could be meant by a doubtful row is held, and so is what that row says" {
  (rows, typed) = each(
    ("Bob,522,b|Bob,902,", each("522", "902", "Bob")),
    ("Bob,522,b|Rob,522,b", each("522", "Bob", "Rob")),
    ("Bob,522,b|Bob,522,b", each("522", "Bob")),
  )
  rosters = ["Ann,417,a|Bob,522,b", "Ann,417,a|{rows}"]
  expect answer(typed, rosters.map(its => its[..]))
    .starts_with("that worker is held by a faulty row: ")
  expect answer("Ann", rosters.map(its => its[..])) == "Ann (417)"
}
