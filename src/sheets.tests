import random
import ./identity { Told }
import ./roster { Roster, Worker, held_workers }
import ./samples { march, trip }

const headings = "worker,trip,date,seat"

fn file_of(lines: [Str]) -> Text { "{lines.join("\n")}\n" }

fn crew_in(file: [u8]) -> Roster {
  identity.identify(parse(file).rows, Roster(), Told { today: march(10) })
}

fn problem_with(file: [u8]) -> Text {
  _ = parse(file) catch problem { return problem.message() }
  "none"
}

fn just_ann() -> Roster {
  Map.of_pairs([
    (
      "ann berg",
      Worker { who: Person { name: "Ann Berg" }, plans: Map.of_pairs([("OUT", trip(11))]) },
    ),
  ])
}

test "the way that a file is laid out doesn't change what it means" {
  file = each(
    file_of([headings, "Ann Berg,out,2027-03-11,1A", "TRIPS,1"]),
    file_of(["Seat, DATE ,Trip,Worker", ",,Trips,1", " 1A ,2027-03-11,Out,\"Ann\u{a0} Berg\""]),
    file_of([
      "\u{feff}worker;trip;date;seat\r",
      ";;;\r",
      "\r",
      "TRIPS;1;;\r",
      "Ann Berg;out;2027-03-11;1A\r",
    ]),
    file_of([
      "{headings},cabin,#notes,",
      "Ann Berg,out,2027-03-11,1A,,\"ask\nBob\",scribble",
      "TRIPS,1",
    ]),
    "{headings}\nAnn Berg,out,2027-03-11,1A\nTRIPS,1,,",
    "{headings}\nAnn Berg,out,2027-03-11,1A\nTRIPS,\"1\"",
  )
  expect crew_in(file) == just_ann()
}

fn anns_trip(more_headings: Str, cells: Str) -> Roster {
  crew_in(file_of(["worker,trip,date,{more_headings}", "Ann,out,2027-03-11,{cells}", "TRIPS,1"]))
}

test "moving a column or encoding an accent another way changes no plan, but a cell's case does" {
  trip_to_sola = anns_trip("seat,base", "1A,Solå")
  expect anns_trip("base,seat", "Solå,1A") == trip_to_sola
  expect anns_trip("seat,base", "1A,Sola\u{30a}") == trip_to_sola
  expect anns_trip("seat,base", "1a,Solå") != trip_to_sola
}

test "a name is one worker however it's capitalized or its accents are encoded" {
  roster =
    crew_in(file_of([headings, "ÅSE,out,2027-03-11,", "a\u{30a}se,home,2027-03-25,", "TRIPS,2"]))
  expect roster.values().map(worker => worker.plans.size) == [2]
}

test "a name that's pasted with a zero-width space is the same worker" {
  expect crew_in(file_of([headings, "Ann Berg\u{200b},out,2027-03-11,1A", "TRIPS,1"])) == just_ann()
}

// A soft hyphen, zero-width spaces, and the marks that set the direction of text.
const invisible =
  "\u{ad}\u{200b}\u{2060}\u{feff}\u{61c}\u{200e}\u{200f}\u{202a}\u{202c}\u{202e}\u{2066}\u{2069}"

test "no invisible character changes what a roster means, wherever it's put" {
  file = file_of([headings, "A\u{30a}se Berg,out,2027-03-11,1A", "Bob,out,2027-03-11,", "TRIPS,2"])
  mark = each(invisible.char_list())
  for (at, _) in unicode.char_indices(file) {
    expect crew_in("{file[..at]}{mark}{file[at..]}") == crew_in(file)
  }
}

test "a joiner is kept, since it shapes the letters beside it" {
  name = "\u{639}\u{644}\u{6cc}{each("\u{200c}", "\u{200d}")}\u{631}\u{636}\u{627}"
  expect crew_in(file_of([headings, "{name},out,2027-03-11,", "TRIPS,1"])).values()[0].who.name
    == name
}

test "a private note below the trips doesn't get the roster refused" {
  lines = ["{headings},#notes", "Ann Berg,out,2027-03-11,1A,", ",,,,ring Bob", "TRIPS,1,,,"]
  expect crew_in(file_of(lines.map(line => line[..]))) == just_ann()
}

test "commas in a heading don't hide that semicolons separate the cells" {
  first_row = "worker;trip;date;seat;#notes (visa, medical, diet, bags, cabin, other)"
  expect crew_in(file_of([first_row, "Ann Berg;out;2027-03-11;1A;", "TRIPS;1"])) == just_ann()
}

test "the separator is found, whatever else is in the headings, above them or below them" {
  separators = [",", ";", "\t", "|"]
  separator = each(separators)
  others = separators.filter(other => other != separator).map(other => other.repeat(9)).join("x")
  above = each("", "\n", "\u{feff}\r\n", "{separator.repeat(4)}\n")
  heading = each("#notes", "#{others}", "\"#my\nnotes\"")
  note = each("", others, "\"{"{others}\n".repeat(30)}\"")
  lines = [
    [heading, "worker", "trip", "date", "seat"].join(separator),
    [note, "Ann Berg", "out", "2027-03-11", "1A"].join(separator),
    ["TRIPS", "1"].join(separator),
  ]
  expect crew_in("{above}{lines.join("\n")}\n") == just_ann()
}

test "a bad row that may be anybody's is named, and the whole roster is refused" {
  (row, message) = each(
    ("Bob,out,2027-03-11", "row 3 doesn't have one cell for each heading"),
    ("Bob,out,2027-03-11,1,A", "row 3 doesn't have one cell for each heading"),
    (" ,out,2027-03-11,1A", "row 3 has no worker"),
    (" ,out,TBC,1A", "row 3 has no worker"),
    ("Bob,out,2027-03-11,\u{0}\u{0}", "row 3 has a control character"),
  )
  expect problem_with(file_of([headings, "Ann,out,2027-03-11,1A", row])) == message
}

fn complaints(roster: Roster, key: Str) -> List<Text> {
  roster[key].faulty_rows.map(row => row.complaint().message())
}

test "any other bad row is named, holds its own worker and is counted" {
  (row, message) = each(
    ("Bob,,2027-03-11,1A", "row 4 has no trip"),
    ("Bob,out,,1A", "row 4 has no date"),
    ("Bob,out,2027-02-30,1A", `row 4 has "2027-02-30" where a date such as 2027-01-31 should be`),
    ("Bob,out,11/3/27,1A", `row 4 has "11/3/27" where a date such as 2027-01-31 should be`),
    ("bob,Home,2027-03-12,1A", "row 4 gives bob a second trip named HOME"),
  )
  file = file_of([headings, "Ann,out,2027-03-11,1A", "Bob,home,2027-03-25,1A", row, "TRIPS,3"])
  expect held_workers(crew_in(file)).keys() == ["bob"]
    and complaints(crew_in(file), "bob") == [message]
  expect problem_with(file.replace("TRIPS,3", "TRIPS,2")) == "its TRIPS row says 2, but it has 3"
}

test "a trip's name is repeated even if its first row is faulty" {
  roster = crew_in(file_of([headings, "Bob,out,,", "Bob,out,2027-03-11,", "TRIPS,2"]))
  expect complaints(roster, "bob")
    == ["row 2 has no date", "row 3 gives Bob a second trip named OUT"]
}

test "a cut isn't taken for a faulty row, wherever the count and the date are" {
  var lines: List<Str> = ["Ann,out,2027-03-11", "Bob,out,TBC", "Cy,,", "Cy,out,2027-03-11"]
  lines.insert(each(0..=4), "TRIPS,4")
  expect_no_cut_loses_a_trip("worker,trip,date\n{file_of(lines)}", 3)
}

test "a file that isn't a roster is refused" {
  expect problem_with("") == `its first row has no "worker" heading`
  expect problem_with(file_of(["worker,trip"])) == `its first row has no "date" heading`
  expect problem_with(file_of(["worker;date"])) == `its first row has no "trip" heading`
  expect problem_with(file_of(["{headings},Seat"])) == `its first row has the heading "seat" twice`
  expect problem_with([0xc5, 's', 'e']) == "it isn't UTF-8 text, so save it as CSV UTF-8"
  expect crew_in(file_of([headings, "\"Ann"])) fails Problem.not_csv(_)
}

const rows: List<Str> = [
  "Ann,out,2027-03-11,1A",
  "ANN,home,2027-03-25,12B",
  "Åse,out,2027-03-11,\"2A,\nwindow\"",
  "Bob,out,2027-03-12,",
  "Bob,course,2027-03-02,3C",
  "TRIPS,5",
]

fn shuffled_file(seed: Int) -> Text {
  var lines = copy rows, rng = random.new(seed)
  rng.shuffle(edit lines)
  lines.insert(0, headings)
  file_of(lines)
}

test "the order of the rows makes no difference" (seed: Int) {
  expect crew_in(shuffled_file(seed)) == crew_in(shuffled_file(0))
}

test "a roster that's cut off at any byte is refused, or has lost nothing" (seed: Int) {
  file = shuffled_file(seed) + each("", ",,,\n")  // A cut in a blank last row loses nothing.
  whole = crew_in(file)
  for size in 0..file.size {
    saved = file.bytes[..size]
    if problem_with(saved) == "none" { expect crew_in(saved) == whole }

    // After a power cut, a file may have its full size and zeros in place of its end.
    expect problem_with(saved + List.filled(file.size - size, u8(0))) != "none"
  }
}

// The ways that programs write a row. A spreadsheet pads the count's row to the full width.
type Layout = plain | padded | windows | quoted

fn Layout.line(self, cells: [Str]) -> Text {
  match self {
    :plain => "{cells.join(",")}\n"
    :padded => "{cells.join(",")}{",".repeat(4 - cells.size)}\n"
    :windows => "{cells.join(";")}\r\n"
    :quoted => "\"{cells.join("\",\"")}\"\n"
  }
}

// Each worker has one trip, and `trips_above` of those come before the count.
fn counted_file(layout: Layout, trips: Size, trips_above: Size) -> Text {
  var lines = List.filled_by(trips, n => layout.line(["W{n}", "out", "2027-03-11", "12"]))
  lines.insert(trips_above, layout.line(["TRIPS", "{trips}"]))
  layout.line(["worker", "trip", "date", "seat"]) + lines.join("")
}

fn expect_no_cut_loses_a_trip(file: Str, trips: Size) {
  whole = crew_in(file)
  expect whole.size == trips
  for size in 0..file.size {
    cut = crew_in(file.bytes[..size]) catch _ { continue }
    expect cut == whole
  }
}

test "a private column changes nothing, whichever rows have notes, and no cut loses a trip" {
  set_time_limit(120s)
  (heading, column) = (each("#notes", ""), each(0, 2, 4))
  var grid = [
    headings,
    "Ann,out,2027-03-11,1A",
    ",,,",
    "Bob,out,2027-03-12,",
    "TRIPS,2,,",
    ",,,",
  ].map(line => line.split(',').map(cell => copy cell))
  plain = crew_in(grid.map(cells => "{cells.join(",")}\n").join(""))
  for at, edit cells in grid {
    cells.insert(column, if at == 0 { heading } else { each("", "12") })
  }

  file = grid.map(cells => "{cells.join(",")}\n").join("")
  expect crew_in(file) == plain
  expect_no_cut_loses_a_trip(file, 2)
}

test "no cut loses a trip, wherever a count of two digits is sorted to" {
  set_time_limit(120s)
  trips = each(10, 12, 21)
  expect_no_cut_loses_a_trip(counted_file(each(Layout.all), trips, each(0..=trips)), trips)
}

test "no cut loses a trip when there's an invisible character inside the count" {
  file = counted_file(:plain, 12, trips_above: 1)
  expect_no_cut_loses_a_trip(file.replace("TRIPS,12", "TRIPS,1{each(invisible.char_list())}2"), 12)
}

test "no cut loses a trip when the count has three digits" {
  set_time_limit(120s)
  expect_no_cut_loses_a_trip(counted_file(:plain, 103, trips_above: each(0, 1, 10, 103)), 103)
}

test "a roster has to count its trips" {
  ann = "Ann,out,2027-03-11,1A"
  bad_row = "should be the only TRIPS row, and have just a number after that word"
  cut_short = "its last row has no line break after it, so it may be cut short"
  (file, message) = each(
    (file_of([headings, ann]), "it has no TRIPS row. If it's complete, add the row TRIPS,1"),
    (file_of([headings, ann, "TRIPS,2"]), "its TRIPS row says 2, but it has 1"),
    (file_of([headings, ann, "TRIPS,0"]), "its TRIPS row says 0, but it has 1"),
    (file_of([headings, "TRIPS,01", ann]), "its TRIPS row says 01, but it has 1"),
    (file_of([headings, "TRIPS,1", ann, "TRIPS,1"]), "row 4 {bad_row}"),
    (file_of([headings, "TRIPS"]), "row 2 {bad_row}"),
    ("{headings}\nTRIPS,1\n{ann}", cut_short),
    ("{headings}\n{ann}\nTRIPS,1", cut_short),
  )
  expect problem_with(file) == message
}

expect crew_in(file_of([headings, "TRIPS,0"])).is_empty()

test "a damaged file is read or refused, without a panic" (seed: Int, position: u16, byte: u8) {
  var file = shuffled_file(seed).into_bytes()
  file[Int(position) % file.size] = byte
  _ = problem_with(file)
}

test "a staff number and an address are no part of a trip" {
  file =
    file_of(["Send  To,{headings},Staff Number", "+47 111,Ann,out,2027-03-11,1A,0417", "TRIPS,1"])
  [row] = parse(file).rows else panic("it has one row")
  expect row.who == Person { name: "Ann", number: "417", address: "+47 111" }
  expect row.entry == :sound(trip(11))
}
