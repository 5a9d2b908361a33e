import ./plans { Detail }
import ./samples { ann, march, trip }
import ./sheets

test "a notice lists its changes by date, and says what each part was" {
  moved = Trip {
    date: march(26),
    details: [Detail { column: "flight", value: "CHC 7" }, Detail { column: "seat", value: "1A" }],
  }

  changes: Changes = Map.of_pairs([
    ("HOME", Change { was: trip(25), now: moved }),
    ("MEDICAL", Change { was: trip(29), now: Trip { date: march(29) } }),
    ("COURSE", Change { was: trip(15), now: none }),
    ("OUT", Change { was: none, now: trip(11) }),
  ])
  expect Notice { number: 7, name: "Ann Berg", follows: 3, changes }.text() == """
    To: Ann Berg
    Notice 7, which follows notice 3

    New: OUT
      date: Thu 11 Mar 2027
      seat: 1A

    Cancelled: COURSE
      was on Mon 15 Mar 2027

    Changed: HOME
      date: Fri 26 Mar 2027 (was Thu 25 Mar 2027)
      flight: CHC 7 (was blank)
      seat: 1A

    Changed: MEDICAL
      date: Mon 29 Mar 2027
      seat: blank (was 1A)

    """
}

test "a trip that has moved is listed at its new date, and a change of case is shown" {
  changes: Changes = Map.of_pairs([
    ("COURSE", Change { was: trip(11), now: trip(20, seat: "1a") }),
    ("OUT", Change { was: none, now: trip(15) }),
  ])
  text = Notice { number: 7, name: "Ann", follows: 3, changes }.text()
  expect text.ends_with(
    "Changed: COURSE\n  date: Sat 20 Mar 2027 (was Thu 11 Mar 2027)\n  seat: 1a (was 1A)\n"
  )
}

test "a reminder has its trips in the order and the layout of a notice's new ones" {
  trips: Plans = Map.of_pairs([
    ("HOME", Trip { date: march(25) }),
    ("OUT", trip(11)),
    ("COURSE", trip(11, seat: "2B")),
  ])
  to = Person { name: "Ann Berg", number: "417", address: "+47 111" }
  expect Reminder { to, trips }.text() == """
    To: Ann Berg (417)
    Reminder of your trips
    Send to: +47 111

    Trip: COURSE
      date: Thu 11 Mar 2027
      seat: 2B

    Trip: OUT
      date: Thu 11 Mar 2027
      seat: 1A

    Trip: HOME
      date: Thu 25 Mar 2027

    """
}

expect Reminder { to: ann, trips: Plans() }.text()
  == "To: Ann\nReminder of your trips\n\nNo coming trips.\n"

fn file_name_for(name: Str) -> Text {
  Notice { number: 7, name, follows: none, changes: Changes() }.file_name()
}

expect file_name_for("Åse O'Neil") == "00000007-ase-o-neil.txt"
expect file_name_for("../../roster.csv") == "00000007-roster-csv.txt"
expect file_name_for("é".repeat(300)) == "00000007-{"e".repeat(40)}.txt"
expect file_name_for("李伟") == "00000007-.txt"

fn seated_in(seat: Str) -> Trip {
  if seat.is_empty() { Trip { date: march(11) } } else { trip(11, seat) }
}

// Any text, or one that could be taken for a blank cell.
fn each_seat(any_text: Str) -> Text { sheets.tidy(each(any_text, "", "blank", "Blank", `"blank"`)) }

test "a notice shows any change to a detail, and only quotes what would read alike" (
  one: Text,
  other: Text,
) {
  (was, now) = (each_seat(one), each_seat(other))
  if was == now { return }
  line =
    compare(seated_in(was), seated_in(now)).cut_text("\n  seat: ").1 else panic("it has no seat")
  is_alike = [copy was, copy now].sorted() == ["", "blank"]
  shown = [was, now].map(seat => {
    if seat.is_empty() { "blank" } else if is_alike { "\"{seat}\"" } else { "{seat}" }
  })

  expect shown[0] != shown[1] and line == "{shown[1]} (was {shown[0]})\n"
}
