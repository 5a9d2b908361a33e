import ./plans { Detail }
import ./samples { ann, march, trip }

test "a notice lists its changes by date, and says what each part was" {
  moved = Trip {
    date: march(26),
    details: [Detail { column: "flight", value: "CHC 7" }, Detail { column: "seat", value: "1A" }],
  }

  changes: Changes = Map.of_pairs([
    ("HOME", Change { was: trip(25), now: moved }),
    ("MEDICAL", Change { was: trip(29), now: Trip { date: march(29) } }),
    ("COURSE", Change { was: trip(15), now: none }),
    ("OUT", Change { was: none, now: trip(11) }),
  ])
  expect Notice { number: 7, to: "Ann Berg", follows: 3, changes }.text() == """
    To: Ann Berg
    Notice 7, which follows notice 3

    New: OUT
      date: Thu 11 Mar 2027
      seat: 1A

    Cancelled: COURSE
      was on Mon 15 Mar 2027

    Changed: HOME
      date: Fri 26 Mar 2027 (was Thu 25 Mar 2027)
      flight: CHC 7 (was blank)
      seat: 1A

    Changed: MEDICAL
      date: Mon 29 Mar 2027
      seat: blank (was 1A)

    """
}

test "a trip that has moved is listed at its new date, and a change of case is shown" {
  changes: Changes = Map.of_pairs([
    ("COURSE", Change { was: trip(11), now: trip(20, seat: "1a") }),
    ("OUT", Change { was: none, now: trip(15) }),
  ])
  text = Notice { number: 7, to: "Ann", follows: 3, changes }.text()
  expect text.ends_with(
    "Changed: COURSE\n  date: Sat 20 Mar 2027 (was Thu 11 Mar 2027)\n  seat: 1a (was 1A)\n"
  )
}

test "a reminder has its trips in the order and the layout of a notice's new ones" {
  trips: Plans = Map.of_pairs([
    ("HOME", Trip { date: march(25) }),
    ("OUT", trip(11)),
    ("COURSE", trip(11, seat: "2B")),
  ])
  to = Person { name: "Ann Berg", number: "417", address: "+47 111" }
  expect Reminder { to, trips }.text() == """
    To: Ann Berg (417)
    Reminder of your trips
    Send to: +47 111

    Trip: COURSE
      date: Thu 11 Mar 2027
      seat: 2B

    Trip: OUT
      date: Thu 11 Mar 2027
      seat: 1A

    Trip: HOME
      date: Thu 25 Mar 2027

    """
}

expect Reminder { to: ann, trips: Plans() }.text()
  == "To: Ann\nReminder of your trips\n\nNo coming trips.\n"

fn file_name_for(to: Str) -> Text {
  Notice { number: 7, to, follows: none, changes: Changes() }.file_name()
}

expect file_name_for("Åse O'Neil") == "00000007-ase-o-neil.txt"
expect file_name_for("../../roster.csv") == "00000007-roster-csv.txt"
expect file_name_for("é".repeat(300)) == "00000007-{"e".repeat(40)}.txt"
expect file_name_for("李伟") == "00000007-.txt"
