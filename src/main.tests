// These tests run the real main on a simulated machine.
import io
import server/scenarios {
  CommandResult, main_host, move_clock, read_file, run_command, start_command, wait, write_file,
}
import ./scenes/helpers/crew { Crew }
import ./scenes/helpers/office {
  move_all_out, move_out, outbox_files, post_and_stop, post_everything, restart, save,
  save_and_wait, set_aside, start_watcher, start_with_crew_told, status_page, waiting_text,
}
import ./scenes/helpers/printed { all_told, first_for_ann, first_for_bob, seat_4c, to_ann }
import ./scenes/helpers/rows {
  ann_out, bob_out, each_correction, flight, roster_of, rows_of, tomorrow,
}

// Plays a scene that begins on Saturday 9 January 2027, at 09:00 in UTC.
pub fn at_the_office(scene: fn()) { in_time_zone(none, scene) }

pub fn in_time_zone(zone: Str?, scene: fn()) {
  settings: List<Text> = if zone is some(name) { ["TZ={name}"] } else { [] }
  scenarios.run(main, autostart: false, settings: settings.map(line => line[..]), () => {
    move_clock(24h * -51)  // The machine starts on 1 March.
    scene()
  })
}

test "a watcher that can't start says why" with scenarios {
  at_the_office(() => {
    expect run_command("watch crew") == CommandResult {
      exit_code: 1,
      stderr: "tell-the-crew: \"crew/roster.csv\": no such file or folder\n",
    }

    expect run_command("watch crew --near-days=-1").exit_code == 2
    _ = start_with_crew_told([flight("Ann", "1A")])
    expect run_command("watch crew") == CommandResult {
      exit_code: 1,
      stderr: "tell-the-crew: another watcher is using that folder\n",
    }
  })
}

type Person = ann | bob

type Leg = out | home

table Day      | number: Int {
  tomorrow     | 10
  distant      | 20
  more_distant | 21
}

table Pause | time: Duration {
  brief     | 20s
  near_wait | 61s
  quiet     | 181s
}

type Step =
  | plan(Person, Leg, Day)
  | drop(Person, Leg)
  | sort
  | half_save(u8)
  | pause(Pause)
  | collect
  | move_out
  | restart

type Steps = List<Step> where it.size <= 25

test "the crew only hear what's true and new, and in the end they know it all" (steps: Steps)
    with scenarios {
  set_time_limit(120s)
  at_the_office(() => {
    var days = Map<(Text, Text), Int>(), workers = Crew {}
    save([])
    var process = start_watcher()
    for step in steps {
      var notices = ""
      match step {
        :plan(person, leg, day) => days[(copy person.name, leg.name.upper_ascii())] = day.number
        :drop(person, leg) => _ = days.swap_remove((copy person.name, leg.name.upper_ascii()))
        :sort => days = Map.of_pairs(days.map((key, day) => (copy key, day)).reversed())
        :half_save(size) => {
          file = roster_of(rows_of(days))
          write_file("crew/roster.csv", file.bytes[..Int(size) % file.size])
          wait(181s)
          expect outbox_files().is_empty()
        }
        :pause(pause) => wait(pause.time)
        :collect => notices = run_command("collect crew").stdout
        :move_out => notices = move_all_out()
        :restart => {
          process.signal(:kill)
          process = start_watcher()
        }
      }

      for key in workers.read(notices) { expect workers.days.get(key) == days.get(key) }
      if step is :pause(:near_wait) { expect_told_of_tomorrow(copy workers, days) }
      save(rows_of(days))
      wait(1s)
    }

    wait(181s)
    _ = workers.read(move_all_out())
    expect workers.days == days
    wait(181s)
    expect outbox_files().is_empty()
  })
}

// Expects the workers to know just who flies tomorrow, if they were to read what's in the outbox.
fn expect_told_of_tomorrow(take workers: Crew, days: Map<(Text, Text), Int>) {
  for file in outbox_files() {
    _ = workers.read(read_file("crew/outbox/{file}") else panic("it's gone"))
  }

  for key in days.keys() + workers.days.keys() {
    expect (workers.days.get(key) == 10) == (days.get(key) == 10)
  }
}

test "collect works in an older version's folder, which has no state/unsent" with scenarios {
  at_the_office(() => {
    post_and_stop()
    set_aside("crew/state/unsent")
    if each(false, true) { post_everything() }
    expect run_command("collect crew")
      == CommandResult { stdout: "{first_for_ann}\n{first_for_bob}\n" }
  })
}

test "a damaged memory of the roster isn't taken for an empty one" with scenarios {
  at_the_office(() => {
    post_and_stop()
    write_file("crew/state/crew.json", "\{")
    result = run_command(each("watch crew", "collect crew"))
    expect result.exit_code == 1 and result.stderr.contains("state/crew.json is damaged")
  })
}

// A trip as the ledger had it when the two columns were details like any other.
fn old_trip(number: Str, address: Str, seat: Str) -> Text {
  details = [("seat", seat), ("send to", address), ("staff number", number)].map(
    ((column, value)) => `{"column":"` + column + `","value":"` + value + `"}`
  )
  `{"date":"2027-01-10","details":[` + details.join(",") + "]\}"
}

// The account of a worker who was told of OUT by that notice, and may have notice 3 waiting.
fn old_account(name: Str, notice: Int, told: Str, posted: Text? = none) -> Text {
  var fields = "\"name\":\"{name}\",\"told\":\{\"OUT\":{told}\},\"last_collected\":{notice}"
  if posted is some(now) {
    fields.add(",\"posted\":\{\"number\":3,\"to\":\"{name}\",\"follows\":{notice},")
    fields.add("\"changes\":\{\"OUT\":\{\"was\":{told},\"now\":{now}\}\}\}")
  }

  "\"{name.lower_ascii()}\":\{{fields}\}"
}

fn make_old_folder(accounts: [Text]) {
  main_host().run_function(() => {
    for folder in ["outbox", "collected"] {
      io.make_folders("crew/{folder}") catch e { panic("{e}") }
    }

    io.make_folders("crew/state/drafts") catch e { panic("{e}") }
  })

  ledger = "\{\"accounts\":\{{accounts.join(",")}\},\"last_number\":3\}"
  write_file("crew/state/ledger.json", ledger)
}

fn old_ann(posted: Text? = none) -> Text {
  old_account("Ann Berg", 1, old_trip("0417", "+47 111", "1A"), posted)
}

fn old_bob(name: Str = "Bob Shaw") -> Text {
  old_account(name, 2, old_trip("522", "+47 222", "2B"))
}

test "an office that already had both headings gets no notice from the upgrade" with scenarios {
  at_the_office(() => {
    make_old_folder([old_ann(), old_bob()])
    (from, to) = each(each_correction(), ("Ann", "Ann"))
    save_and_wait([ann_out.replace(from, to), bob_out])
    for _ in 0..2 {
      post_everything()
      expect outbox_files().is_empty() and status_page().starts_with(all_told)
    }
  })
}

test "a worker whose rows go during the upgrade is told at the address that they had"
    with scenarios {
  at_the_office(() => {
    make_old_folder([old_ann(), old_bob()])
    if each(false, true) {
      write_file("crew/roster.csv", "")
      post_everything()
    }

    save_and_wait([bob_out])
    post_everything()
    expect move_all_out().starts_with(
      "To: Ann Berg (417)\nNotice 4, which follows notice 1\nSend to: +47 111\n\nCancelled"
    )
  })
}

test "a worker whom an older version knew under two spellings keeps the one in the roster"
    with scenarios {
  at_the_office(() => {
    accounts = [old_bob(), old_bob("Bob Shore")]
    make_old_folder(each(copy accounts, accounts.reversed()))
    save_and_wait([bob_out])
    post_everything()
    expect status_page() == "Waiting in the outbox:\n  Bob Shore: OUT\n"
  })
}

test "an older version's waiting notice goes back at once with any real news, unless it was taken"
    with scenarios {
  at_the_office(() => {
    (seat, is_taken) = (each("1A", "4C"), each(false, true))
    make_old_folder([old_ann(old_trip("417", "+47 333", seat)), old_bob()])
    write_file("crew/outbox/00000003-ann-berg.txt", "To: Ann Berg\n")
    save_and_wait(["Ann Berg,417,+47 333,OUT,2027-01-10,{seat}", bob_out])
    expect run_command("collect crew") == CommandResult {}
    if is_taken { _ = move_all_out() }

    _ = start_command("watch crew --quiet 1h --near-wait 1h")
    wait(1s)
    if seat == "1A" or is_taken {
      expect outbox_files().is_empty() and status_page() == all_told
    } else {
      expect waiting_text()
        == "To: Ann Berg (417)\nNotice 4, which follows notice 1\nSend to: +47 333\n{seat_4c}"
    }
  })
}

// Two namesakes, who each have a number and an address that begin with their own letter.
type Namesake = a | b

type Correction = name | number | address

type StaffStep =
  | plan(Namesake, Leg, Day)
  | drop(Namesake, Leg)
  | correct(Namesake, Correction)
  | half_sort
  | collect
  | remind(Namesake)
  | restart
  | power_cut

type StaffSteps = List<StaffStep> where it.size <= 20

// `days` is as in the model of the crew, and has each worker under their letter.
type Staff { people: Map<Text, List<Text>>, days: Map<(Text, Text), Int> = Map() }

fn Staff.rows(self) -> List<Text> {
  @days.map(((who, trip), day) => "{@people[who].join(",")},{trip},2027-01-{day.zero_pad(2)},")
}

// Expects each notice to have its worker's latest name, number and address, and puts their letter
// in place of those.
fn Staff.deliver(self, printed: Str) -> Text {
  var text = copy printed
  for who, cells in @people {
    to = "To: {cells[0]} ({cells[1]})\n"
    for notice in printed.split_text(to).list()[1..] {
      expect notice.lines()[1] == "Send to: {cells[2]}"
    }

    text = text.replace(to, "To: {who}\n")
  }

  expect not text.contains("To: Bob")
  text
}

// Expects the worker's latest name, number and address, and just the trips that they know of.
fn Staff.expect_reminder(self, who: Namesake, workers: Crew) {
  cells = @people[who.name]
  result = run_command("remind crew {cells[1]}")
  is_told = workers.last_notice.has(who.name)
  has_rows = @days.any(((its, _), _) => its == who.name)
  if result.exit_code == 1 and not is_told and not has_rows { return }  // They may be forgotten.

  var expected = "To: {cells[0]} ({cells[1]})\nReminder of your trips\nSend to: {cells[2]}\n\n"
  known = workers.days.filter(((its, _), _) => its == who.name)
  for (day, trip) in known.map(((_, trip), day) => (day, copy trip)).sorted() {
    weekday = ["Thu", "Fri", "Sat", "Sun", "Mon", "Tue", "Wed"][day % 7]
    expected.add("Trip: {trip}\n  date: {weekday} {day} Jan 2027\n\n")
  }

  if known.is_empty() { expected.add("No coming trips.\n\n") }
  expect result.exit_code == 0 and result.stdout == expected
}

test "through corrections and restarts, each namesake hears just their own news, once" (
  steps: StaffSteps,
) with scenarios {
  set_time_limit(120s)
  at_the_office(() => {
    var staff = Staff {
      people: Map.of_pairs([("a", ["Bob", "A1", "a1"]), ("b", ["Bob", "B1", "b1"])]),
      days: Map.of_pairs([(("a", "OUT"), 10), (("b", "OUT"), 20)]),
    }

    watch = "watch crew --quiet 0s"
    save_and_wait(staff.rows())
    var process = start_command(watch), workers = Crew {}
    wait(1s)
    for at, step in steps + [StaffStep.collect] {
      match step {
        :plan(who, leg, day) => staff.days[(copy who.name, leg.name.upper_ascii())] = day.number
        :drop(who, leg) => _ = staff.days.swap_remove((copy who.name, leg.name.upper_ascii()))
        :correct(who, part) => if staff.days.any(((its, _), _) => its == who.name) {
          staff.people[who.name][Int(part)].add("{at}{who.name.upper_ascii()}")
        }
        :half_sort => if staff.rows() is [first, _, ..] {
          process.signal(:kill)
          var rows = staff.rows()
          rows[1] = first
          save_and_wait(rows)
          process = start_command(watch)
          wait(6s)
          for key in workers.read(staff.deliver(run_command("collect crew").stdout)) {
            expect workers.days.get(key) == staff.days.get(key)
          }
        }
        :collect => {
          _ = workers.read(staff.deliver(run_command("collect crew").stdout))
          expect workers.days == staff.days
        }
        :remind(who) => staff.expect_reminder(who, workers)
        :restart | :power_cut => {
          process.signal(:kill)
          if step is :power_cut {
            main_host().run_function(() => io.sync("crew/roster.csv") catch e { panic("{e}") })
            main_host().edit_disk(disk => disk.restart(at))
          }

          process = start_command(watch)
        }
      }

      save_and_wait(staff.rows())
    }
  })
}

test "a reminder in an older version's folder has no number or address among its details"
    with scenarios {
  at_the_office(() => {
    make_old_folder([old_ann(old_trip("417", "+47 333", "4C")), old_bob()])
    is_waiting = each(false, true)
    if is_waiting {
      write_file("crew/outbox/00000003-ann-berg.txt", "To: Ann Berg\n")
    }

    save_and_wait([flight("Ann Berg,417,+47 444", "4C"), bob_out])
    trip = "Trip: OUT\n  date: Sun 10 Jan 2027\n  seat: {if is_waiting { "1A" } else { "4C" }}\n\n"
    expect run_command("remind crew 417").stdout == to_ann.replace("111", "444") + trip
  })
}
