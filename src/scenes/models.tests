// Random days at the office, checked against a model of what the crew know.
import io
import server/scenarios { main_host, read_file, run_command, start_command, wait, write_file }
import ../main { at_the_office }
import ./helpers/crew { Crew }
import ./helpers/office {
  move_all_out, move_out, outbox_files, restart, save, save_and_wait, start_watcher,
}
import ./helpers/rows { roster_of, rows_of, tomorrow }

type Person = ann | bob

type Leg = out | home

table Day      | number: Int {
  tomorrow     | 10
  distant      | 20
  more_distant | 21
}

table Pause | time: Duration {
  brief     | 20s
  near_wait | 61s
  quiet     | 181s
}

type Step =
  | plan(Person, Leg, Day)
  | drop(Person, Leg)
  | sort
  | half_save(u8)
  | pause(Pause)
  | collect
  | move_out
  | restart

type Steps = List<Step> where it.size <= 25

// Expects the workers to know just who flies tomorrow, if they were to read what's in the outbox.
fn expect_told_of_tomorrow(take workers: Crew, days: Map<(Text, Text), Int>) {
  for file in outbox_files() {
    _ = workers.read(read_file("crew/outbox/{file}") else panic("it's gone"))
  }

  for key in days.keys() + workers.days.keys() {
    expect (workers.days.get(key) == 10) == (days.get(key) == 10)
  }
}

test "the crew only hear what's true and new, and in the end they know it all" (steps: Steps)
    with scenarios {
  set_time_limit(120s)
  at_the_office(() => {
    var days = Map<(Text, Text), Int>(), workers = Crew {}
    save([])
    var process = start_watcher()
    for step in steps {
      var notices = ""
      match step {
        :plan(person, leg, day) => days[(copy person.name, leg.name.upper_ascii())] = day.number
        :drop(person, leg) => _ = days.swap_remove((copy person.name, leg.name.upper_ascii()))
        :sort => days = Map.of_pairs(days.map((key, day) => (copy key, day)).reversed())
        :half_save(size) => {
          file = roster_of(rows_of(days))
          write_file("crew/roster.csv", file.bytes[..Int(size) % file.size])
          wait(181s)
          expect outbox_files().is_empty()
        }
        :pause(pause) => wait(pause.time)
        :collect => notices = run_command("collect crew").stdout
        :move_out => notices = move_all_out()
        :restart => {
          process.signal(:kill)
          process = start_watcher()
        }
      }

      for key in workers.read(notices) { expect workers.days.get(key) == days.get(key) }
      if step is :pause(:near_wait) { expect_told_of_tomorrow(copy workers, days) }
      save(rows_of(days))
      wait(1s)
    }

    wait(181s)
    _ = workers.read(move_all_out())
    expect workers.days == days
    wait(181s)
    expect outbox_files().is_empty()
  })
}

// Two namesakes, who each have a number and an address that begin with their own letter.
type Namesake = a | b

type Correction = name | number | address

type StaffStep =
  | plan(Namesake, Leg, Day)
  | drop(Namesake, Leg)
  | correct(Namesake, Correction)
  | half_sort
  | collect
  | remind(Namesake)
  | restart
  | power_cut

type StaffSteps = List<StaffStep> where it.size <= 20

// `days` is as in the model of the crew, and has each worker under their letter.
type Staff { people: Map<Text, List<Text>>, days: Map<(Text, Text), Int> = Map() }

fn Staff.rows(self) -> List<Text> {
  @days.map(((who, trip), day) => "{@people[who].join(",")},{trip},2027-01-{day.zero_pad(2)},")
}

// Expects each notice to have its worker's latest name, number and address, and puts their letter
// in place of those.
fn Staff.deliver(self, printed: Str) -> Text {
  var text = copy printed
  for who, cells in @people {
    to = "To: {cells[0]} ({cells[1]})\n"
    for notice in printed.split_text(to).list()[1..] {
      expect notice.lines()[1] == "Send to: {cells[2]}"
    }

    text = text.replace(to, "To: {who}\n")
  }

  expect not text.contains("To: Bob")
  text
}

// Expects the worker's latest name, number and address, and just the trips that they know of.
fn Staff.expect_reminder(self, who: Namesake, workers: Crew) {
  cells = @people[who.name]
  result = run_command("remind crew {cells[1]}")
  is_told = workers.last_notice.has(who.name)
  has_rows = @days.any(((its, _), _) => its == who.name)
  if result.exit_code == 1 and not is_told and not has_rows { return }  // They may be forgotten.

  var expected = "To: {cells[0]} ({cells[1]})\nReminder of your trips\nSend to: {cells[2]}\n\n"
  known = workers.days.filter(((its, _), _) => its == who.name)
  for (day, trip) in known.map(((_, trip), day) => (day, copy trip)).sorted() {
    weekday = ["Thu", "Fri", "Sat", "Sun", "Mon", "Tue", "Wed"][day % 7]
    expected.add("Trip: {trip}\n  date: {weekday} {day} Jan 2027\n\n")
  }

  if known.is_empty() { expected.add("No coming trips.\n\n") }
  expect result.exit_code == 0 and result.stdout == expected
}

test "through corrections and restarts, each namesake hears just their own news, once" (
  steps: StaffSteps,
) with scenarios {
  set_time_limit(120s)
  at_the_office(() => {
    var staff = Staff {
      people: Map.of_pairs([("a", ["Bob", "A1", "a1"]), ("b", ["Bob", "B1", "b1"])]),
      days: Map.of_pairs([(("a", "OUT"), 10), (("b", "OUT"), 20)]),
    }

    watch = "watch crew --quiet 0s"
    save_and_wait(staff.rows())
    var process = start_command(watch), workers = Crew {}
    wait(1s)
    for at, step in steps + [StaffStep.collect] {
      match step {
        :plan(who, leg, day) => staff.days[(copy who.name, leg.name.upper_ascii())] = day.number
        :drop(who, leg) => _ = staff.days.swap_remove((copy who.name, leg.name.upper_ascii()))
        :correct(who, part) => if staff.days.any(((its, _), _) => its == who.name) {
          staff.people[who.name][Int(part)].add("{at}{who.name.upper_ascii()}")
        }
        :half_sort => if staff.rows() is [first, _, ..] {
          process.signal(:kill)
          var rows = staff.rows()
          rows[1] = first
          save_and_wait(rows)
          process = start_command(watch)
          wait(6s)
          for key in workers.read(staff.deliver(run_command("collect crew").stdout)) {
            expect workers.days.get(key) == staff.days.get(key)
          }
        }
        :collect => {
          _ = workers.read(staff.deliver(run_command("collect crew").stdout))
          expect workers.days == staff.days
        }
        :remind(who) => staff.expect_reminder(who, workers)
        :restart | :power_cut => {
          process.signal(:kill)
          if step is :power_cut {
            main_host().run_function(() => io.sync("crew/roster.csv") catch e { panic("{e}") })
            main_host().edit_disk(disk => disk.restart(at))
          }

          process = start_command(watch)
        }
      }

      save_and_wait(staff.rows())
    }
  })
}
