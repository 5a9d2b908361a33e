// A notice and a reminder, and how they read.
import json { Json }
import time { Date }
import unicode
import ./people { Person }
import ./plans { Change, Changes, Plans, Trip }
import ./roster { Roster }

// Each notice has a number of its own. `follows` is that of the worker's last collected one.
pub data Notice {
  number: Int,
  // These three are `posted_person`. They're loose because existing ledgers have them so.
  name: Text,
  staff_number: Text? = none,
  send_to: Text? = none,
  follows: Int?,
  changes: Changes,
}

pub Notice is Json { name as "to" }

pub fn Notice.posted_person(self) -> Person {
  Person { name: @name, number: @staff_number, address: @send_to }
}

// Whether the roster now has another name, number or address for the notice's worker.
pub fn Notice.is_misaddressed(self, worker: Str, crew: Roster) -> Bool {
  claim result
    == (crew.get(worker) is some(listed)
      and (unicode.name_key(@name) != unicode.name_key(listed.who.name)
        or @staff_number != listed.who.number
        or @send_to != listed.who.address))

  crew.get(worker) is some(listed) and not listed.who.is_same_as(@posted_person())
}

// The number makes the name unique, and the rest is a hint for people. A notice that isn't listed
// under this name counts as collected. So the name keeps to ASCII, which no disk respells, and a
// new version of the program has to find the names that an old one posted.
pub fn Notice.file_name(self) -> Text {
  letters = unicode.nfkd(@name).lower_ascii().bytes.filter(byte => byte < 128).utf8_lossy()
  words = letters.split_in(punctuation).filter(word => not word.is_empty())
  "{@number.zero_pad(8)}-{words.join("-").first_bytes(40)}.txt"
}

const punctuation = ascii_set_where(c => not c.is_letter() and not c.is_digit())

pub fn Notice.text(self) -> Text {
  follows = if @follows is some(earlier) { ", which follows notice {earlier}" } else { "" }
  var text = heading(@posted_person(), "Notice {@number}{follows}")
  for entry in @changes.entry_list().sorted_by(entry => (date_of(entry.value), entry.key[..])) {
    text.add("\n{describe(entry.key, entry.value)}")
  }

  text
}

// A reminder has no number, and is stored nowhere.
pub data Reminder { to: Person, trips: Plans }

pub fn Reminder.text(self) -> Text {
  var text = heading(@to, "Reminder of your trips")
  if @trips.is_empty() { text.add("\nNo coming trips.\n") }
  for entry in @trips.entry_list().sorted_by(entry => (entry.value.date, entry.key[..])) {
    text.add("\nTrip: {entry.key}\n{compare(entry.value, entry.value)}")
  }

  text
}

fn heading(to: Person, title: Str) -> Text {
  var text = "To: {to.label()}\n{title}\n"
  if to.address is some(address) { text.add("Send to: {address}\n") }
  text
}

// Takes a notice's text, and marks it on a new third line.
pub fn as_repeat(text: Str) -> Text {
  (to, number, rest) = cut_heading(text)
  "{to}\n{number}\nRepeat: ignore this if you have had it already\n{rest}"
}

// Takes a notice's text, and returns a label such as "Ann: notice 3".
pub fn label_of(text: Str) -> Text {
  (to, number, _) = cut_heading(text)
  "{to.trim_prefix("To: ")}: {number.cut(',').0.lower_ascii()}"
}

// Returns the first line, the second and the rest.
fn cut_heading(text: Str) -> (Str, Str, Str) {
  (first, below) = text.cut('\n')
  (second, rest) = (below else "").cut('\n')
  (first, second, rest else "")
}

fn date_of(change: Change) -> Date {
  change.now?.date else change.was?.date else panic("a change has a trip on at least one side")
}

fn describe(name: Str, change: Change) -> Text {
  match (change.was, change.now) {
    (none, some(now)) => "New: {name}\n{compare(now, now)}"
    (some(was), some(now)) => "Changed: {name}\n{compare(was, now)}"
    (some(was), none) => "Cancelled: {name}\n  was on {day(was.date)}\n"
    (none, none) => panic("a change has a trip on at least one side")
  }
}

// Lists all of a trip, and beside each part that differs, what it was.
fn compare(was: Trip, now: Trip) -> Text {
  var lines = line("date", day(was.date), day(now.date))
  var columns = (was.details + now.details).map(detail => copy detail.column).sorted()
  columns.dedup()
  for column in columns {
    (before, after) = (value_in(was, column), value_in(now, column))
    lines.add(line(column, shown(before, beside: after), shown(after, beside: before)))
  }

  lines
}

fn value_in(trip: Trip, column: Str) -> Text? {
  trip.details.first_where(detail => detail.column == column)?.value
}

// The word that stands for an empty cell can also be typed in one.
fn shown(value: Text?, beside: Text?) -> Text {
  typed = value else return "blank"
  if typed == "blank" and beside is none { "\"blank\"" } else { typed }
}

fn line(label: Str, was: Str, now: Str) -> Text {
  if was == now { "  {label}: {now}\n" } else { "  {label}: {now} (was {was})\n" }
}

const weekdays = ["Mon", "Tue", "Wed", "Thu", "Fri", "Sat", "Sun"]

// A notice may be read days after it was written, so it never says "tomorrow".
fn day(date: Date) -> Text {
  "{weekdays[date.weekday() - 1]} {date.day} {time.month_names[date.month - 1][..3]} {date.year}"
}
