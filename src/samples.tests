// Short ways to write dates, trips and people in tests.
import time { Date }
import ./people { Person }
import ./plans { Detail, Trip }

pub const ann = Person { name: "Ann" }

pub fn march(day: Int) -> Date { Date.of(2027, 3, day) else panic("March has no day {day}") }

pub fn trip(day: Int, seat: Str = "1A") -> Trip {
  Trip { date: march(day), details: [Detail { column: "seat", value: seat }] }
}
