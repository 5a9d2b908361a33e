// The rows that the scenes save. Today is Saturday 9 January 2027.

pub const tomorrow = "2027-01-10"

// `who` is just a name, or else a name, a staff number and an address.
pub fn flight(who: Str, seat: Str) -> Text { "{who},OUT,{tomorrow},{seat}" }
pub fn trip_home(who: Str, seat: Str = "") -> Text { "{who},HOME,2027-01-30,{seat}" }

pub const ann_berg = "Ann Berg,417,+47 111"
pub const bob_shaw = "Bob Shaw,522,+47 222"
pub const ann_out: Text = flight(ann_berg, "1A")
pub const ann_home: Text = trip_home(ann_berg)
pub const bob_out: Text = flight(bob_shaw, "2B")

// These are for a roster that has just names.
pub const two_flights: List<Text> = [flight("Ann", "1A"), flight("Bob", "2B")]
pub const bob_later = "Bob,OUT,2027-01-20,2B"

// The roster has the two optional columns if its rows have cells for them.
pub fn roster_of(rows: [Text]) -> Text {
  who = if rows.any(row => row.count(",") == 5) { "worker,staff number,send to" } else { "worker" }
  "{who},trip,date,seat\n{rows.map(row => "{row}\n").join("")}TRIPS,{rows.size}\n"
}

pub fn rows_of(days: Map<(Text, Text), Int>) -> List<Text> {
  days.map(((worker, trip), day) => "{worker},{trip},2027-01-{day.zero_pad(2)},")
}

// What the coordinator may do to a trip, once a notice is posted that changes its seat to 5D.
pub type Edit = keep | undo | change_seat | change_date | delete

// Returns the trip's row, unless it's deleted. `told` is the seat that its worker knows of.
pub fn Edit.rows(self, name: Str, trip: Str, day: Int, told: Str = "1A") -> List<Text> {
  match self {
    :keep => ["{name},{trip},2027-01-{day},5D"]
    :undo => ["{name},{trip},2027-01-{day},{told}"]
    :change_seat => ["{name},{trip},2027-01-{day},6E"]
    :change_date => ["{name},{trip},2027-01-{day + 1},5D"]
    :delete => []
  }
}

// What can be wrong with a row of Bob's, who flies OUT tomorrow.
pub table BadRow | row: Str                | complaint: Str {
  no_date        | "Bob,HOME,,"            | "has no date"
  bad_date       | "Bob,HOME,2027-02-30,"  | `has "2027-02-30" where a date such as 2027-01-31 should be`
  no_trip        | "Bob,,2027-01-10,"      | "has no trip"
  only_name      | "BOB,,,"                | "has no trip"
  repeated_trip  | "Bob,OUT,2027-01-10,7F" | "gives Bob a second trip named OUT"
}

// Each corrects one thing about Ann, and the last only respells her number and her name.
pub fn each_correction() -> (Str, Str) {
  each(("Ann", "Anne"), ("417", "471"), ("111", "333"), ("+47 111", ""), ("Berg,417", "BERG,04 17"))
}
