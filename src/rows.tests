// The rows that the scenes save. Today is Saturday 9 January 2027.

pub const tomorrow = "2027-01-10"

// `who` is just a name, or else a name, a staff number and an address.
pub fn flight(who: Str, seat: Str) -> Text { "{who},OUT,{tomorrow},{seat}" }
pub fn trip_home(who: Str, seat: Str = "") -> Text { "{who},HOME,2027-01-30,{seat}" }

pub const ann_berg = "Ann Berg,417,+47 111"
pub const bob_shaw = "Bob Shaw,522,+47 222"
pub const ann_out: Text = flight(ann_berg, "1A")
pub const ann_home: Text = trip_home(ann_berg)
pub const bob_out: Text = flight(bob_shaw, "2B")

// These are for a roster that has just names.
pub const two_flights: List<Text> = [flight("Ann", "1A"), flight("Bob", "2B")]
pub const bob_later = "Bob,OUT,2027-01-20,2B"

// The roster has the two optional columns if its rows have cells for them.
pub fn roster_of(rows: [Text]) -> Text {
  who = if rows.any(row => row.count(",") == 5) { "worker,staff number,send to" } else { "worker" }
  "{who},trip,date,seat\n{rows.map(row => "{row}\n").join("")}TRIPS,{rows.size}\n"
}
