// A model of the crew, who know nothing but the text of the notices that they're handed.

// `days` has the day in January of each trip that they believe in, by worker and trip.
pub data Crew { days: Map<(Text, Text), Int> = Map(), last_notice: Map<Text, Int> = Map() }

// Returns the day from a text such as "Sun 10 Jan 2027".
fn day_in(text: Str) -> Int { text.words().get(1)?.to_int() else panic("no day in {text}") }

// Reads notices, and expects each to follow the last and to tell of a real change. Returns the
// trips that they were about.
pub fn Crew.read(edit self, notices: Str) -> List<(Text, Text)> {
  var mentioned = List<(Text, Text)>(), worker = "", trip = "", is_new = false
  for line in notices.lines() {
    if line.strip_prefix("To: ") is some(name) {
      worker = name
    } else if line.strip_prefix("Notice ") is some(numbers) {
      (own, earlier) = numbers.cut_text(", which follows notice ")
      expect earlier?.to_int() == @last_notice.get(worker)
      @last_notice[worker] = own.to_int() else panic("no number in {line}")
    } else if line.cut_text(": ") is ("New" | "Changed" | "Cancelled", some(name)) {
      trip = name
      is_new = line.starts_with("New")
      mentioned.push((worker, trip))
    } else if line.strip_prefix("  was on ") is some(was) {
      expect @days.swap_remove((worker, trip)) == day_in(was)
    } else if line.strip_prefix("  date: ") is some(dates) {
      (now, was) = dates.cut_text(" (was ")
      expect is_new == (was is none)
      expect @days.get((worker, trip)) == was.map(text => day_in(text))
      @days[(worker, trip)] = day_in(now)
    }
  }

  mentioned
}
