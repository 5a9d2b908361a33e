import ./roster { Worker }
import ./samples { ann, march, trip }

fn ann_flying_on(day: Int) -> Roster {
  Map.of_pairs([("ann", Worker { who: ann, plans: Map.of_pairs([("OUT", trip(day))]) })])
}

fn posted_for(crew: Roster) -> Ledger {
  var ledger = Ledger.new()
  _ = ledger.post("ann", ann, ledger.news_for("ann", crew, march(10)))
  ledger
}

test "there's news for a worker until their notice is collected" {
  crew = ann_flying_on(11)
  var ledger = posted_for(crew)
  expect ledger.news(crew, march(10)).keys() == ["ann"]
  ledger.mark_collected("ann", march(10))
  expect ledger.news(crew, march(10)).is_empty() and ledger.posted().is_empty()
}

test "a worker who leaves the roster has their trips cancelled" {
  var ledger = posted_for(ann_flying_on(11))
  ledger.mark_collected("ann", march(10))
  expect ledger.news(Roster(), march(10))["ann"]["OUT"] == Change { was: trip(11), now: none }
  expect ledger.latest_person("ann", Roster()).name == "Ann"
}

test "a worker is addressed as the roster now spells them" {
  var crew = ann_flying_on(11)
  ledger = posted_for(crew)
  crew["ann"].who.name = "ANN"
  expect ledger.latest_person("ann", crew).name == "ANN"
}

test "a withdrawn notice's number isn't used again" {
  var ledger = posted_for(ann_flying_on(11))
  ledger.mark_withdrawn("ann")
  expect ledger.accounts.is_empty()
  expect ledger.post("ann", ann, ledger.news_for("ann", ann_flying_on(12), march(10))).number == 2
}

test "a ledger reads back as it was saved" {
  ledger = posted_for(ann_flying_on(11))
  expect json.decode_saved<Ledger>(json.encode(ledger)) == ledger
}
