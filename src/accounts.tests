import ./plans { Change, Trip }
import ./samples { ann, march, trip }

fn change_to(name: Str, was: Trip?, now: Trip?) -> Changes {
  Map.of_pairs([(copy name, Change { was, now })])
}

fn told_of_first_trip() -> Account {
  var account = Account.new("Ann")
  account.post(1, ann, change_to("OUT", none, trip(11)))
  account.mark_collected(march(10))
  account
}

test "a withdrawn notice leaves no trace" {
  var account = told_of_first_trip()
  account.post(2, ann, change_to("OUT", trip(11), trip(12)))
  account.mark_withdrawn()
  expect account == told_of_first_trip()

  account.post(3, ann, change_to("OUT", trip(11), trip(13)))
  expect account.posted?.follows == 1
}

test "a trip is remembered until it's been over for a year" {
  (days_later, remembered) =
    each((0, "HOME OUT"), (1, "HOME OUT"), (366, "HOME OUT"), (367, "HOME"))
  var account = told_of_first_trip()
  account.post(2, ann, change_to("HOME", none, trip(25)))
  account.mark_collected(march(11).plus_days(days_later) else panic("it's in 2028"))
  expect account.told.keys().sorted().join(" ") == remembered
}
