test "a staff number is shown in capitals, without leading zeros" {
  (cell, shown) =
    each(("00417", "417"), ("0 0417", "417"), ("400", "400"), ("000", "0"), ("0ø 07", "Ø 07"))
  expect number_in(cell) == shown
}

expect number_in("") is none
