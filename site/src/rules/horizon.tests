// Day 6 was a Wednesday.
const horizon = Horizon { today: 6 }

expect (horizon.first(), horizon.last()) == (4, 73)
expect [0, 11, 74, 999].map(day => horizon.percent_at(day)) == [0.0, 10.0, 100.0, 100.0]

test "a picked date holds until it comes" {
  expect horizon.next_delivery(7, []) == 7
  expect horizon.next_delivery(6, []) == 20
}

test "the next delivery is otherwise the usual gap away, in whole weeks on the strip" {
  expect horizon.next_delivery(none, [-200, -21, -2, 0]) == 27
  expect horizon.next_delivery(none, [0, 1]) == 13
  expect horizon.next_delivery(none, [-900, 0]) == 69
}
