import ./helpers { coins }

expect brief(coins("12345678"), room: 8) == "12345678"
expect brief(coins("123456789"), room: 8) == "123…789"
expect gems(1) == "1 gem" and gems(1200) == "1,200 gems"
expect end_places(3, 4) == [2, 1, 0]
expect end_places(9, 4) == [8, 7, 1, 0]

test "at any range, a forecast that finds nothing says only how far it looked" {
  count = each(2..=12)
  expect verdict(:none_within(count)) == "No palindrome in the next {count} presses"
  expect verdict(:palindrome_in(count)) == "A palindrome in {count} presses"
}

test "the welcome lists only what was done" {
  tally = Tally { moves: 1200, gems: 1, swappers: 1, machines: 2 }
  start = "While you were away, the mint made 1,200 moves and paid 1 gem."
  expect welcome(tally) == "{start} It bought 1 swapper and 2 machines."
  expect welcome(Tally { moves: 1200, gems: 1, melts: 1 }) == "{start} It melted 1 run."
}
