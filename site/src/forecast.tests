import ./helpers { coins }

fn balances(forecast: Forecast) -> List<Text> { forecast.stages.map(stage => stage.balance.text()) }

test "the forecast stops at the first palindrome" {
  // One more press would give 242, which is a palindrome too.
  forecast = look_ahead(coins("19"), 5)
  expect balances(forecast) == ["19", "110", "121"]
  expect forecast.verdict == :palindrome_in(2)
}

test "a palindrome at the very end of the range is found, and one just past it isn't" {
  expect look_ahead(coins("89"), 24).verdict == :palindrome_in(24)
  expect look_ahead(coins("89"), 23).verdict == :none_within(23)
}

test "a stubborn number shows its carries for the whole range" {
  forecast = look_ahead(coins("196"), 4)
  expect balances(forecast) == ["196", "887", "1675", "7436", "13783"]
  expect forecast.stages.map(stage => stage.carry_count()) == [1, 3, 2, 2, 3]
  expect forecast.verdict == :none_within(4)
}
