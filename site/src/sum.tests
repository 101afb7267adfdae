import big
import ./helpers { coins }

// Gives up after 300 presses, since some numbers may go on for ever.
fn presses_to_palindrome(start: Str) -> (Int, Text) {
  var balance = coins(start), presses = 0
  while presses < 300 and not balance.is_palindrome() {
    balance = add_reversal(balance).total
    presses += 1
  }

  (presses, balance.text())
}

expect add_reversal(coins("19")) == Sum { carries: [true, true], total: coins("110") }
expect add_reversal(coins("110")) == Sum { carries: [false, false, false], total: coins("121") }

test "a column of nine carries only if a carry reaches it" {
  expect add_reversal(coins("1458")).carries == [false, false, false, false]
  expect add_reversal(coins("2458")).carries == [true, true, true, true]
  expect add_reversal(coins("196")).carries == [false, true, false]
  expect add_reversal(coins("1675")).carries == [false, true, true, false]
}

test "the well-known slow numbers take as long as the literature says" {
  expect presses_to_palindrome("89") == (24, "8813200023188")
  expect presses_to_palindrome("10911") == (55, "4668731596684224866951378664")
  (presses, palindrome) = presses_to_palindrome("1186060307891929990")
  expect presses == 261 and palindrome.size == 119
}

test "196 agrees with the library's big integers for 500 presses" {
  var balance = coins("196"), expected = big.Nat.from_u64(196)
  for _ in 0..500 {
    backward = expected.decimal().bytes.reversed().utf8_lossy()
    expected = expected.add(big.Nat.parse_decimal(backward) else panic("unreadable"))
    balance = add_reversal(balance).total
    expect balance.text() == expected.decimal()
  }
}

expect add_without_carries(coins("1675")) == coins("6336")
expect add_without_carries(coins("19")) is none
