import ./helpers { coins }

fn first_prices(ware: Ware, from: Int) -> List<Text> {
  List.filled_by(3, i => price_of(ware, from + i)?.text() else "sold out")
}

expect first_prices(:absorber, 0) == ["121", "1221", "12321"]
expect first_prices(:swapper, 0) == ["33", "345543", "345678876543"]
expect price_of(:machine, 1) == coins("23455432")
expect price_of(:machine, max_machines - 1)?.length() == 400
expect price_of(:machine, max_machines) is none

test "a price comes straight off the balance" {
  expect deal_for(coins("887"), coins("121"), :price)
    == Deal { tip: coins("0"), left: coins("766") }
  expect deal_for(coins("121"), coins("121"), :price)?.left == coins("0")
  expect deal_for(coins("120"), coins("121"), each(Terms.price, :price_and_tip)) is none
}

test "a tip trims what's left down to a palindrome" {
  expect deal_for(coins("887"), coins("33"), :price_and_tip)
    == Deal { tip: coins("6"), left: coins("848") }
}

test "no tip is offered if it would be nothing, or too long" {
  expect deal_for(coins("110"), coins("33"), :price_and_tip) is none
  expect deal_for(coins("1263"), coins("33"), :price_and_tip)?.tip == coins("9")
  expect deal_for(coins("1264"), coins("33"), :price_and_tip) is none
}

expect can_leave_palindrome(coins("110"), coins("33"))
expect can_leave_palindrome(coins("887"), coins("33"))
expect not can_leave_palindrome(coins("1264"), coins("33"))

test "the palindrome below a number is the one that counting down reaches first" {
  var latest = coins("0")
  for n in 0..12_000 {
    number = coins("{n}")
    if number.is_palindrome() { latest = number }
    expect palindrome_below(number) == latest
  }
}
