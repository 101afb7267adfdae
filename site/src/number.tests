import big
import json
import system
import ./helpers { coins }

expect coins("19").digits == [9, 1]
expect coins("007").text() == "7"
expect coins("000").text() == "0"

test "only plain digits are a number" {
  expect Number.parse(each("", " 1", "-1", "+1", "1.5", "1,000", "1e3", "٣")) is none
}

test "a palindrome matches in every pair of places" {
  expect coins(each("0", "7", "11", "121", "1001", "8813200023188")).is_palindrome()
  expect not coins(each("10", "110", "1021", "1231", "8813201023288")).is_palindrome()
}

test "a swap has to change the number, and keep its length" {
  expect coins("1675").swapped(0, 2) == coins("1576")
  expect coins("110").swapped(0, 1) == coins("101")
  expect coins("110").swapped(0, 2) is none
  expect coins("110").swapped(1, 2) is none
  expect coins("110").swapped(0, 3) is none
}

test "a borrow runs through any number of zeros" {
  expect coins("1" + "0".repeat(500)).minus(coins("1")) == coins("9".repeat(500))
  expect coins("121").minus(coins("121")) == coins("0")
  expect coins("121").minus(coins("122")) is none
  expect coins("99").minus(coins("100")) is none
}

// Unless it's told otherwise, the library stops at 5,000 digits.
fn as_big(number: Number) -> big.Nat {
  big.Nat.parse_decimal(number.text(), max_digits: system.no_limit) else panic("unreadable")
}

fn check_subtraction(a: Number, b: Number) {
  expect a.minus(b)?.text() == as_big(a).checked_sub(as_big(b))?.decimal()
}

test "subtraction agrees with the library's big integers" (a: Number, b: Number) {
  check_subtraction(a, b)
}

test "it does so beyond 5,000 digits too" {
  long = coins("1" + "0".repeat(5000))
  check_subtraction(coins("0"), long)
  check_subtraction(long, coins("196"))
}

test "counting and comparing agree with the library's big integers" (a: Number, b: Number) {
  expect a.plus_one().text() == as_big(a).add(as_big(coins("1"))).decimal()
  expect a.is_below(b) == (as_big(a).checked_sub(as_big(b)) is none)
}

test "adding one carries through any number of nines" {
  expect coins("9".repeat(500)).plus_one() == coins("1" + "0".repeat(500))
  expect coins("1099").plus_one() == coins("1100")
}

test "numbers are compared by their values, and not as text" {
  expect coins("98").is_below(coins("102")) and not coins("102").is_below(coins("98"))
  expect not coins("89").is_below(coins("89"))
}

test "a number is saved as its digits, in quotes, and reads back" (n: Number) {
  expect json.encode(n) == "\"{n.text()}\""
  expect json.try_decode<Number>(json.encode(n)) == n
}
