import big
import json
import ./helpers { coins }

expect coins("19").digits == [9, 1]
expect coins("007").text() == "7"
expect coins("000").text() == "0"

test "only plain digits are a number" {
  expect Number.parse(each("", " 1", "-1", "+1", "1.5", "1,000", "1e3", "٣")) is none
}

test "a palindrome matches in every pair of places" {
  expect coins(each("0", "7", "11", "121", "1001", "8813200023188")).is_palindrome()
  expect not coins(each("10", "110", "1021", "1231", "8813201023288")).is_palindrome()
}

test "a swap has to change the number, and keep its length" {
  expect coins("1675").swapped(0, 2) == coins("1576")
  expect coins("110").swapped(0, 1) == coins("101")
  expect coins("110").swapped(0, 2) is none
  expect coins("110").swapped(1, 2) is none
  expect coins("110").swapped(0, 3) is none
}

test "a borrow runs through any number of zeros" {
  expect coins("1" + "0".repeat(500)).minus(coins("1")) == coins("9".repeat(500))
  expect coins("121").minus(coins("121")) == coins("0")
  expect coins("121").minus(coins("122")) is none
  expect coins("99").minus(coins("100")) is none
}

test "subtraction agrees with the library's big integers" (a: Number, b: Number) {
  some(big_a) = big.Nat.parse_decimal(a.text()) else panic("unreadable")
  some(big_b) = big.Nat.parse_decimal(b.text()) else panic("unreadable")
  expect a.minus(b)?.text() == big_a.checked_sub(big_b)?.decimal()
}

test "a number is saved as its digits, in quotes, and reads back" (n: Number) {
  expect json.encode(n) == "\"{n.text()}\""
  expect json.try_decode<Number>(json.encode(n)) == n
}
