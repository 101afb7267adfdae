// The mint's one piece of arithmetic: adding a number to its own reversal.
import ./number { Digit, Number, worth }

// `carries[i]` says whether column i carries a one into the column on its left.
pub data Sum { carries: List<Bool>, total: Number }

// A column carries when it and the columns to its right add up to more than they can hold.
pub spec fn overflows(digits: [Digit], columns: Int) -> Bool {
  require 0 <= columns <= digits.size

  worth(digits[..columns]) + worth(digits.reversed()[..columns]) >= 10.power(columns)
}

// How many columns carry when a number is added to its reversal.
pub spec fn carries_in(number: Number) -> Int {
  range_list(0, number.digits.size).count(i => overflows(number.digits, i + 1))
}

pub fn add_reversal(number: Number) -> Sum {
  claim result.total.value() == number.value() + worth(number.digits.reversed())
  claim result.carries.size == number.length()
  claim every i, carries in result.carries { carries == overflows(number.digits, i + 1) }

  var digits = List<Digit>(), carries = List<Bool>(), carry = 0
  for i in 0..number.length() {
    invariant digits.size == i and carries.size == i and 0 <= carry <= 1
    invariant worth(digits) + carry * 10.power(i)
      == worth(number.digits[..i]) + worth(number.digits.reversed()[..i])

    // The carries so far are the true ones.
    invariant every done in 0..i { carries[done] == overflows(number.digits, done + 1) }

    column = pair_sum(number, i) + carry
    carry = if column >= 10 { 1 } else { 0 }
    digits.push(u8(column - 10 * carry))
    carries.push(carry == 1)
  }

  if carry == 1 { digits.push(1) }
  Sum { carries, total: Number.from_digits(digits) }
}

// The same sum with every carry thrown away, which is what the absorbers do. Opposite columns add
// the same two digits, so it's a palindrome. The exception is a number whose ends add up to ten,
// since that would leave a zero in front, and it gives none.
pub fn add_without_carries(number: Number) -> Number? {
  spec ends = number.digits[0] + number.digits.reversed()[0]
  claim (result is none) == (ends % 10 == 0)
  claim if result is some(total) { total.is_palindrome() and total.length() == number.length() }
  claim if result is some(total) {
    every i, digit in total.digits {
      digit == (number.digits[i] + number.digits.reversed()[i]) % 10
    }
  }

  if pair_sum(number, 0) % 10 == 0 { return none }
  Number.from_digits(List.filled_by(number.length(), i => Digit(pair_sum(number, i) % 10)))
}

// A digit plus the one that faces it in the mirror.
fn pair_sum(number: Number, place: Int) -> Int {
  Int(number.digits[place]) + number.digits[number.length() - 1 - place]
}
