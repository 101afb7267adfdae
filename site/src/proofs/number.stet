// How a number's digits and its value determine each other.
part of number

// Two numbers with the same value are written with the same digits.
pub proof fn one_spelling(a: Number, b: Number) {
  claim if a.value() == b.value() { a == b }

  shorter_is_less(a, b)
  shorter_is_less(b, a)
  if a.digits.size == b.digits.size { same_worth(a.digits, b.digits) }
}

pub proof fn shorter_is_less(a: Number, b: Number) {
  claim if a.digits.size < b.digits.size { a.value() < b.value() }

  if a.digits.size < b.digits.size {
    power_grows_with_exponent(10, a.digits.size, b.digits.size - 1)
  }
}

pub proof fn length_bounds(number: Number, length: Int) {
  require length >= 1

  claim (number.digits.size <= length) == (number.value() < 10.power(length))

  if number.digits.size > length {
    power_grows_with_exponent(10, length, number.digits.size - 1)
  }
}

pub proof fn same_worth(a: [Digit], b: [Digit]) {
  require a.size == b.size

  claim if worth(a) == worth(b) { a == b }

  if a.size > 0 { same_worth(a[..a.size - 1], b[..b.size - 1]) }
}

// A number is its low digits, plus its high digits shifted up past them.
pub proof fn worth_splits(digits: [Digit], at: Int) {
  require 0 <= at <= digits.size

  claim worth(digits) == worth(digits[..at]) + 10.power(at) * worth(digits[at..])

  if at < digits.size {
    top = digits.size - 1
    worth_splits(digits[..top], at)
    power_of_sum(10, at, top - at)
  }
}
