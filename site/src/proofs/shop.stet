// Why a tip reaches the nearest palindrome. Palindromes of one length are in the order of their
// left halves, and each left half has just one.
part of shop

// The number with zeros in place of its right half, as 12300 is for 12345.
spec fn rounded_down(number: Number) -> Int {
  half = number.digits.size / 2
  10.power(half) * worth(number.digits[half..])
}

spec fn shares_left_half(a: Number, b: Number) -> Bool {
  a.digits.size == b.digits.size and a.digits[a.digits.size / 2..] == b.digits[b.digits.size / 2..]
}

// Nothing lies between a number and its rounding but others with the same left half.
proof fn left_half_decides(a: Number, b: Number) {
  require a.value() <= b.value()

  claim shares_left_half(a, b) or a.value() < rounded_down(b)

  half = b.digits.size / 2
  shorter_is_less(b, a)
  if a.digits.size == b.digits.size {
    worth_splits(a.digits, half)
    worth_splits(b.digits, half)
    same_worth(a.digits[half..], b.digits[half..])
  } else {
    top = b.digits.size - 1
    power_of_sum(10, half, top - half)
    power_grows_with_exponent(10, a.digits.size, top)
  }
}

// Any palindrome up to `number` is its mirror image, or else is below them both.
proof fn mirror_comes_last(number: Number, mirrored: Number) {
  require mirrored.is_palindrome() and shares_left_half(mirrored, number)

  claim rounded_down(number) <= mirrored.value()
  claim every other: Number {
    if other.is_palindrome() and other.value() <= number.value() {
      other == mirrored or other.value() < rounded_down(number)
    }
  } by {
    left_half_decides(other, number)
  }

  worth_splits(mirrored.digits, mirrored.digits.size / 2)
}
