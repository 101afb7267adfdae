// Whole numbers of any length, kept as decimal digits. The game is about the digits themselves, so
// a binary big integer would have to be converted at every step.
part proofs/number

pub type Digit = u8 where it <= 9

// The ones come first, so a digit's index is its power of ten. No number has a zero in front.
pub type Number { pub readonly digits: List<Digit> }
  claim @digits.size >= 1
  claim @digits.size == 1 or @digits[@digits.size - 1] != 0

pub Number is Shown, FromText {
  fn read(text: Str) -> Number? { Number.parse(text) }

  fn text(self) -> Text {
    claim result.size == @digits.size
    claim every i in 0..result.size { result[i] == '0' + @digits[@digits.size - 1 - i] }

    var text = ""
    for digit in reverse @digits { text.push('0' + digit) }
    text
  }
}

// What some digits stand for. A proof's integers have no limit, so this is the measure of "exact".
pub spec fn worth(digits: [Digit]) -> Int {
  claim 0 <= result < 10.power(digits.size)

  if digits.is_empty() { return 0 }
  top = digits.size - 1
  worth(digits[..top]) + digits[top] * 10.power(top)
}

pub spec fn Number.value(self) -> Int { worth(@digits) }

// Takes digits with the ones first, and drops any zeros from the front of the number.
pub fn Number.from_digits(take digits: List<Digit>) -> Number {
  claim result.value() == worth(old digits)
  claim if (old digits).last() is some(top) and top != 0 { result.digits == old digits }
  claim result.digits.size <= max((old digits).size, 1)
  claim every i, digit in old digits { result.digit_at(i) == digit }

  if digits.is_empty() { digits.push(0) }
  while digits.size > 1 and digits[digits.size - 1] == 0 { digits.truncate(digits.size - 1) }
  Number { digits }
}

pub fn Number.zero() -> Number { Number { digits: [0] } }

// Reads plain digits, such as "196". Anything else gives none.
pub fn Number.parse(text: Str) -> Number? {
  claim (result is none) == (text.is_empty() or any byte in text.bytes { byte is not '0'..='9' })
  claim if result is some(number) and text[0] != '0' {
    number.digits.size == text.size
      and every i, digit in number.digits { '0' + digit == text[text.size - 1 - i] }
  }

  // Zeros in front are dropped, and nothing else is.
  claim if result is some(number) {
    number.digits.size <= text.size
      and every i in 0..text.size { text[text.size - 1 - i] == '0' + number.digit_at(i) }
  }

  if text.is_empty() { return none }
  var digits = List<Digit>()
  for byte in reverse text.bytes {
    if byte is not '0'..='9' { return none }
    digits.push(byte - '0')
  }

  Number.from_digits(digits)
}

// A number is saved as its text, so this is why no digit changes on the way.
pub proof fn text_reads_back(number: Number) {
  claim if number.text() returns text { Number.parse(text) == number }
}

pub fn Number.length(self) -> Size { @digits.size }

pub fn Number.is_palindrome(self) -> Bool {
  claim result == (@digits == @digits.reversed())

  last = @digits.size - 1
  for i in 0..@digits.size / 2 {
    if @digits[i] != @digits[last - i] { return false }
  }

  true
}

// Both places have to be there and hold different digits, and no zero may move to the front.
pub spec fn Number.can_swap(self, a: Size, b: Size) -> Bool {
  front = @digits.size - 1
  a <= front
    and b <= front
    and @digits[a] != @digits[b]
    and not (a == front and @digits[b] == 0)
    and not (b == front and @digits[a] == 0)
}

// Exchanges the digits in two places, or returns none if that isn't allowed.
pub fn Number.swapped(self, a: Size, b: Size) -> Number? {
  claim (result is not none) == @can_swap(a, b)
  claim if result is some(other) {
    other.digits == @digits.with_item_at(a, @digits[b]).with_item_at(b, @digits[a])
  }

  if try @digits.get(a) == try @digits.get(b) { return none }
  var digits = @digits
  digits.swap(a, b)
  if digits[digits.size - 1] == 0 { return none }
  Number { digits }
}

// Returns none if `amount` is the larger.
pub fn Number.minus(self, amount: Number) -> Number? {
  claim (result is none) == (amount.value() > @value())
  claim if result is some(rest) { rest.value() == @value() - amount.value() }

  var digits = List<Digit>(), borrow = 0
  for i in 0..max(@length(), amount.length()) {
    invariant digits.size == i and 0 <= borrow <= 1
    invariant worth(digits) - borrow * 10.power(i) == @value_below(i) - amount.value_below(i)

    column = Int(@digit_at(i)) - Int(amount.digit_at(i)) - borrow
    borrow = if column < 0 { 1 } else { 0 }
    digits.push(u8(column + 10 * borrow))
  }

  if borrow == 1 { return none }
  Number.from_digits(digits)
}

pub fn Number.is_below(self, other: Number) -> Bool {
  claim result == (@value() < other.value())

  @minus(other) is none
}

pub fn Number.plus_one(self) -> Number {
  claim result.value() == @value() + 1

  var digits = List<Digit>(), carry = 1
  for i in 0..@length() {
    invariant digits.size == i and 0 <= carry <= 1
    invariant worth(digits) + carry * 10.power(i) == @value_below(i) + 1

    column = Int(@digits[i]) + carry
    carry = if column == 10 { 1 } else { 0 }
    digits.push(u8(column - 10 * carry))
  }

  if carry == 1 { digits.push(1) }
  Number.from_digits(digits)
}

// Every place beyond the front of a number holds a zero.
fn Number.digit_at(self, place: Size) -> Digit { @digits.get(place) else 0 }

spec fn Number.value_below(self, place: Int) -> Int {
  require place >= 0

  worth(@digits[..min(place, @digits.size)])
}
