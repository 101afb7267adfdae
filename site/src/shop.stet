// What coins can buy, and what paying for it leaves behind.
import ./count { Count }
import ./number {
  Digit, Number, length_bounds, one_spelling, same_worth, shorter_is_less, worth, worth_splits,
}

part proofs/shop

pub table Ware | title: Str       | first_digit: Digit {
  absorber     | "Carry absorber" | 1
  swapper      | "Digit swapper"  | 3
  machine      | "Extra machine"  | 2
}

// The lengths of the prices of the second machine, the third, and so on.
const machine_price_lengths = [8, 24, 60, 150, 400]

pub const max_machines = machine_price_lengths.size + 1

// The page and its medals speak of six, so another price can't be slipped in unnoticed.
claim max_machines == 6

// The price of one more, for someone who has `owned` already, or none if it's sold out. Balances
// grow by digits and not by coins, so prices do too.
pub fn price_of(ware: Ware, owned: Count) -> Number? {
  // Only machines sell out, and nothing is free.
  claim (result is none) == (ware == :machine and not (1 <= owned < max_machines))
  claim if result is some(price) { price.value() > 0 }

  length = match ware {
    :absorber => 3 + owned + owned * owned / 6
    :swapper => 2 + 3 * owned + owned * owned
    :machine => try machine_price_lengths.get(owned - 1)
  }

  // A price counts up to its middle and back down, as 12321 does, so it stirs every column it
  // meets.
  Number.from_digits(
    List.filled_by(length, i => Digit((ware.first_digit + min(i, length - 1 - i)) % 10))
  )
}

// A buyer pays the price alone, or adds the tip that leaves a palindrome.
pub type Terms = price | price_and_tip

pub data Deal { tip: Number, left: Number }

// A tip can be half as long as the price, rounded up.
pub fn longest_tip(price: Number) -> Int { (price.length() + 1) / 2 }

// No number above `low`, up to and including `high`, reads the same backward.
pub spec fn no_palindrome_between(low: Int, high: Int) -> Bool {
  every other: Number {
    if low < other.value() <= high { not other.is_palindrome() }
  }
}

// `left` is what a tip leaves of the balance after the price, or none if there's no tip on offer.
pub spec fn is_tipped_fairly(balance: Number, price: Number, left: Number?) -> Bool {
  rest = balance.value() - price.value()
  too_much = 10.power((price.digits.size + 1) / 2)
  match left {
    some(palindrome) => palindrome.is_palindrome()
      and 0 < rest - palindrome.value() < too_much
      and no_palindrome_between(palindrome.value(), rest)
    // Either no palindrome is in reach, or the price alone leaves one.
    none => no_palindrome_between(rest - too_much, rest)
      or any other: Number { other.value() == rest and other.is_palindrome() }
  }
}

// Returns none if the balance is too small, or if no tip of a fair length leaves a palindrome.
pub fn deal_for(balance: Number, price: Number, terms: Terms) -> Deal? {
  claim if result is some(deal) {
    deal.left.value() + price.value() + deal.tip.value() == balance.value()
  }

  claim if terms == :price {
    (result is none) == (price.value() > balance.value())
      and (if result is some(deal) { deal.tip.value() == 0 })
  }

  claim if terms == :price_and_tip { is_tipped_fairly(balance, price, result?.left) }

  rest = try balance.minus(price)
  if terms == :price { return Deal { tip: Number.zero(), left: rest } }
  if rest.is_palindrome() { return none }
  left = palindrome_below(rest)
  tip = try rest.minus(left)
  proof one_spelling(rest, left)
  proof length_bounds(tip, longest_tip(price))
  if tip.length() > longest_tip(price) { return none }
  Deal { tip, left }
}

// Whether a purchase at this price could leave a palindrome, with a tip or without.
pub fn can_leave_palindrome(balance: Number, price: Number) -> Bool {
  spec rest = balance.value() - price.value()
  claim result == not no_palindrome_between(rest - 10.power((price.digits.size + 1) / 2), rest)

  Terms.all.any(
    terms => deal_for(balance, price, terms) is some(deal) and deal.left.is_palindrome()
  )
}

// The largest palindrome that isn't more than this number.
fn palindrome_below(number: Number) -> Number {
  claim result.is_palindrome() and result.value() <= number.value()
  claim no_palindrome_between(result.value(), number.value())

  mirrored = mirror_left_half(number)
  proof mirror_comes_last(number, mirrored)
  if number.minus(mirrored) is not none { return mirrored }

  // That was too much, so the left half has to be one less: 854 becomes 850, 849 and then 848.
  half = number.length() / 2
  rounded = Number.from_digits(List.filled(half, Digit(0)) + number.digits[half..])
  proof worth_splits(List.filled(half, Digit(0)) + number.digits[half..], half)
  prove worth(List.filled(half, Digit(0))) == 0
  prove rounded.value() == rounded_down(number)  // Any palindrome that fits is below this.
  below = rounded.minus(Number.from_digits([1])) else panic("zero is a palindrome")
  nearest = mirror_left_half(below)
  proof mirror_comes_last(below, nearest)
  proof worth_splits(number.digits, half)
  prove nearest.value() <= number.value() by {
    if nearest.value() > number.value() {
      left_half_decides(number, nearest)
      worth_splits(below.digits, below.digits.size / 2)
    }
  }

  nearest
}

// The palindrome that has this number's left half, as 12321 is for 12345.
fn mirror_left_half(number: Number) -> Number {
  claim result.is_palindrome() and shares_left_half(result, number)

  last = number.length() - 1
  Number.from_digits(List.filled_by(number.length(), i => number.digits[max(i, last - i)]))
}
