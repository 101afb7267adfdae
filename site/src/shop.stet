// What coins can buy, and what paying for it leaves behind.
import ./machine { Count }
import ./number { Digit, Number, one_spelling }

pub table Ware | title: Str       | first_digit: Digit {
  absorber     | "Carry absorber" | 1
  swapper      | "Digit swapper"  | 3
  machine      | "Extra machine"  | 2
}

// The lengths of the prices of the second machine, the third, and so on.
const machine_price_lengths = [8, 24, 60, 150, 400]

pub const max_machines = machine_price_lengths.size + 1

// The price of one more, for someone who has `owned` already, or none if it's sold out. Balances
// grow by digits and not by coins, so prices do too.
pub fn price_of(ware: Ware, owned: Count) -> Number? {
  // Only machines sell out, and nothing is free.
  claim (result is none) == (ware == :machine and not (1 <= owned < max_machines))
  claim if result is some(price) { price.value() > 0 }

  length = match ware {
    :absorber => 3 + owned + owned * owned / 6
    :swapper => 2 + 3 * owned + owned * owned
    :machine => try machine_price_lengths.get(owned - 1)
  }

  // A price counts up to its middle and back down, as 12321 does, so it stirs every column it
  // meets.
  Number.from_digits(
    List.filled_by(length, i => Digit((ware.first_digit + min(i, length - 1 - i)) % 10))
  )
}

// A buyer pays the price alone, or adds the tip that leaves a palindrome.
pub type Terms = price | price_and_tip

pub data Deal { tip: Number, left: Number }

// A tip can be half as long as the price, rounded up.
pub fn longest_tip(price: Number) -> Int { (price.length() + 1) / 2 }

// Returns none if the balance is too small, or if no tip of a fair length leaves a palindrome.
pub fn deal_for(balance: Number, price: Number, terms: Terms) -> Deal? {
  claim if result is some(deal) {
    deal.left.value() + price.value() + deal.tip.value() == balance.value()
  }

  claim if terms == :price {
    (result is none) == (price.value() > balance.value())
      and (if result is some(deal) { deal.tip.value() == 0 })
  }

  claim if terms == :price_and_tip and result is some(deal) {
    deal.left.is_palindrome()
      and deal.tip.value() > 0
      and 2 * deal.tip.length() <= price.length() + 1
  }

  rest = try balance.minus(price)
  if terms == :price { return Deal { tip: Number.zero(), left: rest } }
  if rest.is_palindrome() { return none }
  left = palindrome_below(rest)
  tip = try rest.minus(left)
  proof one_spelling(rest, left)
  if tip.length() > longest_tip(price) { return none }
  Deal { tip, left }
}

// Whether a purchase at this price could leave a palindrome, with a tip or without.
pub fn can_leave_palindrome(balance: Number, price: Number) -> Bool {
  Terms.all.any(
    terms => deal_for(balance, price, terms) is some(deal) and deal.left.is_palindrome()
  )
}

// The largest palindrome that isn't more than this number.
fn palindrome_below(number: Number) -> Number {
  claim result.is_palindrome()

  mirrored = mirror_left_half(number)
  if number.minus(mirrored) is not none { return mirrored }

  // That was too much, so the left half has to be one less: 854 becomes 850, 849 and then 848.
  half = number.length() / 2
  rounded = Number.from_digits(List.filled(half, Digit(0)) + number.digits[half..])
  mirror_left_half(rounded.minus(Number.from_digits([1])) else panic("zero is a palindrome"))
}

// The palindrome that has this number's left half, as 12321 is for 12345.
fn mirror_left_half(number: Number) -> Number {
  claim result.is_palindrome()

  last = number.length() - 1
  Number.from_digits(List.filled_by(number.length(), i => number.digits[max(i, last - i)]))
}
