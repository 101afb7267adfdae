// The numbers that runs start from.
import random
import ./forecast { look_ahead }
import ./number { Number, one_spelling }

// A run can't start on a palindrome, or its bonus would be for nothing.
pub type Seed = Number where not it.is_palindrome()

// The first machine's runs get slower and slower, and then it meets 196.
const opening = [19, 59, 69, 79, 196, 89]

// No palindrome has ever been found by pressing any of these.
const stubborn = [879, 1997, 7059, 196, 10553, 10563, 10577]

// A run that pays in this many presses is over before there's anything to decide.
const too_quick = 3

// Machines are counted from 0, and runs from 1. Every fourth run is a stubborn one, so that there's
// always a fortune on the way.
pub fn seed_for(machine: Int, run: Int) -> Seed {
  if machine == 0 and opening.get(run - 1) is some(start) { return seed_from(start) }
  if run % 4 == 1 {
    return seed_from(stubborn[(run / 4 + machine).floor_mod(stubborn.size)])
  }

  var dice = random.new(u64.wrap(run *% 16 +% machine))
  loop {
    seed = seed_from(100 + dice.below(9900))
    if look_ahead(seed, too_quick).verdict is :none_within(_) { return seed }
  }
}

// Two neighbors above 9 are never both palindromes, so this moves on by one at most.
fn seed_from(start: Int) -> Seed {
  number = Number.parse("{start}") else panic("a seed is negative")
  Seed.of(number) else seed_from(start + 1)
}

// The next number up that a run can start from.
pub fn seed_after(seed: Seed) -> Seed {
  claim result.value() > seed.value()
  claim every other: Seed { not (seed.value() < other.value() < result.value()) }

  var number = seed.plus_one()
  while number.is_palindrome() {
    // Only palindromes have been passed over.
    invariant every other: Seed { not (seed.value() < other.value() < number.value()) }

    prove every other: Seed { other.value() != number.value() } by { one_spelling(other, number) }
    number = number.plus_one()
  }

  number
}

// `presses` is how long it takes to become a palindrome, if that's known.
pub data Famous { digits: Text, presses: Int? }

// Most of these are among the slowest numbers of their length.
pub const famous: List<Famous> = [
  Famous { digits: "89", presses: 24 },
  Famous { digits: "196", presses: none },
  Famous { digits: "10911", presses: 55 },
  Famous { digits: "150296", presses: 64 },
  Famous { digits: "140669390", presses: 98 },
  Famous { digits: "10087799570", presses: 149 },
  Famous { digits: "1600005969190", presses: 188 },
  Famous { digits: "1186060307891929990", presses: 261 },
]

pub type SeedProblem = not_a_number | too_long | palindrome

// A player may group the digits of a number with commas or spaces.
pub fn read_digits(typed: Str) -> Number? { Number.parse(typed.replace(",", "").replace(" ", "")) }

// Reads a starting number that a player has typed. A blank leaves the choice to the mint.
pub fn read_seed(typed: Str, longest: Int) -> Seed? {
  if typed.is_blank() { return none }
  number = read_digits(typed) else fail SeedProblem.not_a_number
  if number.length() > longest { fail SeedProblem.too_long }
  Seed.of(number) else fail SeedProblem.palindrome
}
