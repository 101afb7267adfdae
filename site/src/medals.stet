// Medals, which double as the tutorial: the page always points at the first that hasn't been won.
// They pay nothing, since only a palindrome does.
import json { Json }
import ./count { Count }
import ./machine { Bonus, Cause }
import ./mint { Mint }
import ./shop
import ./workshop { Upgrade }

pub table Medal    | title: Str               | task: Str {
  first_palindrome | "First reflection"       | "Press to add the balance to its own reversal, until it reads the same backward."
  first_tool       | "Small change"           | "Buy a tool. Its price comes off the balance, so the number takes a new path."
  first_upgrade    | "Well oiled"             | "Spend some gems in the workshop."
  by_purchase      | "Exact change"           | "Make a purchase that leaves a palindrome. Such offers turn gold."
  by_absorbers     | "Nothing carried"        | "Own an absorber for every carry in a sum, and then use Absorb."
  second_machine   | "Twins"                  | "Let a stubborn number swell past 23455432, and buy a second machine."
  by_swap          | "Sleight of hand"        | "Make a palindrome by swapping two digits."
  long_palindrome  | "Baker's dozen"          | "Strike a palindrome of 13 digits or more."
  long_balance     | "Googol"                 | "Let a balance swell past 100 digits."
  huge_palindrome  | "Hall of mirrors"        | "Strike a palindrome of 100 digits or more."
  all_machines     | "Full house"             | "Own all six machines."
  huge_balance     | "Magnificently stubborn" | "Let a balance swell to 1,000 digits."
}

// What the medals need to know, and the mint itself forgets.
pub data Records {
  bonuses: Count = 0,
  longest_palindrome: Count = 0,
  longest_balance: Count = 2,  // Everyone starts with 19.
  causes: Set<Cause> = Set(),
}

pub Records is Json

// Takes note of a move's bonus, if any, and of how long the longest balance is now.
pub fn Records.note(edit self, bonus: Bonus?, balance_length: Size) {
  @longest_balance = max(@longest_balance, balance_length)
  paid = bonus else return
  @bonuses += 1
  @longest_palindrome = max(@longest_palindrome, paid.palindrome.length())
  @longest_balance = max(@longest_balance, @longest_palindrome)
  _ = @causes.add(paid.cause)
}

pub fn Medal.is_won(self, mint: Mint, records: Records) -> Bool {
  match self {
    :first_palindrome => records.bonuses > 0
    :first_tool => mint.absorbers + mint.swappers > 0
    :first_upgrade => Upgrade.all.any(upgrade => mint.workshop.level(upgrade) > 0)
    :by_purchase => records.causes.has(:purchase)
    :by_absorbers => records.causes.has(:absorbers)
    :second_machine => mint.machines.size > 1
    :by_swap => records.causes.has(:swap)
    :long_palindrome => records.longest_palindrome >= 13
    :long_balance => records.longest_balance > 100
    :huge_palindrome => records.longest_palindrome >= 100
    :all_machines => mint.machines.size == shop.max_machines
    :huge_balance => records.longest_balance >= 1000
  }
}
