import ./helpers { mint_at, price_of_a_machine_plus }
import ./mint { Move }

// The medals that one move wins, beyond those that the game began with.
fn won_by(take mint: Mint, move: Move) -> List<Medal> {
  var records = Records {}
  before = Medal.all.filter(medal => medal.is_won(mint, records))
  bonus = mint.play(0, move) catch _ { panic("the move was refused") }
  records.note(bonus, mint.machines[0].balance.length())
  Medal.all.filter(medal => medal.is_won(mint, records) and not before.has(medal))
}

expect won_by(mint_at("19"), :press) == []

expect won_by(mint_at("110"), :buy(:swapper, :price))
  == [:first_palindrome, :first_tool, :by_purchase]

expect won_by(mint_at("196", absorbers: 1), :absorb) == [:first_palindrome, :by_absorbers]
expect won_by(mint_at("110", swappers: 1), :swap(0, 1)) == [:first_palindrome, :by_swap]
expect won_by(mint_at(price_of_a_machine_plus(196)), :buy(:machine, :price)) == [:second_machine]

test "the medals for length come at just the lengths that they name" {
  expect won_by(mint_at("1" + "0".repeat(11)), :press) == [:first_palindrome]
  expect won_by(mint_at("1" + "0".repeat(12)), :press) == [:first_palindrome, :long_palindrome]
  expect won_by(mint_at("1" + "0".repeat(99)), :press)[2..] == [:huge_palindrome]
  expect won_by(mint_at("9".repeat(99) + "1"), :press) == [:long_balance]
  expect won_by(mint_at("9".repeat(998) + "1"), :press) == [:long_balance, :huge_balance]
}
