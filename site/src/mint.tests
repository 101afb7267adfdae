import ./helpers { coins, counting, mint_at }

fn Mint.balance(self, id: Size) -> Text { @machines[id].balance.text() }

test "nineteen coins pay six gems after two presses" {
  var mint = Mint()
  expect mint.play(0, :press) is none
  expect mint.play(0, :press)?.palindrome == coins("121")
  expect (mint.gems(), mint.ledger.size, mint.balance(0)) == (6, 1, "59")
}

test "a purchase that leaves a palindrome delivers the ware and pays the bonus" {
  var mint = mint_at("110")
  expect mint.play(0, :buy(:swapper, :price))?.palindrome == coins("77")
  expect (mint.gems(), mint.swappers, mint.absorbers) == (2, 1, 0)
}

test "the price changes where the number goes next" {
  var mint = mint_at("196")
  expect mint.play(0, :buy(:absorber, :price)) is none
  expect (mint.balance(0), mint.absorbers, mint.swappers) == ("75", 1, 0)
  expect mint.play(0, :buy(:absorber, :price)) fails Refused {}
  _ = mint.play(0, :press)
  expect mint.play(0, :press)?.palindrome == coins("363")
}

test "a tip comes on top of the price of the ware that's bought" {
  // 887 less 121 is 766, and less 33 is 854.
  expect mint_at("887").outcome(0, :buy(:absorber, :price_and_tip)) == coins("757")
  expect mint_at("887").outcome(0, :buy(:swapper, :price_and_tip)) == coins("848")
  expect mint_at("23456789").outcome(0, :buy(:machine, :price_and_tip)) == coins("1331")
}

test "it takes an absorber for every carry" {
  expect mint_at("1675", absorbers: 1).outcome(0, :absorb) is none
  expect mint_at("1675", absorbers: 2).outcome(0, :absorb) == coins("6336")
  expect mint_at("19", absorbers: 2).outcome(0, :absorb) is none
  expect mint_at("110", absorbers: 2).outcome(0, :absorb) is none
}

test "each swapper makes one swap in a run" {
  var mint = mint_at("1675", swappers: 1, levels: [(:engraver, 1)])
  expect mint.play(0, :swap(0, 1)) is none
  expect mint.balance(0) == "1657"
  expect mint.play(0, :swap(0, 1)) fails Refused {}
  mint.melt(0, coins("110"))
  expect mint.play(0, :swap(0, 1))?.palindrome == coins("101")
}

test "extra machines have balances of their own, and sell out" {
  var mint = mint_at("9" + "0".repeat(400))
  for _ in 1..shop.max_machines { _ = mint.play(0, :buy(:machine, :price)) }
  expect mint.play(0, :buy(:machine, :price)) fails Refused {}
  _ = mint.play(1, :press)
  expect (mint.balance(1), mint.balance(2)) == ("9988", "7059")
}

test "the ledger keeps only the latest bonuses" {
  var mint = mint_at("19", levels: [(:engraver, 1)])
  for _ in 0..ledger_size + 2 {
    mint.melt(0, coins("12"))
    _ = mint.play(0, :press)
  }

  expect mint.gems() == 2 * (ledger_size + 2)
  expect mint.ledger.size == ledger_size and mint.ledger[0].run == 6
}

test "an upgrade takes its cost in gems, and needs all of it" {
  var short = mint_at("19", gems: 14)
  expect short.upgrade(:flywheel) fails Refused {}
  var mint = mint_at("19", gems: 15)
  mint.upgrade(:flywheel)
  expect (mint.gems(), mint.workshop.beat(), mint.workshop.range()) == (0, 1800ms, 4)
}

test "a starting number of one's own has to fit the engraver" {
  var mint = mint_at("19", gems: 100)
  expect mint.melt(0, coins("196")) fails Refused {}
  mint.upgrade(:engraver)
  expect mint.melt(0, coins("1997")) fails Refused {}
  mint.melt(0, coins("196"))
  expect mint.balance(0) == "196"
}

test "orders need the Clerk, a machine, and an engraver that can cut their starting number" {
  var mint = mint_at("196", gems: 150)
  expect mint.set_orders(0, Orders { limit: 6 }) fails Refused {}
  mint.upgrade(:clerk)
  expect mint.gems() == 100
  mint.set_orders(0, Orders { limit: 6 })
  expect mint.set_orders(1, Orders { limit: 6 }) fails Refused {}
  expect mint.set_orders(0, Orders { start: coins("89") }) fails Refused {}
  mint.upgrade(:engraver)
  expect mint.set_orders(0, Orders { start: coins("1997") }) fails Refused {}
  expect mint.set_orders(0, counting("89", "1997")) fails Refused {}
  expect mint.machines[0].orders == Orders { limit: 6 }
}

test "every later run starts as ordered, however the last one ended" {
  var mint = mint_at("110", swappers: 1, levels: [(:clerk, 1), (:engraver, 1)])
  mint.set_orders(0, Orders { start: coins("89") })
  expect mint.balance(0) == "110"
  match each(some(Move.press), some(:swap(0, 1)), none) {
    some(move) => expect mint.play(0, move) is not none
    none => mint.melt(0, none)
  }

  expect (mint.machines[0].run, mint.balance(0)) == (2, "89")

  // A number of the player's own is for one run.
  mint.melt(0, coins("12"))
  expect mint.play(0, :press)?.seed == coins("12")
  expect mint.balance(0) == "89"
}
