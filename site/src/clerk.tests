import ./helpers { coins, counting, mint_under, running }
import ./tally { Tally }
import ./works { Works }

// Keeps time as a page that's on show does, so a machine rests after a bonus.
fn watch(edit works: Works, from: Duration, to: Duration) {
  for tenths in from.ms() / 100..=to.ms() / 100 {
    _ = works.run_until(Moment.epoch() + 100ms * tenths)
  }
}

fn watched(mint: Mint, until: Duration) -> Works {
  var works = running(mint, Moment.epoch())
  watch(edit works, 0s, until)
  works
}

// The first machine's run, balance and steps, and the mint's gems.
fn state(works: Works) -> (Int, Text, Int, Int) {
  machine = works.mint.machines[0]
  (machine.run, machine.balance.text(), machine.steps, works.mint.gems())
}

fn struck(works: Works) -> List<(Text, Int)> {
  works.mint.ledger.map(bonus => (bonus.palindrome.text(), bonus.gems()))
}

test "a balance at the limit is melted on the next beat, which is no step and earns no rest" {
  mint = mint_under(Orders { limit: 6 })
  before = watched(mint, 19.1s)
  expect state(before) == (1, "187088", 7, 0) and before.own_move(0) == :melt
  expect state(watched(mint, 19.2s)) == (2, "59", 0, 0)
  expect state(watched(mint, 21.5s)) == (2, "59", 0, 0)
  expect state(watched(mint, 21.6s)) == (2, "154", 1, 0)
}

test "a run is melted just when its palindrome is out of the forecast's range" {
  short_sighted = mint_under(Orders { limit: 11 }, balance: "89")
  expect state(watched(short_sighted, 45.5s)) == (1, "13297007933", 18, 0)
  expect state(watched(short_sighted, 45.6s)) == (2, "59", 0, 0)

  (limit, spyglass) = each((11, 1), (12, 0))
  spared = mint_under(Orders { limit }, balance: "89", levels: [(:spyglass, spyglass)])
  expect struck(watched(spared, 57.5s)) == []
  expect struck(watched(spared, 57.6s)) == [("8813200023188", 312)]
}

test "a tie goes to the first in the shop, and no more is bought than was ordered" {
  mint = mint_under(Orders { absorbers: 1, swappers: 1, start: coins("196") })
  expect struck(watched(mint, 2.4s)) == [("66", 2)] and struck(watched(mint, 6.2s)).size == 1
  expect struck(watched(mint, 6.3s)) == [("66", 2), ("161", 3)]
  works = watched(mint, 18s)
  expect state(works) == (3, "13783", 4, 5)
  expect (works.mint.absorbers, works.mint.swappers) == (1, 1)
}

test "a price that leaves a palindrome is paid with no tip" {
  works = watched(mint_under(Orders { swappers: 1 }, balance: "110"), 2.4s)
  expect (struck(works), works.mint.swappers) == ([("77", 2)], 1)
}

test "an order for as many as the mint owns buys nothing, and spares no run" {
  works = watched(mint_under(Orders { absorbers: 0, swappers: 0, machines: 1, limit: 6 }), 19.2s)
  expect state(works) == (2, "59", 0, 0)
}

test "a purchase in the forecast's last row spares the run" {
  mint = mint_under(Orders { machines: 2, limit: 6 })
  expect state(watched(mint, 28.7s)) == (1, "35322452", 11, 0)
  works = watched(mint, 28.8s)
  expect (state(works), struck(works)) == ((2, "59", 0, 96), [("11866811", 96)])
  expect works.mint.machines[1].orders.is_blank() and works.drives[1].motor is :running(_)
}

test "an absorb spares the run only if the foreman is hired and on" {
  mint = mint_under(Orders { limit: 6 }, absorbers: 2, levels: [(:foreman, 1)])
  expect state(watched(mint, 47.9s)) == (1, "16403234045", 19, 0)
  expect struck(watched(mint, 48s)) == [("60446464406", 220)]

  is_hired = each(true, false)
  without = mint_under(Orders { limit: 6 }, absorbers: 2)
  var alone = running(if is_hired { mint } else { without }, Moment.epoch())
  alone.set_foreman(0, not is_hired)
  watch(edit alone, 0s, 19.2s)
  expect state(alone) == (2, "59", 0, 0)
}

test "an ordered purchase comes before the foreman's absorb" {
  mint = mint_under(Orders { swappers: 1 }, absorbers: 1, levels: [(:foreman, 1)])
  expect struck(watched(mint, 2.4s)) == [("161", 3)]
}

test "each ordered move uses one stored press" {
  later = Moment.epoch() + 1h
  var lucky =
    running(mint_under(Orders { absorbers: 2, limit: 12, start: coins("89") }), Moment.epoch())
  expect lucky.run_until(later) == Tally { moves: 300, gems: 3758, absorbers: 2 }
  expect struck(lucky)[..2] == [("66", 2), ("616", 12)] and struck(lucky).size == 14
  for coin in struck(lucky)[2..] { expect coin == ("8813200023188", 312) }
  expect state(lucky) == (15, "173437", 7, 3758)

  var stubborn =
    running(mint_under(Orders { absorbers: 2, limit: 8, start: coins("196") }), Moment.epoch())
  expect stubborn.run_until(later) == Tally { moves: 300, gems: 11, absorbers: 2, melts: 29 }
  expect state(stubborn) == (32, "94039", 6, 11) and not stubborn.is_due(later)
}

test "a machine that's bought during a catch-up is owed no presses" {
  later = Moment.epoch() + 1h
  var works = running(mint_under(Orders { machines: 2 }), Moment.epoch())

  // Run starts a drive that has no machine, if it's clicked just as another tab erases the game.
  if each(false, true) { works.start(1, Moment.epoch()) }
  expect works.run_until(later).machines == 1
  _ = works.run_until(later + 2399ms)
  expect works.mint.machines[1].steps == 0
  _ = works.run_until(later + 2400ms)
  expect works.mint.machines[1].steps == 1
}

test "two machines with the same order buy only that many between them" {
  var mint = mint_under(Orders { absorbers: 2 }, others: ["1997"])
  mint.set_orders(1, Orders { absorbers: 2 })
  var works = running(mint, Moment.epoch())
  if each(false, true) { watch(edit works, 0s, 1m) }
  _ = works.run_until(Moment.epoch() + 1h)
  expect works.mint.absorbers == 2
}

test "a machine counts up through its own melts and bonuses" {
  mint = mint_under(counting("194", "197", limit: 6))
  expect state(watched(mint, 19.1s)) == (1, "187088", 7, 0)
  expect state(watched(mint, 19.2s)) == (2, "194", 0, 0)
  expect struck(watched(mint, 26.3s)) == [] and state(watched(mint, 26.4s)) == (3, "195", 0, 12)
  expect state(watched(mint, 37.4s)).0 == 3 and state(watched(mint, 37.5s)) == (4, "196", 0, 28)
  expect state(watched(mint, 58.1s)).0 == 4 and state(watched(mint, 58.2s)) == (5, "197", 0, 28)
  expect state(watched(mint, 74.9s)).0 == 5 and state(watched(mint, 75s)) == (6, "194", 0, 70)
  expect struck(watched(mint, 76s)) == [("2992", 12), ("9339", 16), ("881188", 42)]
}
