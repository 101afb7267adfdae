import ./helpers { coins, counting }

test "a palindrome pays its digits times the run's steps, and starts the next run" {
  var machine = Machine(0)
  expect machine.balance == coins("19")
  expect machine.step_to(coins("110"), :press) is none
  bonus = machine.step_to(coins("121"), :press) else panic("121 didn't pay")
  expect bonus.gems() == 6 and bonus.seed == coins("19")
  expect (machine.run, machine.steps, machine.gems_earned) == (2, 0, 6)
  expect machine.balance == coins("59")
  expect machine.fresh_bonus() == bonus
}

test "a run that's given up pays nothing, and the last bonus is no longer news" {
  var machine = Machine(0)
  _ = machine.step_to(coins("77"), :purchase)
  machine.restart(coins("196"))
  expect (machine.run, machine.gems_earned) == (3, 2)
  expect machine.balance == coins("196")
  expect machine.fresh_bonus() is none
}

test "swaps are counted afresh in each run" {
  var machine = Machine(0)
  _ = machine.step_to(coins("91"), :swap)
  _ = machine.step_to(coins("110"), :press)
  expect machine.swaps_used == 1
  _ = machine.step_to(coins("121"), :press)
  expect machine.swaps_used == 0
}

test "every kind of move is one step towards the bonus" {
  var machine = Machine(0)
  for _ in 0..2 {
    _ = machine.step_to(coins("91"), each(Cause.press, :swap, :purchase))
  }

  expect machine.step_to(coins("6336"), :absorbers)?.gems() == 12
}

fn machine_under(orders: Orders) -> Machine {
  var machine = Machine(0)
  machine.set_orders(orders)
  machine
}

// Melts this many runs, and returns what the ones after them started from.
fn starts(edit machine: Machine, count: Int) -> List<Text> {
  var seeds = List<Text>()
  for _ in 0..count {
    shown = machine.next_start()
    machine.restart(none)
    expect machine.balance == shown
    seeds.push(machine.balance.text())
  }

  seeds
}

test "a count goes up a number for each run, and then goes round" {
  var machine = machine_under(counting("89", "92"))
  expect (machine.run, machine.balance) == (1, coins("19"))
  expect starts(edit machine, 6) == ["89", "90", "91", "92", "89", "90"]
}

test "a count passes over palindromes, since no run may start on one" {
  var machine = machine_under(counting("98", "102"))
  expect starts(edit machine, 4) == ["98", "100", "102", "98"]
}

test "a bonus of any kind moves the count on, and a step that doesn't pay leaves it" {
  var machine = machine_under(counting("89", "92"))
  cause = each(Cause.press, :absorbers, :swap, :purchase)
  _ = machine.step_to(coins("110"), cause)
  _ = machine.step_to(coins("121"), cause)
  expect (machine.balance, machine.next_start()) == (coins("89"), coins("90"))
}

test "a chosen number leaves the count in its place, even if it's the next in the count" {
  var machine = machine_under(counting("89", "92"))
  machine.restart(none)
  machine.restart(coins(each("879", "90")))
  expect starts(edit machine, 2) == ["90", "91"]
}

test "new orders begin the count again just if one of its numbers has changed" {
  var machine = machine_under(counting("89", "92"))
  _ = starts(edit machine, 2)
  (orders, expected) = each(
    (counting("89", "92"), "91 92"),
    (counting("89", "92", limit: 12), "91 92"),
    (counting("89", "93"), "89 90"),
    (counting("87", "92"), "87 89"),
    (Orders { start: coins("89") }, "89 89"),
  )
  machine.set_orders(orders)
  expect machine.balance == coins("90")
  expect starts(edit machine, 2).join(" ") == expected
}
