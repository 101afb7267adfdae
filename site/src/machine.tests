import ./helpers { coins }

test "a palindrome pays its digits times the run's steps, and starts the next run" {
  var machine = Machine(0)
  expect machine.balance == coins("19")
  expect machine.step_to(coins("110"), :press) is none
  bonus = machine.step_to(coins("121"), :press) else panic("121 didn't pay")
  expect bonus.gems() == 6 and bonus.seed == coins("19")
  expect (machine.run, machine.steps, machine.gems_earned) == (2, 0, 6)
  expect machine.balance == coins("59")
  expect machine.fresh_bonus() == bonus
}

test "a run that's given up pays nothing, and the last bonus is no longer news" {
  var machine = Machine(0)
  _ = machine.step_to(coins("77"), :purchase)
  machine.restart(coins("196"))
  expect (machine.run, machine.gems_earned) == (3, 2)
  expect machine.balance == coins("196")
  expect machine.fresh_bonus() is none
}

test "swaps are counted afresh in each run" {
  var machine = Machine(0)
  _ = machine.step_to(coins("91"), :swap)
  _ = machine.step_to(coins("110"), :press)
  expect machine.swaps_used == 1
  _ = machine.step_to(coins("121"), :press)
  expect machine.swaps_used == 0
}

test "every kind of move is one step towards the bonus" {
  var machine = Machine(0)
  for _ in 0..2 {
    _ = machine.step_to(coins("91"), each(Cause.press, :swap, :purchase))
  }

  expect machine.step_to(coins("6336"), :absorbers)?.gems() == 12
}
