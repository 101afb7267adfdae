// Random games, in which the program has to agree with the model after every step.
import random
import ../mint { Move }
import ../shop { Ware }
import ../workshop { Upgrade }
import ./driver { Game, Step }
import ./generators { any_step, any_step_of_counting, any_step_under_orders }

type Start = fresh | stubborn | rich

test "any game agrees with the model" (start: Start, steps: List<(u8, Step)>) {
  var game = match start {
    :fresh => Game("19", 0, 0)
    :stubborn => Game("196", 1, 0)
    :rich => Game("98765432109876543210987654", 2, 4000)
  }

  for (pick, step) in steps { game.take_step(pick, step) }
}

// Generated games are short, so they seldom fill the ledger or pay in the rarer ways.
test "long games agree with the model, and pay in every way that there is" {
  var paid_by = List<Move>()
  for seed in 0..8 {
    var game = Game("23456789", 0, 1000), dice = random.new(u64(seed))
    for _ in 0..1000 { game.take_step(u8(dice.below(256)), any_step(edit dice)) }
    expect game.model.struck.size > 50 and game.model.machines.size > 1
    expect game.model.level(:foreman) == 1
    paid_by.extend(game.model.struck.map(((_, move)) => move))
  }

  expect paid_by.has(:press) and paid_by.has(:absorb) and paid_by.any(move => move is :swap(_, _))
  expect paid_by.any(move => move is :buy(_, :price))
  for ware in Ware.all { expect paid_by.has(:buy(ware, :price_and_tip)) }
}

test "long games under orders agree with the model, and buy every ware and melt" {
  var bought = [0, 0, 0], melts = 0
  for seed in 0..24 {
    var game = Game("196", 0, [50, 550, 20_000][seed % 3]), dice = random.new(u64(seed))
    for step in [Step.upgrade(:clerk), :start] { game.take_step(0, step) }
    for _ in 0..300 {
      step = any_step_under_orders(edit dice)
      owned = game.model.owned()
      game.take_step(u8(dice.below(256)), step)
      if step is not :wait(_) { continue }
      for i in 0..3 { bought[i] += game.model.owned()[i] - owned[i] }
    }

    melts += game.model.melted_by_order
  }

  expect bought.all(count => count > 20) and melts > 200
}

test "long games of counting agree with the model, and both keep a place and go round" {
  var places_kept = 0, laps = 0
  for seed in 0..8 {
    var game = Game("23456789", 1, 700), dice = random.new(u64(seed))
    for step in [Step.upgrade(:clerk), :upgrade(:engraver), :buy(:machine, :price), :start] {
      game.take_step(0, step)
    }

    for _ in 0..400 {
      step = any_step_of_counting(edit dice)
      id = dice.below(game.model.machines.size)
      memo = copy game.model.machines[id].memo
      game.take_step(u8(id), step)
      if memo.count_to is none or game.model.machines[id].counted == 0 { continue }
      is_at_first = game.model.next_start(id) == memo.start
      if game.model.machines[id].memo != memo and not is_at_first { places_kept += 1 }
      if step == :melt and is_at_first { laps += 1 }
    }
  }

  expect places_kept > 10 and laps > 50
}

test "the dearest prices are the model's too" {
  var game = Game("9" + "0".repeat(400), 0, 200_000)
  for _ in 0..20 {
    for ware in Ware.all { game.take_step(0, :buy(ware, :price)) }
    for upgrade in Upgrade.all { game.take_step(0, :upgrade(upgrade)) }
  }

  expect (game.model.machines.size, game.model.absorbers, game.model.swappers) == (6, 20, 19)
  expect game.model.upgrades.size == 20
}
