// The steps of the long games, in three mixes.
import random
import ../shop { Ware }
import ../workshop { Upgrade }
import ./driver { Choice, Few, Request, Step, chosen_seeds }

const upgrades_but_the_clerk = Upgrade.all.filter(upgrade => upgrade != :clerk)

// A player who gives no orders, and so has no use for the Clerk.
pub fn any_step(edit dice: random.Rng) -> Step {
  match dice.below(28) {
    0..=2 => :press
    3..=6 => :press_ahead(dice.below(13))
    7 => :absorb
    8..=10 => :swap(dice.below(4), dice.below(4))
    11..=14 => :buy(Ware.all[dice.below(3)], :price_and_tip)
    15 => :buy(Ware.all[dice.below(3)], :price)
    16 => if dice.below(2) == 0 { :melt } else { :reload }
    17..=18 => :engrave(dice.below(chosen_seeds.size))
    19..=21 => :wait(dice.below(101))
    22 => if dice.below(2) == 0 { :start } else { :hold }
    23 => :set_foreman(dice.below(4) > 0)
    24 => :keep_finger_down(dice.below(101))
    25 => :give_up_choice(dice.below(101))
    26 => :close_during_choice(dice.below(101))
    else => :upgrade(upgrades_but_the_clerk[dice.below(upgrades_but_the_clerk.size)])
  }
}

// The machines are mostly left to themselves, so that it's their orders that do the buying.
pub fn any_step_under_orders(edit dice: random.Rng) -> Step {
  match dice.below(12) {
    0 => :order(any_request(edit dice))
    1 => :upgrade(Upgrade.all[dice.below(Upgrade.all.size)])
    2 => any_step(edit dice)
    3 => :start
    else => :wait(dice.below(101))
  }
}

// There are only four counts here, so new orders often have the same one as the last.
pub fn any_step_of_counting(edit dice: random.Rng) -> Step {
  match dice.below(12) {
    0 => :order(Request {
      ..any_request(edit dice),
      start: Choice(2 * dice.below(2)),
      span: Few(4 * dice.below(2)),
    })
    1..=3 => any_step(edit dice)
    4..=6 => :melt
    else => :wait(dice.below(101))
  }
}

fn any_request(edit dice: random.Rng) -> Request {
  Request {
    absorbers: some_few(edit dice),
    swappers: some_few(edit dice),
    machines: some_few(edit dice),
    spare: some_few(edit dice),
    start: Choice.of(dice.below(2 * chosen_seeds.size)),
    span: some_few(edit dice),
  }
}

fn some_few(edit dice: random.Rng) -> Few? {
  if dice.below(3) == 0 { none } else { Few(dice.below(7)) }
}
