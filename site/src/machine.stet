// One machine, and the run that it's on. This is the only place where gems are made.
import json { Json }
import ./count { Count }
import ./number { Number, shorter_is_less }
import ./orders { Orders }
import ./seeds { Seed, seed_for }

// What a step was made by.
pub type Cause = press | absorbers | swap | purchase

pub data Bonus {
  machine: Count,
  run: Count,
  seed: Number,
  palindrome: Number,
  steps: Count,
  cause: Cause,
} where palindrome.is_palindrome() and steps >= 1

pub fn Bonus.gems(self) -> Int { gems_for(@palindrome, @steps) }

// A palindrome is worth a gem for each of its digits, for each step that its run took.
fn gems_for(palindrome: Number, steps: Int) -> Int { palindrome.length() * steps }

pub type Machine {
  pub readonly id: Count,
  pub readonly run: Count,
  pub readonly seed: Number,
  pub readonly balance: Number,
  pub readonly steps: Count = 0,
  pub readonly swaps_used: Count = 0,
  pub readonly gems_earned: Count = 0,
  pub readonly last_bonus: Bonus? = none,
  pub readonly orders: Orders = Orders {},
  // How far the count has got, if the orders have one.
  pub readonly place: Seed? = none,
}
  claim @orders.allows_place(@place)
  // A palindrome is never left standing, unpaid or ready to be paid again.
  claim not @balance.is_palindrome()
  claim every method { pays_once(old self, self) }
  // Nothing takes back a step or a swap, or moves the balance without counting a step.
  claim every method except [set_orders] {
    if @run == old @run and self != old self {
      @steps > old @steps and @swaps_used >= old @swaps_used and @seed == old @seed
    }
  }
  // However a run ends, the next inherits nothing from it.
  claim every method { @run == old @run or @is_at_start() }
  // Orders stand until they're replaced.
  claim every method except [set_orders] { @orders == old @orders }
  // A count only moves on when a run ends.
  claim every method except [set_orders] { @run != old @run or @place == old @place }

pub Machine is Json

// Runs only count up. Gems only come as the bonus of the current run, and that ends the run.
pub spec fn pays_once(before: Machine, after: Machine) -> Bool {
  if after.id != before.id or after.run < before.run { return false }
  if after.gems_earned == before.gems_earned { return true }
  bonus = after.last_bonus else return false
  bonus.run == before.run
    and after.run == before.run + 1
    and after.gems_earned == before.gems_earned + bonus.palindrome.length() * bonus.steps
}

pub spec fn Machine.is_at_start(self) -> Bool {
  @steps == 0 and @swaps_used == 0 and @balance == @seed
}

// The number that the orders give the next run, which is also the one that the page shows.
pub fn Machine.next_start(self) -> Seed? {
  claim if @orders.count_to is none { result == @orders.start } else { result == @place }

  // A count never strays outside its two numbers.
  claim if @orders.count_to is some(last) {
    @orders.start is some(first)
      and result is some(next)
      and first.value() <= next.value() <= last.value()
  }

  // Nor does it start a run that's too long for the engraver that cut it, or that's at its limit.
  claim if result is some(next) and @orders.count_to is some(last) {
    next.length() <= last.length()
  }

  claim if result is some(next) and @orders.limit is some(limit) { next.length() < limit }

  proof if @place is some(next) and @orders.count_to is some(last) { shorter_is_less(last, next) }
  if @place is none { @orders.start } else { @place }
}

// This run started from the number that was ordered, if any, and a count has moved on one place.
pub spec fn Machine.has_started_as_ordered(self, was: Machine) -> Bool {
  (if was.next_start() is some(start) { @balance == start })
    and @place == was.orders.place_after(was.place)
}

pub fn Machine.new(id: Count) -> Machine {
  claim result.id == id and result.run == 1 and result.is_at_start()
  claim result.gems_earned == 0 and result.last_bonus is none and result.orders == Orders {}

  seed = seed_for(id, 1)
  Machine { id, run: 1, seed, balance: seed }
}

// Moves the balance on by a step. A palindrome pays its bonus, and the next run starts.
pub fn Machine.step_to(edit self, take balance: Number, cause: Cause) -> Bonus? {
  claim (result is not none) == (old balance).is_palindrome()
  claim match result {
    some(bonus) => bonus.palindrome == old balance
      and bonus.machine == @id
      and bonus.run == old @run
      and bonus.seed == old @seed
      and bonus.steps == old @steps + 1
      and bonus.cause == cause
      and @run == old @run + 1
      and @gems_earned == old @gems_earned + bonus.palindrome.length() * bonus.steps
      and @last_bonus == bonus
      and @has_started_as_ordered(old self)
    none => @balance == old balance
      and @run == old @run
      and @steps == old @steps + 1
      and @swaps_used == old @swaps_used + (if cause == :swap { 1 } else { 0 })
      and @gems_earned == old @gems_earned
      and @last_bonus == old @last_bonus
  }

  @steps += 1
  if cause == :swap { @swaps_used += 1 }
  if not balance.is_palindrome() {
    @balance = balance
    return none
  }

  bonus = Bonus { machine: @id, run: @run, seed: @seed, palindrome: balance, steps: @steps, cause }
  @restart(none)
  @gems_earned += bonus.gems()
  @last_bonus = bonus
  bonus
}

// Ends the run. The next starts from `chosen`, or else as ordered, or else from the mint's own next
// number.
pub fn Machine.restart(edit self, chosen: Seed?) {
  claim @run == old @run + 1 and @gems_earned == old @gems_earned
  claim @last_bonus == old @last_bonus
  claim if chosen is some(seed) { @balance == seed and @place == old @place }
  claim if chosen is none { @has_started_as_ordered(old self) }

  @run += 1
  @seed = chosen else @next_start() else seed_for(@id, @run)
  if chosen is none { @place = @orders.place_after(@place) }
  @balance = @seed
  @steps = 0
  @swaps_used = 0
}

// A count begins again if either of its numbers has changed, and otherwise keeps its place.
pub spec fn Machine.has_only_taken(self, orders: Orders, was: Machine) -> Bool {
  is_same_count = orders.start == was.orders.start and orders.count_to == was.orders.count_to
  self == Machine {
    ..was,
    orders,
    place: if orders.count_to is none {
      none
    } else if is_same_count {
      was.place
    } else {
      orders.start
    },
  }
}

pub fn Machine.set_orders(edit self, take orders: Orders) {
  claim @has_only_taken(old orders, old self)

  if orders.start != @orders.start or orders.count_to != @orders.count_to {
    @place = orders.first_place()
  }

  @orders = orders
}

// The gems that this run would pay for a palindrome, if the next step or a later one made it.
pub fn Machine.prize_for(self, palindrome: Number, steps_ahead: Int = 1) -> Int {
  gems_for(palindrome, @steps + steps_ahead)
}

// The bonus that ended the last run, for as long as the new run hasn't taken a step.
pub fn Machine.fresh_bonus(self) -> Bonus? {
  bonus = try @last_bonus
  if @steps == 0 and bonus.run + 1 == @run { bonus } else { none }
}
