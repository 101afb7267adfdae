// The whole mint: its machines and tools, and every move that a player can make with them.
import json { Json }
import ./count { Count }
import ./forecast { Stage }
import ./machine { Bonus, Machine, pays_once }
import ./number { Number, worth }
import ./orders { Orders }
import ./seeds { Seed }
import ./shop { Terms, Ware }
import ./sum { add_reversal, add_without_carries, carries_in }
import ./workshop { Upgrade, Workshop }

pub const ledger_size = 50

pub type Move = press | absorb | swap(Size, Size) | buy(Ware, Terms)
pub data Refused {}

// Tools are shared: each machine can use all of them in every run.
pub type Mint {
  pub readonly machines: List<Machine>,
  pub readonly absorbers: Count = 0,
  pub readonly swappers: Count = 0,
  pub readonly workshop: Workshop = Workshop {},
  pub readonly gems_spent: Count = 0,
  // The latest bonuses, oldest first.
  pub readonly ledger: List<Bonus> = [],
}
  claim 1 <= @machines.size <= shop.max_machines
  claim every i, machine in @machines { machine.id == i }
  claim @gems_spent <= @machines.sum(machine => machine.gems_earned)
  // No run has made more swaps than there are swappers.
  claim every machine in @machines { machine.swaps_used <= @swappers }
  claim @ledger.size <= ledger_size
  // A run that has paid is over, and no run is in the ledger twice.
  claim every bonus in @ledger {
    bonus.machine < @machines.size and bonus.run < @machines[bonus.machine].run
  }
  // allow(slow-guard): The ledger never holds more than ledger_size bonuses.
  claim every later, b in @ledger {
    every a in @ledger[..later] { a.machine != b.machine or a.run < b.run }
  }
  // What's been bought is kept for good.
  claim every method { keeps_purchases(old self, self) }
  // Only a move makes gems or writes in the ledger, and only an upgrade spends them.
  claim every method except [play] { @ledger == old @ledger and @purse() <= old @purse() }
  claim every method except [upgrade] { @purse() >= old @purse() }
  // No machine is ever removed or wound back, and a new one brings no gems with it.
  claim every method {
    @machines.size >= old @machines.size and every i, machine in @machines {
      if i < old @machines.size {
        pays_once(old @machines[i], machine)
      } else {
        machine.gems_earned == 0
      }
    }
  }
  claim every method except [set_orders] { keeps_orders(old self, self) }

pub Mint is Json

pub spec fn keeps_purchases(before: Mint, after: Mint) -> Bool {
  after.machines.size >= before.machines.size
    and after.absorbers >= before.absorbers
    and after.swappers >= before.swappers
    and every upgrade: Upgrade {
      after.workshop.level(upgrade) >= before.workshop.level(upgrade)
    }
}

// Each machine has the orders that it had, and a new one has none.
pub spec fn keeps_orders(before: Mint, after: Mint) -> Bool {
  every id, machine in after.machines {
    if id < before.machines.size {
      machine.orders == before.machines[id].orders
    } else {
      machine.orders == Orders {}
    }
  }
}

// Nothing has been bought, with coins or with gems.
pub spec fn buys_nothing(before: Mint, after: Mint) -> Bool {
  after.machines.size == before.machines.size
    and (after.absorbers, after.swappers) == (before.absorbers, before.swappers)
    and identical(after.workshop, before.workshop)
    and after.gems_spent == before.gems_spent
}

pub fn Mint.new() -> Mint {
  claim result.machines.size == 1 and result.machines[0].balance.value() == 19
  claim result.gems() == 0 and result.absorbers == 0 and result.swappers == 0

  Mint { machines: [Machine(0)] }
}

// The gems in hand, in a proof's numbers, which can't overflow.
pub spec fn Mint.purse(self) -> Int { @machines.sum(machine => machine.gems_earned) - @gems_spent }

// Gems aren't stored, so there's no way to get one but from a machine's bonus.
pub fn Mint.gems(self) -> Int {
  claim result >= 0 and result == @purse()

  @machines.sum(machine => machine.gems_earned) - @gems_spent
}

pub fn Mint.owned(self, ware: Ware) -> Count {
  match ware {
    :absorber => @absorbers
    :swapper => @swappers
    :machine => @machines.size
  }
}

pub fn Mint.price(self, ware: Ware) -> Number? {
  claim result == match ware {
    :absorber => shop.price_of(:absorber, @absorbers)
    :swapper => shop.price_of(:swapper, @swappers)
    :machine => shop.price_of(:machine, @machines.size)
  }

  shop.price_of(ware, @owned(ware))
}

// How many digits the longest of the balances has.
pub fn Mint.longest_balance(self) -> Size {
  @machines.map(machine => machine.balance.length()).max() else panic("a mint has a machine")
}

pub fn Mint.swaps_left(self, id: Size) -> Int { @swappers - @machines[id].swaps_used }

// The palindrome that the absorbers would make of this stage. It takes one for each carry.
pub fn Mint.absorbed(self, stage: Stage) -> Number? {
  if not (1 <= stage.carry_count() <= @absorbers) { return none }
  add_without_carries(stage.balance)
}

// The balance that a move would leave on a machine, or none if the move isn't allowed. The page's
// previews come from here too, so they can't disagree with the move itself.
pub fn Mint.outcome(self, id: Size, move: Move) -> Number? {
  claim if id >= @machines.size { result is none }
  claim if move is :buy(ware, _) and @price(ware) is none { result is none }

  // A press is always allowed, and is exact.
  claim if move == :press and id < @machines.size {
    before = @machines[id].balance
    result is some(after) and after.value() == before.value() + worth(before.digits.reversed())
  }

  // Paying the price alone takes just that, and is only refused to someone who hasn't got it.
  claim if move is :buy(ware, :price) and id < @machines.size and @price(ware) is some(price) {
    left = @machines[id].balance.value() - price.value()
    if result is some(after) { after.value() == left } else { left < 0 }
  }

  // A tip comes on top of this ware's own price, and is offered just when a fair one would do.
  claim if move is :buy(ware, :price_and_tip)
      and id < @machines.size
      and @price(ware) is some(price) {
    shop.is_tipped_fairly(@machines[id].balance, price, result)
  }

  // A swap needs a swapper that this run hasn't used, and moves just the two digits.
  claim if move is :swap(a, b) and id < @machines.size {
    before = @machines[id].balance
    is_allowed = @machines[id].swaps_used < @swappers and before.can_swap(a, b)
    (result is not none) == is_allowed
      and if result is some(after) {
        after.digits
          == before.digits.with_item_at(a, before.digits[b]).with_item_at(b, before.digits[a])
      }
  }

  // An absorb needs an absorber for each carry, and leaves the last digit of each column's sum.
  claim if move == :absorb and id < @machines.size {
    before = @machines[id].balance
    (digits, mirror) = (before.digits, before.digits.reversed())
    is_allowed = 1 <= carries_in(before) <= @absorbers and digits[0] + mirror[0] != 10
    (result is not none) == is_allowed
      and if result is some(after) {
        after.digits.size == digits.size
          and every i, digit in after.digits { digit == (digits[i] + mirror[i]) % 10 }
      }
  }

  // Nobody gives up coins to a tip or to the absorbers without getting a palindrome for it.
  claim if move is :absorb | :buy(_, :price_and_tip) and result is some(after) {
    after.is_palindrome()
  }

  balance = (try @machines.get(id)).balance
  match move {
    :press => add_reversal(balance).total
    :absorb => @absorbed(Stage.of(balance))
    :swap(a, b) => if @swaps_left(id) > 0 { balance.swapped(a, b) } else { none }
    :buy(ware, terms) => shop.deal_for(balance, try @price(ware), terms)?.left
  }
}

// Whether a machine's moves, and the workshop, are just as they are in another mint.
pub fn Mint.offers_same(self, other: Mint, id: Size) -> Bool {
  claim if identical(self, other) { result }
  claim if result {
    every move: Move { @outcome(id, move) == other.outcome(id, move) }
  }

  claim if result {
    every upgrade: Upgrade {
      @workshop.next_rung(upgrade) == other.workshop.next_rung(upgrade)
    }
  }

  @machines.get(id) == other.machines.get(id)
    and Ware.all.all(ware => @owned(ware) == other.owned(ware))
    and @workshop == other.workshop
}

// Makes a move on a machine, and returns the bonus if it paid one.
pub fn Mint.play(edit self, id: Size, move: Move) -> Bonus? {
  // A move that's refused changes nothing. One that's made pays just when it leaves a palindrome.
  claim fails == ((old self).outcome(id, move) is none)
  claim if fails { identical(self, old self) }
  claim if succeeds and (old self).outcome(id, move) is some(balance) {
    match result {
      some(bonus) => balance.is_palindrome()
        and bonus.palindrome == balance
        and @gems() == old @gems() + balance.length() * (old @machines[id].steps + 1)
      none =>
        not balance.is_palindrome() and @machines[id].balance == balance and @gems() == old @gems()
    }
  }

  // A move that doesn't pay is one more step of its run, and only a swap uses up a swapper.
  claim if succeeds and result is none {
    (before, after) = (old @machines[id], @machines[id])
    after.run == before.run
      and after.steps == before.steps + 1
      and after.swaps_used == before.swaps_used + Int(move is :swap(_, _))
      and after.place == before.place
      and @ledger == old @ledger
  }

  // A bonus says how it was earned, and its run is over.
  claim if succeeds and result is some(bonus) {
    (before, after) = (old @machines[id], @machines[id])
    (bonus.machine, bonus.run, bonus.seed) == (id, before.run, before.seed)
      and bonus.steps == before.steps + 1
      and (bonus.cause == :press) == (move == :press)
      and (bonus.cause == :absorbers) == (move == :absorb)
      and (bonus.cause == :swap) == (move is :swap(_, _))
      and after.run == before.run + 1
      and after.is_at_start()
      and after.has_started_as_ordered(before)
  }

  // It goes at the end of the ledger, which drops its oldest bonus only when it's full.
  claim if succeeds and result is some(bonus) {
    @ledger == (old @ledger)[Int(old @ledger.size == ledger_size)..] + [bonus]
  }

  // Nobody pays without getting what they paid for, or gets anything else.
  claim if succeeds and move is :buy(ware, _) { @owned(ware) == (old self).owned(ware) + 1 }
  claim if succeeds {
    @absorbers == old @absorbers + Int(move is :buy(:absorber, _))
      and @swappers == old @swappers + Int(move is :buy(:swapper, _))
      and @machines.size == old @machines.size + Int(move is :buy(:machine, _))
  }

  claim every added in @machines[old @machines.size..] { added.run == 1 and added.is_at_start() }

  // No other machine is touched, and nor is the workshop.
  claim every other, machine in old @machines { other == id or @machines[other] == machine }
  claim identical(@workshop, old @workshop) and @gems_spent == old @gems_spent

  balance = @outcome(id, move) else fail Refused {}
  match move {
    :buy(:absorber, _) => @absorbers += 1
    :buy(:swapper, _) => @swappers += 1
    :buy(:machine, _) => @machines.push(Machine(@machines.size))
    else => {}
  }

  bonus = try @machines[id].step_to(balance, cause_of(move))
  @ledger.push(bonus)
  if @ledger.size > ledger_size { _ = @ledger.remove(0) }
  bonus
}

// A claim can't make a call that edits, so this is how others say "just what `play` does".
pub fn Mint.played(take self, id: Size, move: Move) -> (Mint, Bonus?) {
  bonus = @play(id, move)
  (self, bonus)
}

table cause_of(move: Move) -> machine.Cause {
  :press      => :press
  :absorb     => :absorbers
  :swap(_, _) => :swap
  :buy(_, _)  => :purchase
}

pub spec fn Mint.can_melt(self, id: Size, seed: Seed?) -> Bool {
  id < @machines.size
    and if seed is some(chosen) { chosen.digits.size <= @workshop.effect(:engraver) }
}

// One machine has started its next run, from `seed` or else as ordered, and nothing else has
// changed.
pub spec fn is_melted(before: Mint, id: Size, seed: Seed?, after: Mint) -> Bool {
  was = before.machines.get(id) else return false
  machine = after.machines.get(id) else return false
  machine.run == was.run + 1
    and machine.is_at_start()
    and machine.gems_earned == was.gems_earned
    and (if seed is some(chosen) { machine.balance == chosen and machine.place == was.place })
    and (if seed is none { machine.has_started_as_ordered(was) })
    and after.machines == before.machines.with_item_at(id, machine)
    and buys_nothing(before, after)
    and after.ledger == before.ledger
}

// Gives up a machine's run. Its coins are lost, and it pays nothing.
pub fn Mint.melt(edit self, id: Size, seed: Seed?) {
  claim succeeds == (old self).can_melt(id, seed)
  claim if fails { identical(self, old self) } else { is_melted(old self, id, seed, self) }
  claim @gems() == old @gems()

  if id >= @machines.size or not @workshop.can_engrave(seed) { fail Refused {} }
  @machines[id].restart(seed)
}

// Orders need the Clerk, and starting numbers that the machine could be melted down to.
pub spec fn Mint.can_order(self, id: Size, orders: Orders) -> Bool {
  @workshop.level(:clerk) > 0 and @can_melt(id, orders.start) and @can_melt(id, orders.count_to)
}

// One machine has these orders, and nothing else has changed, not even its current run.
pub spec fn is_ordered(before: Mint, id: Size, orders: Orders, after: Mint) -> Bool {
  was = before.machines.get(id) else return false
  machine = after.machines.get(id) else return false
  machine.has_only_taken(orders, was)
    and after.machines == before.machines.with_item_at(id, machine)
    and buys_nothing(before, after)
    and after.ledger == before.ledger
}

pub fn Mint.set_orders(edit self, id: Size, orders: Orders) {
  claim succeeds == (old self).can_order(id, orders)
  claim if fails { identical(self, old self) } else { is_ordered(old self, id, orders, self) }

  if id >= @machines.size or not @workshop.has_clerk() { fail Refused {} }
  if not @workshop.can_engrave(orders.start) { fail Refused {} }
  if not @workshop.can_engrave(orders.count_to) { fail Refused {} }
  @machines[id].set_orders(orders)
}

pub fn Mint.upgrade(edit self, upgrade: Upgrade) {
  spec offer = (old @workshop).next_rung(upgrade)
  claim succeeds == (offer is some(rung) and rung.cost <= old @gems())
  claim if fails { identical(self, old self) }
  claim if succeeds and offer is some(rung) { @gems() == old @gems() - rung.cost }

  // It delivers the effect that was on offer, and changes nothing else.
  claim if succeeds and offer is some(rung) {
    @workshop.level(upgrade) == (old @workshop).level(upgrade) + 1
      and @workshop.effect(upgrade) == rung.effect
  }

  claim every other: Upgrade {
    other == upgrade or @workshop.level(other) == (old @workshop).level(other)
  }

  claim identical(self, Mint { ..old self, workshop: @workshop, gems_spent: @gems_spent })

  rung = @workshop.next_rung(upgrade) else fail Refused {}
  if rung.cost > @gems() { fail Refused {} }
  @gems_spent += rung.cost
  @workshop.levels[upgrade] = @workshop.level(upgrade) + 1
}

// What `upgrade` leaves, for claims to compare with.
pub fn Mint.upgraded(take self, upgrade: Upgrade) -> Mint {
  @upgrade(upgrade)
  self
}
