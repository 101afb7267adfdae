// The whole mint: its machines and tools, and every move that a player can make with them.
import json { Json }
import ./forecast { Stage }
import ./machine { Bonus, Count, Machine, pays_once }
import ./number { Number, worth }
import ./seeds { Seed }
import ./shop { Terms, Ware }
import ./sum { add_reversal, add_without_carries, carries_in }
import ./workshop { Upgrade, Workshop }

pub const ledger_size = 50

pub type Move = press | absorb | swap(Size, Size) | buy(Ware, Terms)
pub data Refused {}

// Tools are shared: each machine can use all of them in every run.
pub type Mint {
  pub readonly machines: List<Machine>,
  pub readonly absorbers: Count = 0,
  pub readonly swappers: Count = 0,
  pub readonly workshop: Workshop = Workshop {},
  pub readonly gems_spent: Count = 0,
  // The latest bonuses, oldest first.
  pub readonly ledger: List<Bonus> = [],
}
  claim 1 <= @machines.size <= shop.max_machines
  claim every i, machine in @machines { machine.id == i }
  claim @gems_spent <= @machines.sum(machine => machine.gems_earned)
  // A run that has paid is over, and no run is in the ledger twice.
  claim every bonus in @ledger {
    bonus.machine < @machines.size and bonus.run < @machines[bonus.machine].run
  }
  // allow(slow-guard): The ledger never holds more than ledger_size bonuses.
  claim every later, b in @ledger {
    every a in @ledger[..later] { a.machine != b.machine or a.run < b.run }
  }
  // No machine is ever removed or wound back, and a new one brings no gems with it.
  claim every method {
    @machines.size >= old @machines.size and every i, machine in @machines {
      if i < old @machines.size {
        pays_once(old @machines[i], machine)
      } else {
        machine.gems_earned == 0
      }
    }
  }

pub Mint is Json

pub fn Mint.new() -> Mint { Mint { machines: [Machine(0)] } }

// Gems aren't stored, so there's no way to get one but from a machine's bonus.
pub fn Mint.gems(self) -> Int {
  claim result >= 0

  @machines.sum(machine => machine.gems_earned) - @gems_spent
}

pub fn Mint.owned(self, ware: Ware) -> Count {
  match ware {
    :absorber => @absorbers
    :swapper => @swappers
    :machine => @machines.size
  }
}

pub fn Mint.price(self, ware: Ware) -> Number? {
  claim result == match ware {
    :absorber => shop.price_of(:absorber, @absorbers)
    :swapper => shop.price_of(:swapper, @swappers)
    :machine => shop.price_of(:machine, @machines.size)
  }

  shop.price_of(ware, @owned(ware))
}

pub fn Mint.swaps_left(self, id: Size) -> Int { @swappers - @machines[id].swaps_used }

// The palindrome that the absorbers would make of this stage. It takes one for each carry.
pub fn Mint.absorbed(self, stage: Stage) -> Number? {
  if not (1 <= stage.carry_count() <= @absorbers) { return none }
  add_without_carries(stage.balance)
}

// The balance that a move would leave on a machine, or none if the move isn't allowed. The page's
// previews come from here too, so they can't disagree with the move itself.
pub fn Mint.outcome(self, id: Size, move: Move) -> Number? {
  claim if id >= @machines.size { result is none }
  claim if move is :buy(ware, _) and @price(ware) is none { result is none }

  // A press is always allowed, and is exact.
  claim if move == :press and id < @machines.size {
    before = @machines[id].balance
    result is some(after) and after.value() == before.value() + worth(before.digits.reversed())
  }

  // Paying the price alone takes just that, and is only refused to someone who hasn't got it.
  claim if move is :buy(ware, :price) and id < @machines.size and @price(ware) is some(price) {
    left = @machines[id].balance.value() - price.value()
    if result is some(after) { after.value() == left } else { left < 0 }
  }

  // A tip comes on top of this ware's own price, and is offered just when a fair one would do.
  claim if move is :buy(ware, :price_and_tip)
      and id < @machines.size
      and @price(ware) is some(price) {
    shop.is_tipped_fairly(@machines[id].balance, price, result)
  }

  // A swap needs a swapper that this run hasn't used, and moves just the two digits.
  claim if move is :swap(a, b) and id < @machines.size {
    before = @machines[id].balance
    is_allowed = @machines[id].swaps_used < @swappers and before.can_swap(a, b)
    (result is not none) == is_allowed
      and if result is some(after) {
        after.digits
          == before.digits.with_item_at(a, before.digits[b]).with_item_at(b, before.digits[a])
      }
  }

  // An absorb needs an absorber for each carry, and leaves the last digit of each column's sum.
  claim if move == :absorb and id < @machines.size {
    before = @machines[id].balance
    (digits, mirror) = (before.digits, before.digits.reversed())
    is_allowed = 1 <= carries_in(before) <= @absorbers and digits[0] + mirror[0] != 10
    (result is not none) == is_allowed
      and if result is some(after) {
        after.digits.size == digits.size
          and every i, digit in after.digits { digit == (digits[i] + mirror[i]) % 10 }
      }
  }

  // Nobody gives up coins to a tip or to the absorbers without getting a palindrome for it.
  claim if move is :absorb | :buy(_, :price_and_tip) and result is some(after) {
    after.is_palindrome()
  }

  balance = (try @machines.get(id)).balance
  match move {
    :press => add_reversal(balance).total
    :absorb => @absorbed(Stage.of(balance))
    :swap(a, b) => if @swaps_left(id) > 0 { balance.swapped(a, b) } else { none }
    :buy(ware, terms) => shop.deal_for(balance, try @price(ware), terms)?.left
  }
}

// Makes a move on a machine, and returns the bonus if it paid one.
pub fn Mint.play(edit self, id: Size, move: Move) -> Bonus? {
  // A move that's refused changes nothing. One that's made pays just when it leaves a palindrome.
  claim fails == ((old self).outcome(id, move) is none)
  claim if fails { identical(self, old self) }
  claim if succeeds and (old self).outcome(id, move) is some(balance) {
    match result {
      some(bonus) => balance.is_palindrome()
        and bonus.palindrome == balance
        and @gems() == old @gems() + balance.length() * (old @machines[id].steps + 1)
      none =>
        not balance.is_palindrome() and @machines[id].balance == balance and @gems() == old @gems()
    }
  }

  // Nobody pays without getting what they paid for, and no other machine is touched.
  claim if succeeds and move is :buy(ware, _) { @owned(ware) == (old self).owned(ware) + 1 }
  claim every other, machine in old @machines { other == id or @machines[other] == machine }

  balance = @outcome(id, move) else fail Refused {}
  match move {
    :buy(:absorber, _) => @absorbers += 1
    :buy(:swapper, _) => @swappers += 1
    :buy(:machine, _) => @machines.push(Machine(@machines.size))
    else => {}
  }

  bonus = try @machines[id].step_to(balance, cause_of(move))
  @ledger.push(bonus)
  if @ledger.size > ledger_size { _ = @ledger.remove(0) }
  bonus
}

table cause_of(move: Move) -> machine.Cause {
  :press      => :press
  :absorb     => :absorbers
  :swap(_, _) => :swap
  :buy(_, _)  => :purchase
}

// Gives up a machine's run. Its coins are lost, and it pays nothing.
pub fn Mint.melt(edit self, id: Size, seed: Seed?) {
  claim @gems() == old @gems()

  if id >= @machines.size { fail Refused {} }
  if seed is some(chosen) and chosen.length() > @workshop.longest_seed() { fail Refused {} }
  @machines[id].restart(seed)
}

pub fn Mint.upgrade(edit self, upgrade: Upgrade) {
  spec offer = (old @workshop).next_rung(upgrade)
  claim succeeds == (offer is some(rung) and rung.cost <= old @gems())
  claim if fails { identical(self, old self) }
  claim if succeeds and offer is some(rung) { @gems() == old @gems() - rung.cost }

  rung = @workshop.next_rung(upgrade) else fail Refused {}
  if rung.cost > @gems() { fail Refused {} }
  @gems_spent += rung.cost
  @workshop.levels[upgrade] = @workshop.level(upgrade) + 1
}
