// Takes each step of a game in both the program and the model, and compares the two.
import json
import ../helpers { coins, mint_at }
import ../mint { Move }
import ../orders { Orders }
import ../shop { Terms, Ware }
import ../tally { Tally }
import ../works { Pause, Works }
import ../workshop { Upgrade }
import ./model { Coin, Machine, Memo, Model, Run, Timer, backward, plus }

// With these, a swap can pay at once, a tip can buy a machine, and a few presses can buy anything.
// A count from 997 passes two palindromes, and gains a digit.
pub const chosen_seeds = ["110", "196", "997", "1122", "23456789", "1186060307891929990"]

pub type Place = Size where it < 6
pub type Presses = Size where it <= 12
pub type Tenths = Size where it <= 100
pub type Choice = Size where it < chosen_seeds.size

pub type Few = Size where it <= 6

// The limit is `spare` digits above the lowest that's allowed, and a count ends `span` above the
// lowest that's allowed, or just after that if it's a palindrome.
pub data Request {
  absorbers: Few?,
  swappers: Few?,
  machines: Few?,
  spare: Few?,
  start: Choice?,
  span: Few?,
}

pub type Step =
  | press
  | press_ahead(Presses)
  | absorb
  | swap(Place, Place)
  | buy(Ware, Terms)
  | melt
  | engrave(Choice)
  | upgrade(Upgrade)
  | reload
  | wait(Tenths)
  | start
  | hold
  | set_foreman(Bool)
  | keep_finger_down(Tenths)
  | give_up_choice(Tenths)
  | close_during_choice(Tenths)
  | order(Request)

// The program and its model, side by side.
pub data Game { works: Works, model: Model, now: Moment }

pub fn Game.new(balance: Str, tools: Int, gems: Int) -> Game {
  Game {
    works: Works.of(mint_at(balance, absorbers: tools, swappers: tools, gems: gems)),
    model: Model {
      machines: [Machine { run: Run.start(0, 1, chosen: balance) }],
      absorbers: tools,
      swappers: tools,
      gems,
    },
    now: Clock.now(),
  }
}

fn Game.play(edit self, id: Size, move: Move) {
  if @model.play(id, move, @now) {
    _ = @works.play(id, move, @now)
  } else {
    expect @works.play(id, move, @now) fails _
  }
}

// Lets time pass, in which every machine presses but `stopped`.
fn Game.wait(edit self, tenths: Tenths, stopped: Size? = none) {
  @now += 100ms * tenths
  (gems, owned, melts) = (@model.gems, @model.owned(), @model.melted_by_order)
  moves = @model.run_until(@now, stopped)
  expect @works.run_until(@now, skipped: stopped) == Tally {
    moves,
    gems: @model.gems - gems,
    absorbers: @model.owned()[0] - owned[0],
    swappers: @model.owned()[1] - owned[1],
    machines: @model.owned()[2] - owned[2],
    melts: @model.melted_by_order - melts,
  }

  expect not @works.is_due(@now, skipped: stopped)
}

fn Game.order(edit self, id: Size, request: Request) {
  start: Text? = request.start.map(choice => chosen_seeds[choice])
  count_to: Text? = if start is some(first) and request.span is some(span) {
    last = plus(first, 1 + span)
    if last == backward(last) { plus(last, 1) } else { last }
  } else {
    none
  }

  limit = request.spare.map(spare => max(6, ((count_to else start)?.size else 0) + 1) + spare)
  most: List<Int?> = [request.absorbers, request.swappers, request.machines]
  memo = Memo { most, limit, start, count_to }
  orders = Orders {
    absorbers: request.absorbers,
    swappers: request.swappers,
    machines: request.machines,
    limit,
    start: start.map(text => coins(text)),
    count_to: count_to.map(text => coins(text)),
  }

  if @model.order(id, memo) {
    @works.set_orders(id, orders)
  } else {
    expect @works.set_orders(id, orders) fails _
  }
}

pub fn Game.take_step(edit self, pick: u8, step: Step) {
  id = Size(pick % @model.machines.size)
  match step {
    :press => @play(id, :press)
    :press_ahead(presses) => {
      @works.press_ahead(id, presses, @now)
      @model.machines[id].timer.next = none
      run = @model.machines[id].run.number
      for _ in 0..presses {
        if @model.machines[id].run.number == run { _ = @model.play(id, :press, @now) }
      }
    }
    :absorb => @play(id, :absorb)
    :swap(a, b) => @play(id, :swap(a, b))
    :buy(ware, terms) => @play(id, :buy(ware, terms))
    :melt => {
      _ = @model.melt(id, none, @now)
      @works.melt(id, none, @now)
    }
    :engrave(choice) => if @model.melt(id, chosen_seeds[choice], @now) {
      @works.melt(id, coins(chosen_seeds[choice]), @now)
    } else {
      expect @works.melt(id, coins(chosen_seeds[choice]), @now) fails _
    }
    :upgrade(upgrade) => if @model.upgrade(upgrade) {
      @works.upgrade(upgrade, @now)
    } else {
      expect @works.upgrade(upgrade, @now) fails _
    }
    :reload =>
      @works = json.try_decode<Works>(json.encode(@works)) else panic("the save is unreadable")
    :wait(tenths) => @wait(tenths)
    :start => {
      (@model.machines[id].timer.next, @model.machines[id].timer.is_held) =
        (@now + @model.beat(), false)
      @works.start(id, @now)
    }
    :hold => {
      (@model.machines[id].timer.next, @model.machines[id].timer.is_held) = (none, true)
      @works.hold(id, @now)
    }
    :set_foreman(is_on) => {
      @model.machines[id].timer.has_foreman = is_on
      @works.set_foreman(id, is_on)
    }
    :keep_finger_down(tenths) => {
      touched_at = copy @now
      @works.linger(id, @now)
      @wait(tenths, stopped: id)
      @works.put_off(id, @now + 2s)
      @model.machines[id].timer.next =
        @model.machines[id].timer.next.map(next => max(next, max(touched_at + 3s, @now + 2s)))
    }
    :give_up_choice(tenths) => {
      @works.pause(id, @now)
      @wait(tenths, stopped: id)
      if @works.drives[id].motor is :running(due) { @works.resume(Pause { id, due }, @now, @now) }
      if @model.machines[id].timer.next is not none {
        @model.machines[id].timer.next = @now + @model.beat()
      }
    }
    :close_during_choice(tenths) => {
      @works.pause(id, @now)
      if @model.machines[id].timer.next is not none {
        @model.machines[id].timer.next = @now + @model.beat()
      }

      @wait(tenths)
    }
    :order(request) => @order(id, request)
  }

  @compare()
}

fn Game.compare(self) {
  (mint, model) = (@works.mint, @model)
  expect mint.machines.size == model.machines.size
  for id in 0..model.machines.size { @compare_machine(id) }
  expect (mint.absorbers, mint.swappers, mint.gems())
    == (model.absorbers, model.swappers, model.gems)
  for ware in Ware.all { expect mint.price(ware)?.text() == model.price(ware) }
  for upgrade in Upgrade.all { expect mint.workshop.level(upgrade) == model.level(upgrade) }

  latest = model.struck[max(model.struck.size - 50, 0)..].map(((coin, _)) => coin)
  expect latest == mint.ledger.map(bonus => Coin {
    machine: bonus.machine,
    run: bonus.run,
    seed: bonus.seed.text(),
    palindrome: bonus.palindrome.text(),
    gems: bonus.gems(),
  })

  expect @works.records.bonuses == model.struck.size
}

fn Game.compare_machine(self, id: Size) {
  (machine, drive, expected) = (@works.mint.machines[id], @works.drives[id], @model.machines[id])
  expect expected.run == Run {
    number: machine.run,
    seed: machine.seed.text(),
    balance: machine.balance.text(),
    steps: machine.steps,
    swaps: machine.swaps_used,
  }

  expect expected.timer == Timer {
    next: if drive.motor is :running(due) { due } else { none },
    is_held: drive.motor == :held,
    has_foreman: drive.uses_foreman,
  }

  expect expected.memo == Memo {
    most: [machine.orders.absorbers, machine.orders.swappers, machine.orders.machines],
    limit: machine.orders.limit,
    start: machine.orders.start?.text(),
    count_to: machine.orders.count_to?.text(),
  }

  expect machine.next_start()?.text() == @model.next_start(id)
}
