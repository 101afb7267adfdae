// What a running machine does by itself on a beat.
part of works

// What a machine does on a beat.
pub type OwnMove = buy(Purchase) | absorb | melt | press

// It's the first of those that applies. The page announces it from here too.
pub fn Works.own_move(self, id: Size) -> OwnMove {
  spec machine = @mint.machines[id]
  spec purchase = purchase_for(@mint, machine.orders, machine.balance)
  claim match result {
    :buy(chosen) => purchase == chosen
    :absorb => purchase is none and @foreman_absorbs(id)
    :melt | :press => purchase is none
      and not @foreman_absorbs(id)
      and (result == :melt) == is_given_up(@mint, id, @has_foreman_on(id))
  }

  own = @mint.machines[id]
  if purchase_for(@mint, own.orders, own.balance) is some(ordered) { return :buy(ordered) }
  if @foreman_absorbs(id) { return :absorb }
  if gives_up(@mint, id, @has_foreman_on(id)) { :melt } else { :press }
}

fn Works.has_foreman_on(self, id: Size) -> Bool {
  claim result == (@mint.workshop.level(:foreman) > 0 and @drives[id].uses_foreman)

  @mint.workshop.has_foreman() and @drives[id].uses_foreman
}

fn Works.foreman_absorbs(self, id: Size) -> Bool {
  claim if result {
    @has_foreman_on(id) and @mint.outcome(id, :absorb) is not none
  }

  @has_foreman_on(id) and is_last_chance(@mint, id)
}

// Makes a running machine's own move, in place of the press that was `due`.
fn Works.take_beat(edit self, id: Size, due: Moment, now: Moment) -> Tally {
  proved require @drives[id].motor == :running(due) and due <= now

  // It's the move that was announced, and a melt earns no rest.
  claim match (old self).own_move(id) {
    :buy(purchase) =>
      identical(@mint, (old @mint).played(id, :buy(purchase.ware, purchase.terms)).0)
    :absorb => identical(@mint, (old @mint).played(id, :absorb).0)
    :press => identical(@mint, (old @mint).played(id, :press).0)
    :melt => is_melted(old @mint, id, none, @mint)
      and @drives[id] == Drive { ..old @drives[id], motor: :running(due + @mint.workshop.beat()) }
  }

  claim result.melts == Int((old self).own_move(id) == :melt)
  claim result.moves == 1 and is_tally_true(old @mint, @mint, result)

  // It buys no more than its own orders ask for, and touches no other machine.
  claim every ware: Ware {
    @mint.owned(ware) == (old @mint).owned(ware)
      or ((old @mint.machines[id].orders).wanted(ware) is some(most) and @mint.owned(ware) <= most)
  }

  claim leaves_other_drives(old self, self, id)
  claim every other, machine in old @mint.machines {
    other == id or @mint.machines[other] == machine
  }

  if move_for(@own_move(id)) is some(move) {
    bonus = @play(id, move, now) catch _ { panic("a machine's own move was refused") }
    tally_of(move, bonus)
  } else {
    @mint.melt(id, none) catch _ { panic("a machine's own melt was refused") }
    @records.note(none, @mint.longest_balance())
    @drives[id].motor = :running(due + @mint.workshop.beat())
    Tally { moves: 1, melts: 1 }
  }
}

// A melt is no step of a run, so it has no Move.
fn move_for(own: OwnMove) -> Move? {
  match own {
    :buy(purchase) => Move.buy(purchase.ware, purchase.terms)
    :absorb => Move.absorb
    :press => Move.press
    :melt => none
  }
}

fn tally_of(move: Move, bonus: Bonus?) -> Tally {
  Tally {
    moves: 1,
    gems: bonus?.gems() else 0,
    absorbers: Int(move is :buy(:absorber, _)),
    swappers: Int(move is :buy(:swapper, _)),
    machines: Int(move is :buy(:machine, _)),
  }
}
