// A whole game as it's saved: the mint, and the drives that keep its machines going.
import json { Json }
import ./clerk { Purchase, gives_up, is_given_up, may_buy, purchase_for }
import ./count { Count }
import ./drive { Drive, is_on_the_clock }
import ./forecast { look_ahead }
import ./foreman { is_last_chance }
import ./machine { Bonus }
import ./medals { Records }
import ./mint { Mint, Move, buys_nothing, is_melted, is_ordered, keeps_orders, keeps_purchases }
import ./orders { Orders }
import ./seeds { Seed }
import ./shop { Ware, max_machines }
import ./tally { Tally }
import ./workshop { Upgrade }

part works/motors, works/playing, works/own_moves, works/clockwork, works/trail

// There's a drive for every machine that could be bought. Other files can't write these fields, so
// the page can only change a game through the methods in this module's parts.
pub type Works {
  pub readonly mint: Mint,
  pub readonly drives: List<Drive>,
  pub readonly records: Records = Records {},
  // It's none in a game that this build of the page hasn't saved.
  pub readonly trail: Trail? = none,
} where drives.size == max_machines
  // Starting, holding and the like leave the coins, the gems and the medals alone.
  claim every method except [play, press_ahead, run_until, take_beat, melt, upgrade, set_orders] {
    identical(@mint, old @mint) and identical(@records, old @records)
  }
  // Nothing takes back a purchase or a gem, or brings back a run so that it could pay again.
  claim every method {
    keeps_purchases(old @mint, @mint) and keeps_runs_ended(old @mint, @mint)
  }
  claim every method except [upgrade] { @mint.purse() >= old @mint.purse() }
  // No balance outgrows the record for the longest. An older save may have one that has.
  claim every method {
    if is_record_true(old self) { is_record_true(self) }
  }
  // A machine that the player has held stays held until they start it.
  claim every method except [start] { keeps_holds(old self, self) }
  // Waiting for the player, or for a choice, neither starts a machine nor stops one.
  claim every method except [
    start,
    hold,
    hold_for_run,
    play,
    press_ahead,
    run_until,
    take_beat,
    melt,
  ] { keeps_motors(old self, self) }
  // Only the player's switch turns a foreman on or off.
  claim every method except [set_foreman] { keeps_foremen(old self, self) }
  // Only the player changes a machine's orders.
  claim every method except [set_orders] { keeps_orders(old @mint, @mint) }
  // Nothing that the clock does counts as one of the player's changes.
  claim every method except [mark] { @trail == old @trail }

pub Works is Json

pub spec fn keeps_runs_ended(before: Mint, after: Mint) -> Bool {
  every id, was in before.machines {
    after.machines.get(id) is some(machine) and machine.run >= was.run
  }
}

internal spec fn is_record_true(works: Works) -> Bool {
  every machine in works.mint.machines {
    machine.balance.digits.size <= works.records.longest_balance
  }
}

spec fn keeps_holds(before: Works, after: Works) -> Bool {
  every id in 0..before.mint.machines.size {
    if before.drives[id].motor == :held { after.drives[id].motor == :held }
  }
}

internal spec fn keeps_motors(before: Works, after: Works) -> Bool {
  every id in 0..max_machines {
    match before.drives[id].motor {
      :running(_) => after.drives[id].motor is :running(_)
      else => after.drives[id].motor == before.drives[id].motor
    }
  }
}

internal spec fn keeps_foremen(before: Works, after: Works) -> Bool {
  every id in 0..max_machines {
    after.drives[id].uses_foreman == before.drives[id].uses_foreman
  }
}

spec fn leaves_other_drives(before: Works, after: Works, id: Size) -> Bool {
  every other in 0..before.mint.machines.size {
    other == id or after.drives[other] == before.drives[other]
  }
}

pub fn Works.new() -> Works { Works.of(Mint()) }

// Its machines are held until their runs end.
pub fn Works.of(take mint: Mint) -> Works {
  Works { mint, drives: List.filled(max_machines, Drive {}) }
}
