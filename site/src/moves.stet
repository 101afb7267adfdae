// What the player's controls do to the game. A move is made on the machine on show.
import ./choices
import ./game
import ./mint { Move, Refused }
import ./orders { Orders }
import ./seeds { Seed }
import ./works { Works }
import ./workshop { Upgrade }

pub fn play(move: Move) {
  steer((works, id, now) => { _ = works.play(id, move, now) })
}

// A swap holds the machine for the run, unless the player has chosen Run since the pick.
pub fn swap(first: Size, second: Size) {
  holds = choices.pause is not none
  steer((works, id, now) => {
    if holds { works.hold_for_run(id, now) }
    _ = works.play(id, :swap(first, second), now)
  })
}

pub fn press_ahead(presses: Int) {
  steer((works, id, now) => works.press_ahead(id, presses, now))
}

pub fn melt(seed: Seed?) { steer((works, id, now) => works.melt(id, seed, now)) }

pub fn toggle_motor() {
  was_running = game.is_running
  steer((works, id, now) => if was_running { works.hold(id, now) } else { works.start(id, now) })
  choices.forget_pause()
}

// An upgrade may set a motor, but a machine that has stopped for a picked digit stays stopped.
pub fn upgrade(upgrade: Upgrade) {
  picking = choices.pause
  was_paused = game.change((works, _, now) => {
    is_paused = picking is some(pause) and works.is_paused(pause)
    works.upgrade(upgrade, now)
    is_paused
  })

  if was_paused == true { choices.note_pause() }
}

pub fn set_orders(orders: Orders) { game.change((works, id, _) => works.set_orders(id, orders)) }

pub fn set_foreman(is_on: Bool) { game.change((works, id, _) => works.set_foreman(id, is_on)) }

// A change that sets the machine's motor. It ends a pause first, or the beats that the choice took
// would count as owed.
fn steer(make_change: pure fn(edit Works, Size, Moment) fails Refused) {
  ending = choices.pause
  game.change((works, id, now) => {
    if ending is some(pause) { works.resume(pause, now, now) }
    make_change(edit works, id, now)
  })
}
