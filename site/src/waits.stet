// The machine on show waits for a player who has come to a control, so that the control doesn't
// change under them. views/waiting.stet says where that happens, and passes on the events.
import ./game
import ./mint { Mint }
import ./works { linger_time }

// A machine waits this long after a finger lifts, since its click may come later.
const wait_after_lift = 2s

// A wait is saved no more often than this while the pointer moves or stays down.
const renewal_time = 500ms

pub type Pointer = mouse | finger(Int)

// The fingers, and the mouse button, that are down in a place where the machine waits.
var pointers_down: List<Pointer> = []
pub live is_gripped = not @pointers_down.is_empty()

// The mint as it was when the first of those came down, until its click has had time to come.
pub var touched: Mint? = none

// The end of the wait that the player's latest touch, move or focus has earned.
pub var earned_until = Moment.epoch()

// The player has just come to a control.
pub fn linger() {
  @earned_until = Clock.now() + linger_time
  if not @is_gripped { begin_wait() }
}

// The same for a pointer that moves, which happens too often to save each time.
pub fn follow_pointer() {
  @earned_until = Clock.now() + linger_time
  if game.is_running and not @is_gripped { renew_wait() }
}

pub fn grip(pointer: Pointer) {
  forget_touch_soon.stop()
  if not @is_gripped { @touched = game.mint }
  linger()
  @pointers_down.push(pointer)
}

pub fn lift(pointer: Pointer) {
  if @pointers_down.all(other => other == pointer) {
    lift_all()
  } else {
    @pointers_down.retain(other => other != pointer)
  }
}

pub fn lift_all() {
  if not @is_gripped { return }
  @pointers_down.clear()
  extend_wait()
  forget_touch_soon()
}

pub fn forget_touch() { @touched = none }

pub fn forget_earned_wait() { @earned_until = Moment.epoch() }

action forget_touch_soon() {
  restart if running

  await sleep(wait_after_lift / 2)
  forget_touch()
}

// Other tabs can't see the finger, so this keeps the saved time of the next press ahead of them.
task wait_for_lift {
  run while @is_gripped
  restart on game.selected, game.is_running, game.machine.run, game.machine.steps

  // A key may have run, pressed or shown this machine since the finger came down.
  if presses_before(Clock.now() + wait_after_lift) { begin_wait() }
  loop {
    await sleep(renewal_time)
    extend_wait()
  }
}

action renew_wait() {
  skip if running

  begin_wait()
  await sleep(renewal_time)
}

fn begin_wait() {
  if game.is_running {
    game.change((works, id, now) => works.linger(id, now), kind: :wait)
  }
}

fn extend_wait() {
  until = max(@earned_until, Clock.now() + wait_after_lift)
  if presses_before(until) {
    game.change((works, id, _) => works.put_off(id, until), kind: :wait)
  }
}

fn presses_before(time: Moment) -> Bool {
  game.is_running and game.drive.motor is :running(due) and due < time
}
