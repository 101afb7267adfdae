// The game in progress, which is saved in the browser after every move.
import storage
import widgets/toasts
import ./clockwork { Tally, Works }
import ./forecast { look_ahead }
import ./mint { Mint, Move, Refused }
import ./seeds { Seed }
import ./wording
import ./workshop { Upgrade }

// A shorter absence, or one that brings fewer presses, isn't worth a word of welcome.
const absence_worth_telling = 10s
const presses_worth_telling = 25

live store = storage.slot("mint", Works(), shows_notice: false)

pub live has_save_failed = @store.has_failed
pub live is_save_unreadable = @store.is_unreadable
pub live mint = @store.value.mint
pub live records = @store.value.records
pub live drives = @store.value.drives

// The machine on show, and what lies ahead of it.
var chosen: Size = 0
pub live selected: Size = if @chosen < @mint.machines.size { @chosen } else { 0 }
pub live machine = @mint.machines[@selected]
pub live drive = @drives[@selected]
pub live is_running = @drive.motor is :running(_)
pub live balance = @machine.balance
pub live range = @mint.workshop.range()
pub live forecast = look_ahead(@balance, @range)
pub live stage = @forecast.stages[0]

// Changes the newest saved game. The page only offers what's allowed, so a refusal means that
// another tab got there first.
fn change(make_change: pure fn(edit Works, Size, Moment) fails Refused) {
  (id, now, shown) = (@selected, Clock.now(), @mint)
  @store.change(works => {
    newest = copy works.mint
    make_change(edit works, id, now)
    check_change(newest, works.mint, shown, id)
  }) catch _ {
    toasts.show("The game has just moved on in another tab, so nothing was done.", kind: :warning)
  }
}

// A machine can always be held or started, but nothing is spent on terms that weren't shown.
fn check_change(newest: Mint, changed: Mint, shown: Mint, id: Size) {
  if changed != newest and not newest.offers_same(shown, id) { fail Refused {} }
}

pub fn select(id: Size) { @chosen = id }

pub fn play(move: Move) {
  change((works, id, now) => { _ = works.play(id, move, now) })
}

pub fn press_ahead(presses: Int) {
  change((works, id, now) => works.press_ahead(id, presses, now))
}

// The machine waits while the pointer moves over a choice, so that it doesn't change under a click.
pub action linger() {
  skip if running

  if not @is_running { return }
  change((works, id, now) => works.linger(id, now))
  await sleep(500ms)
}

pub fn melt(seed: Seed?) { change((works, id, now) => works.melt(id, seed, now)) }

pub fn upgrade(upgrade: Upgrade) { change((works, _, _) => works.upgrade(upgrade)) }

pub fn set_foreman(is_on: Bool) { change((works, id, _) => works.set_foreman(id, is_on)) }

pub fn hold_for_run() { change((works, id, now) => works.hold_for_run(id, now)) }

pub fn toggle_motor() {
  was_running = @is_running
  change((works, id, now) => if was_running { works.hold(id, now) } else { works.start(id, now) })
}

pub fn erase() { @store.set(Works()) }

// The chosen machine is gone if the game has been erased, in this tab or another.
task drop_choice {
  restart on @selected

  @chosen = @selected
}

// A hidden tab does nothing, and catches up when it's shown. Presses go by the saved due times, so
// two open tabs don't make the machines any faster.
task keep_time {
  // From the player's return until the machines have caught up, this is what they've done.
  var tally: Tally? = Tally {}
  var awaited = Clock.now()
  loop {
    while not Window.is_visible() { await Window.wait_for(["visibilitychange"]) }
    now = Clock.now()
    if tally is none and now - awaited >= absence_worth_telling { tally = Tally {} }
    if @store.value.is_due(now) {
      slice = @store.change(works => works.run_until(now))
      tally = tally?.plus(slice)
    }

    if tally is some(total) and not @store.value.is_catching_up(now) {
      if total.presses >= presses_worth_telling { welcome_back(total) }
      tally = none
    }

    awaited = Clock.now() + breather()
    await sleep(breather())
  }
}

// Longer balances take longer to save and draw, so their presses are made in larger, rarer batches.
fn breather() -> Duration {
  50ms + Duration.from_ms(@mint.machines.sum(one => one.balance.length()) / 100)
}

fn welcome_back(tally: Tally) {
  work = "{wording.presses(tally.presses)} and paid {wording.gems(tally.gems)}"
  toasts.show("While you were away, the mint made {work}.", duration: 10s)
}
