// The game in progress, which is saved in the browser after every move.
import widgets/toasts
import ./choices
import ./clockwork { OwnMove, Tally, Works, erased, least_effort }
import ./forecast { look_ahead }
import ./mint { Mint, Refused }
import ./saving { ChangeKind }
import ./waits
import ./wording

// A shorter absence, or one that brings fewer presses, isn't worth a word of welcome.
const absence_worth_telling = 10s
const presses_worth_telling = 25

// A catch-up works for about this long at a time, and then lets the page draw and answer clicks.
const slice_time = 100ms
const time_between_slices = 16ms

// A catch-up is announced after this long, so that the notice is drawn within a second.
const catch_up_worth_telling = 750ms

pub live mint = saving.works.mint
pub live records = saving.works.records
live drives = saving.works.drives

// The machine on show, and what lies ahead of it.
var chosen: Size = 0
pub live selected: Size = if @chosen < @mint.machines.size { @chosen } else { 0 }
pub live machine = @mint.machines[@selected]
pub live drive = @drives[@selected]
pub live is_running = runs(@selected)
pub live balance = @machine.balance
pub live orders = @machine.orders
pub live range = @mint.workshop.range()
pub live forecast = look_ahead(@balance, @range)
pub live stage = @forecast.stages[0]

pub fn runs(id: Size) -> Bool { @drives[id].motor is :running(_) and choices.paused != id }

// What the machine on show would do on its next beat.
pub fn next_move() -> OwnMove { saving.works.own_move(@selected) }

// Changes the newest saved game, for the machine on show. Returns what `make_change` did, or none
// if it was refused.
pub fn change<R: Owned>(
  make_change: pure fn(edit Works, Size, Moment) -> R fails Refused,
  kind: ChangeKind = :deed,
) -> ignorable R? {
  (id, shown) = (@selected, waits.touched else @mint)
  (answer, is_move) = saving.save_change(kind, (works, newest, now) => {
    made = make_change(edit works, id, now)
    check_change(newest, works.mint, shown, id)
    (made, works.mint != newest)
  }) catch _ {
    tell_of_refusal()
    waits.forget_touch()
    return none
  }

  // A touch's terms are for one move, whether that's made or refused.
  if is_move { waits.forget_touch() }
  answer
}

// A machine can always be held or started, but nothing is spent on terms that weren't shown.
fn check_change(newest: Mint, changed: Mint, shown: Mint, id: Size) {
  if changed != newest and not newest.offers_same(shown, id) { fail Refused {} }
}

// The page only offers what's allowed, so a refusal means that another tab got there first, or that
// another machine bought something while a finger was down.
fn tell_of_refusal() {
  cause = if @mint.workshop.has_clerk() { ", by an order or in" } else { " in" }
  toasts.show("The game has just moved on{cause} another tab, so nothing was done.", kind: :warning)
}

pub fn select(id: Size) {
  @chosen = id
  waits.forget_touch()
}

pub fn erase() {
  saving.save_change(:erasure, (works, _, _) => works = erased(works))
}

// The chosen machine is gone if the game has been erased, in this tab or another.
task forget_lost_machine {
  restart on @selected

  @chosen = @selected
}

// What the running machines still owe, during a catch-up that has gone on for a while.
pub var presses_owed: Int? = none
var behind_since: Moment? = none

// A few presses that were put off for the pointer don't begin a catch-up, but do prolong one.
fn report_owed(owed: Int, is_behind: Bool, now: Moment) {
  if owed == 0 {
    @behind_since = none
  } else if @behind_since is none and (is_behind or owed >= presses_worth_telling) {
    @behind_since = now
  }

  is_long = @behind_since is some(since) and Clock.now() - since >= catch_up_worth_telling
  @presses_owed = if is_long { owed } else { none }
}

// A hidden tab does nothing, and catches up when it's shown. Presses go by the saved due times, so
// two open tabs don't make the machines any faster.
task keep_time {
  // From the player's return until the machines have caught up, this is what they've done.
  var tally: Tally? = Tally {}
  var awaited = Clock.now(), effort = least_effort
  loop {
    while not Window.is_visible() { await Window.wait_for(["visibilitychange"]) }
    now = Clock.now()
    if now - awaited >= absence_worth_telling {
      (tally, effort) = (tally else Tally {}, least_effort)
    }

    skipped: Size? = if waits.is_gripped { @selected } else { choices.paused }
    began = Clock.monotonic()
    if saving.works.is_due(now, skipped: skipped) or saving.needs_repair() {
      slice = saving.save(works => works.run_until(now, skipped: skipped, effort: effort))
      tally = tally?.plus(slice)
    }

    is_behind = saving.works.is_due(now, skipped: skipped)
    if is_behind {
      effort = next_effort(effort, Clock.monotonic() - began, now - awaited)
    }

    owed = saving.works.owed(now, choices.paused)
    report_owed(owed, is_behind, now)
    if tally is some(total) and owed == 0 {
      if total.presses >= presses_worth_telling {
        toasts.show(wording.welcome(total), duration: 10s)
      }

      tally = none
    }

    rest = if is_behind { time_between_slices } else { breather() }
    awaited = Clock.now() + rest
    await sleep(rest)
  }
}

// The effort that should fill a slice, given how long the last took. It doubles at most. A slice is
// at least half as long as drawing one takes, or a slow computer would do little but save and draw.
fn next_effort(effort: Int, took: Duration, drawing: Duration) -> Int {
  wanted = max(slice_time, drawing / 2)
  max(effort * wanted.ms() / max(took, wanted / 2).ms(), least_effort)
}

// Longer balances take longer to save and draw, so once the machines are up to date, their presses
// are made in larger, rarer batches.
fn breather() -> Duration {
  50ms + min(Duration.from_ms(@mint.machines.sum(one => one.balance.length()) / 100), 1s)
}
