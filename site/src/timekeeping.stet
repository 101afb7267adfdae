// The page's clock. It has the machines make the moves that have fallen due, a slice at a time, and
// tells the player how a catch-up is going.
import widgets/toasts
import ./choices
import ./game
import ./saving
import ./tally { Tally }
import ./waits
import ./wording
import ./works { least_effort }

// A catch-up works for about this long at a time, and then lets the page draw and answer clicks.
const slice_time = 100ms
const time_between_slices = 16ms

// A shorter absence, or one that brings fewer moves, isn't worth a word of welcome.
const absence_worth_telling = 10s
const moves_worth_telling = 25

// A catch-up is announced after this long, so that the notice is drawn within a second.
const catch_up_worth_telling = 750ms

// From the player's return until the machines have caught up, this is what they've done.
var since_return: Tally? = Tally {}

// What the running machines still owe, during a catch-up that has gone on for a while.
pub var presses_owed: Int? = none
var behind_since: Moment? = none

// A hidden tab does nothing, and catches up when it's shown. Presses go by the saved due times, so
// two open tabs don't make the machines any faster.
task keep_time {
  var awaited = Clock.now(), effort = least_effort
  loop {
    while not Window.is_visible() { await Window.wait_for(["visibilitychange"]) }
    (now, began) = (Clock.now(), Clock.monotonic())
    if now - awaited >= absence_worth_telling {
      (@since_return, effort) = (@since_return else Tally {}, least_effort)
    }

    is_behind = run_slice(now, effort)
    if is_behind {
      effort = next_effort(effort, Clock.monotonic() - began, now - awaited)
    }

    report_progress(is_behind, now)
    rest = if is_behind { time_between_slices } else { breather() }
    awaited = Clock.now() + rest
    await sleep(rest)
  }
}

// Makes one slice of the moves that are due, and returns whether there are more. An overwritten
// save gets a slice even if nothing is due, since that repairs it.
fn run_slice(now: Moment, effort: Int) -> Bool {
  skipped: Size? = if waits.is_gripped { game.selected } else { choices.paused }
  if saving.works.is_due(now, skipped: skipped) or saving.needs_repair() {
    slice = saving.save(works => works.run_until(now, skipped: skipped, effort: effort))
    @since_return = @since_return?.plus(slice)
  }

  saving.works.is_due(now, skipped: skipped)
}

// The effort that should fill a slice, given how long the last took. It doubles at most. A slice is
// at least half as long as drawing one takes, or a slow computer would do little but save and draw.
fn next_effort(effort: Int, took: Duration, drawing: Duration) -> Int {
  wanted = max(slice_time, drawing / 2)
  max(effort * wanted.ms() / max(took, wanted / 2).ms(), least_effort)
}

// Longer balances take longer to save and draw, so once the machines are up to date, their presses
// are made in larger, rarer batches.
fn breather() -> Duration {
  50ms + min(Duration.from_ms(game.mint.machines.sum(one => one.balance.length()) / 100), 1s)
}

fn report_progress(is_behind: Bool, now: Moment) {
  owed = saving.works.owed(now, choices.paused)
  if owed == 0 {
    (@behind_since, @presses_owed) = (none, none)
    return welcome()
  }

  // A few presses that were put off for the pointer don't begin a catch-up, but do prolong one.
  if @behind_since is none and (is_behind or owed >= moves_worth_telling) { @behind_since = now }
  is_long = @behind_since is some(since) and Clock.now() - since >= catch_up_worth_telling
  @presses_owed = if is_long { owed } else { none }
}

fn welcome() {
  tally = @since_return else return
  if tally.moves >= moves_worth_telling { toasts.show(wording.welcome(tally), duration: 10s) }
  @since_return = none
}
