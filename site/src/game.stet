// The game as this window shows it, and the one way for the player to change it.
import widgets/toasts
import ./choices
import ./forecast { look_ahead }
import ./mint { Mint, Refused }
import ./saving { ChangeKind }
import ./waits
import ./works { OwnMove, Works, erased }

pub live mint = saving.works.mint
pub live records = saving.works.records
live drives = saving.works.drives

// The machine on show, and what lies ahead of it.
var chosen: Size = 0
pub live selected: Size = if @chosen < @mint.machines.size { @chosen } else { 0 }
pub live machine = @mint.machines[@selected]
pub live drive = @drives[@selected]
pub live is_running = runs(@selected)
pub live balance = @machine.balance
pub live orders = @machine.orders
pub live range = @mint.workshop.range()
pub live forecast = look_ahead(@balance, @range)
pub live stage = @forecast.stages[0]

pub fn runs(id: Size) -> Bool { @drives[id].motor is :running(_) and choices.paused != id }

// What the machine on show would do on its next beat.
pub fn next_move() -> OwnMove { saving.works.own_move(@selected) }

pub fn select(id: Size) {
  @chosen = id
  waits.forget_touch()
}

// The chosen machine is gone if the game has been erased, in this tab or another.
task forget_lost_machine {
  restart on @selected

  @chosen = @selected
}

// Changes the newest saved game, for the machine on show. Returns what `make_change` did, or none
// if it was refused.
pub fn change<R: Owned>(
  make_change: pure fn(edit Works, Size, Moment) -> R fails Refused,
  kind: ChangeKind = :deed,
) -> ignorable R? {
  (id, shown) = (@selected, waits.touched else @mint)
  (answer, is_move) = saving.save_change(kind, (works, newest, now) => {
    made = make_change(edit works, id, now)
    check_change(newest, works.mint, shown, id)
    (made, works.mint != newest)
  }) catch _ {
    tell_of_refusal()
    waits.forget_touch()
    return none
  }

  // A touch's terms are for one move, whether that's made or refused.
  if is_move { waits.forget_touch() }
  answer
}

// A machine can always be held or started, but nothing is spent on terms that weren't shown.
fn check_change(newest: Mint, changed: Mint, shown: Mint, id: Size) {
  if changed != newest and not newest.offers_same(shown, id) { fail Refused {} }
}

// The page only offers what's allowed, so a refusal means that another tab got there first, or that
// another machine bought something while a finger was down.
fn tell_of_refusal() {
  cause = if @mint.workshop.has_clerk() { ", by an order or in" } else { " in" }
  toasts.show("The game has just moved on{cause} another tab, so nothing was done.", kind: :warning)
}

pub fn erase() {
  saving.save_change(:erasure, (works, _, _) => works = erased(works))
}
