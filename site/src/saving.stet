// Keeps the game in the browser, where every window shares it. A browser has no lock on its
// storage, so another window's clock may save over a change that it hasn't heard of yet. Each
// change therefore leaves a spare copy of the game, which no clock writes to.
import storage
import widgets/toasts
import ./mint { Mint }
import ./works { Mark, Works, is_overwritten, newest_of }

live store = storage.slot("mint", Works(), shows_notice: false)
live spare = storage.slot("mint-moved", Works(), shows_notice: false)

// The newest game that this window has heard of.
pub live works = newest_of(@store.value, @spare.value)

pub live has_failed = @store.has_failed
pub live is_unreadable = @store.is_unreadable

// The changes that this window has made lately, and will speak up for if they're lost.
var own_marks: List<Mark> = []

// Whether the save has missed the change in the spare copy. Any save puts that right.
pub fn needs_repair() -> Bool { is_overwritten(@store.value, @spare.value) }

// Edits the newest game, and saves it. Only the clock saves this way, with no spare copy.
pub fn save<R: Owned, E>(make_change: pure fn(edit Works) -> R fails E) -> R fails E {
  @spare.read_again()
  copied = @spare.value
  answer = @store.change(newest => {
    newest = newest_of(newest, copied)
    make_change(edit newest)
  })

  // The game itself has first call on the room.
  if @store.has_failed { @spare.set(Works()) }
  answer
}

pub type ChangeKind =
  // A move, or anything else that the player has asked for.
  | deed
  // A machine stops for the player, or goes on again. Nothing is said if that's lost.
  | wait
  // This counts as a change even if the game was a new one already.
  | erasure

// Saves one of the player's changes, with its mark and a spare copy. `make_change` is also given
// the mint as it was before.
pub fn save_change<R: Owned, E>(
  kind: ChangeKind,
  make_change: pure fn(edit Works, Mint, Moment) -> R fails E,
) -> R fails E {
  now = Clock.now()
  (answer, mark) = save(newest => {
    before = copy newest
    made = make_change(edit newest, before.mint, now)
    (made, if kind == :erasure or newest != before { some(newest.mark(now)) } else { none })
  })

  if mark is some(own) {
    if not @store.has_failed { @spare.set(@store.value) }
    if kind != :wait { @own_marks.push(own) }
  }

  answer
}

// A move can still be lost to one that's made in another window at the same moment.
task tell_of_loss {
  restart on @works.trail

  trail = @works.trail else return
  if @own_marks.any(mark => trail.has_lost(mark)) {
    toasts.show(
      "The game changed in another tab, and your last move here wasn't kept.",
      kind: :warning,
      duration: 0s,
    )
  }

  @own_marks.retain(mark => trail.latest.has(mark))
}
