// The machine on show stops while its player makes a choice: a picked digit (swapping.stet), the
// question about melting or the form for its orders (question.stet).
import ./game
import ./saving
import ./waits
import ./works { Pause }

// The machine that was stopped for the choice, and when it was due.
pub var pause: Pause? = none

// That machine, unless something in any tab has pressed it or set its motor since.
pub live paused: Size? = if @pause is some(pause) and saving.works.is_paused(pause) {
  pause.id
} else {
  none
}

// How often the page has been hidden. A pick or a question goes whenever this changes.
pub var times_hidden = 0

// Stops the machine on show until `end`. Returns false if it had stopped already.
pub fn begin() -> Bool {
  if @paused is not none { return false }
  if game.is_running {
    game.change((works, id, now) => works.pause(id, now), kind: :wait)
  }

  note_pause()
  waits.forget_earned_wait()
  @pause is not none
}

pub fn end() {
  ending = @pause else return

  // The player may have come to an offer since the choice began.
  until = waits.earned_until
  if @paused is not none {
    game.change((works, _, now) => works.resume(ending, now, until), kind: :wait)
  }

  forget_pause()
}

// Keeps the machine on show stopped, for as long as its motor stays as it is now.
pub fn note_pause() {
  @pause = if game.drive.motor is :running(due) { Pause { id: game.selected, due } } else { none }
}

pub fn forget_pause() { @pause = none }

// The pause is just forgotten, as it is when the page closes, so the machine makes up its presses
// since the choice began.
task end_on_hiding {
  loop {
    await Window.wait_for(["visibilitychange"])
    if not Window.is_visible() { (@pause, @times_hidden) = (none, @times_hidden + 1) }
  }
}
