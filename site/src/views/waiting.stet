// What tells the machine on show that a player is weighing up an offer, a row or an absorb.
import ../waits { Pointer }

fn pointer_of(event: PointerEvent) -> Pointer {
  if event.touch { :finger(event.id) } else { :mouse }
}

// The machine waits while a finger or the mouse button is down on this. Its children follow the
// pointer themselves, since an element that heard both would capture it, and spoil their clicks.
pub view WaitingArea(children: view()) {
  <div style.display="contents" on.pointerdown={press_down(event)}>children()</div>
}

fn press_down(event: PointerEvent) {
  if event.button == 0 { waits.grip(pointer_of(event)) }
}

// A pointer may lift anywhere, so the whole page listens for this.
pub fn lift(event: PointerEvent) { waits.lift(pointer_of(event)) }

// The page doesn't hear the mouse button come up in its margins, or over the browser's menu.
task release_mouse {
  loop {
    await Window.wait_for(["mouseup", "contextmenu"])
    waits.lift(:mouse)
  }
}

// Nor does it hear of anything that lifts in another window or tab.
task release_all {
  loop {
    await Window.wait_for(["blur", "visibilitychange"])
    waits.lift_all()
  }
}

// The machine waits when the player moves the focus to this button.
pub view WaitingButton(children: view(), ...button) {
  // The focus has only gone to a dialog or another window, and will come back by itself.
  var is_away = false

  <button on.focus={if not @is_away { waits.linger() }} on.blur={@is_away = is_focus_lent()} ...>
    children()
  </button>
}

// If a button still has the focus as it blurs, it's the window that has lost it.
fn is_focus_lent() -> Bool {
  not Window.find("dialog[open]", "id").is_empty()
    or Window.find("button", "id").any(((_, has_focus)) => has_focus)
}
