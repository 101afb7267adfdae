// The notice that the machines are catching up.
import icons { Icon }
import ../timekeeping
import ../wording

// It's drawn in place of its children, which keep their room, so that no control moves when it
// comes or goes.
pub view CatchingUp(children: view()) {
  <div class="place">
    <div class.covered={timekeeping.presses_owed is not none}>children()</div>
    if timekeeping.presses_owed is some(owed) {
      <p class="catching-up">
        <Icon name={icons.fast_forward}/>
        <span>
          // The count changes too often to be read aloud.
          <strong role="status">"Catching up. "</strong>
          "{wording.presses(owed)} still owed."
        </span>
      </p>
    }
  </div>
}
