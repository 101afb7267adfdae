// Giving up a run, and choosing what the next one starts from.
import icons { Icon }
import widgets/dialog
import ../game
import ../seeds { SeedProblem, read_seed }
import ../wording

// The question is about one run, and goes away if another tab ends it.
data Question { machine: Int, run: Int, was_running: Bool }

pub view MeltButton() {
  var question: Question? = none

  fn ask() {
    @question = Question {
      machine: game.machine.id,
      run: game.machine.run,
      was_running: game.is_running,
    }

    game.hold_for_run()
  }

  fn keep(was_running: Bool) {
    @question = none
    if was_running and not game.is_running { game.toggle_motor() }
  }

  <button class="ghost small" on.click={ask()}><Icon name={icons.flame}/>"Melt down"</button>
  if @question is some(asked)
      and (asked.machine, asked.run) == (game.machine.id, game.machine.run) {
    <MeltDialog on.keep={keep(asked.was_running)} on.melt={@question = none}/>
  }
}

view MeltDialog(on.keep, on.melt) {
  var typed = ""
  var problem: SeedProblem? = none
  live longest = game.mint.workshop.longest_seed()

  fn melt() {
    seed = read_seed(@typed, @longest) catch found {
      @problem = found
      return
    }

    game.melt(seed)
    on.melt()
  }

  <dialog.Dialog aria-label="Melt down this run?" on.close={on.keep()}>
    <form on.submit={melt()}>
      <h2>"Melt down this run?"</h2>
      <p>
        "Its {wording.brief(game.balance)} coins will be lost, and it will pay no bonus. "
        "You keep your tools and gems."
      </p>
      if @longest > 0 {
        <label>
          "Start the next run from"
          <input
            inputmode="numeric"
            autocomplete="off"
            placeholder="The mint's choice"
            aria-invalid={@problem is not none}
            value={edit @typed}
            on.input={@problem = none}
          />
        </label>
        if @problem is some(found) {
          <p class="danger" role="alert">{explain(found, @longest)}</p>
        }
        <Famous longest={@longest} on.pick={(@typed, @problem) = (value, none)}/>
      }
      <footer>
        <button type="button" on.click={on.keep()}>"Keep it"</button>
        <button class="danger">"Melt it"</button>
      </footer>
    </form>
  </dialog.Dialog>
}

view Famous(longest: Int, on.pick: Text) {
  <div class="famous" role="group" aria-label="Famous numbers">
    for number in seeds.famous key number.digits {
      if number.digits.size > longest { continue }
      <button type="button" class="small" on.click={on.pick(number.digits)}>
        <strong>{number.digits}</strong>
        <small>
          if number.presses is some(count) { {wording.presses(count)} } else { "unsolved" }
        </small>
      </button>
    }
  </div>
}

fn explain(problem: SeedProblem, longest: Int) -> Text {
  match problem {
    :not_a_number => "Use only the digits 0 to 9."
    :too_long => "Your engraver can cut {wording.digits(longest)} at most."
    :palindrome => "That's a palindrome already. A run has to earn one."
  }
}
