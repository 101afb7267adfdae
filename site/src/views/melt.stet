// Giving up a run, and choosing what the next one starts from.
import icons { Icon }
import widgets/dialog
import ../game
import ../seeds { SeedProblem, read_seed }
import ../wording

pub view MeltButton() {
  var is_asking = false
  var was_running = false

  // The question is about one balance, so it goes if another tab moves that on.
  task drop_question {
    restart on game.machine.id, game.machine.run, game.machine.steps, game.times_hidden

    close()
  }

  fn ask() { (@is_asking, @was_running) = (true, game.begin_choice()) }

  // If a picked digit had stopped the machine, it still does.
  fn close() {
    if @was_running { game.end_choice() }
    (@is_asking, @was_running) = (false, false)
  }

  <button class="ghost small" on.click={ask()}><Icon name={icons.flame}/>"Melt down"</button>
  if @is_asking {
    <MeltDialog on.close={close()}/>
  }
}

view MeltDialog(on.close) {
  var typed = ""
  var problem: SeedProblem? = none
  live longest = game.mint.workshop.longest_seed()

  fn melt() {
    seed = read_seed(@typed, @longest) catch found {
      @problem = found
      return
    }

    game.melt(seed)
    on.close()
  }

  <dialog.Dialog aria-label="Melt down this run?" on.close={on.close()}>
    <form on.submit={melt()}>
      <h2>"Melt down this run?"</h2>
      <p>
        "Its {wording.brief(game.balance)} coins will be lost, and it will pay no bonus. "
        "You keep your tools and gems."
      </p>
      if @longest > 0 {
        <label>
          "Start the next run from"
          <input
            inputmode="numeric"
            autocomplete="off"
            placeholder="The mint's choice"
            aria-invalid={@problem is not none}
            value={edit @typed}
            on.input={@problem = none}
          />
        </label>
        if @problem is some(found) {
          <p class="danger" role="alert">{explain(found, @longest)}</p>
        }
        <Famous longest={@longest} on.pick={(@typed, @problem) = (value, none)}/>
      }
      <footer>
        <button type="button" on.click={on.close()}>"Keep it"</button>
        <button class="danger">"Melt it"</button>
      </footer>
    </form>
  </dialog.Dialog>
}

view Famous(longest: Int, on.pick: Text) {
  <div class="famous" role="group" aria-label="Famous numbers">
    for number in seeds.famous key number.digits {
      if number.digits.size > longest { continue }
      <button type="button" class="small" on.click={on.pick(number.digits)}>
        <strong>{number.digits}</strong>
        <small>
          if number.presses is some(count) { {wording.presses(count)} } else { "unsolved" }
        </small>
      </button>
    }
  </div>
}

fn explain(problem: SeedProblem, longest: Int) -> Text {
  match problem {
    :not_a_number => "Use only the digits 0 to 9."
    :too_long => "Your engraver can cut {wording.digits(longest)} at most."
    :palindrome => "That's a palindrome already. A run has to earn one."
  }
}
