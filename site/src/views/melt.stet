// Giving up a run, and choosing what the next one starts from.
import icons { Icon }
import widgets/dialog
import ../game
import ../moves
import ../order_form { limit_reached_by }
import ../question { question }
import ../seeds { SeedProblem, read_seed }
import ../wording

pub view MeltButton() {
  live asking = question()

  <button class="ghost small" on.click={@asking.open()}>
    <Icon name={icons.flame}/>"Melt down"
  </button>
  if @asking.is_open {
    <MeltDialog on.close={@asking.close()}/>
  }
}

view MeltDialog(on.close) {
  var typed = ""
  var problem: SeedProblem? = none
  live longest = game.mint.workshop.longest_seed()

  fn melt() {
    seed = read_seed(@typed, @longest) catch found {
      @problem = found
      return
    }

    moves.melt(seed)
    on.close()
  }

  <dialog.Dialog aria-label="Melt down this run?" on.close={on.close()}>
    <form on.submit={melt()}>
      <h2>"Melt down this run?"</h2>
      <p>
        "Its {wording.brief(game.balance)} coins will be lost, and it will pay no bonus. "
        "You keep your tools and gems."
      </p>
      if @longest > 0 {
        <label>
          "Start the next run from"
          <input
            inputmode="numeric"
            autocomplete="off"
            placeholder={
              if game.machine.next_start() is some(start) {
                "{start}, as ordered"
              } else {
                "The mint's choice"
              }
            }
            aria-invalid={@problem is not none}
            value={edit @typed}
            on.input={@problem = none}
          />
        </label>
        if @problem is some(found) {
          <p class="danger" role="alert">{wording.seed_problem(found, @longest)}</p>
        }
        <Famous longest={@longest} on.pick={(@typed, @problem) = (value, none)}/>
        if limit_reached_by(@typed, game.orders) is some(limit) {
          <p class="alert warning" role="alert">
            "This machine gives up at {wording.digits(limit)}, "
            "so it can melt this number on its first beat, unplayed."
          </p>
        }
      }
      <footer>
        <button type="button" on.click={on.close()}>"Keep it"</button>
        <button class="danger">"Melt it"</button>
      </footer>
    </form>
  </dialog.Dialog>
}

view Famous(longest: Int, on.pick: Text) {
  <div class="famous" role="group" aria-label="Famous numbers">
    for number in seeds.famous key number.digits {
      if number.digits.size > longest { continue }
      <button type="button" class="small" on.click={on.pick(number.digits)}>
        <strong>{number.digits}</strong>
        <small>
          if number.presses is some(count) { {wording.presses(count)} } else { "unsolved" }
        </small>
      </button>
    }
  </div>
}
