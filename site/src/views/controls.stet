// The buttons under a machine, and a line on what each of its tools can do now.
import icons { Icon }
import ../game
import ../moves
import ../swapping
import ../waits
import ../wording
import ./clicks { is_first_click }
import ./waiting { WaitingArea, WaitingButton }

pub view Controls() {
  live absorbed = game.mint.absorbed(game.stage)

  <div class="controls">
    <button class="primary press" on.click={moves.play(:press)}>
      <Icon name={icons.stamp}/>
      "Press"
    </button>
    <button class="motor" on.click={moves.toggle_motor()}>
      if game.is_running {
        <Icon name={icons.pause}/>
        "Hold"
      } else {
        <Icon name={icons.play}/>
        "Run"
      }
    </button>
    <WaitingArea>
      <WaitingButton
        class="absorb"
        disabled={@absorbed is none}
        on.click={if is_first_click(event) { moves.play(:absorb) }}
        on.pointermove={waits.follow_pointer()}
      >
        <Icon name={icons.magnet}/>
        "Absorb"
      </WaitingButton>
    </WaitingArea>
    if game.mint.workshop.has_foreman() {
      <label class="foreman">
        <input
          type="checkbox"
          role="switch"
          checked={game.drive.uses_foreman}
          on.change={moves.set_foreman(checked)}
        />
        "Foreman"
      </label>
    }
    <div class="notes">
      <p class="absorb-note" class.ready={@absorbed is not none}>
        if @absorbed is some(palindrome) {
          gems = game.machine.prize_for(palindrome)
          "Absorbing makes {wording.brief(palindrome, room: 12)}, for {wording.gems(gems)}."
        } else {
          {why_not_absorb(game.stage.carry_count(), game.mint.absorbers)}
        }
      </p>
      if game.mint.swappers > 0 { <p class="swap-note">{swap_note()}</p> }
    </div>
  </div>
}

fn why_not_absorb(carries: Int, absorbers: Int) -> Text {
  if carries == 0 {
    return "Nothing carries, so the next press makes a palindrome."
  }

  if carries <= absorbers {
    return "The ends add up to 10, so absorbing would leave a zero in front."
  }

  "{wording.carries(carries)} to absorb, and you have {absorbers.with_noun("absorber", "absorbers")}."
}

fn swap_note() -> Text {
  if swapping.picked is not none {
    return "Pick its partner. The marks show how the carries would change."
  }

  if swapping.swaps_left <= 0 { return "No swaps left until the next run." }
  "{swapping.swaps_left.with_noun("swap", "swaps")} left. Pick a digit to move."
}
