// A swap takes two clicks, and this is what's remembered between them.
import ./choices
import ./forecast { Stage }
import ./game
import ./moves

// What swapping the picked digit with another would do.
pub type Hint = palindrome | carries(change: Int)

pub var picked: Size? = none
pub live swaps_left = game.mint.swaps_left(game.selected)

// A pick belongs to one step of one run, so it lapses as soon as anything else moves the balance.
task drop_pick {
  restart on game.machine.id, game.machine.run, game.machine.steps, choices.times_hidden

  cancel()
}

// Returns none if there's no pick, or if the swap isn't allowed.
pub fn hint_for(place: Size) -> Hint? {
  balance = try game.mint.outcome(game.selected, :swap(try @picked, place))
  if balance.is_palindrome() { return :palindrome }
  :carries(Stage.of(balance).carry_count() - game.stage.carry_count())
}

pub fn choose(place: Size) {
  match @picked {
    none => {
      _ = choices.begin()
      @picked = place
    }
    some(first) => {
      if first != place { moves.swap(first, place) }
      cancel()
    }
  }
}

pub fn cancel() {
  if @picked is not none { choices.end() }
  @picked = none
}
