// A swap takes two clicks, and this is what's remembered between them.
import ./forecast { Stage }
import ./game

// A pick belongs to one step of one run, so it lapses as soon as anything else moves the balance.
data Pick { turn: (Int, Int, Int), place: Size }

// What swapping the picked digit with another would do.
pub type Hint = palindrome | carries(change: Int)

var pick: Pick? = none

live turn = (game.machine.id, game.machine.run, game.machine.steps)

pub live swaps_left = game.mint.swaps_left(game.selected)
pub live picked: Size? = if @pick is some(pick) and pick.turn == @turn { pick.place } else { none }

// Returns none if there's no pick, or if the swap isn't allowed.
pub fn hint_for(place: Size) -> Hint? {
  balance = try game.mint.outcome(game.selected, :swap(try @picked, place))
  if balance.is_palindrome() { return :palindrome }
  :carries(Stage.of(balance).carry_count() - game.stage.carry_count())
}

pub fn choose(place: Size) {
  match @picked {
    none => {
      game.hold_for_run()
      @pick = Pick { turn: @turn, place }
    }
    some(first) => {
      if first != place { game.play(:swap(first, place)) }
      cancel()
    }
  }
}

pub fn cancel() { @pick = none }
