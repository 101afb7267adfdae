// The next press, written out as a sum: the balance, its reversal, the carries and the total.
import ../game
import ../number { Digit }
import ../swapping
import ../sum { add_reversal }
import ../wording

// A longer balance shows half this many columns from each end.
pub const most_columns = 64

// A longer balance is folded in half, onto two lines.
const longest_line = 20

pub view SumBoard() {
  live balance = game.stage.balance
  live total = add_reversal(@balance).total
  live length = @balance.length()
  live places = wording.end_places(@length, most_columns)
  live hidden = @length - @places.size
  live first_line = if @length > longest_line { @places.size.ceil_div(2) } else { @length }

  <div
    class="board"
    class.picking={swapping.picked is not none}
    style.--columns={@first_line + 2}
    class.folded={@length > longest_line}
  >
    <div class="columns-row" class.is-palindrome={@total.is_palindrome()}>
      <div class="column signs" aria-hidden="true">
        <span class="carry"></span>
        <span></span>
        <span class="mirror">"+"</span>
        <span class="equals">"="</span>
      </div>
      <div class="column" aria-hidden="true">
        <span class="carry">
          if @total.length() > @length { "1" }
        </span>
        <span></span>
        <span class="mirror"></span>
        <span class="total">
          if @total.length() > @length { "1" }
        </span>
      </div>
      for i, place in @places key i {
        if i == @first_line {
          <p class="gap">
            if @hidden > 0 { "⋯ {@hidden.with_noun("more digit", "more digits")} ⋯" }
          </p>
        }
        <Column place={place} total={@total.digits[place]}/>
      }
    </div>
  </div>
}

view Column(place: Size, total: Digit) {
  live length = game.balance.length()
  live digit = game.balance.digits[place]
  live hint = swapping.hint_for(place)
  live is_picked = swapping.picked == place
  live can_choose = if swapping.picked is none {
    swapping.swaps_left > 0
  } else {
    @is_picked or @hint is not none
  }

  <div class="column" class.carries={game.stage.carries[place]}>
    if swapping.picked is none {
      <span class="carry" aria-hidden="true">
        if place > 0 and game.stage.carries[place - 1] { "1" }
      </span>
    } else {
      <HintMark hint={@hint}/>
    }
    <button
      class="plain tile"
      aria-label="Digit {@length - place}: {@digit}"
      aria-pressed={@is_picked}
      disabled={not @can_choose}
      on.click={swapping.choose(place)}
    >
      "{@digit}"
    </button>
    <span class="mirror" aria-hidden="true">"{game.balance.digits[@length - 1 - place]}"</span>
    <span class="total" aria-hidden="true">"{total}"</span>
  </div>
}

view HintMark(hint: swapping.Hint?) {
  match hint {
    some(:palindrome) => <span class="hint best" role="img" aria-label="Palindrome">"◆"</span>
    some(:carries(change)) if change < 0 => <span class="hint better">"−{-change}"</span>
    some(:carries(change)) if change > 0 => <span class="hint">"+{change}"</span>
    some(_) => <span class="hint">"0"</span>
    none => <span class="hint"></span>
  }
}
