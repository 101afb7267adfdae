// The next press, written out as a sum: the balance, its reversal, the carries and the total.
import ../game
import ../sum { add_reversal }
import ../wording

// A longer balance shows half this many columns from each end.
pub const most_columns = 64

pub view SumBoard() {
  live balance = game.stage.balance
  live carries = game.stage.carries
  live total = add_reversal(@balance).total
  live length = @balance.length()
  live hidden = @length - most_columns

  <div class="board" style.--columns={min(@length, most_columns / 2) + 2}>
    <div class="columns-row" class.is-palindrome={@total.is_palindrome()}>
      <div class="column signs" aria-hidden="true">
        <span class="carry"></span>
        <span class="digit"></span>
        <span class="mirror">"+"</span>
        <span class="equals">"="</span>
      </div>
      <div class="column" aria-hidden="true">
        <span class="carry">
          if @total.length() > @length { "1" }
        </span>
        <span class="digit"></span>
        <span class="mirror"></span>
        <span class="total">
          if @total.length() > @length { "1" }
        </span>
      </div>
      for i, place in wording.end_places(@length, most_columns) key i {
        if i == most_columns / 2 {
          <p class="gap">
            if @hidden > 0 { "⋯ {wording.digits(@hidden)} more ⋯" }
          </p>
        }
        <div class="column" class.carries={@carries[place]}>
          <span class="carry" aria-hidden="true">
            if place > 0 and @carries[place - 1] { "1" }
          </span>
          <span class="digit tile">"{@balance.digits[place]}"</span>
          <span class="mirror" aria-hidden="true">"{@balance.digits[@length - 1 - place]}"</span>
          <span class="total" aria-hidden="true">"{@total.digits[place]}"</span>
        </div>
      }
    </div>
  </div>
}
