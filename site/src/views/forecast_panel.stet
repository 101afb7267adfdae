// The coming balances, with their carries and the chances that they bring.
import ../forecast { Stage }
import ../game
import ../moves
import ../shop { Ware, can_leave_palindrome }
import ../waits
import ../wording
import ./clicks { is_first_click }
import ./waiting { WaitingArea, WaitingButton }

// A longer balance shows half this many digits from each end.
const most_digits = 22

// A run this long gets a reminder of the ways out of it.
const stubborn_steps = 25

pub view ForecastPanel() {
  live stages = game.forecast.stages
  live scale = max(@stages.map(stage => stage.carry_count()).max() else 0, game.mint.absorbers) + 1

  <WaitingArea>
    <section class="panel forecast" aria-label="Forecast" on.pointermove={waits.follow_pointer()}>
      <header>
        <h2>"Forecast"</h2>
        <p class="verdict" class.found={game.forecast.verdict is :palindrome_in(_)}>
          "{wording.verdict(game.forecast.verdict)}."
        </p>
      </header>
      <ol style.--rows={game.range + 1}>
        for presses, stage in @stages key presses {
          <li><Row presses={presses} stage={stage} scale={@scale}/></li>
        }
      </ol>
      <p class="key">
        "Choose a row to press that far and hold. Copper digits will carry, and a gold tag is a way to make a palindrome."
        if game.mint.absorbers > 0 { " The jade mark is as much as you can absorb." }
      </p>
      if game.machine.steps >= stubborn_steps and game.forecast.verdict is :none_within(_) {
        <p class="key stubborn">
          "This one has been stubborn so far. Spend its coins in the shop, let it swell, or melt it down."
        </p>
      }
    </section>
  </WaitingArea>
}

view Row(presses: Int, stage: Stage, scale: Int) {
  live is_palindrome = stage.balance.is_palindrome()

  <WaitingButton
    class="plain stage"
    class.palindrome={@is_palindrome}
    disabled={presses == 0}
    on.click={if is_first_click(event) { moves.press_ahead(presses) }}
  >
    <span class="when">
      if presses == 0 { "Now" } else { "+{presses}" }
    </span>
    <Digits stage={stage}/>
    if @is_palindrome {
      <span class="chance pays">
        "Pays {wording.gems(game.machine.prize_for(stage.balance, steps_ahead: presses))}"
      </span>
    } else {
      <CarryBar count={stage.carry_count()} scale={scale}/>
      <span class="count">{wording.carries(stage.carry_count())}</span>
      <Chances stage={stage}/>
    }
  </WaitingButton>
}

view Digits(stage: Stage) {
  live length = stage.balance.length()

  <span class="digits">
    for i, place in wording.end_places(@length, most_digits) key i {
      if i == most_digits / 2 and @length > most_digits { "…" }
      <span class.carries={stage.carries[place]}>"{stage.balance.digits[place]}"</span>
    }
  </span>
}

// The jade mark is how many carries the absorbers can take.
view CarryBar(count: Int, scale: Int) {
  <svg class="bar" viewBox="0 0 {scale} 10" preserveAspectRatio="none" aria-hidden="true">
    <rect class="track" y="3" width={scale} height="4"/>
    <rect class="fill" y="3" width={count} height="4"/>
    if game.mint.absorbers > 0 { <path class="limit" d="M {game.mint.absorbers} 0 V 10"/> }
  </svg>
}

view Chances(stage: Stage) {
  live can_buy = Ware.all.any(ware => {
    game.mint.price(ware) is some(price) and can_leave_palindrome(stage.balance, price)
  })

  <span class="chances">
    if game.mint.absorbed(stage) is not none { <span class="chance">"Absorb"</span> }
    if @can_buy { <span class="chance">"Buy"</span> }
  </span>
}
