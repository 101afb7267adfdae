// The balance as a coin, or for a moment the palindrome that has just paid.
import ../game
import ../machine { Bonus }
import ../wording
import ./coin { Coin }

pub view Showcase() {
  <figure class="showcase">
    if game.machine.fresh_bonus() is some(bonus) {
      <Struck key={(bonus.machine, bonus.run)} bonus={bonus}/>
    } else {
      <div class="mount step-{game.machine.steps % 2}" style.scale={swell(game.balance.length())}>
        <Coin number={game.balance} carries={game.stage.carries}/>
      </div>
      <figcaption>
        <span class="figure">{wording.brief(game.balance, room: 20)}</span>
        <span>"coins"</span>
      </figcaption>
    }
  </figure>
  <p class="sr-only" role="status">
    if game.machine.last_bonus is some(bonus) {
      "Run {bonus.run} paid {wording.gems(bonus.gems())} for {wording.brief(bonus.palindrome)}."
    }
  </p>
}

// The coin grows with the balance, and fills its mount at a hundred digits.
fn swell(length: Int) -> F64 { min(0.78 + 0.11 * F64(length).log10(), 1.0) }

view Struck(bonus: Bonus) {
  <div class="mount struck"><Coin number={bonus.palindrome}/></div>
  <figcaption class="paid">
    <span class="figure">{wording.brief(bonus.palindrome, room: 20)}</span>
    <span>
      "{wording.digits(bonus.palindrome.length())} × {wording.steps(bonus.steps)} = "
      <strong>{wording.gems(bonus.gems())}</strong>
    </span>
  </figcaption>
}
