// The next goal, and the medals that have been won.
import icons { Icon }
import widgets/toasts
import ../game
import ../medals { Medal }
import ../wording

live won = Medal.all.filter(medal => medal.is_won(game.mint, game.records))

pub view Goal() {
  var announced = @won

  task announce {
    restart on @won

    titles = @won.filter(medal => not @announced.has(medal)).map(medal => medal.title)
    if not titles.is_empty() {
      heading = if titles.size == 1 { "Medal won" } else { "Medals won" }
      toasts.show("{heading}: {titles.join(", ")}", kind: :success)
    }

    @announced = @won
  }

  <p class="goal">
    <Icon name={icons.award}/>
    if Medal.all.first_where(medal => not @won.has(medal)) is some(next) {
      <span><strong>"{next.title}. "</strong>{next.task}</span>
    } else {
      <span>
        <strong>"Every medal is yours. "</strong>
        "Nobody knows whether 196 ever pays. Keep pressing."
      </span>
    }
  </p>
}

pub view MedalPanel() {
  <section class="panel medals" aria-label="Medals">
    <header>
      <h2>"Medals"</h2>
      <p>"{@won.size} of {Medal.all.size}"</p>
    </header>
    <dl class="records">
      <div><dt>"Palindromes"</dt><dd>{game.records.bonuses.with_commas()}</dd></div>
      <div>
        <dt>"Longest palindrome"</dt><dd>{wording.digits(game.records.longest_palindrome)}</dd>
      </div>
      <div><dt>"Longest balance"</dt><dd>{wording.digits(game.records.longest_balance)}</dd></div>
    </dl>
    <ul>
      for medal in Medal.all {
        <li class.won={@won.has(medal)}>
          <span class="ribbon"><Icon name={icons.award}/></span>
          <div>
            <strong>{medal.title}</strong>
            if @won.has(medal) { <span class="sr-only">" (won)"</span> }
            <p>{medal.task}</p>
          </div>
        </li>
      }
    </ul>
  </section>
}
