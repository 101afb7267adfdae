// The machine's standing orders, in plain words, and what they're about to do.
import icons { Icon }
import ../game
import ../question { question }
import ../wording
import ./orders_dialog { OrdersDialog }

pub view OrdersPanel() {
  live form = question()

  <section class="orders" aria-label="Standing orders">
    <header>
      <h3>"Standing orders"</h3>
      <button class="small" on.click={@form.open()}>
        <Icon name={icons.scroll_text}/>
        "Edit orders"
      </button>
    </header>
    if game.orders.is_blank() {
      <p>"This machine has none, so it only buys or melts when you do."</p>
    } else {
      <ul>
        for i, line in wording.orders(game.orders, game.machine.next_start()) key i {
          <li>{line}</li>
        }
      </ul>
      <p class="next" role="status">{announcement() else ""}</p>
    }
  </section>
  if @form.is_open { <OrdersDialog on.close={@form.close()}/> }
}

// Returns none if the next move is a press or the foreman's.
fn announcement() -> Text? {
  next = if game.is_running { "Its next move" } else { "Once it runs, its next move" }
  match game.next_move() {
    :buy(purchase) => {
      left = try game.mint.outcome(game.selected, :buy(purchase.ware, purchase.terms))
      prize = "{wording.brief(left, room: 12)} for {wording.gems(game.machine.prize_for(left))}"
      "{next} is to buy one {purchase.ware.name}, and strike {prize}."
    }
    :melt => "{next} is to melt this run, at {wording.digits(game.balance.length())}."
    :absorb | :press => none
  }
}
