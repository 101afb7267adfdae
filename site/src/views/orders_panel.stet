// The machine's standing orders, in plain words.
import icons { Icon }
import ../game
import ../question { question }
import ../wording
import ./orders_dialog { OrdersDialog }

pub view OrdersPanel() {
  live form = question()

  <section class="orders" aria-label="Standing orders">
    <header>
      <h3>"Standing orders"</h3>
      <button class="small" on.click={@form.open()}>
        <Icon name={icons.scroll_text}/>
        "Edit orders"
      </button>
    </header>
    if game.orders.is_blank() {
      <p>"This machine has none, so it only buys or melts when you do."</p>
    } else {
      <ul>
        for i, line in wording.orders(game.orders) key i { <li>{line}</li> }
      </ul>
    }
  </section>
  if @form.is_open { <OrdersDialog on.close={@form.close()}/> }
}
