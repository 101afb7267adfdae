// The shop. Each price says what it would leave of the balance, and where that would lead.
import icons { Icon }
import ../forecast { look_ahead }
import ../game
import ../moves
import ../number { Number }
import ../shop { Deal, Terms, Ware, deal_for }
import ../waits
import ../wording
import ./clicks { is_first_click }
import ./waiting { WaitingArea, WaitingButton }

table describe(ware: Ware) -> Str {
  :absorber => "Swallows one carry. Swallow them all, and the sum is a palindrome."
  :swapper  => "Swaps any two digits, once in every run."
  :machine  => "Works on a balance of its own, and shares your tools."
}

pub view ShopPanel() {
  <WaitingArea>
    <section class="panel shop" aria-label="Shop" on.pointermove={waits.follow_pointer()}>
      <header>
        <h2>"Shop"</h2>
        <p>"Paid in coins, out of this balance"</p>
      </header>
      <ul>
        for ware in Ware.all { <Shelf ware={ware}/> }
      </ul>
    </section>
  </WaitingArea>
}

view Shelf(ware: Ware) {
  live price = game.mint.price(ware)

  <li class="shelf" data-ware={ware.name}>
    <h3>
      match ware {
        :absorber => <Icon name={icons.magnet}/>
        :swapper => <Icon name={icons.arrow_left_right}/>
        :machine => <Icon name={icons.factory}/>
      }
      {ware.title}
      <span class="owned">"{game.mint.owned(ware)} owned"</span>
    </h3>
    <p class="about">{describe(ware)}</p>
    if @price is some(price) {
      <Offers ware={ware} price={price}/>
    } else {
      <p class="note">"Sold out. There's no room for another."</p>
    }
  </li>
}

view Offers(ware: Ware, price: Number) {
  live plain = deal_for(game.balance, price, :price)
  live tipped = deal_for(game.balance, price, :price_and_tip)

  // This takes the focus when the offer that had it goes.
  <div class="offers" tabindex="-1">
    if @plain is some(deal) {
      <Offer ware={ware} terms={:price} deal={deal} label="Pay {wording.brief(price, room: 12)}"/>
      if @tipped is some(other) {
        <Offer
          ware={ware}
          terms={:price_and_tip}
          deal={other}
          label="Pay and tip {wording.brief(other.tip, room: 8)}"
        />
      } else if not deal.left.is_palindrome() {
        <p class="note">
          "No tip of up to {wording.digits(shop.longest_tip(price))} would leave a palindrome."
        </p>
      }
    } else {
      <div class="saving">
        <p class="note">
          "Costs {wording.brief(price, room: 20)} ({wording.digits(price.length())})"
        </p>
        <progress
          aria-label="Digits saved for: {ware.title}"
          max={price.length()}
          value={game.balance.length() - 1}
        ></progress>
      </div>
    }
  </div>
}

view Offer(ware: Ware, terms: Terms, deal: Deal, label: Str) {
  live pays = deal.left.is_palindrome()

  <WaitingButton
    class="plain offer {terms.name}"
    class.pays={@pays}
    on.click={if is_first_click(event) { moves.play(:buy(ware, terms)) }}
  >
    <span class="sr-only">"{ware.title}: "</span>
    <strong>{label}</strong>
    <span class="leaves">
      "Leaves " <span class="figure">{wording.brief(deal.left, room: 12)}</span>
    </span>
    <span class="leads">
      if @pays {
        "A palindrome: {wording.gems(game.machine.prize_for(deal.left))}"
      } else {
        {wording.verdict(look_ahead(deal.left, game.range).verdict)}
      }
    </span>
  </WaitingButton>
}
