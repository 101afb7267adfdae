// What a machine's standing orders call for.
import ./forecast { look_ahead }
import ./mint { Mint }
import ./number { Number }
import ./orders { Orders }
import ./shop { Terms, Ware, can_leave_palindrome, deal_for }

pub data Purchase { ware: Ware, terms: Terms }

// The mint owns fewer than were ordered, and buying one would leave this balance a palindrome.
pub spec fn calls_for(mint: Mint, orders: Orders, balance: Number, ware: Ware) -> Bool {
  orders.wanted(ware) is some(most)
    and mint.owned(ware) < most
    and mint.price(ware) is some(price)
    and can_leave_palindrome(balance, price)
}

// The purchase that these orders would make out of this balance.
pub fn purchase_for(mint: Mint, orders: Orders, balance: Number) -> Purchase? {
  claim (result is none) == every ware: Ware { not calls_for(mint, orders, balance, ware) }

  // It's the first in the shop that's called for, on terms that leave a palindrome.
  claim if result is some(purchase) {
    calls_for(mint, orders, balance, purchase.ware)
      and mint.price(purchase.ware) is some(price)
      and deal_for(balance, price, purchase.terms) is some(deal)
      and deal.left.is_palindrome()
      and every other: Ware {
        if calls_for(mint, orders, balance, other) { Int(purchase.ware) <= Int(other) }
      }
  }

  for ware in Ware.all {
    most = orders.wanted(ware) else continue
    if mint.owned(ware) >= most { continue }
    price = mint.price(ware) else continue
    for terms in Terms.all {
      deal = deal_for(balance, price, terms) else continue
      if deal.left.is_palindrome() { return Purchase { ware, terms } }
    }
  }

  none
}

// Whether some machine has an order to buy that hasn't been filled.
pub fn may_buy(mint: Mint) -> Bool {
  mint.machines.any(
    machine => Ware.all.any(ware => mint.owned(ware) < (machine.orders.wanted(ware) else 0))
  )
}

// A machine's balance has reached its limit, and no row of its forecast would pay by itself.
pub spec fn is_given_up(mint: Mint, id: Size, has_foreman_on: Bool) -> Bool {
  machine = mint.machines.get(id) else return false
  machine.orders.limit is some(limit)
    and machine.balance.digits.size >= limit
    and every stage in look_ahead(machine.balance, mint.workshop.range()).stages {
      not stage.balance.is_palindrome()
        and not (has_foreman_on and mint.absorbed(stage) is not none)
        and every ware: Ware { not calls_for(mint, machine.orders, stage.balance, ware) }
    }
}

pub fn gives_up(mint: Mint, id: Size, has_foreman_on: Bool) -> Bool {
  claim result == is_given_up(mint, id, has_foreman_on)

  machine = mint.machines[id]
  limit = machine.orders.limit else return false
  if machine.balance.length() < limit { return false }
  not look_ahead(machine.balance, mint.workshop.range()).stages.any(stage => {
    stage.balance.is_palindrome()
      or (has_foreman_on and mint.absorbed(stage) is not none)
      or purchase_for(mint, machine.orders, stage.balance) is not none
  })
}
