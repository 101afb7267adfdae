// A tab for each machine, which shows how it's getting on.
import widgets/tabs
import ../game
import ../wording
import ./coin { Coin }

pub view MachineTabs(children: view()) {
  live ids: List<Size> = game.mint.machines.map(machine => Size(machine.id))

  if @ids.size > 1 {
    <tabs.Tabs
      id="machines"
      class="machine-tabs"
      aria-label="Machines"
      items={@ids}
      selected={game.selected}
      on.select={game.select(value)}
    >
      view label(id) { <Summary id={id}/> }
    </tabs.Tabs>
  }

  // This is drawn for one machine too, or an order that bought a second would take the focus away.
  <tabs.Panel
    id="machines"
    class="bench"
    role={if @ids.size > 1 { "tabpanel" } else { none }}
    tabindex={if @ids.size > 1 { 0 } else { none }}
  >
    children()
  </tabs.Panel>
}

view Summary(id: Size) {
  machine = game.mint.machines.get(id) else return
  bonus = machine.fresh_bonus()

  <span class="thumb">
    <Coin number={bonus?.palindrome else machine.balance} has_legend={false}/>
  </span>
  <span class="summary">
    <span class="name">"Machine {id + 1}"</span>
    <span class="state" class.paid={bonus is not none}>
      if bonus is some(paid) {
        "+{wording.gems(paid.gems())}"
      } else if game.runs(id) {
        {wording.digits(machine.balance.length())}
      } else {
        "Held"
      }
    </span>
  </span>
}
