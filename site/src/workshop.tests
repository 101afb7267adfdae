test "each level costs more than the last, and the ladder ends" {
  upgrade = Upgrade.all[each(0..Upgrade.all.size)]
  var workshop = Workshop {}, last_cost = 0
  for level in 1..=upgrade.top_level() {
    rung = workshop.next_rung(upgrade) else panic("the ladder ended early")
    expect rung.cost > last_cost
    workshop.levels[upgrade] = level
    expect workshop.effect(upgrade) == rung.effect
    last_cost = rung.cost
  }

  expect workshop.next_rung(upgrade) is none
}
