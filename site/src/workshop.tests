test "each level costs more than the last, and the ladder ends" {
  upgrade = Upgrade.all[each(0..Upgrade.all.size)]
  var workshop = Workshop {}, last_cost = 0
  for level in 1..=upgrade.top_level() {
    rung = workshop.next_rung(upgrade) else panic("the ladder ended early")
    expect rung.cost > last_cost
    workshop.levels[upgrade] = level
    expect workshop.effect(upgrade) == rung.effect
    last_cost = rung.cost
  }

  expect workshop.next_rung(upgrade) is none
}

test "each ladder climbs through the effects that the game is tuned for" {
  ladders = List.filled_by(7, level => Workshop {
    levels: Map.of(Upgrade.all, upgrade => (upgrade, level)),
  })

  expect ladders.map(it => it.beat().ms()) == [2400, 1800, 1300, 900, 600, 400, 250]
  expect ladders.map(it => it.range()) == [4, 6, 8, 10, 12, 12, 12]
  expect ladders.map(it => it.longest_seed()) == [0, 3, 5, 9, 13, 19, 19]
  expect ladders.map(it => it.press_capacity()) == [300, 1000, 3000, 10_000, 10_000, 10_000, 10_000]
  expect ladders.map(it => it.has_foreman()) == [false, true, true, true, true, true, true]
  expect ladders.map(it => it.has_clerk()) == [false, true, true, true, true, true, true]
}
