// What a machine does under its orders, as the page shows it.
import test_tabs { BrowserTab, css, open_tab, wait }
import ../helpers {
  balance, coins, counting, gems, mint_under, open_game, open_running, press, run, steps, struck,
}
import ../orders { Orders }
import ../workshop { Upgrade }

with test_tabs

fn next_move(tab: BrowserTab) -> Text { tab.texts(css(".orders .next")).join("") }
fn next_run(tab: BrowserTab) -> Text { tab.texts(css(".orders li:last-child")).join("") }
fn owned(tab: BrowserTab) -> List<Text> { tab.texts(css(".owned")) }

test "the machine says that it will melt next, and then does" {
  tab = open_running(mint_under(Orders { limit: 6 }))
  wait(16s)
  expect (balance(tab), next_move(tab)) == ("94039", "")
  wait(2s)
  expect (balance(tab), steps(tab)) == ("187088", 7)
  expect next_move(tab) == "Its next move is to melt this run, at 6 digits."
  wait(2s)
  expect (run(tab), balance(tab), steps(tab), gems(tab)) == ("Run 2", "59", 0, "0 gems")
  expect (struck(tab), next_move(tab)) == ([], "")
}

test "Press and the forecast's rows only press, and a held machine follows no order" {
  tab = open_game(mint_under(Orders { absorbers: 1, limit: 6 }))
  expect next_move(tab)
    == "Once it runs, its next move is to buy one absorber, and strike 66 for 2 gems."
  if each(true, false) {
    press(tab, 8)
  } else {
    for _ in 0..2 { tab.click(css("li:nth-child(5) .stage")) }
  }

  wait(1m)
  expect (run(tab), balance(tab), gems(tab)) == ("Run 1", "1067869", "0 gems")
  expect next_move(tab) == "Once it runs, its next move is to melt this run, at 7 digits."
}

test "the machine says what it will buy, and buys no more than was ordered" {
  tab = open_running(mint_under(Orders { absorbers: 1, swappers: 1, start: coins("196") }))
  wait(2500ms)
  expect struck(tab) == ["66"]
  expect next_move(tab) == "Its next move is to buy one swapper, and strike 161 for 3 gems."
  wait(15.5s)
  expect (run(tab), balance(tab), steps(tab), gems(tab)) == ("Run 3", "13783", 4, "5 gems")
  expect (struck(tab), owned(tab)) == (["161", "66"], ["1 owned", "1 owned", "1 owned"])
}

test "a machine that's bought by order runs with no orders, and takes neither the stage nor the focus" {
  tab = open_running(mint_under(Orders { machines: 2, limit: 6 }))
  tab.focus("Edit orders")
  expect tab.count(css("[role=tabpanel], .bench[tabindex]")) == 0
  wait(29s)
  expect tab.count(css("[role=tabpanel][tabindex='0']")) == 1
  expect (run(tab), balance(tab), gems(tab), struck(tab))
    == ("Run 2", "59", "96 gems", ["11866811"])
  expect tab.is_focused("Edit orders")
  tab.press("n")
  expect (balance(tab), tab.texts(css(".motor")), tab.count(css(".orders li")))
    == ("1997", ["Hold"], 0)
}

test "the welcome tells what was bought and melted while the page was closed" {
  (limit, start, state, welcome) = each(
    (12, "89", ("Run 15", "173437", 7), "3,758 gems. It bought 2 absorbers."),
    (8, "196", ("Run 32", "94039", 6), "11 gems. It bought 2 absorbers, and melted 29 runs."),
  )
  open_running(mint_under(Orders { absorbers: 2, limit, start: coins(start) })).close()
  wait(1h)
  tab = open_tab("/")
  wait(500ms)
  expect (run(tab), balance(tab), steps(tab)) == state and owned(tab)[0] == "2 owned"
  expect tab.is_visible("While you were away, the mint made 300 moves and paid {welcome}")
}

test "two tabs don't buy twice or melt twice" {
  first = open_running(mint_under(Orders { absorbers: 1, limit: 6, start: coins("196") }))
  second = open_tab("/")

  // It buys at 2.4 s and rests, presses seven times from 6.3 s, and melts at 23.1 s.
  wait(26s)
  for tab in [first, second] {
    expect (run(tab), balance(tab), gems(tab), owned(tab)[0])
      == ("Run 3", "887", "2 gems", "1 owned")
  }
}

test "a running machine counts up and goes round, and a second tab doesn't count twice" {
  var tabs: List<BrowserTab> = [open_running(mint_under(counting("194", "197", limit: 6)))]
  if each(false, true) { tabs.push(open_tab("/")) }
  wait(76s)
  for tab in tabs {
    expect (run(tab), balance(tab), steps(tab), gems(tab)) == ("Run 6", "194", 0, "70 gems")
    expect struck(tab) == ["881188", "9339", "2992"]
    expect next_run(tab) == "The next run starts from 195."
  }
}

test "a count goes on while the page is closed" {
  open_running(mint_under(counting("192", "198", limit: 12))).close()
  wait(1h)
  tab = open_tab("/")
  wait(500ms)
  expect (run(tab), balance(tab), gems(tab)) == ("Run 39", "685", "859 gems")
  expect tab.texts(css(".facts")) == ["From 194 · 1 step · 3 digits"]
  expect next_run(tab) == "The next run starts from 195."
  expect tab.is_visible(
    "While you were away, the mint made 300 moves and paid 859 gems. It melted 6 runs."
  )
}

test "on a phone, a finger can edit the orders, whose button stays still while the balance grows" {
  tab = open_game(
    mint_under(Orders { absorbers: 9, limit: 99 }, balance: "9".repeat(19) + "1"),
    has_touch_screen: true,
  )
  tab.resize(360, 740)
  top = tab.bounding_box("Edit orders").y - tab.bounding_box("Press").y
  press(tab, 1)
  expect tab.bounding_box("Edit orders").y - tab.bounding_box("Press").y == top
  tab.tap("Edit orders")
  tab.type("Give up at (digits)", "6")
  expect not tab.overflows_horizontally(css("dialog"))
  tab.tap("Save")
  expect next_move(tab) == "Once it runs, its next move is to melt this run, at 21 digits."
  expect not tab.overflows_horizontally(css("html"))
}

test "a balance of 50,000 digits is pressed or melted as ordered" {
  set_time_limit(2m)
  (limit, state) = each((50_000, ("Run 2", 0)), (50_001, ("Run 1", 1)))
  orders = Orders { absorbers: 99, swappers: 99, machines: 6, limit }
  levels: List<(Upgrade, Int)> = [(:spyglass, 4), (:foreman, 1)]
  tab = open_running(mint_under(orders, balance: "879".repeat(16_666) + "79", levels: levels))
  wait(3s)
  expect (run(tab), steps(tab)) == state
}
