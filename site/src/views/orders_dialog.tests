import json
import test_tabs { BrowserTab, css, open_tab, role, wait }
import ../clockwork { Works }
import ../helpers { balance, coins, gems, mint_at, mint_under, open_game, open_running, run, steps }
import ../orders { Orders }

with test_tabs

const limit = "Give up at (digits)"
const give_up_at_6 = "Give up at 6 digits, unless the forecast shows the run paying without you."

fn shown(tab: BrowserTab) -> List<Text> { tab.texts(css(".orders li")) }
fn is_running(tab: BrowserTab) -> Bool { tab.texts(css(".motor")) == ["Hold"] }

fn fill_in(tab: BrowserTab, entries: [(Str, Str)]) {
  tab.click("Edit orders")
  for (field, typed) in entries { tab.type(field, typed) }
}

test "a machine has orders once the Clerk is hired, and they're blank at first" {
  tab = open_game(mint_at("196", gems: 50))
  expect not tab.is_visible("Edit orders")
  tab.click("Clerk for 50 gems")
  expect gems(tab) == "0 gems"
  expect tab.is_visible("This machine has none, so it only buys or melts when you do.")
  tab.click("Edit orders")
  for field in ["Absorbers", "Swappers", "Machines", limit, "Start from"] {
    expect tab.value(field) == ""
  }

  tab.type("Start from", "89")
  tab.click("Save")
  expect tab.texts(role(:alert)) == ["You need the engraver to start from a number of your own."]
}

test "saved orders are shown in words, in every tab and after a reload, until they're blanked" {
  (tab, other) = (open_game(mint_under(Orders {}, levels: [(:engraver, 1)])), open_tab("/"))
  entries = [
    ("Absorbers", "2"),
    ("Swappers", "1"),
    ("Machines", "6"),
    (limit, "6"),
    ("Start from", "89"),
  ]
  fill_in(tab, entries)
  tab.click("Save")
  tab.reload()
  for page in [tab, other] {
    expect shown(page) == [
      "Buy up to 2 absorbers, 1 swapper and 6 machines, whenever that leaves a palindrome.",
      give_up_at_6,
      "Start every later run from 89.",
    ]
  }

  other.click("Edit orders")
  for (field, typed) in entries {
    expect other.value(field) == typed
    other.type(field, "")
  }

  other.click("Save")
  wait(100ms)
  expect shown(tab) == []
}

test "the largest count is saved exactly" {
  tab = open_game(mint_under(Orders {}))
  fill_in(tab, [("Absorbers", "9223372036854775807"), (limit, "9007199254740993")])
  tab.click("Save")
  tab.reload()
  tab.click("Edit orders")
  expect (tab.value("Absorbers"), tab.value(limit)) == ("9223372036854775807", "9007199254740993")
}

test "a bad entry is refused with its reason, and nothing is saved" {
  tab = open_game(mint_under(Orders { limit: 6 }, levels: [(:engraver, 3)]))
  before = tab.stored(:local, "mint")
  for (field, typed, reason) in [
    ("Start from", "121", "That's a palindrome already. A run has to earn one."),
    ("Start from", "1234567890", "Your engraver can cut 9 digits at most."),
    (limit, "5", "The limit has to be 6 digits or more."),
    ("Machines", "7", "The mint has room for 6 machines at most."),
    ("Absorbers", "-1", "Use only the digits 0 to 9, or leave it blank."),
    ("Absorbers", "99999999999999999999", "That's more than the Clerk can count."),
    ("Start from", "150296", "The starting number has to be shorter than the limit of 6 digits."),
  ] {
    fill_in(tab, [("Swappers", "1"), (field, typed)])
    tab.click("Save")
    expect tab.texts(role(:alert)) == [reason]
    expect tab.is_focused(field) and tab.attribute(field, "aria-invalid") == "true"
    tab.type(field, "")
    expect tab.texts(role(:alert)) == []
    tab.click("Cancel")
    expect shown(tab) == [give_up_at_6] and tab.stored(:local, "mint") == before
  }
}

test "a number that's typed at the melt question overrides the order for one run" {
  tab = open_game(mint_under(Orders {}, levels: [(:engraver, 3)]))
  fill_in(tab, [("Start from", "89")])
  tab.click("Save")
  expect (run(tab), balance(tab)) == ("Run 1", "196")
  tab.click("Melt down")
  expect tab.attribute("Start the next run from", "placeholder") == "89, as ordered"
  tab.type("Start the next run from", "10911")
  tab.click("Melt it")
  expect (run(tab), balance(tab)) == ("Run 2", "10911")
  tab.reload()
  tab.click("Melt down")
  tab.click("Melt it")
  expect (run(tab), balance(tab)) == ("Run 3", "89")
}

test "the form warns of a limit that the balance has reached, and still saves it" {
  tab = open_game(mint_under(Orders {}, balance: "1067869"))
  warning =
    "This balance already has 7 digits, so this limit can melt it on the machine's next beat."
  fill_in(tab, [(limit, "8")])
  expect tab.texts(role(:alert)) == []
  for typed in ["7", "6"] {
    tab.type(limit, typed)
    expect tab.texts(role(:alert)) == [warning]
  }

  tab.click("Save")
  expect (shown(tab), balance(tab)) == ([give_up_at_6], "1067869")
}

test "the machine stops for the form, and then runs just if it was running" {
  (was_running, ending) = (each(true, false), each("enter", "escape"))
  tab = open_game(mint_under(Orders {}))
  if was_running { tab.click("Run") }
  fill_in(tab, [(limit, "6")])
  wait(1m)
  tab.press(ending)
  expect shown(tab).size == Int(ending == "enter") and tab.is_focused("Edit orders")
  wait(2300ms)
  expect (balance(tab), is_running(tab)) == ("196", was_running)
  wait(200ms)
  expect balance(tab) == (if was_running { "887" } else { "196" })
}

test "a picked digit still stops the machine after its orders are saved" {
  tab = open_running(mint_at("196", swappers: 1, levels: [(:clerk, 1)]))
  tab.click("Digit 1: 1")
  fill_in(tab, [(limit, "6")])
  tab.click("Save")
  wait(1m)
  expect (shown(tab), balance(tab)) == ([give_up_at_6], "196")
  tab.press("escape")
  wait(2500ms)
  expect balance(tab) == "887"
}

test "hiding the page drops what was typed, and the machine makes up its presses" {
  tab = open_running(mint_under(Orders {}))
  fill_in(tab, [(limit, "6")])
  tab.hide()
  wait(25s)
  tab.show()
  wait(100ms)
  expect (tab.count(css("dialog")), shown(tab), is_running(tab)) == (0, [], true)
  expect (run(tab), balance(tab), steps(tab)) == ("Run 1", "18211171", 10)
}

test "the form goes if another tab saves that machine's orders" {
  (tab, other) = (open_game(mint_under(Orders {})), open_tab("/"))
  fill_in(tab, [("Absorbers", "1")])
  fill_in(other, [(limit, "6")])
  other.click("Save")
  wait(100ms)
  expect (tab.count(css("dialog")), shown(tab)) == (0, [give_up_at_6])
}

test "a limit isn't saved over a balance that the form hadn't warned of" {
  tab = open_game(mint_under(Orders {}))
  fill_in(tab, [(limit, "6")])
  grown = json.encode(Works.of(mint_under(Orders {}, balance: "1067869")))
  tab.store(:local, "mint", grown, is_heard: false)
  tab.click("Save")
  expect shown(tab) == [] and tab.count(css(".toast"), showing: "nothing was done") == 1
}
