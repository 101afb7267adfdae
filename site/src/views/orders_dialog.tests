import test_tabs { BrowserTab, css, open_tab, role, wait }
import ../helpers { balance, counting, gems, mint_at, mint_under, open_game, run, store_game }
import ../orders { Orders }
import ../works { Works }

with test_tabs

const limit = "Give up at (digits)"
const give_up_at_6 = "Give up at 6 digits, unless the forecast shows the run paying without you."

fn shown(tab: BrowserTab) -> List<Text> { tab.texts(css(".orders li")) }

fn fill_in(tab: BrowserTab, entries: [(Str, Str)]) {
  tab.click("Edit orders")
  for (field, typed) in entries { tab.type(field, typed) }
}

test "a machine has orders once the Clerk is hired, and they're blank at first" {
  tab = open_game(mint_at("196", gems: 50))
  expect not tab.is_visible("Edit orders")
  tab.click("Clerk for 50 gems")
  expect gems(tab) == "0 gems"
  expect tab.is_visible("This machine has none, so it only buys or melts when you do.")
  tab.click("Edit orders")
  for field in ["Absorbers", "Swappers", "Machines", limit, "Start from", "Count up to"] {
    expect tab.value(field) == ""
  }

  tab.type("Start from", "89")
  tab.click("Save")
  expect tab.texts(role(:alert)) == ["You need the engraver to start from a number of your own."]
}

test "saved orders are shown in words, in every tab and after a reload, until they're blanked" {
  (tab, other) = (open_game(mint_under(Orders {}, levels: [(:engraver, 1)])), open_tab("/"))
  entries = [
    ("Absorbers", "2"),
    ("Swappers", "1"),
    ("Machines", "6"),
    (limit, "6"),
    ("Start from", "89"),
  ]
  fill_in(tab, entries)
  tab.click("Save")
  tab.reload()
  for page in [tab, other] {
    expect shown(page) == [
      "Buy up to 2 absorbers, 1 swapper and 6 machines, whenever that leaves a palindrome.",
      give_up_at_6,
      "Start every later run from 89.",
    ]
  }

  other.click("Edit orders")
  for (field, typed) in entries {
    expect other.value(field) == typed
    other.type(field, "")
  }

  other.click("Save")
  wait(100ms)
  expect shown(tab) == []
}

test "the largest count is saved exactly" {
  tab = open_game(mint_under(Orders {}))
  fill_in(tab, [("Absorbers", "9223372036854775807"), (limit, "9007199254740993")])
  tab.click("Save")
  tab.reload()
  tab.click("Edit orders")
  expect (tab.value("Absorbers"), tab.value(limit)) == ("9223372036854775807", "9007199254740993")
}

test "a bad entry is refused with its reason, and nothing is saved" {
  tab = open_game(mint_under(Orders { limit: 6 }, levels: [(:engraver, 3)]))
  before = tab.stored(:local, "mint")
  for (field, typed, reason) in [
    ("Start from", "121", "That's a palindrome already. A run has to earn one."),
    ("Start from", "1234567890", "Your engraver can cut 9 digits at most."),
    (limit, "5", "The limit has to be 6 digits or more."),
    ("Machines", "7", "The mint has room for 6 machines at most."),
    ("Absorbers", "-1", "Use only the digits 0 to 9, or leave it blank."),
    ("Absorbers", "99999999999999999999", "That's more than the Clerk can count."),
    ("Start from", "150296", "The starting number has to be shorter than the limit of 6 digits."),
  ] {
    fill_in(tab, [("Swappers", "1"), (field, typed)])
    tab.click("Save")
    expect tab.texts(role(:alert)) == [reason]
    expect tab.is_focused(field) and tab.attribute(field, "aria-invalid") == "true"
    tab.type(field, "")
    expect tab.texts(role(:alert)) == []
    tab.click("Cancel")
    expect shown(tab) == [give_up_at_6] and tab.stored(:local, "mint") == before
  }
}

test "a number that's typed at the melt question overrides the order for one run" {
  tab = open_game(mint_under(Orders {}, levels: [(:engraver, 3)]))
  fill_in(tab, [("Start from", "89")])
  tab.click("Save")
  expect (run(tab), balance(tab)) == ("Run 1", "196")
  tab.click("Melt down")
  expect tab.attribute("Start the next run from", "placeholder") == "89, as ordered"
  tab.type("Start the next run from", "10911")
  tab.click("Melt it")
  expect (run(tab), balance(tab)) == ("Run 2", "10911")
  tab.reload()
  tab.click("Melt down")
  tab.click("Melt it")
  expect (run(tab), balance(tab)) == ("Run 3", "89")
}

test "the form warns of a limit that the balance has reached, and still saves it" {
  tab = open_game(mint_under(Orders {}, balance: "1067869"))
  warning =
    "This balance already has 7 digits, so this limit can melt it on the machine's next beat."
  fill_in(tab, [(limit, "8")])
  expect tab.texts(role(:alert)) == []
  for typed in ["7", "6"] {
    tab.type(limit, typed)
    expect tab.texts(role(:alert)) == [warning]
  }

  tab.click("Save")
  expect (shown(tab), balance(tab)) == ([give_up_at_6], "1067869")
}

test "the form goes if another tab saves that machine's orders" {
  (tab, other) = (open_game(mint_under(Orders {})), open_tab("/"))
  fill_in(tab, [("Absorbers", "1")])
  fill_in(other, [(limit, "6")])
  other.click("Save")
  wait(100ms)
  expect (tab.count(css("dialog")), shown(tab)) == (0, [give_up_at_6])
}

test "a limit isn't saved over a balance that the form hadn't warned of" {
  tab = open_game(mint_under(Orders {}))
  fill_in(tab, [(limit, "6")])
  store_game(tab, Works.of(mint_under(Orders {}, balance: "1067869")), is_heard: false)
  tab.click("Save")
  expect shown(tab) == [] and tab.count(css(".toast"), showing: "nothing was done") == 1
}

fn count(start: Str, count_to: Str) -> List<(Str, Str)> {
  [("Start from", start), ("Count up to", count_to)]
}

fn save(tab: BrowserTab, entries: [(Str, Str)]) {
  fill_in(tab, entries)
  tab.click("Save")
}

fn counts(start: Str, count_to: Str, next: Str) -> List<Text> {
  [
    "Count later runs up from {start} to {count_to}, passing over palindromes, and then go round again.",
    "The next run starts from {next}.",
  ]
}

// Melts with nothing typed, and expects the number that the question showed.
fn melt(tab: BrowserTab) -> Text {
  tab.click("Melt down")
  offered = tab.attribute("Start the next run from", "placeholder")
  tab.click("Melt it")
  expect offered == "{balance(tab)}, as ordered"
  balance(tab)
}

fn melts(tab: BrowserTab, times: Int) -> List<Text> { List.filled_by(times, _ => melt(tab)) }

fn open_engraver(level: Int) -> BrowserTab {
  open_game(mint_under(Orders {}, levels: [(:engraver, level)]))
}

test "a count starts each run from the number that it shows, and goes round" {
  tab = open_engraver(1)
  save(tab, count("89", "92"))
  expect (run(tab), balance(tab)) == ("Run 1", "196")
  for i, next in ["89", "90", "91", "92", "89"] {
    expect shown(tab) == counts("89", "92", next)
    expect melt(tab) == next and run(tab) == "Run {i + 2}"
  }

  expect (gems(tab), shown(tab)) == ("0 gems", counts("89", "92", "90"))
}

test "a count never shows a palindrome as its next number" {
  tab = open_engraver(1)
  save(tab, count("98", "102"))
  for next in ["98", "100", "102", "98"] {
    expect shown(tab) == counts("98", "102", next) and melt(tab) == next
  }

  expect gems(tab) == "0 gems"
}

test "a count keeps its place through a typed number and a reload, and tabs share it" {
  tab = open_engraver(1)
  save(tab, count("89", "92"))
  expect (melt(tab), run(tab)) == ("89", "Run 2")
  tab.click("Melt down")
  tab.type("Start the next run from", "879")
  tab.click("Melt it")
  expect (balance(tab), run(tab)) == ("879", "Run 3")
  tab.reload()
  expect (melt(tab), run(tab)) == ("90", "Run 4")
  other = open_tab("/")
  expect (melt(other), run(other)) == ("91", "Run 5")
  wait(100ms)
  for page in [tab, other] { expect shown(page) == counts("89", "92", "92") }
}

test "a melt is refused if the count has begun again since its number was shown" {
  var mint = mint_under(counting("89", "92"))
  mint.melt(0, none)
  tab = open_game(mint)
  tab.click("Melt down")

  // Another tab changes the orders and changes them back, so only the count's place differs.
  for last in ["93", "92"] { mint.set_orders(0, counting("89", last)) }
  store_game(tab, Works.of(mint), is_heard: false)
  tab.click("Melt it")
  expect run(tab) == "Run 2" and tab.count(css(".toast"), showing: "nothing was done") == 1
}

test "saving begins the count again only if one of its numbers has changed" {
  tab = open_engraver(1)
  save(tab, count("89", "92"))
  expect melts(tab, 2) == ["89", "90"] and run(tab) == "Run 3"
  save(tab, [(limit, "12")])
  expect (melt(tab), run(tab)) == ("91", "Run 4")
  save(tab, [("Count up to", "93")])
  expect balance(tab) == "91" and melts(tab, 2) == ["89", "90"]
  save(tab, [("Count up to", "")])
  expect shown(tab)[1..] == ["Start every later run from 89."] and melts(tab, 2) == ["89", "89"]
}

test "a bad count is refused with its reason, and the old one keeps its place" {
  tab = open_engraver(3)
  save(tab, count("89", "92"))
  _ = melt(tab)
  before = tab.stored(:local, "mint")
  not_larger = "The number to count up to has to be larger than the one to start from."
  for (start, count_to, give_up, reason) in [
    ("", "92", "", "A count needs a number to start from."),
    ("92", "89", "", not_larger),
    ("89", "89", "", not_larger),
    ("89", "9x", "", "Use only the digits 0 to 9."),
    ("89", "99", "", "That's a palindrome already. A run has to earn one."),
    ("89", "1234567890", "", "Your engraver can cut 9 digits at most."),
    ("150296", "1502960", "7", "The starting number has to be shorter than the limit of 7 digits."),
  ] {
    save(tab, count(start, count_to) + [(limit, give_up)])
    expect tab.texts(role(:alert)) == [reason]
    expect tab.is_focused("Count up to") and tab.attribute("Count up to", "aria-invalid") == "true"
    tab.click("Cancel")
    expect shown(tab) == counts("89", "92", "90") and tab.stored(:local, "mint") == before
  }

  expect melt(tab) == "90"
}

test "each machine has its own count, which is set in its own form" {
  tab = open_game(mint_under(Orders {}, levels: [(:engraver, 1)], others: ["196"]))
  tab.press("n")
  save(tab, count("192", "198"))
  expect shown(tab) == counts("192", "198", "192")
  tab.press("n")
  expect shown(tab) == []
  tab.click("Edit orders")
  expect (tab.value("Start from"), tab.value("Count up to")) == ("", "")
  tab.click("Cancel")
  save(tab, count("89", "92"))
  for (machine, start) in [(2, "192"), (1, "89"), (2, "193"), (1, "90")] {
    tab.click(css("[role=tab] .name", text: "Machine {machine}"))
    expect melt(tab) == start
  }
}

test "a count can be ordered by keyboard" {
  tab = open_engraver(1)
  tab.press_in("Edit orders", "enter")
  tab.type("Start from", "89")
  tab.press("tab")
  expect tab.is_focused("Count up to")
  for key in ["9", "2", "enter"] { tab.press(key) }
  expect shown(tab) == counts("89", "92", "89") and tab.is_focused("Edit orders")
}

test "a count of 19 digits is exact, and a phone shows every digit" {
  (first, middle, last) = ("9876543210123456799", "9876543210123456800", "9876543210123456801")
  tab = open_game(mint_under(Orders {}, levels: [(:engraver, 5)]), has_touch_screen: true)
  tab.resize(390, 800)
  fill_in(tab, count(first, last))
  for part in ["dialog", "#order-start", "#order-count_to"] {
    expect not tab.overflows_horizontally(css(part))
  }

  tab.tap("Save")
  for next in [first, middle, last, first] {
    expect shown(tab) == counts(first, last, next)
    for part in ["html", ".orders"] { expect not tab.overflows_horizontally(css(part)) }
    expect melt(tab) == next
  }
}
