import json
import test_tabs { BrowserTab, css, open_blank_tab }
import ./mint { Mint }
import ./number { Number }
import ./orders { Limit, Orders }
import ./sum { add_reversal }
import ./works { Works }
import ./workshop { Upgrade, Workshop }

pub fn coins(text: Str) -> Number { Number.parse(text) else panic("{text} isn't a number") }

// What 196 becomes after this many presses.
pub fn swollen(presses: Int) -> Text {
  var balance = coins("196")
  for _ in 0..presses { balance = add_reversal(balance).total }
  balance.text()
}

// A game part of the way through, with one machine on its first run. It's read as a save would be,
// so it has to keep every rule of a Mint.
pub fn mint_at(
  balance: Str,
  absorbers: Int = 0,
  swappers: Int = 0,
  gems: Int = 0,
  steps: Int = 0,
  levels: List<(Upgrade, Int)> = [],
) -> Mint {
  workshop = Workshop { levels: Map.of(levels, ((upgrade, level)) => (upgrade, level)) }
  saved = json.fill(
    `{"machines": [{"id": 0, "run": 1, "seed": ?, "balance": ?, "steps": ?, "gems_earned": ?}], "absorbers": ?, "swappers": ?, "workshop": ?}`,
    balance,
    balance,
    steps,
    gems,
    absorbers,
    swappers,
    workshop,
  )
  json.try_decode<Mint>(saved) else panic("that isn't a possible game")
}

// The same, once the Clerk has been hired and has taken the first machine's orders.
pub fn mint_under(
  orders: Orders,
  balance: Str = "196",
  absorbers: Int = 0,
  levels: List<(Upgrade, Int)> = [],
) -> Mint {
  var needed: List<(Upgrade, Int)> = [(:clerk, 1), (:engraver, Int(orders.start is not none))]
  var mint = mint_at(balance, absorbers: absorbers, levels: needed + levels)
  mint.set_orders(0, orders) catch _ { panic("those orders were refused") }
  mint
}

// Orders to count up through these numbers.
pub fn counting(start: Str, count_to: Str, limit: Limit? = none) -> Orders {
  Orders { start: coins(start), count_to: coins(count_to), limit }
}

// Several machines that all have this balance, and by default just the fastest flywheel.
pub fn fast_machines(count: Int, balance: Str, levels: Str = `["flywheel", 6]`) -> Mint {
  machines = List.filled_by(
    count,
    id => json.fill(`{"id": ?, "run": 1, "seed": "196", "balance": ?}`, id, balance),
  )
  saved = `{"workshop": {"levels": [` + levels + `]}, "machines": [` + machines.join(",") + "]}"
  json.try_decode<Mint>(saved) else panic("that isn't a possible game")
}

// Opens the page on a saved game, whose machines are held until their runs end.
pub fn open_game(mint: Mint, has_touch_screen: Bool = false) -> BrowserTab {
  tab = open_blank_tab()
  if has_touch_screen { tab.add_touch_screen() }
  tab.store(:local, "mint", json.encode(Works.of(mint)))
  tab.visit("/")
  tab
}

// The same, with every machine running.
pub fn open_running(mint: Mint, has_touch_screen: Bool = false) -> BrowserTab {
  tab = open_game(mint, has_touch_screen: has_touch_screen)
  for _ in mint.machines {
    tab.press("h")
    tab.press("n")
  }

  tab
}

// The digits of one row of the sum on the page, joined up.
pub fn row(tab: BrowserTab, selector: Str) -> Text { tab.texts(css(".board {selector}")).join("") }

pub fn balance(tab: BrowserTab) -> Text { row(tab, ".tile") }
pub fn gems(tab: BrowserTab) -> Text { tab.texts(css(".gems")).join("") }
pub fn struck(tab: BrowserTab) -> List<Text> { tab.texts(css(".ledger tbody button")) }

// The steps of the run on show, from a line such as "From 59 · 1 step · 3 digits".
pub fn steps(tab: BrowserTab) -> Int {
  facts = tab.texts(css(".facts")).join("").replace(",", "")
  facts.words().list()[3].to_int() else panic("no steps are shown")
}

pub fn run(tab: BrowserTab) -> Text { tab.texts(css(".machine h2")).join("") }

pub fn press(tab: BrowserTab, times: Int) {
  for _ in 0..times { tab.click("Press") }
}
