import json
import test_tabs { BrowserTab, css, open_blank_tab }
import ./mint { Mint, Refused }
import ./number { Number }
import ./orders { Limit, Orders }
import ./sum { add_reversal }
import ./works { Works }
import ./workshop { Upgrade, Workshop }

pub fn coins(text: Str) -> Number { Number.parse(text) else panic("{text} isn't a number") }

// What 196 becomes after this many presses.
pub fn swollen(presses: Int) -> Text {
  var balance = coins("196")
  for _ in 0..presses { balance = add_reversal(balance).total }
  balance.text()
}

// A balance of 6,000 digits, which doesn't pay in any test. A press of it costs a little over 6,100
// of a first slice's effort of 300,000, so that slice makes 50 presses, and a test can then step in
// halfway through a catch-up.
pub const fifty_a_slice = "879".repeat(2000)

// A balance that has this much left once it has bought the second machine, which starts from 1997.
pub fn price_of_a_machine_plus(left: Int) -> Text { "{23_455_432 + left}" }

// A game part of the way through, with each machine on its first run. `balance`, `gems` and `steps`
// are the first machine's, and `others` has the balances of any more. Each run started from `seed`,
// or else from its balance. It's read as a save would be, so it has to keep every rule of a Mint.
pub fn mint_at(
  balance: Str,
  absorbers: Int = 0,
  swappers: Int = 0,
  gems: Int = 0,
  steps: Int = 0,
  levels: List<(Upgrade, Int)> = [],
  others: List<Text> = [],
  seed: Text? = none,
) -> Mint {
  var machines = List<Text>()
  for id, own in ["{balance}"] + others {
    machines.push(
      json.fill(
        `{"id": ?, "run": 1, "seed": ?, "balance": ?, "steps": ?, "gems_earned": ?}`,
        id,
        seed else own,
        own,
        if id == 0 { steps } else { 0 },
        if id == 0 { gems } else { 0 },
      )
    )
  }

  workshop = Workshop { levels: Map.of(levels, ((upgrade, level)) => (upgrade, level)) }
  rest = json.fill(`{"absorbers": ?, "swappers": ?, "workshop": ?}`, absorbers, swappers, workshop)
  text = `{"machines": [` + machines.join(",") + "], " + rest[1..]
  json.try_decode<Mint>(text) else panic("that isn't a possible game")
}

// The same, once the Clerk has been hired and has taken the first machine's orders.
pub fn mint_under(
  orders: Orders,
  balance: Str = "196",
  absorbers: Int = 0,
  levels: List<(Upgrade, Int)> = [],
  others: List<Text> = [],
) -> Mint {
  var needed: List<(Upgrade, Int)> = [(:clerk, 1), (:engraver, Int(orders.start is not none))]
  var mint = mint_at(balance, absorbers: absorbers, levels: needed + levels, others: others)
  mint.set_orders(0, orders) catch _ { panic("those orders were refused") }
  mint
}

// Orders to count up through these numbers.
pub fn counting(start: Str, count_to: Str, limit: Limit? = none) -> Orders {
  Orders { start: coins(start), count_to: coins(count_to), limit }
}

// Several machines that all have this balance, and the fastest flywheel.
pub fn fast_machines(count: Int, balance: Text, levels: List<(Upgrade, Int)> = []) -> Mint {
  needed: List<(Upgrade, Int)> = [(:flywheel, 6)]
  mint_at(balance, levels: needed + levels, others: List.filled(count - 1, balance), seed: "196")
}

// A game whose machines were all told to run at this time.
pub fn running(mint: Mint, since: Moment) -> Works {
  var works = Works.of(mint)
  for id in 0..mint.machines.size { works.start(id, since) }
  works
}

// Saves a game as another tab would.
pub fn store_game(tab: BrowserTab, works: Works, is_heard: Bool = true) {
  tab.store(:local, "mint", json.encode(works), is_heard: is_heard)
}

pub fn saved(tab: BrowserTab) -> Works {
  json.try_decode<Works>(tab.stored(:local, "mint") else "") else panic("nothing is saved")
}

// Another tab changes the saved game, and this one isn't told.
pub fn change_elsewhere(tab: BrowserTab, make_change: fn(edit Works) fails Refused) {
  var works = saved(tab)
  make_change(edit works)
  store_game(tab, works, is_heard: false)
}

// Opens the page on a saved game.
pub fn open_saved(works: Works, has_touch_screen: Bool = false) -> BrowserTab {
  tab = open_blank_tab()
  if has_touch_screen { tab.add_touch_screen() }
  store_game(tab, works)
  tab.visit("/")
  tab
}

// The same for a mint whose machines are held until their runs end.
pub fn open_game(mint: Mint, has_touch_screen: Bool = false) -> BrowserTab {
  open_saved(Works.of(mint), has_touch_screen: has_touch_screen)
}

// The same, and then its player runs every machine.
pub fn open_running(mint: Mint, has_touch_screen: Bool = false) -> BrowserTab {
  tab = open_game(mint, has_touch_screen: has_touch_screen)
  for _ in mint.machines {
    tab.press("h")
    tab.press("n")
  }

  tab
}

// The same, but they were all left running this long ago.
pub fn open_after(away: Duration, mint: Mint) -> BrowserTab {
  open_saved(running(mint, Clock.now() - away))
}

// The digits of one row of the sum on the page, joined up.
pub fn row(tab: BrowserTab, selector: Str) -> Text { tab.texts(css(".board {selector}")).join("") }

pub fn balance(tab: BrowserTab) -> Text { row(tab, ".tile") }
pub fn gems(tab: BrowserTab) -> Text { tab.texts(css(".gems")).join("") }
pub fn struck(tab: BrowserTab) -> List<Text> { tab.texts(css(".ledger tbody button")) }

// The steps of the run on show, from a line such as "From 59 · 1 step · 3 digits".
pub fn steps(tab: BrowserTab) -> Int {
  facts = tab.texts(css(".facts")).join("").replace(",", "")
  facts.words().list()[3].to_int() else panic("no steps are shown")
}

pub fn run(tab: BrowserTab) -> Text { tab.texts(css(".machine h2")).join("") }

pub fn is_running(tab: BrowserTab) -> Bool { tab.texts(css(".motor")) == ["Hold"] }
pub fn welcomes(tab: BrowserTab) -> Int { tab.count(css(".toast"), showing: "While you were away") }

pub fn press(tab: BrowserTab, times: Int) {
  for _ in 0..times { tab.click("Press") }
}
