// A game as the page saves it. Players have these in their browsers, so it has to go on reading.
import json
import ./helpers { coins }
import ./mint { ledger_size }
import ./works { Works }

// The first machine has bought a second with a tip, and that one has made a swap and been held.
const saved = """
  \{"mint":\{"machines":[
  \{"id":0,"run":2,"seed":"59","balance":"59","steps":0,"swaps_used":0,"gems_earned":52,"last_bonus":
  \{"machine":0,"run":1,"seed":"23456789","palindrome":"1331","steps":3,"cause":"purchase"},
  "orders":\{"absorbers":2,"swappers":1,"machines":6,"limit":8,"start":"89"}},
  \{"id":1,"run":1,"seed":"1997","balance":"1979","steps":1,"swaps_used":1,"gems_earned":0,"orders":\{}}],
  "absorbers":2,"swappers":1,"workshop":\{"levels":[["flywheel",1],["engraver",1],["clerk",1]]},"gems_spent":15,"ledger":[
  \{"machine":0,"run":1,"seed":"23456789","palindrome":"1331","steps":3,"cause":"purchase"}]},
  "drives":[\{"motor":\{"running":"2027-03-01T09:00:03.900252Z"},"uses_foreman":true,"stored":0},
  \{"motor":"held","uses_foreman":false,"stored":7},
  \{"motor":"held_for_run","uses_foreman":true,"stored":0},
  \{"motor":"held_for_run","uses_foreman":true,"stored":0},
  \{"motor":"held_for_run","uses_foreman":true,"stored":0},
  \{"motor":"held_for_run","uses_foreman":true,"stored":0}],
  "records":\{"bonuses":1,"longest_palindrome":4,"longest_balance":4,"causes":["purchase"]}}
  """

fn reads(text: Str) -> Bool { json.try_decode<Works>(text) is not none }

// A bonus of the first machine's, and a comma.
fn entry(run: Int) -> Text {
  `{"machine":0,"run":` + "{run}" + `,"seed":"12","palindrome":"33","steps":1,"cause":"press"},`
}

test "a saved game reads back, and is saved again just as it was" {
  works = json.try_decode<Works>(saved) else panic("the save is unreadable")
  expect works.mint.machines.map(machine => machine.balance) == [coins("59"), coins("1979")]
  expect (works.mint.gems(), works.mint.swaps_left(0), works.mint.swaps_left(1)) == (37, 1, 0)
  expect json.encode(works) == saved.replace("\n", "")
}

test "a save from before drives stored presses still reads" {
  older = saved.replace(`,"stored":0`, "").replace(`,"stored":7`, "")
  works = json.try_decode<Works>(older) else panic("the save is unreadable")
  expect json.encode(works) == saved.replace("\n", "").replace(`"stored":7`, `"stored":0`)
}

test "a save from before the Clerk still reads, and has no orders" {
  orders = `{"absorbers":2,"swappers":1,"machines":6,"limit":8,"start":"89"}`
  blank = saved.replace("\n", "").replace(orders, "\{}").replace(`,["engraver",1],["clerk",1]`, "")
  older = blank.replace(`,"orders":{}`, "")
  expect not older.contains("orders") and not older.contains("clerk")
  works = json.try_decode<Works>(older) else panic("the save is unreadable")
  expect works.mint.machines.all(machine => machine.orders.is_blank())
  expect json.encode(works) == blank
}

// The first machine is counting from 89 to 92, and its next run starts from 91.
fn counting_save() -> Text {
  saved.replace("\n", "").replace(`"start":"89"}`, `"start":"89","count_to":"92"},"place":"91"`)
}

test "a count is saved with its place, and a save from before counts has none" {
  works = json.try_decode<Works>(counting_save()) else panic("the save is unreadable")
  expect works.mint.machines[0].next_start() == coins("91")
  expect json.encode(works) == counting_save()

  older = json.try_decode<Works>(saved) else panic("the save is unreadable")
  expect older.mint.machines[0].orders.count_to is none
  expect older.mint.machines[0].next_start() == coins("89")
}

test "a game is saved with the trail of its player's changes" {
  trail = `"trail":{"count":7,"latest":[{"number":6,"made_at":"2027-03-01T09:00:01.500Z"}]}`
  text = saved.replace("\n", "").replace(`["purchase"]}}`, `["purchase"]},` + trail + "}")
  works = json.try_decode<Works>(text) else panic("the save is unreadable")
  expect works.trail?.count == 7 and json.encode(works) == text
}

test "a save with an impossible count is refused" {
  (good, bad) = each(
    (`"place":"91"`, `"place":"87"`),
    (`"place":"91"`, `"place":"93"`),
    (`"92"},"place":"91"`, `"102"},"place":"99"`),
    (`"92"},"place":"91"`, `"89"},"place":"89"`),
    (`"count_to":"92"`, `"count_to":"99"`),
    (`"count_to":"92"`, `"count_to":"12345678"`),
    (`,"place":"91"`, ""),
    (`,"count_to":"92"`, ""),
    (`"start":"89",`, ""),
  )
  expect not reads(counting_save().replace(good, bad))
}

test "a save that breaks a rule is refused" {
  (good, bad) = each(
    (`"balance":"1979"`, `"balance":"1991"`),
    (`"balance":"1979"`, `"balance":"1e3"`),
    (`"palindrome":"1331"`, `"palindrome":"1332"`),
    (`"steps":3`, `"steps":0`),
    (`"id":1`, `"id":0`),
    (`"run":2`, `"run":1`),
    (`"swaps_used":1`, `"swaps_used":2`),
    (`"gems_spent":15`, `"gems_spent":53`),
    (`"stored":7`, `"stored":-1`),
    (`"machines":6`, `"machines":7`),
    (`"limit":8`, `"limit":5`),
    (`"start":"89"`, `"start":"88"`),
    (`"start":"89"`, `"start":"12345678"`),
    (`{"motor":"held","uses_foreman":false,"stored":7},`, ""),
  )
  expect not reads(saved.replace(good, bad))
}

test "a saved ledger may be full, but not too long, and has no run twice" {
  later =
    saved.replace(`"run":2`, `"run":99`).replace(`"machine":0,"run":1`, `"machine":0,"run":98`)
  full = later.replace(
    `"ledger":[`,
    `"ledger":[` + List.filled_by(ledger_size - 1, i => entry(i + 2)).join(""),
  )
  expect reads(full)
  expect not reads(full.replace(`"ledger":[`, `"ledger":[` + entry(1)))
  expect not reads(later.replace(`"ledger":[`, `"ledger":[` + entry(98)))
}
