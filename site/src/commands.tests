import test_tabs { BrowserTab, css, open_tab, wait }
import ./helpers {
  balance, gems, is_running, mint_at, open_game, price_of_a_machine_plus, store_game,
}
import ./mint { Mint }
import ./works { Works }

with test_tabs

test "the keys press, absorb and hold" {
  tab = open_game(mint_at("887", absorbers: 2))
  tab.press("a")
  expect (balance(tab), tab.count(css(".toast"))) == ("887", 0)
  tab.press("p")
  tab.press("a")
  tab.press("h")
  wait(1m)
  expect (balance(tab), gems(tab)) == ("59", "8 gems")
}

test "P repeats while it's held down, and H doesn't" {
  tab = open_game(mint_at("196"))
  for key in ["p", "h"] {
    tab.key_down(key)
    for _ in 0..3 { tab.key_repeat(key) }
    tab.key_up(key)
    expect balance(tab) == "13783"
  }

  expect is_running(tab)
}

test "N goes round the machines" {
  tab = open_game(mint_at("196", others: ["1997"]))
  tab.press("n")
  expect balance(tab) == "1997"
  tab.press("n")
  expect balance(tab) == "196"
}

test "the keys do nothing behind a dialog" {
  tab = open_game(mint_at("887"))
  tab.press("?")
  tab.press("p")
  tab.click("Back to the mint")
  expect balance(tab) == "887"
}

test "the game is only erased after a yes, even from the second machine" {
  tab = open_game(mint_at("196", gems: 70, others: ["1997"]))
  tab.press("n")
  tab.click("How to play")
  tab.click("Erase the game")
  tab.click("Cancel")
  expect gems(tab) == "70 gems"
  tab.click("Erase the game")
  tab.click("Erase")
  expect (balance(tab), gems(tab), tab.count(css("dialog"))) == ("19", "0 gems", 0)
}

// Replaces the saved game, as if it had been erased in another tab and played back to this point.
fn erase_and_replay(tab: BrowserTab, to: Mint) {
  for works in [Works(), Works.of(to)] {
    store_game(tab, works)
    wait(100ms)
  }
}

test "a digit picked before the game was erased isn't picked again in the new one" {
  tab = open_game(mint_at("1675", swappers: 1, steps: 3))
  tab.click("Digit 1: 1")
  erase_and_replay(tab, mint_at("1675", swappers: 1, steps: 3))
  tab.click("Digit 2: 6")
  expect balance(tab) == "1675"
}

test "buying a machine doesn't jump to it because it was on show in an erased game" {
  tab = open_game(mint_at(price_of_a_machine_plus(196)))
  tab.click(css("[data-ware=machine] .price"))
  tab.press("n")
  erase_and_replay(tab, mint_at(price_of_a_machine_plus(196)))
  tab.click(css("[data-ware=machine] .price"))
  expect balance(tab) == "196"
}

test "whatever was chosen before an erase, the next game looks as it does on a fresh page" {
  // Nobody owns a swapper before the first machine's first step.
  twins = mint_at("196", swappers: 1, steps: 1, others: ["1997"])
  tab = open_game(twins)
  if each(false, true) { tab.press("n") }
  if each(false, true) { tab.click("Digit 1: 1") }
  eraser = if each(false, true) { open_tab("/") } else { tab }
  for button in ["How to play", "Erase the game", "Erase"] { eraser.click(button) }
  wait(100ms)
  store_game(tab, Works.of(twins))
  wait(100ms)
  expect tab.texts(css("main")) == open_tab("/").texts(css("main"))
}
