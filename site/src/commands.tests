import test_tabs { css, wait }
import ./helpers { balance, gems, mint_at, open_game }

with test_tabs

test "the keys press, absorb and hold" {
  tab = open_game(mint_at("887", absorbers: 2))
  tab.press("a")
  expect (balance(tab), tab.count(css(".toast"))) == ("887", 0)
  tab.press("p")
  tab.press("a")
  tab.press("h")
  wait(1m)
  expect (balance(tab), gems(tab)) == ("59", "8 gems")
}

test "N goes round the machines" {
  tab = open_game(mint_at("23455628"))
  tab.click(css("[data-ware=machine] .price"))
  tab.press("n")
  expect balance(tab) == "1997"
  tab.press("n")
  expect balance(tab) == "196"
}

test "the keys do nothing behind a dialog" {
  tab = open_game(mint_at("887"))
  tab.press("?")
  tab.press("p")
  tab.click("Back to the mint")
  expect balance(tab) == "887"
}

test "the game is only erased after a yes, even from the second machine" {
  tab = open_game(mint_at("23455628", gems: 70))
  tab.click(css("[data-ware=machine] .price"))
  tab.press("n")
  tab.click("How to play")
  tab.click("Erase the game")
  tab.click("Cancel")
  expect gems(tab) == "70 gems"
  tab.click("Erase the game")
  tab.click("Erase")
  expect (balance(tab), gems(tab), tab.count(css("dialog"))) == ("19", "0 gems", 0)
}
