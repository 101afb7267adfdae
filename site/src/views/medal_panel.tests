import test_tabs { css, open_tab }
import ../helpers { mint_at, open_game, press }

with test_tabs

test "the goal moves on as medals are won, and each is announced once" {
  tab = open_tab("/")
  expect tab.texts(css(".goal strong")) == ["First reflection."]
  press(tab, 5)
  expect tab.count(css(".toast"), showing: "Medal won: First reflection") == 1
  expect tab.texts(css(".goal strong")) == ["Small change."]
  tab.click(css("[data-ware=swapper] .price_and_tip"))
  expect tab.is_visible("Medals won: Small change, Exact change")
  press(tab, 5)
  tab.reload()
  expect tab.count(css(".toast")) == 0
  expect tab.texts(css(".won strong")) == ["First reflection", "Small change", "Exact change"]

  // The third run was cut short at 33, and the fourth has got from 79 to 14003.
  expect tab.texts(css(".records dd")) == ["3", "4 digits", "5 digits"]
}

test "an engraved number counts toward the longest balance" {
  tab = open_game(mint_at("19", levels: [(:engraver, 2)]))
  tab.click("Melt down")
  tab.click(css(".famous strong", text: "10911"))
  tab.click("Melt it")
  expect tab.texts(css(".records dd")) == ["0", "0 digits", "5 digits"]
}
