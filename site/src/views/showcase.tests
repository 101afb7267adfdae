import test_tabs { css, open_tab }
import ../helpers { mint_at, open_game, press }

with test_tabs

test "the palindrome is on show in gold until the next run takes a step" {
  tab = open_tab("/")
  expect tab.texts(css(".showcase figcaption > *")) == ["19", "coins"]
  press(tab, 2)
  expect tab.texts(css(".showcase figcaption > *")) == ["121", "3 digits × 2 steps = 6 gems"]
  expect tab.count(css(".showcase .gold")) == 1
  expect tab.texts(css(".machine [role=status]")) == ["Run 1 paid 6 gems for 121."]
  press(tab, 1)
  expect tab.texts(css(".showcase figcaption > *")) == ["154", "coins"]
  expect tab.count(css(".showcase .gold")) == 0
}

test "the coin has its leading digits on the left, and a copper petal for each carry" {
  tab = open_game(mint_at("13783"))
  expect tab.texts(css(".showcase text[x^='-']")).sorted() == ["1", "3"]
  copper = tab.attribute(css(".showcase .carrying"), "d") else ""
  silver = tab.attribute(css(".showcase .petals:not(.carrying)"), "d") else ""
  expect (copper.bytes.count(c => c == 'M'), silver.bytes.count(c => c == 'M')) == (3, 2)
}
