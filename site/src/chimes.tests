import test_tabs { open_tab }
import ./helpers { coins, gems, press }

expect tune(coins("505")) == [784.0, 392.0, 784.0]

test "a long palindrome's tune is short, and still the same backward" {
  notes = tune(coins("123456789012343210987654321"))
  expect notes.size == most_notes and notes == notes.reversed()
}

test "the chimes start off, and the game plays on with them on" with test_tabs {
  tab = open_tab("/")
  expect tab.attribute("Chimes", "aria-pressed") == "false"
  tab.click("Chimes")
  press(tab, 2)
  expect tab.attribute("Chimes", "aria-pressed") == "true" and gems(tab) == "6 gems"
}
