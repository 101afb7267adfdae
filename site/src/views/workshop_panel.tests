import test_tabs { css, wait }
import ../helpers { balance, gems, mint_at, open_game }

with test_tabs

test "each upgrade shows what it changes, and needs its gems" {
  tab = open_game(mint_at("196", gems: 24))
  expect tab.texts(css(".effect")) == [
    "2.4 s → 1.8 s",
    "4 presses → 6 presses",
    "None → 3 digits",
    "300 presses → 1,000 presses",
    "None → Hired",
    "None → Hired",
  ]
  expect tab.is_disabled("Spyglass for 25 gems")
  tab.click("Flywheel for 15 gems")
  expect (gems(tab), balance(tab)) == ("9 gems", "196")
  tab.click("Run")
  wait(3700ms)
  expect balance(tab) == "1675"
}

test "the spyglass finds a palindrome that was out of range" {
  tab = open_game(mint_at("79", gems: 500))
  expect tab.texts(css(".verdict")) == ["No palindrome in the next 4 presses."]
  tab.double_click("Spyglass for 25 gems")
  expect tab.texts(css(".verdict")) == ["A palindrome in 6 presses."]
  expect gems(tab) == "475 gems"
}

test "the foreman absorbs on a machine, unless he's switched off there" {
  is_on = each(true, false)
  tab = open_game(mint_at("196", absorbers: 1, gems: 400))
  tab.click("Foreman for 400 gems")
  expect tab.texts(css("[data-upgrade=foreman] .done")) == ["Complete"]
  if not is_on { tab.click("Foreman") }
  tab.click("Run")
  wait(2500ms)
  expect (gems(tab), balance(tab)) == (if is_on { ("3 gems", "59") } else { ("0 gems", "887") })
}
