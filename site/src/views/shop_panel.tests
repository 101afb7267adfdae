import test_tabs { BrowserTab, css }
import ../helpers { balance, fast_machines, gems, mint_at, open_game, press }

with test_tabs

fn shelf(tab: BrowserTab, ware: Str, selector: Str) -> List<Text> {
  tab.texts(css("[data-ware={ware}] {selector}"))
}

test "an offer says what it leaves and where that leads, and it's right" {
  tab = open_game(mint_at("196"))
  expect shelf(tab, "absorber", ".price > *")
    == ["Carry absorber:", "Pay 121", "Leaves 75", "A palindrome in 2 presses"]
  tab.click(css("[data-ware=absorber] .price"))
  expect (balance(tab), gems(tab)) == ("75", "0 gems")
  expect tab.is_focused(css("[data-ware=absorber] .offers"))
  expect tab.texts(css(".owned")) == ["1 owned", "0 owned", "1 owned"]
  press(tab, 2)
  expect gems(tab) == "9 gems"
}

test "a purchase that leaves a palindrome pays, and needs no tip" {
  tab = open_game(mint_at("110", steps: 1))
  expect shelf(tab, "swapper", ".leads") == ["A palindrome: 4 gems"]
  tab.click(css("[data-ware=swapper] .price"))
  expect (balance(tab), gems(tab)) == ("59", "4 gems")
}

test "a tip is paid on top of the price, and cashes in a stubborn number" {
  tab = open_game(mint_at("887", steps: 1))
  expect shelf(tab, "swapper", ".price_and_tip > *")
    == ["Digit swapper:", "Pay and tip 6", "Leaves 848", "A palindrome: 6 gems"]
  tab.click(css("[data-ware=swapper] .price_and_tip"))
  expect gems(tab) == "6 gems"
  expect tab.texts(css(".owned")) == ["0 owned", "1 owned", "1 owned"]
}

test "a double click buys only once" {
  tab = open_game(mint_at("110"))
  tab.double_click(css("[data-ware=swapper] .price"))
  expect (balance(tab), gems(tab)) == ("59", "2 gems")

  long = open_game(mint_at("98765430"))
  long.double_click(css("[data-ware=absorber] .price"))
  expect balance(long) == "98765309"
}

test "what can't be afforded has no button, and shows its price" {
  tab = open_game(mint_at("120"))
  expect tab.count(css("[data-ware=absorber] button")) == 0
  expect shelf(tab, "absorber", ".note") == ["Costs 121 (3 digits)"]
  expect tab.attribute(css("[data-ware=absorber] progress"), "value") == "2"
  expect shelf(tab, "machine", ".note") == ["Costs 23455432 (8 digits)"]
}

test "the machines' shelf is sold out at six" {
  tab = open_game(fast_machines(6, "196"))
  expect shelf(tab, "machine", ":is(.owned, .note)")
    == ["6 owned", "Sold out. There's no room for another."]
  expect shelf(tab, "machine", "button") == []
}

test "a tip that would be too long isn't offered" {
  tab = open_game(mint_at("7436"))
  expect shelf(tab, "swapper", ".note") == ["No tip of up to 1 digit would leave a palindrome."]
  expect tab.count(css("[data-ware=swapper] button")) == 1
}

test "an offer looks as far ahead as the forecast does" {
  // Paying 33 leaves 79, which takes six presses.
  expect shelf(open_game(mint_at("112")), "swapper", ".price .leads")
    == ["No palindrome in the next 4 presses"]
  expect shelf(open_game(mint_at("112", levels: [(:spyglass, 1)])), "swapper", ".price .leads")
    == ["A palindrome in 6 presses"]
}
