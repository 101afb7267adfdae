import test_tabs { BrowserTab, css }
import ../helpers { balance, gems, mint_at, open_game, press, steps, struck }

with test_tabs

fn note(tab: BrowserTab, tool: Str) -> Text { tab.texts(css(".{tool}-note")).join("") }

test "absorbing is offered when there's an absorber for every carry, and pays what it said" {
  tab = open_game(mint_at("887", absorbers: 2))
  expect note(tab, "absorb") == "3 carries to absorb, and you have 2 absorbers."
  expect tab.is_disabled("Absorb")
  press(tab, 1)
  expect note(tab, "absorb") == "Absorbing makes 6336, for 8 gems."
  tab.click("Absorb")
  expect (balance(tab), gems(tab)) == ("59", "8 gems")
}

test "a double click absorbs only once" {
  // Two absorbers could finish 59 too, so a second click would end the next run.
  tab = open_game(mint_at("196", absorbers: 2))
  tab.double_click("Absorb")
  expect (struck(tab), gems(tab)) == (["787"], "3 gems")
  expect (tab.texts(css(".machine h2")), balance(tab), steps(tab)) == (["Run 2"], "59", 0)
}

test "the absorbers say why they're no use" {
  tab = open_game(mint_at("19", absorbers: 2))
  expect note(tab, "absorb") == "The ends add up to 10, so absorbing would leave a zero in front."
  press(tab, 1)
  expect note(tab, "absorb") == "Nothing carries, so the next press makes a palindrome."
  expect tab.is_disabled("Absorb")
}

test "a swap shows how the carries would change, and is used up" {
  // 1872 has two carries. Moving its 8 gives 8172 with two, 1782 with two, or 1278 with none.
  tab = open_game(mint_at("1872", swappers: 1))
  expect note(tab, "swap") == "1 swap left. Pick a digit to move."
  tab.click("Digit 2: 8")
  expect tab.texts(css(".hint")) == ["0", "", "0", "−2"]
  tab.click("Digit 4: 2")
  expect balance(tab) == "1278"
  expect note(tab, "swap") == "No swaps left until the next run."
  expect tab.is_disabled("Digit 1: 1")
}

test "a swap can make a palindrome, but can't put a zero in front" {
  tab = open_game(mint_at("110", swappers: 1))
  tab.click("Digit 3: 0")
  expect tab.texts(css(".hint")) == ["", "◆", ""]
  expect tab.is_disabled("Digit 1: 1")
  tab.click("Digit 2: 1")
  expect (balance(tab), gems(tab)) == ("59", "3 gems")
}

test "a swap that's left half done costs nothing" {
  tab = open_game(mint_at("1675", swappers: 1))
  tab.click("Digit 1: 1")
  expect tab.count(css(".hint")) == 4
  match each(0..3) {
    0 => tab.click("Digit 1: 1")
    1 => tab.press("escape")
    else => press(tab, 1)
  }

  expect tab.count(css(".hint")) == 0
  expect note(tab, "swap") == "1 swap left. Pick a digit to move."
}

test "a picked digit isn't carried into the next run" {
  tab = open_game(mint_at("1675", swappers: 1))
  tab.click("Digit 1: 1")
  tab.click("Melt down")
  tab.click("Melt it")
  expect balance(tab) == "59" and note(tab, "swap") == "1 swap left. Pick a digit to move."
}
