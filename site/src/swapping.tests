// Picking a digit, or the question about melting, only stops a machine until the choice is over.
import test_tabs { BrowserTab, css, open_tab, wait }
import ./helpers { balance, mint_at, open_game, open_running, steps }

with test_tabs

const one_swap_left = "1 swap left. Pick a digit to move."

fn swap_note(tab: BrowserTab) -> Text { tab.texts(css(".swap-note")).join("") }
fn is_running(tab: BrowserTab) -> Bool { tab.texts(css(".motor")) == ["Hold"] }

fn put_back(tab: BrowserTab, by_escape: Bool) {
  if by_escape { tab.press("escape") } else { tab.click(css(".tile[aria-pressed=true]")) }
}

test "a running machine presses a beat after its digit is put back" {
  tab = open_running(mint_at("196", swappers: 1))
  tab.click("Digit 1: 1")
  wait(1m)
  expect balance(tab) == "196"
  put_back(tab, each(true, false))
  wait(2300ms)
  expect balance(tab) == "196"
  wait(200ms)
  expect (balance(tab), steps(tab), swap_note(tab)) == ("887", 1, one_swap_left)
}

test "a machine that was held stays held when its digit is put back" {
  tab = open_running(mint_at("196", swappers: 1))
  (holder, digit, held_at) =
    each((css(".motor"), "Digit 1: 1", "196"), (css("li:nth-child(2) .stage"), "Digit 1: 8", "887"))
  tab.click(holder)
  tab.click(digit)
  wait(1m)
  put_back(tab, each(true, false))
  wait(1m)
  expect balance(tab) == held_at
}

test "a machine makes up its presses if the page closes during a choice" {
  first = open_running(mint_at("196", swappers: 1))
  first.click(each("Melt down", "Digit 1: 1"))
  first.close()
  wait(25s)
  tab = open_tab("/")
  expect tab.count(css("dialog")) == 0 and is_running(tab) and swap_note(tab) == one_swap_left
  expect (balance(tab), steps(tab), tab.texts(css(".machine h2"))) == ("18211171", 10, ["Run 1"])
}
