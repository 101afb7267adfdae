// The machine on show waits for a player who's weighing up an offer, a row or an absorb.
import test_tabs { BrowserTab, css, wait }
import ../helpers { balance, gems, mint_at, open_running, steps, struck }

with test_tabs

fn pay() -> Text { css("[data-ware=absorber] .price") }
fn pay_and_tip() -> Text { css("[data-ware=absorber] .price_and_tip") }

fn absorbers(tab: BrowserTab) -> Text { tab.texts(css("[data-ware=absorber] .owned")).join("") }

test "a finger buys on the terms that it came down on" {
  tab = open_running(mint_at("196"), has_touch_screen: true)
  wait(2200ms)
  tab.finger_down(pay(), 10.0, 10.0)
  wait(400ms)
  tab.finger_up()
  expect (balance(tab), steps(tab), absorbers(tab), gems(tab)) == ("75", 1, "1 owned", "0 gems")
}

test "the machine makes no press while a finger stays on an offer" {
  tab = open_running(mint_at("196"), has_touch_screen: true)
  wait(2200ms)
  tab.finger_down(pay(), 10.0, 10.0)
  wait(5800ms)
  expect balance(tab) == "196"
}

test "Enter buys on the terms that the focus came to" {
  tab = open_running(mint_at("196"))
  wait(2s)
  tab.focus(pay_and_tip())
  wait(2500ms)
  tab.press("enter")
  expect (struck(tab), gems(tab), absorbers(tab)) == (["66"], "2 gems", "1 owned")
  expect (tab.texts(css(".machine h2")), balance(tab)) == (["Run 2"], "59")
}

test "focus that rests on an offer only makes the machine wait once" {
  tab = open_running(mint_at("196"))
  wait(2s)
  tab.focus(pay())
  wait(9s)
  expect (balance(tab), steps(tab)) == ("7436", 3)
}
