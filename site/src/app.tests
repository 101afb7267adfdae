import test_tabs { css, open_tab }
import ./helpers { balance, gems, press, row }

with test_tabs

test "nineteen coins become 121, which pays once and starts another run" {
  tab = open_tab("/")
  expect (balance(tab), gems(tab)) == ("19", "0 gems")
  press(tab, 1)
  expect (balance(tab), gems(tab)) == ("110", "0 gems")
  press(tab, 1)
  expect (balance(tab), gems(tab)) == ("59", "6 gems")
  expect tab.texts(css(".machine h2")) == ["Run 2"]
  tab.reload()
  expect (balance(tab), gems(tab)) == ("59", "6 gems")
}

test "the board shows the reversal, the carries and the total" {
  tab = open_tab("/")
  press(tab, 3)
  expect (balance(tab), row(tab, ".column:not(.signs) .mirror"), row(tab, ".total"))
    == ("154", "451", "605")
  expect row(tab, ".carries .tile") == "5"

  // The carry out of the tens is written above the hundreds.
  expect row(tab, ".column:nth-child(3) .carry") == "1" and row(tab, ".carry") == "1"
  expect tab.texts(css(".facts")) == ["From 59 · 1 step · 3 digits"]
}
