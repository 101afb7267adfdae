import test_tabs { css, open_tab, wait }
import ./helpers { balance, gems, mint_at, open_game, press, row }
import ./workshop { Upgrade }

with test_tabs

test "nineteen coins become 121, which pays once and starts another run" {
  tab = open_tab("/")
  expect (balance(tab), gems(tab)) == ("19", "0 gems")
  press(tab, 1)
  expect (balance(tab), gems(tab)) == ("110", "0 gems")
  press(tab, 1)
  expect (balance(tab), gems(tab)) == ("59", "6 gems")
  expect tab.texts(css(".machine h2")) == ["Run 2"]
  tab.reload()
  expect (balance(tab), gems(tab)) == ("59", "6 gems")
}

test "the board shows the reversal, the carries and the total" {
  tab = open_tab("/")
  press(tab, 3)
  expect (balance(tab), row(tab, ".column:not(.signs) .mirror"), row(tab, ".total"))
    == ("154", "451", "605")
  expect row(tab, ".carries .tile") == "5"

  // The carry out of the tens is written above the hundreds.
  expect row(tab, ".column:nth-child(3) .carry") == "1" and row(tab, ".carry") == "1"
  expect tab.texts(css(".facts")) == ["From 59 · 1 step · 3 digits"]
}

test "a carry out of the last column lengthens the total, on one line or two" {
  short = open_game(mint_at("4975"))
  expect (row(short, ".total"), row(short, ".carry"), row(short, ".carries .tile"))
    == ("10769", "111", "497")

  long = open_game(mint_at("9" + "0".repeat(19) + "8"))
  expect row(long, ".total") == "17" + "0".repeat(18) + "17"
  expect row(long, ".gap ~ .column .tile") == "0000000008"
}

test "the machine waits for the first run, then runs by itself until it's held" {
  tab = open_tab("/")
  wait(10s)
  expect balance(tab) == "19"
  press(tab, 2)
  wait(4s)
  expect balance(tab) == "154"
  tab.click("Hold")
  wait(10s)
  expect balance(tab) == "154"
  tab.click("Run")
  wait(5s)
  expect (balance(tab), gems(tab)) == ("69", "18 gems")
}

test "a long balance shows both ends on the board, and every digit below" {
  (front, back) = ("1234".repeat(8), "5680".repeat(8))
  tab = open_game(mint_at(front + "0".repeat(1000) + back))
  expect balance(tab) == front + back
  expect tab.texts(css(".gap")) == ["⋯ 1,000 more digits ⋯"]
  press(tab, 1)

  // 1234 + 0865 is 2099. At the other end 5680 + 4321 is 10001, so each group carries into the
  // next.
  exact = "2099".repeat(8) + "0".repeat(999) + "1" + "0002".repeat(7) + "0001"
  expect tab.texts(css(".every-digit p")) == [exact]
  tab.click("Copy")
  expect tab.copied() == exact
}

test "the page fits a phone, and Press stays still while the balance grows" {
  tab = open_game(
    mint_at("9".repeat(each(2, 19, 40, 70)) + "1", absorbers: 3, swappers: 1, gems: 123_456)
  )
  tab.resize(360, 740)
  tab.click("Run")
  tab.click("Hold")
  top = tab.bounding_box("Press").y
  press(tab, 1)
  expect tab.bounding_box("Press").y == top
  expect not tab.overflows_horizontally(css("html"))
}

test "a balance of 50,000 digits is pressed exactly, and survives a reload" {
  levels: List<(Upgrade, Int)> = [(:spyglass, 4), (:foreman, 1)]
  tab = open_game(mint_at("5680".repeat(12_500), absorbers: 30, swappers: 4, levels: levels))

  // 5680 + 0865 is 6545, and 6545 + 5456 is 12001, so each group carries into the next.
  press(tab, 2)
  tab.reload()
  expect tab.texts(css(".every-digit p")) == ["1" + "2002".repeat(12_499) + "2001"]
}

test "clicking about at random breaks nothing" {
  set_time_limit(2m)
  levels: List<(Upgrade, Int)> = [(:engraver, 2), (:foreman, 1), (:clerk, each(0, 1))]
  tab = open_game(mint_at("10755470913", absorbers: 3, swappers: 2, gems: 900, levels: levels))
  tab.run_random_steps(150)
  tab.reload()
  expect not tab.has_text(css("body"), "couldn't be read")
}
