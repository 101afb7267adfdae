import test_tabs { BrowserTab, css, open_tab, wait }
import ../helpers { balance, mint_at, open_game, open_saved, press, price_of_a_machine_plus }
import ../works { Works }

with test_tabs

// The first machine is on show and held at 196. The second is running at 1997.
fn with_two_machines(swappers: Int = 0) -> BrowserTab {
  var works =
    Works.of(mint_at("196", swappers: swappers, levels: [(:foreman, 1)], others: ["1997"]))
  works.start(1, Clock.now())
  open_saved(works)
}

fn states(tab: BrowserTab) -> List<Text> { tab.texts(css("[role=tab] .state")) }

test "an extra machine runs beside the first, with a balance of its own" {
  tab = open_game(mint_at(price_of_a_machine_plus(196)))
  expect states(tab) == []
  tab.click(css("[data-ware=machine] .price"))
  wait(2500ms)
  expect states(tab) == ["Held", "4 digits"]
  expect balance(tab) == "196"
  tab.click(css(".name", text: "Machine 2"))
  expect balance(tab) == "9988"

  // The controls and the shop act on the machine that's on show.
  tab.click(css("[data-ware=absorber] .price"))
  expect balance(tab) == "9867"
  tab.click(css("[data-ware=absorber] .price_and_tip"))
  expect states(tab) == ["Held", "+12 gems"]
  tab.click(css(".name", text: "Machine 1"))
  press(tab, 1)
  expect balance(tab) == "887"
}

test "a digit picked on one machine isn't swapped on another" {
  tab = with_two_machines(swappers: 1)
  tab.click("Digit 1: 1")
  tab.click(css(".name", text: "Machine 2"))
  tab.click("Digit 4: 7")
  expect balance(tab) == "1997"
}

test "melting and the foreman's switch belong to the machine on show" {
  tab = with_two_machines()
  tab.click(css(".name", text: "Machine 2"))
  tab.click("Foreman")
  tab.click("Melt down")
  tab.click("Melt it")
  expect tab.texts(css(".machine h2")) == ["Run 2"] and not tab.is_checked("Foreman")
  tab.click(css(".name", text: "Machine 1"))
  expect balance(tab) == "196" and tab.is_checked("Foreman")
}

test "the ledger tells two machines' first runs apart" {
  tab = with_two_machines()
  tab.click(css("[data-ware=swapper] .price_and_tip"))
  tab.click(css(".name", text: "Machine 2"))
  press(tab, 1)
  tab.click(css("[data-ware=absorber] .price_and_tip"))

  // 196 less 33 is trimmed to 161, and 9988 less 121 to 9779.
  expect tab.texts(css(".ledger tbody button")) == ["9779", "161"]
}

test "Hold and Run belong to the machine on show" {
  tab = with_two_machines()
  tab.click(css(".name", text: "Machine 2"))
  tab.click("Hold")
  expect states(tab) == ["Held", "Held"]
  tab.click("Run")
  expect states(tab) == ["Held", "4 digits"]
}

test "a row of the forecast presses and holds the machine on show" {
  tab = with_two_machines()
  tab.click("Run")
  tab.click(css(".name", text: "Machine 2"))
  tab.click(css("li:nth-child(3) .stage"))
  expect balance(tab) == "18887" and states(tab) == ["3 digits", "Held"]
}

test "each machine has its own swaps, hints and hold" {
  tab = with_two_machines(swappers: 1)
  tab.click("Digit 1: 1")
  tab.click("Digit 2: 9")
  tab.click("Run")
  tab.click(css(".name", text: "Machine 2"))
  expect tab.texts(css(".swap-note")) == ["1 swap left. Pick a digit to move."]

  // 1997 has two carries. Moving its 1 gives 9197 or 9917, with four, or 7991 with two.
  tab.click("Digit 1: 1")
  expect tab.texts(css(".hint")) == ["", "+2", "+2", "0"]
  expect states(tab) == ["3 digits", "Held"]
  tab.click("Digit 4: 7")
  expect balance(tab) == "7991"
}

test "a tab goes back to the first machine when another erases the game" {
  tab = with_two_machines()
  tab.click(css(".name", text: "Machine 2"))
  other = open_tab("/")
  other.click("How to play")
  other.click("Erase the game")
  other.click("Erase")
  wait(100ms)
  expect balance(tab) == "19"
  press(tab, 1)
  expect balance(other) == "110"
}
