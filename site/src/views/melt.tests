import test_tabs { css, open_tab, role, wait }
import ../helpers { balance, gems, mint_at, mint_under, open_game, open_running, press, run }
import ../orders { Limit, Orders }

with test_tabs

const field = "Start the next run from"

test "melting starts the next run, and pays nothing" {
  tab = open_game(mint_at("110"))
  tab.click("Melt down")
  expect tab.has_text(css("dialog"), "Its 110 coins will be lost")
  expect tab.count(css("dialog input")) == 0
  tab.click("Melt it")
  expect (balance(tab), gems(tab), tab.count(css("dialog"))) == ("59", "0 gems", 0)
}

test "the question goes if another tab ends the run" {
  tab = open_game(mint_at("110"))
  tab.click("Melt down")
  press(open_tab("/"), 1)
  wait(100ms)
  expect (balance(tab), tab.count(css("dialog"))) == ("59", 0)
}

test "the engraver explains what's wrong with a number, and then cuts a good one" {
  tab = open_game(mint_at("196", levels: [(:engraver, 2)]))
  tab.click("Melt down")
  for (typed, problem) in [
    ("-12", "Use only the digits 0 to 9."),
    ("123456", "Your engraver can cut 5 digits at most."),
    ("0121", "That's a palindrome already. A run has to earn one."),
  ] {
    tab.type(field, typed)
    tab.click("Melt it")
    expect tab.texts(role(:alert)) == [problem]
  }

  tab.type(field, " 10,911 ")
  tab.click("Melt it")
  expect balance(tab) == "10911"
}

test "the famous numbers that fit the engraver can be picked" {
  tab = open_game(mint_at("19", levels: [(:engraver, 1)]))
  tab.click("Melt down")
  expect tab.texts(css(".famous strong")) == ["89", "196"]
  tab.click(css(".famous strong", text: "89"))
  tab.click("Melt it")
  expect balance(tab) == "89"
}

fn warning(limit: Int) -> Text {
  "This machine gives up at {limit} digits, so it can melt this number on its first beat, unplayed."
}

test "the question warns of a number that the machine would give up on, and still melts to it" {
  is_running = each(true, false)
  tab = open_running(mint_under(Orders { limit: 6 }, levels: [(:engraver, 3)]))
  if not is_running { tab.click("Hold") }
  tab.click("Melt down")
  expect tab.texts(role(:alert)) == []
  tab.type(field, "1234567")
  expect tab.texts(role(:alert)) == [warning(6)]
  tab.click(css(".famous strong", text: "10911"))
  expect tab.texts(role(:alert)) == []
  tab.click(css(".famous strong", text: "150296"))
  expect tab.texts(role(:alert)) == [warning(6)]
  tab.click("Melt it")
  wait(2300ms)
  expect (run(tab), balance(tab)) == ("Run 2", "150296")
  wait(200ms)
  expect run(tab) == (if is_running { "Run 3" } else { "Run 2" })
}

test "no number that's typed is melted unplayed without a warning, and a shorter one gets none" {
  limit: Limit? = each(none, some(6), some(7), some(12), some(19))
  tab = open_running(mint_under(Orders { limit }, levels: [(:engraver, 5)]))
  var unplayed = 0
  for length in 2..=19 {
    // Commas, spaces and zeros in front aren't digits of the number.
    typed = ["", "00", " 0,"][length % 3] + "9879".repeat(5)[..length - 1] + "6"
    tab.click("Melt down")
    tab.type(field, typed)
    warnings = tab.texts(role(:alert))
    expect warnings == (if limit is some(most) and length >= most { [warning(most)] } else { [] })
    tab.click("Melt it")
    started = run(tab)
    wait(2500ms)
    if run(tab) != started and tab.count(css(".showcase .struck")) == 0 {
      expect not warnings.is_empty()
      unplayed += 1
    }
  }

  expect (unplayed > 0) == (limit is not none)
}

test "a number that's refused still gets the warning about the limit" {
  (typed, problem) = each(
    ("123321", "That's a palindrome already. A run has to earn one."),
    ("1234567890", "Your engraver can cut 9 digits at most."),
  )
  tab = open_game(mint_under(Orders { limit: 6 }, levels: [(:engraver, 3)]))
  tab.click("Melt down")
  tab.type(field, typed)
  expect tab.texts(role(:alert)) == [warning(6)]
  tab.click("Melt it")
  expect (tab.texts(role(:alert)), balance(tab)) == ([problem, warning(6)], "196")
}
